// Starting and stopping. These tests run the real main on a simulated network, disk and clock.
import server/scenarios {
  checkpoint, read_file_bytes, run_command, send_sigterm, start, start_command, write_file,
}
import ./agents { Agent, accepted, with_server }
import ./client_lists { ClientList }

with scenarios

test "the server stops promptly when it's told to" {
  with_server(() => {
    since = checkpoint()
    send_sigterm()
    expect since.exit_codes() == [0] and checkpoint().at - since.at < 1000
  })
}

// The tests of bad lists each spoil this one.
const good_list = """
  \{
    "subscribers": [
      \{"id": 1, "secret": "01010101010101010101010101010101"},
      \{"id": 2, "secret": "02020202020202020202020202020202"}
    ],
    "publishers": [
      \{"id": 100, "secret": "64646464646464646464646464646464"},
      \{"id": 101, "secret": "65656565656565656565656565656565"}
    ]
  }
  """

test "a mistake in the list of clients stops the server, and no secret is logged" {
  (right, wrong, message) = each(
    (`"id": 100`, `"id": 1`, "client 1 is listed twice"),
    (`"0202`, `"02`, "the secret of client 2 has to be 32 hex digits"),
    (`"0202`, `"zz02`, "the secret of client 2 has to be 32 hex digits"),
    (`"id": 2,`, `"id": 4294967296,`, "id must be 0 to 4294967295"),
    (`"id": 2,`, `"id": "02020202",`, "id must be a whole number"),
    (
      `"id": 1,`,
      `"id": 1, "escalate": {"to": 2, "to": 2},`,
      ":3: the name at column 37 appears twice",
    ),
    (`"0202`, `0202`, "has a syntax error"),
    (`"secret": "0202`, `"secret": "", "0202`, "has a syntax error"),
  )
  text = good_list.replace(right, wrong)
  scenarios.run(main, autostart: false, files: [("clients.json", text)], () => {
    since = checkpoint()
    server = start_command("--listen 127.0.0.1:8090 --clients clients.json")
    expect server.wait_for_exit(1s) == 2
    expect since.was_logged(message) and not since.was_logged("020202")
  })
}

test "the server won't start if a subscriber's secret is another client's too, in capitals" {
  secret = "000102030405060708090a0b0c0d0e0f"
  first = `{"id": 1, "secret": "` + secret + `"}`
  second = `{"id": 100, "secret": "` + secret.upper_ascii() + `"}`
  text = each(
    "\{\"subscribers\": [{first}], \"publishers\": [{second}]}",
    "\{\"subscribers\": [{first}, {second}], \"publishers\": []}",
  )
  scenarios.run(main, autostart: false, files: [("clients.json", text)], () => {
    since = checkpoint()
    server = start_command("--listen 127.0.0.1:8090 --clients clients.json")
    expect server.wait_for_exit(1s) == 2
    expect since.log_lines() == ["error: --clients: clients 1 and 100 have the same secret"]
  })
}

test "a bad address stops the server, and the message names its client but doesn't quote it" {
  (id, address) = each(
    (1, `"192.0.2.17"`),
    (1, `"192.0.2.17:0"`),
    (1, `"192.0.2.17:65536"`),
    (1, `"pump-7:9100"`),
    (1, `""`),
    (100, `"192.0.2.17:9100"`),
    (100, `null`),
    (1, `"localhost:9100"`),
    (1, `"192.2:9100"`),
    (1, `"192.0.2.17:+9100"`),
    (1, `"192.0.2.017:9100"`),
    (1, `"192.0.2.17:09100"`),
    (1, `" 192.0.2.17:9100"`),
    (1, `"[192.0.2.17]:9100"`),
    (1, `"2001:db8::17:9100"`),
    (1, `"[2001:db8::17]:0"`),
    (1, `"[fe80::17%eth0]:9100"`),
    (1, `"01010101010101010101010101010101"`),
    (1, `null`),
    (1, `9100`),
    (1, `["192.0.2.17:9100"]`),
  )
  text = good_list.replace("\"id\": {id},", "\"id\": {id}, \"address\": {address},")
  message = if id == 1 {
    "the address of client 1 has to be a numeric IP address and a port from 1 to 65535"
  } else {
    "client 100 is a publisher, so it can't have an address"
  }

  scenarios.run(main, autostart: false, files: [("clients.json", text)], () => {
    since = checkpoint()
    server = start_command("--listen 127.0.0.1:8090 --clients clients.json")
    expect server.wait_for_exit(1s) == 2 and since.log_lines() == ["error: --clients: {message}"]
  })
}

test "a bad `escalate` stops the server, and the message names its client" {
  supervisor = "the supervisor of client 1 has to be another listed subscriber"
  shape = "`escalate` of client 1 has to have just an id `to`, a `bit` from 0 to 63 and an "
    + "`after` from 1 to 86400 whole seconds"
  publisher = "client 100 is a publisher, so it can't escalate"
  (id, escalate, message): (Int, Str, Str) = each(
    (1, `{"to": 1, "bit": 4, "after": 3}`, supervisor),
    (1, `{"to": 100, "bit": 4, "after": 3}`, supervisor),
    (1, `{"to": 77, "bit": 4, "after": 3}`, supervisor),
    (1, `{"to": 2, "bit": 64, "after": 3}`, shape),
    (1, `{"to": 2, "after": 3}`, shape),
    (1, `{"to": 2, "bit": 4, "after": 0}`, shape),
    (1, `{"to": 2, "bit": 4, "after": 1.5}`, shape),
    (1, `{"to": 2, "bit": 4, "after": 86401}`, shape),
    (100, `{"to": 2, "bit": 4, "after": 3}`, publisher),
    (100, `null`, publisher),
    (1, `{"to": 4294967298, "bit": 4, "after": 3}`, shape),
    (1, `{"to": "02020202020202020202020202020202", "bit": 4, "after": 3}`, shape),
    (1, `{"to": 2, "bit": -1, "after": 3}`, shape),
    (1, `{"to": 2, "bits": 4, "after": 3}`, shape),
    (1, `{"to": 2, "bit": 4, "after": "3"}`, shape),
    (1, `{"to": 2, "bit": 4, "after": 3.0}`, shape),
    (1, `{"to": 2, "bit": 4, "after": 9223372036854775807}`, shape),
    (1, `{"to": 2, "bit": 4, "after": 3, "every": 3}`, shape),
    (1, `[2, 4, 3]`, shape),
    (1, `null`, shape),
  )
  text = good_list.replace("\"id\": {id},", "\"id\": {id}, \"escalate\": {escalate},")
  scenarios.run(main, autostart: false, files: [("clients.json", text)], () => {
    since = checkpoint()
    server = start_command("--listen 127.0.0.1:8090 --clients clients.json")
    expect server.wait_for_exit(1s) == 2 and since.log_lines() == ["error: --clients: {message}"]
  })
}

test "a second server exits with a code that says what's wrong, and the first carries on" {
  (arguments, code, message) = each(
    ("--listen nowhere --clients clients.json", 2, "--listen has to be HOST:PORT"),
    ("--listen 127.0.0.1:8091 --clients missing.json", 2, "no such file"),
    ("--listen 127.0.0.1:8091 --clients clients.json", 3, "another process is using"),
    ("--listen 127.0.0.1:8090 --clients clients.json --data other --new", 1, "already in use"),
    (
      "--listen 127.0.0.1:8091 --clients clients.json --data clients.json --new",
      1,
      "isn't a folder",
    ),
  )
  with_server(() => {
    var sensor = Agent(100, "sensor"), panel = Agent(1, "panel")
    expect sensor.post(1, 0b1) == accepted

    second = run_command(arguments)
    expect second.exit_code == code and second.stderr.contains(message)
    expect panel.subscribe() == accepted and panel.notice() == (1, 0b1)
  })
}

test "damaged data stops the server with code 4, and is left as it was for a repair" {
  with_server(() => {
    var sensor = Agent(100, "sensor"), panel = Agent(1, "panel")
    for bits in [u64(0b01), 0b10] { expect sensor.post(1, bits) == accepted }
    send_sigterm()

    path = "data/state.1"
    intact = read_file_bytes(path) else panic("the store keeps its changes there")
    var damaged = copy intact
    damaged[200] ^= 1  // This is past the header, in a change that was synced.
    write_file(path, damaged)
    expect run_command("--listen 127.0.0.1:8090 --clients clients.json").exit_code == 4
    expect read_file_bytes(path) == damaged

    write_file(path, intact)
    start([])
    expect panel.subscribe() == accepted and panel.notice() == (2, 0b11)
  })
}

test "a subscriber that's taken off the list and put back keeps its alarms, mask and counter" {
  with_server(() => {
    var sensor = Agent(100, "sensor"), panel = Agent(1, "panel")
    expect sensor.post(1, 0b11) == accepted
    old_request = panel.request(:subscribe)
    expect panel.send(old_request) == accepted and panel.notice() == (1, 0b11)
    expect panel.mask(0b01) == accepted and panel.whole_notice() == [2, 0b10, 0b01]

    ClientList(subscribers: [3, 2]).write()
    start([])
    expect sensor.post(1, 0b100) == agents.unknown_subscriber
    expect panel.acknowledge(2, 0b10) is none
    expect sensor.post(2, 0b1) == accepted  // The store is written while it's off the list.

    ClientList().write()
    start([])
    expect panel.reply_for(old_request) == (agents.old_counter, 2)
    expect panel.subscribe() == accepted and panel.whole_notice() == [2, 0b10, 0b01]
    expect panel.unmask(0b01) == accepted and panel.whole_notice() == [3, 0b11, 0]
  })
}

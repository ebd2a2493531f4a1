// Starting and stopping. These tests run the real main on a simulated network, disk and clock.
import server/scenarios {
  checkpoint, read_file_bytes, run_command, send_sigterm, start, write_file,
}
import ./agents { Agent, accepted, with_server }

with scenarios

test "the server stops promptly when it's told to" {
  with_server(() => {
    since = checkpoint()
    send_sigterm()
    expect since.exit_codes() == [0] and checkpoint().at - since.at < 1000
  })
}

test "a second server exits with a code that says what's wrong, and the first carries on" {
  (arguments, code, message) = each(
    ("--listen nowhere --clients clients.json", 2, "--listen has to be HOST:PORT"),
    ("--listen 127.0.0.1:8091 --clients missing.json", 2, "no such file"),
    ("--listen 127.0.0.1:8091 --clients clients.json", 3, "another process is using"),
    ("--listen 127.0.0.1:8090 --clients clients.json --data other --new", 1, "already in use"),
    (
      "--listen 127.0.0.1:8091 --clients clients.json --data clients.json --new",
      1,
      "isn't a folder",
    ),
  )
  with_server(() => {
    var sensor = Agent(100, "sensor"), panel = Agent(1, "panel")
    expect sensor.post(1, 0b1) == accepted

    second = run_command(arguments)
    expect second.exit_code == code and second.stderr.contains(message)
    expect panel.subscribe() == accepted and panel.notice() == (1, 0b1)
  })
}

test "damaged data stops the server with code 4, and is left as it was for a repair" {
  with_server(() => {
    var sensor = Agent(100, "sensor"), panel = Agent(1, "panel")
    for bits in [u64(0b01), 0b10] { expect sensor.post(1, bits) == accepted }
    send_sigterm()

    path = "data/state.1"
    intact = read_file_bytes(path) else panic("the store keeps its changes there")
    var damaged = copy intact
    damaged[200] ^= 1  // This is past the header, in a change that was synced.
    write_file(path, damaged)
    expect run_command("--listen 127.0.0.1:8090 --clients clients.json").exit_code == 4
    expect read_file_bytes(path) == damaged

    write_file(path, intact)
    start([])
    expect panel.subscribe() == accepted and panel.notice() == (2, 0b11)
  })
}

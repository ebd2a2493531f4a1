// Starting and stopping. These tests run the real main on a simulated network, disk and clock.
import server/scenarios { checkpoint, send_sigterm, start_command }
import ./agents { with_server }

with scenarios

test "the server stops promptly when it's told to" {
  with_server(() => {
    since = checkpoint()
    send_sigterm()
    expect since.exit_codes() == [0] and checkpoint().at - since.at < 1000
  })
}

test "a mistake in the list of clients stops the server, and no secret is logged" {
  (right, wrong, message) = each(
    (`"id": 100`, `"id": 1`, "client 1 is listed twice"),
    (`"0202`, `"02`, "the secret of client 2 has to be 32 hex digits"),
    (`"0202`, `"zz02`, "the secret of client 2 has to be 32 hex digits"),
    (`"id": 2,`, `"id": 4294967296,`, "id must be 0 to 4294967295"),
  )
  text = agents.clients_json.replace(right, wrong)
  scenarios.run(main, autostart: false, files: [("clients.json", text)], () => {
    since = checkpoint()
    server = start_command("--listen 127.0.0.1:8090 --clients clients.json")
    expect server.wait_for_exit(1s) == 2
    expect since.was_logged(message) and not since.was_logged("020202")
  })
}

// These tests run the real main on a simulated network, disk and clock.
import server/scenarios { checkpoint, send_sigterm, stored_rows, udp_connect_to, write_bytes }

with scenarios

fn with_server(scene: fn()) {
  scenarios.run(main, settings: ["--listen", "127.0.0.1:8090"], () => {
    udp_connect_to("sensor", 8090)
    scene()
  })
}

fn datagram(kind: u8, client: u32, words: [u64; 3]) -> List<u8> {
  var bytes: List<u8> = [1, kind]
  bytes.put_be32(client)
  for word in words { bytes.put_be64(word) }
  bytes
}

fn send(bytes: [u8]) -> List<u8> { write_bytes("sensor", bytes, 1s).bytes() }

test "a post is confirmed once it's on disk" {
  with_server(() => {
    expect send(datagram(2, 100, [7, 1, 0b101])) == datagram(129, 100, [7, 0, 0])
    expect stored_rows("mailboxes").size == 1
  })
}

test "a datagram that isn't a request gets no reply" {
  with_server(() => {
    expect send("hello").is_empty()
    expect send(datagram(129, 100, [7, 0, 0])).is_empty()
    expect stored_rows("mailboxes").is_empty()
  })
}

test "the server stops promptly when it's told to" {
  with_server(() => {
    since = checkpoint()
    send_sigterm()
    expect since.exit_codes() == [0] and checkpoint().at - since.at < 1000
  })
}

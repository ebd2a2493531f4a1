// A client's secret must not show in the log, on the disk, or in what anyone else is sent.
import codec
import server/scenarios { checkpoint, count_writes_containing, run_command, start, wait }
import ./agents { Agent, accepted, with_server }
import ./client_lists { ClientList }

with scenarios

fn restart_with_panel_secret(secret: [u8; 16]) {
  ClientList().with_secret(1, secret).write()
  start([])
  wait(1s)
}

// Every datagram and log line is compared whole, so none can depend on the secret.
test "whatever a subscriber's secret is, the log and the other clients get the same" (
  secret: [u8; 16],
) {
  with_server(() => {
    if [u8(2), 100, 101].any(other => secret == [other; 16]) {
      ClientList().with_secret(1, secret).write()
      expect run_command("--listen 127.0.0.1:8090 --clients clients.json").exit_code == 2
      return
    }

    // The log has each sender's port, so the test chooses them.
    restart_with_panel_secret(secret)
    var sensor = Agent.at(100, 9100), pager = Agent.at(2, 9102)
    var panel = Agent { ..Agent.at(1, 9101), secret }
    var forger = Agent { ..Agent.at(1, 9666), secret }
    forger.secret[0] ^= 1

    since = checkpoint()
    expect sensor.reply_for(sensor.request(:post(1, 0b1))) == (accepted, 0)
    expect sensor.reply_for(sensor.numbered(1, :post(1, 0b10))) == (agents.old_counter, 1)
    expect pager.reply_for(pager.request(:post(1, 0b1))) == (agents.forbidden, 0)
    expect pager.subscribe() == accepted and pager.whole_notice() == [0, 0, 0]
    expect forger.acknowledge(1, 0b1) is none
    expect panel.acknowledge(2, 0b1) == agents.future_sequence
    expect panel.acknowledge(1, 0b1) == accepted and panel.notice() == (2, 0)
    expect since.log_lines() == [
      `warn: refused a datagram reason="old_counter" client=100 from="127.0.0.1:9100"`,
      `warn: refused a datagram reason="forbidden" client=2 from="127.0.0.1:9102"`,
      "info: sent a notice subscriber=2 sequence=0 bits=0x0000000000000000",
      `warn: refused a datagram reason="wrong_tag" client=1 from="127.0.0.1:9666"`,
      `warn: refused a datagram reason="future_sequence" client=1 from="127.0.0.1:9101"`,
      "info: sent a notice subscriber=1 sequence=2 bits=0x0000000000000000",
    ]
  })
}

test "a secret is never written to the disk or the log" {
  secret = [u8('z'); 16]
  with_server(() => {
    since = checkpoint()
    restart_with_panel_secret(secret)
    var panel = Agent { ..Agent(1, "panel"), secret }
    expect panel.mask(0b1) == accepted and panel.notice() == (1, 0)
    for text in ["z".repeat(16), codec.hex(secret)] {
      expect count_writes_containing(text) == 0 and since.places_reached(text).is_empty()
    }

    // The same searches do find what's meant to be there.
    expect count_writes_containing("mailboxes") > 0
    expect since.places_reached("subscriber=1") == [:log]
  })
}

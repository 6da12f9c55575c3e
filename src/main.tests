// These tests run the real main on a simulated network, disk and clock.
import server/scenarios { checkpoint, send_sigterm, udp_connect_to, write_bytes }

with scenarios

fn with_server(scenario: fn()) {
  scenarios.run(main, settings: ["--listen", "127.0.0.1:8090", "--data", "data"], scenario)
}

// Sends a datagram from the named phone. Returns the reply, which is empty if there wasn't one.
fn send(phone: Str, request: Str) -> Text {
  udp_connect_to(phone, 8090)
  write_bytes(phone, request, 10s).bytes().utf8_lossy().trim_end()
}

test "a box that hasn't joined is unknown" {
  with_server(() => { expect send("asha", "1 SHOW a") == "1 ERR unknown_box" })
}

test "an idle server stops at once" {
  with_server(() => {
    since = checkpoint()
    send_sigterm()
    expect since.exit_codes() == [0] and checkpoint().at - since.at < 1000
  })
}

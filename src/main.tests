// These tests run the real main on a simulated network and clock.
import server/scenarios { checkpoint, send_sigterm, udp_connect_to, write_bytes }

with scenarios

fn with_resolver(scene: fn()) {
  scenarios.run(main, settings: ["--listen", "127.0.0.1:8090"], scene)
}

// Sends a datagram, and returns what comes back within a second.
fn send(datagram: Str) -> Text {
  udp_connect_to("client", 8090)
  write_bytes("client", datagram, 1s).bytes().utf8_lossy()
}

test "a query gets a reply, and nothing else does" {
  with_resolver(() => {
    expect send("unavailable 7 printer\n") == ""
    expect send("ask 7 {"n".repeat(2000)}\n") == ""
    expect send("ask 7 Printer\n") == "unavailable 7 printer\n"
  })
}

test "SIGTERM stops it cleanly" {
  with_resolver(() => {
    since = checkpoint()
    send_sigterm()
    expect since.exit_codes() == [0] and checkpoint().at - since.at < 1000
  })
}

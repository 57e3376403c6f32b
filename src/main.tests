// These tests run the real main on a simulated network, disk and clock.
import server/scenarios { checkpoint, power_loss, send_sigterm, start, write_bytes }

with scenarios

const greeting = "OK Tap Phrase Notebook\n"

fn with_server(scenario: fn()) { scenarios.run(main, settings: ["--port", "8090"], scenario) }

// Sends a line on the named connection, which stays open, and returns the reply.
fn say(line: Str, on: Str = "studio") -> Text {
  write_bytes(on, "{line}\n", 10s).bytes().utf8_lossy().trim_prefix(greeting).trim_end()
}

test "a defined step survives a power failure" {
  with_server(() => {
    expect say("define hop standing -> same hop:1") == "OK defined hop"
    power_loss()
    start([])
    expect say("DEFINE Hop standing -> same land:1", on: "later") == "OK redefined hop"
  })
}

test "steps are listed by name until they're forgotten" {
  with_server(() => {
    expect say("define toe free -> same toe:1/3") == "OK defined toe"
    expect say("define hop standing -> same hop:1") == "OK defined hop"
    expect say("steps") == "  hop standing -> same hop:1\n  toe free -> same toe:1/3\nOK 2 steps"
    expect say("forget hop") == "OK forgot hop"
    expect say("forget hop") == "ERR missing: you have no step called hop"
    expect say("steps") == "  toe free -> same toe:1/3\nOK 1 step"
  })
}

test "a stranger's first line closes the connection, and a later typing slip doesn't" {
  with_server(() => {
    expect write_bytes("stranger", "EHLO a\ndefine hop any -> same hop:1\n", 1s).is_closed()
    expect say("define hop standing -> same hop:1") == "OK defined hop"
    expect say("defnie").starts_with("ERR unknown:")

    reply = write_bytes("studio", "\r\nquit\r\n", 1s)
    expect reply.bytes() == "OK goodbye\n" and reply.is_closed()
  })
}

test "a shutdown doesn't wait for an idle client" {
  with_server(() => {
    expect write_bytes("studio", "", 1s).bytes() == greeting
    since = checkpoint()
    send_sigterm()
    expect since.exit_codes() == [0]
    expect checkpoint().at - since.at < 1000
  })
}

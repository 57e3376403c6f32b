// A scene runs the real main on a simulated network, disk and clock. Those here are about
// connections, and src/scenes/ has a file for each other subject.
import server/scenarios { checkpoint, send_sigterm, start, wait, write_bytes }
import ./scenes/client { expect_refused, greeting, say, say_all }

with scenarios

// Runs a scene against the real main, which begins with an empty notebook.
pub fn with_server(scenario: fn()) { scenarios.run(main, settings: ["--port", "8090"], scenario) }

test "a stranger's first line closes the connection, and a later typing slip doesn't" {
  with_server(() => {
    expect write_bytes("stranger", "EHLO a\ndefine hop any -> same hop:1\n", 1s).is_closed()
    expect say("define hop standing -> same hop:1") == "OK defined hop"
    expect_refused("unknown", ["defnie"])

    reply = write_bytes("studio", "\r\nquit\r\n", 1s)
    expect reply.bytes() == "OK goodbye\n" and reply.is_closed()
  })
}

test "the example in the help works" {
  with_server(() => {
    (_, some(example)) = say("help").cut_text("For example: ") else panic("there's no example")
    expect say(example.lines()[0]) == "OK defined flap"
  })
}

test "a line that's too long closes the connection, and none of it is run" {
  with_server(() => {
    reply = write_bytes("paste", "record a L{" ".repeat(8_192)}\n", 5s)
    expect reply.bytes().ends_with("ERR limit: a line has at most 8192 bytes\n")
      and reply.is_closed()
    expect say("phrases") == "OK 0 phrases"
    expect say("record a L".pad_end(8_192)).starts_with("OK a:")
  })
}

test "a connection stays in its mode through a long rehearsal, and is closed after four hours" {
  with_server(() => {
    say_all(["record a L"])
    wait(3h + 59m)
    say_all(["rest 1"])
    wait(4h + 1m)
    expect write_bytes("studio", "", 1s).is_closed()
    expect say("record a", on: "later") == "OK a: on L at count 2, 3 beats left in bar 1"
  })
}

test "she's told that half a line wasn't run, when it times out or the server stops" {
  is_shutdown = each(false, true)
  with_server(() => {
    say_all(["record a L"])
    _ = write_bytes("studio", "rest 1", 1s)
    wait(4m + 50s)
    expect not write_bytes("studio", "", 1s).is_closed()
    if is_shutdown { send_sigterm() } else { wait(20s) }

    reply = write_bytes("studio", "", 5s)
    expect reply.bytes() == "ERR unfinished: your last line had no newline, so it wasn't run\n"
      and reply.is_closed()
    if is_shutdown { start([]) }
    expect say("show a", on: "later").starts_with("OK a: 0 beats")
  })
}

test "a shutdown doesn't wait for an idle client" {
  with_server(() => {
    expect write_bytes("studio", "", 1s).bytes() == greeting
    since = checkpoint()
    send_sigterm()
    expect since.exit_codes() == [0]
    expect checkpoint().at - since.at < 1000
  })
}

// Which commands work in each mode, and what a refused line ends.
import server/scenarios { set_disk_fault }
import /src/main { with_server }
import ./client { expect_refused, say, say_all, whole_notebook }
import ./setups

with scenarios

test "each mode's commands work only in it, and a refused bridge doesn't end a recording" {
  with_server(() => {
    setups.record_triplet_phrases_to_bridge()
    expect_refused("missing", ["bridge verse to coda"])
    expect_refused("mode", ["rhythm 1", "more", "keep 1 as b"])

    say_all(["rest 1", "bridge verse to chorus"])
    expect_refused("mode", ["rest 1", "undo", "add verse", "cut 1:1", "replace 1:1 with rest 1"])

    expect say("done") == "OK done"
    expect_refused("mode", ["rhythm 1"])
  })
}

test "a recording goes by its phrase's name, even once that's given to another" {
  with_server(() => {
    setups.record_triplet_verse_and_mirror()
    verse = say("show verse")
    say_all(["record take L", "R shuffle R step", "erase take"])
    expect_refused("missing", ["rest 1"])

    say_all(["mirror verse as take"])
    expect say("undo")
      == "  took back R step\nOK take: on L at count 3let, 1 1/3 beats left in bar 1"
    expect say("show verse") == verse and verse.lines().size == 7
  })
}

// ## After a refused line

test "a refused record ends the recording, and a misspelled command doesn't" {
  with_server(() => {
    setups.stop_partway_through_a_verse()
    expect_refused("missing", ["record chorsu"])
    expect_refused("mode", ["cut 1:1 to 1:2", "undo", "rest 1"])
    verse = say("show verse").lines().map(line => copy line)
    expect verse.size == 4 and verse[3] == "OK verse: 2 beats in 4, from 1:1 on L to 1:3 on R"

    for (line, code) in [("record chorus L", "taken"), ("record coda Q", "syntax")] {
      say_all(["record verse"])
      expect_refused(code, [line])
      expect_refused("mode", ["rest 1"])
    }

    say_all(["record verse"])
    expect_refused("unknown", ["recrod chorus"])
    expect_refused("missing", ["bridge verse to chorsu"])
    expect say("rest 1").ends_with("OK verse: on R at count 4, 1 beat left in bar 1")
  })
}

test "a refused rhythm drops her offers, and a refused bridge ends the bridging" {
  with_server(() => {
    setups.stop_partway_through_a_verse()
    say_all(["rest 1", "bridge verse to chorus"])
    expect say("rhythm 1/2 1/2").ends_with("OK offers 1 to 2 of 2, filling 1 beat")
    expect_refused("missing", ["rhythm 1/3 1/3 1/3 without shufle", "keep 1 as link"])
    expect_refused("empty", ["more"])
    expect say("rhythm 1/3 1/3 1/3").ends_with("OK offers 1 to 3 of 3, filling 1 beat")
    expect_refused("missing", ["record chorsu"])
    expect say("keep 1 as link") == """
        1:4     L shuffle:1/3  brush@4 spank@4trip  on R
        1:4let  L step:1/3     step@4let            on L
      OK link: 1 beat in 4, from 1:4 on R to 2:1 on L
      """

    expect_refused("missing", ["bridge chorus to vrese"])
    expect_refused("mode", ["rhythm 1/2 1/2", "keep 1 as other"])
  })
}

// Finds out what a connection is in the middle of, by trying to go on with it.
fn doing(on: Str) -> Str {
  if say("rest 4", on).contains("OK verse:") { return "recording" }
  if say("keep 1 as {on}", on).contains("OK {on}:") { return "choosing" }
  if say("rhythm 1", on).ends_with("filling 1 beat") { "bridging" } else { "nothing" }
}

test "whatever the error, a refused line ends just what it was to replace, on its own connection" {
  (line, code, if_recording, if_choosing) = each(
    ("record", "syntax", "nothing", "choosing"),
    (" \tRECORD\tcoda", "missing", "nothing", "choosing"),
    ("record verse L", "taken", "nothing", "choosing"),
    ("record coda L from 1+1/37", "inexact", "nothing", "choosing"),
    ("record coda L", "storage", "nothing", "choosing"),
    ("rhythm", "syntax", "recording", "bridging"),
    (" Rhythm 1/37", "inexact", "recording", "bridging"),
    ("rhythm rest:1", "silent", "recording", "bridging"),
    ("rhythm 5000 1", "limit", "recording", "bridging"),
    ("bridge verse", "syntax", "recording", "nothing"),
    ("BRIDGE verse to coda", "missing", "recording", "nothing"),
    ("records coda", "unknown", "recording", "choosing"),
    ("show record", "missing", "recording", "choosing"),
    ("mirror verse as coda", "storage", "recording", "choosing"),
  )
  is_recording = each(true, false)
  with_server(() => {
    setups.record_triplet_phrases_to_bridge()
    for on in ["studio", "upstairs"] {
      _ = say(if is_recording { "record verse" } else { "bridge verse to chorus\nrhythm 1" }, on)
    }

    original = whole_notebook("studio")
    if code == "storage" { set_disk_fault(:full) }
    expect_refused(code, [line])
    set_disk_fault(:ok)
    expect whole_notebook("studio") == original
    expect doing("studio") == if is_recording { if_recording } else { if_choosing }
    expect doing("upstairs") == if is_recording { "recording" } else { "choosing" }
  })
}

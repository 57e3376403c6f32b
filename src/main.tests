// These tests run the real main on a simulated network, disk and clock.
import random
import server/scenarios {
  checkpoint, power_loss, send_sigterm, set_disk_fault, start, wait, write_bytes,
}
import ./fixtures { pick }
import ./scenes/client { expect_refused, greeting, say, say_all, whole_notebook }
import ./scenes/setups

with scenarios

// Runs a scene against the real main, which begins with an empty notebook.
pub fn with_server(scenario: fn()) { scenarios.run(main, settings: ["--port", "8090"], scenario) }

// ## Steps and connections

test "a stranger's first line closes the connection, and a later typing slip doesn't" {
  with_server(() => {
    expect write_bytes("stranger", "EHLO a\ndefine hop any -> same hop:1\n", 1s).is_closed()
    expect say("define hop standing -> same hop:1") == "OK defined hop"
    expect_refused("unknown", ["defnie"])

    reply = write_bytes("studio", "\r\nquit\r\n", 1s)
    expect reply.bytes() == "OK goodbye\n" and reply.is_closed()
  })
}

test "the example in the help works" {
  with_server(() => {
    (_, some(example)) = say("help").cut_text("For example: ") else panic("there's no example")
    expect say(example.lines()[0]) == "OK defined flap"
  })
}

test "a line that's too long closes the connection, and none of it is run" {
  with_server(() => {
    reply = write_bytes("paste", "record a L{" ".repeat(8_192)}\n", 5s)
    expect reply.bytes().ends_with("ERR limit: a line has at most 8192 bytes\n")
      and reply.is_closed()
    expect say("phrases") == "OK 0 phrases"
    expect say("record a L".pad_end(8_192)).starts_with("OK a:")
  })
}

test "a connection stays in its mode through a long rehearsal, and is closed after four hours" {
  with_server(() => {
    say_all(["record a L"])
    wait(3h + 59m)
    say_all(["rest 1"])
    wait(4h + 1m)
    expect write_bytes("studio", "", 1s).is_closed()
    expect say("record a", on: "later") == "OK a: on L at count 2, 3 beats left in bar 1"
  })
}

test "she's told that half a line wasn't run, when it times out or the server stops" {
  is_shutdown = each(false, true)
  with_server(() => {
    say_all(["record a L"])
    _ = write_bytes("studio", "rest 1", 1s)
    wait(4m + 50s)
    expect not write_bytes("studio", "", 1s).is_closed()
    if is_shutdown { send_sigterm() } else { wait(20s) }

    reply = write_bytes("studio", "", 5s)
    expect reply.bytes() == "ERR unfinished: your last line had no newline, so it wasn't run\n"
      and reply.is_closed()
    if is_shutdown { start([]) }
    expect say("show a", on: "later").starts_with("OK a: 0 beats")
  })
}

test "a shutdown doesn't wait for an idle client" {
  with_server(() => {
    expect write_bytes("studio", "", 1s).bytes() == greeting
    since = checkpoint()
    send_sigterm()
    expect since.exit_codes() == [0]
    expect checkpoint().at - since.at < 1000
  })
}

// ## Recording

test "a recording can be taken up again after a power failure, and undone" {
  with_server(() => {
    setups.define_triplet_steps()
    say_all(["record a L", "R step"])
    power_loss()
    start([])
    expect say("record a", on: "later") == "OK a: on R at count 1trip, 3 2/3 beats left in bar 1"
    expect say("undo", on: "later")
      == "  took back R step\nOK a: on L at count 1, 4 beats left in bar 1"
    expect_refused("empty", ["undo"], on: "later")
  })
}

// ## Bridging

test "a bridge is offered, kept, and danced between its two phrases" {
  with_server(() => {
    setups.record_triplet_phrases_to_bridge()
    expect say("bridge verse to chorus") == """
        verse leaves you on L at count 4
        chorus begins on R at count 1
        a gap of 1 beat, or whole bars more, brings it in on its count
      OK give a rhythm
      """
    expect say("rhythm 1/3 1/3 1/3") == """
        1. R shuffle  R step
        2. R step  L shuffle
        3. L hop  L hop  R step
        4. L hop  R step  R hop
        5. R step  R hop  R hop
      OK offers 1 to 5 of 6, filling 1 beat
      """
    expect say("more") == "  6. R step  L step  R step\nOK offers 6 to 6 of 6, filling 1 beat"
    expect_refused("empty", ["more"])
    expect say("keep 2 as link") == """
        1:4      R step     step@4                  on R
        1:4trip  L shuffle  brush@4trip spank@4let  on R
      OK link: 1 beat in 4, from 1:4 on L to 2:1 on R
      """
    expect_refused("taken", ["keep 1 as verse"])
    expect_refused("missing", ["keep 0 as b", "keep 7 as b"])

    say_all(["record routine R", "add verse", "add link"])
    expect say("add chorus") == "OK routine: on R at count 2, 3 beats left in bar 2"
  })
}

test "she can page through the shortest 50 offers, and start again with another rhythm" {
  with_server(() => {
    setups.record_triplet_phrases_to_bridge()
    say_all(["bridge verse to chorus"])
    var offers = List<Text>()
    for page in 0..10 {
      reply = say(if page == 0 { "rhythm{" 1/3".repeat(15)}" } else { "more" })
      lines = reply.lines()
      expect lines.size == 6
        and lines[5].starts_with("OK offers {5 * page + 1} to {5 * page + 5} of the shortest 50")
      for line in lines[..5] {
        offers.push(line.strip_prefix("  {offers.size + 1}. ") else panic("it's misnumbered"))
      }
    }

    expect Set.of(offers).size == 50 and offers.map(offer => offer.count("  ")).is_sorted()
    expect_refused("empty", ["more"])
    expect_refused("missing", ["keep 51 as link"])
    say_all(["keep 50 as link", "record copy L from 4", offers[49]])
    expect say("show copy").replace("copy", "link") == say("show link")

    say_all(["bridge verse to chorus", "rhythm 1/3 1/3 1/3"])
    expect say("rhythm 1/3")
      == "  1. R step\n  note: chorus was recorded from count 1, and comes in on 4trip\nOK offers 1 to 1 of 1, filling 1/3 beat"
  })
}

test "she's told when a rhythm brings the next phrase in off its count, or has no bridge" {
  with_server(() => {
    setups.record_triplet_phrases_to_bridge()
    say_all(["record bow both", "bridge verse to chorus"])
    expect say("rhythm 1/2") == """
        1. R step  rest 1/6
        note: chorus was recorded from count 1, and comes in on 4&
      OK offers 1 to 1 of 1, filling 1/2 beat
      """
    expect say("rhythm 1/4") == "OK no bridge: your steps can't sound that rhythm from L"
    expect_refused("missing", ["keep 1 as link"])

    say_all(["bridge verse to bow"])
    expect say("rhythm 1")
      == "OK no bridge: your steps can sound that rhythm, but land on L or R and not on both"

    say_all(["forget step", "bridge chorus to verse"])
    expect say("rhythm 1").starts_with("  1. R hop")
    say_all(["bridge chorus to bow"])
    expect say("rhythm 1")
      == "OK no bridge: your steps can sound that rhythm, but land on R and not on both"
    say_all(["bridge bow to chorus"])
    expect say("rhythm 1") == "OK no bridge: your steps can't sound that rhythm from both"
  })
}

test "an offer can't be kept once its phrases or its steps have changed" {
  change = each(
    "record verse\nR step rest 11/3",
    "record verse\nrest 1",
    "record verse\ncut 1:1",
    "define step free -> standing step:1",
    "erase chorus\nrecord chorus L",
  )
  with_server(() => {
    setups.record_triplet_phrases_to_bridge()
    say_all(["bridge verse to chorus", "rhythm 1"])
    expect not say(change, on: "upstairs").contains("ERR")
    expect_refused("stale", ["keep 1 as link"])
    say_all(["rhythm 1", "keep 1 as link"])
  })
}

test "each mode's commands work only in it, and a refused bridge doesn't end a recording" {
  with_server(() => {
    setups.record_triplet_phrases_to_bridge()
    expect_refused("missing", ["bridge verse to coda"])
    expect_refused("mode", ["rhythm 1", "more", "keep 1 as b"])

    say_all(["rest 1", "bridge verse to chorus"])
    expect_refused("mode", ["rest 1", "undo", "add verse", "cut 1:1", "replace 1:1 with rest 1"])

    expect say("done") == "OK done"
    expect_refused("mode", ["rhythm 1"])
  })
}

// ## Ranges

test "a phrase keeps its lengths through a narrower range, a power failure and an add" {
  with_server(() => {
    setups.record_retimed_phrase_and_mirror()
    original = say("show a")
    say_all([
      "define shuffle free -> same brush:2/3 spank:1/3",
      "define step free,both -> standing step:1 range 1 to 1",
    ])
    power_loss()
    start([])
    expect say("show a", on: "later") == original

    _ = say("record c L\nadd a", on: "later")
    expect say("show c", on: "later").replace("OK c", "OK a") == original
    expect say("undo", on: "later").starts_with("  took back L step:1/2 (old)\n")
    expect say("undo", on: "later").starts_with("  took back L shuffle:1/4 (old)\n")
  })
}

// Expects a rhythm of one beat, or whole bars more, to have just this offer.
fn expect_one_offer(rhythm: Str, offer: Str) {
  expect say("rhythm {rhythm}").starts_with("  1. {offer}\nOK offers 1 to 1 of 1,")
}

test "a step's last sound fills its room, or else has its own length and a rest" {
  with_server(() => {
    setups.record_retimed_phrase_and_mirror()
    say_all(["bridge a to b"])
    expect_one_offer("2/3 1/3", "L hop  rest 1/6  R step:1/3")
    expect_one_offer("1/4 3/4 4", "R shuffle:1/4,1/2  rest 1/4  R step  rest 7/2")
    expect say("rhythm 1/4 1/4 1/4 1/4")
      == "OK no bridge: your steps can sound that rhythm, but land on L and not on R"
  })
}

test "a kept bridge has its lengths, and an offer is stale once a range has changed" {
  with_server(() => {
    setups.record_retimed_phrase_and_mirror()
    say_all(["bridge a to b"])
    expect say("rhythm 1/3 1/3 1/3") == """
        1. R shuffle:1/3  R step:1/3
        2. R step:1/3  L shuffle:1/3
        3. R step:1/3  L step:1/3  R step:1/3
      OK offers 1 to 3 of 3, filling 1 beat
      """
    expect say("keep 1 as link").ends_with("OK link: 1 beat in 4, from 1:4 on L to 2:1 on R")
    say_all(["define step free,both -> standing step:1/2 range 1/3 to 2"])
    expect_refused("stale", ["keep 2 as other"])

    say_all(["define step free,both -> standing step:1/2", "record c L", "add a", "add link"])
    expect say("undo") == "  took back R step:1/3\nOK c: on L at count 4let, 1/3 beat left in bar 1"
  })
}

test "steps are left out of just the one search, and only if she has them" {
  with_server(() => {
    setups.record_retimed_phrase_and_mirror()
    say_all(["bridge a to b"])
    expect_one_offer("1/3 1/3 1/3 without shuffle", "R step:1/3  L step:1/3  R step:1/3")
    expect say("rhythm 1/3 1/3 1/3 without step")
      == "OK no bridge: your steps can't sound that rhythm from L"
    expect say("rhythm 1/2 1/2 without step shuffle step")
      == "OK no bridge: your steps can sound that rhythm, but land on L and not on R"
    expect say("rhythm 1/3 1/3 1/3").ends_with("OK offers 1 to 3 of 3, filling 1 beat")

    for names in ["wing", "shuffle wing"] {
      expect say("rhythm 1/3 1/3 1/3 without {names}")
        == "ERR missing: you have no step called wing"
    }

    expect say("keep 3 as link") == "ERR missing: there's no offer 3"
    say_all(["rhythm 1/3 1/3 1/3", "keep 3 as link"])
  })
}

test "a sound's room ends where the next step's opening silence begins" {
  with_server(() => {
    setups.record_retimed_phrase_and_mirror()
    say_all(["define pull standing -> same rest:1/3 pull:1/3 range 1/4 to 1/2", "bridge a to b"])
    expect_one_offer("3/4 1/4 without shuffle", "R step:5/12  R pull:1/4")

    listings = [say("steps"), say("show a")]
    send_sigterm()
    start([])
    expect [say("steps", on: "later"), say("show a", on: "later")] == listings
    expect listings[0].count(" range ") == 3 and listings[1].lines().size == 5
  })
}

// ## Changing the middle of a phrase

test "she cuts and replaces moves, and the others and a mirror of them stay as they were" {
  with_server(() => {
    expect_refused("mode", ["cut 1:1"])
    setups.record_six_moves()
    image = say("mirror a as b")
    expect say("cut 2:1&") == """
        took out rest 1/2
        2:1&  R step    step@1&             on R
        2:2   L flap    brush@2 step@2trip  on L
        2:3   R step:1  step@3              on R
      OK a: on R at count 4, 1 beat left in bar 2
      """

    replaced = say("replace 1:4 with R shuffle:1/3 rest 1/3 R shuffle:1/4")
    expect replaced == """
        took out R shuffle
        1:4     R shuffle:1/3  brush@4 spank@4trip  on L
        1:4let  rest 1/3                            on L
        2:1     R shuffle:1/4  brush@1 spank@1e     on L
        2:1&    L hop          hop@1&               on L
        2:2     R step         step@2               on R
        2:2&    L flap         brush@2& step@2+5/6  on L
        2:3&    R step:1       step@3&              on R
      OK a: on R at count 4&, 1/2 beat left in bar 2
      """

    expect_refused("missing", [
      "cut 1:1",
      "cut 1:4trip",
      "cut 2:1 to 9:1",
      "replace 2:1 with R wing",
    ])
    expect_refused("syntax", ["cut 2", "cut 2:5", "cut 2:1 to 1:4", "replace 2:1 with"])
    expect_refused("range", ["replace 2:1 with R shuffle:1"])
    expect_refused("limit", ["replace 2:1 with rest 5000"])
    listed = say("show a").lines()
    expect listed.size == 8 and listed[..7] == replaced.lines()[1..8]

    say_all(["forget flap", "define step free,both -> standing step:1/2"])
    expect say("replace 1:4let to 2:1+1/2 with L hop") == """
        took out rest 1/3 R shuffle:1/4 L hop
        1:4let   L hop     hop@4let           on L
        2:1+1/6  R step    step@1+1/6         on R
        2:1let   L flap    brush@1let step@2  on L
        2:2let   R step:1  step@2let          on R
      OK a: on R at count 3let, 1 1/3 beats left in bar 2
      """
    expect say("undo")
      == "  took back R step:1\nOK a: on L at count 2let, 2 1/3 beats left in bar 2"
    expect say("show b") == image and image.lines().size == 7
    expect image.ends_with("OK b: 4 1/2 beats in 4, from 1:4 on R to 2:4& on L")

    send_sigterm()
    start([])
    _ = say("record a", on: "later")
    expect say("cut 1:4 to 2:1let", on: "later") == """
        took out R shuffle:1/3 L hop R step L flap
      OK a: on L at count 4, 1 beat left in bar 1
      """
  })
}

test "she's told which later move a change would leave on the wrong foot, and nothing changes" {
  with_server(() => {
    setups.record_six_moves()
    original = say("show a")
    expect say("cut 2:2")
      == "ERR stance: L flap at 2:2& needs your left foot free, but you'd be standing on L"
    expect say("replace 2:2 with L step")
      == "ERR stance: L step needs your left foot free or your weight on both, but you'd be standing on L"
    expect say("cut 2:2e") == "ERR missing: no move begins at 2:2e"
    expect say("show a") == original
    expect say("replace 2:2 to 2:2& with L hop")
      .ends_with("on R at count 3&, 1 1/2 beats left in bar 2")
  })
}

// ## After a refused record, rhythm or bridge

test "a refused record ends the recording, and a misspelled command doesn't" {
  with_server(() => {
    setups.stop_partway_through_a_verse()
    expect_refused("missing", ["record chorsu"])
    expect_refused("mode", ["cut 1:1 to 1:2", "undo", "rest 1"])
    verse = say("show verse").lines().map(line => copy line)
    expect verse.size == 4 and verse[3] == "OK verse: 2 beats in 4, from 1:1 on L to 1:3 on R"

    for (line, code) in [("record chorus L", "taken"), ("record coda Q", "syntax")] {
      say_all(["record verse"])
      expect_refused(code, [line])
      expect_refused("mode", ["rest 1"])
    }

    say_all(["record verse"])
    expect_refused("unknown", ["recrod chorus"])
    expect_refused("missing", ["bridge verse to chorsu"])
    expect say("rest 1").ends_with("OK verse: on R at count 4, 1 beat left in bar 1")
  })
}

test "a refused rhythm drops her offers, and a refused bridge ends the bridging" {
  with_server(() => {
    setups.stop_partway_through_a_verse()
    say_all(["rest 1", "bridge verse to chorus"])
    expect say("rhythm 1/2 1/2").ends_with("OK offers 1 to 2 of 2, filling 1 beat")
    expect_refused("missing", ["rhythm 1/3 1/3 1/3 without shufle", "keep 1 as link"])
    expect_refused("empty", ["more"])
    expect say("rhythm 1/3 1/3 1/3").ends_with("OK offers 1 to 3 of 3, filling 1 beat")
    expect_refused("missing", ["record chorsu"])
    expect say("keep 1 as link") == """
        1:4     L shuffle:1/3  brush@4 spank@4trip  on R
        1:4let  L step:1/3     step@4let            on L
      OK link: 1 beat in 4, from 1:4 on R to 2:1 on L
      """

    expect_refused("missing", ["bridge chorus to vrese"])
    expect_refused("mode", ["rhythm 1/2 1/2", "keep 1 as other"])
  })
}

// Finds out what a connection is in the middle of, by trying to go on with it.
fn doing(on: Str) -> Str {
  if say("rest 4", on).contains("OK verse:") { return "recording" }
  if say("keep 1 as {on}", on).contains("OK {on}:") { return "choosing" }
  if say("rhythm 1", on).ends_with("filling 1 beat") { "bridging" } else { "nothing" }
}

test "whatever the error, a refused line ends just what it was to replace, on its own connection" {
  (line, code, if_recording, if_choosing) = each(
    ("record", "syntax", "nothing", "choosing"),
    (" \tRECORD\tcoda", "missing", "nothing", "choosing"),
    ("record verse L", "taken", "nothing", "choosing"),
    ("record coda L from 1+1/37", "inexact", "nothing", "choosing"),
    ("record coda L", "storage", "nothing", "choosing"),
    ("rhythm", "syntax", "recording", "bridging"),
    (" Rhythm 1/37", "inexact", "recording", "bridging"),
    ("rhythm rest:1", "silent", "recording", "bridging"),
    ("rhythm 5000 1", "limit", "recording", "bridging"),
    ("bridge verse", "syntax", "recording", "nothing"),
    ("BRIDGE verse to coda", "missing", "recording", "nothing"),
    ("records coda", "unknown", "recording", "choosing"),
    ("show record", "missing", "recording", "choosing"),
    ("mirror verse as coda", "storage", "recording", "choosing"),
  )
  is_recording = each(true, false)
  with_server(() => {
    setups.record_triplet_phrases_to_bridge()
    for on in ["studio", "upstairs"] {
      _ = say(if is_recording { "record verse" } else { "bridge verse to chorus\nrhythm 1" }, on)
    }

    original = whole_notebook("studio")
    if code == "storage" { set_disk_fault(:full) }
    expect_refused(code, [line])
    set_disk_fault(:ok)
    expect whole_notebook("studio") == original
    expect doing("studio") == if is_recording { if_recording } else { if_choosing }
    expect doing("upstairs") == if is_recording { "recording" } else { "choosing" }
  })
}

// ## Moves whose steps have changed

test "a move that's taken out or back is marked if its step has other timing now" {
  with_server(() => {
    setups.stop_partway_through_a_verse()
    say_all([
      "rest 1",
      "define shuffle free -> same brush:1/3 spank:1/3",
      "define step any -> standing tap:1/2",
      "record verse",
    ])
    expect say("cut 1:1 to 1:2") == """
        took out R shuffle:1/2 (old) L hop
        1:1   R step  step@1  on R
        1:1&  rest 1          on R
      OK verse: on R at count 2&, 2 1/2 beats left in bar 1
      """
    expect say("show chorus").starts_with("  1:1  R shuffle  brush@1 spank@1&  on L\n")

    say_all(["record chorus", "define step any -> standing rest:1/4 step:1/2"])
    expect say("undo").starts_with("  took back R step:1/2 (old)\n")
    say_all(["forget shuffle"])
    expect say("undo").starts_with("  took back R shuffle\n")
  })
}

// Returns the opening silence and the own lengths, and a definition of x that has them.
fn random_definition(edit rng: random.Rng) -> ((Text, List<Text>), Text) {
  silence = pick(edit rng, ["", "", "rest:1/4"])
  lengths = List.filled_by(1 + rng.below(2), _ => pick(edit rng, ["1/4", "1/2"]))
  sounds = lengths.map(length => "{pick(edit rng, ["heel", "toe"])}:{length}").join(" ")
  needs = pick(edit rng, ["any", "free"])
  range = pick(edit rng, ["", "range 1/4 to 1/2", "range 1/8 to 1"])
  ((silence, lengths), "define x {needs} -> same {silence} {sounds} {range}")
}

// The counts of a move's sounds and the one that it ends on, from the reply to entering it.
fn counts_in(reply: Str) -> List<Text> {
  reply.words().filter_map(word => word.cut('@').1.map(count => copy count))
    + [copy reply.lines()[1]]
}

test "an unmarked move is entered again with the same timing, or else refused" (seed: u64) {
  var rng = random.new(seed)
  with_server(
    () => for i in 0..20 {
      (timing, definition) = random_definition(edit rng)
      say_all([definition, "record take-{i} L"])
      entered = say("R x{pick(edit rng, ["", "", ":1/4", ":1/2", ":1/2,1/4"])}")
      if entered.starts_with("ERR range:") { continue }

      (new_timing, redefinition) = random_definition(edit rng)
      is_forgotten = rng.below(8) == 0
      say_all([if is_forgotten { "forget x" } else { redefinition }])
      taken = say(pick(edit rng, ["undo", "cut 1:1"]))
      move = taken.lines()[0].trim_prefix("  took back ").trim_prefix("  took out ")
      expect move.ends_with(" (old)") == (not is_forgotten and new_timing != timing)
      if move.ends_with(" (old)") { say_all([definition]) }

      // A marked move has its lengths, so it comes back once its step is as it was.
      again = say(move.trim_suffix(" (old)"))
      if again.starts_with("ERR") {
        expect not move.ends_with(" (old)")
      } else {
        expect counts_in(again) == counts_in(entered)
      }
    }
  )
}

// Undoing, cutting and replacing moves.
import random
import server/scenarios { power_loss, send_sigterm, start }
import /src/fixtures { pick }
import /src/main { with_server }
import ./client { expect_refused, say, say_all }
import ./setups

with scenarios

// ## Undoing

test "a recording can be taken up again after a power failure, and undone" {
  with_server(() => {
    setups.define_triplet_steps()
    say_all(["record a L", "R step"])
    power_loss()
    start([])
    expect say("record a", on: "later") == "OK a: on R at count 1trip, 3 2/3 beats left in bar 1"
    expect say("undo", on: "later")
      == "  took back R step\nOK a: on L at count 1, 4 beats left in bar 1"
    expect_refused("empty", ["undo"], on: "later")
  })
}

test "an undo gives the lengths that a move kept through a narrower range, a restart and an add" {
  with_server(() => {
    setups.record_retimed_phrase_and_mirror()
    original = say("show a")
    say_all([
      "define shuffle free -> same brush:2/3 spank:1/3",
      "define step free,both -> standing step:1 range 1 to 1",
    ])
    power_loss()
    start([])
    expect say("show a", on: "later") == original

    _ = say("record c L\nadd a", on: "later")
    expect say("show c", on: "later").replace("OK c", "OK a") == original
    expect say("undo", on: "later").starts_with("  took back L step:1/2 (old)\n")
    expect say("undo", on: "later").starts_with("  took back L shuffle:1/4 (old)\n")
  })
}

// ## Cutting and replacing

test "she cuts and replaces moves, and the others and a mirror of them stay as they were" {
  with_server(() => {
    expect_refused("mode", ["cut 1:1"])
    setups.record_six_moves()
    image = say("mirror a as b")
    expect say("cut 2:1&") == """
        took out rest 1/2
        2:1&  R step    step@1&             on R
        2:2   L flap    brush@2 step@2trip  on L
        2:3   R step:1  step@3              on R
      OK a: on R at count 4, 1 beat left in bar 2
      """

    replaced = say("replace 1:4 with R shuffle:1/3 rest 1/3 R shuffle:1/4")
    expect replaced == """
        took out R shuffle
        1:4     R shuffle:1/3  brush@4 spank@4trip  on L
        1:4let  rest 1/3                            on L
        2:1     R shuffle:1/4  brush@1 spank@1e     on L
        2:1&    L hop          hop@1&               on L
        2:2     R step         step@2               on R
        2:2&    L flap         brush@2& step@2+5/6  on L
        2:3&    R step:1       step@3&              on R
      OK a: on R at count 4&, 1/2 beat left in bar 2
      """

    expect_refused("missing", [
      "cut 1:1",
      "cut 1:4trip",
      "cut 2:1 to 9:1",
      "replace 2:1 with R wing",
    ])
    expect_refused("syntax", ["cut 2", "cut 2:5", "cut 2:1 to 1:4", "replace 2:1 with"])
    expect_refused("range", ["replace 2:1 with R shuffle:1"])
    expect_refused("limit", ["replace 2:1 with rest 5000"])
    listed = say("show a").lines()
    expect listed.size == 8 and listed[..7] == replaced.lines()[1..8]

    say_all(["forget flap", "define step free,both -> standing step:1/2"])
    expect say("replace 1:4let to 2:1+1/2 with L hop") == """
        took out rest 1/3 R shuffle:1/4 L hop
        1:4let   L hop     hop@4let           on L
        2:1+1/6  R step    step@1+1/6         on R
        2:1let   L flap    brush@1let step@2  on L
        2:2let   R step:1  step@2let          on R
      OK a: on R at count 3let, 1 1/3 beats left in bar 2
      """
    expect say("undo")
      == "  took back R step:1\nOK a: on L at count 2let, 2 1/3 beats left in bar 2"
    expect say("show b") == image and image.lines().size == 7
    expect image.ends_with("OK b: 4 1/2 beats in 4, from 1:4 on R to 2:4& on L")

    send_sigterm()
    start([])
    _ = say("record a", on: "later")
    expect say("cut 1:4 to 2:1let", on: "later") == """
        took out R shuffle:1/3 L hop R step L flap
      OK a: on L at count 4, 1 beat left in bar 1
      """
  })
}

test "she's told which later move a change would leave on the wrong foot, and nothing changes" {
  with_server(() => {
    setups.record_six_moves()
    original = say("show a")
    expect say("cut 2:2")
      == "ERR stance: L flap at 2:2& needs your left foot free, but you'd be standing on L"
    expect say("replace 2:2 with L step")
      == "ERR stance: L step needs your left foot free or your weight on both, but you'd be standing on L"
    expect say("cut 2:2e") == "ERR missing: no move begins at 2:2e"
    expect say("show a") == original
    expect say("replace 2:2 to 2:2& with L hop")
      .ends_with("on R at count 3&, 1 1/2 beats left in bar 2")
  })
}

test "a replacement with several faults is refused for the first" {
  with_server(() => {
    setups.record_triplet_verse_and_mirror()
    say_all(["bridge verse to answer"])
    expect_refused("syntax", ["replace 1:9 with R wing rest 0"])
    expect_refused("mode", ["replace 1:9 with R wing"])

    say_all(["record verse"])
    expect say("replace 1:9 with R wing") == "ERR missing: you have no step called wing"
    expect_refused("range", ["replace 1:9 with R shuffle:1"])
    expect_refused("syntax", ["replace 1:9 with L shuffle"])
    expect say("replace 9:1 with L shuffle") == "ERR missing: no move begins at 9:1"
    expect_refused("stance", ["replace 1:1 with L shuffle"])
  })
}

// ## Moves whose steps have been redefined

test "a move that's taken out or back is marked if its step has other timing now" {
  with_server(() => {
    setups.stop_partway_through_a_verse()
    say_all([
      "rest 1",
      "define shuffle free -> same brush:1/3 spank:1/3",
      "define step any -> standing tap:1/2",
      "record verse",
    ])
    expect say("cut 1:1 to 1:2") == """
        took out R shuffle:1/2 (old) L hop
        1:1   R step  step@1  on R
        1:1&  rest 1          on R
      OK verse: on R at count 2&, 2 1/2 beats left in bar 1
      """
    expect say("show chorus").starts_with("  1:1  R shuffle  brush@1 spank@1&  on L\n")

    say_all(["record chorus", "define step any -> standing rest:1/4 step:1/2"])
    expect say("undo").starts_with("  took back R step:1/2 (old)\n")
    say_all(["forget shuffle"])
    expect say("undo").starts_with("  took back R shuffle\n")
  })
}

test "the mark compares a step's own timing then and now, and can't be entered" {
  with_server(() => {
    say_all([
      "define toe any -> same toe:1/2 range 1/4 to 1",
      "record swing L",
      "R toe:1/3 R toe",
      "define toe any -> same toe:1/3 range 1/4 to 1",
    ])
    expect say("replace 1:1 with rest 1") == """
        took out R toe:1/3 (old)
        1:1  rest 1         on L
        1:2  R toe   toe@2  on L
      OK swing: on L at count 2&, 2 1/2 beats left in bar 1
      """
    expect_refused("syntax", ["R toe:1/3 (old)"])

    say_all(["define toe any -> same toe:1/2"])
    expect say("undo").starts_with("  took back R toe\n")
  })
}

// Returns the opening silence and the own lengths, and a definition of x that has them.
fn random_definition(edit rng: random.Rng) -> ((Text, List<Text>), Text) {
  silence = pick(edit rng, ["", "", "rest:1/4"])
  lengths = List.filled_by(1 + rng.below(2), _ => pick(edit rng, ["1/4", "1/2"]))
  sounds = lengths.map(length => "{pick(edit rng, ["heel", "toe"])}:{length}").join(" ")
  needs = pick(edit rng, ["any", "free"])
  range = pick(edit rng, ["", "range 1/4 to 1/2", "range 1/8 to 1"])
  ((silence, lengths), "define x {needs} -> same {silence} {sounds} {range}")
}

// The counts of a move's sounds and the one that it ends on, from the reply to entering it.
fn counts_in(reply: Str) -> List<Text> {
  reply.words().filter_map(word => word.cut('@').1.map(count => copy count))
    + [copy reply.lines()[1]]
}

test "an unmarked move is entered again with the same timing, or else refused" (seed: u64) {
  var rng = random.new(seed)
  with_server(
    () => for i in 0..20 {
      (timing, definition) = random_definition(edit rng)
      say_all([definition, "record take-{i} L"])
      entered = say("R x{pick(edit rng, ["", "", ":1/4", ":1/2", ":1/2,1/4"])}")
      if entered.starts_with("ERR range:") { continue }

      (new_timing, redefinition) = random_definition(edit rng)
      is_forgotten = rng.below(8) == 0
      say_all([if is_forgotten { "forget x" } else { redefinition }])
      taken = say(pick(edit rng, ["undo", "cut 1:1"]))
      move = taken.lines()[0].trim_prefix("  took back ").trim_prefix("  took out ")
      expect move.ends_with(" (old)") == (not is_forgotten and new_timing != timing)
      if move.ends_with(" (old)") { say_all([definition]) }

      // A marked move has its lengths, so it comes back once its step is as it was.
      again = say(move.trim_suffix(" (old)"))
      if again.starts_with("ERR") {
        expect not move.ends_with(" (old)")
      } else {
        expect counts_in(again) == counts_in(entered)
      }
    }
  )
}

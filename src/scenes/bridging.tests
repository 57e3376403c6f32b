// Finding bridges, paging through the offers and keeping one.
import server/scenarios { send_sigterm, start }
import /src/main { with_server }
import ./client { expect_refused, say, say_all }
import ./setups

with scenarios

// ## Offers

test "a bridge is offered, kept, and danced between its two phrases" {
  with_server(() => {
    setups.record_triplet_phrases_to_bridge()
    expect say("bridge verse to chorus") == """
        verse leaves you on L at count 4
        chorus begins on R at count 1
        a gap of 1 beat, or whole bars more, brings it in on its count
      OK give a rhythm
      """
    expect say("rhythm 1/3 1/3 1/3") == """
        1. R shuffle  R step
        2. R step  L shuffle
        3. L hop  L hop  R step
        4. L hop  R step  R hop
        5. R step  R hop  R hop
      OK offers 1 to 5 of 6, filling 1 beat
      """
    expect say("more") == "  6. R step  L step  R step\nOK offers 6 to 6 of 6, filling 1 beat"
    expect_refused("empty", ["more"])
    expect say("keep 2 as link") == """
        1:4      R step     step@4                  on R
        1:4trip  L shuffle  brush@4trip spank@4let  on R
      OK link: 1 beat in 4, from 1:4 on L to 2:1 on R
      """
    expect_refused("taken", ["keep 1 as verse"])
    expect_refused("missing", ["keep 0 as b", "keep 7 as b"])

    say_all(["record routine R", "add verse", "add link"])
    expect say("add chorus") == "OK routine: on R at count 2, 3 beats left in bar 2"
  })
}

test "she can page through the shortest 50 offers, and start again with another rhythm" {
  with_server(() => {
    setups.record_triplet_phrases_to_bridge()
    say_all(["bridge verse to chorus"])
    var offers = List<Text>()
    for page in 0..10 {
      reply = say(if page == 0 { "rhythm{" 1/3".repeat(15)}" } else { "more" })
      lines = reply.lines()
      expect lines.size == 6
        and lines[5].starts_with("OK offers {5 * page + 1} to {5 * page + 5} of the shortest 50")
      for line in lines[..5] {
        offers.push(line.strip_prefix("  {offers.size + 1}. ") else panic("it's misnumbered"))
      }
    }

    expect Set.of(offers).size == 50 and offers.map(offer => offer.count("  ")).is_sorted()
    expect_refused("empty", ["more"])
    expect_refused("missing", ["keep 51 as link"])
    say_all(["keep 50 as link", "record copy L from 4", offers[49]])
    expect say("show copy").replace("copy", "link") == say("show link")

    say_all(["bridge verse to chorus", "rhythm 1/3 1/3 1/3"])
    expect say("rhythm 1/3")
      == "  1. R step\n  note: chorus was recorded from count 1, and comes in on 4trip\nOK offers 1 to 1 of 1, filling 1/3 beat"
  })
}

test "she's told when a rhythm brings the next phrase in off its count, or has no bridge" {
  with_server(() => {
    setups.record_triplet_phrases_to_bridge()
    say_all(["record bow both", "bridge verse to chorus"])
    expect say("rhythm 1/2") == """
        1. R step  rest 1/6
        note: chorus was recorded from count 1, and comes in on 4&
      OK offers 1 to 1 of 1, filling 1/2 beat
      """
    expect say("rhythm 1/4") == "OK no bridge: your steps can't sound that rhythm from L"
    expect_refused("missing", ["keep 1 as link"])

    say_all(["bridge verse to bow"])
    expect say("rhythm 1")
      == "OK no bridge: your steps can sound that rhythm, but land on L or R and not on both"

    say_all(["forget step", "bridge chorus to verse"])
    expect say("rhythm 1").starts_with("  1. R hop")
    say_all(["bridge chorus to bow"])
    expect say("rhythm 1")
      == "OK no bridge: your steps can sound that rhythm, but land on R and not on both"
    say_all(["bridge bow to chorus"])
    expect say("rhythm 1") == "OK no bridge: your steps can't sound that rhythm from both"
  })
}

test "steps are left out of just the one search, and only if she has them" {
  with_server(() => {
    setups.record_retimed_phrase_and_mirror()
    say_all(["bridge a to b"])
    expect_one_offer("1/3 1/3 1/3 without shuffle", "R step:1/3  L step:1/3  R step:1/3")
    expect say("rhythm 1/3 1/3 1/3 without step")
      == "OK no bridge: your steps can't sound that rhythm from L"
    expect say("rhythm 1/2 1/2 without step shuffle step")
      == "OK no bridge: your steps can sound that rhythm, but land on L and not on R"
    expect say("rhythm 1/3 1/3 1/3").ends_with("OK offers 1 to 3 of 3, filling 1 beat")

    for names in ["wing", "shuffle wing"] {
      expect say("rhythm 1/3 1/3 1/3 without {names}")
        == "ERR missing: you have no step called wing"
    }

    expect say("keep 3 as link") == "ERR missing: there's no offer 3"
    say_all(["rhythm 1/3 1/3 1/3", "keep 3 as link"])
  })
}

test "no gap is named between two meters, and it's a whole bar between equal counts" {
  with_server(() => {
    setups.record_triplet_verse_and_mirror()
    say_all(["record waltz R in 3 from 2"])
    expect say("bridge verse to waltz") == """
        verse leaves you on L at count 4
        waltz begins on R at count 2
      OK give a rhythm
      """
    expect say("rhythm 1/3") == """
        1. R step
        note: waltz was recorded in 3, and this is in 4
        note: waltz was recorded from count 2, and comes in on 4trip
      OK offers 1 to 1 of 1, filling 1/3 beat
      """

    say_all(["record bar L", "rest 4"])
    expect say("bridge bar to verse") == """
        bar leaves you on L at count 1
        verse begins on L at count 1
        a gap of 4 beats, or whole bars more, brings it in on its count
      OK give a rhythm
      """
  })
}

// Expects an offer to be kept as a phrase of these steps.
fn expect_kept(number: Int, name: Str, steps: Str) {
  lines = say("keep {number} as {name}").lines().map(line => line.words().map(word => copy word))
  expect lines[lines.size - 1][..2].join(" ") == "OK {name}:"
  expect lines[..lines.size - 1].map(words => words[1..3].join(" ")).join(" ") == steps
}

test "she can keep an offer that hasn't been shown, and then others, and still ask for more" {
  with_server(() => {
    setups.record_triplet_verse_and_mirror()
    say_all(["bridge verse to answer"])
    expect say("rhythm 1/3 1/3 1/3").ends_with("OK offers 1 to 5 of 6, filling 1 beat")
    expect_kept(6, "link", "R step L step R step")
    expect_refused("taken", ["keep 1 as link"])
    expect_kept(1, "other", "R shuffle R step")
    expect say("more") == "  6. R step  L step  R step\nOK offers 6 to 6 of 6, filling 1 beat"
  })
}

// ## Lengths in an offer

// Expects a rhythm of one beat, or whole bars more, to have just this offer.
fn expect_one_offer(rhythm: Str, offer: Str) {
  expect say("rhythm {rhythm}").starts_with("  1. {offer}\nOK offers 1 to 1 of 1,")
}

test "a step's last sound fills its room, or else has its own length and a rest" {
  with_server(() => {
    setups.record_retimed_phrase_and_mirror()
    say_all(["bridge a to b"])
    expect_one_offer("2/3 1/3", "L hop  rest 1/6  R step:1/3")
    expect_one_offer("1/4 3/4 4", "R shuffle:1/4,1/2  rest 1/4  R step  rest 7/2")
    expect say("rhythm 1/4 1/4 1/4 1/4")
      == "OK no bridge: your steps can sound that rhythm, but land on L and not on R"
  })
}

test "a sound's room ends where the next step's opening silence begins" {
  with_server(() => {
    setups.record_retimed_phrase_and_mirror()
    say_all(["define pull standing -> same rest:1/3 pull:1/3 range 1/4 to 1/2", "bridge a to b"])
    expect_one_offer("3/4 1/4 without shuffle", "R step:5/12  R pull:1/4")

    listings = [say("steps"), say("show a")]
    send_sigterm()
    start([])
    expect [say("steps", on: "later"), say("show a", on: "later")] == listings
    expect listings[0].count(" range ") == 3 and listings[1].lines().size == 5
  })
}

test "a kept bridge has its lengths, even once its steps no longer allow them" {
  with_server(() => {
    setups.record_retimed_phrase_and_mirror()
    say_all(["bridge a to b"])
    expect say("rhythm 1/3 1/3 1/3") == """
        1. R shuffle:1/3  R step:1/3
        2. R step:1/3  L shuffle:1/3
        3. R step:1/3  L step:1/3  R step:1/3
      OK offers 1 to 3 of 3, filling 1 beat
      """
    expect say("keep 1 as link").ends_with("OK link: 1 beat in 4, from 1:4 on L to 2:1 on R")

    say_all(["define step free,both -> standing step:1/2", "record c L", "add a", "add link"])
    expect say("undo") == "  took back R step:1/3\nOK c: on L at count 4let, 1/3 beat left in bar 1"
  })
}

// ## Stale offers

test "an offer can't be kept once its phrases or its steps have changed" {
  change = each(
    "record verse\nR step rest 11/3",
    "record verse\nrest 1",
    "record verse\ncut 1:1",
    "define step free -> standing step:1",
    "erase chorus\nrecord chorus L",
  )
  with_server(() => {
    setups.record_triplet_phrases_to_bridge()
    say_all(["bridge verse to chorus", "rhythm 1"])
    expect not say(change, on: "upstairs").contains("ERR")
    expect_refused("stale", ["keep 1 as link"])
    say_all(["rhythm 1", "keep 1 as link"])
  })
}

test "an offer is stale once a step's range has changed" {
  with_server(() => {
    setups.record_retimed_phrase_and_mirror()
    say_all(["bridge a to b", "rhythm 1/3 1/3 1/3", "keep 1 as link"])
    say_all(["define step free,both -> standing step:1/2 range 1/3 to 2"])
    expect_refused("stale", ["keep 2 as other"])
  })
}

test "an offer can be kept again once its erased phrase is back, with no new search" {
  with_server(() => {
    setups.record_triplet_verse_and_mirror()
    say_all(["bridge verse to answer", "rhythm 1/3 1/3 1/3", "erase answer"])
    expect say("keep 2 as third") == "ERR missing: you have no phrase called answer"
    say_all(["mirror verse as answer"])
    expect_kept(2, "third", "R step L shuffle")
  })
}

import random
import ./fixtures
import ./protocol
import ./sheet

const basics = [
  "hop standing -> same hop:1/3",
  "jump any -> both rest:1/2 land:1/2",
  "shuffle free -> same brush:1/3 spank:1/3",
  "step free,both -> standing step:1/3",
]

fn gap_of(from: Stance, to: Stance, rhythm: Str) -> Gap {
  count = Count { meter: 4, offset: 0 }
  Gap { count, from, to, rhythm: protocol.parse_rhythm(rhythm.words().list()) }
}

fn offers(from: Stance, to: Stance, rhythm: Str) -> List<Text> {
  find(gap_of(from, to, rhythm), basics.map(fixtures.step), 100).map(sheet.moves_text)
}

expect offers(:left, :right, "1/3 1/3 1/3") == [
  "R shuffle  R step",
  "R step  L shuffle",
  "L hop  L hop  R step",
  "L hop  R step  R hop",
  "R step  R hop  R hop",
  "R step  L step  R step",
]

// She waits wherever the rhythm leaves more time than a step takes.
expect offers(:left, :right, "rest:1/5 1") == ["rest 1/5  R step  rest 2/3"]

// A step isn't squeezed into a gap that is nearly long enough, or stretched over its sounds.
expect offers(:left, :right, "33/100") == []

expect offers(:left, :left, "34/100 1/3")
  == ["L hop  rest 1/150  L hop", "R step  rest 1/150  L step"]

// A jump's time in the air can't come before the gap, or overlap the step before it.
expect offers(:left, :both, "rest:1/2 1/2") == ["L jump", "R jump"]
expect offers(:left, :both, "1") == []
expect offers(:left, :both, "2/3 1") == []

test "a step is offered for its own rhythm, however many sounds it has" {
  sounds = each(1..65)
  roll = fixtures.step("roll free -> standing{" tap:1/4".repeat(sounds)}")
  expect find(gap_of(:left, :right, "1/4 ".repeat(sounds)), [roll], 5).map(sheet.moves_text)
    == ["R roll"]
}

test "a search doesn't try each of the 2^64 combinations that land wrongly" {
  expect offers(:left, :both, "1/3 ".repeat(64)) == []
  expect offers(:left, :right, "1/3 ".repeat(64)).size == 100
}

// ## A slow, plain search to compare with

// It sees time as a row of equal parts of a beat, with an x for each sound, as in "x.x...".
fn picture(rhythm: Rhythm, parts: Int) -> Text {
  cell = beats.beat / parts
  List
    .filled_by(rhythm.length / cell, i => if rhythm.onsets.has(i * cell) { "x" } else { "." })
    .join("")
}

// Lists every way to dance the picture, as the feet and the names of its steps.
fn all_ways(left: Str, from: Stance, to: Stance, pictured: [(Text, Step)]) -> List<Text> {
  if left.is_empty() {
    return if from == to { [""] } else { [] }
  }

  var ways: List<Text> = if left.starts_with(".") {
    all_ways(left[1..], from, to, pictured)
  } else {
    []
  }

  for (pattern, step) in pictured {
    rest = left.strip_prefix(pattern) else continue
    for foot in Foot.all {
      stance = step.footwork.stance_after(foot, from) else continue
      for way in all_ways(rest, stance, to, pictured) {
        ways.push("{step.name}{foot.letter} {way}")
      }
    }
  }

  ways
}

fn way_of(bridge: Phrase) -> Text {
  var way = ""
  for entry in bridge.entries {
    if entry.move is :dance(foot, timed) { way.add("{timed.step.name}{foot.letter} ") }
  }

  way
}

// Returns whether there's a bridge.
fn compare_searches(gap: Gap, vocabulary: [Step], parts: Int) -> Bool {
  pictured = vocabulary.map(step => (picture(step.rhythm, parts), copy step))
  ways = all_ways(picture(gap.rhythm, parts), gap.from, gap.to, pictured)
  expected = ways.sorted_by(way => (way.size, way[..]))
  for limit in [3, 100_000] {
    expect find(gap, vocabulary, limit).map(way_of) == expected.first_items(limit)
  }

  not ways.is_empty()
}

fn pick(edit rng: random.Rng, choices: [Str]) -> Text { choices[rng.below(choices.size)] }

fn random_step(edit rng: random.Rng, name: Int) -> Step {
  needs = pick(edit rng, ["free", "standing", "both", "free,both", "any"])
  leaves = pick(edit rng, ["free", "standing", "both", "same"])
  lead_in = pick(edit rng, ["", "", "rest:1/6"])
  sounds = pick(edit rng, ["a:1/6", "a:1/3", "a:1/2", "a:1/3 b:1/6", "a:1/6 b:1/3", "a:1/2 b:1/3"])
  fixtures.step("{name} {needs} -> {leaves} {lead_in} {sounds}")
}

test "the search finds just what trying everything finds, shortest first" {
  var rng = random.new(1), solvable = 0
  for _ in 0..600 {
    vocabulary = List.filled_by(rng.below(7), name => random_step(edit rng, name))
    notes =
      List.filled_by(1 + rng.below(4), _ => pick(edit rng, ["1/6", "1/3", "1/2", "rest:1/6 1/3"]))
    gap = gap_of(Stance.all[rng.below(3)], Stance.all[rng.below(3)], notes.join(" "))

    if compare_searches(gap, vocabulary, parts: 6) { solvable += 1 }
  }

  expect 150 <= solvable <= 450
}

// Long random steps would never fit a random rhythm, so these are cut out of the rhythm itself.
// Leaving out the shortest ones keeps the ways few enough to try.
fn steps_cut_from(edit rng: random.Rng, pattern: Str, parts: Int) -> List<Step> {
  var vocabulary = List<Step>()
  for _ in 0..3 {
    cuts = (List.filled_by(rng.below(3), _ => rng.below(pattern.size)) + [0, pattern.size]).sorted()
    for i in 1..cuts.size {
      piece = pattern[cuts[i - 1]..cuts[i]]
      if piece.count("x") * 6 < pattern.count("x") { continue }
      needs = pick(edit rng, ["free", "standing", "free,both", "any", "any"])
      leaves = pick(edit rng, ["free", "standing", "both", "same"])
      sounds = piece.replace("x", " tap:1/{parts}").replace(".", " rest:1/{parts}")
      vocabulary.push(fixtures.step("{vocabulary.size} {needs} -> {leaves}{sounds}"))
    }
  }

  vocabulary
}

test "the same holds for steps of up to 64 sounds, in other divisions of the beat" {
  parts = each(1, 4, 5, 7, 36, 128)
  var rng = random.new(u64(parts)), solvable = 0
  for sounds in 1..=64 {
    pattern = pick(edit rng, ["", "", "."])
      + List.filled_by(sounds, _ => pick(edit rng, ["x", "x", "x.", "x.."])).join("")
    notes = pattern.replace("x", " 1/{parts}").replace(".", " rest:1/{parts}")
    gap = gap_of(Stance.all[rng.below(3)], Stance.all[rng.below(3)], notes)
    if compare_searches(gap, steps_cut_from(edit rng, pattern, parts), parts) { solvable += 1 }
  }

  expect 16 <= solvable <= 56
}

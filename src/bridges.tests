import random
import ./fixtures { pick }
import ./protocol
import ./sheet

const basics = [
  "hop standing -> same hop:1/3",
  "jump any -> both rest:1/2 land:1/2",
  "shuffle free -> same brush:1/3 spank:1/3",
  "step free,both -> standing step:1/3",
]

fn gap_of(from: Stance, to: Stance, rhythm: Str) -> Gap {
  count = Count { meter: 4, offset: 0 }
  Gap { count, from, to, rhythm: protocol.parse_rhythm(rhythm.words().list()) }
}

fn offers(from: Stance, to: Stance, rhythm: Str) -> List<Text> {
  find(gap_of(from, to, rhythm), basics.map(fixtures.step), 100).map(sheet.moves_text)
}

expect offers(:left, :right, "1/3 1/3 1/3") == [
  "R shuffle  R step",
  "R step  L shuffle",
  "L hop  L hop  R step",
  "L hop  R step  R hop",
  "R step  R hop  R hop",
  "R step  L step  R step",
]

// She waits wherever the rhythm leaves more time than a step takes.
expect offers(:left, :right, "rest:1/5 1") == ["rest 1/5  R step  rest 2/3"]

// A step isn't squeezed into a gap that is nearly long enough, or stretched over its sounds.
expect offers(:left, :right, "33/100") == []

expect offers(:left, :left, "34/100 1/3")
  == ["L hop  rest 1/150  L hop", "R step  rest 1/150  L step"]

// A jump's time in the air can't come before the gap, or overlap the step before it.
expect offers(:left, :both, "rest:1/2 1/2") == ["L jump", "R jump"]
expect offers(:left, :both, "1") == []
expect offers(:left, :both, "2/3 1") == []

test "a step is offered for its own rhythm, however many sounds it has" {
  sounds = each(1..65)
  roll = fixtures.step("roll free -> standing{" tap:1/4".repeat(sounds)}")
  expect find(gap_of(:left, :right, "1/4 ".repeat(sounds)), [roll], 5).map(sheet.moves_text)
    == ["R roll"]
}

test "a search doesn't try each of the 2^64 combinations that land wrongly" {
  expect offers(:left, :both, "1/3 ".repeat(64)) == []
  expect offers(:left, :right, "1/3 ".repeat(64)).size == 100
}

// ## A slow, plain search to compare with

// It sees time as a row of equal parts of a beat, with an x for each sound, as in "x.x...".
fn picture(rhythm: Rhythm, parts: Int) -> Text {
  cell = beats.beat / parts
  List
    .filled_by(rhythm.length / cell, i => if rhythm.onsets.has(i * cell) { "x" } else { "." })
    .join("")
}

// A step's opening silence, and each sound's own length and the others that it allows, in parts.
data Plain { step: Step, lead_in: Int, own: List<Int>, allowed: List<List<Int>> }

fn plain(step: Step, parts: Int) -> Plain {
  cell = beats.beat / parts
  silences = picture(step.rhythm, parts).split('x').map(dots => dots.size)
  own = silences[1..].map(dots => dots + 1)
  allowed = own.map(length => match step.range {
    some(range) =>
      List.filled_by((range.longest - range.shortest) / cell + 1, i => range.shortest / cell + i)
    none => [length]
  })

  Plain { step, lead_in: silences[0], own, allowed }
}

// Lists the lengths of each timing of these sounds that the picture begins with.
fn timings(left: Str, allowed: [List<Int>]) -> List<List<Int>> {
  choices = allowed.first() else return [[]]
  var all = List<List<Int>>()
  for length in choices {
    rest = left.strip_prefix("x{".".repeat(length - 1)}") else continue
    for later in timings(rest, allowed[1..]) { all.push([length] + later) }
  }

  all
}

// One step of a way to dance a picture, with the rest that comes before it.
data Stride { wait: Int, foot: Foot, plain: Plain, lengths: List<Int> }

// Lists every way to dance the picture, at every length that its steps allow.
fn all_ways(left: Str, from: Stance, to: Stance, plains: [Plain]) -> List<List<Stride>> {
  silence = left.find('x') else return if from == to { [[]] } else { [] }
  var ways = List<List<Stride>>()
  for step in plains {
    if step.lead_in > silence { continue }
    for lengths in timings(left[silence..], step.allowed) {
      for foot in Foot.all {
        stance = step.step.footwork.stance_after(foot, from) else continue
        stride = Stride { wait: silence - step.lead_in, foot, plain: step, lengths }
        for way in all_ways(left[silence + lengths.sum()..], stance, to, plains) {
          ways.push([stride] + way)
        }
      }
    }
  }

  ways
}

fn steps_and_feet(way: [Stride]) -> Text {
  way.map(stride => "{stride.plain.step.name}{stride.foot.letter} ").join("")
}

// Writes a way as it's offered. Returns none if a rest follows a sound that could fill its room, or
// one that hasn't its own length.
fn as_offer(way: [Stride], gap: Gap, parts: Int) -> Text? {
  cell = beats.beat / parts
  taken = way.sum(stride => stride.wait + stride.plain.lead_in + stride.lengths.sum())
  rests = way.map(stride => stride.wait) + [gap.rhythm.length / cell - taken]
  var moves = List<Text>()
  for i, rest in rests {
    if rest > 0 { moves.push("rest {beats.fraction(rest * cell)}") }
    Stride { foot, plain: step, lengths, .. } = way.get(i) else break
    last = lengths.size - 1
    could_fill = step.allowed[last].has(lengths[last] + rests[i + 1])
    if rests[i + 1] > 0 and (could_fill or lengths[last] != step.own[last]) { return none }

    words = lengths.map(length => beats.fraction(length * cell))
    written: Text = if Set.of(words).size == 1 { words[0] } else { words.join(",") }
    moves.push(
      "{foot.letter} {step.step.name}{if lengths == step.own { "" } else { ":{written}" }}"
    )
  }

  moves.join("  ")
}

// Returns the offers that both searches gave.
fn compare_searches(gap: Gap, vocabulary: [Step], parts: Int) -> List<Text> {
  plains = vocabulary.map(step => plain(step, parts))
  ways = all_ways(picture(gap.rhythm, parts), gap.from, gap.to, plains)
    .sorted_by(way => (steps_and_feet(way).size, steps_and_feet(way)))
  expected = ways.filter_map(way => as_offer(way, gap, parts))

  // Steps and feet that make a bridge at any lengths are offered just once.
  expect expected.size == Set.of(ways.map(steps_and_feet)).size
  for limit in [3, 100_000] {
    expect find(gap, vocabulary, limit).map(sheet.moves_text) == expected.first_items(limit)
  }

  expected
}

fn random_step(edit rng: random.Rng, name: Int) -> Step {
  needs = pick(edit rng, ["free", "standing", "both", "free,both", "any"])
  leaves = pick(edit rng, ["free", "standing", "both", "same"])
  lead_in = pick(edit rng, ["", "", "rest:1/6"])
  sounds = pick(edit rng, ["a:1/6", "a:1/3", "a:1/2", "a:1/3 b:1/6", "a:1/6 b:1/3", "a:1/2 b:1/3"])
  fixtures.step("{name} {needs} -> {leaves} {lead_in} {sounds}")
}

test "the search finds just what trying everything finds, shortest first" {
  var rng = random.new(1), solvable = 0
  for _ in 0..600 {
    vocabulary = List.filled_by(rng.below(7), name => random_step(edit rng, name))
    notes =
      List.filled_by(1 + rng.below(4), _ => pick(edit rng, ["1/6", "1/3", "1/2", "rest:1/6 1/3"]))
    gap = gap_of(Stance.all[rng.below(3)], Stance.all[rng.below(3)], notes.join(" "))

    if not compare_searches(gap, vocabulary, parts: 6).is_empty() { solvable += 1 }
  }

  expect 150 <= solvable <= 450
}

// Gives most steps a range, which reaches up to two parts past their own lengths on each side.
fn with_random_range(edit rng: random.Rng, step: Step, parts: Int) -> Step {
  if rng.below(4) == 0 { return step }
  own = plain(step, parts).own.sorted()
  shortest = max(own[0] - rng.below(3), 1)
  longest = own[own.size - 1] + rng.below(3)
  fixtures.step("{sheet.definition(step)} range {shortest}/{parts} to {longest}/{parts}")
}

test "the same holds for steps with ranges, and each offer has the lengths that its rooms give" {
  var rng = random.new(2), retimed = 0, resting = 0
  for _ in 0..1_500 {
    vocabulary = List.filled_by(rng.below(6), name => {
      step = random_step(edit rng, name)
      with_random_range(edit rng, step, parts: 6)
    })

    notes = List.filled_by(1 + rng.below(4), _ => pick(edit rng, [
      "1/6", "1/3", "1/2", "2/3", "1", "rest:1/6 1/3",
    ]))
    gap = gap_of(Stance.all[rng.below(3)], Stance.all[rng.below(3)], notes.join(" "))

    offered = compare_searches(gap, vocabulary, parts: 6)
    if offered.any(offer => offer.has(':')) { retimed += 1 }
    if offered.any(offer => offer.contains("  rest")) { resting += 1 }
  }

  expect retimed >= 150 and resting >= 150
}

// Long random steps would never fit a random rhythm, so these are cut out of the rhythm itself.
// Leaving out the shortest ones keeps the ways few enough to try.
fn steps_cut_from(edit rng: random.Rng, pattern: Str, parts: Int) -> List<Step> {
  var vocabulary = List<Step>()
  for _ in 0..3 {
    cuts = (List.filled_by(rng.below(3), _ => rng.below(pattern.size)) + [0, pattern.size]).sorted()
    for i in 1..cuts.size {
      piece = pattern[cuts[i - 1]..cuts[i]]
      if piece.count("x") * 6 < pattern.count("x") { continue }
      needs = pick(edit rng, ["free", "standing", "free,both", "any", "any"])
      leaves = pick(edit rng, ["free", "standing", "both", "same"])
      sounds = piece.replace("x", " tap:1/{parts}").replace(".", " rest:1/{parts}")
      vocabulary.push(fixtures.step("{vocabulary.size} {needs} -> {leaves}{sounds}"))
    }
  }

  vocabulary
}

test "the same holds for steps of up to 64 sounds, in other divisions of the beat" {
  parts = each(1, 4, 5, 7, 36, 128)
  has_ranges = each(false, true)
  var rng = random.new(u64(parts)), solvable = 0
  for sounds in 1..=64 {
    pattern = pick(edit rng, ["", "", "."])
      + List.filled_by(sounds, _ => pick(edit rng, ["x", "x", "x.", "x.."])).join("")
    notes = pattern.replace("x", " 1/{parts}").replace(".", " rest:1/{parts}")
    gap = gap_of(Stance.all[rng.below(3)], Stance.all[rng.below(3)], notes)
    vocabulary = steps_cut_from(edit rng, pattern, parts)
      .map(step => if has_ranges { with_random_range(edit rng, step, parts) } else { step })
    if not compare_searches(gap, vocabulary, parts).is_empty() { solvable += 1 }
  }

  expect 16 <= solvable <= 56
}

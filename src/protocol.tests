import ./fixtures { span }
import ./sheet

fn read_back(definition: Str) -> Text { sheet.definition(fixtures.step(definition)) }

test "a definition reads back as it was written" {
  definition = each(
    "shuffle free -> same brush:1/3 spank:2/3",
    "flap free,both -> standing brush:1/4 step:3/4",
    "jump any -> both rest:1/2 land:3/2",
    "shuffle free -> same brush:1/4 spank:2/3 range 1/4 to 2/3",
    "pull standing -> same rest:2 pull:1/3 range 1/4 to 1/2",
    "range any -> same range:1 to:1 range 1 to 1",
  )
  expect read_back(definition) == definition
}

expect read_back("Heel  both,standing,both -> same heel:2/4 rest:1/2")
  == "heel standing,both -> same heel:1"

expect parse("define hop standing same hop:1") fails :usage(_)
expect parse("define hop standing -> same") fails :usage(_)
expect parse("define hop standing -> same hop") fails :usage(_)
expect parse("define hop! standing -> same hop:1") fails :bad_name
expect parse("define hop left -> same hop:1") fails :bad_footwork
expect parse("define hop standing, -> same hop:1") fails :bad_footwork
expect parse("define hop standing -> any hop:1") fails :bad_footwork
expect parse("define hop standing -> same hop:0") fails :bad_length
expect parse("define pose any -> same rest:1") fails :silent
expect parse("define roll any -> same{" tap:1/8".repeat(65)}") fails :over_limit(64, _)
expect parse("define slow any -> same tap:5000 tap:1") fails :over_limit(5_000, _)

// A silence after a sound belongs to that sound, so the range has to cover both.
expect read_back("heel any -> same heel:1/8 rest:3/8 RANGE 2/4 to 6/3")
  == "heel any -> same heel:1/2 range 1/2 to 2"

test "a range has to include each of a step's own lengths" {
  sounds = each(
    "a:1/3 b:2/3 range 1/2 to 1",
    "a:1/3 b:2/3 range 1/3 to 1/2",
    "a:1/2 rest:1/2 b:1/2 range 1/2 to 2/3",
    "a:1/2 rest:1/2 range 1/2 to 2/3",
    "a:1/2 range 1 to 1/4",
  )
  expect parse("define x any -> same {sounds}") fails :outside_range("x")
}

test "a range is written once, after the sounds" {
  ending = each(
    "range 1 to 2",
    "a:1 range",
    "a:1 range 1 2",
    "a:1 range 1 to",
    "a:1 range 1 to 2 b:1",
    "a:1 range 1 to 2 range 1 to 2",
  )
  expect parse("define x any -> same {ending}") fails :usage(_)
}

expect parse("define x any -> same a:1 range 0 to 1") fails :bad_length
expect parse("define x any -> same a:1 range 1/37 to 1") fails :inexact(1, 37)
expect parse("define x any -> same a:1 range 1 to 5001") fails :over_limit(5_000, _)

expect parse("record a L in 3 from 3&")
  == :record("a", Count { meter: 3, offset: beats.parse("5/2") }, :left)

expect parse("record a heels") fails :bad_stance
expect parse("record a both in 0") fails :bad_meter
expect parse("record a both in 65") fails :bad_meter
expect parse("record a both in 3 from 4") fails :bad_count
expect parse("record a both in") fails :usage(_)

expect parse("R undo rest 1") == :enter([:dance(:right, "undo", []), :rest(beats.beat)])
expect parse("R hop L") fails :usage(_)
expect parse("R hop hop L") fails :usage(_)

expect parse("L a:1 R b:2,4/2") == :enter([
  :dance(:left, "a", [beats.beat]),
  :dance(:right, "b", [2 * beats.beat, 2 * beats.beat]),
])

test "each of a move's lengths is read as any other is" {
  expect parse("R a:{each("", ",", "1,", ",1", "0", "1:1", "1,x")}") fails :bad_length
}

expect parse("R :1") fails :bad_name
expect parse("R a:1,5001") fails :over_limit(5_000, _)

expect parse("CUT 1:4LET to 2:1+1/2") == :replace(span("1:4let", "2:1&"), [])

expect parse("replace 2:1 with R with rest 1")
  == :replace(span("2:1", "2:1"), [:dance(:right, "with", []), :rest(beats.beat)])

test "a cut has one position or two, and a replacement has whole moves too" {
  line = each(
    "cut",
    "cut 1:1 to",
    "cut 1:1 1:2",
    "cut 1:1 to 1:2 to 1:3",
    "cut 1:1 with rest 1",
    "replace",
    "replace 1:1",
    "replace 1:1 rest 1",
    "replace with rest 1",
    "replace 1:1 to with rest 1",
    "replace 1:1 to 1:2 with",
    "replace 1:1 with R hop L",
    "replace 1:1 with add verse",
  )
  expect parse(line) fails :usage(_)
}

expect parse("undo 3") fails :usage("undo by itself")
expect parse("keep first as a") fails :usage(_)
expect parse("rhythm rest:1") fails :silent

expect parse("rhythm 1 WITHOUT hop 2 without")
  == :rhythm(parse_rhythm(["1"]), ["hop", "2", "without"])

expect parse("rhythm") fails :usage(_)
expect parse("rhythm without hop") fails :usage(_)
expect parse("rhythm 1 without") fails :usage(_)
expect parse("rhythm 1 without hop 1/2") fails :bad_name

test "any line is either read or refused" (line: Text) {
  _ = parse(line) catch refusal { expect not refusal.explain().has('\n') }
}

// ## From her words to the times of sounds

type Numerator = Int where 1 <= it <= 40
type Denominator = Int where 1 <= it <= 36
data WrittenNote { numerator: Numerator, denominator: Denominator, is_rest: Bool }
type WrittenNotes = List<WrittenNote> where it.size <= 64

test "a rhythm and a step sound at the times that her notes give" (notes: WrittenNotes) {
  var rhythm_line = "rhythm", step_line = "define x any -> same"
  var times = List<Int>(), sounds = List<Text>(), now = 0
  for i, note in notes {
    length = "{note.numerator}/{note.denominator}"
    if note.is_rest {
      rhythm_line.add(" rest:{length}")
      step_line.add(" rest:{length}")
    } else {
      rhythm_line.add(" {length}")
      step_line.add(" tap{i}:{length}")
      times.push(now)
      sounds.push("tap{i}")
    }

    now += beats.beat / note.denominator * note.numerator
  }

  if times.is_empty() {
    expect parse("{rhythm_line} rest:1") fails :silent
    return
  }

  expect parse(rhythm_line) is :rhythm(heard, []) and heard.onsets == times and heard.length == now
  :define(step) = parse(step_line) else panic("that's another command")
  expect step.rhythm.onsets == times and step.rhythm.length == now and step.sounds == sounds
  expect fixtures.step(sheet.definition(step)) == step
}

expect parse("rhythm{" 1/8".repeat(64)}") succeeds
expect parse("rhythm{" 1/8".repeat(65)}") fails :over_limit(64, _)

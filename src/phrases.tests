import ./fixtures { span, standing_on, timed }

// Returns where a step leaves her from L, from R and from both, with "-" where it's refused.
fn outcomes(foot: Foot, footwork: Str) -> Text {
  move = Move.dance(foot, timed("x {footwork} tap:1"))
  Stance.all.map(stance => outcome(stance, move)).join(" ")
}

fn outcome(stance: Stance, move: Move) -> Text {
  var phrase = standing_on(stance)
  phrase.push(move) catch _ { return "-" }
  phrase.last_stance().label
}

expect outcomes(:right, "free -> same") == "L - -"
expect outcomes(:left, "free -> same") == "- R -"
expect outcomes(:right, "free,both -> standing") == "R - R"
expect outcomes(:left, "free,both -> standing") == "- L L"
expect outcomes(:right, "standing -> free") == "- L -"
expect outcomes(:left, "standing -> free") == "R - -"
expect outcomes(:left, "standing,both -> same") == "L - both"
expect outcomes(:left, "any -> both") == "both both both"

test "a step begins from the stance that the last one left, through a rest or an undo" {
  shuffle = timed("shuffle free -> same brush:1/3 spank:1/3")
  var phrase = standing_on(:left)
  phrase.push(:dance(:right, shuffle))
  phrase.push(:dance(:right, timed("step free -> standing step:1/3")))
  phrase.push(:rest(beats.beat))
  expect phrase.length() == 2 * beats.beat
  expect phrase.push(:dance(:right, shuffle)) fails :misstep(
    Misstep { foot: :right, step: "shuffle", stance: :right, .. },
    none,
  )

  for _ in 0..2 { _ = phrase.pop() }
  phrase.push(:dance(:right, shuffle))
  expect beats.fraction(phrase.length()) == "4/3"
}

test "a phrase is limited in beats, and in sounds and rests" {
  var long = standing_on(:left), busy = standing_on(:left)
  long.push(:rest(5_000 * beats.beat))
  expect long.push(:rest(1)) fails :over_limit(5_000, "beats")

  roll = timed("roll any -> same{" tap:1/8".repeat(50)}")
  for _ in 0..100 { busy.push(:dance(:left, roll)) }
  expect busy.push(:rest(1)) fails :over_limit(5_000, "sounds and rests in a phrase")
}

// ## Changing the middle

// She dances these from L, on count 1 of 4.
fn phrase_of(moves: [Move]) -> Phrase {
  var phrase = standing_on(:left)
  for move in moves { phrase.push(move) }
  phrase
}

fn step_onto(foot: Foot) -> Move { :dance(foot, timed("step free -> standing step:1")) }

fn rest_for(length: Str) -> Move { :rest(beats.parse(length)) }

test "later moves follow straight on, from the stance that they now meet" {
  clap = Move.dance(:left, timed("clap any -> same clap:1"))
  var phrase = phrase_of([rest_for("1"), step_onto(:right), clap, rest_for("1/3")])
  expect phrase.replace(span("1:2", "1:2"), [rest_for("1/5")])
    == Cut { first: 1, moves: [step_onto(:right)] }
  expect phrase == phrase_of([rest_for("1"), rest_for("1/5"), clap, rest_for("1/3")])
  expect phrase.last_stance() == :left

  _ = phrase.replace(span("1:1", "1:3+1/5"), [])
  expect phrase == standing_on(:left)
}

const count_3 = 2 * beats.beat

test "a change is refused if it leaves a new move or a later one on the wrong foot" {
  original = phrase_of([step_onto(:right), rest_for("1"), step_onto(:left), step_onto(:right)])
  var phrase = copy original
  expect phrase.replace(span("1:1", "1:1"), [step_onto(:left)]) fails :misstep(
    Misstep { foot: :left, stance: :left, .. },
    none,
  )
  expect phrase.replace(span("1:1", "1:1"), []) fails :misstep(
    Misstep { foot: :left, step: "step", stance: :left, .. },
    some(Position { bar: "1", offset: count_3 }),
  )
  expect phrase == original

  // The stance that she'd have between taking out and putting in doesn't matter.
  _ = phrase.replace(span("1:1", "1:2"), [rest_for("1"), step_onto(:right)])
  expect phrase.last_stance() == :right
}

test "a move is named by where it begins, and not by its sounds or its end" {
  var phrase = phrase_of([:dance(:left, timed("jump any -> both rest:1/2 land:1/2"))])
  nowhere = each("1:1&", "1:2", "2:1", "{Int.max_value()}:1", "{"9".repeat(30)}:1")
  expect phrase.replace(span(nowhere, nowhere), []) fails :no_such_move(_)
  expect phrase.replace(span("1:1", nowhere), []) fails :no_such_move(_)
  expect phrase.replace(span("1:1", "1:1"), []) succeeds
}

test "the limits apply to the finished phrase" {
  var long = phrase_of([rest_for("4000"), rest_for("1000")])
  expect long.replace(span("1:1", "1:1"), [rest_for("4001")]) fails :over_limit(5_000, "beats")
  expect long.replace(span("1:1", "1:1"), [rest_for("1"), rest_for("3999")]) succeeds

  roll = Move.dance(:left, timed("roll any -> same{" tap:1/8".repeat(50)}"))
  var busy = phrase_of(List.filled(100, roll))
  expect busy.replace(span("1:1", "1:1"), [roll, rest_for("1")]) fails :over_limit(
    5_000,
    "sounds and rests in a phrase",
  )
  expect busy.replace(span("1:1", "1:1"), List.filled(50, rest_for("1"))) succeeds
}

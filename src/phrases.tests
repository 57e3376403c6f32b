import ./fixtures { standing_on, timed }

// Returns where a step leaves her from L, from R and from both, with "-" where it's refused.
fn outcomes(foot: Foot, footwork: Str) -> Text {
  move = Move.dance(foot, timed("x {footwork} tap:1"))
  Stance.all.map(stance => outcome(stance, move)).join(" ")
}

fn outcome(stance: Stance, move: Move) -> Text {
  var phrase = standing_on(stance)
  phrase.push(move) catch _ { return "-" }
  phrase.last_stance().label
}

expect outcomes(:right, "free -> same") == "L - -"
expect outcomes(:left, "free -> same") == "- R -"
expect outcomes(:right, "free,both -> standing") == "R - R"
expect outcomes(:left, "free,both -> standing") == "- L L"
expect outcomes(:right, "standing -> free") == "- L -"
expect outcomes(:left, "standing -> free") == "R - -"
expect outcomes(:left, "standing,both -> same") == "L - both"
expect outcomes(:left, "any -> both") == "both both both"

test "a step begins from the stance that the last one left, through a rest or an undo" {
  shuffle = timed("shuffle free -> same brush:1/3 spank:1/3")
  var phrase = standing_on(:left)
  phrase.push(:dance(:right, shuffle))
  phrase.push(:dance(:right, timed("step free -> standing step:1/3")))
  phrase.push(:rest(beats.beat))
  expect phrase.length() == 2 * beats.beat
  expect phrase.push(:dance(:right, shuffle)) fails :misstep(:right, "shuffle", _, :right)

  for _ in 0..2 { _ = phrase.pop() }
  phrase.push(:dance(:right, shuffle))
  expect beats.fraction(phrase.length()) == "4/3"
}

test "a phrase is limited in beats, and in sounds and rests" {
  var long = standing_on(:left), busy = standing_on(:left)
  long.push(:rest(5_000 * beats.beat))
  expect long.push(:rest(1)) fails :over_limit(5_000, "beats")

  roll = timed("roll any -> same{" tap:1/8".repeat(50)}")
  for _ in 0..100 { busy.push(:dance(:left, roll)) }
  expect busy.push(:rest(1)) fails :over_limit(5_000, "sounds and rests in a phrase")
}

import ./fixtures
import ./sheet

// Returns how a move is written after it's entered with these lengths, or why it's refused.
fn entered(sounds: Str, lengths: Str) -> Text {
  step = fixtures.step("x any -> same {sounds}")
  timed = step.timed(lengths.words().map(beats.parse)) catch refusal { return refusal.explain() }

  sheet.move_text(:dance(:right, timed))
}

const flap = "a:1/3 b:2/3"
const ranged_flap = "a:1/3 b:2/3 range 1/4 to 1"

expect ["", "2/6 2/3", "1/4", "1 1", "2/3 1/3"].map(lengths => entered(ranged_flap, lengths))
  == ["R x", "R x", "R x:1/4", "R x:1", "R x:2/3,1/3"]

test "a range allows nothing outside it, and no other number of lengths" {
  expect entered(ranged_flap, each("31/128", "129/128", "1/2 2", "1/5 1/2", "1/2 1/2 1/2"))
    == "range: x has 2 sounds, and allows lengths from 1/4 to 1"
}

test "without a range, each sound has only its own length" {
  expect entered(flap, "1/3 2/3") == "R x"
  expect entered(flap, each("1/3", "2/3", "1/2", "2/3 1/3", "1/3 1", "1/3 2/3 2/3"))
    == "range: x has 2 sounds, and allows only 1/3,2/3"
}

expect entered("a:1 b:1 c:1 range 1 to 2", "1 1").starts_with("range:")

// An opening silence takes no length, but counts toward the limit on beats.
expect entered("rest:1/8 a:1 range 1 to 5000", "4999") == "R x:4999"
expect entered("rest:1/8 a:1 range 1 to 5000", "1/8 1").starts_with("range:")
expect entered("rest:1/8 a:1 range 1 to 5000", "5000").starts_with("limit:")
expect entered("{"a:1 ".repeat(64)} range 1 to 5000", "5000").starts_with("limit:")

// Draws the lines that src/comparison.tests gives to both the server and the plain notebook.
import random
import ./fixtures { pick }
import ./model { Model }

// There are few names, so that lines often meet on the same phrase or step.
pub const phrase_names: List<Text> = ["a", "b", "link"]

fn random_move(edit rng: random.Rng) -> Text {
  move = pick(edit rng, ["L x", "R x", "L y", "R y", "L z", "R z", "rest 1/4", "rest 5/3"])
  if move.starts_with("rest") or rng.below(3) > 0 { return move }
  "{move}:{pick(edit rng, ["1/4", "1/3", "1/2", "1", "1/3,1/2", "1/2,1/4", "1/3,1/3"])}"
}

fn random_moves(edit rng: random.Rng) -> Text {
  List.filled_by(1 + rng.below(3), _ => random_move(edit rng)).join(" ")
}

// Returns a cut or a replacement, which mostly names some of these positions.
fn random_change(edit rng: random.Rng, listed: [Text]) -> Text {
  others: List<Text> = ["1:1", "1:1+30/60", "1:2+30/60", "1:3", "1:5", "2:1", "2:1e"]
  positions = List.filled_by(1 + rng.below(2), _ => if listed.is_empty() or rng.below(5) == 0 {
    pick(edit rng, others)
  } else {
    pick(edit rng, listed)
  })

  span = positions.join(" to ")
  if rng.below(2) == 0 { "cut {span}" } else { "replace {span} with {random_moves(edit rng)}" }
}

// Returns a few lines that she might enter one after another.
pub fn draw(edit rng: random.Rng, plain: Model) -> List<Text> {
  phrase = pick(edit rng, phrase_names)
  other = pick(edit rng, phrase_names)
  step = pick(edit rng, ["x", "y", "z"])
  definition = "define {step} {model.patterns[rng.below(model.patterns.size)].text}"
  stance = pick(edit rng, ["L", "R", "both"])
  rhythm = pick(edit rng, ["rest:1/4 1", "1/2 1/2", "1/3 1/3 2", "rest:1/5 1/4 1/4 1/4 1"])
    + pick(edit rng, ["", "", "", " without {step}", " without x z"])
  match rng.below(35) {
    0..=2 => [definition]
    3 => ["forget {step}"]
    4..=5 => ["erase {phrase}"]
    6..=8 => [
      "record {phrase} {stance} in {2 + rng.below(4)} from {pick(edit rng, ["1", "2&", "3"])}",
      random_move(edit rng),
    ]
    9..=10 => ["record {phrase}", random_move(edit rng)]
    11..=12 => [random_moves(edit rng)]
    13..=15 => ["add {phrase}"]
    16 => ["undo"]
    17 => ["mirror {phrase} as {other}"]
    18 => ["done"]
    19..=22 => {
      meanwhile: List<Text> = if rng.below(2) == 0 { [definition] } else { draw(edit rng, plain) }

      ["bridge {phrase} to {other}", "rhythm {rhythm}"]
        + meanwhile
        + ["erase link", "keep 1 as {pick(edit rng, ["link", "link", phrase])}"]
    }
    23 => ["rhythm {rhythm}"]
    24 => ["rest 1/37", "oops", "rhythm 1/37"]
    25 => [random_change(edit rng, plain.positions(phrase))]
    26..=30 => ["record {phrase}"]
      + List.filled_by(4, _ => random_move(edit rng))
      + [random_change(edit rng, plain.positions(phrase))]
    31..=32 => [
      pick(edit rng, ["record", "bridge", "rhythm", "recrod", "records", "brigde", "rythm"])
        + pick(edit rng, ["", " ?"]),
      pick(edit rng, ["rest 1/4", "keep 1 as {phrase}", "rhythm {rhythm}"]),
    ]
    else => ["keep 1 as {phrase}"]
  }
}

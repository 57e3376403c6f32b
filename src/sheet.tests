import ./fixtures

type SoundCount = Int where 1 <= it <= 64
type NameSize = Int where 1 <= it <= 40
type Parts = Int where 1 <= it <= 36
data DrawnStep { sounds: SoundCount, name_size: NameSize, parts: Parts }
type DrawnSteps = List<DrawnStep> where it.size <= 12

// Each step is followed by a rest, whose line has the least to say.
fn phrase_of(drawn: [DrawnStep]) -> Phrase {
  var phrase = fixtures.standing_on(:left)
  for step in drawn {
    name = "x".repeat(step.name_size)
    sounds = " {name}:1/{step.parts}".repeat(step.sounds)
    phrase.push(:dance(:right, fixtures.timed("{name} any -> same{sounds}")))
    phrase.push(:rest(beats.beat))
  }

  phrase
}

test "a move's line says all of it, and other moves add little to its size" (drawn: DrawnSteps) {
  phrase = phrase_of(drawn)
  lines = counted_moves(phrase)
  expect lines.size == phrase.entries.size
  for i, line in lines {
    words = counted_row(phrase.entries[i], phrase.first_count).join(" ")
    expect line.words().list() == words.words().list()
    expect line.size <= words.size + 200
  }
}

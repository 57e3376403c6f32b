// Musical time, kept exactly as a whole number of ticks.
import ./refusal { Refusal }

// This is the least common multiple of 1 to 32 and 128, so a beat splits evenly into triplets,
// quintuplets, triplets within those and so on. A fraction that doesn't divide it is refused.
pub const beat = 577_614_211_574_400

// That's over half an hour of dancing, and the sum of three such lengths still fits in an Int.
// Claims here and in other modules spell out 5,000, so that a slip in this constant fails a proof.
pub const max_beats = 5_000

pub type Ticks = Int where 0 <= it <= max_beats * beat
pub type Length = Int where 1 <= it <= max_beats * beat

pub fn from_fraction(numerator: u64, denominator: u64) -> Ticks {
  require denominator > 0

  // A fraction is kept exactly or refused, and never rounded.
  claim if succeeds { result * denominator == numerator * beat }

  // Any division of the beat into 36 parts or fewer is accepted, and so are 48, 64 and 128.
  claim if (denominator <= 36 or denominator is 48 | 64 | 128)
      and numerator <= 5_000 * denominator {
    succeeds
  }

  scaled = i128(numerator) * beat
  if scaled % denominator != 0 { fail Refusal.inexact(numerator, denominator) }
  Ticks.of(scaled / denominator) else fail Refusal.over_limit(max_beats, "beats")
}

pub fn add(first: Ticks, second: Ticks) -> Ticks {
  Ticks.of(first + second) else fail Refusal.over_limit(max_beats, "beats")
}

// Reads a number of beats, such as "2" or "2/3".
pub fn parse(word: Str) -> Length {
  (above, below) = word.cut('/')
  numerator = above.to_u64() else fail Refusal.bad_length
  denominator = (below else "1").to_u64() else fail Refusal.bad_length
  if denominator == 0 { fail Refusal.bad_length }
  Length.of(from_fraction(numerator, denominator)) else fail Refusal.bad_length
}

// Writes a number of beats in its lowest terms, as `parse` reads it.
pub fn fraction(ticks: Ticks) -> Text {
  common = ticks.gcd(beat)
  if common == beat { "{ticks / beat}" } else { "{ticks / common}/{beat / common}" }
}

// Writes a length for a sentence, such as "2/3 beat" or "3 1/2 beats".
pub fn in_words(ticks: Ticks) -> Text {
  if 0 < ticks <= beat { return "{fraction(ticks)} beat" }
  if ticks % beat == 0 { return "{ticks / beat} beats" }
  "{ticks / beat} {fraction(ticks % beat)} beats"
}

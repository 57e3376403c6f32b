// Steps, phrases and other helpers that several modules' tests share.
import random
import ./bars { Count, Span }
import ./phrases { Phrase }
import ./protocol
import ./steps { Step, TimedStep }
import ./weight { Stance }

pub fn step(definition: Str) -> Step {
  :define(defined) = protocol.parse("define {definition}") else panic("that's another command")
  defined
}

// A step in its own timing.
pub fn timed(definition: Str) -> TimedStep { step(definition).timed([]) }

// An empty phrase that begins on count 1 of 4.
pub fn standing_on(stance: Stance) -> Phrase { Phrase(Count { meter: 4, offset: 0 }, stance) }

pub fn span(first: Str, last: Str) -> Span {
  Span { first: bars.parse_position(first), last: bars.parse_position(last) }
}

pub fn pick(edit rng: random.Rng, choices: [Text]) -> Text { choices[rng.below(choices.size)] }

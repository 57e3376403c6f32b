// What one connection is in the middle of, and what a refused line ends.
import ./bridging { Bridging }
import ./names { Name }
import ./protocol { Opener }
import ./refusal { Refusal }

// A recording has no draft: each line goes straight into the notebook, so a dropped connection
// loses nothing.
pub type Mode = browsing | recording(phrase: Name) | bridging(Bridging)

pub fn Mode.phrase_being_recorded(self) -> Name {
  :recording(name) = self else fail Refusal.not_recording
  name
}

pub fn Mode.current_bridging(edit self) -> edit Bridging fails Refusal {
  if edit self is :bridging(between) { return between }
  fail Refusal.not_bridging
}

// She may have pasted more lines after the one that was refused.
pub fn Mode.after_refusal(take self, opener: Opener?) -> Mode {
  // They can't act on the recording, the phrases or the offers that it was to replace.
  claim if opener == :record { result is not :recording(_) }
  claim if opener is some(:rhythm | :bridge) { not result.has_offers() }

  // She loses nothing else by it.
  claim match old self {
    :recording(_) if opener == :record => result is :browsing
    :bridging(_) if opener == :bridge => result is :browsing
    :bridging(before) if opener == :rhythm =>
      result is :bridging(after) and after.has_same_phrases(before)
    else => result == old self
  }

  match opener {
    some(:record) => if self is :recording(_) { return :browsing }
    some(:bridge) => if self is :bridging(_) { return :browsing }
    some(:rhythm) => if edit self is :bridging(between) { between.drop_offers() }
    none => {}
  }

  self
}

spec fn Mode.has_offers(self) -> Bool { self is :bridging(between) and between.has_offers() }

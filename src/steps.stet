// One step of the dancer's vocabulary.
import server/store
import ./beats { Length, Ticks }
import ./names { Name }
import ./refusal { Refusal }
import ./rhythm { Rhythm }
import ./weight { Footwork }

// How quick and how slow each of a step's sounds can be.
pub data Range { shortest: Length, longest: Length }

pub fn Range.covers(self, rhythm: Rhythm) -> Bool {
  every sound in 0..rhythm.onsets.size { @shortest <= rhythm.time_after(sound) <= @longest }
}

pub data Step {
  name: Name,
  footwork: Footwork,
  rhythm: Rhythm,        // This is its own timing.
  sounds: List<Name>,    // Her name for each of the rhythm's sounds.
  range: Range? = none,  // Without one, each sound has only its own length.
} where sounds.size == rhythm.onsets.size and (range?.covers(rhythm) else true)

pub Step is store.Row

pub fn Step.shortest(self, sound: Size) -> Ticks { @range?.shortest else @rhythm.time_after(sound) }

pub fn Step.longest(self, sound: Size) -> Ticks { @range?.longest else @rhythm.time_after(sound) }

pub fn Step.allows(self, sound: Size, length: Ticks) -> Bool {
  @shortest(sound) <= length <= @longest(sound)
}

pub fn Step.allows_timing(self, timing: Rhythm) -> Bool {
  timing.onsets.size == @sounds.size
    and timing.onsets[0] == @rhythm.onsets[0]
    and every sound in 0..@sounds.size { @allows(sound, timing.time_after(sound)) }
}

// ## One timing of a step

// A step as it's danced in one move.
pub type TimedStep {
  pub readonly step: Step,
  retimed: Rhythm? = none,  // This is none if it has the step's own timing.
}
  claim if @retimed is some(timing) { @step.allows_timing(timing) }

pub TimedStep is store.Row {
  version = 2

  // Before there were ranges, a move held just its step.
  fn upgrade(take old: Step) -> TimedStep { TimedStep { step: old } }
}

pub fn TimedStep.new(step: Step, timing: Rhythm) -> TimedStep {
  proved require step.allows_timing(timing)

  TimedStep { step, retimed: if timing == step.rhythm { none } else { timing } }
}

pub fn TimedStep.rhythm(self) -> read Rhythm { @retimed else @step.rhythm }

// She gives a length for each sound, one for them all, or none for the step's own.
pub fn Step.timed(self, given: [Length]) -> TimedStep {
  if given.is_empty() { return TimedStep { step: self } }

  lengths: List<Length> = if given is [length] {
    List.filled(@sounds.size, length)
  } else {
    copy given
  }

  if lengths.size != @sounds.size or any sound, length in lengths { not @allows(sound, length) } {
    fail Refusal.not_allowed(self)
  }

  TimedStep(self, @rhythm.with_lengths(lengths))
}

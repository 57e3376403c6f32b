// One step of the dancer's vocabulary.
import server/store
import ./beats { Length, Ticks }
import ./names { Name }
import ./refusal { Refusal }
import ./rhythm { length_of, Rhythm }
import ./weight { Footwork }

// How quick and how slow each of a step's sounds can be.
pub data Range { shortest: Length, longest: Length }

pub fn Range.covers(self, rhythm: Rhythm) -> Bool {
  every sound in 0..rhythm.onsets.size { @shortest <= rhythm.time_after(sound) <= @longest }
}

pub data Step {
  name: Name,
  footwork: Footwork,
  rhythm: Rhythm,        // This is its own timing.
  sounds: List<Name>,    // Her name for each of the rhythm's sounds.
  range: Range? = none,  // Without one, each sound has only its own length.
} where sounds.size == rhythm.onsets.size and (range?.covers(rhythm) else true)

pub Step is store.Row

pub fn Step.shortest(self, sound: Size) -> Ticks { @range?.shortest else @rhythm.time_after(sound) }

pub fn Step.longest(self, sound: Size) -> Ticks { @range?.longest else @rhythm.time_after(sound) }

pub fn Step.allows(self, sound: Size, length: Ticks) -> Bool {
  @shortest(sound) <= length <= @longest(sound)
}

pub fn Step.allows_timing(self, timing: Rhythm) -> Bool {
  timing.onsets.size == @sounds.size
    and timing.onsets[0] == @rhythm.onsets[0]
    and every sound in 0..@sounds.size { @allows(sound, timing.time_after(sound)) }
}

// ## One timing of a step

// A step as it's danced in one move.
pub type TimedStep {
  pub readonly step: Step,
  retimed: Rhythm? = none,  // This is none if it has the step's own timing.
}
  claim if @retimed is some(timing) { @step.allows_timing(timing) }

pub TimedStep is store.Row {
  version = 2

  // Before there were ranges, a move held just its step.
  fn upgrade(take old: Step) -> TimedStep { TimedStep { step: old } }
}

pub fn TimedStep.new(step: Step, timing: Rhythm) -> TimedStep {
  proved require step.allows_timing(timing)
  claim result.step == step and result.rhythm() == timing

  TimedStep { step, retimed: if timing == step.rhythm { none } else { timing } }
}

pub fn TimedStep.rhythm(self) -> read Rhythm { @retimed else @step.rhythm }

// This is her rule in her own terms, which share nothing with `allows`.
pub spec fn Step.may_last(self, sound: Int, length: Int) -> Bool {
  match @range {
    some(range) => range.shortest <= length <= range.longest
    none => length == length_of(@rhythm, sound)
  }
}

// Every move holds a TimedStep, so this goes for each one in a phrase or an offer.
pub proof fn no_sound_has_a_length_that_its_step_forbids(timed: TimedStep) {
  claim timed.rhythm().onsets.size == timed.step.sounds.size
  claim timed.rhythm().onsets[0] == timed.step.rhythm.onsets[0]
  claim every sound in 0..timed.step.sounds.size {
    timed.step.may_last(sound, length_of(timed.rhythm(), sound))
  }
}

spec fn Step.lengths_meant_by(self, given: [Length]) -> [Int] {
  range_list(0, @sounds.size).map(sound => match given {
    [] => length_of(@rhythm, sound)
    [length] => length
    else => given.get(sound) else 0
  })
}

// She gives a length for each sound, one for them all, or none for the step's own.
pub fn Step.timed(self, given: [Length]) -> TimedStep {
  spec meant = @lengths_meant_by(given)
  claim if succeeds { result.step == self }
  claim if succeeds {
    every sound, length in meant { length_of(result.rhythm(), sound) == length }
  }

  // It's refused for its lengths exactly when there are too many or too few, or one isn't allowed.
  claim (fails Refusal(:not_allowed(_)))
    == not ((given.size <= 1 or given.size == @sounds.size)
      and every sound, length in meant { @may_last(sound, length) })

  // Otherwise it's accepted, unless it's too long for any phrase. The limit is spelled out so that
  // it doesn't come from the code that it checks.
  claim if fails and not (fails Refusal(:not_allowed(_))) {
    @rhythm.onsets[0] + meant.sum() > 5_000 * beats.beat
  }

  if given.is_empty() { return TimedStep { step: self } }

  lengths: List<Length> = if given is [length] {
    List.filled(@sounds.size, length)
  } else {
    copy given
  }

  if lengths.size != @sounds.size or any sound, length in lengths { not @allows(sound, length) } {
    fail Refusal.not_allowed(self)
  }

  TimedStep(self, @rhythm.with_lengths(lengths))
}

// When sounds are heard. A tap doesn't ring on, so a long note and a short one followed by a rest
// are the same rhythm.
import server/store
import ./beats { Length, Ticks }
import ./refusal { Refusal }

const max_sounds = 64

pub data Note { length: Length, is_rest: Bool }

pub type Rhythm {
  pub readonly onsets: List<Ticks>,  // The time of each sound, from the rhythm's start.
  pub readonly length: Ticks,
}
  claim 1 <= @onsets.size <= max_sounds
  claim every i in 1..@onsets.size { @onsets[i - 1] < @onsets[i] }
  claim every onset in @onsets { onset < @length }

pub Rhythm is store.Row

pub fn Rhythm.new(notes: [Note]) -> Rhythm {
  claim if succeeds { result.length == notes.sum(note => note.length) }

  var onsets = List<Ticks>(), length: Ticks = 0
  for note in notes {
    if not note.is_rest { onsets.push(length) }
    length = beats.add(length, note.length)
  }

  if onsets.is_empty() { fail Refusal.silent }
  if onsets.size > max_sounds {
    fail Refusal.over_limit(max_sounds, "sounds in a step or a rhythm")
  }

  Rhythm { onsets, length }
}

// The time from one sound to the next, or from the last sound to the end.
pub fn Rhythm.time_after(self, sound: Size) -> Ticks {
  (@onsets.get(sound + 1) else @length) - @onsets[sound]
}

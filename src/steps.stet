// One step of the dancer's vocabulary.
import ./beats { Length }
import ./names { Name }
import ./rhythm { Rhythm }
import ./weight { Footwork }

// How quick and how slow each of a step's sounds can be.
pub data Range { shortest: Length, longest: Length }

pub fn Range.covers(self, rhythm: Rhythm) -> Bool {
  every sound in 0..rhythm.onsets.size { @shortest <= rhythm.time_after(sound) <= @longest }
}

pub data Step {
  name: Name,
  footwork: Footwork,
  rhythm: Rhythm,        // This is its own timing.
  sounds: List<Name>,    // Her name for each of the rhythm's sounds.
  range: Range? = none,  // Without one, each sound has only its own length.
} where sounds.size == rhythm.onsets.size and (range?.covers(rhythm) else true)

// One step of the dancer's vocabulary.
import ./names { Name }
import ./rhythm { Rhythm }
import ./weight { Footwork }

// `sounds` has her name for each of the rhythm's sounds.
pub data Step { name: Name, footwork: Footwork, rhythm: Rhythm, sounds: List<Name> }
  where sounds.size == rhythm.onsets.size

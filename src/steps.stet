// One step of the dancer's vocabulary.
import ./names { Name }
import ./weight { Footwork }

pub data Step { name: Name, footwork: Footwork, sounds: List<Name> }

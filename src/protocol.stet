// Reads a line as a command. Capitals and extra spaces make no difference.
import ./beats
import ./names { Name }
import ./refusal { Refusal }
import ./rhythm { Note, Rhythm }
import ./steps { Step }
import ./weight { Footwork, Load }

pub type Command = define(Step) | list_steps | forget(step: Name) | quit

pub fn parse(line: Str) -> Command {
  lowered = line.lower_ascii()
  words = lowered.words().list()
  match words {
    ["define", name, needs, "->", leaves, _, ..] =>
      :define(parse_step(parse_name(name), parse_footwork(needs, leaves), words[5..]))
    ["define", ..] => fail Refusal.usage("define NAME NEEDS -> LEAVES SOUND:BEATS ...")
    ["steps"] => :list_steps
    ["forget", name] => :forget(parse_name(name))
    ["forget", ..] => fail Refusal.usage("forget STEP")
    ["quit"] => :quit
    else => fail Refusal.unknown_command
  }
}

fn parse_name(word: Str) -> Name { Name.of(word) else fail Refusal.bad_name }

fn parse_load(word: Str) -> Load { Load.from_name(word) else fail Refusal.bad_footwork }

fn parse_footwork(needs: Str, leaves: Str) -> Footwork {
  listed: List<Load> = if needs == "any" { Load.all } else { needs.split(',').map(parse_load) }
  Footwork {
    needs: Load.all.filter(load => listed.has(load)),
    leaves: if leaves == "same" { none } else { parse_load(leaves) },
  }
}

fn parse_step(name: Name, footwork: Footwork, words: [Str]) -> Step {
  var sounds = List<Name>(), notes = List<Note>()
  for word in words {
    (sound, some(length)) = word.cut(':') else fail Refusal.usage("each sound as SOUND:BEATS")
    is_rest = sound == "rest"
    if not is_rest { sounds.push(parse_name(sound)) }
    notes.push(Note { length: beats.parse(length), is_rest })
  }

  Step { name, footwork, rhythm: Rhythm(notes), sounds }
}

// Reads a line as a command. Capitals and extra spaces make no difference.
import ./names { Name }
import ./refusal { Refusal }
import ./steps { Step }
import ./weight { Footwork, Load }

pub type Command = define(Step) | quit

pub fn parse(line: Str) -> Command {
  lowered = line.lower_ascii()
  words = lowered.words().list()
  match words {
    ["define", name, needs, "->", leaves, _, ..] =>
      :define(parse_step(parse_name(name), parse_footwork(needs, leaves), words[5..]))
    ["define", ..] => fail Refusal.usage("define NAME NEEDS -> LEAVES SOUND ...")
    ["quit"] => :quit
    else => fail Refusal.unknown_command
  }
}

fn parse_name(word: Str) -> Name { Name.of(word) else fail Refusal.bad_name }

fn parse_load(word: Str) -> Load { Load.from_name(word) else fail Refusal.bad_footwork }

fn parse_footwork(needs: Str, leaves: Str) -> Footwork {
  listed: List<Load> = if needs == "any" { Load.all } else { needs.split(',').map(parse_load) }
  Footwork {
    needs: Load.all.filter(load => listed.has(load)),
    leaves: if leaves == "same" { none } else { parse_load(leaves) },
  }
}

fn parse_step(name: Name, footwork: Footwork, words: [Str]) -> Step {
  Step { name, footwork, sounds: words.map(parse_name) }
}

// Reads a line as a command. Capitals and extra spaces make no difference.
import ./bars { Count, Meter, Span }
import ./beats { Length }
import ./names { Name }
import ./refusal { Refusal }
import ./rhythm { Note, Rhythm }
import ./steps { Range, Step }
import ./weight { Foot, Footwork, Load, Stance }

const usual_meter = 4
const define_form = "define NAME NEEDS -> LEAVES SOUND:BEATS ... [range SHORTEST to LONGEST]"
const record_form = "record NAME STANCE [in METER] [from COUNT]"
const cut_form = "cut POSITION [to POSITION]"
const replace_form = "replace POSITION [to POSITION] with MOVES"
const rhythm_form = "rhythm BEATS ... [without STEP ...]"
const keep_form = "keep NUMBER as NAME"
const moves_form = "each move as L STEP, R STEP or rest BEATS"

// A move as she enters it, before its step is looked up. She needn't give any lengths.
pub type Cue = dance(foot: Foot, step: Name, lengths: List<Length>) | rest(Length)

pub type Command =
  | define(Step)
  | list_steps
  | forget(step: Name)
  | record(phrase: Name, count: Count, stance: Stance)
  | resume(phrase: Name)
  | enter(List<Cue>)
  | add(phrase: Name)
  | undo
  | replace(Span, List<Cue>)  // A cut is a replacement with no moves.
  | done
  | list_phrases
  | show(phrase: Name)
  | mirror(phrase: Name, image: Name)
  | erase(phrase: Name)
  | bridge(from: Name, to: Name)
  | rhythm(rhythm: Rhythm, without: List<Name>)
  | more
  | keep(offer: Int, phrase: Name)
  | help
  | quit

pub fn parse(line: Str) -> Command {
  lowered = line.lower_ascii()
  words = lowered.words().list()
  match words {
    ["define", name, needs, "->", leaves, _, ..] =>
      :define(parse_step(parse_name(name), parse_footwork(needs, leaves), words[5..]))
    ["define", ..] => fail Refusal.usage(define_form)
    ["steps"] => :list_steps
    ["forget", name] => :forget(parse_name(name))
    ["forget", ..] => fail Refusal.usage("forget STEP")
    ["record", name] => :resume(parse_name(name))
    ["record", name, stance, ..] =>
      :record(parse_name(name), parse_first_count(words[3..]), parse_stance(stance))
    ["record"] => fail Refusal.usage(record_form)
    ["l" | "r" | "rest", ..] => :enter(words.chunks(2).map(parse_cue))
    ["add", name] => :add(parse_name(name))
    ["add", ..] => fail Refusal.usage("add PHRASE")
    ["undo"] => :undo
    ["cut", ..] => :replace(parse_span(words[1..], cut_form), [])
    ["replace", ..] => parse_replacement(words[1..])
    ["done"] => :done
    ["phrases"] => :list_phrases
    ["show", name] => :show(parse_name(name))
    ["show", ..] => fail Refusal.usage("show PHRASE")
    ["mirror", name, "as", image] => :mirror(parse_name(name), parse_name(image))
    ["mirror", ..] => fail Refusal.usage("mirror PHRASE as NAME")
    ["erase", name] => :erase(parse_name(name))
    ["erase", ..] => fail Refusal.usage("erase PHRASE")
    ["bridge", from, "to", to] => :bridge(parse_name(from), parse_name(to))
    ["bridge", ..] => fail Refusal.usage("bridge PHRASE to PHRASE")
    ["rhythm", ..] => parse_search(words[1..])
    ["more"] => :more
    ["keep", number, "as", name] =>
      :keep(number.to_int() else fail Refusal.usage(keep_form), parse_name(name))
    ["keep", ..] => fail Refusal.usage(keep_form)
    ["help", ..] => :help
    ["quit"] => :quit
    ["steps" | "undo" | "done" | "phrases" | "more" | "quit", ..] =>
      fail Refusal.usage("{words[0]} by itself")
    else => fail Refusal.unknown_command
  }
}

// The commands that open a new recording, bridging or list of offers, in place of the last.
pub type Opener = record | bridge | rhythm

// Says which of those a line was meant to be, even if the rest of it can't be read.
pub fn opener(line: Str) -> Opener? {
  claim (result == :record) == (first_word(line) == "record")
  claim (result == :bridge) == (first_word(line) == "bridge")
  claim (result == :rhythm) == (first_word(line) == "rhythm")

  Opener.from_name(first_word(line))
}

fn first_word(line: Str) -> Text { (line.words().first() else "").lower_ascii() }

fn parse_name(word: Str) -> Name { Name.of(word) else fail Refusal.bad_name }

// ## Steps

fn parse_load(word: Str) -> Load { Load.from_name(word) else fail Refusal.bad_footwork }

fn parse_footwork(needs: Str, leaves: Str) -> Footwork {
  listed: List<Load> = if needs == "any" { Load.all } else { needs.split(',').map(parse_load) }
  Footwork {
    needs: Load.all.filter(load => listed.has(load)),
    leaves: if leaves == "same" { none } else { parse_load(leaves) },
  }
}

fn parse_step(name: Name, footwork: Footwork, words: [Str]) -> Step {
  range_at = words.find("range") else words.size
  if range_at == 0 { fail Refusal.usage(define_form) }

  var sounds = List<Name>(), notes = List<Note>()
  for word in words[..range_at] {
    (sound, some(length)) = word.cut(':') else fail Refusal.usage("each sound as SOUND:BEATS")
    is_rest = sound == "rest"
    if not is_rest { sounds.push(parse_name(sound)) }
    notes.push(Note { length: beats.parse(length), is_rest })
  }

  rhythm = Rhythm(notes)
  range = parse_range(words[range_at..])
  if range is some(given) and not given.covers(rhythm) { fail Refusal.outside_range(name) }
  Step { name, footwork, rhythm, sounds, range }
}

fn parse_range(words: [Str]) -> Range? {
  match words {
    [] => none
    ["range", shortest, "to", longest] => Range {
      shortest: beats.parse(shortest),
      longest: beats.parse(longest),
    }
    else => fail Refusal.usage(define_form)
  }
}

// ## Phrases

fn parse_stance(word: Str) -> Stance {
  Stance.all.first_where(stance => stance.label.equals_no_case_ascii(word))
    else fail Refusal.bad_stance
}

fn parse_first_count(words: [Str]) -> Count {
  match words {
    [] => Count { meter: usual_meter, offset: 0 }
    ["in", meter] => Count { meter: parse_meter(meter), offset: 0 }
    ["from", count] => bars.parse_count(count, usual_meter)
    ["in", meter, "from", count] => bars.parse_count(count, parse_meter(meter))
    else => fail Refusal.usage(record_form)
  }
}

fn parse_meter(word: Str) -> Meter {
  number = word.to_int() else fail Refusal.bad_meter
  Meter.of(number) else fail Refusal.bad_meter
}

fn parse_cue(words: [Str]) -> Cue {
  match words {
    ["l", step] => parse_dance(:left, step)
    ["r", step] => parse_dance(:right, step)
    ["rest", length] => :rest(beats.parse(length))
    else => fail Refusal.usage(moves_form)
  }
}

// Reads a step and any lengths, as in "shuffle" or "shuffle:2/3,1/3".
fn parse_dance(foot: Foot, word: Str) -> Cue {
  (step, lengths) = word.cut(':')
  :dance(foot, parse_name(step), lengths?.split(',').map(beats.parse) else [])
}

fn parse_span(words: [Str], form: Str) -> Span {
  match words {
    [only] => Span { first: bars.parse_position(only), last: bars.parse_position(only) }
    [first, "to", last] => Span {
      first: bars.parse_position(first),
      last: bars.parse_position(last),
    }
    else => fail Refusal.usage(form)
  }
}

fn parse_replacement(words: [Str]) -> Command {
  with_at = words.find("with") else fail Refusal.usage(replace_form)
  moves = words[with_at + 1..]
  if moves.is_empty() { fail Refusal.usage(replace_form) }
  :replace(parse_span(words[..with_at], replace_form), moves.chunks(2).map(parse_cue))
}

// ## Bridges

fn parse_search(words: [Str]) -> Command {
  without_at = words.find("without") else words.size
  if without_at == 0 { fail Refusal.usage(rhythm_form) }
  :rhythm(parse_rhythm(words[..without_at]), parse_left_out(words[without_at..]))
}

fn parse_left_out(words: [Str]) -> List<Name> {
  match words {
    [] => []
    ["without", _, ..] => words[1..].map(parse_name)
    else => fail Refusal.usage(rhythm_form)
  }
}

// Reads the length of each note, as in "1/3 2/3 rest:1 1".
pub fn parse_rhythm(words: [Str]) -> Rhythm {
  Rhythm(words.map(word => Note {
    length: beats.parse(word.trim_prefix("rest:")),
    is_rest: word.starts_with("rest:"),
  }))
}

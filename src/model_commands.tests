// How the plain notebook of src/model.tests reads a line. It shares no code with the server. It
// knows the commands that random lines use, and only one way to write each.

pub data Refused { code: Text }

// A move before its step is looked up. Lengths are in sixtieths of a beat.
pub type Cue = dance(foot: Text, step: Text, lengths: List<Int>?) | rest(Int)

// A change to the phrase that she's recording.
pub type Edit =
  | enter(List<Cue>)
  | add(phrase: Text)
  | undo
  | replace(first: Text, last: Text, cues: List<Cue>)

pub type Command =
  | define(step: Text, pattern: Text)
  | forget(step: Text)
  | record(phrase: Text, stance: Text, meter: Int, offset: Int)
  | resume(phrase: Text)
  | change(Edit)
  | done
  | mirror(phrase: Text, image: Text)
  | erase(phrase: Text)
  | bridge(from: Text, to: Text)
  | rhythm(without: List<Text>)
  | keep_first(phrase: Text)

const command_words =
  "define forget record L R rest add undo cut replace done mirror erase bridge rhythm keep"

pub fn parse(line: Str) -> Command {
  words = line.words().list()
  if not command_words.words().has(words[0]) { fail Refused { code: "unknown" } }

  match words {
    ["define", step, ..] => :define(name(step), words[2..].join(" "))
    ["forget", step] => :forget(name(step))
    ["record", phrase, stance, "in", meter, "from", count] =>
      :record(name(phrase), stance, number(meter), first_offset(count, number(meter)))
    ["record", phrase] => :resume(name(phrase))
    ["L" | "R" | "rest", ..] => :change(:enter(cues(words)))
    ["add", phrase] => :change(:add(name(phrase)))
    ["undo"] => :change(:undo)
    ["cut", only] => :change(:replace(only, only, []))
    ["cut", first, "to", last] => :change(:replace(first, last, []))
    ["replace", only, "with", ..] => :change(:replace(only, only, cues(words[3..])))
    ["replace", first, "to", last, "with", ..] => :change(:replace(first, last, cues(words[5..])))
    ["done"] => :done
    ["mirror", phrase, "as", image] => :mirror(name(phrase), name(image))
    ["erase", phrase] => :erase(name(phrase))
    ["bridge", from, "to", to] => :bridge(name(from), name(to))
    ["rhythm", _, ..] => search(words[1..])
    ["keep", "1", "as", phrase] => :keep_first(name(phrase))
    else => fail Refused { code: "syntax" }
  }
}

fn name(word: Str) -> Text {
  if not word.bytes.all(c => c is 'a'..='z' | '0'..='9' | '-') { fail Refused { code: "syntax" } }
  word
}

pub fn number(word: Str) -> Int { word.to_int() else fail Refused { code: "syntax" } }

// The server can split a beat more finely, so lines keep to lengths that both or neither can keep.
fn sixtieths(beats: Str) -> Int {
  (above, below) = beats.cut('/')
  parts = number(below else "1")
  if 60 * number(above) % parts != 0 { fail Refused { code: "inexact" } }
  60 * number(above) / parts
}

fn first_offset(count: Str, meter: Int) -> Int {
  offset = 60 * (number(count.trim_suffix("&")) - 1) + if count.ends_with("&") { 30 } else { 0 }
  if offset >= 60 * meter { fail Refused { code: "syntax" } }
  offset
}

pub fn cues(words: [Str]) -> List<Cue> { words.chunks(2).map(pair => cue(pair[0], pair[1])) }

fn cue(first: Str, second: Str) -> Cue {
  if first == "rest" { return :rest(sixtieths(second)) }
  (step, lengths) = second.cut(':')
  :dance(first, name(step), lengths?.split(',').map(sixtieths))
}

// The plain notebook has no search, so the notes only have to be readable.
fn search(words: [Str]) -> Command {
  without = words.find("without") else words.size
  for note in words[..without] { _ = sixtieths(note.trim_prefix("rest:")) }
  :rhythm(words.slice(without + 1, words.size)?.map(name) else [])
}

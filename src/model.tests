// A plain notebook, written from README.md and NOTES.md, for comparison.tests to compare the server
// with. It shares no code with the server. Time is in sixtieths of a beat, and stances are L, R or
// both.

// `right_foot` is where it leaves her from L, from R and from both, with - where it can't be
// danced.
pub data Pattern {
  text: Text,
  right_foot: Text,
  sounds: List<(Text, Int)>,
  length: Int,
  range: (Int, Int)? = none,
}

pub const patterns: List<Pattern> = [
  Pattern {
    text: "free -> same brush:1/3 spank:1/3",
    right_foot: "L - -",
    sounds: [("brush", 0), ("spank", 20)],
    length: 40,
  },
  Pattern {
    text: "free,both -> standing step:1/2",
    right_foot: "R - R",
    sounds: [("step", 0)],
    length: 30,
  },
  Pattern {
    text: "any -> both rest:1/4 land:1/4",
    right_foot: "both both both",
    sounds: [("land", 15)],
    length: 30,
  },
  Pattern {
    text: "standing,both -> free toe:1/5",
    right_foot: "- L L",
    sounds: [("toe", 0)],
    length: 12,
  },
  Pattern {
    text: "any -> standing rest:1/6 a:1/4 b:1/4 c:1/4 d:3/4",
    right_foot: "R R R",
    sounds: [("a", 10), ("b", 25), ("c", 40), ("d", 55)],
    length: 100,
  },
  Pattern {
    text: "free,both -> standing step:1/2 range 1/4 to 1",
    right_foot: "R - R",
    sounds: [("step", 0)],
    length: 30,
    range: (15, 60),
  },
  Pattern {
    text: "any -> same rest:1/6 a:1/3 b:1/2 range 1/4 to 1/2",
    right_foot: "L R both",
    sounds: [("a", 10), ("b", 30)],
    length: 60,
    range: (15, 30),
  },
]

type Move = dance(foot: Text, name: Text, pattern: Pattern, lengths: List<Int>) | rest(Text)

data Phrase { meter: Int, offset: Int, stance: Text, moves: List<Move> = [] }

type Mode = browsing | recording(Text) | bridging(from: Text, to: Text, first_offer: Phrase?)

pub data Refused { code: Text }

pub type Model {
  steps: Map<Text, Pattern> = Map(),
  phrases: Map<Text, Phrase> = Map(),
  modes: Map<Text, Mode> = Map(),  // There's one for each connection.
}

pub fn Model.new() -> Model { Model {} }

// ## Feet and time

fn other_side(side: Str) -> Text {
  match side {
    "L" => "R"
    "R" => "L"
    else => side
  }
}

fn stance_after(stance: Str, move: Move) -> Text {
  :dance(foot, _, pattern, _) = move else return stance
  if foot == "L" {
    return other_side(stance_after(other_side(stance), mirror(move)))
  }

  column = ["L", "R", "both"].find(stance) else panic("that isn't a stance")
  leaves = pattern.right_foot.words().list()[column]
  if leaves == "-" { fail Refused { code: "stance" } }
  leaves
}

fn mirror(move: Move) -> Move {
  :dance(foot, name, pattern, lengths) = move else return move
  :dance(other_side(foot), name, pattern, lengths)
}

fn number(word: Str) -> Int { word.to_int() else panic("that isn't a number") }

fn sixtieths(beats: Str) -> Int {
  (above, below) = beats.cut('/')
  60 * number(above) / number(below else "1")
}

fn Pattern.own_lengths(self) -> List<Int> {
  times = @sounds.map(sound => sound.1) + [@length]
  List.filled_by(@sounds.size, i => times[i + 1] - times[i])
}

fn length(move: Move) -> Int {
  match move {
    :dance(_, _, pattern, lengths) => pattern.sounds[0].1 + lengths.sum()
    :rest(beats) => sixtieths(beats)
  }
}

fn fraction(time: Int) -> Text {
  if time % 60 == 0 { "{time / 60}" } else { "{time / time.gcd(60)}/{60 / time.gcd(60)}" }
}

fn in_words(time: Int) -> Text {
  if time % 60 == 0 {
    return if time == 60 { "1 beat" } else { "{time / 60} beats" }
  }

  if time < 60 { "{fraction(time)} beat" } else { "{time / 60} {fraction(time % 60)} beats" }
}

fn Phrase.last_stance(self) -> Text {
  var stance = @stance
  for move in @moves { stance = stance_after(stance, move) }
  stance
}

fn Phrase.end(self) -> Int { @offset + @moves.sum(length) }

// An empty phrase that begins where this one ends.
fn Phrase.sequel(self) -> Phrase {
  Phrase { meter: @meter, offset: @end() % (60 * @meter), stance: @last_stance() }
}

fn Phrase.count(self, time: Int) -> Text {
  part = time % 60
  syllable: Text = match part {
    0 => ""
    15 => "e"
    20 => "trip"
    30 => "&"
    40 => "let"
    45 => "a"
    else => "+{fraction(part)}"
  }

  "{time / 60 % @meter + 1}{syllable}"
}

fn Phrase.position(self, time: Int) -> Text { "{time / (60 * @meter) + 1}:{@count(time)}" }

fn Phrase.positions(self) -> List<Text> {
  List.filled_by(@moves.size, i => @position(@offset + @moves[..i].sum(length)))
}

// Reads a position by trying every count in the bar.
fn Phrase.time_at(self, position: Str) -> Int {
  (bar, count) = position.cut(':')
  for time in 0..60 * @meter {
    if count == @count(time) or count == "{time / 60 + 1}+{time % 60}/60" {
      return (number(bar) - 1) * 60 * @meter + time
    }
  }

  fail Refused { code: "syntax" }
}

// The first and last of the moves that a cut or a replacement names.
fn Phrase.named_by(self, words: [Str]) -> (Int, Int) {
  first = @time_at(words[1])
  last = if words is [_, _, "to", position, ..] { @time_at(position) } else { first }
  if last < first { fail Refused { code: "syntax" } }
  (@move_at(first), @move_at(last))
}

fn Phrase.move_at(self, time: Int) -> Int {
  @positions().find(@position(time)) else fail Refused { code: "missing" }
}

// ## Commands

fn Model.phrase(self, name: Str) -> Phrase {
  @phrases.get(name) else fail Refused { code: "missing" }
}

fn Model.save_new(edit self, name: Str, phrase: Phrase) {
  if @phrases.has(name) { fail Refused { code: "taken" } }
  @phrases[name] = phrase
}

fn Model.read_moves(self, words: [Str]) -> List<Move> {
  words.chunks(2)
    .map(pair => if pair[0] == "rest" { Move.rest(pair[1]) } else { @read_dance(pair[0], pair[1]) })
}

fn Model.read_dance(self, foot: Str, word: Str) -> Move {
  (name, given) = word.cut(':')
  pattern = @steps.get(name) else fail Refused { code: "missing" }
  own = pattern.own_lengths()
  var lengths = given?.split(',').map(sixtieths) else own
  if lengths.size == 1 { lengths = List.filled(own.size, lengths[0]) }
  is_allowed = match pattern.range {
    some((low, high)) => lengths.size == own.size and lengths.all(time => low <= time <= high)
    none => lengths == own
  }

  if not is_allowed { fail Refused { code: "range" } }
  :dance(foot, name, pattern, lengths)
}

// Returns the model after this line, so a refused line can't change anything. The model has no
// search, and takes the first offer for a rhythm from the server's reply.
pub fn Model.after(self, line: Str, on: Str, reply: Str) -> Model {
  var next = copy self
  mode = @modes.get(on) else Mode.browsing
  words = line.words().list()
  match words {
    ["define", name, ..] => next.steps[name] = patterns.first_where(
      pattern => line.ends_with(pattern.text)
    ) else panic("that isn't a pattern")
    ["forget", name] => _ = next.steps.swap_remove(name) else fail Refused { code: "missing" }
    ["erase", name] => _ = next.phrases.swap_remove(name) else fail Refused { code: "missing" }
    ["mirror", name, "as", image] => {
      phrase = @phrase(name)
      next.save_new(image, Phrase {
        ..phrase,
        stance: other_side(phrase.stance),
        moves: phrase.moves.map(mirror),
      })
    }
    ["record", name, stance, "in", meter, "from", count] => {
      offset = 60 * (number(count.trim_suffix("&")) - 1) + if count.ends_with("&") { 30 } else { 0 }
      if offset >= 60 * number(meter) { fail Refused { code: "syntax" } }
      next.save_new(name, Phrase { meter: number(meter), offset, stance })
      next.modes[on] = :recording(name)
    }
    ["record", name] if name != "?" => {
      _ = @phrase(name)
      next.modes[on] = :recording(name)
    }
    ["bridge", from, "to", to] => {
      _ = (@phrase(from), @phrase(to))
      next.modes[on] = :bridging(from, to, none)
    }
    ["oops" | "recrod" | "records" | "brigde" | "rythm", ..] => fail Refused { code: "unknown" }
    [_, "?"] | ["record" | "bridge" | "rhythm"] => fail Refused { code: "syntax" }
    [_, "1/37"] => fail Refused { code: "inexact" }
    ["done"] => next.modes[on] = :browsing
    ["rhythm", ..] => {
      :bridging(from, to, _) = mode else fail Refused { code: "mode" }
      _ = (@phrase(from), @phrase(to))
      var usable = copy self
      for name in line.cut_text(" without ").1?.words().list() else [] {
        if not @steps.has(name) { fail Refused { code: "missing" } }
        _ = usable.steps.swap_remove(name)
      }

      offer = reply.lines()[0].strip_prefix("  1. ").map(moves => Phrase {
        ..@phrase(from).sequel(),
        moves: usable.read_moves(moves.words().list()),
      })

      next.modes[on] = :bridging(from, to, offer)
    }
    ["keep", "1", "as", name] => next.save_new(name, @offer_to_keep(mode))
    else => {
      :recording(name) = mode else fail Refused { code: "mode" }
      moves: List<Move> = match words[0] {
        "undo" | "add" | "cut" => []
        "replace" => @read_moves(line.cut_text(" with ").1?.words().list() else [])
        else => @read_moves(words)
      }

      next.phrases[name] = @recorded(@phrase(name), words, moves)
    }
  }

  next
}

fn Model.recorded(self, take phrase: Phrase, words: [Str], moves: [Move]) -> Phrase {
  match words {
    ["undo"] => _ = phrase.moves.pop() else fail Refused { code: "empty" }
    ["add", name] => {
      if @phrase(name).stance != phrase.last_stance() { fail Refused { code: "stance" } }
      phrase.moves.append(@phrase(name).moves)
    }
    ["cut" | "replace", ..] => {
      (first, last) = phrase.named_by(words)
      phrase.moves = phrase.moves[..first] + moves + phrase.moves[last + 1..]
    }
    else => phrase.moves.extend(moves)
  }

  _ = phrase.last_stance()  // This fails if a step can't be danced.
  phrase
}

fn Model.offer_to_keep(self, mode: Mode) -> Phrase {
  :bridging(from, to, first_offer) = mode else fail Refused { code: "mode" }
  offer = first_offer else fail Refused { code: "missing" }
  if Phrase { ..offer, moves: [] } != @phrase(from).sequel()
      or offer.last_stance() != @phrase(to).stance
      or offer.moves.any(
        move => move is :dance(_, name, pattern, _) and @steps.get(name) != pattern
      ) {
    fail Refused { code: "stale" }
  }

  offer
}

// A refused line leaves the notebook alone, but not always the mode of its own connection.
pub fn Model.refuse(edit self, line: Str, on: Str) {
  match (line.words().list()[0], @modes.get(on) else Mode.browsing) {
    ("record", :recording(_)) | ("bridge", :bridging(_, _, _)) => @modes[on] = :browsing
    ("rhythm", :bridging(from, to, _)) => @modes[on] = :bridging(from, to, none)
    else => {}
  }
}

// A restart closes every connection.
pub fn Model.restart(edit self) { @modes.clear() }

// ## What she should see

pub fn Model.definitions(self) -> List<Text> {
  @steps.map((name, pattern) => "{name} {pattern.text}").sorted()
    + ["OK {@steps.size.with_noun("step", "steps")}"]
}

pub fn Model.move_count(self, name: Str) -> Int { @phrases.get(name)?.moves.size else 0 }

pub fn Model.positions(self, name: Str) -> List<Text> { @phrases.get(name)?.positions() else [] }

// Returns the reply to a line that was accepted, with single spaces, where `next` is the model
// after it. For a rhythm it's just the notes on the entrance.
pub fn Model.reply(self, line: Str, on: Str, next: Model) -> List<Text> {
  words = line.words().list()
  match (words[0], next.modes.get(on) else Mode.browsing) {
    ("define", _) => ["OK {if @steps.has(words[1]) { "redefined" } else { "defined" }} {words[1]}"]
    ("forget", _) => ["OK forgot {words[1]}"]
    ("erase", _) => ["OK erased {words[1]}"]
    ("mirror" | "keep", _) => next.shown(words[3])
    ("done", _) => if @modes.get(on) is some(:recording(name)) and @phrases.has(name) {
      copy @shown(name).last_items(1)
    } else {
      ["OK done"]
    }
    ("bridge", _) => introduction(words[1], @phrase(words[1]).sequel(), words[3], @phrase(words[3]))
    (_, :bridging(_, to, offer)) => if offer is some(bridge) {
      notes(to, @phrase(to), bridge.sequel())
    } else {
      []
    }
    (command, :recording(name)) => {
      phrase = next.phrase(name)
      details: List<Text> = match command {
        "record" => []
        "add" => notes(words[1], @phrase(words[1]), @phrase(name).sequel())
        "undo" => ["took back {@written_as_taken(@phrase(name).moves[phrase.moves.size])}"]
        "cut" | "replace" => {
          (first, last) = @phrase(name).named_by(words)
          taken =
            @phrase(name).moves[first..last + 1].map(move => @written_as_taken(move)).join(" ")
          ["took out {taken}"] + phrase.rows()[first..]
        }
        else => copy phrase.rows()[@move_count(name)..]
      }

      details + ["OK {name}: {phrase.progress()}"]
    }
    (_, :browsing) => panic("that line should have been refused")
  }
}

pub fn Model.shown(self, name: Str) -> List<Text> {
  phrase = @phrases.get(name) else return ["ERR missing: you have no phrase called {name}"]
  beginning = "{phrase.position(phrase.offset)} on {phrase.stance}"
  ending = "{phrase.position(phrase.end())} on {phrase.last_stance()}"
  total = in_words(phrase.moves.sum(length))
  phrase.rows() + ["OK {name}: {total} in {phrase.meter}, from {beginning} to {ending}"]
}

fn written(move: Move) -> Text {
  match move {
    :dance(foot, name, pattern, lengths) if lengths == pattern.own_lengths() => "{foot} {name}"
    :dance(foot, name, _, lengths) => "{foot} {name}:{written_lengths(lengths)}"
    :rest(beats) => "rest {beats}"
  }
}

fn written_lengths(lengths: [Int]) -> Text {
  if lengths.min() == lengths.max() {
    fraction(lengths[0])
  } else {
    lengths.map(fraction).join(",")
  }
}

// A step's number of sounds, their own lengths and its opening silence.
fn Pattern.timing(self) -> (Int, List<Int>, Int) { (@sounds.size, @own_lengths(), @sounds[0].1) }

fn Model.written_as_taken(self, move: Move) -> Text {
  if move is :dance(foot, name, pattern, lengths)
      and @steps.get(name) is some(now)
      and now.timing() != pattern.timing() {
    return "{foot} {name}:{written_lengths(lengths)} (old)"
  }

  written(move)
}

fn Phrase.rows(self) -> List<Text> {
  var rows = List<Text>(), time = @offset, stance = @stance
  for move in @moves {
    var row = "{@position(time)} {written(move)}"
    if move is :dance(_, _, pattern, lengths) {
      for i, (sound, _) in pattern.sounds {
        row.add(" {sound}@{@count(time + pattern.sounds[0].1 + lengths[..i].sum())}")
      }
    }

    stance = stance_after(stance, move)
    time += length(move)
    rows.push("{row} on {stance}")
  }

  rows
}

fn Phrase.progress(self) -> Text {
  bar = 60 * @meter
  room = if @end() > 0 and @end() % bar == 0 {
    "bar {@end() / bar} is full"
  } else {
    "{in_words(bar - @end() % bar)} left in bar {@end() / bar + 1}"
  }

  "on {@last_stance()} at count {@count(@end())}, {room}"
}

fn notes(name: Str, recorded: Phrase, entrance: Phrase) -> List<Text> {
  var lines = List<Text>()
  if recorded.meter != entrance.meter {
    lines.push("note: {name} was recorded in {recorded.meter}, and this is in {entrance.meter}")
  }

  if recorded.offset != entrance.offset {
    counts = "{recorded.count(recorded.offset)}, and comes in on {entrance.count(entrance.offset)}"
    lines.push("note: {name} was recorded from count {counts}")
  }

  lines
}

fn introduction(from: Str, exit: Phrase, to: Str, next: Phrase) -> List<Text> {
  var lines: List<Text> = [
    "{from} leaves you on {exit.stance} at count {exit.count(exit.offset)}",
    "{to} begins on {next.stance} at count {next.count(next.offset)}",
  ]
  if exit.meter == next.meter {
    var gap = 1
    while (exit.offset + gap) % (60 * next.meter) != next.offset { gap += 1 }
    lines.push("a gap of {in_words(gap)}, or whole bars more, brings it in on its count")
  }

  lines + ["OK give a rhythm"]
}

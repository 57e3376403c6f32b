// A plain notebook, written from README.md and NOTES.md, for comparison.tests to compare the server
// with. It shares no code with the server. Time is in sixtieths of a beat, and stances are L, R or
// both.
import ./model_commands { Cue, Edit, number, Refused }

// `right_foot` is where it leaves her from L, from R and from both, with - where it can't be
// danced.
pub data Pattern {
  text: Text,
  right_foot: Text,
  sounds: List<(Text, Int)>,
  length: Int,
  range: (Int, Int)? = none,
}

pub const patterns: List<Pattern> = [
  Pattern {
    text: "free -> same brush:1/3 spank:1/3",
    right_foot: "L - -",
    sounds: [("brush", 0), ("spank", 20)],
    length: 40,
  },
  Pattern {
    text: "free,both -> standing step:1/2",
    right_foot: "R - R",
    sounds: [("step", 0)],
    length: 30,
  },
  Pattern {
    text: "any -> both rest:1/4 land:1/4",
    right_foot: "both both both",
    sounds: [("land", 15)],
    length: 30,
  },
  Pattern {
    text: "standing,both -> free toe:1/5",
    right_foot: "- L L",
    sounds: [("toe", 0)],
    length: 12,
  },
  Pattern {
    text: "any -> standing rest:1/6 a:1/4 b:1/4 c:1/4 d:3/4",
    right_foot: "R R R",
    sounds: [("a", 10), ("b", 25), ("c", 40), ("d", 55)],
    length: 100,
  },
  Pattern {
    text: "free,both -> standing step:1/2 range 1/4 to 1",
    right_foot: "R - R",
    sounds: [("step", 0)],
    length: 30,
    range: (15, 60),
  },
  Pattern {
    text: "any -> same rest:1/6 a:1/3 b:1/2 range 1/4 to 1/2",
    right_foot: "L R both",
    sounds: [("a", 10), ("b", 30)],
    length: 60,
    range: (15, 30),
  },
]

fn pattern_for(text: Str) -> Pattern {
  patterns.first_where(pattern => pattern.text == text) else panic("that isn't a pattern")
}

type Move = dance(foot: Text, name: Text, pattern: Pattern, lengths: List<Int>) | rest(Int)

data Phrase { meter: Int, offset: Int, stance: Text, moves: List<Move> = [] }

type Mode = browsing | recording(Text) | bridging(from: Text, to: Text, first_offer: Phrase?)

pub type Model {
  steps: Map<Text, Pattern> = Map(),
  phrases: Map<Text, Phrase> = Map(),
  modes: Map<Text, Mode> = Map(),  // There's one for each connection.
}

pub fn Model.new() -> Model { Model {} }

// ## Feet and time

fn other_side(side: Str) -> Text {
  match side {
    "L" => "R"
    "R" => "L"
    else => side
  }
}

fn stance_after(stance: Str, move: Move) -> Text {
  :dance(foot, _, pattern, _) = move else return stance
  if foot == "L" {
    return other_side(stance_after(other_side(stance), mirror(move)))
  }

  column = ["L", "R", "both"].find(stance) else panic("that isn't a stance")
  leaves = pattern.right_foot.words().list()[column]
  if leaves == "-" { fail Refused { code: "stance" } }
  leaves
}

fn mirror(move: Move) -> Move {
  :dance(foot, name, pattern, lengths) = move else return move
  :dance(other_side(foot), name, pattern, lengths)
}

fn Phrase.mirrored(self) -> Phrase {
  Phrase { ..self, stance: other_side(@stance), moves: @moves.map(mirror) }
}

fn Pattern.own_lengths(self) -> List<Int> {
  times = @sounds.map(sound => sound.1) + [@length]
  List.filled_by(@sounds.size, i => times[i + 1] - times[i])
}

fn length(move: Move) -> Int {
  match move {
    :dance(_, _, pattern, lengths) => pattern.sounds[0].1 + lengths.sum()
    :rest(time) => time
  }
}

fn fraction(time: Int) -> Text {
  if time % 60 == 0 { "{time / 60}" } else { "{time / time.gcd(60)}/{60 / time.gcd(60)}" }
}

fn in_words(time: Int) -> Text {
  if time % 60 == 0 {
    return if time == 60 { "1 beat" } else { "{time / 60} beats" }
  }

  if time < 60 { "{fraction(time)} beat" } else { "{time / 60} {fraction(time % 60)} beats" }
}

fn Phrase.last_stance(self) -> Text {
  var stance = @stance
  for move in @moves { stance = stance_after(stance, move) }
  stance
}

fn Phrase.end(self) -> Int { @offset + @moves.sum(length) }

// An empty phrase that begins where this one ends.
fn Phrase.sequel(self) -> Phrase {
  Phrase { meter: @meter, offset: @end() % (60 * @meter), stance: @last_stance() }
}

fn Phrase.count(self, time: Int) -> Text {
  part = time % 60
  syllable: Text = match part {
    0 => ""
    15 => "e"
    20 => "trip"
    30 => "&"
    40 => "let"
    45 => "a"
    else => "+{fraction(part)}"
  }

  "{time / 60 % @meter + 1}{syllable}"
}

fn Phrase.position(self, time: Int) -> Text { "{time / (60 * @meter) + 1}:{@count(time)}" }

fn Phrase.positions(self) -> List<Text> {
  List.filled_by(@moves.size, i => @position(@offset + @moves[..i].sum(length)))
}

// Reads a position by trying every count in the bar.
fn Phrase.time_at(self, position: Str) -> Int {
  (bar, count) = position.cut(':')
  for time in 0..60 * @meter {
    if count == @count(time) or count == "{time / 60 + 1}+{time % 60}/60" {
      return (number(bar) - 1) * 60 * @meter + time
    }
  }

  fail Refused { code: "syntax" }
}

// The first and last of the moves that a cut or a replacement names.
fn Phrase.named_by(self, first: Str, last: Str) -> (Int, Int) {
  (from, to) = (@time_at(first), @time_at(last))
  if to < from { fail Refused { code: "syntax" } }
  (@move_at(from), @move_at(to))
}

fn Phrase.move_at(self, time: Int) -> Int {
  @positions().find(@position(time)) else fail Refused { code: "missing" }
}

// ## Commands

fn Model.phrase(self, name: Str) -> Phrase {
  @phrases.get(name) else fail Refused { code: "missing" }
}

fn Model.save_new(edit self, name: Str, phrase: Phrase) {
  if @phrases.has(name) { fail Refused { code: "taken" } }
  @phrases[name] = phrase
}

fn Model.mode(self, on: Str) -> Mode { @modes.get(on) else Mode.browsing }

fn Model.look_up(self, cue: Cue) -> Move {
  match cue {
    :dance(foot, name, given) => {
      pattern = @steps.get(name) else fail Refused { code: "missing" }
      :dance(foot, name, pattern, pattern.lengths_for(given))
    }
    :rest(time) => :rest(time)
  }
}

fn Pattern.lengths_for(self, given: List<Int>?) -> List<Int> {
  own = @own_lengths()
  var lengths = given else own
  if lengths.size == 1 { lengths = List.filled(own.size, lengths[0]) }
  is_allowed = match @range {
    some((low, high)) => lengths.size == own.size and lengths.all(time => low <= time <= high)
    none => lengths == own
  }

  if not is_allowed { fail Refused { code: "range" } }
  lengths
}

// Returns the model after this line, so a refused line can't change anything. `reply` is the
// server's.
pub fn Model.after(self, line: Str, on: Str, reply: Str) -> Model {
  var next = copy self
  match model_commands.parse(line) {
    :define(name, text) => next.steps[name] = pattern_for(text)
    :forget(name) => _ = next.steps.swap_remove(name) else fail Refused { code: "missing" }
    :record(name, stance, meter, offset) => {
      next.save_new(name, Phrase { meter, offset, stance })
      next.modes[on] = :recording(name)
    }
    :resume(name) => {
      _ = @phrase(name)
      next.modes[on] = :recording(name)
    }
    :change(change) => {
      :recording(name) = @mode(on) else fail Refused { code: "mode" }
      next.phrases[name] = @edited(name, change)
    }
    :done => next.modes[on] = :browsing
    :mirror(name, image) => next.save_new(image, @phrase(name).mirrored())
    :erase(name) => _ = next.phrases.swap_remove(name) else fail Refused { code: "missing" }
    :bridge(from, to) => {
      _ = (@phrase(from), @phrase(to))
      next.modes[on] = :bridging(from, to, none)
    }
    :rhythm(without) => {
      :bridging(from, to, _) = @mode(on) else fail Refused { code: "mode" }
      _ = @phrase(to)
      next.modes[on] = :bridging(from, to, @first_offer(from, without, reply))
    }
    :keep_first(name) => next.save_new(name, @offer_to_keep(@mode(on)))
  }

  next
}

// New moves are looked up before the phrase is.
fn Model.edited(self, name: Str, change: Edit) -> Phrase {
  moves: List<Move> = match change {
    :enter(cues) => {
      entered = cues.map(cue => @look_up(cue))
      @phrase(name).moves + entered
    }
    :add(other) => {
      if @phrase(name).last_stance() != @phrase(other).stance { fail Refused { code: "stance" } }
      @phrase(name).moves + @phrase(other).moves
    }
    :undo => {
      var kept = @phrase(name).moves
      _ = kept.pop() else fail Refused { code: "empty" }
      kept
    }
    :replace(first, last, cues) => {
      entered = cues.map(cue => @look_up(cue))
      before = @phrase(name)
      (from, to) = before.named_by(first, last)
      before.moves[..from] + entered + before.moves[to + 1..]
    }
  }

  phrase = Phrase { ..@phrase(name), moves }
  _ = phrase.last_stance()  // This fails if a step can't be danced.
  phrase
}

// The model has no search, so it takes the offer from the server's reply.
fn Model.first_offer(self, from: Str, without: [Text], reply: Str) -> Phrase? {
  empty = @phrase(from).sequel()
  var usable = copy self
  for name in without {
    if not @steps.has(name) { fail Refused { code: "missing" } }
    _ = usable.steps.swap_remove(name)
  }

  offered = try reply.lines()[0].strip_prefix("  1. ")
  cues = model_commands.cues(offered.words().list())
  Phrase { ..empty, moves: cues.map(cue => usable.look_up(cue)) }
}

fn Model.offer_to_keep(self, mode: Mode) -> Phrase {
  :bridging(from, to, first_offer) = mode else fail Refused { code: "mode" }
  offer = first_offer else fail Refused { code: "missing" }
  if Phrase { ..offer, moves: [] } != @phrase(from).sequel()
      or offer.last_stance() != @phrase(to).stance
      or offer.moves.any(
        move => move is :dance(_, name, pattern, _) and @steps.get(name) != pattern
      ) {
    fail Refused { code: "stale" }
  }

  offer
}

// A refused line leaves the notebook alone, but not always the mode of its own connection.
pub fn Model.refuse(edit self, line: Str, on: Str) {
  match (line.words().list()[0], @mode(on)) {
    ("record", :recording(_)) | ("bridge", :bridging(_, _, _)) => @modes[on] = :browsing
    ("rhythm", :bridging(from, to, _)) => @modes[on] = :bridging(from, to, none)
    else => {}
  }
}

// A restart closes every connection.
pub fn Model.restart(edit self) { @modes.clear() }

// ## What she should see

pub fn Model.definitions(self) -> List<Text> {
  @steps.map((name, pattern) => "{name} {pattern.text}").sorted()
    + ["OK {@steps.size.with_noun("step", "steps")}"]
}

pub fn Model.move_count(self, name: Str) -> Int { @phrases.get(name)?.moves.size else 0 }

pub fn Model.positions(self, name: Str) -> List<Text> { @phrases.get(name)?.positions() else [] }

// Returns the reply to a line that was accepted, with single spaces, where `next` is the model
// after it. For a rhythm it's just the notes on the entrance.
pub fn Model.reply(self, line: Str, on: Str, next: Model) -> List<Text> {
  match model_commands.parse(line) {
    :define(name, _) => ["OK {if @steps.has(name) { "redefined" } else { "defined" }} {name}"]
    :forget(name) => ["OK forgot {name}"]
    :record(name, _, _, _) | :resume(name) => ["OK {name}: {next.phrase(name).progress()}"]
    :change(change) => {
      :recording(name) = @mode(on) else panic("that line should have been refused")
      after = next.phrase(name)
      @details(change, @phrase(name), after) + ["OK {name}: {after.progress()}"]
    }
    :done => if @mode(on) is :recording(name) and @phrases.has(name) {
      copy @shown(name).last_items(1)
    } else {
      ["OK done"]
    }
    :mirror(_, name) | :keep_first(name) => next.shown(name)
    :erase(name) => ["OK erased {name}"]
    :bridge(from, to) => introduction(from, @phrase(from).sequel(), to, @phrase(to))
    :rhythm(_) => {
      :bridging(_, to, some(bridge)) = next.mode(on) else return []
      notes(to, @phrase(to), bridge.sequel())
    }
  }
}

fn Model.details(self, change: Edit, before: Phrase, after: Phrase) -> List<Text> {
  match change {
    :enter(_) => copy after.rows()[before.moves.size..]
    :add(other) => notes(other, @phrase(other), before.sequel())
    :undo => ["took back {@written_as_taken(before.moves[after.moves.size])}"]
    :replace(first, last, _) => {
      (from, to) = before.named_by(first, last)
      taken = before.moves[from..to + 1].map(move => @written_as_taken(move)).join(" ")
      ["took out {taken}"] + after.rows()[from..]
    }
  }
}

pub fn Model.shown(self, name: Str) -> List<Text> {
  phrase = @phrases.get(name) else return ["ERR missing: you have no phrase called {name}"]
  beginning = "{phrase.position(phrase.offset)} on {phrase.stance}"
  ending = "{phrase.position(phrase.end())} on {phrase.last_stance()}"
  total = in_words(phrase.moves.sum(length))
  phrase.rows() + ["OK {name}: {total} in {phrase.meter}, from {beginning} to {ending}"]
}

fn written(move: Move) -> Text {
  match move {
    :dance(foot, name, pattern, lengths) if lengths == pattern.own_lengths() => "{foot} {name}"
    :dance(foot, name, _, lengths) => "{foot} {name}:{written_lengths(lengths)}"
    :rest(time) => "rest {fraction(time)}"
  }
}

fn written_lengths(lengths: [Int]) -> Text {
  if lengths.min() == lengths.max() {
    fraction(lengths[0])
  } else {
    lengths.map(fraction).join(",")
  }
}

// A step's number of sounds, their own lengths and its opening silence.
fn Pattern.timing(self) -> (Int, List<Int>, Int) { (@sounds.size, @own_lengths(), @sounds[0].1) }

fn Model.written_as_taken(self, move: Move) -> Text {
  if move is :dance(foot, name, pattern, lengths)
      and @steps.get(name) is some(now)
      and now.timing() != pattern.timing() {
    return "{foot} {name}:{written_lengths(lengths)} (old)"
  }

  written(move)
}

fn Phrase.rows(self) -> List<Text> {
  var rows = List<Text>(), time = @offset, stance = @stance
  for move in @moves {
    var row = "{@position(time)} {written(move)}"
    if move is :dance(_, _, pattern, lengths) {
      for i, (sound, _) in pattern.sounds {
        row.add(" {sound}@{@count(time + pattern.sounds[0].1 + lengths[..i].sum())}")
      }
    }

    stance = stance_after(stance, move)
    time += length(move)
    rows.push("{row} on {stance}")
  }

  rows
}

fn Phrase.progress(self) -> Text {
  bar = 60 * @meter
  room = if @end() > 0 and @end() % bar == 0 {
    "bar {@end() / bar} is full"
  } else {
    "{in_words(bar - @end() % bar)} left in bar {@end() / bar + 1}"
  }

  "on {@last_stance()} at count {@count(@end())}, {room}"
}

fn notes(name: Str, recorded: Phrase, entrance: Phrase) -> List<Text> {
  var lines = List<Text>()
  if recorded.meter != entrance.meter {
    lines.push("note: {name} was recorded in {recorded.meter}, and this is in {entrance.meter}")
  }

  if recorded.offset != entrance.offset {
    counts = "{recorded.count(recorded.offset)}, and comes in on {entrance.count(entrance.offset)}"
    lines.push("note: {name} was recorded from count {counts}")
  }

  lines
}

fn introduction(from: Str, exit: Phrase, to: Str, next: Phrase) -> List<Text> {
  var lines: List<Text> = [
    "{from} leaves you on {exit.stance} at count {exit.count(exit.offset)}",
    "{to} begins on {next.stance} at count {next.count(next.offset)}",
  ]
  if exit.meter == next.meter {
    var gap = 1
    while (exit.offset + gap) % (60 * next.meter) != next.offset { gap += 1 }
    lines.push("a gap of {in_words(gap)}, or whole bars more, brings it in on its count")
  }

  lines + ["OK give a rhythm"]
}

// Writes out what's in the notebook, for the dancer to read.
import ./bars { Count }
import ./beats
import ./names { Name }
import ./phrases { Entry, Move, Phrase, sounds_of }
import ./steps { Step, TimedStep }
import ./weight { Footwork, Load }

const max_column_width = 80

// A reply is any number of indented lines, and then one that begins with OK.
pub fn ok(summary: Str, details: [Text] = []) -> Text {
  if details.is_empty() { "OK {summary}" } else { "  {details.join("\n  ")}\nOK {summary}" }
}

// Writes a step as `define` reads it.
pub fn definition(step: Step) -> Text {
  var line = "{step.name} {footwork_text(step.footwork)}"
  lead_in = step.rhythm.onsets[0]
  if lead_in > 0 { line.add(" rest:{beats.fraction(lead_in)}") }
  for i, sound in step.sounds {
    line.add(" {sound}:{beats.fraction(step.rhythm.time_after(i))}")
  }

  if step.range is some(range) {
    line.add(" range {beats.fraction(range.shortest)} to {beats.fraction(range.longest)}")
  }

  line
}

fn footwork_text(footwork: Footwork) -> Text {
  takes_any = Load.all.all(load => footwork.needs.has(load))
  needs: Text = if takes_any { "any" } else { footwork.needs.map(load => load.name).join(",") }
  "{needs} -> {footwork.leaves?.name else "same"}"
}

// Writes a move as she would enter it. An old move could get other timing if she did, so it's
// marked, and has its lengths even if they were its step's own.
pub fn move_text(move: Move, is_old: Bool = false) -> Text {
  match move {
    :dance(foot, timed) if is_old => "{foot.letter} {timed.step.name}:{lengths_text(timed)} (old)"
    :dance(foot, timed) if timed.rhythm() == timed.step.rhythm => "{foot.letter} {timed.step.name}"
    :dance(foot, timed) => "{foot.letter} {timed.step.name}:{lengths_text(timed)}"
    :rest(length) => "rest {beats.fraction(length)}"
  }
}

// Writes one length if they're all equal, and otherwise each.
fn lengths_text(timed: TimedStep) -> Text {
  lengths = timed.rhythm().lengths()
  written = if lengths.all(length => length == lengths[0]) { lengths[..1] } else { lengths[..] }
  written.map(beats.fraction).join(",")
}

// Writes a phrase's moves as she would enter them.
pub fn moves_text(phrase: Phrase) -> Text {
  phrase.entries.map(entry => move_text(entry.move)).join("  ")
}

// Writes a line for each move from the one at `first` on, with the count of each of its sounds.
pub fn counted_moves(phrase: Phrase, first: Size = 0) -> List<Text> {
  in_columns(phrase.entries[first..].map(entry => counted_row(entry, phrase.first_count)))
}

// A cell that's too wide for a column runs on, so that a long step doesn't stretch the other lines.
fn in_columns(rows: [List<Text>]) -> List<Text> {
  var widths = List<Int>()
  for row in rows {
    widths.grow_to(row.size, 0)
    for i, cell in row {
      if cell.size <= max_column_width { widths[i] = max(widths[i], cell.size) }
    }
  }

  rows.map(row => List.filled_by(row.size, i => row[i].pad_end(widths[i])).join("  ").trim_end())
}

fn counted_row(entry: Entry, first_count: Count) -> List<Text> {
  sounds = counted_sounds(entry, first_count).map(((sound, count)) => "{sound}@{count.spoken()}")
  [
    first_count.position_after(entry.starts()).written(),
    move_text(entry.move),
    sounds.join(" "),
    "on {entry.leaves.label}",
  ]
}

fn counted_sounds(entry: Entry, first_count: Count) -> List<(Name, Count)> {
  // Each sound has its own name, and the count on which it's heard.
  claim result.size == sounds_of(entry.move, entry.ends).size
  claim every i, time in sounds_of(entry.move, entry.ends) {
    first_count.reaches(result[i].1, time)
  }

  claim if entry.move is :dance(_, timed) {
    every i, sound in timed.step.sounds { result[i].0 == sound }
  }

  :dance(_, timed) = entry.move else return []
  starts = entry.ends - timed.rhythm().length
  List.filled_by(
    timed.step.sounds.size,
    i => (timed.step.sounds[i], first_count.advance(starts + timed.rhythm().onsets[i]).1),
  )
}

pub fn summary(name: Name, phrase: Phrase) -> Text {
  count = phrase.first_count
  length = beats.in_words(phrase.length())
  start = count.position_after(0).written()
  end = count.position_after(phrase.length()).written()
  from = phrase.first_stance.label
  to = phrase.last_stance().label
  "{name}: {length} in {count.meter}, from {start} on {from} to {end} on {to}"
}

// Says where she is now, and how much of the bar she has left to fill.
pub fn progress(name: Name, phrase: Phrase) -> Text {
  (bar_lines, count) = phrase.first_count.advance(phrase.length())
  bar = if count.offset == 0 and bar_lines > 0 {
    "bar {bar_lines} is full"
  } else {
    "{beats.in_words(count.time_to_bar_line())} left in bar {bar_lines + 1}"
  }

  "{name}: on {phrase.last_stance().label} at count {count.spoken()}, {bar}"
}

// Points out how a phrase that comes in on `entrance` is counted differently than it was recorded.
pub fn entrance_warnings(name: Name, recorded: Count, entrance: Count) -> List<Text> {
  var warnings = List<Text>()
  if entrance.meter != recorded.meter {
    warnings.push("note: {name} was recorded in {recorded.meter}, and this is in {entrance.meter}")
  }

  if entrance.offset != recorded.offset {
    warnings.push(
      "note: {name} was recorded from count {recorded.spoken()}, and comes in on {entrance.spoken()}"
    )
  }

  warnings
}

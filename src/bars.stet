// Counts time against the bar, the way a dancer says it.
import ./beats { beat, Ticks }
import ./refusal { Refusal }

pub const max_meter = 64

pub type Meter = Int where 1 <= it <= max_meter  // The number of beats in a bar.

// A place within a bar. The offset is 0 on count 1.
pub data Count { meter: Meter, offset: Ticks } where offset < meter * beat

// The parts of a beat that have a spoken name. Any other is written as a fraction, as in 2+1/5.
const syllables: List<(Text, Int)> = [
  ("", 0),
  ("e", beat / 4),
  ("&", beat / 2),
  ("a", beat / 4 * 3),
  ("trip", beat / 3),
  ("let", beat / 3 * 2),
]

// Returns how many bar lines are reached in this much time, and the count after them.
pub fn Count.advance(self, time: Ticks) -> (Size, Count) {
  claim result.1.meter == @meter
  claim result.0 * (@meter * beat) + result.1.offset == @offset + time

  bar = @meter * beat
  ((@offset + time) / bar, Count { meter: @meter, offset: (@offset + time) % bar })
}

// Whether `later` is the count that's reached in this much time.
pub spec fn Count.reaches(self, later: Count, time: Int) -> Bool {
  later.meter == @meter and later.offset == (@offset + time) % (@meter * beat)
}

pub fn Count.time_to_bar_line(self) -> Ticks { @meter * beat - @offset }

// Returns the time until `next` comes round again, or none if it's in another meter.
pub fn Count.time_until(self, next: Count) -> Ticks? {
  claim (result is none) == (next.meter != @meter)
  claim if result is some(time) { 0 < time <= @meter * beat and @advance(time).1 == next }

  if next.meter != @meter { return none }
  if next.offset > @offset { next.offset - @offset } else { @time_to_bar_line() + next.offset }
}

pub fn Count.spoken(self) -> Text { spoken_count(@offset) }

fn spoken_count(offset: Ticks) -> Text {
  number = offset / beat + 1
  part = offset % beat
  for (syllable, ticks) in syllables {
    if ticks == part { return "{number}{syllable}" }
  }

  "{number}+{beats.fraction(part)}"
}

// Reads a count as `spoken` writes it.
pub fn parse_count(word: Str, meter: Meter) -> Count {
  digits = word.bytes.find_where(c => not c.is_digit()) else word.size
  number = word[..digits].to_int() else fail Refusal.bad_count
  part = parse_part(word[digits..])
  if number < 1 or number > meter or part >= beat { fail Refusal.bad_count }
  Count { meter, offset: (number - 1) * beat + part }
}

fn parse_part(suffix: Str) -> Ticks {
  for (syllable, ticks) in syllables {
    if syllable == suffix { return ticks }
  }

  beats.parse(suffix.strip_prefix("+") else fail Refusal.bad_count)
}

// ## Positions

// A bar and a count, which she may give before the meter is known. Her bar may be too large for an
// Int, so it's kept as its digits, with no leading zeros.
pub data Position { bar: Text, offset: Ticks }

// The position that's reached in this much time. This count is in bar 1.
pub fn Count.position_after(self, time: Ticks) -> Position {
  (bar_lines, count) = @advance(time)
  Position { bar: "{bar_lines + 1}", offset: count.offset }
}

// Writes a position, as in "2:3&".
pub fn Position.written(self) -> Text { "{@bar}:{spoken_count(@offset)}" }

// Reads a position as `written` gives it, with its count in any spelling.
pub fn parse_position(word: Str) -> Position {
  (digits, some(written_count)) = word.cut(':') else fail Refusal.bad_position
  bar = digits[digits.bytes.skip(0, "0")..]
  if bar.is_empty() or not bar.bytes.all(c => c.is_digit()) { fail Refusal.bad_position }

  // A fraction that's too long for any phrase is outside the bar too.
  count = parse_count(written_count, max_meter) catch :over_limit(_, _) { fail Refusal.bad_count }
  Position { bar, offset: count.offset }
}

// Whether this position is reached in this much time from `start`, which is in bar 1.
pub fn Position.is_reached(self, start: Count, time: Ticks) -> Bool {
  claim result
    == (@bar.to_int() is some(bar)
      and @offset < start.meter * beat
      and (bar - 1) * (start.meter * beat) + @offset == start.offset + time)

  (bar_lines, count) = start.advance(time)
  @bar.to_int() == bar_lines + 1 and @offset == count.offset
}

// It includes the moves that begin at both of its positions.
pub data Span { first: Position, last: Position }

pub fn Span.check(self, meter: Meter) {
  if max(@first.offset, @last.offset) >= meter * beat { fail Refusal.bad_count }
  if @last.is_before(@first) { fail Refusal.backward_span }
}

fn Position.is_before(self, other: Position) -> Bool {
  (@bar.size, @bar[..], @offset) < (other.bar.size, other.bar[..], other.offset)
}

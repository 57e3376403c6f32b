// When sounds are heard. A tap doesn't ring on, so a long note and a short one followed by a rest
// are the same rhythm.
import server/store
import ./beats { Length, Ticks }
import ./refusal { Refusal }

// The functions' claims spell out 64, and 5,000 beats, so that a slip in a constant fails a proof.
const max_sounds = 64

pub data Note { length: Length, is_rest: Bool }

pub type Rhythm {
  pub readonly onsets: List<Ticks>,  // The time of each sound, from the rhythm's start.
  pub readonly length: Ticks,
}
  claim 1 <= @onsets.size <= max_sounds
  claim every i in 1..@onsets.size { @onsets[i - 1] < @onsets[i] }
  claim every onset in @onsets { onset < @length }

pub Rhythm is store.Row

pub fn Rhythm.new(notes: [Note]) -> Rhythm {
  claim if succeeds {
    result.length == duration(notes) and result.onsets == sound_times(notes)
  }

  // It's only refused if it's silent, or over a limit.
  claim succeeds
    == (1 <= notes.count(note => not note.is_rest) <= 64 and duration(notes) <= 5_000 * beats.beat)

  var onsets = List<Ticks>(), length: Ticks = 0
  for i, note in notes {
    invariant length == duration(notes[..i]) and onsets == sound_times(notes[..i])

    if not note.is_rest { onsets.push(length) }
    length = beats.add(length, note.length)
  }

  if onsets.is_empty() { fail Refusal.silent }
  if onsets.size > max_sounds {
    fail Refusal.over_limit(max_sounds, "sounds in a step or a rhythm")
  }

  Rhythm { onsets, length }
}

spec fn duration(notes: [Note]) -> Int { notes.sum(note => note.length) }

// Each note that isn't a rest is heard once, just as the notes before it have run out.
spec fn sound_times(notes: [Note]) -> [Int] {
  claim result.size == notes.count(note => not note.is_rest)

  last = notes.last() else return []
  earlier = notes[..notes.size - 1]
  if last.is_rest { sound_times(earlier) } else { sound_times(earlier) + [duration(earlier)] }
}

pub spec fn length_of(rhythm: Rhythm, sound: Int) -> Int {
  times = rhythm.onsets + [rhythm.length]
  (times.get(sound + 1) else 0) - (times.get(sound) else 0)
}

// The time from one sound to the next, or from the last sound to the end.
pub fn Rhythm.time_after(self, sound: Size) -> Ticks {
  (@onsets.get(sound + 1) else @length) - @onsets[sound]
}

pub fn Rhythm.lengths(self) -> List<Ticks> {
  List.filled_by(@onsets.size, sound => @time_after(sound))
}

// Returns this rhythm with a new length for each sound. An opening silence stays as it is.
pub fn Rhythm.with_lengths(self, lengths: [Length]) -> Rhythm {
  require lengths.size == @onsets.size

  claim succeeds == (@onsets[0] + lengths.sum() <= 5_000 * beats.beat)
  claim if succeeds {
    result.onsets.size == lengths.size and result.onsets[0] == @onsets[0]
  }

  claim if succeeds {
    every sound, length in lengths { result.time_after(sound) == length }
  }

  var onsets = List<Ticks>(), ends = @onsets[0]
  for i, length in lengths {
    invariant onsets.size == i and ends == @onsets[0] + lengths[..i].sum()
    invariant (onsets.first() else ends) == @onsets[0]

    onsets.push(ends)
    ends = beats.add(ends, length)
  }

  Rhythm { onsets, length: ends }
}

// Returns the sounds from `first` up to `end`, as a rhythm that runs from `starts` to `ends`.
pub fn Rhythm.excerpt(self, first: Size, end: Size, starts: Ticks, ends: Ticks) -> Rhythm {
  proved require first < end <= @onsets.size
    and starts <= @onsets[first]
    and @onsets[end - 1] < ends

  Rhythm { onsets: @onsets[first..end].map(onset => onset - starts), length: ends - starts }
}

pub fn Rhythm.with_last_length(self, length: Ticks) -> Rhythm {
  proved require length > 0

  Rhythm { onsets: @onsets, length: @onsets[@onsets.size - 1] + length }
}

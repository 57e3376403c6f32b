// A phrase is a run of steps and rests that can be danced. Other modules can't write its fields.
part proofs/phrases

import server/store
import ./bars { Count, Position, Span }
import ./beats { Length, Ticks }
import ./refusal { Misstep, Refusal }
import ./steps { TimedStep }
import ./weight { Foot, Stance }

// `is_within_limits` spells out this and the limit on beats, so that a slip in either constant
// fails a proof.
const max_sounds_and_rests = 5_000

// A move has its own copy of its step, so that redefining the step can't break a phrase.
pub type Move = dance(foot: Foot, timed: TimedStep) | rest(Length)

pub fn Move.length(self) -> Ticks {
  match self {
    :dance(_, timed) => timed.rhythm().length
    :rest(length) => length
  }
}

fn Move.sounds_and_rests(self) -> Size {
  match self {
    :dance(_, timed) => timed.step.sounds.size
    :rest(_) => 1
  }
}

// A move, with the stance that it leaves and the time from the phrase's start at which it ends.
pub data Entry { move: Move, leaves: Stance, ends: Ticks }

pub fn Entry.starts(self) -> Ticks { @ends - @move.length() }

pub type Phrase {
  pub readonly first_count: Count,
  pub readonly first_stance: Stance,
  pub readonly entries: List<Entry> = [],
}
  // Every move begins from the stance that the previous one leaves, and as soon as that one ends.
  claim every i, entry in @entries {
    if i == 0 {
      follows(entry, @first_stance, 0)
    } else {
      follows(entry, @entries[i - 1].leaves, @entries[i - 1].ends)
    }
  }

pub Phrase is store.Row

fn follows(entry: Entry, stance: Stance, time: Ticks) -> Bool {
  entry.ends - time == entry.move.length() and match entry.move {
    :dance(foot, timed) => timed.step.footwork.stance_after(foot, stance) == entry.leaves
    :rest(_) => stance == entry.leaves
  }
}

pub fn Phrase.new(first_count: Count, first_stance: Stance) -> Phrase {
  Phrase { first_count, first_stance }
}

pub fn Phrase.last_stance(self) -> Stance { @entries.last()?.leaves else @first_stance }

pub fn Phrase.length(self) -> Ticks { @entries.last()?.ends else 0 }

// The count on which whatever comes next would begin.
pub fn Phrase.last_count(self) -> Count {
  claim @first_count.reaches(result, @length())

  @first_count.advance(@length()).1
}

// ## Adding and taking back moves

pub fn Phrase.push(edit self, move: Move) {
  claim @first_stance == old @first_stance and @first_count == old @first_count
  claim if fails { @entries == old @entries }
  claim if succeeds {
    @entries == old @entries + [Entry { move, leaves: @last_stance(), ends: @length() }]
  }

  // A step is refused for her stance exactly when its foot doesn't bear what it needs.
  claim (fails Refusal(:misstep(_, none)))
    == (move is :dance(foot, timed)
      and not timed.step.footwork.needs.has(weight.load_on(foot, old @last_stance())))

  // Otherwise it's accepted, if the phrase has room for it.
  claim if not (fails Refusal(:misstep(_, none))) {
    succeeds == is_within_limits(
      old @length() + move.length(),
      old @sounds_and_rests() + move.sounds_and_rests(),
    )
  }

  stance = @last_stance()
  leaves = match move {
    :dance(foot, timed) => timed.step.footwork.stance_after(foot, stance) else {
      misstep = Misstep { foot, step: timed.step.name, needs: timed.step.footwork.needs, stance }
      fail Refusal.misstep(misstep, at: none)
    }
    :rest(_) => stance
  }

  ends = beats.add(@length(), move.length())
  so_far = @entries.sum(entry => entry.move.sounds_and_rests())
  if so_far + move.sounds_and_rests() > max_sounds_and_rests {
    fail Refusal.over_limit(max_sounds_and_rests, "sounds and rests in a phrase")
  }

  @entries.push(Entry { move, leaves, ends })
}

pub fn Phrase.pop(edit self) -> Move? {
  // It takes back the last move, and nothing else.
  claim @first_stance == old @first_stance and @first_count == old @first_count
  claim (result is none) == (old @entries).is_empty()
  claim old @moves() == @moves() + if result is some(move) { [move] } else { [] }

  (try @entries.pop()).move
}

// Adds all of another phrase's moves. If it fails, some of them may have been added.
pub fn Phrase.append(edit self, next: Phrase) {
  claim @first_stance == old @first_stance and @first_count == old @first_count

  // The added moves are that phrase's own, and leave her where it does.
  claim if succeeds { @moves() == old @moves() + next.moves() }
  claim if succeeds { @last_stance() == next.last_stance() }
  claim if succeeds { @length() == old @length() + next.length() }

  // She has to be in the stance that it begins from, and then it's accepted if there's room.
  claim if succeeds { old @last_stance() == next.first_stance }
  claim if old @last_stance() == next.first_stance
      and is_within_limits(
        old @length() + next.length(),
        old @sounds_and_rests() + next.sounds_and_rests(),
      ) {
    succeeds
  }

  if @last_stance() != next.first_stance {
    fail Refusal.not_ready(next.first_stance, @last_stance())
  }

  for i, entry in next.entries {
    invariant @moves() == old @moves() + next.moves()[..i]
    invariant @last_stance() == if i == 0 { next.first_stance } else { next.entries[i - 1].leaves }
    invariant @length() == old @length() + if i == 0 { 0 } else { next.entries[i - 1].ends }
    invariant @sounds_and_rests()
      == old @sounds_and_rests() + next.entries[..i].sum(added => added.move.sounds_and_rests())

    proof ends_in_order(next, i, next.entries.size - 1)
    @push(entry.move)
  }
}

// ## Changing the middle

// The moves that were taken out of a phrase, and the index that the first of them had.
pub data Cut { first: Size, moves: List<Move> }

// Puts these moves, if there are any, in place of those in the span.
pub fn Phrase.replace(edit self, span: Span, moves: [Move]) -> Cut {
  claim @first_stance == old @first_stance and @first_count == old @first_count
  claim if fails { self == old self }
  claim if succeeds { is_replacement(old self, self, span, moves, result) }

  // Unless its span is refused, it's accepted if there's such a phrase within the limits.
  claim every finished: Phrase, named: Cut {
    if is_replacement(old self, finished, span, moves, named)
        and finished.is_made_of(@first_stance, finished.moves()) {
      succeeds or (fails Refusal(:bad_count | :backward_span))
    }
  }

  proof no_two_moves_begin_together(self)
  span.check(@first_count.meter)
  first = @index_at(span.first, 0)
  end = @index_at(span.last, first) + 1
  cut = Cut { first, moves: @entries[first..end].map(entry => entry.move) }
  self = @spliced(first, end, moves)
  cut
}

// Finds the move that begins at this position, among those from `from` on.
fn Phrase.index_at(self, position: Position, from: Size) -> Size {
  proved require from <= @entries.size
  claim succeeds
    == any entry in @entries[from..] { position.is_reached(@first_count, entry.starts()) }

  found = @entries[from..].find_where(entry => position.is_reached(@first_count, entry.starts()))
  from + (found else fail Refusal.no_such_move(position))
}

// The later moves are danced again, since they may now begin from another stance.
fn Phrase.spliced(self, first: Size, end: Size, moves: [Move]) -> Phrase {
  proved require first <= end <= @entries.size

  spec wanted = @moves()[..first] + moves + @moves()[end..]
  claim if succeeds {
    result.first_stance == @first_stance and result.first_count == @first_count
  }

  claim if succeeds { result.moves() == wanted }

  // It's accepted if those moves make a phrase that's within the limits.
  claim every finished: Phrase {
    if finished.is_made_of(@first_stance, wanted) { succeeds }
  }

  var edited = Phrase { ..self, entries: copy @entries[..first] }
  for i, move in moves {
    invariant edited.moves() == wanted[..first + i]

    proof next_move_fits(edited, wanted)
    edited.push(move)
  }

  for i, entry in @entries[end..] {
    invariant edited.moves() == wanted[..first + moves.size + i]

    proof next_move_fits(edited, wanted)
    edited.push(entry.move) catch :misstep(misstep, _) {
      fail Refusal.misstep(misstep, at: @first_count.position_after(entry.starts()))
    }
  }

  edited
}

// ## Mirroring

pub fn Phrase.mirrored(self) -> Phrase {
  // The feet are swapped, and nothing else changes.
  claim result.first_count == @first_count and result.first_stance == @first_stance.mirrored()
  claim result.entries.size == @entries.size
  claim every i, entry in @entries { is_on_other_foot(result.entries[i].move, entry.move) }

  Phrase {
    first_count: @first_count,
    first_stance: @first_stance.mirrored(),
    entries: @entries.map(entry => entry.mirrored()),
  }
}

fn Entry.mirrored(self) -> Entry {
  move: Move = match @move {
    :dance(foot, timed) => :dance(foot.other(), timed)
    :rest(length) => :rest(length)
  }

  Entry { move, leaves: @leaves.mirrored(), ends: @ends }
}

// ## The terms that the claims use

// These never run. Keep them separate from the code above, or one slip would change both.

pub spec fn Phrase.moves(self) -> [Move] { @entries.map(entry => entry.move) }

pub spec fn Phrase.sounds_and_rests(self) -> Int {
  @entries.sum(entry => entry.move.sounds_and_rests())
}

spec fn is_within_limits(length: Int, sounds_and_rests: Int) -> Bool {
  length <= 5_000 * beats.beat and sounds_and_rests <= 5_000
}

// Whether it has just these moves from this stance, and is within the limits.
spec fn Phrase.is_made_of(self, stance: Stance, moves: [Move]) -> Bool {
  @first_stance == stance and @moves() == moves and is_within_limits(@length(), @sounds_and_rests())
}

// The time of each sound of a move that ends at this time.
pub spec fn sounds_of(move: Move, ends: Int) -> [Int] {
  match move {
    :dance(_, timed) => timed.rhythm().onsets.map(onset => ends - timed.rhythm().length + onset)
    :rest(_) => []
  }
}

// The cut has just the moves from the span's first position to its last. The new moves stand in
// their place, and all the others are as they were.
pub spec fn is_replacement(
  before: Phrase,
  after: Phrase,
  span: Span,
  moves: [Move],
  cut: Cut,
) -> Bool {
  end = cut.first + cut.moves.size
  cut.first < end <= before.entries.size
    and span.first.is_reached(before.first_count, before.entries[cut.first].starts())
    and span.last.is_reached(before.first_count, before.entries[end - 1].starts())
    and cut.moves == before.moves()[cut.first..end]
    and after.moves() == before.moves()[..cut.first] + moves + before.moves()[end..]
}

spec fn is_on_other_foot(image: Move, original: Move) -> Bool {
  match original {
    :dance(foot, timed) =>
      image is :dance(new_foot, new_timed) and new_foot != foot and new_timed == timed
    :rest(_) => image == original
  }
}

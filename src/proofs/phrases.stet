// The rules of phrases that no one function's claim can state, and the lemmas that the claims in
// src/phrases.stet rely on. None of this runs.
part of phrases

// ## Rules

pub proof fn a_phrase_lasts_the_sum_of_its_moves(phrase: Phrase) {
  claim phrase.length() == phrase.entries.sum(entry => entry.move.length())

  prove every i, entry in phrase.entries {
    entry.ends == phrase.entries[..i + 1].sum(earlier => earlier.move.length())
  }
}

pub proof fn mirroring_twice_gives_the_original(phrase: Phrase) {
  claim phrase.mirrored().mirrored() == phrase
}

// ## Lemmas

// The type's claim only relates a move to the one before it. This shows that no move ends after its
// phrase does, which `append` needs to know that each has room, and the search that each is in its
// gap.
pub proof fn ends_in_order(phrase: Phrase, earlier: Size, later: Size) {
  require earlier <= later < phrase.entries.size
  claim phrase.entries[earlier].ends <= phrase.entries[later].ends

  if earlier < later { ends_in_order(phrase, earlier, later - 1) }
}

// So a position names at most one move, and the first that `replace` finds there is the one that
// she meant.
proof fn no_two_moves_begin_together(phrase: Phrase) {
  claim every later in 0..phrase.entries.size {
    every earlier in 0..later {
      phrase.entries[earlier].starts() < phrase.entries[later].starts()
    }
  }
}

// If some phrase is made of these moves, then the next of them can be added to one that has those
// before it. So `spliced`, which adds them one at a time, never refuses what can be danced.
proof fn next_move_fits(begun: Phrase, moves: [Move]) {
  require begun.entries.size < moves.size and begun.moves() == moves[..begun.entries.size]

  spec next = moves[begun.entries.size]
  claim every finished: Phrase {
    if finished.is_made_of(begun.first_stance, moves) {
      is_within_limits(
        begun.length() + next.length(),
        begun.sounds_and_rests() + next.sounds_and_rests(),
      )
        and if next is :dance(foot, timed) {
          timed.step.footwork.needs.has(weight.load_on(foot, begun.last_stance()))
        }
    }
  } by {
    same_moves_give_the_same_entries(begun, finished, begun.entries.size)
  }
}

// The first stance and the moves settle every later stance and time. So `next_move_fits` can take
// the phrase that's being built for the beginning of the finished one.
proof fn same_moves_give_the_same_entries(one: Phrase, other: Phrase, size: Size) {
  require size <= one.entries.size and size <= other.entries.size
  require one.first_stance == other.first_stance and one.moves()[..size] == other.moves()[..size]
  claim one.entries[..size] == other.entries[..size]

  if size > 0 { same_moves_give_the_same_entries(one, other, size - 1) }
}

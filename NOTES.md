# Notes

## Open questions
None.

## Rules that always hold
1. Every step in a phrase begins from the stance that the one before it leaves. I'm never asked to
   lift a foot that I'm standing on, and a step that I can dance isn't refused for my stance.
2. A suggested bridge fills its gap exactly, and sounds just the rhythm that I gave. It uses only my
   own steps that I haven't left out, starts as the last phrase leaves me, and lands me ready for
   the next.
3. If those steps make such a bridge at any lengths that they allow, I'm offered one.
4. Triplets and other fractions are never rounded.
5. Mirroring a phrase swaps my feet and nothing else, and doing it twice gives back the original.
6. What the notebook has accepted is never lost, even if it's from before there were ranges. A line
   that it refuses changes nothing in it, except that a line may have been saved if its
   `ERR storage` tells me to look before I enter it again.
7. No sound in a phrase or an offer has a length that its step didn't allow when it was entered or
   offered. A move keeps its lengths and its step as they were then, even if it's copied or the step
   is redefined or forgotten.
8. When I cut or replace moves, those that I don't name keep their order, feet and lengths. No other
   phrase changes, even one that was copied from this one.
9. After a refused `record`, no move or edit lands on the phrase that I was recording, until I
   record it again. After a refused `rhythm` or `bridge`, I can't keep an earlier offer. Any other
   refused line leaves my mode and offers alone, and none touches another connection's.
10. When the notebook fills memory, each line still gets its reply, and erasing phrases makes room.
11. Entering an unmarked move from `took out` or `took back` gives the same timing as before, or is
    refused.

## Other rules
### Steps
- A step has at least one sound. A silent shift of weight is written as part of the step that
  follows it, as in `free,both -> free`. So a bridge can't be all silence, or end by settling
  silently onto both feet.
- A range includes its ends, and a silence after a sound is part of that sound's own length.
  `ERR range` is for a range that's backward or leaves out an own length, and for a move with the
  wrong number of lengths or one that its step doesn't allow.
- A new definition replaces the step of that name, range and all.

### Recording
- A line with several moves is kept whole or not at all, and so is an `add`, a `cut` or a `replace`.
- A line of moves, a `cut` or a `replace` with several faults is refused for the first of these: a
  word that can't be read, the mode, its new steps and their lengths, the phrase, a count outside
  the bar or a LAST before FIRST, a position with no move, and then each move's stance and room, in
  order.
- A phrase has one meter, and needn't end on a bar line. The bar that it begins in is bar 1, and bar
  0 gets `ERR syntax`. A count that can't be kept exactly, such as `1+1/37`, gets `ERR inexact`.
- A move's position is where it begins, which for a step with an opening silence is before its first
  sound.
- `add` copies a phrase's moves, so later changes to that phrase don't follow, and `undo` takes them
  back one at a time. It's refused unless I'm in the stance that the phrase was recorded from. If
  the meter or the count differs, I'm only told.
- After a `cut` or a `replace`, a phrase has the same meter, first count and first stance, even if
  its first move has gone. It may end on another stance or count. A change of feet that spans
  several moves has to be made in one `replace FIRST to LAST`.
- A recording goes by the phrase's name. If that phrase is erased and the name is given to a new
  one, my next move, `undo`, `cut` or `replace` changes the new one.

### Listings
- A move is written with no lengths if they were its step's own when it was entered, else with one
  if they're all equal, else with each.
- Only `took out` and `took back` mark a move as `(old)`. They compare the step's own timing now
  with its own timing then. So `R shuffle:1/3` is marked even if 1/3 is now the step's own length,
  and isn't once the step is defined as it was again.
- A move whose lengths or sounds take more than 80 characters runs on past its column, and doesn't
  widen the others.

### Bridges
- A bridge's gap is the length of the rhythm that I give. If that brings the next phrase in on
  another count than it was recorded from, I'm told with the first page of offers, and neither the
  search nor `keep` is refused for it.
- A bridge may wait between steps. A step doesn't fit where its last sound has less room than it
  allows. The same steps on the same feet are offered once.
- Offers with equally few steps go by the first step's name, then its foot with L before R, then the
  second step in the same way, and so on. Rests aren't counted.
- `without` also leaves its steps out of the reason for finding no bridge. If it names a step that I
  don't have, I get `ERR missing`.
- Any change to one of an offer's steps makes the offer stale, even a change to its range alone.

### Connections
- Each connection has its own mode. `record` and `bridge` switch it without a `done`, and the
  commands that belong to neither mode work in both. Several connections may record the same phrase.
- A refused line only counts as a `record`, a `rhythm` or a `bridge` if that's its whole first word.
  So `records` and `recordverse` are misspelled commands.
- The server listens only on the loopback address, and has one notebook. Any other user of that
  machine can read or erase my phrases, and an `erase` can't be undone.
- A blank line gets no reply. A line is only run once its newline has come, and if the connection
  ends first, I'm told so.
- A connection is closed after four silent hours, after a line that's too long or is left half sent
  for five minutes, or if its first word isn't a command.

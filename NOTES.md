# Notes

## Open questions
None.

## Rules that always hold
1. Every step in a phrase begins from the stance that the one before it leaves. I'm never asked to
   lift a foot that I'm standing on, and a step that I can dance isn't refused for my stance.
2. A suggested bridge fills its gap exactly, and sounds just the rhythm that I gave.
3. A suggested bridge uses only my own steps that I haven't left out, starts as the last phrase
   leaves me, and lands me ready for the next. If those steps make such a bridge at any lengths that
   they allow, I'm offered one.
4. Triplets and other fractions are never rounded.
5. Mirroring a phrase swaps my feet and nothing else, and doing it twice gives back the original.
6. What the notebook has accepted is never lost, and a line that it refuses changes nothing in it.
7. No sound in a phrase or an offer has a length that its step didn't allow when it was entered or
   offered.
8. A notebook from before there were ranges opens whole, and its steps give the same offers.
9. When I cut or replace moves, those that I don't name keep their order, feet and lengths, even if
   their steps have since been redefined or forgotten.
10. A cut or a replacement changes no other phrase, even one that was copied from this one.
11. After a refused `record`, no move or edit lands on the phrase that I was recording, until I
    record it again. After a refused `rhythm` or `bridge`, I can't keep an earlier offer. Any other
    refused line leaves my mode and offers alone, and none touches another connection's.
12. When the notebook fills memory, each line still gets its reply, and erasing phrases makes room.
13. Entering an unmarked move from `took out` or `took back` gives the same timing as before, or is
    refused.

## Other rules
- A step has at least one sound. A silent shift of weight is written as part of the step that
  follows it, as in `free,both -> free`. So a bridge can't be all silence, or end by settling
  silently onto both feet.
- A range includes its ends, and covers each of a step's sounds but not an opening silence. A
  silence after a sound is part of that sound's own length. A definition with an own length outside
  its range gets `ERR range`, and so does one whose range is backward.
- With no range, each sound keeps its own length, so a flap of `brush:1/3 step:2/3` can't be entered
  as `flap:2/3,1/3` or `flap:1/3`.
- A move with the wrong number of lengths, or one that its step doesn't allow, gets `ERR range`. A
  whole line is checked for that before any of its stances, and before its phrase is looked for.
- A move is written with no lengths if they were its step's own when it was entered, else with one
  if they're all equal, else with each. `add`, `mirror` and `keep` carry its lengths.
- A phrase keeps each step as it was when she entered it, even if the step is redefined with a
  narrower range. No listing marks it as differing from the step that has that name now.
- `(old)` compares the step's own timing now with its own timing then. So `R shuffle:1/3` is marked
  even if 1/3 is now the step's own length, and isn't once the step is defined as it was again.
- Standing on both feet, neither foot is free, and neither has all her weight.
- A line with several moves is kept whole or not at all, and so is an `add`.
- `add` copies a phrase's moves, so later changes to that phrase don't follow, and `undo` takes them
  back one at a time. It's refused unless she's in the stance that the phrase was recorded from. If
  the meter or the count differs, she's only told.
- A `cut` or a `replace` that leaves a later move on the wrong foot gets `ERR stance`, names that
  move's position, and changes nothing. So a change of feet that spans several moves has to be made
  in one `replace FIRST to LAST`.
- After a `cut` or a `replace`, a phrase begins from the same stance, even if its first move has
  gone. It may end on another stance or count than it did.
- A move's position is where it begins, which for a step with an opening silence is before its first
  sound. Bar 0 gets `ERR syntax`, and a count that can't be kept exactly, such as `1+1/37`, gets
  `ERR inexact` as it does in `record`.
- A `cut` or a `replace` with several faults is refused for the first of these: a word that can't be
  read, the mode, its new steps and their lengths, the phrase, a count outside the bar or a LAST
  before FIRST, a position with no move, and then each move's stance and room, in order.
- A phrase has one meter, and needn't end on a bar line. The bar that it begins in is bar 1.
- A phrase's moves are listed in columns. A move whose lengths or sounds take more than 80
  characters runs on past its column, and doesn't widen the others.
- A new phrase never replaces one of the same name. A new definition of a step does, range and all.
- A bridge's gap is the length of the rhythm that she gives. If that brings the next phrase in on
  another count than it was recorded from, she's told, and isn't refused. That note comes with the
  first page of offers, and `keep` doesn't check the count again.
- A bridge may wait between steps, and may retime a step within its range. A step's last sound fills
  its room if the step allows that length. In a longer room it has its own length and a rest
  follows, and in a shorter one the step doesn't fit. So the same steps on the same feet are offered
  once.
- `without` leaves steps out of that one search, and out of its reason for finding no bridge. If it
  names a step that she doesn't have, she gets `ERR missing`.
- Offers with equally few steps go by the first step's name, then its foot with L before R, then the
  second step in the same way, and so on. Rests aren't counted.
- An offer can't be kept if one of its steps has been changed or forgotten since the search, even if
  only in its range, or if it no longer connects its two phrases.
- Each connection has its own mode. `record` and `bridge` switch it without a `done`, and the
  commands that belong to neither mode work in both. Several connections may record the same phrase.
- A line begins with `record`, `rhythm` or `bridge` if that's its whole first word, in any capitals.
  So `records` and `recordverse` are misspelled commands, and end nothing.
- A recording goes by the phrase's name. If that phrase is erased and the name is given to a new
  one, her next move, `undo`, `cut` or `replace` changes the new one.
- There's one notebook and no sign-in, and the server listens only on the loopback address. Any
  other user of that machine can read or erase her phrases, and an `erase` can't be undone.
- A blank line gets no reply. A connection is closed after four silent hours, after a line that's
  too long or is left half sent for five minutes, or if its first word isn't a command.
- A line is only run once its newline has come. If the connection ends first, she's told so.
- `ERR storage` is the one error after which a line may have been saved all the same.

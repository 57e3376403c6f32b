# Notes

## Open questions
- **What sets a bridge's gap?** Here it's the length of the rhythm that she gives. If that brings
  the next phrase in on another count than it was recorded from, she's told, and isn't refused.
  That note comes with the first page of offers, and `keep` doesn't check the count again.
- **May a bridge wait between steps?** Here it may, since a wait makes no sound. It never plays a
  step faster or slower than she defined it, so a triplet shuffle is a step of its own.
- **Can a step be silent?** Here it has at least one sound. A silent shift of weight is written as
  part of the step that follows it, as in `free,both -> free`. So a bridge can't be all
  silence, or end by settling silently onto both feet.
- **Should redefining a step change the phrases that use it?** Here it doesn't, since that could
  leave them impossible to dance. A phrase keeps each step as it was when she entered it, and
  nothing marks it as differing from the step that has that name now.
- **Who else can connect?** The spec has one dancer, so there's one notebook and no sign-in, and the
  server listens only on the loopback address. Any other user of that machine can read or erase her
  phrases, and an `erase` can't be undone.
- **Should a refused `record` stop the recording that she's in?** Here it doesn't, since a refused
  line changes nothing. So if she pastes a sketch whose name is taken, its moves go on the end of the
  phrase that she was recording, which each reply names.
- **Should erasing a phrase stop its recordings?** Here a recording goes by the phrase's name. If
  that name is given to a new phrase, her next move or `undo` changes the new one.

## Rules that always hold
1. Every step in a phrase begins from the stance that the one before it leaves. I'm never asked to
   lift a foot that I'm standing on, and a step that I can dance isn't refused for my stance.
2. A suggested bridge fills its gap exactly, and sounds just the rhythm that I gave.
3. A suggested bridge uses only my own steps, starts as the last phrase leaves me, and lands me
   ready for the next. If there is such a bridge, I'm offered one.
4. Triplets and other fractions are never rounded.
5. Mirroring a phrase swaps my feet and nothing else, and doing it twice gives back the original.
6. What the notebook has accepted is never lost, and a line that it refuses changes nothing.

## Other rules
- Standing on both feet, neither foot is free, and neither has all her weight.
- A line with several moves is kept whole or not at all, and so is an `add`.
- `add` copies a phrase's moves, so later changes to that phrase don't follow, and `undo` takes them
  back one at a time. It's refused unless she's in the stance that the phrase was recorded from. If
  the meter or the count differs, she's only told.
- A phrase has one meter, and needn't end on a bar line. The bar that it begins in is bar 1.
- A phrase's moves are listed in columns. A move whose sounds take more than 80 characters runs on
  past its column, and doesn't widen the others.
- A new phrase never replaces one of the same name. A new definition of a step does.
- Offers with equally few steps go by the first step's name, then its foot with L before R, then the
  second step in the same way, and so on. Rests aren't counted.
- An offer can't be kept if one of its steps has been changed or forgotten since the search, or if
  it no longer connects its two phrases.
- Each connection has its own mode. `record` and `bridge` switch it without a `done`, and the
  commands that belong to neither mode work in both. Several connections may record the same phrase.
- A blank line gets no reply. A connection is closed after four silent hours, after a line that's
  too long or is left half sent for five minutes, or if its first word isn't a command.
- A line is only run once its newline has come. If the connection ends first, she's told so.
- `ERR storage` is the one error after which a line may have been saved all the same.

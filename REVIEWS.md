# Reviews

## 2027-01-09, after `cut` and `replace` (dbf6898)
**No bug was found.** All of this was tried on the built server:
- About 155,000 random checks against a separate model in exact fractions, with kills and restarts.
  They covered recording, `cut`, `replace`, `add`, `undo`, `mirror`, every page of offers and `keep`,
  with ranges, opening silences, odd meters, and steps named `with`, `to`, `rest` or `without`.
- Odd positions, numbers and bytes, both sides of the limits on a line and a phrase, searches among
  1,000 steps (under 0.1 s), and cutting in a notebook from before ranges.
- Six connections changing one phrase during a kill or a shutdown, a long paste, the server's own
  replies sent back to it, and a line left half sent for five minutes.
- Full memory and then a restart, failing writes, a second server on the same data through a link,
  and data that was cut short, removed or replaced while in use.

### For the owner to decide
None of these is counted as a bug: README.md or NOTES.md names the first three, and the last is the
store's own way. Each was seen, and could cost her work. The worst comes first.

1. **After a mistyped `record`, a cut lands on the phrase that she was recording before.** While
   recording `verse`, paste `record chorsu` and `cut 1:1 to 1:1let`. The first gets `ERR missing`,
   and the second takes those moves out of `verse`. `undo` doesn't bring them back. Before there was
   `cut`, such a slip could only touch a phrase's end. Should a refused `record` end the recording?
2. **The `took out` line isn't always enough to put a move back.** Record `R shuffle` with sounds of
   1/2 each, redefine `shuffle` with 1/3 each, and cut that move. The reply is `took out R shuffle`,
   with no lengths. Entering that again is accepted at 1/3 each, so the later moves come 1/3 beat
   earlier than they did, with no warning. Should a move whose step has changed be marked, or be
   written with its lengths?
3. **A data file that's cut short after a crash opens with work missing.** With 30 phrases saved, a
   kill, and `state.1` cut to 30% of what was written, the server started with 5. Only its log
   mentions damage, and she's told nothing. After a clean stop, it refuses the same damage. Is a
   backup enough?
4. **Putting a backup in place while the server runs can lose a line that got `OK`.** With the data
   folder moved aside and a copy put in its place, the next line got `OK`, and only the later ones
   got `ERR storage`. That line was missing after a restart. Should README.md say to stop the server
   first?

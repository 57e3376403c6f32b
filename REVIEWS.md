# Reviews

## 2027-01-09, after `cut` and `replace` (dbf6898)
**No bug was found.** All of this was tried on the built server:
- About 155,000 random checks against a separate model in exact fractions, with kills and restarts.
  They covered recording, `cut`, `replace`, `add`, `undo`, `mirror`, every page of offers and `keep`,
  with ranges, opening silences, odd meters, and steps named `with`, `to`, `rest` or `without`.
- Odd positions, numbers and bytes, both sides of the limits on a line and a phrase, searches among
  1,000 steps (under 0.1 s), and cutting in a notebook from before ranges.
- Six connections changing one phrase during a kill or a shutdown, a long paste, the server's own
  replies sent back to it, and a line left half sent for five minutes.
- Full memory and then a restart, failing writes, a second server on the same data through a link,
  and data that was cut short, removed or replaced while in use.

### For the owner to decide
None of these is counted as a bug: README.md or NOTES.md names the first three, and the last is the
store's own way. Each was seen, and could cost her work. The worst comes first.

1. **After a mistyped `record`, a cut lands on the phrase that she was recording before.** While
   recording `verse`, paste `record chorsu` and `cut 1:1 to 1:1let`. The first gets `ERR missing`,
   and the second takes those moves out of `verse`. `undo` doesn't bring them back. Before there was
   `cut`, such a slip could only touch a phrase's end. Should a refused `record` end the recording?
2. **The `took out` line isn't always enough to put a move back.** Record `R shuffle` with sounds of
   1/2 each, redefine `shuffle` with 1/3 each, and cut that move. The reply is `took out R shuffle`,
   with no lengths. Entering that again is accepted at 1/3 each, so the later moves come 1/3 beat
   earlier than they did, with no warning. Should a move whose step has changed be marked, or be
   written with its lengths?
3. **A data file that's cut short after a crash opens with work missing.** With 30 phrases saved, a
   kill, and `state.1` cut to 30% of what was written, the server started with 5. Only its log
   mentions damage, and she's told nothing. After a clean stop, it refuses the same damage. Is a
   backup enough?
4. **Putting a backup in place while the server runs can lose a line that got `OK`.** With the data
   folder moved aside and a copy put in its place, the next line got `OK`, and only the later ones
   got `ERR storage`. That line was missing after a restart. Should README.md say to stop the server
   first?

## 2027-01-09, a second look at the same code (a451b5a)
**One small bug was found.** No saved work was lost by it. All of this was tried on the built server:
- 18,000 searches against a separate model, for the reason that there's no bridge, the gap that's
  suggested, and the notes on meter and count. Kept offers were compared with the same moves typed
  in, and the lines of `steps` were entered again. README.md's sessions match to the letter.
- 16 random notebooks from the program before ranges, half of them left by a kill. Each opened whole
  with the same offers, after six kills during startup and again after the older program refused it.
- 14,500 edits of one long phrase (memory and disk stay level), 500 connections, 300 slow searches
  in one paste, lines after `quit`, a client that never reads, odd line endings, and four signals.
- A data folder that holds other files or another notebook, each of its files missing or empty, 400
  flipped bits (none gave a wrong notebook), writes that fail and then work, and copies of it in use.
- Full memory, at limits from 64 MB to 1 GB, with phrases of 20 to 4,900 moves.

### Bug: when memory is full, a line on a long phrase can reset the connection with no reply
- **Input.** Start with `STET_MEMORY=100M` and an empty notebook. Enter
  `define shuffle any -> same a:1/4`, `record a L`, and ten lines that each have `R shuffle` 490
  times. Then enter `mirror a as m1`, `mirror a as m2`, and so on.
- **The right answer.** The first line that doesn't fit gets `ERR storage`, since README.md says
  "When memory is full, a line that adds to it gets `ERR storage`". NOTES.md doesn't list this among
  the reasons that a connection is closed.
- **What it did.** `mirror a as m44` got no reply, and the connection was reset, in all three runs.
  The log says `task stopped: Memory`. After connecting again and `record a`, each of `rest 1`,
  `undo` and `cut 1:1` reset it too. Erasing some phrases made room.
- **In a paste, lines that were saved lose their replies as well.** With the notebook that full, send
  `record tiny L`, `rest 1`, `record a` and `rest 1` together. No reply came at all, but `tiny` was
  saved with its rest.
- **How far it reaches.** It takes a small memory limit and a very long phrase. It was seen at 64 to
  256 MB with 4,900 moves, and at 100 to 200 MB with 2,450 shuffles of two sounds. It wasn't seen at
  384 MB or more, or with phrases of 1,000 moves or fewer.

### For the owner to decide
None of these is counted as a bug, but each was seen. The four above still stand.

1. **A `cut` that's sent twice, or from a listing that's out of date, takes out another move.** Record
   `rest 1  R shuffle  rest 2  R step` with a shuffle of one beat, so that `show` has the shuffle at
   `1:2`. After `cut 1:1` in another window, `cut 1:2` takes out `rest 2`. The reply says so, but
   `undo` can't bring it back. Should there be a way to reverse the last cut?
2. **After a refused `rhythm`, `keep` saves an offer for the rhythm before it.** Paste
   `rhythm 1/2 1/2 1/2`, `rhythm 1/3 1/3 1/3 without shufle` and `keep 1 as link`. The second gets
   `ERR missing`, and `link` is saved with the first rhythm and a shuffle in it. NOTES.md says that
   she keeps her earlier offers. Should a refused `rhythm` drop them?
3. **A copy of the data folder that's made while lines are being saved may not open.** Of 600 copies
   made by `cp -a` during constant editing, one was refused as damaged, and the rest had every
   phrase. README.md says only to back up the folder. Should it say to stop the server first?

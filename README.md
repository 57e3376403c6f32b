# Tap Phrase Notebook

A TCP dialogue for sketching tap routines. You define your steps, and record phrases with them. The
server counts each sound against the bar, catches a step that needs the foot you're standing on, and
finds bridges from one phrase to the next. Each line is saved as you enter it.

    stet build
    tmp/main --port 7000 --data data

Connect from the same machine with any line client, such as `nc 127.0.0.1 7000`. There's no sign-in.

## A session
You type what follows each `>`.

    > define shuffle free -> same brush:1/3 spank:1/3
    OK defined shuffle
    > define step free,both -> standing step:1/3
    OK defined step
    > define hop standing -> same hop:1/3
    OK defined hop
    > record verse L
    OK verse: on L at count 1, 4 beats left in bar 1
    > R shuffle  L hop  R step
      1:1     R shuffle  brush@1 spank@1trip  on L
      1:1let  L hop      hop@1let             on L
      1:2     R step     step@2               on R
    OK verse: on R at count 2trip, 2 2/3 beats left in bar 1
    > R shuffle
    ERR stance: R shuffle needs your right foot free, but you'd be standing on R
    > rest 2/3  L shuffle  L step
      1:2trip  rest 2/3                        on R
      1:3      L shuffle  brush@3 spank@3trip  on R
      1:3let   L step     step@3let            on L
    OK verse: on L at count 4, 1 beat left in bar 1
    > mirror verse as answer
      1:1      L shuffle  brush@1 spank@1trip  on R
      1:1let   R hop      hop@1let             on R
      1:2      L step     step@2               on L
      1:2trip  rest 2/3                        on L
      1:3      R shuffle  brush@3 spank@3trip  on L
      1:3let   R step     step@3let            on R
    OK answer: 3 beats in 4, from 1:1 on R to 1:4 on R
    > bridge verse to answer
      verse leaves you on L at count 4
      answer begins on R at count 1
      a gap of 1 beat, or whole bars more, brings it in on its count
    OK give a rhythm
    > rhythm 1/3 1/3 1/3
      1. R shuffle  R step
      2. R step  L shuffle
      3. L hop  L hop  R step
      4. L hop  R step  R hop
      5. R step  R hop  R hop
    OK offers 1 to 5 of 6, filling 1 beat
    > keep 1 as link
      1:4     R shuffle  brush@4 spank@4trip  on L
      1:4let  R step     step@4let            on R
    OK link: 1 beat in 4, from 1:4 on L to 2:1 on R
    > record routine L
    OK routine: on L at count 1, 4 beats left in bar 1
    > add verse
    OK routine: on L at count 4, 1 beat left in bar 1
    > add link
    OK routine: on R at count 1, bar 1 is full
    > add answer
    OK routine: on R at count 4, 1 beat left in bar 2
    > done
    OK routine: 7 beats in 4, from 1:1 on L to 2:4 on R

## One step in several timings
Give a step a range, and each of its sounds may last any length in it. Bridges use that too.

    > define shuffle free -> same brush:1/2 spank:1/2 range 1/4 to 2/3
    OK redefined shuffle
    > define step free,both -> standing step:1/2 range 1/3 to 1
    OK redefined step
    > record swing L
    OK swing: on L at count 1, 4 beats left in bar 1
    > R shuffle:2/3,1/3  R step:1  L shuffle:1/4  L step
      1:1   R shuffle:2/3,1/3  brush@1 spank@1let  on L
      1:2   R step:1           step@2              on R
      1:3   L shuffle:1/4      brush@3 spank@3e    on R
      1:3&  L step             step@3&             on L
    OK swing: on L at count 4, 1 beat left in bar 1
    > R step:1/4
    ERR range: step has 1 sound, and allows lengths from 1/3 to 1
    > bridge swing to answer
      swing leaves you on L at count 4
      answer begins on R at count 1
      a gap of 1 beat, or whole bars more, brings it in on its count
    OK give a rhythm
    > rhythm 1/3 1/3 1/3 without hop
      1. R shuffle:1/3  R step:1/3
      2. R step:1/3  L shuffle:1/3
      3. R step:1/3  L step:1/3  R step:1/3
    OK offers 1 to 3 of 3, filling 1 beat

A notebook from before there were ranges opens as it was. The older program may not open it again
after that, so [make a backup](#backups) first if you might go back.

## Changing the middle of a phrase
While you're recording, name a move by the position that `show` lists, or several as
`FIRST to LAST`. The later moves slide to follow straight on. They keep their feet, so they have to
fit your stance.

    > record swing
    OK swing: on L at count 4, 1 beat left in bar 1
    > replace 1:1 with L hop  rest 1/6
      took out R shuffle:2/3,1/3
      1:1      L hop          hop@1              on L
      1:1trip  rest 1/6                          on L
      1:1&     R step:1       step@1&            on R
      1:2&     L shuffle:1/4  brush@2& spank@2a  on R
      1:3      L step         step@3             on L
    OK swing: on L at count 3&, 1 1/2 beats left in bar 1
    > cut 1:1&
    ERR stance: L shuffle at 1:2& needs your left foot free, but you'd be standing on L
    > cut 1:1trip
      took out rest 1/6
      1:1trip  R step:1       step@1trip                on R
      1:2trip  L shuffle:1/4  brush@2trip spank@2+7/12  on R
      1:2+5/6  L step         step@2+5/6                on L
    OK swing: on L at count 3trip, 1 2/3 beats left in bar 1
    > cut 1:1trip to 1:2+5/6
      took out R step:1 L shuffle:1/4 L step
    OK swing: on L at count 1trip, 3 2/3 beats left in bar 1

`undo` still takes back the phrase's last move, and doesn't reverse a cut or a replacement.

A step's timing is its number of sounds, their own lengths and its opening silence. If you've
changed that since you entered a move, `took out` and `took back` give the move's lengths and then
`(old)`, as in `took out R shuffle:1/2 (old) L hop`. A move with no mark has the same timing if you
enter it again, or else it's refused. A change of range, footwork or sound names marks nothing, and
nor does forgetting the step.

## When a line is refused
A refused line changes nothing in the notebook, unless its `ERR storage` tells you to look first. So
that the rest of a paste can't land in the wrong place, three commands end something when they get
any `ERR`:

- **`record`** ends the recording that you're in. If you're bridging, that carries on.
- **`rhythm`** drops your offers, and leaves you bridging the same phrases.
- **`bridge`** ends the bridging. Neither it nor `rhythm` ends a recording.

A misspelled command such as `recrod` can't be told from other slips, so it ends nothing. The lines
that you paste after it still go to the phrase that you were recording.

## The dialogue
`help` prints [the list of commands](src/help.txt). A reply is any number of lines indented by two
spaces, and then `OK …`, or else it's one line of `ERR code: reason`. Capitals make no difference.

- **A step** is defined once for both sides, by what the dancing foot bears before and after: `free`
  (no weight), `standing` (all of it) or `both` (you're on both feet). Each sound has the time until
  the next one, in beats.
- **A range** has to include the step's own lengths, which are those that `steps` lists. An opening
  silence never changes. A step with no range allows only its own lengths.
- **A move** may give a length for each sound, as in `R shuffle:2/3,1/3`, or one for them all, as in
  `R shuffle:1/3`. With none, it has the step's own.
- **A position** such as `2:3&` is a bar and a count. Sixteenths go `1 1e 1& 1a`, triplets go
  `1 1trip 1let`, and anything else is a fraction, as in `1+2/5`.
- **A length** is a whole number or a fraction. A beat can be split into any number of parts up to
  36, and many more, such as 48, 64 and 128. One that can't be kept exactly, such as 1/37, is
  refused.
- **A rhythm** is the length of each note, with `rest:BEATS` for a silence. You get up to 50 offers,
  five at a time, with the fewest steps first. End it with `without` and some steps to leave them
  out of that search.
- **In an offer,** a step's last sound lasts until the next step begins or the gap ends, if the step
  allows that. If that's too long, it has its own length and a rest follows.

There's room for 1,000 steps and 10,000 phrases. A step or a rhythm has up to 64 sounds, a phrase up
to 5,000 sounds and rests, and each lasts up to 5,000 beats. A line has up to 8,192 bytes.
The notebook is held in memory, where the largest phrase takes about 2 MB. When memory is full, a
line that doesn't fit gets `ERR storage`, and the connection stays open. Even a long listing, a
search or a `cut` may not fit. Erase some phrases to make room.

## Backups
**Stop the server first,** both to make a backup and to put one back. A copy that's made while it
runs may not open. If you swap the folder while it runs, a line can get `OK` and still be lost.

To make a backup:
1. Stop the server with Ctrl-C or `kill`, and wait until it has exited.
2. Copy the whole data folder to a name that isn't in use: `cp -a data backup-2027-01-09`.
3. Start the server again.

To put one back:
1. Stop the server with Ctrl-C or `kill`, and wait until it has exited.
2. Move the data folder aside, to a name that isn't in use: `mv data data-before-restore`. It has
   whatever you've entered since the backup.
3. Copy the backup into its place: `cp -a backup-2027-01-09 data`.
4. Start the server again, and check the notebook with `phrases`.

## What's proved
These rules share one gap. It's only tested that your line is read correctly, that the phrases and
steps which you name are the ones used, that the result is what's saved, and that the reply says so.

- **Stance.** In every phrase, each step begins from the stance that the last one leaves, as soon as
  that one ends. A step is refused for your stance exactly when its foot doesn't bear what it needs,
  so one that needs a free foot is never accepted on a foot that has weight on it. Any other move is
  accepted if the phrase has room.
- **Lengths.** In every phrase and offer, each sound has a length that the move's own copy of its
  step allows, and an opening silence is unchanged. A move gets just the lengths that you give.
  They're refused if you give the wrong number of them, or one that isn't allowed. Any others are
  accepted, unless the move would last over 5,000 beats.
- **Adding and undoing.** Adding a phrase adds just its own moves, on the same feet and at the same
  lengths, and leaves you where it does. You have to be in its first stance. If you are, and there's
  room, it's accepted. Undoing takes back the last move and nothing else.
- **Cutting and replacing** take out just the moves from the one that begins at your first position
  to the one at your last, and put any new ones in their place. The others keep their order, feet,
  lengths and copies of their steps. The phrase keeps its meter, first count and first stance, and
  no other phrase or step changes. The check that your positions are in order and inside the bar is
  only tested. Once they pass it, the change is accepted if a move begins at each, and the result
  can be danced within the limits.
- **Time.** A fraction is kept exactly or refused, and never refused for splitting the beat into 36
  parts or fewer, or into 48, 64 or 128. The sounds of a step or a rhythm fall at the times that its
  notes give. A phrase lasts the sum of its moves, and each sound gets the count that it's heard on,
  after any silence in its step.
- **Every offer is a bridge.** It begins on the count and the stance that the first phrase ends on,
  and lands in the stance that the next one begins from. It lasts exactly as long as the rhythm, has
  just the rhythm's sounds at just their times, and uses only saved steps that you haven't left out.
  A rest follows a step only if its last sound isn't allowed to last until the next step or the
  gap's end. That sound then has its own length. A bridge may bring the next phrase in on another
  count than it was recorded from, and the note that tells you so is only tested.
- **No bridge is missed.** If the steps that you haven't left out make such a bridge, at any lengths
  that they allow, you're offered those steps on those feet. The one exception is when you already
  have 50 offers, and none has more steps than that bridge. The fewest steps come first. The search
  always ends with an answer, given enough memory and stack. It's refused just if one of its
  phrases, or a step that you leave out, is missing.
- **Keeping.** You can choose an offer exactly when its first count and its stances still fit the
  two phrases, and each of its steps is still defined just as it was for the search.
- **Mirroring** puts every step on the other foot and keeps the timing. Doing it twice gives back
  the original.
- **A refused line.** After a refused `record` you aren't recording, and after a refused `rhythm` or
  `bridge` you have no offer to choose. A refused `bridge` ends the bridging, and a refused `rhythm`
  leaves you bridging the same phrases. In every other case your mode and offers stay as they were.
  Finding the line's first word is only tested. The store is told to discard a refused line's edits.
  But a line that gets `ERR storage` may have been saved all the same, so look before you enter it
  again.
- **Saving.** A command makes at most one change, and one that edits the notebook only gets `OK`
  once the store has kept it. Saving a new phrase never replaces another. Defining or forgetting a
  step, saving a new phrase or erasing one leaves all the others alone.

The proofs take the store's word that it saves, reads and discards rows as it says. They also share
a few one-line definitions with the code: what a foot bears in each stance, a phrase's last stance,
and a move's start, length and number of sounds. Those are only tested.

## What's checked as it runs
A step or a phrase that's read back from disk is checked against its rules again. Where the compiler
can't rule out an overflow or a bad index, it checks for one, and never carries on with a wrong value.

## What's only tested
- Reading lines, writing replies (including a move's bar and a count's spoken name), switching
  modes, and that each command passes the right phrases and steps to the proved code and saves its
  answer. Random sessions on two connections are compared, after every line, with a plain notebook
  that shares no code with the server. That takes its offers from the server.
- That a definition is refused for its range just when it should be, that a line's lengths are
  checked before its stances, and how a move's lengths are written.
- That a notebook from before ranges opens whole and gives the same offers. test/run.py opens one
  that the older program wrote.
- That `(old)` marks just the moves whose steps have other timing, and that any other move has the
  same timing when you enter it again, or is refused.
- That entering moves, `add` and `undo` change only the phrase that you're recording.
- That a position is refused just when it's badly written, outside the bar, before FIRST or at no
  move, and that a replacement is refused if the finished phrase is over a limit.
- That no offer comes twice, and the order of those with equally few steps. The search is compared
  with a slow one that tries everything, at every allowed length, on steps of up to 64 sounds.
- That a valid command is accepted, beyond the cases above, such as a new step or a new phrase.
- Showing the offers and paging through them, and the reason that you're given when there are none.
- That an accepted line survives a crash, a power loss or a failing write, and that several
  connections can work at once. There's just one copy, so back up the data folder: if a file in it
  is cut short after a crash, the server starts without the lines that were cut.
- That the steps for making a backup and putting it back work.
- The largest sizes, which test/run.py tries on the built server.
- That each line gets its reply when memory is full, and that erasing makes room. test/run.py fills
  memory at limits from 64 MB to 160 MB.

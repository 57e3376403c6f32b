# Tap Phrase Notebook

This is a notebook for a tap dancer who sketches routines. You define your steps, and record phrases
with them. The notebook counts each sound against the bar, catches a step that needs the foot you're
standing on, and finds short bridges from one phrase to the next. It saves each line as you enter
it.

## Running it
Build the server, and start it with a port and a folder to keep the notebook in:

    stet build
    tmp/main --port 7000 --data data

Then connect from the same machine with any line client, such as `nc 127.0.0.1 7000`. There's no
sign-in. `help` prints [the list of commands](src/help.txt), and capitals make no difference. A
reply is any number of lines indented by two spaces and then `OK …`, or else it's one line of
`ERR code: reason`.

The examples below are one session, which begins with an empty notebook. You type what follows each
`>`.

## Sketching a routine
### Define your steps
You define a step once, for both sides, by what the dancing foot bears before it and after it. That
foot is `free` if it has none of your weight, `standing` if it has all of it, and `both` if you're
on both feet. Before the arrow you list what the step can begin from, or write `any`. After the
arrow you say what it leaves, or write `same` if your weight doesn't move.

Then you name each sound, and give its length, which is the time in beats until the next one. So a
shuffle needs a free foot, leaves it free, and makes two sounds of a third of a beat each:

    > define shuffle free -> same brush:1/3 spank:1/3
    OK defined shuffle
    > define step free,both -> standing step:1/3
    OK defined step
    > define hop standing -> same hop:1/3
    OK defined hop

### Record a phrase
Your *stance* is where your weight is, which is `L`, `R` or `both`. You begin a phrase by giving its
name and your first stance. It's in 4 from count 1, unless you add something like `in 3 from 2`.
Then you enter its *moves*. Each is a foot and a step, or a `rest` of some beats.

The reply lists each move's *position*, the count of each sound, and the stance that it leaves. A
position such as `2:3&` is a bar and a count. Triplets are counted `1 1trip 1let`, sixteenths are
counted `1 1e 1& 1a`, and anything else is a fraction, as in `1+2/5`.

    > record verse L
    OK verse: on L at count 1, 4 beats left in bar 1
    > R shuffle  L hop  R step
      1:1     R shuffle  brush@1 spank@1trip  on L
      1:1let  L hop      hop@1let             on L
      1:2     R step     step@2               on R
    OK verse: on R at count 2trip, 2 2/3 beats left in bar 1
    > R shuffle
    ERR stance: R shuffle needs your right foot free, but you'd be standing on R
    > rest 2/3  L shuffle  L step
      1:2trip  rest 2/3                        on R
      1:3      L shuffle  brush@3 spank@3trip  on R
      1:3let   L step     step@3let            on L
    OK verse: on L at count 4, 1 beat left in bar 1

A mirror is a copy of a phrase on the other foot:

    > mirror verse as answer
      1:1      L shuffle  brush@1 spank@1trip  on R
      1:1let   R hop      hop@1let             on R
      1:2      L step     step@2               on L
      1:2trip  rest 2/3                        on L
      1:3      R shuffle  brush@3 spank@3trip  on L
      1:3let   R step     step@3let            on R
    OK answer: 3 beats in 4, from 1:1 on R to 1:4 on R

### Bridge two phrases
The verse ends on L, and the answer begins on R. To get from one to the other, you give a *rhythm*,
which is the length of each note, with `rest:BEATS` for a silence. The notebook offers the
combinations of your steps that sound that rhythm and land in the right stance. You get up to 50
offers, with the fewest steps first, and `more` shows the next five.

    > bridge verse to answer
      verse leaves you on L at count 4
      answer begins on R at count 1
      a gap of 1 beat, or whole bars more, brings it in on its count
    OK give a rhythm
    > rhythm 1/3 1/3 1/3
      1. R shuffle  R step
      2. R step  L shuffle
      3. L hop  L hop  R step
      4. L hop  R step  R hop
      5. R step  R hop  R hop
    OK offers 1 to 5 of 6, filling 1 beat
    > keep 1 as link
      1:4     R shuffle  brush@4 spank@4trip  on L
      1:4let  R step     step@4let            on R
    OK link: 1 beat in 4, from 1:4 on L to 2:1 on R

Now you can join the three phrases:

    > record routine L
    OK routine: on L at count 1, 4 beats left in bar 1
    > add verse
    OK routine: on L at count 4, 1 beat left in bar 1
    > add link
    OK routine: on R at count 1, bar 1 is full
    > add answer
    OK routine: on R at count 4, 1 beat left in bar 2
    > done
    OK routine: 7 beats in 4, from 1:1 on L to 2:4 on R

## One step in several timings
The lengths in a step's definition are its *own* lengths, and with no range it allows only those. If
you give it a range, which has to include them, each of its sounds may last any length in that
range. A step may open with a silence, written `rest:BEATS`, and that never changes.

A move may give a length for each sound, as in `R shuffle:2/3,1/3`, or one for them all, as in
`R shuffle:1/3`. If it gives none, it has the step's own.

    > define shuffle free -> same brush:1/2 spank:1/2 range 1/4 to 2/3
    OK redefined shuffle
    > define step free,both -> standing step:1/2 range 1/3 to 1
    OK redefined step
    > record swing L
    OK swing: on L at count 1, 4 beats left in bar 1
    > R shuffle:2/3,1/3  R step:1  L shuffle:1/4  L step
      1:1   R shuffle:2/3,1/3  brush@1 spank@1let  on L
      1:2   R step:1           step@2              on R
      1:3   L shuffle:1/4      brush@3 spank@3e    on R
      1:3&  L step             step@3&             on L
    OK swing: on L at count 4, 1 beat left in bar 1
    > R step:1/4
    ERR range: step has 1 sound, and allows lengths from 1/3 to 1

Bridges use ranges too. In an offer, a step's last sound lasts until the next step begins or the gap
ends, if the step allows that. If that's too long, it has its own length and a rest follows. To
leave some steps out of one search, end the rhythm with `without` and their names.

    > bridge swing to answer
      swing leaves you on L at count 4
      answer begins on R at count 1
      a gap of 1 beat, or whole bars more, brings it in on its count
    OK give a rhythm
    > rhythm 1/3 1/3 1/3 without hop
      1. R shuffle:1/3  R step:1/3
      2. R step:1/3  L shuffle:1/3
      3. R step:1/3  L step:1/3  R step:1/3
    OK offers 1 to 3 of 3, filling 1 beat

## Changing a phrase
While you're recording, `undo` takes back the phrase's last move. It doesn't reverse a cut or a
replacement. For `cut` and `replace`, you name a move by the position that `show` lists, or several
as `FIRST to LAST`. The later moves slide to follow straight on. They keep their feet, so they have
to fit your stance.

    > record swing
    OK swing: on L at count 4, 1 beat left in bar 1
    > replace 1:1 with L hop  rest 1/6
      took out R shuffle:2/3,1/3
      1:1      L hop          hop@1              on L
      1:1trip  rest 1/6                          on L
      1:1&     R step:1       step@1&            on R
      1:2&     L shuffle:1/4  brush@2& spank@2a  on R
      1:3      L step         step@3             on L
    OK swing: on L at count 3&, 1 1/2 beats left in bar 1
    > cut 1:1&
    ERR stance: L shuffle at 1:2& needs your left foot free, but you'd be standing on L
    > cut 1:1trip
      took out rest 1/6
      1:1trip  R step:1       step@1trip                on R
      1:2trip  L shuffle:1/4  brush@2trip spank@2+7/12  on R
      1:2+5/6  L step         step@2+5/6                on L
    OK swing: on L at count 3trip, 1 2/3 beats left in bar 1
    > cut 1:1trip to 1:2+5/6
      took out R step:1 L shuffle:1/4 L step
    OK swing: on L at count 1trip, 3 2/3 beats left in bar 1

A step's timing is its number of sounds, their own lengths and its opening silence. If you've
changed that since you entered a move, `took out` and `took back` give the move's lengths and then
`(old)`, as in `took out R shuffle:1/2 (old) L hop`. A move with no mark has the same timing if you
enter it again, or else it's refused. A change of range, footwork or sound names marks nothing, and
nor does forgetting the step.

## When a line is refused
A refused line changes nothing in the notebook, unless its `ERR storage` tells you to look first. So
that the rest of a paste can't land in the wrong place, three commands end something when they get
any `ERR`:

- **`record`** ends the recording that you're in. If you're bridging, that carries on.
- **`rhythm`** drops your offers, and leaves you bridging the same phrases.
- **`bridge`** ends the bridging. Neither it nor `rhythm` ends a recording.

A misspelled command such as `recrod` can't be told from other slips, so it ends nothing. The lines
that you paste after it still go to the phrase that you were recording.

## Limits
- There's room for 1,000 steps and 10,000 phrases. A step or a rhythm has up to 64 sounds, a phrase
  has up to 5,000 sounds and rests, and each lasts up to 5,000 beats.
- A name is up to 40 letters, digits and hyphens, and a line has up to 8,192 bytes.
- A length is a whole number or a fraction. A beat can be split into any number of parts up to 36,
  and many more, such as 48, 64 and 128. A length that can't be kept exactly, such as 1/37, is
  refused.
- The notebook is held in memory, where the largest phrase takes about 2 MB. When memory is full, a
  line that doesn't fit gets `ERR storage`, and the connection stays open. Even a long listing, a
  search or a `cut` may not fit. Erase some phrases to make room.
- A `cut` takes out whatever begins at its position now. If you send it twice, or work from a
  listing that's out of date, it may take out another move.
- There's just one copy of the notebook. If a data file is cut short after a crash, the notebook
  opens without the lines that were lost, and you aren't told. So make backups.
- A notebook from before there were ranges opens as it was. The older program may not open it again
  after that, so make a backup first if you might go back.

## Backups
**Stop the server first,** both to make a backup and to put one back. A copy that's made while it
runs may not open. If you swap the folder while it runs, a line can get `OK` and still be lost.

To make a backup:
1. Stop the server with Ctrl-C or `kill`, and wait until it has exited.
2. Copy the whole data folder to a name that isn't in use: `cp -a data backup-2027-01-09`.
3. Start the server again.

To put one back:
1. Stop the server with Ctrl-C or `kill`, and wait until it has exited.
2. Move the data folder aside, to a name that isn't in use: `mv data data-before-restore`. It has
   whatever you've entered since the backup.
3. Copy the backup into its place: `cp -a backup-2027-01-09 data`.
4. Start the server again, and check the notebook with `phrases`.

## What's proved
These rules are proved of the code that works on steps and phrases, for every input. The way from
your line to that code, and from there to the reply, is only tested.

- **Stance.** Each step begins from the stance that the last move leaves, as soon as that ends. A
  step is refused for your stance exactly when its foot doesn't bear what it needs. Any other move
  is accepted if the phrase has room.
- **Time.** A fraction is kept exactly or refused, and the divisions of the beat that are listed
  above are kept. A phrase lasts the sum of its moves, and each sound gets the count that it's heard
  on.
- **Lengths.** A move gets just the lengths that you give, and is refused for them exactly when its
  step doesn't allow them. Each move in a phrase or an offer keeps a copy of its step, and has only
  lengths which that copy allows.
- **Adding and undoing.** `add` adds just the other phrase's moves. It's accepted if you're in that
  phrase's first stance and there's room. `undo` takes back just the last move.
- **Cutting and replacing** change just the moves that you name, and no other phrase. Once your
  positions have passed their check and each names a move, the change is accepted if the result can
  be danced within the limits.
- **Mirroring** swaps your feet and keeps the timing, and doing it twice gives back the original.
- **Every offer is a bridge.** It begins where the first phrase ends, lands in the next one's first
  stance, sounds just your rhythm and fills it exactly. It uses only steps that you have and haven't
  left out.
- **No bridge is missed,** unless you already have 50 offers with no more steps than it has. The
  fewest steps come first, and the search always ends, given enough memory and stack.
- **Keeping.** You can choose an offer exactly when it still connects its two phrases and its steps
  are unchanged.
- **A refused line** ends just what's listed [above](#when-a-line-is-refused), and the store is told
  to discard its edits.
- **Saving.** A line makes at most one change, and an edit only gets `OK` once the store has kept
  it. A new phrase never replaces another. Defining or forgetting a step, saving a new phrase or
  erasing one leaves all the others alone.

The proofs take the store's word that it saves, reads and discards as it says.

## What's only tested
- Reading your line, including its first word and the check on its positions and ranges, is only
  tested. So are switching modes, passing the right phrases and steps to the proved code, saving its
  result in the right place and writing the reply. Random sessions are compared, after every line,
  with a plain notebook that shares no code with the server, and takes its offers from it.
- The proofs share a few one-line definitions with the code, such as what a foot bears in each
  stance, a phrase's last stance and a move's length. Those are only tested.
- The search is compared with a slow one that tries everything, which checks that no offer comes
  twice and that ties are in order. Other tests cover paging, the notes on a phrase's count, the
  reason that there's no bridge, and the `(old)` mark.
- Simulations check that an accepted line survives a crash, a power loss or a failing write, and
  that several connections can work at once.
- test/run.py tries the built server at its largest sizes, with memory full, and on a notebook from
  before ranges. It also follows this page's examples and its steps for backups.

As the server runs, it also checks each step and phrase that it reads from disk against their rules.
It checks for any overflow or bad index that the compiler couldn't rule out, and never carries on
with a wrong value.

To check all of this yourself, run `stet prove --thorough` and `stet test --thorough --scripts`.

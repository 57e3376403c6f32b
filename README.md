# Tap Phrase Notebook

A TCP dialogue for sketching tap routines. You define your steps, and record phrases with them. The
server counts each sound against the bar, catches a step that needs the foot you're standing on, and
finds bridges from one phrase to the next. Each line is saved as you enter it.

    stet build
    tmp/main --port 7000 --data data

Connect from the same machine with any line client, such as `nc 127.0.0.1 7000`. There's no sign-in.

## A session
You type what follows each `>`.

    > define shuffle free -> same brush:1/3 spank:1/3
    OK defined shuffle
    > define step free,both -> standing step:1/3
    OK defined step
    > define hop standing -> same hop:1/3
    OK defined hop
    > record verse L
    OK verse: on L at count 1, 4 beats left in bar 1
    > R shuffle  L hop  R step
      1:1     R shuffle  brush@1 spank@1trip  on L
      1:1let  L hop      hop@1let             on L
      1:2     R step     step@2               on R
    OK verse: on R at count 2trip, 2 2/3 beats left in bar 1
    > R shuffle
    ERR stance: R shuffle needs your right foot free, but you'd be standing on R
    > rest 2/3  L shuffle  L step
      1:2trip  rest 2/3                        on R
      1:3      L shuffle  brush@3 spank@3trip  on R
      1:3let   L step     step@3let            on L
    OK verse: on L at count 4, 1 beat left in bar 1
    > mirror verse as answer
      1:1      L shuffle  brush@1 spank@1trip  on R
      1:1let   R hop      hop@1let             on R
      1:2      L step     step@2               on L
      1:2trip  rest 2/3                        on L
      1:3      R shuffle  brush@3 spank@3trip  on L
      1:3let   R step     step@3let            on R
    OK answer: 3 beats in 4, from 1:1 on R to 1:4 on R
    > bridge verse to answer
      verse leaves you on L at count 4
      answer begins on R at count 1
      a gap of 1 beat, or whole bars more, brings it in on its count
    OK give a rhythm
    > rhythm 1/3 1/3 1/3
      1. R shuffle  R step
      2. R step  L shuffle
      3. L hop  L hop  R step
      4. L hop  R step  R hop
      5. R step  R hop  R hop
    OK offers 1 to 5 of 6, filling 1 beat
    > keep 1 as link
      1:4     R shuffle  brush@4 spank@4trip  on L
      1:4let  R step     step@4let            on R
    OK link: 1 beat in 4, from 1:4 on L to 2:1 on R
    > record routine L
    OK routine: on L at count 1, 4 beats left in bar 1
    > add verse
    OK routine: on L at count 4, 1 beat left in bar 1
    > add link
    OK routine: on R at count 1, bar 1 is full
    > add answer
    OK routine: on R at count 4, 1 beat left in bar 2
    > done
    OK routine: 7 beats in 4, from 1:1 on L to 2:4 on R

## The dialogue
`help` prints [the list of commands](src/help.txt). A reply is any number of lines indented by two
spaces, and then `OK …`, or else it's one line of `ERR code: reason`. Capitals make no difference.

- **A step** is defined once for both sides, by what the dancing foot bears before and after: `free`
  (no weight), `standing` (all of it) or `both` (you're on both feet). Each sound has the time until
  the next one, in beats.
- **A position** such as `2:3&` is a bar and a count. Sixteenths go `1 1e 1& 1a`, triplets go
  `1 1trip 1let`, and anything else is a fraction, as in `1+2/5`.
- **A length** is a whole number or a fraction. A beat can be split into any number of parts up to
  36, and many more, such as 48, 64 and 128. One that can't be kept exactly, such as 1/37, is refused.
- **A rhythm** is the length of each note, with `rest:BEATS` for a silence. You get up to 50 offers,
  five at a time, with the fewest steps first.

There's room for 1,000 steps and 10,000 phrases. A step or a rhythm has up to 64 sounds, a phrase up
to 5,000 sounds and rests, and each lasts up to 5,000 beats. A line has up to 8,192 bytes.

## What's proved
- In every phrase, each step begins from the stance that the last one leaves, as soon as that one
  ends. A step is refused for your stance exactly when its foot doesn't bear what it needs, so one
  that needs a free foot is never accepted on a foot that has weight on it.
- Every bridge that the search returns starts and ends on the stances that it was asked for, lasts
  exactly as long as the rhythm, has just the rhythm's sounds at just their times, and uses only the
  steps that it was given.
- A fraction is kept exactly or refused, and never refused for splitting the beat into 36 parts or
  fewer, or into 48, 64 or 128. A rhythm lasts the sum of its notes, and no time is lost in working
  out a bar and a count.
- Mirroring puts every step on the other foot and keeps the timing. Doing it twice gives back the
  original.

## What's only tested
- That the search misses no bridge and offers the shortest first. It's compared with a slow search
  that tries everything.
- Reading lines, writing replies, the modes, and that each command passes the right phrases and
  steps to the proved code.
- That an accepted line survives a crash, a power loss or a bad disk, that a refused one changes
  nothing, and that several connections can work at once.
- The largest sizes, which test/run.py tries on the built server.

Steps
  define NAME NEEDS -> LEAVES SOUND:BEATS ... [range SHORTEST to LONGEST]
      NEEDS is what the dancing foot bears first: free, standing or both
      (on both feet), several of those joined by commas, or any.
      LEAVES is what it bears afterward: free, standing, both or same.
      For example: define flap free,both -> standing brush:1/3 step:2/3
      A silence is rest:BEATS.
      With a range, such as range 1/4 to 2/3, each sound may last any
      number of beats in it. Without one, each has only its own length.
  steps                  list them
  forget STEP            remove one
Recording
  record NAME STANCE [in METER] [from COUNT]
      STANCE is L, R or both. It's in 4 from count 1 unless you say.
      A COUNT is like 2, 2e, 2&, 2a, 2trip, 2let or 2+1/5.
  record PHRASE          carry on with one that you have
  R STEP, L STEP         dance a step with that foot
  R STEP:BEATS,BEATS     give each sound a length, as in R shuffle:2/3,1/3
  R STEP:BEATS           give them all one, as in R shuffle:1/3
  rest BEATS             wait (a line can have several steps and rests)
  add PHRASE             dance the whole of another phrase
  undo                   take back the last step or rest
  cut POSITION           take out the step or rest that begins there
  replace POSITION with MOVES
      Put one or more steps and rests in its place.
      A POSITION is a bar and a count, as show lists it, such as 2:1&.
      Either command may take FIRST to LAST, as in cut 1:4 to 2:1&.
      The later moves slide to follow on, and have to fit your stance.
      An undo doesn't reverse either one.
Phrases
  phrases                list them
  show PHRASE            count one out
  mirror PHRASE as NAME  copy one onto the other foot
  erase PHRASE           remove one
Bridging
  bridge PHRASE to PHRASE
  rhythm BEATS ...       find steps for a rhythm, such as 1/3 2/3 rest:1 1
  rhythm BEATS ... without STEP ...
      The same, leaving those steps out of this one search.
      Either way, a step may take any lengths in its range.
  more                   show the next offers
  keep NUMBER as NAME    save an offer as a phrase
Leaving
  done                   stop recording or bridging
  quit                   hang up

// The notebooks that scenes begin with.
import ./client { say_all }

// ## Steps whose sounds are all triplets

pub fn define_triplet_steps() {
  say_all([
    "define shuffle free -> same brush:1/3 spank:1/3",
    "define step free,both -> standing step:1/3",
    "define hop standing -> same hop:1/3",
  ])
}

// The verse leaves her on L at count 4, and the chorus begins on R at count 1. She's left recording
// the chorus.
pub fn record_triplet_phrases_to_bridge() {
  define_triplet_steps()
  say_all(["record verse R", "L shuffle L step rest 2", "record chorus R", "L shuffle R hop"])
}

// The verse has six moves, and leaves her on L at count 4. Its mirror, the answer, begins on R at
// count 1.
pub fn record_triplet_verse_and_mirror() {
  define_triplet_steps()
  say_all([
    "record verse L",
    "R shuffle L hop R step rest 2/3 L shuffle L step",
    "mirror verse as answer",
  ])
}

// ## Steps with ranges, whose own sounds are half a beat

pub fn define_ranged_steps() {
  say_all([
    "define shuffle free -> same brush:1/2 spank:1/2 range 1/4 to 2/3",
    "define step free,both -> standing step:1/2 range 1/3 to 1",
    "define hop standing -> same hop:1/2",
  ])
}

// Phrase a leaves her on L at count 4, and its mirror b begins on R at count 1.
pub fn record_retimed_phrase_and_mirror() {
  define_ranged_steps()
  say_all([
    "record a L",
    "R shuffle:2/3,1/3 R step:1 L shuffle:1/4,1/4 L step:1/2",
    "mirror a as b",
  ])
}

// The moves of phrase a begin at 1:4, 2:1, 2:1&, 2:2, 2:2& and 2:3&. She's left recording it.
pub fn record_six_moves() {
  define_ranged_steps()
  say_all([
    "define flap free -> standing brush:1/3 step:2/3",
    "record a L from 4",
    "R shuffle L hop rest 1/2 R step L flap R step:1",
  ])
}

// She has a chorus that begins on L, and is left recording the verse, on R at count 3.
pub fn stop_partway_through_a_verse() {
  define_ranged_steps()
  say_all(["record chorus L", "R shuffle R step", "record verse L", "R shuffle L hop R step"])
}

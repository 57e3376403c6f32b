// Entering moves, and adding one phrase to another.
import server/scenarios
import /src/main { with_server }
import ./client { expect_refused, say, say_all }
import ./setups

with scenarios

// ## Entering moves

test "moves are counted against the bar as they're entered" {
  with_server(() => {
    setups.define_triplet_steps()
    expect say("record waltz L in 3 from 3trip")
      == "OK waltz: on L at count 3trip, 2/3 beat left in bar 1"
    expect say("R shuffle") == """
        1:3trip  R shuffle  brush@3trip spank@3let  on L
      OK waltz: on L at count 1, bar 1 is full
      """
    expect say("R step rest 1/6").ends_with("on R at count 1&, 2 1/2 beats left in bar 2")
    expect say("done") == "OK waltz: 1 1/6 beats in 3, from 1:3trip on L to 2:1& on R"
    expect_refused("mode", ["L step"])
    expect say("show waltz") == """
        1:3trip  R shuffle  brush@3trip spank@3let  on L
        2:1      R step     step@1                  on R
        2:1trip  rest 1/6                           on R
      OK waltz: 1 1/6 beats in 3, from 1:3trip on L to 2:1& on R
      """
  })
}

test "a step's sounds are counted after its silences, and on across a bar line" {
  with_server(() => {
    say_all([
      "define jump any -> both rest:1/2 land:1/2",
      "define wing any -> standing rest:1/4 scrape:1/2 rest:1/4 brush:1/5 land:4/5",
      "record a L in 2",
    ])
    expect say("L jump R wing") == """
        1:1  L jump  land@1&                       on both
        1:2  R wing  scrape@2e brush@1 land@1+1/5  on R
      OK a: on R at count 2, 1 beat left in bar 2
      """
  })
}

test "moves are counted at the lengths that she gives, if their steps allow them" {
  with_server(() => {
    setups.define_ranged_steps()
    say_all(["record a L"])
    expect say("R shuffle:2/3,1/3 R step:1 L shuffle:1/4,1/4 L step:1/2") == """
        1:1   R shuffle:2/3,1/3  brush@1 spank@1let  on L
        1:2   R step:1           step@2              on R
        1:3   L shuffle:1/4      brush@3 spank@3e    on R
        1:3&  L step             step@3&             on L
      OK a: on L at count 4, 1 beat left in bar 1
      """

    original = say("show a")
    expect_refused("range", [
      "R shuffle R step:1/4",
      "R shuffle:1/3,1/3,1/3",
      "L hop:1/3",
      "L shuffle:1",
      "L shuffle R step:1/4",
    ])

    expect_refused("inexact", ["R step:18/37"])
    expect say("show a") == original
    expect say("mirror a as b") == """
        1:1   L shuffle:2/3,1/3  brush@1 spank@1let  on R
        1:2   L step:1           step@2              on L
        1:3   R shuffle:1/4      brush@3 spank@3e    on L
        1:3&  R step             step@3&             on R
      OK b: 3 beats in 4, from 1:1 on R to 1:4 on R
      """
  })
}

test "one long step doesn't stretch the lines of all the other moves" {
  with_server(() => {
    setups.define_triplet_steps()
    say_all(["define roll free -> same{" nerve:1".repeat(32)}", "record a L"])
    expect say("R shuffle rest 1/3 R roll L hop") == """
        1:1     R shuffle  brush@1 spank@1trip  on L
        1:1let  rest 1/3                        on L
        1:2     R roll     {"nerve@2 nerve@3 nerve@4 nerve@1 ".repeat(8)} on L
        9:2     L hop      hop@2                on L
      OK a: on L at count 2trip, 2 2/3 beats left in bar 9
      """
  })
}

test "a step on the foot that she's standing on is caught, and none of its line is kept" {
  with_server(() => {
    setups.define_triplet_steps()
    say_all(["record a L"])
    expect say("R step R shuffle")
      == "ERR stance: R shuffle needs your right foot free, but you'd be standing on R"
    expect say("R hop")
      == "ERR stance: R hop needs all your weight on R, but you'd be standing on L"
    expect say("R step L wing") == "ERR missing: you have no step called wing"
    expect say("show a") == "OK a: 0 beats in 4, from 1:1 on L to 1:1 on L"
  })
}

// ## Adding a phrase

test "a phrase can be added to a recording only from the stance that it begins on" {
  with_server(() => {
    setups.define_triplet_steps()
    say_all(["record a L", "R shuffle R step rest 3", "mirror a as b", "record routine L"])
    expect say("add a") == "OK routine: on R at count 1, bar 1 is full"
    expect say("add a") == "ERR stance: that phrase begins on L, but you'd be standing on R"
    expect say("add b") == "OK routine: on L at count 1, bar 2 is full"
    expect say("add routine") == "OK routine: on L at count 1, bar 4 is full"
  })
}

test "an added phrase keeps its own feet, even where either foot would do" {
  foot = each("L", "R")
  with_server(() => {
    setups.define_triplet_steps()
    say_all(["record a both", "{foot} step rest 1", "record routine both"])
    expect say("add a") == "OK routine: on {foot} at count 2trip, 2 2/3 beats left in bar 1"
    expect say("show routine").replace("routine", "a") == say("show a")
  })
}

test "she's told when an added phrase is counted differently than it was recorded" {
  with_server(() => {
    say_all(["record a L in 3 from 3&", "rest 1", "record routine L"])
    expect say("add a") == """
        note: a was recorded in 3, and this is in 4
        note: a was recorded from count 3&, and comes in on 1
      OK routine: on L at count 2, 3 beats left in bar 1
      """
  })
}

test "none of a phrase is added if all of it won't fit" {
  with_server(() => {
    say_all(["record a L", "rest 4 rest 3996"])
    expect say("add a") == "ERR limit: there can be at most 5000 beats"
    expect say("done") == "OK a: 4000 beats in 4, from 1:1 on L to 1001:1 on L"
  })
}

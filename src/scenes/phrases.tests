// Listing, erasing and mirroring phrases, and how they outlast their steps.
import server/scenarios
import /src/main { with_server }
import ./client { expect_refused, say, say_all }
import ./setups

with scenarios

test "phrases are listed until they're erased" {
  with_server(() => {
    say_all(["record a both", "rest 4", "record b R"])
    expect say("erase b", on: "upstairs") == "OK erased b"
    for line in ["rest 1", "erase b", "show b", "record b"] {
      expect say(line) == "ERR missing: you have no phrase called b"
    }

    expect say("done") == "OK done"
    expect say("phrases") == "  a: 4 beats in 4, from 1:1 on both to 2:1 on both\nOK 1 phrase"
  })
}

test "a mirror swaps her feet, and its mirror is the original" {
  with_server(() => {
    setups.define_triplet_steps()
    say_all(["record a L from 2", "R shuffle R step rest 1", "done"])
    original = say("show a")
    expect say("mirror a as b") == """
        1:2     L shuffle  brush@2 spank@2trip  on R
        1:2let  L step     step@2let            on L
        1:3     rest 1                          on L
      OK b: 2 beats in 4, from 1:2 on R to 1:4 on L
      """
    expect_refused("taken", ["mirror b as a"])
    say_all(["erase a"])
    expect say("mirror b as a") == original
  })
}

test "a phrase isn't changed by redefining or forgetting its steps, or by reusing its name" {
  with_server(() => {
    setups.define_triplet_steps()
    say_all(["record a L", "R step R hop"])
    original = say("show a")
    say_all(["define step both -> same stamp:1", "forget hop"])
    expect_refused("taken", ["record a R"])
    expect say("show a") == original
  })
}

// Defining, listing and forgetting steps.
import server/scenarios
import /src/main { with_server }
import ./client { expect_refused, say, say_all }
import ./setups

with scenarios

test "steps are listed by name until they're forgotten" {
  with_server(() => {
    expect say("define toe free -> same toe:1/3") == "OK defined toe"
    expect say("define hop standing -> same hop:1") == "OK defined hop"
    expect say("steps") == "  hop standing -> same hop:1\n  toe free -> same toe:1/3\nOK 2 steps"
    expect say("forget hop") == "OK forgot hop"
    expect say("forget hop") == "ERR missing: you have no step called hop"
    expect say("steps") == "  toe free -> same toe:1/3\nOK 1 step"
  })
}

test "a range is listed with its step, until a new definition replaces it" {
  with_server(() => {
    setups.define_ranged_steps()
    expect_refused("range", ["define flap free -> standing brush:1/3 step:2/3 range 1/2 to 1"])
    expect say("steps") == """
        hop standing -> same hop:1/2
        shuffle free -> same brush:1/2 spank:1/2 range 1/4 to 2/3
        step free,both -> standing step:1/2 range 1/3 to 1
      OK 3 steps
      """
    say_all(["define step free,both -> standing step:1/2"])
    expect say("steps").ends_with("standing step:1/2\nOK 3 steps")
  })
}

// Several connections act at the same time.
import tasks
import server/scenarios
import /src/main { with_server }
import ./client { say, say_all }

with scenarios

test "when several connections step onto the same foot at once, only one is accepted" {
  with_server(() => {
    say_all(["define step free -> standing step:1", "record a L"])
    for i in 0..3 { _ = say("record a", on: "window-{i}") }
    replies = simulate(only: [], () => tasks.map_index(3, i => say("R step", on: "window-{i}")))
    expect replies.count(reply => reply.starts_with("ERR stance:")) == 2
    expect say("done") == "OK a: 1 beat in 4, from 1:1 on L to 1:2 on R"
  })
}

test "when several connections take the same name at once, only one gets it" {
  lines = ["record new R", "mirror a as new", "record new both"]
  with_server(() => {
    say_all(["record a L", "rest 1"])
    replies = simulate(only: [], () => tasks.map_index(3, i => say(lines[i], on: "window-{i}")))
    expect replies.count(reply => reply.starts_with("ERR taken:")) == 2

    winner = replies.find_where(reply => reply.contains("OK new:")) else panic("nobody got it")
    expect say("show new").ends_with(["1:1 on R", "1:2 on R", "1:1 on both"][winner])
    for i in 0..3 {
      is_recording = i == winner and lines[i].starts_with("record")
      expect say("rest 1", on: "window-{i}").starts_with("ERR mode:") != is_recording
    }
  })
}

test "when several connections cut at once, each cuts the phrase as the last one left it" {
  with_server(() => {
    say_all(["record a L", "rest 1 rest 2 rest 3"])
    for i in 0..3 { _ = say("record a", on: "window-{i}") }
    replies = simulate(only: [], () => tasks.map_index(3, i => say("cut 1:2", on: "window-{i}")))
    expect replies.map(reply => copy reply.lines()[0]).sorted()
      == ["  took out rest 2", "  took out rest 3", "ERR missing: no move begins at 1:2"]
    expect say("done") == "OK a: 1 beat in 4, from 1:1 on L to 1:2 on L"
  })
}

// What's kept when the power or the disk fails.
import server/scenarios { power_loss, set_disk_fault, start }
import /src/main { with_server }
import ./client { expect_refused, say, say_all, whole_notebook }
import ./setups

with scenarios

// ## Power failures

test "a defined step survives a power failure" {
  with_server(() => {
    expect say("define hop standing -> same hop:1") == "OK defined hop"
    power_loss()
    start([])
    expect say("DEFINE Hop standing -> same land:1", on: "later") == "OK redefined hop"
  })
}

// ## Failing writes

test "a move that can't be saved is reported, and she can carry on" {
  with_server(() => {
    say_all(["record a L"])
    set_disk_fault(:full)
    expect say("rest 1")
      == "ERR storage: that may not have been saved, so look before you enter it again"
    set_disk_fault(:ok)
    expect say("rest 2").ends_with("OK a: on L at count 3, 2 beats left in bar 1")
  })
}

test "an edit that can't be saved leaves the notebook as it was, and works when it's tried again" {
  (mode, line) = each(
    ("done", "define hop any -> both jump:1"),
    ("done", "forget hop"),
    ("done", "record new L"),
    ("done", "mirror verse as new"),
    ("done", "erase verse"),
    ("record chorus", "add verse"),
    ("record chorus", "undo"),
    ("record chorus", "cut 1:1"),
    ("record chorus", "replace 1:1 with rest 1"),
    ("bridge verse to chorus\nrhythm 1", "keep 1 as new"),
  )
  with_server(() => {
    setups.record_triplet_phrases_to_bridge()
    say_all([mode])
    original = whole_notebook("studio")
    set_disk_fault(:full)
    expect_refused("storage", [line])
    set_disk_fault(:ok)
    expect whole_notebook("studio") == original

    say_all([line])
    edited = whole_notebook("studio")
    power_loss()
    start([])
    expect edited != original and whole_notebook("later") == edited
  })
}

test "whatever fails, a line is kept whole or not at all, and an accepted one is kept" {
  (setup, line, if_kept, if_dropped) = each<(List<Str>, Str, Str, Str)>(
    (
      ["define step free -> standing step:1", "record a L"],
      "R step L step R step",
      "OK a: on R at count 4, 1 beat left in bar 1",
      "OK a: on L at count 1, 4 beats left in bar 1",
    ),
    (
      ["record a L", "rest 1 rest 1/2 rest 1"],
      "replace 1:2 with rest 1/4 rest 3/4",
      "OK a: on L at count 4, 1 beat left in bar 1",
      "OK a: on L at count 3&, 1 1/2 beats left in bar 1",
    ),
  )
  with_server(() => {
    say_all(setup)
    reply = simulate(() => say(line))
    now = say("record a", on: "later")
    expect now == if_kept or (now == if_dropped and not reply.contains("OK"))
  })
}

// Compares the server with the plain notebook of src/model.tests, after each of many random lines.
import random
import server/scenarios { power_loss, start }
import ./fixtures { pick }
import ./main { with_server }
import ./model { Model }
import ./random_lines { phrase_names }
import ./scenes/client { say }

with scenarios

fn single_spaced(reply: Str) -> List<Text> {
  reply.lines().map(line => line.words().list().join(" "))
}

// Says a line to both, and returns "ok" or the code that they both refused it with.
fn say_to_both(edit plain: Model, line: Str, on: Str) -> Text {
  reply = say(line, on)
  next = plain.after(line, on, reply) catch refused {
    expect reply.starts_with("ERR {refused.code}:")
    plain.refuse(line, on)
    return refused.code
  }

  var lines = single_spaced(reply)
  expect lines.last()?.starts_with("OK ") == true
  if line.starts_with("rhythm") { lines.retain(detail => detail.starts_with("note:")) }
  expect lines == plain.reply(line, on, next)
  plain = next
  "ok"
}

fn expect_same_notebook(plain: Model, on: Str) {
  expect single_spaced(say("steps", on)) == plain.definitions()
  for name in phrase_names {
    expect single_spaced(say("show {name}", on)) == plain.shown(name)
  }
}

// Two connections take turns at random, and the power sometimes fails. Returns each command that
// was tried, with how it ended.
fn compare_with_model(seed: u64, turns: Int) -> Set<Text> {
  var rng = random.new(seed), plain = Model(), outcomes = Set<Text>(), restarts = 0
  with_server(
    () => for _ in 0..turns {
      if rng.below(60) == 0 {
        power_loss()
        start([])
        plain.restart()
        restarts += 1
      }

      on = "{pick(edit rng, ["studio", "upstairs"])}-{restarts}"

      // Adding a phrase to itself doubles it, and the model has no limits.
      erasures =
        phrase_names.filter(name => plain.move_count(name) > 40).map(name => "erase {name}")
      for line in erasures + random_lines.draw(edit rng, plain) {
        outcomes.add("{line.cut(' ').0} {say_to_both(edit plain, line, on)}")
        expect_same_notebook(plain, "reader-{restarts}")
      }
    }
  )

  outcomes
}

test "the server agrees with a plain notebook after every line" (seed: u64) {
  _ = compare_with_model(seed, 60)
}

test "they still agree after a long session, in which each command is accepted and refused" {
  outcomes = compare_with_model(1, 1_500)
  for (command, endings) in [
    ("forget", "ok missing"),
    ("record", "ok missing taken syntax"),
    ("R", "ok missing range stance mode"),
    ("add", "ok missing stance mode"),
    ("rest", "ok inexact"),
    ("oops", "unknown"),
    ("undo", "ok empty mode"),
    ("cut", "ok missing syntax stance mode"),
    ("replace", "ok missing syntax range stance mode"),
    ("mirror", "ok missing taken"),
    ("erase", "ok missing"),
    ("bridge", "ok missing syntax"),
    ("rhythm", "ok missing syntax mode"),
    ("keep", "ok missing taken stale mode"),
  ] {
    for ending in endings.words() { expect outcomes.has("{command} {ending}") }
  }
}

// Carries out each command. A reply is any number of indented lines, and then one that begins with
// OK.
import ./notebook { database }
import ./protocol { Command }
import ./sheet

pub fn respond(command: Command) -> Text {
  match command {
    :define(step) => {
      was_known = notebook.change(book => book.define(step))
      if was_known { ok("redefined {step.name}") } else { ok("defined {step.name}") }
    }
    :list_steps => {
      lines = database.state().vocabulary().map(sheet.definition)
      ok(lines.size.with_noun("step", "steps"), lines)
    }
    :forget(name) => {
      notebook.change(book => book.forget(name))
      ok("forgot {name}")
    }
    :quit => ok("goodbye")
  }
}

fn ok(summary: Str, details: [Text] = []) -> Text {
  details.map(line => "  {line}\n").join("") + "OK {summary}"
}

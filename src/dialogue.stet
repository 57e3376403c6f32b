// Carries out each command. A reply is any number of indented lines, and then one that begins with
// OK.
import ./notebook
import ./protocol { Command }

pub fn respond(command: Command) -> Text {
  match command {
    :define(step) => {
      was_known = notebook.change(book => book.define(step))
      if was_known { "OK redefined {step.name}" } else { "OK defined {step.name}" }
    }
    :quit => "OK goodbye"
  }
}

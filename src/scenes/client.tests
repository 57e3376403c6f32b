// How a scene talks to the server.
import server/scenarios { write_bytes }

pub const greeting = "OK Tap Phrase Notebook. Type help for the commands.\n"

// Sends a line on the named connection, which stays open, and returns the reply.
pub fn say(line: Str, on: Str = "studio") -> Text {
  write_bytes(on, "{line}\n", 10s).bytes().utf8_lossy().trim_prefix(greeting).trim_end()
}

// Expects each line to get OK.
pub fn say_all(lines: [Str]) {
  for line in lines { expect say(line).lines().last()?.starts_with("OK ") == true }
}

pub fn expect_refused(code: Str, lines: [Str], on: Str = "studio") {
  for line in lines { expect say(line, on).starts_with("ERR {code}:") }
}

// Lists the steps and the phrases, and shows those called verse, chorus and new.
pub fn whole_notebook(on: Str) -> Text {
  ["steps", "phrases", "show verse", "show chorus", "show new"]
    .map(line => say(line, on))
    .join("\n")
}

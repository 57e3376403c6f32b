// Why a line was refused, and how that's put to the dancer. A refused line changes nothing.
import ./names

pub type Refusal =
  | unknown_command
  | usage(form: Text)
  | bad_name
  | bad_footwork
  | over_limit(limit: Int, things: Text)

// The first word is a code for programs, and the rest is for her.
pub fn Refusal.explain(self) -> Text {
  match self {
    :unknown_command => "unknown: that isn't a command"
    :usage(form) => "syntax: write {form}"
    :bad_name => "syntax: a name is 1 to {names.max_size} of a-z, 0-9 and -"
    :bad_footwork =>
      "syntax: a step needs free, standing, both or any, and leaves free, standing, both or same"
    :over_limit(limit, things) => "limit: there can be at most {limit} {things}"
  }
}

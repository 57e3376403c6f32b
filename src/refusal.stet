// Every ERR that the server gives, and how it's put to the dancer. A refused line leaves the
// notebook alone, unless it's `may_be_unsaved`. It may also end what she was doing, as
// `Mode.after_refusal` says.
import ./bars { Position }
import ./beats
import ./names { Name }
import ./steps { Step }
import ./weight { Foot, Load, Stance }

// A step whose foot doesn't bear what it needs, in the stance that she'd have.
pub data Misstep { foot: Foot, step: Name, needs: List<Load>, stance: Stance }

pub type Refusal =
  | unknown_command
  | usage(form: Text)
  | bad_name
  | bad_footwork
  | bad_length
  | bad_stance
  | bad_meter
  | bad_count
  | bad_position
  | backward_span
  | inexact(numerator: u64, denominator: u64)
  | silent
  | outside_range(step: Name)
  | not_allowed(Step)
  | misstep(Misstep, at: Position?)  // It has a position if the move was already in the phrase.
  | not_ready(needed: Stance, stance: Stance)
  | no_such_step(Name)
  | no_such_phrase(Name)
  | no_such_move(Position)
  | name_taken(Name)
  | not_recording
  | nothing_to_undo
  | not_bridging
  | no_more_offers
  | no_such_offer(Int)
  | stale_offer
  | over_limit(limit: Int, things: Text)
  | may_be_unsaved
  | memory_is_full
  | unfinished_line
  | line_too_long(max_size: Int)
  | busy

pub fn Refusal.reply(self) -> Text { "ERR {@explain()}" }

// The first word is a code for programs, and the rest is for her.
pub fn Refusal.explain(self) -> Text {
  match self {
    :unknown_command => "unknown: that isn't a command, so try help"
    :usage(form) => "syntax: write {form}"
    :bad_name => "syntax: a name is 1 to {names.max_size} of a-z, 0-9 and -"
    :bad_footwork =>
      "syntax: a step needs free, standing, both or any, and leaves free, standing, both or same"
    :bad_length => "syntax: a length is a number of beats above zero, such as 2, 1/3 or 3/2"
    :bad_stance => "syntax: a stance is L, R or both"
    :bad_meter => "syntax: a bar has 1 to {bars.max_meter} beats"
    :bad_count => "syntax: a count is inside the bar, such as 1, 2e, 2&, 2a, 3trip, 3let or 3+1/5"
    :bad_position => "syntax: a position is a bar and a count, such as 1:1 or 2:3&"
    :backward_span => "syntax: the last position can't be before the first"
    :inexact(numerator, denominator) =>
      "inexact: {numerator}/{denominator} divides the beat too finely to be kept exactly"
    :silent => "silent: there has to be at least one sound"
    :outside_range(step) => "range: each of {step}'s own lengths has to be inside its range"
    :not_allowed(step) => "range: {step.name} {lengths_in_words(step)}"
    :misstep(misstep, at) => "stance: {misstep_in_words(misstep, at)}"
    :not_ready(needed, stance) =>
      "stance: that phrase begins on {needed.label}, but you'd be standing on {stance.label}"
    :no_such_step(name) => "missing: you have no step called {name}"
    :no_such_phrase(name) => "missing: you have no phrase called {name}"
    :no_such_move(position) => "missing: no move begins at {position.written()}"
    :name_taken(name) => "taken: you already have a phrase called {name}"
    :not_recording => "mode: you aren't recording, so begin with record"
    :nothing_to_undo => "empty: there's nothing to undo"
    :not_bridging => "mode: you aren't bridging, so begin with bridge"
    :no_more_offers => "empty: there are no more offers, so give a rhythm"
    :no_such_offer(number) => "missing: there's no offer {number}"
    :stale_offer => "stale: a phrase or a step has changed, so give the rhythm again"
    :over_limit(limit, things) => "limit: there can be at most {limit} {things}"
    :may_be_unsaved => "storage: that may not have been saved, so look before you enter it again"
    :memory_is_full => "storage: there isn't enough memory for that, so erase some phrases"
    :unfinished_line => "unfinished: your last line had no newline, so it wasn't run"
    :line_too_long(max_size) => "limit: a line has at most {max_size} bytes"
    :busy => "busy: try again later"
  }
}

fn lengths_in_words(step: Step) -> Text {
  allowed = if step.range is some(range) {
    "lengths from {beats.fraction(range.shortest)} to {beats.fraction(range.longest)}"
  } else {
    "only {step.rhythm.lengths().map(beats.fraction).join(",")}"
  }

  "has {step.sounds.size.with_noun("sound", "sounds")}, and allows {allowed}"
}

fn misstep_in_words(misstep: Misstep, at: Position?) -> Text {
  Misstep { foot, step, needs, stance } = misstep
  place: Text = if at is some(position) { " at {position.written()}" } else { "" }
  wanted = needs.map(load => need_in_words(foot, load)).join(" or ")
  "{foot.letter} {step}{place} needs {wanted}, but you'd be standing on {stance.label}"
}

fn need_in_words(foot: Foot, load: Load) -> Text {
  match load {
    :free => "your {foot.name} foot free"
    :standing => "all your weight on {foot.letter}"
    :both => "your weight on both"
  }
}

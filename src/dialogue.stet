// Carries out each command, and returns its reply. A reply that may be long is written inside the
// command's change, so that nothing is saved if there's no memory to write it.
import ./bars { Span }
import ./bridging { Bridging }
import ./modes { Mode }
import ./names { Name }
import ./notebook { database, Notebook }
import ./phrases { Move, Phrase }
import ./protocol { Command, Cue }
import ./refusal { Refusal }
import ./sheet { ok }

const help: Str = embed "help.txt"

pub fn run_command(edit mode: Mode, command: Command) -> Text {
  // A command that fails leaves the mode and the offers as they were.
  claim if fails { mode == old mode }

  // A line is at most one change to the notebook, and isn't refused once that has been kept.
  claim notebook.change.calls.size <= 1
  claim if fails { (notebook.change never returned _) }

  // She's only told OK for a line that edits the notebook once its change has been kept.
  claim if succeeds { (notebook.change returned _) == is_edit(command) }

  match command {
    :define(step) => {
      was_known = notebook.change(book => book.define(step))
      if was_known { ok("redefined {step.name}") } else { ok("defined {step.name}") }
    }
    :list_steps => {
      lines = database.state().vocabulary().map(sheet.definition)
      ok(lines.size.with_noun("step", "steps"), lines)
    }
    :forget(name) => {
      notebook.change(book => book.forget(name))
      ok("forgot {name}")
    }
    :record(name, count, stance) => {
      phrase = Phrase(count, stance)
      notebook.change(book => book.add_phrase(name, phrase))
      begin_recording(edit mode, name, phrase)
    }
    :resume(name) => begin_recording(edit mode, name, database.state().phrase(name))
    :enter(cues) => enter(mode.phrase_being_recorded(), cues)
    :add(next) => add(mode.phrase_being_recorded(), next)
    :undo => undo(mode.phrase_being_recorded())
    :replace(span, cues) => replace_moves(mode.phrase_being_recorded(), span, cues)
    :done => finish(edit mode)
    :list_phrases => {
      // She needs this list when memory is full, so it reads each phrase without copying it.
      lines = database.state()
        .all_phrases()
        .map(row => row.read(phrase => sheet.summary(row.key(), phrase)))
      ok(lines.size.with_noun("phrase", "phrases"), lines)
    }
    :show(name) => show(name, database.state().phrase(name))
    :mirror(name, image) => mirror(name, image)
    :erase(name) => {
      notebook.change(book => book.erase(name))
      ok("erased {name}")
    }
    :bridge(from, to) => begin_bridging(edit mode, Bridging(from, to))
    :rhythm(rhythm, without) =>
      mode.current_bridging().try_rhythm(database.state(), rhythm, without)
    :more => mode.current_bridging().show_more()
    :keep(number, name) => keep(mode.current_bridging(), number, name)
    :help => ok("each line is saved as you enter it", help.lines().map(line => copy line))
    :quit => ok("goodbye")
  }
}

spec fn is_edit(command: Command) -> Bool {
  match command {
    :define(_) | :forget(_) | :record(_, _, _) | :enter(_) | :add(_) | :undo => true
    :replace(_, _) | :mirror(_, _) | :erase(_) | :keep(_, _) => true
    :list_steps | :resume(_) | :done | :list_phrases | :show(_) => false
    :bridge(_, _) | :rhythm(_, _) | :more | :help | :quit => false
  }
}

fn show(name: Name, phrase: Phrase) -> Text {
  ok(sheet.summary(name, phrase), sheet.counted_moves(phrase))
}

fn mirror(name: Name, image_name: Name) -> Text {
  notebook.change(book => {
    image = book.phrase(name).mirrored()
    book.add_phrase(image_name, image)
    show(image_name, image)
  })
}

fn finish(edit mode: Mode) -> Text {
  :recording(name) = replace(edit mode, :browsing) else return ok("done")

  // She can leave a recording even if its phrase has been erased meanwhile.
  phrase = database.state().phrase(name) catch :no_such_phrase(_) { return ok("done") }
  ok(sheet.summary(name, phrase))
}

// ## Recording

fn begin_recording(edit mode: Mode, name: Name, phrase: Phrase) -> Text {
  mode = :recording(name)
  ok(sheet.progress(name, phrase))
}

fn enter(name: Name, cues: [Cue]) -> Text {
  notebook.change(book => {
    // The whole line's lengths are checked before any of its stances.
    moves = cues.map(cue => look_up(book, cue))
    edit recorded = book.phrase_to_edit(name)
    for move in moves { recorded.push(move) }
    listing = sheet.counted_moves(recorded, recorded.entries.size - cues.size)
    ok(sheet.progress(name, recorded), listing)
  })
}

fn look_up(book: Notebook, cue: Cue) -> Move {
  match cue {
    :dance(foot, step, lengths) => :dance(foot, book.step(step).timed(lengths))
    :rest(length) => :rest(length)
  }
}

fn add(name: Name, next_name: Name) -> Text {
  notebook.change(book => {
    next = book.phrase(next_name)
    edit recorded = book.phrase_to_edit(name)
    entrance = recorded.last_count()
    recorded.append(next)
    warnings = sheet.entrance_warnings(next_name, next.first_count, entrance)
    ok(sheet.progress(name, recorded), warnings)
  })
}

fn undo(name: Name) -> Text {
  notebook.change(book => {
    edit recorded = book.phrase_to_edit(name)
    last = recorded.pop() else fail Refusal.nothing_to_undo
    ok(sheet.progress(name, recorded), ["took back {sheet.move_text(last, book.is_old(last))}"])
  })
}

fn replace_moves(name: Name, span: Span, cues: [Cue]) -> Text {
  notebook.change(book => {
    moves = cues.map(cue => look_up(book, cue))
    cut = book.replace_moves(name, span, moves)
    phrase = book.phrase(name)
    taken_out =
      "took out {cut.moves.map(move => sheet.move_text(move, book.is_old(move))).join(" ")}"
    ok(sheet.progress(name, phrase), [taken_out] + sheet.counted_moves(phrase, cut.first))
  })
}

// ## Bridging

fn begin_bridging(edit mode: Mode, between: Bridging) -> Text {
  introduction = between.introduce(database.state())
  mode = :bridging(between)
  introduction
}

fn keep(between: Bridging, number: Int, name: Name) -> Text {
  notebook.change(book => {
    bridge = between.choose(book, number)
    book.add_phrase(name, bridge)
    show(name, bridge)
  })
}

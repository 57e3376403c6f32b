// What's saved, and the one way to change it.
import server/rules
import server/saved_state
import server/store
import ./bars { Span }
import ./names { Name }
import ./phrases { Cut, Move, Phrase }
import ./refusal { Refusal }
import ./steps { Step }

const max_steps = 1_000
const max_phrases = 10_000

pub type Notebook {
  steps: store.Table<Name, Step> = store.Table(max_rows: max_steps),
  phrases: store.Table<Name, Phrase> = store.Table(max_rows: max_phrases),
}

pub Notebook is store.Tables

pub Notebook is saved_state.Stored {
  // No row refers to another, so each one's type holds all of its rules.
  fn rules(_before: Notebook, _after: Notebook, edit _tx: saved_state.Tx) {}
}

pub const database = saved_state.Database<Notebook>.new()

type Verdict<T: Copy + Owned> = kept(T) | refused(Refusal)

// Returns once all of `write`'s edits are on disk. If it's refused partway, none of them are kept.
pub fn change<T: Copy + Owned>(write: pure fn(edit Notebook) -> T fails Refusal uses nothing) -> T {
  claim if succeeds { saved_state.Database.change returned _ }

  verdict = database.change(rules.no_caller(), (book, tx) => {
    claim (result is :refused(_)) == (saved_state.Tx.rollback called)

    Verdict<T>.kept(write(edit book)) catch refusal {
      tx.rollback()
      Verdict<T>.refused(refusal)
    }
  })

  match verdict {
    :kept(value) => value
    :refused(refusal) => fail refusal
  }
}

pub spec fn Notebook.saved_step(self, name: Name) -> Step? { @steps.row(name) }

pub spec fn Notebook.saved_phrase(self, name: Name) -> Phrase? { @phrases.row(name) }

// ## Steps

// Returns whether this replaced an earlier definition.
pub fn Notebook.define(edit self, step: Step) -> Bool {
  claim if succeeds { @saved_step(step.name) == step }
  claim @steps.differs_only_at(old @steps, step.name) and identical(@phrases, old @phrases)

  is_known = @steps.has(step.name)
  if not is_known and @steps.size() >= max_steps { fail Refusal.over_limit(max_steps, "steps") }
  @steps.put(step.name, step)
  is_known
}

pub fn Notebook.forget(edit self, name: Name) {
  claim @saved_step(name) is none
  claim @steps.differs_only_at(old @steps, name) and identical(@phrases, old @phrases)

  if not @steps.has(name) { fail Refusal.no_such_step(name) }
  @steps.remove(name)
}

// The steps are in order of their names.
pub fn Notebook.vocabulary(self) -> List<Step> {
  // It has every step that's saved, and no others.
  claim every name: Name {
    if @saved_step(name) is some(step) { result.has(step) }
  }

  claim every step in result {
    any name: Name { @saved_step(name) == step }
  }

  @steps.all().values()
}

// She can only leave out steps that she has.
pub fn Notebook.vocabulary_without(self, left_out: [Name]) -> List<Step> {
  claim succeeds == every name in left_out { @saved_step(name) is not none }
  claim every name: Name {
    if succeeds and @saved_step(name) is some(step) and not left_out.has(step.name) {
      result.has(step)
    }
  }

  claim if succeeds {
    every step in result {
      not left_out.has(step.name) and any name: Name { @saved_step(name) == step }
    }
  }

  for name in left_out {
    if not @steps.has(name) { fail Refusal.no_such_step(name) }
  }

  var kept = @vocabulary()
  kept.retain(step => not left_out.has(step.name))
  kept
}

pub fn Notebook.step(self, name: Name) -> Step {
  claim if @saved_step(name) is some(step) { succeeds and result == step } else { fails }

  @steps.get(name) else fail Refusal.no_such_step(name)
}

// A move is old if its step has since been redefined with other timing. Forgetting the step doesn't
// make it so.
pub fn Notebook.is_old(self, move: Move) -> Bool {
  :dance(_, timed) = move else return false
  @steps.read(timed.step.name, now => now.rhythm != timed.step.rhythm) else false
}

// ## Phrases

pub fn Notebook.phrase(self, name: Name) -> Phrase {
  claim if @saved_phrase(name) is some(phrase) { succeeds and result == phrase } else { fails }

  @phrases.get(name) else fail Refusal.no_such_phrase(name)
}

pub fn Notebook.all_phrases(self) -> store.Iter<Name, Phrase> { @phrases.all() }

// A new phrase never takes the place of one that she has.
pub fn Notebook.add_phrase(edit self, name: Name, phrase: Phrase) {
  claim if succeeds {
    old @saved_phrase(name) is none and @saved_phrase(name) == phrase
  }

  claim if fails { identical(self, old self) }
  claim @phrases.differs_only_at(old @phrases, name) and identical(@steps, old @steps)

  if @phrases.has(name) { fail Refusal.name_taken(name) }
  if @phrases.size() >= max_phrases { fail Refusal.over_limit(max_phrases, "phrases") }
  @phrases.insert(name, phrase)
}

pub fn Notebook.phrase_to_edit(edit self, name: Name) -> edit Phrase fails Refusal {
  edit phrase = @phrases.get_to_edit(name) else fail Refusal.no_such_phrase(name)
  phrase
}

pub fn Notebook.replace_moves(edit self, name: Name, span: Span, moves: [Move]) -> Cut {
  claim if succeeds {
    old @saved_phrase(name) is some(before)
      and @saved_phrase(name) is some(after)
      and phrases.is_replacement(before, after, span, moves, result)
  }

  // No other phrase changes, and no step does.
  claim @phrases.differs_only_at(old @phrases, name) and identical(@steps, old @steps)

  @phrase_to_edit(name).replace(span, moves)
}

pub fn Notebook.erase(edit self, name: Name) {
  claim @saved_phrase(name) is none
  claim @phrases.differs_only_at(old @phrases, name) and identical(@steps, old @steps)

  if not @phrases.has(name) { fail Refusal.no_such_phrase(name) }
  @phrases.remove(name)
}

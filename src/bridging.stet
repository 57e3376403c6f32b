// Bridge mode: she names two phrases, tries rhythms between them, and keeps an offer that she
// likes.
import ./beats
import ./bridges { Gap }
import ./names { Name }
import ./notebook { Notebook }
import ./phrases { Phrase }
import ./refusal { Refusal }
import ./rhythm { Rhythm }
import ./sheet { ok }
import ./steps { Step }
import ./weight { Stance }

// The claim on `try_rhythm` spells out 50, so that a slip in this constant fails its proof.
const max_offers = 50
const page_size = 5

pub type Bridging {
  from: Name,
  to: Name,
  // These are for her latest rhythm. They're frozen, since the mode is copied for each line.
  offers: Frozen<List<Phrase>> = Frozen.of([]),
  shown: Size = 0,
}
  claim @shown <= @offers.size

pub fn Bridging.new(from: Name, to: Name) -> Bridging { Bridging { from, to } }

pub spec fn Bridging.has_offers(self) -> Bool { not @offers.is_empty() }

pub spec fn Bridging.has_same_phrases(self, other: Bridging) -> Bool {
  @from == other.from and @to == other.to
}

// A bridge begins on the count and the stance that one phrase ends on, and lands ready for the
// next.
spec fn Bridging.is_connected_by(self, bridge: Phrase, book: Notebook) -> Bool {
  book.saved_phrase(@from) is some(previous)
    and book.saved_phrase(@to) is some(next)
    and previous.first_count.reaches(bridge.first_count, previous.length())
    and bridge.first_stance == previous.last_stance()
    and bridge.last_stance() == next.first_stance
}

spec fn uses_her_steps(bridge: Phrase, book: Notebook) -> Bool {
  every entry in bridge.entries {
    if entry.move is :dance(_, timed) {
      any name: Name { book.saved_step(name) == timed.step }
    }
  }
}

spec fn leaves_out(bridge: Phrase, names: [Name]) -> Bool {
  every entry in bridge.entries {
    if entry.move is :dance(_, timed) { not names.has(timed.step.name) }
  }
}

spec fn Bridging.is_bridge_for(
  self,
  rhythm: Rhythm,
  without: [Name],
  bridge: Phrase,
  book: Notebook,
) -> Bool {
  @is_connected_by(bridge, book)
    and bridges.sounds_just(bridge, rhythm)
    and uses_her_steps(bridge, book)
    and leaves_out(bridge, without)
}

// Says what a bridge has to connect.
pub fn Bridging.introduce(self, book: Notebook) -> Text {
  previous = book.phrase(@from)
  next = book.phrase(@to)
  count = previous.last_count()
  var lines: List<Text> = [
    "{@from} leaves you on {previous.last_stance().label} at count {count.spoken()}",
    "{@to} begins on {next.first_stance.label} at count {next.first_count.spoken()}",
  ]
  if count.time_until(next.first_count) is some(time) {
    lines.push("a gap of {beats.in_words(time)}, or whole bars more, brings it in on its count")
  }

  ok("give a rhythm", lines)
}

// Replaces the offers with those for this rhythm, and shows the first few.
pub fn Bridging.try_rhythm(edit self, book: Notebook, rhythm: Rhythm, without: [Name]) -> Text {
  claim succeeds
    == (book.saved_phrase(@from) is not none
      and book.saved_phrase(@to) is not none
      and every name in without { book.saved_step(name) is not none })
  claim if fails { self == old self }
  claim @from == old @from and @to == old @to
  claim if succeeds {
    every offer in @offers { @is_bridge_for(rhythm, without, offer, book) }
  }

  // If there is such a bridge she's offered it, or else 50 that have no more steps.
  claim if succeeds { bridges.is_shortest_first(@offers) }
  claim every bridge: Phrase {
    if succeeds and @is_bridge_for(rhythm, without, bridge, book) {
      bridges.accounts_for(@offers, 50, bridges.danced(bridge))
    }
  }

  previous = book.phrase(@from)
  next = book.phrase(@to)
  gap = Gap {
    count: previous.last_count(),
    from: previous.last_stance(),
    to: next.first_stance,
    rhythm,
  }

  vocabulary = book.vocabulary_without(without)
  @offers = Frozen.of(bridges.find(gap, vocabulary, max_offers))
  @shown = 0
  if @offers.is_empty() { return ok("no bridge: {why_none(gap, vocabulary)}") }

  (_, entrance) = gap.count.advance(rhythm.length)
  @show_more(sheet.entrance_warnings(@to, next.first_count, entrance))
}

pub fn Bridging.drop_offers(edit self) { self = Bridging(@from, @to) }

fn why_none(gap: Gap, vocabulary: [Step]) -> Text {
  landings = Stance.all.filter(to => not bridges.find(Gap { ..gap, to }, vocabulary, 1).is_empty())
  if landings.is_empty() {
    return "your steps can't sound that rhythm from {gap.from.label}"
  }

  labels = landings.map(stance => stance.label).join(" or ")
  "your steps can sound that rhythm, but land on {labels} and not on {gap.to.label}"
}

pub fn Bridging.show_more(edit self, warnings: [Text] = []) -> Text {
  claim self == Bridging { ..old self, shown: @shown }
  claim if fails { @shown == old @shown }

  first = @shown
  if first == @offers.size { fail Refusal.no_more_offers }
  @shown = min(first + page_size, @offers.size)
  var lines = List<Text>()
  for i in first..@shown { lines.push("{i + 1}. {sheet.moves_text(@offers[i])}") }

  total = if @offers.size == max_offers { "the shortest {max_offers}" } else { "{@offers.size}" }
  length = beats.in_words(@offers[first].length())
  ok("offers {first + 1} to {@shown} of {total}, filling {length}", lines + warnings)
}

// Returns the offer with this number, counting from 1.
pub fn Bridging.choose(self, book: Notebook, number: Int) -> Phrase {
  claim if succeeds { @has_offers() and @offers.get(number - 1) == result }

  // An offer can be kept exactly when it's still right for the notebook as it is now.
  claim if @offers.get(number - 1) is some(offer) {
    succeeds == (@is_connected_by(offer, book) and uses_her_steps(offer, book))
  }

  if number < 1 or number > @offers.size { fail Refusal.no_such_offer(number) }
  bridge = @offers[number - 1]

  // The notebook may have been changed since the search, by this connection or another.
  previous = book.phrase(@from)
  still_connects = bridge.first_stance == previous.last_stance()
    and bridge.first_count == previous.last_count()
    and bridge.last_stance() == book.phrase(@to).first_stance
  vocabulary = book.vocabulary()
  has_old_step =
    bridge.entries.any(entry => entry.move is :dance(_, timed) and not vocabulary.has(timed.step))
  if not still_connects or has_old_step { fail Refusal.stale_offer }
  bridge
}

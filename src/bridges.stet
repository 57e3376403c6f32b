// Finds combinations of steps that sound a rhythm, and lead from one stance to another.
//
// A search first works back from the rhythm's end, to learn from where a bridge can still be
// finished. It then builds bridges from the start, and so never follows a dead end.
//
// A step fits just if it does with its last sound at its shortest, so that's how it's tried. That
// sound's length is settled once it's known what comes next.
part proofs/bridges

import ./bars { Count }
import ./beats { Ticks }
import ./phrases { Entry, Move, Phrase, sounds_of }
import ./rhythm { length_of, Rhythm }
import ./steps { Step, TimedStep }
import ./weight { Foot, Stance }

pub data Gap { count: Count, from: Stance, to: Stance, rhythm: Rhythm }

// Returns up to `limit` bridges, with the fewest steps first. Ties go by the vocabulary's order,
// with the left foot before the right.
pub fn find(gap: Gap, vocabulary: [Step], limit: Size) -> List<Phrase> {
  // It always gives an answer. The recursion is one call deep for each of at most 64 steps.
  claim terminates
  claim never panics except ["deep recursion"]

  claim every bridge in result { fills(bridge, gap) and uses_only(bridge, vocabulary) }
  claim every bridge in result { rests_only_when_needed(bridge.entries) }
  claim result.size <= limit and is_shortest_first(result)

  // No bridge is missed.
  claim every bridge: Phrase {
    if fills(bridge, gap) and uses_only(bridge, vocabulary) {
      accounts_for(result, limit, danced(bridge))
    }
  } by {
    a_bridge_follows_its_route(bridge, 0, gap, vocabulary)
    prove route_of(bridge, 0).steps == danced(bridge)
  }

  deadlines = Deadlines(gap, vocabulary)
  search = Search { gap, vocabulary, deadlines, limit }
  var found = List<Phrase>()
  for steps in 1..=gap.rhythm.onsets.size {
    invariant every offer in found { danced(offer).size < steps }
    invariant search.has_found_all_under(found, steps)

    search.complete(Phrase(gap.count, gap.from), 0, steps, edit found)
  }

  found
}

// ## What a bridge has to be

pub spec fn fills(bridge: Phrase, gap: Gap) -> Bool {
  bridge.first_count == gap.count
    and bridge.first_stance == gap.from
    and bridge.last_stance() == gap.to
    and sounds_just(bridge, gap.rhythm)
}

pub spec fn sounds_just(bridge: Phrase, rhythm: Rhythm) -> Bool {
  bridge.length() == rhythm.length and heard(bridge.entries) == rhythm.onsets
}

pub spec fn uses_only(bridge: Phrase, vocabulary: [Step]) -> Bool {
  every entry in bridge.entries {
    if entry.move is :dance(_, timed) { vocabulary.has(timed.step) }
  }
}

// A rest after a step means that its last sound's room is longer than the step allows, and that the
// sound has its own length. One rest never follows another.
pub spec fn rests_only_when_needed(entries: [Entry]) -> Bool {
  every i in 1..entries.size {
    if entries[i].move is :rest(rest) {
      entries[i - 1].move is :dance(_, timed) and needs_rest(timed, rest)
    }
  }
}

spec fn needs_rest(timed: TimedStep, rest: Int) -> Bool {
  last = timed.step.sounds.size - 1
  own = length_of(timed.step.rhythm, last)
  length_of(timed.rhythm(), last) == own and not timed.step.may_last(last, own + rest)
}

pub data Choice { foot: Foot, step: Step }

// A phrase's steps, each with its foot. In a bridge, these settle the lengths and the rests.
pub spec fn danced(phrase: Phrase) -> [Choice] { steps_in(phrase.entries) }

spec fn steps_in(entries: [Entry]) -> [Choice] { entries.flat_map(entry => step_of(entry.move)) }

spec fn step_of(move: Move) -> [Choice] {
  if move is :dance(foot, timed) { [Choice { foot, step: timed.step }] } else { [] }
}

pub spec fn is_shortest_first(offers: [Phrase]) -> Bool {
  every later in 0..offers.size {
    every earlier in 0..later { danced(offers[earlier]).size <= danced(offers[later]).size }
  }
}

// These steps are offered, unless the list is full of bridges that have no more steps.
pub spec fn accounts_for(offers: [Phrase], limit: Int, steps: [Choice]) -> Bool {
  is_offered(offers, steps)
    or (offers.size == limit and every offer in offers { danced(offer).size <= steps.size })
}

spec fn is_offered(offers: [Phrase], steps: [Choice]) -> Bool {
  any offer in offers { danced(offer) == steps }
}

// The time of every sound.
spec fn heard(entries: [Entry]) -> [Int] {
  last = entries.last() else return []
  heard(entries[..entries.size - 1]) + sounds_of(last.move, last.ends)
}

// ## Fitting one step

// Returns when a step has to start, for its sounds to be the rhythm's own from `sound` on. Returns
// none if it doesn't allow the lengths between them, or if it would reach outside the rhythm.
fn start_time(step: Step, rhythm: Rhythm, sound: Size) -> Ticks? {
  claim (result is not none) == lines_up(step, rhythm, sound)
  claim if result is some(starts) { starts == due(step, rhythm, sound) }

  last = step.sounds.size - 1
  if sound + last >= rhythm.onsets.size { return none }
  starts = rhythm.onsets[sound] - step.rhythm.onsets[0]
  if starts < 0 or rhythm.onsets[sound + last] + step.shortest(last) > rhythm.length { return none }
  for i in 0..last {
    if not step.allows(i, rhythm.time_after(sound + i)) { return none }
  }

  starts
}

spec fn due(step: Step, rhythm: Rhythm, sound: Int) -> Int {
  (rhythm.onsets.get(sound) else 0) - step.rhythm.onsets[0]
}

spec fn earliest_end(step: Step, rhythm: Rhythm, sound: Int) -> Int {
  last = step.sounds.size - 1
  (rhythm.onsets.get(sound + last) else 0) + step.shortest(last)
}

spec fn lines_up(step: Step, rhythm: Rhythm, sound: Int) -> Bool {
  0 <= sound <= rhythm.onsets.size - step.sounds.size
    and 0 <= due(step, rhythm, sound)
    and earliest_end(step, rhythm, sound) <= rhythm.length
    and every i in 0..step.sounds.size - 1 { step.allows(i, rhythm.time_after(sound + i)) }
}

// A place partway through a bridge. `sound` is the first of the rhythm's that is still to come.
data Place { sound: Size, time: Ticks, stance: Stance }

// The earliest place after a step that lines up with the rhythm here.
fn Place.after(self, foot: Foot, step: Step, rhythm: Rhythm) -> Place? {
  last = step.sounds.size - 1
  Place {
    sound: @sound + step.sounds.size,
    time: rhythm.onsets[@sound + last] + step.shortest(last),
    stance: try step.footwork.stance_after(foot, @stance),
  }
}

// ## Working back from the end

// For each sound, stance and number of steps, the latest time from which that many steps finish a
// bridge. She can always wait, so any earlier time does too.
type Deadlines { latest: List<List<List<Ticks?>>> }
  claim every by_stance in @latest {
    by_stance.size == 3 and every by_steps in by_stance { by_steps.size == @latest.size }
  }

fn Deadlines.new(gap: Gap, vocabulary: [Step]) -> Deadlines {
  claim result.is_sized_for(gap) and result.allows_routes_from(0, gap, vocabulary)

  sounds = gap.rhythm.onsets.size
  by_steps: List<Ticks?> = List.filled(sounds + 1, none)
  var deadlines = Deadlines {
    latest: List.filled(sounds + 1, List.filled(Stance.all.size, by_steps)),
  }

  for sound in reverse 0..sounds {
    // The routes from the later sounds are all known.
    invariant deadlines.allows_routes_from(sound, gap, vocabulary)

    for i, step in vocabulary {
      invariant deadlines.allows_routes_from(sound + 1, gap, vocabulary)
      invariant deadlines.allows_openings(sound, vocabulary[..i], Stance.all, gap, vocabulary)

      time = start_time(step, gap.rhythm, sound) else continue
      spec before = deadlines
      for j, stance in Stance.all {
        invariant deadlines.allows_all_of(before, gap)
        invariant deadlines.allows_openings(sound, [step], Stance.all[..j], gap, vocabulary)

        deadlines.consider(gap, Place { sound, time, stance }, step)
      }
    }
  }

  deadlines
}

fn Deadlines.consider(edit self, gap: Gap, place: Place, step: Step) {
  proved require @is_sized_for(gap) and lines_up(step, gap.rhythm, place.sound)
  proved require place.time == due(step, gap.rhythm, place.sound)
  claim @is_sized_for(gap) and @allows_all_of(old self, gap)
  claim @allows_step_before(old self, gap, place, step, Foot.all, gap.rhythm.onsets.size)

  for i, foot in Foot.all {
    invariant @allows_all_of(old self, gap)
    invariant @allows_step_before(old self, gap, place, step, Foot.all[..i], gap.rhythm.onsets.size)

    next = place.after(foot, step, gap.rhythm) else continue
    spec before = self
    for steps in 0..=gap.rhythm.onsets.size - next.sound {
      invariant @allows_all_of(before, gap)
      invariant @allows_step_before(before, gap, place, step, [foot], steps)

      if @can_finish(gap, next, steps) and not @can_finish(gap, place, steps + 1) {
        @latest[place.sound][Int(place.stance)][steps + 1] = place.time
      }
    }
  }
}

fn Deadlines.can_finish(self, gap: Gap, place: Place, steps: Size) -> Bool {
  claim result == @allows(gap, place.sound, place.time, place.stance, steps)

  if steps == 0 {
    return place.sound == gap.rhythm.onsets.size and place.stance == gap.to
  }

  @latest[place.sound][Int(place.stance)][steps] is some(deadline) and place.time <= deadline
}

// ## Building from the start

data Search { gap: Gap, vocabulary: [Step], deadlines: Deadlines, limit: Size }

// Adds the bridges that begin with `begun`, and go on from `sound` with exactly this many steps.
fn Search.complete(self, begun: Phrase, sound: Size, steps: Size, edit found: List<Phrase>) {
  proved require sound <= @gap.rhythm.onsets.size and steps <= @gap.rhythm.onsets.size
  proved require @deadlines.is_sized_for(@gap)
  proved require begun.length() <= @gap.rhythm.length and begun.sounds_and_rests() <= 2 * sound
  proved require begun.first_count == @gap.count and begun.first_stance == @gap.from
  proved require heard(begun.entries) == @gap.rhythm.onsets[..sound]
  proved require uses_only(begun, @vocabulary) and is_unsettled(begun)
  proved require if steps == 0 {
    sound == @gap.rhythm.onsets.size and begun.last_stance() == @gap.to and found.size < @limit
  }

  proved require found.size <= @limit and @deadlines.allows_routes_from(0, @gap, @vocabulary)
  proved require every bridge in found { fills(bridge, @gap) and uses_only(bridge, @vocabulary) }
  proved require every bridge in found { rests_only_when_needed(bridge.entries) }

  claim terminates
  claim never panics except ["deep recursion"]
  claim every bridge in found { fills(bridge, @gap) and uses_only(bridge, @vocabulary) }
  claim every bridge in found { rests_only_when_needed(bridge.entries) }
  claim @has_added(found, old found, danced(begun).size + steps)
  claim every route: Route {
    if @is_way_on(route, begun, sound, steps) and found.size < @limit {
      is_offered(found, danced(begun) + route.steps)
    }
  }

  if steps == 0 {
    return found.push(continued_until(begun, @gap.rhythm.length))
  }

  for i, step in @vocabulary {
    invariant @has_added(found, old found, danced(begun).size + steps)
    invariant @has_tried(@vocabulary[..i], Foot.all, found, begun, sound, steps)

    time = start_time(step, @gap.rhythm, sound) else continue
    if time < begun.length() { continue }
    spec before = found
    for j, foot in Foot.all {
      invariant @has_added(found, before, danced(begun).size + steps)
      invariant @has_tried([step], Foot.all[..j], found, begun, sound, steps)

      if found.size >= @limit { return }
      next = Place { sound, time, stance: begun.last_stance() }.after(foot, step, @gap.rhythm)
        else continue
      if not @deadlines.can_finish(@gap, next, steps - 1) { continue }
      timing = @gap.rhythm.excerpt(sound, next.sound, time, next.time)
      longer = followed_by(continued_until(begun, time), :dance(foot, TimedStep(step, timing)))
      prove danced(longer) == danced(begun) + [Choice { foot, step }]
      prove every route: Route {
        if @is_way_on(route, begun, sound, steps) and route.opens_with([step], [foot]) {
          @is_way_on(route.onward(@gap), longer, next.sound, steps - 1)
            and danced(longer) + route.onward(@gap).steps == danced(begun) + route.steps
        }
      }

      // allow(deep-input): each call takes at least one of a rhythm's 64 sounds.
      @complete(longer, next.sound, steps - 1, edit found)
    }
  }
}

// Settles the phrase's last sound, whose room ends at this time, and rests for any that's left.
fn continued_until(phrase: Phrase, time: Ticks) -> Phrase {
  // It needs room for one rest, under the limit that the claims on `Phrase.push` spell out.
  proved require is_unsettled(phrase)
    and phrase.length() <= time
    and phrase.sounds_and_rests() < 5_000
  claim terminates
  claim never panics
  claim result.first_count == phrase.first_count and result.first_stance == phrase.first_stance
  claim result.length() == time and result.last_stance() == phrase.last_stance()
  claim heard(result.entries) == heard(phrase.entries) and danced(result) == danced(phrase)
  claim every vocabulary: List<Step> {
    if uses_only(phrase, vocabulary) { uses_only(result, vocabulary) }
  }

  claim result.sounds_and_rests() <= phrase.sounds_and_rests() + 1
    and rests_only_when_needed(result.entries)

  var earlier = phrase
  some(:dance(foot, timed)) = earlier.pop() else return rested_until(phrase, time)
  rested_until(followed_by(earlier, :dance(foot, settled(timed, time - earlier.length()))), time)
}

// The step has this much time from its start. Its last sound fills its room if the step allows
// that, and otherwise has its own length.
fn settled(timed: TimedStep, time: Ticks) -> TimedStep {
  proved require timed.rhythm().length <= time
  claim result.step == timed.step and result.rhythm().onsets == timed.rhythm().onsets
  claim result.rhythm().length <= time
  claim if result.rhythm().length < time { needs_rest(result, time - result.rhythm().length) }

  step = timed.step
  last = step.sounds.size - 1
  room = time - timed.rhythm().onsets[last]
  length = if step.allows(last, room) { room } else { step.rhythm.time_after(last) }
  TimedStep(step, timed.rhythm().with_last_length(length))
}

fn rested_until(phrase: Phrase, time: Ticks) -> Phrase {
  if time == phrase.length() { phrase } else { followed_by(phrase, :rest(time - phrase.length())) }
}

fn followed_by(phrase: Phrase, move: Move) -> Phrase {
  claim heard(result.entries) == heard(phrase.entries) + sounds_of(move, result.length())
  claim danced(result) == danced(phrase) + step_of(move)

  var longer = phrase
  longer.push(move) catch _ {
    panic("the search only picks moves that can be danced in the gap")
  }

  longer
}

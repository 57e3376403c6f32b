// Why the search misses no bridge. Every bridge follows a route, the deadlines allow every route,
// and the search follows each route that they allow.
part of bridges

// ## Routes

// A place partway through a bridge, and the steps to dance from there. Each waits until its sounds
// are due.
spec data Route { sound: Int, time: Int, stance: Stance, steps: List<Choice> }

spec fn Route.finishes(self, gap: Gap, vocabulary: [Step]) -> Bool {
  claim if result { @sound + @steps.size <= gap.rhythm.onsets.size }
  decreases @steps.size

  Choice { foot, step } =
    @steps.first() else return @sound == gap.rhythm.onsets.size and @stance == gap.to
  vocabulary.has(step)
    and lines_up(step, gap.rhythm, @sound)
    and @time <= due(step, gap.rhythm, @sound)
    and step.footwork.stance_after(foot, @stance) is not none
    and @onward(gap).finishes(gap, vocabulary)
}

// What's left of a route after its first step.
spec fn Route.onward(self, gap: Gap) -> Route {
  Choice { foot, step } = @steps.first() else return self
  Route {
    sound: @sound + step.rhythm.onsets.size,
    time: earliest_end(step, gap.rhythm, @sound),
    stance: step.footwork.stance_after(foot, @stance) else @stance,
    steps: @steps[1..],
  }
}

// Whether its first step is one of these, on one of these feet.
spec fn Route.opens_with(self, steps: [Step], feet: [Foot]) -> Bool {
  @steps.first() is some(Choice { foot, step }) and steps.has(step) and feet.has(foot)
}

// ## The deadlines

spec fn Deadlines.is_sized_for(self, gap: Gap) -> Bool {
  @latest.size == gap.rhythm.onsets.size + 1
}

spec fn Deadlines.allows(
  self,
  gap: Gap,
  sound: Int,
  time: Int,
  stance: Stance,
  steps: Int,
) -> Bool {
  if steps == 0 { return sound == gap.rhythm.onsets.size and stance == gap.to }
  @latest.get(sound) is some(by_stance)
    and by_stance.get(Int(stance)) is some(by_steps)
    and by_steps.get(steps) is some(some(deadline))
    and time <= deadline
}

spec fn Deadlines.allows_route(self, gap: Gap, route: Route) -> Bool {
  @allows(gap, route.sound, route.time, route.stance, route.steps.size)
}

spec fn Deadlines.allows_all_of(self, before: Deadlines, gap: Gap) -> Bool {
  every route: Route {
    if before.allows_route(gap, route) { @allows_route(gap, route) }
  }
}

// No route that finishes from this sound, or from a later one, is ruled out.
spec fn Deadlines.allows_routes_from(self, sound: Int, gap: Gap, vocabulary: [Step]) -> Bool {
  every route: Route {
    if route.finishes(gap, vocabulary) and route.sound >= sound { @allows_route(gap, route) }
  }
}

// Nor is one that opens at this sound with one of these steps, from one of these stances.
spec fn Deadlines.allows_openings(
  self,
  sound: Int,
  steps: [Step],
  stances: [Stance],
  gap: Gap,
  vocabulary: [Step],
) -> Bool {
  every route: Route {
    if route.finishes(gap, vocabulary)
        and route.sound == sound
        and route.opens_with(steps, Foot.all)
        and stances.has(route.stance) {
      @allows_route(gap, route)
    }
  }
}

// This step may be danced at this place, on any of these feet that can, ahead of each route that
// `onward` allows. A route has at least one sound for each of its steps.
spec fn Deadlines.allows_step_before(
  self,
  onward: Deadlines,
  gap: Gap,
  place: Place,
  step: Step,
  feet: [Foot],
  most_steps: Int,
) -> Bool {
  every route: Route {
    if route.sound == place.sound
        and route.time <= place.time
        and route.stance == place.stance
        and route.opens_with([step], feet)
        and step.footwork.stance_after(route.steps[0].foot, route.stance) is not none
        and route.steps.size <= most_steps
        and route.onward(gap).sound + route.steps.size - 1 <= gap.rhythm.onsets.size
        and onward.allows_route(gap, route.onward(gap)) {
      @allows_route(gap, route)
    }
  }
}

// ## The search

// A bridge that's being built has no rest at its end, since that depends on what comes next.
spec fn is_unsettled(begun: Phrase) -> Bool {
  rests_only_when_needed(begun.entries) and begun.entries.last()?.move is not some(:rest(_))
}

// Whether the route finishes `begun`, from this sound and with this many steps.
spec fn Search.is_way_on(self, route: Route, begun: Phrase, sound: Int, steps: Int) -> Bool {
  route.finishes(@gap, @vocabulary)
    and route.sound == sound
    and route.time == begun.length()
    and route.stance == begun.last_stance()
    and route.steps.size == steps
}

// Unless the list is full, it has each way on that opens with one of these steps and feet.
spec fn Search.has_tried(
  self,
  openings: [Step],
  feet: [Foot],
  found: [Phrase],
  begun: Phrase,
  sound: Int,
  steps: Int,
) -> Bool {
  every route: Route {
    if @is_way_on(route, begun, sound, steps)
        and route.opens_with(openings, feet)
        and found.size < @limit {
      is_offered(found, danced(begun) + route.steps)
    }
  }
}

// `found` is `before` and then bridges of this many steps, up to the limit.
spec fn Search.has_added(self, found: [Phrase], before: [Phrase], steps: Int) -> Bool {
  before.is_prefix_of(found)
    and found.size <= @limit
    and every i in before.size..found.size { danced(found[i]).size == steps }
}

spec fn Search.has_found_all_under(self, found: [Phrase], steps: Int) -> Bool {
  every route: Route {
    if route.finishes(@gap, @vocabulary)
        and route.sound == 0
        and route.time == 0
        and route.stance == @gap.from
        and route.steps.size < steps {
      accounts_for(found, @limit, route.steps)
    }
  }
}

// ## A bridge's own route

// The route that a bridge follows after this many of its moves.
spec fn route_of(bridge: Phrase, moves: Int) -> Route {
  done = moves.clamp(0, bridge.entries.size)
  Route {
    sound: heard(bridge.entries[..done]).size,
    time: if done == 0 { 0 } else { bridge.entries[done - 1].ends },
    stance: if done == 0 { bridge.first_stance } else { bridge.entries[done - 1].leaves },
    steps: steps_in(bridge.entries[done..]),
  }
}

proof fn a_bridge_follows_its_route(bridge: Phrase, moves: Size, gap: Gap, vocabulary: [Step]) {
  require fills(bridge, gap) and uses_only(bridge, vocabulary) and moves <= bridge.entries.size
  claim route_of(bridge, moves).finishes(gap, vocabulary)
  decreases bridge.entries.size - moves

  entry = bridge.entries.get(moves) else return
  a_bridge_follows_its_route(bridge, moves + 1, gap, vocabulary)
  phrases.ends_in_order(bridge, moves, bridge.entries.size - 1)
  heard_in_order(bridge.entries, moves + 1)
  route = route_of(bridge, moves)
  prove heard(bridge.entries[..moves + 1])
    == heard(bridge.entries[..moves]) + sounds_of(entry.move, entry.ends)
  if entry.move is :dance(_, timed) {
    prove due(timed.step, gap.rhythm, route.sound) == route.time
    prove route.steps == step_of(entry.move) + route_of(bridge, moves + 1).steps

    // The route may be ready sooner than the bridge is, since it keeps each last sound shortest.
    soonest = earliest_end(timed.step, gap.rhythm, route.sound)
    prove soonest <= entry.ends
    prove route.onward(gap) == Route { ..route_of(bridge, moves + 1), time: soonest }
  } else {
    prove route.steps == route_of(bridge, moves + 1).steps
  }
}

proof fn heard_in_order(entries: [Entry], moves: Size) {
  require moves <= entries.size
  claim heard(entries[..moves]).is_prefix_of(heard(entries))

  if moves < entries.size { heard_in_order(entries[..entries.size - 1], moves) }
}

// Why the two passes in ways.stet find a day whenever there is one. Nothing here runs.
part of ways

spec fn is_in_order(trips: [Trip]) -> Bool {
  every j in 0..trips.size {
    every i in 0..j { chain.is_no_later(trips[i], trips[j]) }
  }
}

// ## The pass back

spec fn LastBuses.buses(self, is_rested: Bool) -> Map<Text, Moment> {
  if is_rested { @after_break } else { @before_break }
}

spec fn LastBuses.leads_on(self, trip: Trip, is_rested: Bool, goal: Goal) -> Bool {
  if is_rested { @can_finish(trip, goal) } else { @can_rest_and_finish(trip, goal) }
}

// Whether these are the last buses among `trips[from..]`: none is later, and each is one of those.
spec fn LastBuses.sums_up(self, trips: [Trip], from: Int, goal: Goal) -> Bool {
  require 0 <= from

  every is_rested: Bool {
    (every i in from..trips.size {
      if @leads_on(trips[i], is_rested, goal) {
        is_in_time(@buses(is_rested), trips[i].origin, trips[i].departs)
      }
    })
      and every terminal: Text {
        if @buses(is_rested).get(terminal) is some(departs) {
          any i in from..trips.size {
            (trips[i].origin, trips[i].departs) == (terminal, departs)
              and @leads_on(trips[i], is_rested, goal)
          }
        }
      }
  }
}

spec fn LastBuses.adds_to(self, before: LastBuses, trip: Trip, goal: Goal) -> Bool {
  every is_rested: Bool {
    every terminal: Text {
      is_new = terminal == trip.origin
        and not before.buses(is_rested).has(terminal)
        and before.leads_on(trip, is_rested, goal)
      @buses(is_rested).get(terminal)
        == if is_new { some(trip.departs) } else { before.buses(is_rested).get(terminal) }
    }
  }
}

// Nobody can catch a bus after riding one that leaves no earlier.
proof fn later_trips_are_settled(
  before: LastBuses,
  after: LastBuses,
  noted: Trip,
  later: Trip,
  goal: Goal,
) {
  require after.adds_to(before, noted, goal) and noted.departs <= later.departs
  claim after.can_finish(later, goal) == before.can_finish(later, goal)
  claim after.can_rest_and_finish(later, goal) == before.can_rest_and_finish(later, goal)

  prove after.buses(true).get(later.destination) == before.buses(true).get(later.destination)
    or (before.buses(true).get(later.destination) is none
      and after.buses(true).get(later.destination) == noted.departs)
  prove after.buses(false).get(later.destination) == before.buses(false).get(later.destination)
    or (before.buses(false).get(later.destination) is none
      and after.buses(false).get(later.destination) == noted.departs)
}

proof fn noting_sums_up(before: LastBuses, after: LastBuses, trips: [Trip], at: Int, goal: Goal) {
  require 0 <= at < trips.size and is_in_order(trips)
  require before.sums_up(trips, at + 1, goal) and after.adds_to(before, trips[at], goal)
  claim after.sums_up(trips, at, goal)

  prove every i in at..trips.size {
    after.can_finish(trips[i], goal) == before.can_finish(trips[i], goal)
      and after.can_rest_and_finish(trips[i], goal) == before.can_rest_and_finish(trips[i], goal)
  } by {
    later_trips_are_settled(before, after, trips[at], trips[i], goal)
  }
}

// ## The pass forward

// Whether no break is wanted, or one fits before one of the first `done` rides.
spec fn Goal.has_rested(self, rides: [Trip], done: Int) -> Bool {
  require done <= rides.size

  @wishes.break_wish is none
    or any i in 0..done { @can_rest_before(rides[i], rides.get(i - 1)?.arrives) }
}

// Whether `trip` can be caught after the first `done` rides, and leaves a way.
spec fn Ways.could_follow(self, start: Availability, rides: [Trip], done: Int, trip: Trip) -> Bool {
  require 0 <= done <= rides.size

  is_rested =
    @goal.has_rested(rides, done) or @goal.can_rest_before(trip, rides.get(done - 1)?.arrives)
  chain.fits(rides, done, trip, start, @goal.changing) and @leaves_a_way(trip, is_rested)
}

// Whether a ride is the earliest trip that could follow those before it.
spec fn Ways.is_choice(self, start: Availability, rides: [Trip], i: Int) -> Bool {
  require 0 <= i < rides.size

  @trips.has(rides[i]) and @could_follow(start, rides, i, rides[i]) and every trip in @trips {
    if @could_follow(start, rides, i, trip) { chain.is_no_later(rides[i], trip) }
  }
}

pub spec fn Ways.gives(self, start: Availability, rides: [Trip]) -> Bool {
  start.finish_by == @goal.finish_by
    and (every i in 0..rides.size { @is_choice(start, rides, i) })
    and every trip in @trips { not @could_follow(start, rides, rides.size, trip) }
}

// ## What follows for the wishes

// The last ride left a way, and no trip follows it, so the way was to stop there.
pub proof fn keeps_wishes(search: Ways, start: Availability, rides: [Trip]) {
  require search.gives(start, rides)
  claim rides.is_empty() or search.goal.wishes.are_kept_by(rides, search.goal.changing)

  if rides.last() is some(last) {
    goal = search.goal
    is_rested = goal.has_rested(rides, rides.size)
    prove search.is_choice(start, rides, rides.size - 1)
    prove search.leaves_a_way(last, is_rested)
    prove not is_in_time(
      search.last_buses.buses(false),
      last.destination,
      last.arrives + goal.changing,
    )
    prove if is_rested {
      not is_in_time(search.last_buses.buses(true), last.destination, last.arrives + goal.changing)
    }

    prove if goal.ready_after_break(last.arrives) is some(ready) {
      not is_in_time(search.last_buses.buses(true), last.destination, ready)
    }

    prove goal.wishes.may_end_with(last)
    prove if goal.wishes.break_wish is some(wish) {
      any position in 0..=rides.size { wish.at(rides, position, goal.changing) is not none }
    }
  }
}

spec fn Ways.is_way(self, start: Availability, other: [Trip]) -> Bool {
  start.finish_by == @goal.finish_by
    and chain.connects(other, start, @goal.changing)
    and @goal.wishes.are_kept_by(other, @goal.changing)
    and every ride in other { @trips.has(ride) }
}

// Going back from its end, each ride of a chain that keeps the wishes is seen to leave a way.
proof fn way_is_seen(search: Ways, start: Availability, other: [Trip], i: Int) {
  require search.is_way(start, other) and 0 <= i < other.size
  claim search.last_buses.can_finish(other[i], search.goal)
  claim search.goal.has_rested(other, i + 1)
    or search.last_buses.can_rest_and_finish(other[i], search.goal)

  prove chain.fits(other, i, other[i], start, search.goal.changing)

  if i + 1 < other.size {
    way_is_seen(search, start, other, i + 1)
    next = other[i + 1]
    prove chain.fits(other, i + 1, next, start, search.goal.changing)
    prove is_in_time(search.last_buses.buses(true), next.origin, next.departs)
    prove search.goal.has_rested(other, i + 2)
      or is_in_time(search.last_buses.buses(false), next.origin, next.departs)
  }
}

pub proof fn misses_no_way(search: Ways, start: Availability, rides: [Trip], other: [Trip]) {
  require search.gives(start, rides) and search.is_way(start, other)
  claim chain.is_no_worse(rides, other)

  prove every i in 0..other.size {
    if i <= rides.size and rides[..i] == other[..i] {
      search.could_follow(start, rides, i, other[i])
    }
  } by {
    way_is_seen(search, start, other, i)
    prove every j in 0..i { rides[j] == other[j] }
    prove search.goal.has_rested(rides, i) == search.goal.has_rested(other, i)
  }
}

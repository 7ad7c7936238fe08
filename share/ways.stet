// Which trips leave a way to keep a surveyor's wishes. That doesn't depend on where they start, so
// one pass back through the timetable serves every terminal.
part way_lemmas

import ./chain { Availability, Trip }
import ./wishes { Wishes }

data Goal { finish_by: Moment, changing: Duration, wishes: Wishes } where changing >= 0s

// By terminal, when the last bus leaves that still leads to the goal. Anyone who is there by then
// can wait for it, so nothing else about the later trips matters.
data LastBuses {
  after_break: Map<Text, Moment> = Map(),   // for someone who has had their break, or wants none
  before_break: Map<Text, Moment> = Map(),  // for someone who still has to have it
}

// `trips` is in the order that they're preferred.
pub type Ways { trips: List<Trip>, goal: Goal, last_buses: LastBuses }
  claim is_in_order(@trips) and @last_buses.sums_up(@trips, 0, @goal)

pub fn Ways.new(open: [Trip], finish_by: Moment, changing: Duration, wishes: Wishes) -> Ways {
  require changing >= 0s

  claim result.goal == Goal { finish_by, changing, wishes }
  claim every trip: Trip { result.trips.has(trip) == open.has(trip) }

  goal = Goal { finish_by, changing, wishes }
  trips = open.sorted_by(trip => (trip.departs, trip.arrives, trip.id[..]))
  var last_buses = LastBuses {}
  for at, trip in reverse trips {
    invariant last_buses.sums_up(trips, at, goal)

    spec before = last_buses
    last_buses.note(trip, goal)
    proof noting_sums_up(before, last_buses, trips, at, goal)
  }

  Ways { trips, goal, last_buses }
}

// Builds a day by repeatedly taking the earliest trip that can be caught and leaves a way.
pub fn Ways.day_from(self, terminal: Str, ready: Moment) -> List<Trip> {
  spec start = Availability { terminal, ready, finish_by: @goal.finish_by }
  claim @gives(start, result)

  var rides = List<Trip>(), free = Availability { terminal, ready, finish_by: @goal.finish_by }
  var has_rested = @goal.wishes.break_wish is none
  for at, trip in @trips {
    invariant every i in 0..rides.size { @is_choice(start, rides, i) }
    invariant every j in 0..at { not @could_follow(start, rides, rides.size, @trips[j]) }
    invariant has_rested == @goal.has_rested(rides, rides.size)
    invariant free
      == if rides.last() is some(last) { start.after(last, @goal.changing) } else { start }

    if not free.can_catch(trip) { continue }
    is_rested = has_rested or @goal.can_rest_before(trip, rides.last()?.arrives)
    if not @leaves_a_way(trip, is_rested) { continue }
    (free, has_rested) = (free.after(trip, @goal.changing), is_rested)
    rides.push(trip)
  }

  rides
}

fn Ways.leaves_a_way(self, trip: Trip, is_rested: Bool) -> Bool {
  if is_rested {
    @last_buses.can_finish(trip, @goal)
  } else {
    @last_buses.can_rest_and_finish(trip, @goal)
  }
}

fn Goal.ready_after_break(self, arrived: Moment?) -> Moment? {
  (try @wishes.break_wish).ready_again(arrived, @changing)
}

fn Goal.can_rest_before(self, trip: Trip, arrived: Moment?) -> Bool {
  @ready_after_break(arrived) is some(ready) and ready <= trip.departs
}

// Every trip that leaves later than this one has been noted already.
fn LastBuses.note(edit self, trip: Trip, goal: Goal) {
  claim @adds_to(old self, trip, goal)

  if not @after_break.has(trip.origin) and @can_finish(trip, goal) {
    @after_break[trip.origin] = trip.departs
  }

  if not @before_break.has(trip.origin) and @can_rest_and_finish(trip, goal) {
    @before_break[trip.origin] = trip.departs
  }
}

// Whether someone who takes this trip can finish where they wish, within their hours.
fn LastBuses.can_finish(self, trip: Trip, goal: Goal) -> Bool {
  trip.arrives <= goal.finish_by
    and (goal.wishes.may_end_with(trip)
      or is_in_time(@after_break, trip.destination, trip.arrives + goal.changing))
}

// Whether they can also have their break, either straight after this trip or after a later one.
fn LastBuses.can_rest_and_finish(self, trip: Trip, goal: Goal) -> Bool {
  if not @can_finish(trip, goal) { return false }
  if is_in_time(@before_break, trip.destination, trip.arrives + goal.changing) { return true }
  ready = goal.ready_after_break(trip.arrives) else return false
  goal.wishes.may_end_with(trip) or is_in_time(@after_break, trip.destination, ready)
}

fn is_in_time(last_buses: Map<Text, Moment>, terminal: Str, ready: Moment) -> Bool {
  last_buses.get(terminal) is some(departs) and ready <= departs
}

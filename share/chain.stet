// How trips are chained into a day's work.
import ./ways { Ways }
import ./wishes { Wishes }

// `origin` and `destination` are terminals' ids.
pub data Trip {
  key id: Text,
  route: Text,
  origin: Text,
  departs: Moment,
  destination: Text,
  arrives: Moment,
} where departs < arrives

pub fn Trip.has_left(self, now: Moment) -> Bool { @departs <= now }

// Where and when a surveyor can begin, and when they must finish.
pub data Availability { terminal: Text, ready: Moment, finish_by: Moment }

pub fn Availability.can_catch(self, trip: Trip) -> Bool {
  trip.origin == @terminal and @ready <= trip.departs and trip.arrives <= @finish_by
}

// Where and when the surveyor can begin again, once they've ridden `trip` and changed.
pub fn Availability.after(self, trip: Trip, changing: Duration) -> Availability {
  Availability { terminal: trip.destination, ready: trip.arrives + changing, finish_by: @finish_by }
}

pub fn Availability.extended_by(self, extra: Duration) -> Availability {
  Availability { ..self, finish_by: @finish_by + extra }
}

// Whether the rides make an unbroken day. This is the rule that `build` is proved against, so the
// two share no code.
pub fn connects(rides: [Trip], start: Availability, changing: Duration) -> Bool {
  claim result == (every i in 0..rides.size { fits(rides, i, rides[i], start, changing) })

  for i, ride in rides {
    if not fits(rides, i, ride, start, changing) { return false }
  }

  true
}

// Whether `trip` could follow the first `done` rides.
pub fn fits(rides: [Trip], done: Int, trip: Trip, start: Availability, changing: Duration) -> Bool {
  require 0 <= done <= rides.size

  if trip.arrives > start.finish_by { return false }
  if done == 0 {
    return trip.origin == start.terminal and trip.departs >= start.ready
  }

  previous = rides[done - 1]
  trip.origin == previous.destination and trip.departs >= previous.arrives + changing
}

// The order in which trips are preferred. Ids sort in the order that their trips were listed.
pub spec fn is_no_later(a: Trip, b: Trip) -> Bool {
  if a.departs != b.departs { return a.departs < b.departs }
  if a.arrives != b.arrives { return a.arrives < b.arrives }
  a.id <= b.id
}

// Whether the day does right by `trip`: it takes no later one when that could be caught, and
// doesn't end while that's still there to catch.
pub spec fn considers(rides: [Trip], trip: Trip, start: Availability, changing: Duration) -> Bool {
  not fits(rides, rides.size, trip, start, changing) and every i in 0..rides.size {
    if fits(rides, i, trip, start, changing) { is_no_later(rides[i], trip) }
  }
}

// Whether the day does right by `other`, a chain that keeps the wishes: wherever that goes on from
// the same rides, so does the day, and by no later a trip. So the day isn't empty.
pub spec fn is_no_worse(rides: [Trip], other: [Trip]) -> Bool {
  every i in 0..other.size {
    if i <= rides.size and rides[..i] == other[..i] {
      i < rides.size and is_no_later(rides[i], other[i])
    }
  }
}

// The first trip to leave that can be caught. If two leave together, it's the first to arrive, and
// then the first that was listed.
pub fn earliest(open: [Trip], free: Availability) -> Trip? {
  claim (result is none) == (every trip in open { not free.can_catch(trip) })
  claim if result is some(best) {
    open.has(best) and free.can_catch(best) and every trip in open {
      if free.can_catch(trip) { is_no_later(best, trip) }
    }
  }

  var best: Trip? = none
  for trip in open {
    if not free.can_catch(trip) { continue }
    if best is some(rival)
        and (rival.departs, rival.arrives, rival.id[..])
          <= (trip.departs, trip.arrives, trip.id[..]) {
      continue
    }

    best = trip
  }

  best
}

// Builds a day by repeatedly taking the earliest of the open trips that the surveyor can catch, and
// that still leaves a way to keep their wishes.
pub fn build(
  open: [Trip],
  start: Availability,
  changing: Duration,
  wishes: Wishes = Wishes {},
) -> List<Trip> {
  require changing >= 0s

  claim connects(result, start, changing)
  claim every ride in result { open.has(ride) }
  claim if wishes.is_empty() {
    every trip in open { considers(result, trip, start, changing) }
  }

  claim result.is_empty() or wishes.are_kept_by(result, changing)
  claim every other: List<Trip> {
    if connects(other, start, changing)
        and wishes.are_kept_by(other, changing)
        and every ride in other { open.has(ride) } {
      is_no_worse(result, other)
    }
  }

  search = Ways(open, start.finish_by, changing, wishes)
  rides = search.day_from(start.terminal, start.ready)
  proof ways.keeps_wishes(search, start, rides)
  prove every other: List<Trip> {
    if connects(other, start, changing)
        and wishes.are_kept_by(other, changing)
        and every ride in other { open.has(ride) } {
      is_no_worse(rides, other)
    }
  } by {
    ways.misses_no_way(search, start, rides, other)
  }

  rides
}

// The harm that `connects` is there to prevent: nobody is due on a bus before they've got off an
// earlier one, or outside their hours.
pub proof fn can_be_ridden(rides: [Trip], start: Availability, changing: Duration, later: Int) {
  require connects(rides, start, changing) and changing >= 0s and 0 <= later < rides.size
  claim every earlier in 0..later { rides[earlier].arrives <= rides[later].departs }
  claim start.ready <= rides[later].departs and rides[later].arrives <= start.finish_by

  if later > 0 { can_be_ridden(rides, start, changing, later - 1) }
}

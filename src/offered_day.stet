// The day that a surveyor is due, out of the trips that nobody holds. An offer and a claim both get
// it from here.
import ../share/chain { Availability, Trip }
import ../share/wishes { Wishes }
import ./later_finish { overtime }
import ./state { State }
import ./timetable

// The day that the brief describes, judged against every trip in the store.
pub spec fn is_due(
  db: State,
  start: Availability,
  wished: Wishes,
  now: Moment,
  rides: [Trip],
) -> Bool {
  is_free_chain(db, start, now, rides)
    and (rides.is_empty() or wished.are_kept_by(rides, db.changing()))
    and (every other: List<Trip> {
      if is_free_chain(db, start, now, other) and wished.are_kept_by(other, db.changing()) {
        not rides.is_empty() and chain.is_no_worse(rides, other)
      }
    })
    and every id: Text {
      if wished.is_empty() and db.trips.row(id) is some(trip) and is_free(db, trip, now) {
        chain.considers(rides, trip, start, db.changing())
      }
    }
}

spec fn is_free_chain(db: State, start: Availability, now: Moment, rides: [Trip]) -> Bool {
  chain.connects(rides, start, db.changing())
    and every ride in rides { db.is_listed(ride) and is_free(db, ride, now) }
}

pub spec fn is_free(db: State, trip: Trip, now: Moment) -> Bool {
  now < trip.departs and not db.is_held(trip.id)
}

// Whether `open` has just free trips, and all of those that leave in these hours.
spec fn has_free_trips(db: State, start: Availability, now: Moment, open: [Trip]) -> Bool {
  (every trip in open { db.is_listed(trip) and is_free(db, trip, now) }) and every id: Text {
    if db.trips.row(id) is some(trip) and is_free(db, trip, now) {
      if start.ready <= trip.departs <= start.finish_by { open.has(trip) }
    }
  }
}

// This goes on past their finish, so that the same trips serve to look for a later one.
pub fn open_trips(db: State, start: Availability, now: Moment) -> List<Trip> {
  claim has_free_trips(db, start, now, result)

  timetable.leaving_between(db, start.ready, start.finish_by + overtime)
    .filter(trip => db.is_open(trip, now))
}

pub fn due_day(
  db: State,
  open: [Trip],
  start: Availability,
  wished: Wishes,
  now: Moment,
) -> List<Trip> {
  proved require has_free_trips(db, start, now, open)
  claim is_due(db, start, wished, now, result)

  prove every other: List<Trip> {
    if is_free_chain(db, start, now, other) {
      every i in 0..other.size { open.has(other[i]) }
    }
  } by {
    prove every i in 0..other.size { open.has(other[i]) } by {
      chain.can_be_ridden(other, start, db.changing(), i)
    }
  }

  rides = chain.build(open, start, db.changing(), wishes: wished)
  prove every i in 0..rides.size { start.ready <= rides[i].departs } by {
    chain.can_be_ridden(rides, start, db.changing(), i)
  }

  rides
}

// Reading the timetable, which every member may do.
import time { Date }
import ../share/chain { Trip }
import ../share/delhi
import ./state { State }
import ./terminals

// A trip with its terminals' names in place of their ids.
pub data ShownTrip {
  key id: Text,
  route: Text,
  origin: Text,
  departs: Moment,
  destination: Text,
  arrives: Moment,
}

pub fn shown(db: State, trip: Trip) -> ShownTrip {
  ShownTrip {
    id: trip.id,
    route: trip.route,
    origin: terminals.name_of(db, trip.origin),
    departs: trip.departs,
    destination: terminals.name_of(db, trip.destination),
    arrives: trip.arrives,
  }
}

// The trips that leave from `start` until just before `end`, earliest first.
pub fn leaving_between(db: State, start: Moment, end: Moment) -> List<Trip> {
  db.trips.all_by(it => it.departs).from(start).before(end).values()
}

pub fn leaving_on(db: State, date: Date) -> List<Trip> {
  leaving_between(db, delhi.midnight(date), delhi.midnight(date) + 24h)
}

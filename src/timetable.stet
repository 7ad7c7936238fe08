// Reading the timetable, which every member may do.
import time { Date }
import ../share/shown_trip { ShownTrip }
import ../share/chain { Trip }
import ../share/delhi
import ./state { State }
import ./terminals

pub fn shown(db: State, trip: Trip) -> ShownTrip {
  ShownTrip {
    id: trip.id,
    route: trip.route,
    origin: terminals.name_of(db, trip.origin),
    departs: trip.departs,
    destination: terminals.name_of(db, trip.destination),
    arrives: trip.arrives,
  }
}

pub fn all_shown(db: State, trips: [Trip]) -> List<ShownTrip> { trips.map(trip => shown(db, trip)) }

// The trips that leave from `start` until just before `end`, earliest first.
pub fn leaving_between(db: State, start: Moment, end: Moment) -> List<Trip> {
  db.trips.all_by(it => it.departs).from(start).before(end).values()
}

pub fn leaving_on(db: State, date: Date) -> List<Trip> {
  leaving_between(db, delhi.midnight(date), delhi.midnight(date) + 24h)
}

// The next date on which there's a trip to claim, or else today.
pub fn next_open_date(db: State, now: Moment) -> Date {
  for row in db.trips.all_by(it => it.departs).after(now) {
    if db.is_open(row.value(), now) { return delhi.date(row.value().departs) }
  }

  delhi.date(now)
}

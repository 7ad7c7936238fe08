// Reading the timetable, which every member may do.
import time { Date }
import server/backend { Now, User }
import ../share/shown_trip { ShownTrip }
import ../share/chain { Trip }
import ../share/delhi
import ./state { State }
import ./terminals

pub data CalendarDay { key date: Date, is_today: Bool, trip_count: Int, open_count: Int }

// Seven dates that include `date`. Weeks are counted from yesterday, so that choosing another of
// the seven doesn't move them.
export query week(_: User, db: State, now: Now, date: Date) -> List<CalendarDay> {
  today = delhi.date(now)
  position = (time.days_between(today, date) + 1).floor_mod(7)
  var days = List<CalendarDay>()
  for i in 0..7 {
    day = date.plus_days(i - position) else continue
    trips = leaving_on(db, day)
    open_count = trips.count(trip => db.is_open(trip, now))
    days.push(CalendarDay { date: day, is_today: day == today, trip_count: trips.size, open_count })
  }

  days
}

pub fn shown(db: State, trip: Trip) -> ShownTrip {
  ShownTrip {
    id: trip.id,
    route: trip.route,
    origin: terminals.name_of(db, trip.origin),
    departs: trip.departs,
    destination: terminals.name_of(db, trip.destination),
    arrives: trip.arrives,
  }
}

// Whether the page is shown just these trips, with their own times and terminals.
pub spec fn shows(db: State, seen: [ShownTrip], trips: [Trip]) -> Bool {
  seen.size == trips.size and every i, trip in trips {
    (seen[i].id, seen[i].route) == (trip.id, trip.route)
      and (seen[i].departs, seen[i].arrives) == (trip.departs, trip.arrives)
      and db.terminals.row(trip.origin) == seen[i].origin
      and db.terminals.row(trip.destination) == seen[i].destination
  }
}

pub fn all_shown(db: State, trips: [Trip]) -> List<ShownTrip> {
  claim shows(db, result, trips)

  trips.map(trip => shown(db, trip))
}

// The trips that leave from `start` until just before `end`, earliest first.
pub fn leaving_between(db: State, start: Moment, end: Moment) -> List<Trip> {
  claim every trip in result { db.is_listed(trip) and start <= trip.departs < end }
  claim every id: Text {
    if db.trips.row(id) is some(trip) and start <= trip.departs < end { result.has(trip) }
  }

  db.trips.all_by(it => it.departs).from(start).before(end).values()
}

pub fn leaving_on(db: State, date: Date) -> List<Trip> {
  leaving_between(db, delhi.midnight(date), delhi.midnight(date) + 24h)
}

// The next date on which there's a trip to claim, or else today.
pub fn next_open_date(db: State, now: Moment) -> Date {
  for row in db.trips.all_by(it => it.departs).after(now) {
    if db.is_open(row.value(), now) { return delhi.date(row.value().departs) }
  }

  delhi.date(now)
}

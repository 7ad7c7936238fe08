// What the planner sees of one date.
import time { Date }
import server/backend { Now, Staff }
import ../share/delhi
import ../share/listing { Listing }
import ./state { State }
import ./timetable { ShownTrip }
import ./trips

pub data Entry { trip: ShownTrip, listed: Listing }

pub data Board { date: Date, entries: List<Entry> }

// With no date, it's today's.
export query trips_on(_: Staff, db: State, now: Now, date: Date?) -> Board {
  day = date else delhi.date(now)
  entries = timetable.leaving_on(db, day)
    .map(trip => Entry { trip: timetable.shown(db, trip), listed: trips.as_listed(db, trip) })

  Board { date: day, entries }
}

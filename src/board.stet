// What the planner sees of one date.
import time { Date }
import server/backend { Now, Staff }
import ./access { Viewer }
import ./account
import ../share/shown_trip { ShownTrip }
import ../share/delhi
import ../share/listing { Listing }
import ./state { State }
import ./timetable
import ./trips

pub data Entry { trip: ShownTrip, listed: Listing, surveyor: Text? }

pub data Board { date: Date, entries: List<Entry> }

// With no date, it's today's.
export query trips_on(staff: Staff, db: State, now: Now, date: Date?) -> Board {
  day = date else delhi.date(now)
  entries = timetable.leaving_on(db, day).map(trip => Entry {
    trip: timetable.shown(db, trip),
    listed: trips.as_listed(db, trip),
    surveyor: holder(db, access.planner(staff), trip.id),
  })

  Board { date: day, entries }
}

fn holder(db: State, viewer: Viewer, trip_id: Str) -> Text? {
  (day_id, _) = try db.days.find(it => it.trip, trip_id)
  account.name_of(db, access.held_day(db, viewer, day_id).surveyor_id)
}

// What the planner sees of one date. Each query is for today unless it's given a date.
import time { Date }
import server/backend { Now, Staff }
import ../share/chain { Trip }
import ../share/delhi
import ../share/entry { Entry }
import ../share/report
import ./access { Viewer }
import ./account
import ./rides { ShownDay }
import ./state { State }
import ./timetable
import ./trips

pub data Board { date: Date, entries: List<Entry> }
pub data Roster { date: Date, days: List<ShownDay> }

export query trips_on(staff: Staff, db: State, now: Now, date: Date?) -> Board {
  (viewer, day) = (access.planner(staff), date else delhi.date(now))
  entries = timetable.leaving_on(db, day).map(trip => entry_for(db, viewer, trip, now))
  Board { date: day, entries }
}

export query roster(staff: Staff, db: State, now: Now, date: Date?) -> Roster {
  (viewer, day) = (access.planner(staff), date else delhi.date(now))
  midnight = delhi.midnight(day)
  ids = db.days.all_by(it => it.begins).from(midnight).before(midnight + 24h).keys()
  days = ids.map(id => rides.describe(db, viewer, access.held_day(db, viewer, id), now))
  Roster { date: day, days }
}

fn entry_for(db: State, viewer: Viewer, trip: Trip, now: Moment) -> Entry {
  (holder, written) = (db.holder_of(trip.id), access.report_on(db, viewer, trip.id))
  Entry {
    trip: timetable.shown(db, trip),
    listed: trips.as_listed(db, trip),
    status: report.status(
      written?.outcome,
      is_claimed: holder is not none,
      has_left: trip.has_left(now),
    ),
    surveyor: holder.map(id => account.name_of(db, id)),
    report: written,
  }
}

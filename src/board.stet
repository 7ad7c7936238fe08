// What the planner sees of one date. Each query is for today unless it's given a date.
import time { Date }
import server/backend { Now, Staff }
import ../share/chain { Trip }
import ../share/delhi
import ../share/entry { Entry }
import ../share/gaps
import ../share/report
import ./access { Viewer }
import ./account
import ./day { inside }
import ./rides { ShownDay }
import ./state { State }
import ./timetable
import ./trips

// `relist_on` is the date to suggest for listing the lost trips again.
pub data Board { date: Date, entries: List<Entry>, relist_on: Date }

pub data Roster { date: Date, days: List<ShownDay> }

// From 24 hours after a trip arrives, it has a count or is a gap on its route, and never both.
// Whatever the time is, it has the report that was saved, and a surveyor if it's held.
spec fn accounts_for(db: State, shown: Entry, trip: Trip, now: Moment) -> Bool {
  saved = if db.reports.row(trip.id) is some(stored) { some(inside(stored)) } else { none }
  has_count = saved?.outcome is some(:counted(_))
  is_day_old = now >= trip.arrives + 24h
  (shown.trip.id, shown.trip.route) == (trip.id, trip.route)
    and shown.report == saved
    and (shown.surveyor is not none) == db.is_held(trip.id)
    and (shown.status is :overdue) == (is_day_old and db.is_held(trip.id) and saved is none)
    and if is_day_old { shown.status.is_gap != has_count }
}

export query trips_on(staff: Staff, db: State, now: Now, date: Date?) -> Board {
  spec midnight = delhi.midnight(date else delhi.date(now))
  claim succeeds and every id: Text {
    if db.trips.row(id) is some(trip) and midnight <= trip.departs < midnight + 24h {
      any shown in result.entries { accounts_for(db, shown, trip, now) }
    }
  }

  claim succeeds and every shown in result.entries {
    any trip: Trip { db.is_listed(trip) and accounts_for(db, shown, trip, now) }
  }

  (viewer, day) = (access.planner(staff), date else delhi.date(now))
  entries = timetable.leaving_on(db, day).map(trip => entry_for(db, viewer, trip, now))
  Board { date: day, relist_on: gaps.relisting_date(day, entries, now), entries }
}

// In the order that the chains begin, so a night shift from the date before comes first.
export query roster(staff: Staff, db: State, now: Now, date: Date?) -> Roster {
  (viewer, day) = (access.planner(staff), date else delhi.date(now))
  midnight = delhi.midnight(day)

  // A chain lasts less than 24 hours, so none that began any earlier can still be out.
  ids = db.days.all_by(it => it.begins).from(midnight - 24h).before(midnight + 24h).keys()
  out = ids.map(id => access.held_day(db, viewer, id)).filter(held => held.day.ends() > midnight)
  days = out.map(held => rides.describe(db, viewer, held, now))
  Roster { date: day, days }
}

fn entry_for(db: State, viewer: Viewer, trip: Trip, now: Moment) -> Entry {
  (holder, written) = (db.holder_of(trip.id), access.report_on(db, viewer, trip.id))
  Entry {
    trip: timetable.shown(db, trip),
    listed: trips.as_listed(db, trip),
    status: report.status(trip, written?.outcome, is_claimed: holder is not none, now: now),
    surveyor: holder.map(id => account.name_of(db, id)),
    report: written,
  }
}

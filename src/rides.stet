// Days that have been claimed: reading them, reporting on their rides and giving rides back.
import calls { Edit, Seen }
import time { Date }
import server/backend { Now, Staff, Tx, User }
import server/private_rows { Private }
import ../share/chain { Trip }
import ../share/delhi
import ../share/report { Report, Status }
import ../share/shown_trip { ShownTrip }
import ../share/wishes { Break }
import ./access { HeldDay, Viewer }
import ./account
import ./cutting { Explanation }
import ./day { inside }
import ./day_rules
import ./schedule
import ./state { State }
import ./timetable

// `ends_away` says that it doesn't go to the terminal where the surveyor asked to finish.
pub data Ride {
  trip: ShownTrip,
  status: Status,
  is_tally_open: Bool,
  report: Report?,
  change: Change,
  ends_away: Bool,
}

// What may be wrong with the change before a ride.
pub data Change {
  is_tight: Bool = false,      // It's shorter than the planner now asks for.
  follows_miss: Bool = false,  // The ride that would have brought the surveyor there was missed.
}

pub data ShownBreakWish { minutes: Int, from: Moment, until: Moment }

pub data ShownDay {
  key id: Text,
  surveyor_id: Text,
  surveyor: Text,
  date: Date,
  rides: List<Ride>,
  reasons: List<Text>,  // Why planners took or handed rides from it, oldest first.
  is_handed: Bool,
  finish_at: Text?,  // The name of the terminal that was asked for, unless it has been removed.
  break_wish: ShownBreakWish?,
  shown_break: Break?,
}

// `current` has the days whose hours end today or later, and any with a report still due, earliest
// first. `past` has the rest, newest first.
pub data OwnDays { current: List<ShownDay> = [], past: List<ShownDay> = [] }

export query mine(user: User, db: State, now: Now) -> OwnDays {
  viewer = access.viewer(user)
  var own = OwnDays {}
  for held in access.own_days(db, viewer).sorted_by(it => it.day.begins()) {
    described = describe(db, viewer, held, now)
    is_unfinished = described.rides.any(ride => ride.report is none)
    is_current = is_unfinished or delhi.date(held.day.start.finish_by) >= delhi.date(now)
    if is_current { own.current.push(described) } else { own.past.push(described) }
  }

  own.past.reverse()
  own
}

// allow(mass-assignment): every field of a report is the surveyor's to set.
export mutation save_report(
  user: User,
  edit db: State,
  edit tx: Tx,
  trip_id: Text,
  change: Edit<Report?>,
) -> Report? {
  claim if succeeds {
    db.reports.differs_only_at((old db).reports, trip_id)
      and db.reports.row(trip_id) is some(stored)
      and result == inside(stored)
      and result
        == (change.over(access.report_on(old db, access.viewer(user), trip_id)) catch _ { none })
  }

  // Once a ride has left, its surveyor's first report is accepted, however late it is.
  spec is_theirs = (old db).holder_of(trip_id) == user.id
  spec has_left = (old db).trips.row(trip_id) is some(trip) and trip.departs <= (old tx).now
  spec is_first = (old db).reports.row(trip_id) is none
  claim if is_theirs
      and has_left
      and is_first
      and (change.over(none) catch _ { none }) is not none {
    succeeds
  }

  viewer = access.viewer(user)
  if not access.own_ride(db, viewer, trip_id).has_left(tx.now) {
    fail calls.invalid(report.too_early)
  }

  saved = access.report_on(db, viewer, trip_id)
  written = change.over(saved) else fail calls.invalid("Enter a count, or mark the ride missed.")
  db.reports.put(trip_id, Private(tx.user_id, written))

  // A missed ride frees its time and its place, which another day may have taken since. No other
  // report can conflict, so the rest needn't read the surveyor's days.
  was_missed = saved?.outcome is some(:missed(_))
  held = if was_missed { access.bookings(db, viewer, user.id) } else { [] }
  if schedule.conflict(held, trip_id) is some(found) {
    fail calls.invalid(match found {
      :same_time => "You hold another ride at that time, so this one has to stay missed."
      :other_place => "Your rides that day wouldn't connect, so this one has to stay missed."
    })
  }

  proof state.report_keeps_clear(old db, db, user.id, trip_id, held)
  written
}

// `seen` is the rides to give back, which have to be the last ones of the day.
export mutation give_back(
  user: User,
  edit db: State,
  edit tx: Tx,
  day_id: Text,
  seen: Seen<List<ShownTrip>>,
) {
  held = access.own_day(db, access.viewer(user), day_id)
  shorter = cutting.cut_short(db, held.day, seen, tx.now)
  if shorter.rides.is_empty() {
    db.days.remove(day_id)
  } else {
    db.days.put(day_id, Private(held.surveyor_id, shorter))
  }

  proof state.shorter_day_keeps_clear(old db, db, day_id)
}

export mutation take_back(
  staff: Staff,
  edit db: State,
  edit tx: Tx,
  day_id: Text,
  seen: Seen<List<ShownTrip>>,
  why: Explanation,
) {
  claim if succeeds {
    (old db).days.row(day_id) is some(source)
      and db.day_of(source.owner, day_id) is some(kept)
      and db.days.differs_only_at((old db).days, day_id)
      and day_rules.is_cut_short(inside(source), kept, tx.now)
      and kept.reasons == inside(source).reasons + [why]
  }

  held = access.held_day(db, access.planner(staff), day_id)
  _ = cutting.take_rides(edit db, held, seen, why, tx.now)
  proof state.shorter_day_keeps_clear(old db, db, day_id)
}

pub fn describe(db: State, viewer: Viewer, held: HeldDay, now: Moment) -> ShownDay {
  wished = held.day.wishes
  shown_break = wished.break_between(held.day.rides, held.day.changing)
  var rides = List<Ride>()
  for i, trip in held.day.rides {
    written = access.report_on(db, viewer, trip.id)
    change = if i == 0 {
      change_between_chains(db, viewer, held, trip, now)
    } else {
      break_before = if shown_break?.position == i { shown_break } else { none }
      Change {
        is_tight: is_tight(db, break_before?.ends else held.day.rides[i - 1].arrives, trip),
        follows_miss: rides[i - 1].status is :missed,
      }
    }

    rides.push(Ride {
      trip: timetable.shown(db, trip),
      status: report.status(trip, written?.outcome, is_claimed: true, now: now),
      is_tally_open: report.is_tally_open(trip.departs, now),
      report: written,
      change,
      ends_away: not wished.may_end_with(trip),
    })
  }

  ShownDay {
    id: held.id,
    surveyor_id: held.surveyor_id,
    surveyor: account.name_of(db, held.surveyor_id),
    date: delhi.date(held.day.begins()),
    rides,
    reasons: held.day.reasons,
    is_handed: held.day.is_handed,
    finish_at: if wished.finish_at is some(id) { db.terminals.get(id) } else { none },
    break_wish: wished.break_wish.map(it => {
      ShownBreakWish { minutes: it.length / 1m, from: it.from, until: it.until }
    }),
    shown_break,
  }
}

fn is_tight(db: State, free_from: Moment, next: Trip) -> Bool {
  next.departs < free_from + db.changing()
}

fn change_between_chains(
  db: State,
  viewer: Viewer,
  held: HeldDay,
  first: Trip,
  now: Moment,
) -> Change {
  if first.has_left(now) { return Change {} }  // Nobody is warned now, so past days need no search.
  earlier = access.days_before(db, viewer, held)
  last = earlier
    .flat_map(it => it.rides)
    .filter(ride => access.report_on(db, viewer, ride.id)?.outcome is not some(:missed(_)))
    .max_by(ride => ride.departs)
  ways_there = earlier
    .flat_map(it => it.rides.filter(ride => it.adjoins(ride, held.day)))
    .filter(ride => ride.destination == first.origin)
    .filter(ride => ride.departs >= (last?.departs else ride.departs))
  Change {
    is_tight: last is some(previous) and is_tight(db, previous.arrives, first),
    follows_miss: not ways_there.is_empty() and ways_there.all(ride => ride != last),
  }
}

// The two calls behind the Plan screen: offering a surveyor a day, and claiming it.
import calls { Seen }
import time { Date, TimeOfDay }
import server/backend { Now, Tx, User }
import server/private_rows { Private }
import ../share/shown_trip { ShownTrip }
import ../share/chain { Availability, Trip }
import ../share/ways { Ways }
import ../share/wishes { Break, Wishes }
import ./access
import ./asked_break { AskedBreak }
import ./day { Day }
import ./later_finish { added_by_staying }
import ./offered_day { due_day, is_due, is_free, open_trips }
import ./refusals
import ./shifts { Shift, accepted_wishes, availability, bad_hours, wishes_in }
import ./state { State }
import ./terminals
import ./timetable

// The day that the same hours and wishes would give from one terminal.
pub data Start { key id: Text, name: Text, rides: List<ShownTrip> }

pub data Offer {
  shift: Shift,
  rides: List<ShownTrip> = [],
  shown_break: Break? = none,
  without_wishes: Int? = none,     // If no day keeps their wishes, how many rides there'd be.
  too_late: List<ShownTrip> = [],  // What they'd add by staying until the last of these arrives.
  refusal: Text? = none,           // Why they can't claim a day in these hours.
  starts: List<Start> = [],        // The one with the most rides is first.
}

// What a surveyor decides on. A new changing time can move the break, and leave the rides alone.
pub data Plan { rides: List<ShownTrip>, shown_break: Break? }

// With no date, it's for the next date that has an unclaimed trip.
export query offer(
  user: User,
  db: State,
  now: Now,
  terminal: Text,
  date: Date?,
  begin: TimeOfDay,
  finish: TimeOfDay,
  finish_at: Text? = none,
  asked_break: AskedBreak? = none,
) -> Offer {
  claim succeeds
    and result.shift == Shift {
      terminal,
      date: date else result.shift.date,
      begin,
      finish,
      finish_at,
      asked_break,
    }

  claim succeeds
    and if availability(result.shift) is some(start)
        and accepted_wishes(result.shift, start) is some(wished) {
          any rides: List<Trip> {
            is_due(db, start, wished, now, rides)
              and timetable.shows(db, result.rides, rides)
              and result.shown_break == wished.break_between(rides, db.changing())
              and (result.without_wishes is not none)
                == (rides.is_empty() and not wished.is_empty())
          }
        } else {
          result.rides.is_empty() and result.refusal is not none
        }

  chosen_date = date else timetable.next_open_date(db, now)
  shift = Shift { terminal, date: chosen_date, begin, finish, finish_at, asked_break }
  start = availability(shift) else return Offer { shift, refusal: bad_hours }
  wished = wishes_in(shift, start) catch e { return Offer { shift, refusal: e.message } }
  (open, changing) = (open_trips(db, start, now), db.changing())
  rides = due_day(db, open, start, wished, now)
  offered = Day { start, changing, rides, wishes: wished }
  is_thwarted = rides.is_empty() and not wished.is_empty()
  Offer {
    shift,
    rides: timetable.all_shown(db, rides),
    shown_break: wished.break_between(rides, changing),
    without_wishes: if is_thwarted { chain.build(open, start, changing).size } else { none },
    too_late: timetable.all_shown(db, added_by_staying(open, rides, start, changing, wished)),
    refusal: refusals.why_not(db, access.viewer(user), user.id, offered, now),
    starts: starts(db, open, start, wished),
  }
}

fn starts(db: State, open: [Trip], hours: Availability, wished: Wishes) -> List<Start> {
  search = Ways(open, hours.finish_by, db.changing(), wished)
  var found = List<Start>()
  for id in Set.of(open.map(trip => trip.origin)) {
    rides = search.day_from(id, hours.ready)
    if rides.is_empty() { continue }
    found.push(Start { id, name: terminals.name_of(db, id), rides: timetable.all_shown(db, rides) })
  }

  found.sorted_by(start => (-start.rides.size, start.name[..]))
}

// The server builds the day again, and only compares it with the one that was shown. The day is a
// single row, so there's no way to save part of it.
export mutation claim_day(user: User, edit db: State, edit tx: Tx, shift: Shift, seen: Seen<Plan>) {
  claim if succeeds {
    any id: Text {
      db.added_day(old db, id, tx.user_id) is some(saved)
        and is_as_seen(old db, shift, seen.value, tx.now, saved)
        and refusals.fits_in(old db, user.id, saved, tx.now)
    }
  }

  claim if succeeds and user.id == tx.user_id and (old db).has_nobody_on_two_buses() {
    db.has_nobody_on_two_buses()
  }

  start = availability(shift) else fail calls.invalid(bad_hours)
  wished = wishes_in(shift, start)
  rides = seen.value.rides.map(ride => still_open(db, ride, tx.now))
  changed = "The timetable has changed, so nothing was claimed. Check the day that's offered now."
  shown_break = wished.break_between(rides, db.changing())
  seen.check_unchanged(
    Plan { rides: timetable.all_shown(db, rides), shown_break },
    message: changed,
  )
  if rides != due_day(db, open_trips(db, start, tx.now), start, wished, tx.now) {
    fail calls.invalid(changed)
  }

  if rides.is_empty() {
    fail calls.invalid("There are no rides to claim in those hours.")
  }

  prove every i in 0..rides.size { seen.value.rides[i].id == rides[i].id }
  prove is_due(db, start, wished, tx.now, rides)
  claimed = Day { start, changing: db.changing(), rides, wishes: wished }
  if refusals.why_not(db, access.viewer(user), user.id, claimed, tx.now) is some(reason) {
    fail calls.invalid(reason)
  }

  prove is_as_seen(db, shift, seen.value, tx.now, claimed)
  spec wanted = claimed
  id = tx.new_id()
  db.days.insert(id, Private(tx.user_id, claimed))
  prove identical(db.added_day(old db, id, tx.user_id), some(wanted))
  proof state.new_day_keeps_clear(old db, db, id, user.id)
}

// Whether `claimed` is the day that's due in that shift, and is all of what the surveyor was shown.
spec fn is_as_seen(db: State, shift: Shift, seen: Plan, now: Moment, claimed: Day) -> Bool {
  availability(shift) == claimed.start
    and claimed.changing == db.changing()
    and accepted_wishes(shift, claimed.start) == claimed.wishes
    and is_due(db, claimed.start, claimed.wishes, now, claimed.rides)
    and not seen.rides.is_empty()
    and timetable.shows(db, seen.rides, claimed.rides)
    and seen.shown_break == claimed.wishes.break_between(claimed.rides, claimed.changing)
    and every ride in claimed.rides { db.trips.row(ride.id) == ride }
}

fn still_open(db: State, ride: ShownTrip, now: Moment) -> Trip {
  claim if succeeds { db.trips.row(ride.id) == result and is_free(db, result, now) }

  refused = "Nothing was claimed, because {ride.label()}"
  trip = db.trips.get(ride.id) else fail calls.invalid("{refused} is no longer listed.")
  if db.is_claimed(trip.id) { fail calls.invalid("{refused} has just been taken.") }
  if trip.has_left(now) { fail calls.invalid("{refused} has already left.") }
  trip
}

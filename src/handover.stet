// A planner hands the rest of one person's day to another.
import calls { Seen }
import server/backend { Staff, Tx }
import server/private_rows { Private }
import ../share/chain { Availability, Trip }
import ../share/delhi
import ../share/shown_trip { ShownTrip }
import ./access
import ./cutting { Explanation }
import ./day { Day, inside }
import ./day_rules
import ./refusals
import ./state { State }
import ./timetable

// Both days are saved in one change, so the rides are never unclaimed, and a refusal saves neither.
export mutation hand_over(
  staff: Staff,
  edit db: State,
  edit tx: Tx,
  day_id: Text,
  seen: Seen<List<ShownTrip>>,
  colleague_id: Text,
  why: Explanation,
) {
  claim if succeeds {
    any new_id: Text {
      has_moved(old db, db, day_id, new_id, colleague_id, seen.value, why, tx.now)
    }
  }

  claim if succeeds { (old tx).members.get(colleague_id)?.disabled == false }

  // The harm: a ride is dropped on the way, or one that was open is taken with the rest.
  claim if succeeds {
    every trip_id: Text { db.is_held(trip_id) == (old db).is_held(trip_id) }
  }

  claim if succeeds and (old db).holds_no_trip_twice() { db.holds_no_trip_twice() }
  claim if succeeds and (old db).has_nobody_on_two_buses() { db.has_nobody_on_two_buses() }

  planner = access.planner(staff)
  held = access.held_day(db, planner, day_id)
  moved = cutting.take_rides(edit db, held, seen, why, tx.now)
  spec halfway = db
  proof state.shorter_day_keeps_clear(old db, db, day_id)
  prove if (old db).holds_no_trip_twice() { db.holds_no_trip_twice() }

  access.check_can_be_handed(tx.members.get(colleague_id), held)
  handed = day_from(moved, db.changing())
  if refusals.why_not(db, planner, colleague_id, handed, tx.now) is some(reason) {
    fail calls.invalid(reason)
  }

  proof state.goes_on_as_before(old db, db, day_id, colleague_id, handed, tx.now)

  // The store's rules and its unique index keep this from happening, whatever is sent. But a
  // proof starts from any rows at all, so it only knows what has been tested here.
  if not handed.rides.all(ride => db.trips.get(ride.id) == ride and db.is_open(ride, tx.now)) {
    panic("a held ride is just as it's listed, and is in no other day")
  }

  id = tx.new_id()
  add_day(edit db, id, colleague_id, handed)
  prove day_rules.is_claimable(db, handed, tx.now)
  prove has_moved(old db, db, day_id, id, colleague_id, seen.value, why, tx.now)
  prove halfway.has_room_for(colleague_id, handed, none)
  proof state.new_day_keeps_clear(halfway, db, id, colleague_id)
}

// This is only here for its claim. That's quick to prove by itself, but takes a long search in the
// middle of `hand_over`.
fn add_day(edit db: State, id: Text, owner: Str, held: Day) {
  claim identical(db.added_day(old db, id, owner), some(held))

  db.days.insert(id, Private(owner, held))
}

// Whether just the rides that were seen have gone from the end of one day to a new one of the
// colleague's, the old holder has the reason after any earlier ones, and no other day has changed.
spec fn has_moved(
  before: State,
  after: State,
  day_id: Text,
  new_id: Text,
  colleague_id: Str,
  seen: [ShownTrip],
  why: Str,
  now: Moment,
) -> Bool {
  before.days.row(day_id) is some(source)
    and before.days.row(new_id) is none
    and source.owner != colleague_id
    and after.day_of(source.owner, day_id) is some(kept)
    and after.day_of(colleague_id, new_id) is some(handed)
    and day_rules.is_cut_short(inside(source), kept, now)
    and day_rules.is_handed_on(inside(source), kept, handed)
    and day_rules.is_claimable(after, handed, now)
    and before.goes_on_to(colleague_id, handed, now)
    and timetable.shows(before, seen, handed.rides)
    and handed.is_handed
    and kept.reasons == inside(source).reasons + [why]
    and every id: Text {
      id == day_id or id == new_id or identical(after.days.row(id), before.days.row(id))
    }
}

// The old holder's hours and wishes are private, so only the rides go into the new day.
fn day_from(moved: [Trip], changing: Duration) -> Day {
  require not moved.is_empty()
  claim if succeeds {
    identical(result, Day { start: result.start, changing, rides: moved, is_handed: true })
      and (result.start.ready, result.start.finish_by) == (result.begins(), result.ends())
  }

  (first, last) = (moved[0], moved[moved.size - 1])
  start = Availability { terminal: first.origin, ready: first.departs, finish_by: last.arrives }
  if not chain.connects(moved, start, changing) {
    length = delhi.length_label(changing)
    fail calls.invalid("These rides don't leave the {length} to change that a new day now needs.")
  }

  Day { start, changing, rides: moved, is_handed: true }
}

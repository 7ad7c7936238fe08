// A planner hands the rest of one person's day to another.
import calls { Seen }
import server/backend { Staff, Tx }
import server/private_rows { Private }
import ../share/chain { Availability, Trip }
import ../share/delhi
import ../share/shown_trip { ShownTrip }
import ./access { Viewer }
import ./account
import ./day { Day }
import ./rides { Explanation }
import ./schedule
import ./state { State }
import ./terminals

// Both days are saved in one change, so the rides are never unclaimed.
export mutation hand_over(
  staff: Staff,
  edit db: State,
  edit tx: Tx,
  day_id: Text,
  seen: Seen<List<ShownTrip>>,
  colleague_id: Text,
  why: Explanation,
) {
  planner = access.planner(staff)
  held = access.held_day(db, planner, day_id)
  shorter = rides.without(db, held.day, seen, tx.now)
  access.check_can_be_handed(tx.members.get(colleague_id), held)
  handed = day_from(held.day.rides[shorter.rides.size..], db.changing())
  check_fits(db, planner, colleague_id, handed, tx.now)

  db.days.put(day_id, Private(held.surveyor_id, Day { ..shorter, planner_note: why }))
  db.days.insert(tx.new_id(), Private(colleague_id, handed))
}

// The old holder's hours and wishes are private, so only the rides go into the new day.
fn day_from(moved: [Trip], changing: Duration) -> Day {
  require not moved.is_empty()

  (first, last) = (moved[0], moved[moved.size - 1])
  start = Availability { terminal: first.origin, ready: first.departs, finish_by: last.arrives }
  if not chain.connects(moved, start, changing) {
    length = delhi.length_label(changing)
    fail calls.invalid("These rides don't leave the {length} to change that a new day now needs.")
  }

  Day { start, changing, rides: moved, is_handed: true }
}

fn check_fits(db: State, planner: Viewer, colleague_id: Str, handed: Day, now: Moment) {
  held = access.bookings_of(db, planner, colleague_id)
  found = schedule.clash(held, handed, now) else return
  name = account.name_of(db, colleague_id)
  fail calls.invalid(match found {
    :riding(taken) => {
      hours = "{delhi.clock(taken.starts)} until {delhi.clock(taken.ends)}"
      "{name} is already riding from {hours}, including the time to change."
    }
    :unfinished => {
      clash = "{name} already holds a day on this date, or within 3 hours of these rides."
      "{clash} It can only be added to once its last bus has left."
    }
    :elsewhere(id) => {
      "{name}'s last ride ends at {terminals.name_of(db, id)}, and these rides don't start there."
    }
  })
}

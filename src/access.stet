// Who may see and do what. An export that takes `Staff` is only for planners. Days and reports say
// where a person is and when, so they're private, and can only be read through this file.
import calls
import server/backend { Staff, User }
import server/members { Member }
import server/private_rows { Private }
import ../share/chain { Trip }
import ../share/report { Report }
import ./day { Day }
import ./roles { Role }
import ./schedule { Booking }
import ./state { State }

// Who is asking. Only this file can make one, so an export can't ask as someone else.
pub check Viewer { pub readonly id: Text, is_planner: Bool }

pub fn is_planner(rank: Int) -> Bool { rank >= Role.planner.rank() }

pub fn viewer(user: User) -> Viewer {
  claim result.id == user.id and result.is_planner == (user.role > Role.surveyor.rank())

  Viewer { id: user.id, is_planner: is_planner(user.role) }
}

pub fn planner(staff: Staff) -> Viewer { Viewer { id: staff.id, is_planner: true } }

// Returns none unless the row is the viewer's own, or they're a planner.
pub fn open<T>(asking: Viewer, stored: Private<T>) -> read T? {
  from stored

  claim (result is not none) == (asking.is_planner or stored.owner == asking.id)

  stored.read(private_rows.read_as(if asking.is_planner { stored.owner } else { asking.id }))
}

pub data HeldDay { id: Text, surveyor_id: Text, day: Day }

// Someone else's day gets the same answer as one that doesn't exist.
const no_such_day = "That day has been given back, or isn't one of yours."

pub fn held_day(db: State, asking: Viewer, id: Str) -> HeldDay {
  if db.days.get(id) is some(stored) and open(asking, stored) is some(found) {
    return HeldDay { id, surveyor_id: stored.owner, day: found }
  }

  fail calls.not_found(no_such_day)
}

pub fn own_day(db: State, asking: Viewer, id: Str) -> HeldDay {
  held = held_day(db, asking, id)
  if held.surveyor_id != asking.id { fail calls.not_found(no_such_day) }
  held
}

pub fn own_ride(db: State, asking: Viewer, trip_id: Str) -> Trip {
  if db.holder_of(trip_id) == asking.id and db.trips.get(trip_id) is some(trip) { return trip }
  fail calls.not_found("That ride isn't one of yours.")
}

pub fn report_on(db: State, asking: Viewer, trip_id: Str) -> Report? {
  stored = try db.reports.get(trip_id)
  open(asking, stored)
}

pub fn own_days(db: State, asking: Viewer) -> List<HeldDay> {
  db.days.all_with_key(it => it.surveyor, asking.id).keys().map(id => held_day(db, asking, id))
}

// The same surveyor's chains from the 24 hours before this one. No earlier ride can adjoin it.
pub fn days_before(db: State, asking: Viewer, later: HeldDay) -> List<Day> {
  (owner, begins) = (later.surveyor_id, later.day.begins())
  nearby =
    db.days.all_by(it => it.surveyor_begins).from((owner, begins - 24h)).before((owner, begins))
  nearby.keys().map(id => held_day(db, asking, id).day)
}

// A surveyor's days, and which of their rides they haven't missed. Only they or a planner may ask.
pub fn bookings(db: State, asking: Viewer, surveyor_id: Str) -> List<Booking> {
  claim before private_rows.read_as(owner) { asking.is_planner or owner == asking.id }
  claim succeeds == (asking.is_planner or surveyor_id == asking.id)
  claim if succeeds { db.has_bookings(surveyor_id, result) }

  if not asking.is_planner and surveyor_id != asking.id { fail calls.not_found() }
  db.bookings(private_rows.read_as(surveyor_id))
}

pub fn check_can_be_handed(colleague: Member?, held: HeldDay) {
  chosen = colleague else fail calls.invalid("Choose who gets these rides.")
  if chosen.disabled {
    fail calls.invalid("That person's account has been disabled.")
  }

  if chosen.id == held.surveyor_id { fail calls.invalid("They already hold these rides.") }
}

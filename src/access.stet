// Who may see and do what. An export that takes `Staff` is only for planners. Days say where a
// person will be and when, so they're private, and an export can only read one through this file.
import calls
import server/backend { Staff, User }
import server/private_rows { Private }
import ./day { Busy, Day }
import ./roles { Role }
import ./state { State }

// Who is asking. Only this file can make one, so an export can't ask as someone else.
pub check Viewer { pub readonly id: Text, is_planner: Bool }

pub fn is_planner(rank: Int) -> Bool { rank >= Role.planner.rank() }

pub fn viewer(user: User) -> Viewer { Viewer { id: user.id, is_planner: is_planner(user.role) } }

pub fn planner(staff: Staff) -> Viewer { Viewer { id: staff.id, is_planner: true } }

// Returns none unless the row is the viewer's own, or they're a planner.
pub fn open<T>(asking: Viewer, stored: Private<T>) -> read T? {
  from stored

  claim (result is not none) == (asking.is_planner or stored.owner == asking.id)

  stored.read(private_rows.read_as(if asking.is_planner { stored.owner } else { asking.id }))
}

pub data HeldDay { id: Text, surveyor_id: Text, day: Day }

// Someone else's day gets the same answer as one that doesn't exist.
pub fn held_day(db: State, asking: Viewer, id: Str) -> HeldDay {
  if db.days.get(id) is some(stored) and open(asking, stored) is some(found) {
    return HeldDay { id, surveyor_id: stored.owner, day: found }
  }

  fail calls.not_found("That day isn't one of yours, or has been given back.")
}

pub fn own_days(db: State, asking: Viewer) -> List<HeldDay> {
  db.days.all_with_key(it => it.surveyor, asking.id).keys().map(id => held_day(db, asking, id))
}

// The times for which the viewer is already taken.
pub fn busy_times(db: State, asking: Viewer) -> List<Busy> {
  claim before private_rows.read_as(owner) { owner == asking.id }

  db.busy_times(private_rows.read_as(asking.id))
}

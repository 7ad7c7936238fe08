// Why a new day doesn't fit with the ones that someone holds, in words for whoever is asking.
import ../share/chain { Availability, Trip }
import ../share/delhi
import ./access { Viewer }
import ./account
import ./day { Day }
import ./schedule { Busy, Clash }
import ./state { State }
import ./terminals
import ./timetable

pub spec fn fits_in(db: State, surveyor: Str, wanted: Day, now: Moment) -> Bool {
  db.has_room_for(surveyor, wanted, none)
    and db.goes_on_to(surveyor, wanted, now)
    and db.has_break_off(surveyor, wanted)
}

// A day that's handed over has to fit just as a claimed one does, but it's the planner who is told.
pub fn why_not(db: State, asking: Viewer, surveyor_id: Str, wanted: Day, now: Moment) -> Text? {
  claim if surveyor_id == asking.id { succeeds }
  claim if succeeds and result is none and not wanted.rides.is_empty() {
    fits_in(db, surveyor_id, wanted, now)
  }

  held = access.bookings(db, asking, surveyor_id)
  proof state.bookings_go_on(db, surveyor_id, held, wanted, now)
  if schedule.clash(held, wanted, now) is some(found) {
    return if wanted.is_handed {
      to_planner(db, surveyor_id, found)
    } else {
      to_surveyor(db, found)
    }
  }

  proof state.bookings_leave_room(db, surveyor_id, held, wanted, wanted.rides, none)
  ride = try schedule.ride_in_break(held, wanted)
  break_on_bus(db, ride, wanted.start)
}

fn to_surveyor(db: State, found: Clash) -> Text {
  match found {
    :riding(taken) => "You're {already_riding(taken)}."
    :unfinished => {
      clash = "You already hold a day on this date, or within 3 hours of this one."
      "{clash} You can add to it once its last bus has left."
    }
    :elsewhere(id) => "Your last ride ends at {terminals.name_of(db, id)}, so start from there."
  }
}

fn to_planner(db: State, colleague_id: Str, found: Clash) -> Text {
  name = account.name_of(db, colleague_id)
  match found {
    :riding(taken) => "{name} is {already_riding(taken)}."
    :unfinished => {
      clash = "{name} already holds a day on this date, or within 3 hours of these rides."
      "{clash} It can only be added to once its last bus has left."
    }
    :elsewhere(id) => {
      "{name}'s last ride ends at {terminals.name_of(db, id)}, and these rides don't start there."
    }
  }
}

fn already_riding(taken: Busy) -> Text {
  hours = "{delhi.clock(taken.starts)} until {delhi.clock(taken.ends)}"
  "already riding from {hours}, including the time to change"
}

fn break_on_bus(db: State, ride: Trip, start: Availability) -> Text {
  date = delhi.date(ride.arrives)
  on_date = if date == delhi.date(start.ready) { "" } else { " on {delhi.date_label(date)}" }
  problem = "Your break would fall while you're on {timetable.shown(db, ride).label()}."
  "{problem} Set “Ready from” to {delhi.clock(ride.arrives)}{on_date}, when it arrives."
}

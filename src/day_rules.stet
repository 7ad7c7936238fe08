// What `State.rules` asks of days. The mutations don't use these, so each checks the other.
import ../share/chain { Trip }
import ../share/delhi
import ./day { Busy, Day }
import ./state { State }

pub fn are_to_come(rides: [Trip], now: Moment) -> Bool { rides.all(ride => now < ride.departs) }

pub fn is_claimable(db: State, claimed: Day, now: Moment) -> Bool {
  claimed.changing == db.changing()
    and not claimed.rides.is_empty()
    and claimed.rides.all(ride => db.trips.get(ride.id) == ride)
    and are_to_come(claimed.rides, now)
}

pub fn is_cut_short(held: Day, kept: Day, now: Moment) -> Bool {
  count = kept.rides.size
  (kept.start, kept.changing) == (held.start, held.changing)
    and count <= held.rides.size
    and kept.rides == held.rides[..count]
    and are_to_come(held.rides[count..], now)
}

// `times` has the earliest first.
pub fn are_apart(times: [Busy]) -> Bool {
  for i in 1..times.size {
    if times[i].starts < times[i - 1].ends { return false }
  }

  true
}

// Whether a new day goes on from the surveyor's latest one on that date, if they have one.
pub fn follows_on(times: [Busy], claimed: Day, now: Moment) -> Bool {
  same_date = times.filter(busy => delhi.date(busy.starts) == delhi.date(claimed.begins()))
  latest = same_date.last() else return true
  latest.last.departs <= now and latest.last.destination == claimed.start.terminal
}

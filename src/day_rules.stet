// What `State.rules` asks of days. The mutations don't use these, so each checks the other.
import ../share/chain { Trip }
import ./day { Day }
import ./schedule { Booking }
import ./state { State }

pub fn are_to_come(rides: [Trip], now: Moment) -> Bool { rides.all(ride => now < ride.departs) }

pub fn is_claimable(db: State, claimed: Day, now: Moment) -> Bool {
  claimed.changing == db.changing()
    and not claimed.rides.is_empty()
    and claimed.rides.all(ride => db.trips.get(ride.id) == ride)
    and are_to_come(claimed.rides, now)
}

pub fn is_cut_short(held: Day, kept: Day, now: Moment) -> Bool {
  count = kept.rides.size
  (kept.start, kept.changing) == (held.start, held.changing)
    and count <= held.rides.size
    and kept.rides == held.rides[..count]
    and are_to_come(held.rides[count..], now)
}

// Whether the day that has this trip is clear of the surveyor's others, and joins up with them.
pub fn can_be_counted(held: [Booking], trip_id: Str) -> Bool {
  held.all(own => {
    own.ridden.all(ride => ride.id != trip_id)
      or (is_apart(held, own.id) and held.all(other => {
        other.ridden.is_empty() or not other.day.adjoins(own.day) or is_joined(held, other.day)
      }))
  })
}

// Whether the day with this id is wholly before or after each of the surveyor's others.
pub fn is_apart(held: [Booking], id: Str) -> Bool {
  held.all(own => {
    own.id != id
      or held.all(other => other.id == id or comes_before(own, other) or comes_before(other, own))
  })
}

fn comes_before(first: Booking, second: Booking) -> Bool {
  first.ridden.all(earlier => {
    second.ridden.all(later => {
      earlier.arrives + first.day.changing <= later.departs
        and earlier.arrives + second.day.changing <= later.departs
    })
  })
}

// Whether a new day goes on from the surveyor's latest ride in the days that adjoin it, if any.
pub fn follows_on(held: [Booking], claimed: Day, now: Moment) -> Bool {
  ridden = held.filter(booking => booking.day.adjoins(claimed)).flat_map(booking => booking.ridden)
  latest = ridden.max_by(ride => ride.departs) else return true
  latest.departs <= now and latest.destination == claimed.start.terminal
}

// Whether each ride that's made before `later` goes to its start, or is followed by one that does,
// which may have been missed.
fn is_joined(held: [Booking], later: Day) -> Bool {
  held.all(earlier => {
    not earlier.day.precedes(later) or earlier.ridden.all(made => {
      held.any(booking => {
        booking.day.precedes(later) and booking.day.rides.any(ride => {
          ride.departs >= made.departs and ride.destination == later.start.terminal
        })
      })
    })
  })
}

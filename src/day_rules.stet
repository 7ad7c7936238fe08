// What `State.rules` asks of days. The mutations don't run these, but are proved to agree with
// them.
import ../share/chain { Trip }
import ./day { Day }
import ./schedule { Booking }
import ./state { State }

pub fn are_to_come(rides: [Trip], now: Moment) -> Bool { rides.all(ride => now < ride.departs) }

pub fn is_claimable(db: State, claimed: Day, now: Moment) -> Bool {
  claimed.changing == db.changing()
    and not claimed.rides.is_empty()
    and claimed.rides.all(ride => db.trips.get(ride.id) == ride)
    and are_to_come(claimed.rides, now)
}

pub fn is_cut_short(held: Day, kept: Day, now: Moment) -> Bool {
  count = kept.rides.size
  (kept.start, kept.changing, kept.wishes) == (held.start, held.changing, held.wishes)
    and kept.is_handed == held.is_handed
    and kept.begins() == held.begins()
    and kept.reasons.starts_with(held.reasons)
    and count <= held.rides.size
    and kept.rides == held.rides[..count]
    and are_to_come(held.rides[count..], now)
}

// Whether `handed` has just the rides that a day lost, and nothing else of its old holder's, who is
// told why.
pub fn is_handed_on(whole: Day, kept: Day, handed: Day) -> Bool {
  whole.rides == kept.rides + handed.rides
    and kept.reasons.size > whole.reasons.size
    and (handed.start.ready, handed.start.finish_by) == (handed.begins(), handed.ends())
    and handed.wishes.is_empty()
    and handed.reasons.is_empty()
}

// Whether the day that has this trip is clear of the surveyor's others, and joins up with them.
pub fn can_be_counted(held: [Booking], trip_id: Str) -> Bool {
  held.all(own => {
    own.ridden.all(ride => {
      ride.id != trip_id or (is_apart(held, own) and are_joined_beside(held, own.day, ride))
    })
  })
}

// Whether each chain that this ride adjoins is joined up, unless all of it was missed.
pub fn are_joined_beside(held: [Booking], own: Day, ride: Trip) -> Bool {
  held.all(other => {
    other.ridden.is_empty() or not own.adjoins(ride, other.day) or is_joined(held, other.day)
  })
}

// Whether one day is wholly before or after each of the surveyor's others.
pub fn is_apart(held: [Booking], own: Booking) -> Bool {
  held.all(other => other.id == own.id or comes_before(own, other) or comes_before(other, own))
}

fn comes_before(first: Booking, second: Booking) -> Bool {
  first.ridden.all(earlier => {
    second.ridden.all(later => {
      earlier.arrives + first.day.changing <= later.departs
        and earlier.arrives + second.day.changing <= later.departs
    })
  })
}

// Whether the rides that are made and adjoin a new day have all left, and the last of them ends
// where it starts.
pub fn follows_on(held: [Booking], claimed: Day, now: Moment) -> Bool {
  held.all(earlier => {
    earlier.ridden.all(made => {
      not earlier.day.adjoins(made, claimed)
        or (made.departs <= now and held.any(it => goes_to(it.day, it.ridden, made, claimed)))
    })
  })
}

// Whether one of these rides of a day is `made` or a later one, and leads into `next`.
fn goes_to(earlier: Day, rides: [Trip], made: Trip, next: Day) -> Bool {
  rides.any(ride => {
    ride.departs >= made.departs
      and earlier.adjoins(ride, next)
      and ride.destination == next.start.terminal
  })
}

// Whether each ride that's made before `later`, and adjoins it, goes to its start or is followed by
// one that does, which may have been missed.
pub fn is_joined(held: [Booking], later: Day) -> Bool {
  held.all(earlier => {
    not earlier.day.precedes(later) or earlier.ridden.all(made => {
      not earlier.day.adjoins(made, later)
        or held.any(it => it.day.precedes(later) and goes_to(it.day, it.day.rides, made, later))
    })
  })
}

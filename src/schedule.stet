// How the days that one surveyor holds have to fit together.
import ../share/chain { Trip }
import ../share/delhi
import ./day { Day }
import ./day_rules

// A day that's held. `ridden` leaves out its missed rides, so that someone who is stranded can plan
// again.
pub data Booking { id: Text, day: Day, ridden: List<Trip> }

// A time for which a surveyor is taken, until they've changed after their last ride.
pub data Busy { starts: Moment, ends: Moment }

fn Busy.riding(rides: [Trip], changing: Duration) -> Busy? {
  claim (result is none) == rides.is_empty()
  claim if result is some(busy) {
    (every ride in rides {
      busy.starts <= ride.departs and ride.arrives + changing <= busy.ends
    })
      and (any ride in rides { busy.starts == ride.departs })
      and (any ride in rides { busy.ends == ride.arrives + changing })
  }

  (first, last) = (try rides.min_by(ride => ride.departs), try rides.max_by(ride => ride.arrives))
  Busy { starts: first.departs, ends: last.arrives + changing }
}

// Whether all of one chain comes before all of the other, with time to change in between.
pub spec fn are_apart(one: [Trip], other: [Trip], changing: Duration) -> Bool {
  is_over_before(one, other, changing) or is_over_before(other, one, changing)
}

spec fn is_over_before(first: [Trip], second: [Trip], changing: Duration) -> Bool {
  every a in first {
    every b in second { a.arrives + changing <= b.departs }
  }
}

// The time that this booking takes up, if that's in the way of `rides`. If the planner has changed
// the changing time in between, the longer one counts.
fn Booking.in_the_way(self, rides: [Trip], changing: Duration) -> Busy? {
  claim (result is none) == are_apart(@ridden, rides, max(@day.changing, changing))

  longer = max(@day.changing, changing)
  (taken, wanted) = (try Busy.riding(@ridden, longer), try Busy.riding(rides, longer))
  if taken.starts < wanted.ends and wanted.starts < taken.ends { taken } else { none }
}

// Whether `next` is another date's work, and begins at least 3 hours after this ride.
spec fn rests(booking: Booking, ride: Trip, next: Day) -> Bool {
  delhi.date(booking.day.begins()) != delhi.date(next.begins())
    and ride.arrives + 3h <= next.begins()
}

spec fn rides_on_to(held: [Booking], made: Trip, terminal: Str) -> Bool {
  any booking in held {
    any ride in booking.ridden {
      ride.departs >= made.departs and ride.destination == terminal
    }
  }
}

// `elsewhere` has the id of the terminal where the surveyor's last ride ends.
pub type Clash = riding(Busy) | unfinished | elsewhere(Text)

// Why a surveyor who holds these days can't claim `wanted` too.
pub fn clash(held: [Booking], wanted: Day, now: Moment) -> Clash? {
  claim (result is some(:riding(_))) == any booking in held {
    not are_apart(booking.ridden, wanted.rides, max(booking.day.changing, wanted.changing))
  }

  claim if result is none {
    wanted.rides.is_empty() or day_rules.follows_on(held, wanted, now)
  }

  // Nor is a day refused without cause.
  claim if result is some(:unfinished) {
    last_ride(held, wanted) is some(last) and now < last.departs
  }

  claim if result is some(:elsewhere(terminal)) {
    last_ride(held, wanted)?.destination == terminal and terminal != wanted.start.terminal
  }

  // The harms, without `Day.adjoins`: someone who has rested is told where to start, or someone
  // who hasn't is sent to a terminal that they don't ride to.
  claim if result is some(:elsewhere(terminal)) {
    any booking in held {
      any ride in booking.ridden {
        ride.destination == terminal and not rests(booking, ride, wanted)
      }
    }
  }

  claim if result is none and not wanted.rides.is_empty() {
    every booking in held {
      every ride in booking.ridden {
        if booking.day.begins() < wanted.ends() + 3h and not rests(booking, ride, wanted) {
          ride.departs <= now and rides_on_to(held, ride, wanted.start.terminal)
        }
      }
    }
  }

  if wanted.rides.is_empty() { return none }
  overlaps = held.filter_map(booking => booking.in_the_way(wanted.rides, wanted.changing))
  if overlaps.min_by(busy => busy.starts) is some(taken) { return :riding(taken) }

  // An earlier chain can be cut short until its last bus leaves, which would strand this one.
  last = try last_ride(held, wanted)
  if not last.has_left(now) { return :unfinished }
  if last.destination != wanted.start.terminal { return :elsewhere(last.destination) }
  none
}

// Of the rides that the surveyor is making, the last that adjoins `wanted`.
fn last_ride(held: [Booking], wanted: Day) -> Trip? {
  claim if result is some(last) {
    any booking in held {
      booking.day.adjoins(last, wanted) and booking.ridden.has(last)
    }
  }

  claim every booking in held {
    every ride in booking.ridden {
      if booking.day.adjoins(ride, wanted) { result is some(last) and ride.departs <= last.departs }
    }
  }

  ridden = held.flat_map(it => it.ridden.filter(ride => it.day.adjoins(ride, wanted)))
  ridden.max_by(ride => ride.departs)
}

// Of the rides that the surveyor is making, the last to arrive that overlaps a break before the
// first ride of `wanted`.
pub fn ride_in_break(held: [Booking], wanted: Day) -> Trip? {
  claim if result is some(last) {
    wanted.has_break_on(last) and any booking in held { booking.ridden.has(last) }
  }

  claim every booking in held {
    every ride in booking.ridden {
      if wanted.has_break_on(ride) { result is some(last) and ride.arrives <= last.arrives }
    }
  }

  taken = try wanted.opening_break()
  ridden = held.flat_map(it => it.ridden)
  ridden
    .filter(ride => ride.departs < taken.ends and taken.starts < ride.arrives)
    .max_by(ride => ride.arrives)
}

pub type Conflict = same_time | other_place

// Why a ride that was marked missed can't count after all. `held` already has it as ridden.
pub fn conflict(held: [Booking], trip_id: Str) -> Conflict? {
  claim (result is none) == day_rules.can_be_counted(held, trip_id)

  for own in held {
    if not own.ridden.any(ride => ride.id == trip_id) { continue }
    if overlaps_another(held, own) { return :same_time }
    if own.ridden.any(ride => ride.id == trip_id and strands_a_chain(held, own.day, ride)) {
      return :other_place
    }
  }

  none
}

fn overlaps_another(held: [Booking], own: Booking) -> Bool {
  claim result != day_rules.is_apart(held, own)

  held.any(
    other => other.id != own.id and other.in_the_way(own.ridden, own.day.changing) is not none
  )
}

fn strands_a_chain(held: [Booking], own: Day, ride: Trip) -> Bool {
  claim result != day_rules.are_joined_beside(held, own, ride)

  held.any(other => {
    not other.ridden.is_empty() and own.adjoins(ride, other.day) and not leads_to(held, other.day)
  })
}

// Whether the surveyor's last ride before `later` ends where that starts. One that they've missed
// since will also do, as a miss has to be recorded even if it strands them.
fn leads_to(held: [Booking], later: Day) -> Bool {
  claim result == day_rules.is_joined(held, later)

  earlier = held.filter(booking => booking.day.precedes(later))
  last = last_ride(earlier, later) else return true
  earlier.any(booking => {
    booking.day.rides.any(ride => {
      ride.departs >= last.departs
        and booking.day.adjoins(ride, later)
        and ride.destination == later.start.terminal
    })
  })
}

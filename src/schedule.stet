// How the days that one surveyor holds have to fit together.
import ../share/chain { Trip }
import ./day { Day }

// A day that's held. `ridden` leaves out its missed rides, so that someone who is stranded can plan
// again.
pub data Booking { id: Text, day: Day, ridden: List<Trip> }

// A time for which a surveyor is taken, until they've changed after their last ride.
pub data Busy { starts: Moment, ends: Moment }

fn Busy.riding(rides: [Trip], changing: Duration) -> Busy? {
  (first, last) = (try rides.min_by(ride => ride.departs), try rides.max_by(ride => ride.arrives))
  Busy { starts: first.departs, ends: last.arrives + changing }
}

// The time that this booking takes up, if that's in the way of `rides`. If the planner has changed
// the changing time in between, the longer one counts.
fn Booking.in_the_way(self, rides: [Trip], changing: Duration) -> Busy? {
  longer = max(@day.changing, changing)
  (taken, wanted) = (try Busy.riding(@ridden, longer), try Busy.riding(rides, longer))
  if taken.starts < wanted.ends and wanted.starts < taken.ends { taken } else { none }
}

// `elsewhere` has the id of the terminal where the surveyor's last ride ends.
pub type Clash = riding(Busy) | unfinished | elsewhere(Text)

// Why a surveyor who holds these days can't claim `wanted` too.
pub fn clash(held: [Booking], wanted: Day, now: Moment) -> Clash? {
  if wanted.rides.is_empty() { return none }
  overlaps = held.filter_map(booking => booking.in_the_way(wanted.rides, wanted.changing))
  if overlaps.min_by(busy => busy.starts) is some(taken) { return :riding(taken) }

  // An earlier chain can be cut short until its last bus leaves, which would strand this one.
  ridden = held.filter(booking => booking.day.adjoins(wanted)).flat_map(booking => booking.ridden)
  last = try ridden.max_by(ride => ride.departs)
  if not last.has_left(now) { return :unfinished }
  if last.destination != wanted.start.terminal { return :elsewhere(last.destination) }
  none
}

// Whether the day that has this trip overlaps another.
pub fn is_double_booked(held: [Booking], trip_id: Str) -> Bool {
  held.any(own => {
    own.ridden.any(ride => ride.id == trip_id) and held.any(other => {
      other.id != own.id and other.in_the_way(own.ridden, own.day.changing) is not none
    })
  })
}

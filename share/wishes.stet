// What a surveyor may wish of a day, and where in it their break falls.
import ./chain { Availability, Trip }

// One stretch off the buses, which has to lie wholly between two times.
pub data BreakWish { length: Duration, from: Moment, until: Moment } where length > 0s

// `finish_at` is a terminal's id.
pub data Wishes { finish_at: Text? = none, break_wish: BreakWish? = none }

// `position` is the number of rides that come before it.
pub data Break { position: Int, starts: Moment, ends: Moment }

pub fn Wishes.is_empty(self) -> Bool { @finish_at is none and @break_wish is none }

pub fn Wishes.may_end_with(self, ride: Trip) -> Bool {
  @finish_at is none or @finish_at == ride.destination
}

pub fn Wishes.leave_room(self, rides: [Trip], changing: Duration) -> Bool {
  wish = @break_wish else return true
  wish.place(rides, changing) is not none
}

// Whether the rides make a day that keeps both wishes. No rides make no day.
pub fn Wishes.are_kept_by(self, rides: [Trip], changing: Duration) -> Bool {
  claim result
    == (rides.size > 0
      and (if @finish_at is some(terminal) { rides[rides.size - 1].destination == terminal })
      and (if @break_wish is some(wish) {
        any taken: Break { wish.allows(taken, rides, changing) }
      }))

  rides.last() is some(last) and @may_end_with(last) and @leave_room(rides, changing)
}

// The break as an itinerary shows it, which is only if it falls between two rides.
pub fn Wishes.break_between(self, rides: [Trip], changing: Duration) -> Break? {
  spec earliest = if @break_wish is some(wish) { wish.place(rides, changing) } else { none }
  claim result
    == if earliest?.position == 0 or earliest?.position == rides.size { none } else { earliest }

  placed = try (try @break_wish).place(rides, changing)
  if 0 < placed.position < rides.size { placed } else { none }
}

// `arrived` is when the ride before the break ends, and is none before the first ride.
fn BreakWish.earliest_start(self, arrived: Moment?) -> Moment { max(@from, arrived else @from) }

// When the surveyor could board again after the break, or none if it's too late to have it.
pub fn BreakWish.ready_again(self, arrived: Moment?, changing: Duration) -> Moment? {
  ends = @earliest_start(arrived) + @length
  if ends > @until { return none }
  if arrived is none { ends } else { ends + changing }
}

// The earliest break that comes after the first `position` rides, and before the rest.
pub fn BreakWish.at(self, rides: [Trip], position: Int, changing: Duration) -> Break? {
  arrived = rides.get(position - 1)?.arrives
  ready = try @ready_again(arrived, changing)
  if rides.get(position) is some(next) and next.departs < ready { return none }
  starts = @earliest_start(arrived)
  Break { position, starts, ends: starts + @length }
}

// The earliest break that fits around these rides.
pub fn BreakWish.place(self, rides: [Trip], changing: Duration) -> Break? {
  claim (result is none)
    == (every position in 0..=rides.size { @at(rides, position, changing) is none })
  claim if result is some(found) {
    @allows(found, rides, changing) and found == @at(rides, found.position, changing)
  }

  claim every other: Break {
    if @allows(other, rides, changing) {
      result is some(found) and found.position <= other.position
    }
  }

  for position in 0..=rides.size {
    if @at(rides, position, changing) is some(found) { return found }
  }

  none
}

// Whether this is a break as the surveyor wished. `place` is proved against it, so the two share no
// code.
pub spec fn BreakWish.allows(self, taken: Break, rides: [Trip], changing: Duration) -> Bool {
  position = taken.position
  to_change = if position == 0 { 0s } else { changing }
  0 <= position <= rides.size
    and @from <= taken.starts
    and taken.ends == taken.starts + @length
    and taken.ends <= @until
    and (position == 0 or rides[position - 1].arrives <= taken.starts)
    and (position == rides.size or taken.ends + to_change <= rides[position].departs)
}

// No break that fits is earlier than the one that's placed. Nor is the surveyor on any bus during
// it.
pub proof fn is_earliest_and_off_the_buses(
  wish: BreakWish,
  rides: [Trip],
  start: Availability,
  changing: Duration,
) {
  require chain.connects(rides, start, changing) and changing >= 0s
  claim every other: Break {
    if wish.allows(other, rides, changing) {
      wish.place(rides, changing) is some(found) and found.starts <= other.starts
    }
  }

  claim if wish.place(rides, changing) is some(found) {
    every ride in rides { ride.arrives <= found.starts or found.ends <= ride.departs }
  }

  prove every later in 0..rides.size {
    every earlier in 0..later { rides[earlier].arrives <= rides[later].departs }
  } by {
    chain.can_be_ridden(rides, start, changing, later)
  }
}

// Losing rides leaves room for the break, and doesn't move one that's before the new last ride.
pub proof fn survives_a_cut(
  wished: Wishes,
  rides: [Trip],
  start: Availability,
  changing: Duration,
  kept: Int,
) {
  require chain.connects(rides, start, changing) and changing >= 0s and 0 <= kept <= rides.size
  require wished.leave_room(rides, changing)
  claim wished.leave_room(rides[..kept], changing)

  spec shown = wished.break_between(rides, changing)
  claim wished.break_between(rides[..kept], changing)
    == if (shown?.position else kept) < kept { shown } else { none }

  prove every later in 0..rides.size {
    every earlier in 0..later { rides[earlier].arrives <= rides[later].departs }
  } by {
    chain.can_be_ridden(rides, start, changing, later)
  }
}

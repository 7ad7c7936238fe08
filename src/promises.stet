// What's proved of all the saved days together. Nothing here runs, and it reads the rows
// themselves, so a mistake in an index or in `State.bookings` can't hide a broken promise.
part of state

pub spec fn State.is_listed(self, trip: Trip) -> Bool {
  any id: Text { @trips.row(id) == trip }
}

// The surveyor's new day with this id, if adding it is all that has been done to the days.
pub spec fn State.added_day(self, before: State, id: Text, surveyor: Str) -> Day? {
  if before.days.row(id) is not none or not @days.differs_only_at(before.days, id) { return none }
  @day_of(surveyor, id)
}

// ## Two surveyors never hold the same trip

spec fn State.day_has(self, day_id: Str, trip_id: Str) -> Bool {
  @days.row(day_id) is some(stored) and inside(stored).has_ride(trip_id)
}

pub spec fn State.is_held(self, trip_id: Str) -> Bool {
  any day_id: Text { @day_has(day_id, trip_id) }
}

pub spec fn State.holds_no_trip_twice(self) -> Bool {
  every trip_id: Text {
    every one: Text {
      every other: Text {
        if @day_has(one, trip_id) and @day_has(other, trip_id) { one == other }
      }
    }
  }
}

// ## Nobody is due on two buses at once

pub spec fn State.day_of(self, surveyor: Str, id: Str) -> Day? {
  if @days.row(id) is some(stored) and stored.owner == surveyor { inside(stored) } else { none }
}

spec fn State.has_missed(self, surveyor: Str, trip_id: Str) -> Bool {
  @reports.row(trip_id) is some(stored)
    and stored.owner == surveyor
    and inside(stored).outcome is :missed(_)
}

// Whether the surveyor has time to change between any ride in one day and any in the other.
spec fn State.keeps_clear(self, surveyor: Str, one: Day, other: Day) -> Bool {
  changing = max(one.changing, other.changing)
  every a in one.rides {
    every b in other.rides {
      @has_missed(surveyor, a.id)
        or @has_missed(surveyor, b.id)
        or a.arrives + changing <= b.departs
        or b.arrives + changing <= a.departs
    }
  }
}

// This is about rides in different days. `chain.can_be_ridden` says the same within one.
pub spec fn State.has_nobody_on_two_buses(self) -> Bool {
  every one: Text {
    every other: Text {
      if one != other
          and @days.row(one) is some(stored)
          and @day_of(stored.owner, other) is some(second) {
        @keeps_clear(stored.owner, inside(stored), second)
      }
    }
  }
}

// Whether `wanted` is clear of all of the surveyor's days, apart from the one with `own_id`.
pub spec fn State.has_room_for(self, surveyor: Str, wanted: Day, own_id: Text?) -> Bool {
  every id: Text {
    if id != own_id and @day_of(surveyor, id) is some(held) { @keeps_clear(surveyor, held, wanted) }
  }
}

// `State.rules` has the rest of the proof, which is that every change keeps these true.
pub proof fn new_state_keeps_promises() {
  claim State {}.holds_no_trip_twice() and State {}.has_nobody_on_two_buses()
}

// ## A second chain starts where the first ends

// Whether the surveyor is making `ride`, and it adjoins `wanted`.
spec fn State.is_made_beside(self, surveyor: Str, wanted: Day, ride: Trip) -> Bool {
  not @has_missed(surveyor, ride.id) and any id: Text {
    @day_of(surveyor, id) is some(held) and held.adjoins(ride, wanted) and held.rides.has(ride)
  }
}

// Whether all such rides have left, and the last of them ends where `wanted` starts.
pub spec fn State.goes_on_to(self, surveyor: Str, wanted: Day, now: Moment) -> Bool {
  every ride: Trip {
    if @is_made_beside(surveyor, wanted, ride) {
      ride.departs <= now and any last: Trip {
        @is_made_beside(surveyor, wanted, last)
          and last.departs >= ride.departs
          and last.destination == wanted.start.terminal
      }
    }
  }
}

// ## A break before the first ride isn't spent on a bus

pub spec fn State.has_break_off(self, surveyor: Str, wanted: Day) -> Bool {
  every id: Text {
    if @day_of(surveyor, id) is some(held) {
      every ride in held.rides {
        @has_missed(surveyor, ride.id) or not wanted.has_break_on(ride)
      }
    }
  }
}

// ## What a surveyor's bookings are

spec fn State.has_booking(self, surveyor: Str, booking: Booking) -> Bool {
  @day_of(surveyor, booking.id) == booking.day
    and (every ride in booking.ridden {
      booking.day.rides.has(ride) and not @has_missed(surveyor, ride.id)
    })
    and (every ride in booking.day.rides {
      @has_missed(surveyor, ride.id) or booking.ridden.has(ride)
    })
}

// Whether `held` has a booking for each of the surveyor's days, and for nothing else.
pub spec fn State.has_bookings(self, surveyor: Str, held: [Booking]) -> Bool {
  (every booking in held { @has_booking(surveyor, booking) }) and every id: Text {
    if @days.row(id)?.owner == surveyor {
      any booking in held { booking.id == id }
    }
  }
}

// The steps from what's checked of one surveyor's bookings to what promises.stet says of the rows.
part of state

pub proof fn bookings_go_on(db: State, surveyor: Str, held: [Booking], wanted: Day, now: Moment) {
  require db.has_bookings(surveyor, held)
  claim day_rules.follows_on(held, wanted, now) == db.goes_on_to(surveyor, wanted, now)

  prove every booking in held {
    every ride in booking.ridden {
      if booking.day.adjoins(ride, wanted) { db.is_made_beside(surveyor, wanted, ride) }
    }
  }

  prove every ride: Trip {
    if db.is_made_beside(surveyor, wanted, ride) {
      any booking in held {
        booking.day.adjoins(ride, wanted) and booking.ridden.has(ride)
      }
    }
  }
}

pub proof fn bookings_leave_room(
  db: State,
  surveyor: Str,
  held: [Booking],
  wanted: Day,
  ridden: [Trip],
  own_id: Text?,
) {
  require db.has_bookings(surveyor, held)
  require every ride in wanted.rides { db.has_missed(surveyor, ride.id) or ridden.has(ride) }
  require every booking in held {
    booking.id == own_id
      or schedule.are_apart(booking.ridden, ridden, max(booking.day.changing, wanted.changing))
  }

  claim db.has_room_for(surveyor, wanted, own_id)

  prove every id: Text {
    if id != own_id and db.day_of(surveyor, id) is some(other) {
      db.keeps_clear(surveyor, other, wanted)
    }
  } by {
    if held.first_where(it => it.id == id) is some(booking) {
      prove db.has_booking(surveyor, booking)
      prove id == own_id or db.keeps_clear(surveyor, booking.day, wanted)
    }
  }
}

pub proof fn new_day_keeps_clear(before: State, after: State, id: Text, surveyor: Str) {
  require identical(after.reports, before.reports)
  claim if after.added_day(before, id, surveyor) is some(added)
      and before.has_room_for(surveyor, added, none)
      and before.has_nobody_on_two_buses() {
    after.has_nobody_on_two_buses()
  }
}

pub proof fn shorter_day_keeps_clear(before: State, after: State, id: Text) {
  require identical(after.reports, before.reports) and after.days.differs_only_at(before.days, id)
  require if after.days.row(id) is some(stored) {
    before.day_of(stored.owner, id) is some(whole)
      and whole.changing == inside(stored).changing
      and every ride in inside(stored).rides { whole.rides.has(ride) }
  }

  claim if before.has_nobody_on_two_buses() { after.has_nobody_on_two_buses() }
}

// A change to someone else's day makes no difference to where a surveyor can go on from.
pub proof fn goes_on_as_before(
  before: State,
  after: State,
  id: Text,
  surveyor: Str,
  wanted: Day,
  now: Moment,
) {
  require identical(after.reports, before.reports) and after.days.differs_only_at(before.days, id)
  require before.day_of(surveyor, id) is none and after.day_of(surveyor, id) is none
  claim after.goes_on_to(surveyor, wanted, now) == before.goes_on_to(surveyor, wanted, now)

  prove every ride: Trip {
    after.is_made_beside(surveyor, wanted, ride) == before.is_made_beside(surveyor, wanted, ride)
  }
}

pub proof fn report_keeps_clear(
  before: State,
  after: State,
  surveyor: Str,
  trip_id: Text,
  held: [Booking],
) {
  require identical(after.days, before.days)
    and after.reports.differs_only_at(before.reports, trip_id)
  require every id: Text {
    if before.day_has(id, trip_id) { before.days.row(id)?.owner == surveyor }
  }

  require if before.has_missed(surveyor, trip_id) {
    after.has_bookings(surveyor, held) and day_rules.can_be_counted(held, trip_id)
  }

  claim if before.has_nobody_on_two_buses() { after.has_nobody_on_two_buses() }

  is_undone = before.has_missed(surveyor, trip_id) and not after.has_missed(surveyor, trip_id)
  prove every id: Text {
    if is_undone and after.day_has(id, trip_id) and after.day_of(surveyor, id) is some(counted) {
      after.has_room_for(surveyor, counted, id)
    }
  } by {
    if held.first_where(it => it.id == id) is some(own) {
      counted_day_has_room(after, surveyor, trip_id, held, own)
    }
  }
}

proof fn counted_day_has_room(
  db: State,
  surveyor: Str,
  trip_id: Text,
  held: [Booking],
  own: Booking,
) {
  require db.has_bookings(surveyor, held) and day_rules.can_be_counted(held, trip_id)
  require held.has(own) and own.day.has_ride(trip_id) and not db.has_missed(surveyor, trip_id)
  claim db.has_room_for(surveyor, own.day, own.id)

  prove db.has_booking(surveyor, own)
  prove any ride in own.ridden { ride.id == trip_id }
  prove day_rules.is_apart(held, own)
  prove every other in held {
    other.id == own.id
      or schedule.are_apart(other.ridden, own.ridden, max(other.day.changing, own.day.changing))
  }

  bookings_leave_room(db, surveyor, held, own.day, own.ridden, own.id)
}

// A chain of rides that a surveyor holds. Its row's owner is that surveyor.
import server/private_rows { Private }
import server/store
import ../share/chain { Availability, Trip }
import ../share/delhi
import ../share/wishes { Break, Wishes }

// This is the longest changing time that a planner can set, and enough to get across Delhi.
const shortest_rest = 3h

// `changing` is the planner's minimum when the day was claimed. `reasons` says why planners took or
// handed rides from it, oldest first. `is_handed` says that a planner handed it over, and that
// nobody claimed it. `began` is set when it's cut short, and dates it if no ride is left. The
// `where` means that a day that's broken, or has no room for its break, can't be made, saved or
// loaded.
pub data Day {
  start: Availability,
  changing: Duration,
  rides: List<Trip>,
  reasons: List<Text> = [],
  wishes: Wishes = Wishes {},
  is_handed: Bool = false,
  began: Moment? = none,
} where chain.connects(rides, start, changing) and wishes.leave_room(rides, changing)

pub Day is store.Row {
  version = 2
  fn upgrade(take old: DayV1) -> Day {
    Day {
      start: old.start,
      changing: old.changing,
      rides: old.rides,
      reasons: if old.planner_note is some(why) { [why] } else { [] },
      wishes: old.wishes,
      is_handed: old.is_handed,
    }
  }
}

// A day as it was saved when it had room for one reason.
data DayV1 {
  start: Availability,
  changing: Duration,
  rides: List<Trip>,
  planner_note: Text? = none,
  wishes: Wishes = Wishes {},
  is_handed: Bool = false,
} where chain.connects(rides, start, changing) and wishes.leave_room(rides, changing)

pub DayV1 is store.Row

// An empty day that an earlier release saved has no `began`, so it goes by its planned start.
pub fn Day.begins(self) -> Moment { @rides.first()?.departs else @began else @start.ready }

pub fn Day.ends(self) -> Moment { @rides.last()?.arrives else @begins() }

// The break, if it falls before the first ride.
pub fn Day.opening_break(self) -> Break? {
  placed = try (try @wishes.break_wish).place(@rides, @changing)
  if placed.position == 0 and not @rides.is_empty() { placed } else { none }
}

// Whether any moment of a break that's over by the first ride would be spent on `other`. This
// shares no code with `opening_break`, apart from placing the break.
pub spec fn Day.has_break_on(self, other: Trip) -> Bool {
  @wishes.break_wish is some(wish)
    and wish.place(@rides, @changing) is some(taken)
    and @rides.first() is some(first)
    and taken.ends <= first.departs
    and max(taken.starts, other.departs) < min(taken.ends, other.arrives)
}

// Whether `ride`, which is in this chain, is part of the same day's work as `other`. Midnight alone
// doesn't separate them. This goes by the ride, since the chain's later ones may have been missed.
pub fn Day.adjoins(self, ride: Trip, other: Day) -> Bool {
  delhi.date(@begins()) == delhi.date(other.begins())
    or (@begins() < other.ends() + shortest_rest and other.begins() < ride.arrives + shortest_rest)
}

pub fn Day.precedes(self, later: Day) -> Bool { @begins() < later.begins() }

pub spec fn Day.has_ride(self, trip_id: Str) -> Bool {
  any ride in @rides { ride.id == trip_id }
}

// What's in a row. Only claims can call this.
pub spec fn inside<T>(stored: Private<T>) -> T {
  stored.read(private_rows.read_as(stored.owner)) else never
}

pub data DayIndexes {
  surveyor: store.Index<Text>,
  begins: store.Index<Moment>,
  surveyor_begins: store.Index<(Text, Moment)>,
  trip: store.Index<Text>,
}

pub DayIndexes is store.Indexes<Text, Private<Day>> {
  fn add_keys(edit self, _id: Text, stored: Private<Day>) {
    claim every owner: Text {
      @surveyor.has(owner) == ((old @surveyor).has(owner) or owner == stored.owner)
    }

    claim every trip_id: Text {
      @trip.has(trip_id) == ((old @trip).has(trip_id) or inside(stored).has_ride(trip_id))
    }

    day = stored.read_for_index(@trip)
    @surveyor.add(stored.owner)
    @begins.add(day.begins())
    @surveyor_begins.add((stored.owner, day.begins()))

    // Since this is unique, the store refuses any change that would put a trip in two days.
    for ride in day.rides { @trip.add_unique(ride.id) }
  }
}

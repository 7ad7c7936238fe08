// A chain of rides that a surveyor has claimed. Its row's owner is that surveyor.
import server/private_rows { Private }
import server/store
import ../share/chain { Availability, Trip }

// `changing` is the planner's minimum when the day was claimed. `planner_note` says why a planner
// took rides back. The `where` means that a broken day can't be made, saved or loaded.
pub data Day {
  start: Availability,
  changing: Duration,
  rides: List<Trip>,
  planner_note: Text? = none,
} where chain.connects(rides, start, changing)

pub fn Day.begins(self) -> Moment { @rides.first()?.departs else @start.ready }

pub data DayIndexes {
  surveyor: store.Index<Text>,
  begins: store.Index<Moment>,
  trip: store.Index<Text>,
}

pub DayIndexes is store.Indexes<Text, Private<Day>> {
  fn add_keys(edit self, _id: Text, stored: Private<Day>) {
    day = stored.read_for_index(@trip)
    @surveyor.add(stored.owner)
    @begins.add(day.begins())

    // Since this is unique, the store refuses any change that would put a trip in two days.
    for ride in day.rides { @trip.add_unique(ride.id) }
  }
}

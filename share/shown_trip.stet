import ./delhi

// A trip with its terminals' names in place of their ids.
pub data ShownTrip {
  key id: Text,
  route: Text,
  origin: Text,
  departs: Moment,
  destination: Text,
  arrives: Moment,
}

pub fn ShownTrip.label(self) -> Text { "the {delhi.clock(@departs)} on route {@route}" }

import ./delhi { tuesday_at }

pub fn trip(id: Str, origin: Str, leaves: Str, destination: Str, ends: Str) -> Trip {
  Trip {
    id,
    route: id,
    origin,
    departs: tuesday_at(leaves),
    destination,
    arrives: tuesday_at(ends),
  }
}

pub fn free_at(terminal: Str, begin: Str, finish: Str) -> Availability {
  Availability { terminal, ready: tuesday_at(begin), finish_by: tuesday_at(finish) }
}

fn taken(open: [Trip]) -> Text {
  build(open, free_at("A", "07:00", "12:00"), 10m).map(ride => ride.id).join(" ")
}

test "a trip is caught with no time to spare, but not a minute short" {
  first = trip("1", "A", "07:00", "B", "08:00")
  expect taken([first, trip("2", "B", "08:10", "C", "12:00")]) == "1 2"
  expect taken([first, trip("2", "B", "08:09", "C", "09:00")]) == "1"
  expect taken([first, trip("2", "B", "08:10", "C", "12:01")]) == "1"
  expect taken([first, trip("2", "C", "08:30", "B", "09:00")]) == "1"
  expect taken([trip("1", "A", "06:59", "B", "08:00")]) == ""
  expect taken([]) == ""
}

test "the earliest trip is taken, even if it's listed last or leads nowhere" {
  onward = [trip("1", "A", "07:30", "B", "08:00"), trip("2", "B", "09:00", "A", "10:00")]
  expect taken(onward + [trip("3", "A", "07:15", "Z", "11:00")]) == "3"
}

test "a trip that would end too late is passed over for a later, shorter one" {
  expect taken([trip("1", "A", "07:00", "B", "12:30"), trip("2", "A", "08:00", "C", "09:00")])
    == "2"
}

test "of two trips that leave together, the one that arrives first is taken" {
  expect taken([trip("1", "A", "07:00", "B", "09:00"), trip("2", "A", "07:00", "C", "08:00")])
    == "2"
}

test "of two trips with the same times, the one that was listed first is taken" {
  twins = [trip("1", "A", "07:00", "B", "08:00"), trip("2", "A", "07:00", "C", "08:00")]
  expect taken(twins) == "1" and taken(twins.reversed()) == "1"
}

test "a ring route is ridden once, even with no changing time" {
  ring = trip("1", "A", "07:00", "A", "08:00")
  expect build([ring], free_at("A", "07:00", "12:00"), 0s) == [ring]
}

import ./delhi { friday, oclock, thursday, tuesday, tuesday_at, wednesday }
import ./listing { Listing }
import ./report { Status }
import ./shown_trip { ShownTrip }

fn entry_on(route: Str, status: Status) -> Entry {
  (departs, arrives) = (tuesday_at("07:00"), tuesday_at("08:00"))
  Entry {
    trip: ShownTrip { id: route, route, origin: "A", departs, destination: "B", arrives },
    listed: Listing {
      route,
      date: tuesday,
      origin: "A",
      departs: oclock("07:00"),
      destination: "B",
      arrives: oclock("08:00"),
    },
    status,
    surveyor: none,
    report: none,
  }
}

test "routes with more gaps come first, and then lower numbers" {
  entries = [
    entry_on("120", :claimed), entry_on("34", :counted), entry_on("729", :missed),
    entry_on("120", :awaited),
  ]
  expect by_route(entries).map(route => route.name) == ["729", "34", "120"]
}

test "only lost trips hold back the date to list them again on" {
  (counted, missed) = (entry_on("34", :counted), entry_on("729", :missed))
  late = Entry { ..missed, listed: Listing { ..missed.listed, departs: oclock("07:30") } }
  now = delhi.at(wednesday, oclock("07:15"))
  expect relisting_date(tuesday, [counted, late], now) == wednesday
  expect relisting_date(tuesday, [late, missed], now) == thursday
  expect relisting_date(tuesday, [late], now + 48h) == friday
}

import random
import server/scenarios
import ../share/delhi { tuesday_at }
import ./helpers {
  departures, home, joined, letters, offer_from, planner_with_eight_trips, planner_with_trips,
  tuesdays,
}
import ./main { play }
import ./trips

test "a later finish is only suggested if the day would still be within 18 hours" with scenarios {
  play(() => {
    (planner, ann) = (planner_with_trips(), joined("ann"))
    planner.send(Server.trips.add(tuesdays("729", "Kapashera", "22:00", "Noida", "23:00")))
    expect offer_from(ann, "Kapashera", begin: "05:00", finish: "22:30").too_late
        .map(it => it.route)
      == ["729"]
    expect offer_from(ann, "Kapashera", begin: "04:59", finish: "22:30").too_late == []
  })
}

test "a later finish isn't suggested if a long trip would then replace the day" with scenarios {
  play(() => {
    (planner, ann) = (planner_with_trips(), joined("ann"))
    planner.send(Server.trips.add(tuesdays("OMS", "Anand Vihar", "06:55", "Narela", "11:45")))
    expect departures(offer_from(ann, "Anand Vihar", "06:00", "12:00").rides) == "06:55"
    expect offer_from(ann, "Anand Vihar", "06:00", "11:30").too_late == []
  })
}

test "staying longer adds just the trip that was suggested" (seed: u64) {
  var rng = random.new(seed), open = List<Trip>()
  for i in 0..20 {
    departs = tuesday_at("07:00") + 10m * rng.below(36)
    arrives = departs + 10m * (1 + rng.below(24))
    (origin, destination) = ("{rng.below(2)}", "{rng.below(2)}")
    open.push(Trip { id: "{i}", route: "1", origin, departs, destination, arrives })
  }

  start = chain.free_at("0", "07:00", "10:00")
  day = chain.build(open, start, 10m)
  if next_ride_to_add(open, day, start, 10m) is some(trip) {
    expect chain.build(open, Availability { ..start, finish_by: trip.arrives }, 10m) == day + [trip]
  } else {
    longest = chain.build(open, chain.free_at("0", "07:00", "12:00"), 10m)
    expect longest.size <= day.size or longest[..day.size] != day
  }
}

test "a later finish is suggested if it's within 2 hours, and the day within 18" with scenarios {
  play(() => {
    (planner, ann) = (planner_with_eight_trips(), joined("ann"))
    for (finish, added) in [("16:39", "GH"), ("16:00", "GH"), ("14:40", "GH"), ("14:39", "")] {
      expect letters(offer_from(ann, home, finish: finish, finish_at: home).too_late) == added
    }

    planner.send(Server.trips.add(tuesdays("729", "Saket", "22:00", "Noida", "23:00")))
    expect offer_from(ann, "Saket", "05:00", "22:30", finish_at: "Noida").too_late.size == 1
    expect offer_from(ann, "Saket", "04:59", "22:30", finish_at: "Noida").too_late == []
  })
}

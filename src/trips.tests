import random
import server/scenarios
import ../share/delhi { monday, tuesday, wednesday }
import ./helpers { entries, entry_at, planner_with_trips, riding_from, signed_in, tuesdays }
import ./main { play }

test "a terminal or a route is the same however it's typed" with scenarios {
  play(() => {
    planner = planner_with_trips()
    planner.send(
      Server.trips.add(tuesdays(" 534a ", "anand  VIHAR ", "06:00", "mehrauli", "07:00"))
    )
    expect entries(planner)[0].listed
      == tuesdays("534A", "Anand Vihar", "06:00", "Mehrauli", "07:00")
    expect planner.send(Server.terminals.list()).size == 5
  })
}

const invisible: [Str] = [
  "\u{ad}",
  "\u{200b}",
  "\u{200c}",
  "\u{200d}",
  "\u{200e}",
  "\u{202a}",
  "\u{2060}",
  "\u{fe0f}",
]

// Another way to write `name` that reads the same.
fn disguise(edit rng: random.Rng, name: Str) -> Text {
  padded = " {name.replace(" ", "  ")} "
  at = rng.below(padded.size + 1)
  "{padded[..at]}{invisible[rng.below(invisible.size)]}{padded[at..].upper_ascii()}"
}

test "names that read the same are one route, or one terminal" (seed: u64) with scenarios {
  play(() => {
    planner = planner_with_trips()
    var rng = random.new(seed)
    (route, origin, destination) =
      (disguise(edit rng, "534"), disguise(edit rng, "Anand Vihar"), disguise(edit rng, "Noida"))
    again =
      ["07:00", "06:00"].map(departs => tuesdays(route, origin, departs, destination, "08:00"))
    expect planner.send(Server.trips.add_all(again)) == Added { new: 1, already_listed: 1 }
    expect entries(planner)[0].listed == tuesdays("534", "Anand Vihar", "06:00", "Noida", "08:00")

    first = copy planner.send(Server.terminals.list())[0]
    renaming = Server.terminals.rename(first.id, Edit.of(first.name, again[0].destination))
    expect planner.send(renaming) fails e and e.message == "Another terminal has that name."

    blank = disguise(edit rng, "")
    for (number, name) in [(blank[..], "Noida"), ("1", blank[..])] {
      expect planner.send(
        Server.trips.add(tuesdays(number, name, "09:00", "Noida", "10:00"))
      ) fails e and e.kind is :invalid
    }
  })
}

test "a trip is refused if it's a repeat, has left, or has its times swapped" with scenarios {
  play(() => {
    planner = planner_with_trips()
    left = Listing { ..tuesdays("1", "Narela", "14:30", "Noida", "15:30"), date: monday }
    for (listed, reason) in [
      (tuesdays("34", "Noida", "07:10", "Narela", "08:00"), "already has a trip"),
      (tuesdays("1", "Narela", "09:00", "Noida", "08:00"), "arrive after it leaves"),
      (tuesdays("1", "Narela", "09:00", "Noida", "09:00"), "arrive after it leaves"),
      (left, "already passed"),
    ] {
      expect planner.send(Server.trips.add(listed)) fails e and e.message.contains(reason)
    }

    expect entries(planner).size == 6 and planner.send(Server.terminals.list()).size == 5
  })
}

test "a trip may take 6 hours, but no longer" with scenarios {
  play(() => {
    planner = signed_in("admin")
    expect planner.send(
      Server.trips.add(tuesdays("1", "Narela", "21:00", "Noida", "03:01"))
    ) fails e and e.message == listing.bad_times
    planner.send(Server.trips.add(tuesdays("1", "Narela", "21:00", "Noida", "03:00")))
  })
}

test "a batch skips repeats and trips that have left" with scenarios {
  play(() => {
    planner = signed_in("admin")
    trip = tuesdays("1", "Narela", "09:00", "Noida", "10:00")
    added = planner.send(Server.trips.add_all([trip, trip, trip, Listing { ..trip, date: monday }]))
    expect added == Added { new: 1, already_listed: 2, already_left: 1 }
  })
}

test "a trip that's skipped adds no terminal" with scenarios {
  play(() => {
    planner = planner_with_trips()
    repeat = tuesdays("34", "Noida", "07:10", "Mehroli", "08:28")
    expect planner.send(Server.trips.add_all([repeat])) == Added { already_listed: 1 }
    expect planner.send(Server.terminals.list()).size == 5
  })
}

test "a night trip belongs to the date on which it leaves" with scenarios {
  play(() => {
    planner = signed_in("admin")
    planner.send(Server.trips.add(tuesdays("0543", "Narela", "23:59", "Noida", "01:00")))
    planner.send(Server.trips.add(tuesdays("0543", "Narela", "00:00", "Noida", "01:00")))
    expect entries(planner).map(entry => delhi.date(entry.trip.arrives)) == [tuesday, wednesday]
  })
}

test "a trip that someone has edited isn't changed from a screen that's behind" with scenarios {
  play(() => {
    planner = planner_with_trips()
    seen = entry_at(planner, "07:00")
    (as_535, as_536) =
      (Listing { ..seen.listed, route: "535" }, Listing { ..seen.listed, route: "536" })
    _ = planner.send(Server.trips.update(seen.trip.id, Edit.of(seen.listed, as_535)))
    expect planner.send(Server.trips.update(seen.trip.id, Edit.of(seen.listed, as_536))) fails e
      and e.code == "changed_elsewhere"
    expect planner.send(Server.trips.remove(Seen.of([seen.trip]))) fails e
      and e.code == "changed_elsewhere"
    planner.send(Server.trips.remove(Seen.of([entry_at(planner, "07:00").trip])))
    expect entries(planner).size == 5
  })
}

test "a claimed trip can't be edited or removed" with scenarios {
  play(() => {
    (planner, _) = (planner_with_trips(), riding_from("ann", "Anand Vihar"))
    held = entry_at(planner, "08:40")
    change = Edit.of(held.listed, Listing { ..held.listed, origin: "Noida" })
    expect planner.send(Server.trips.update(held.trip.id, change)) fails e
      and e.message.contains("A surveyor holds the 08:40")
    expect planner.send(Server.trips.remove(Seen.of([
      entry_at(planner, "07:30").trip,
      held.trip,
    ]))) fails e and e.message.contains("A surveyor holds the 08:40")
    expect entries(planner).size == 6
  })
}

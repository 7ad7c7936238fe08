import server/scenarios { wait }
import ../share/delhi { tuesday_at }
import ../share/listing { Listing }
import ./helpers {
  claiming, counted, departures, entered_break, first_day, holders, home, joined, missed,
  offer_from, onward, planner_with_eight_trips, planner_with_trips, reporting, riding_from,
  send_report, set_changing, tuesdays, wait_until, wishing,
}
import ./main { play }
import ./terminals
import ./trips

test "a ride is reported once it has left, and can be corrected but not cleared" with scenarios {
  play(() => {
    (_, ann) = (planner_with_trips(), riding_from("ann", "Anand Vihar"))
    stale = copy first_day(ann).rides[0]
    expect ann.send(reporting(stale, missed)) fails e and e.message.contains("hasn't left yet")
    wait_until("07:00")
    send_report(ann, 0, counted(80))
    expect ann.send(reporting(stale, missed)) fails e and e.code == "changed_elsewhere"
    expect ann.send(reporting(first_day(ann).rides[0], none)) fails e and e.kind is :invalid
    send_report(ann, 0, counted(88))
    expect first_day(ann).rides.map(ride => ride.report) == [some(counted(88)), none, none]
  })
}

test "nobody else reports on a ride or gives it back, not even a planner" with scenarios {
  play(() => {
    (planner, ann, bo) = (planner_with_trips(), riding_from("ann", "Anand Vihar"), joined("bo"))
    wait_until("08:00")
    held = first_day(ann)
    expect bo.send(Server.rides.take_back(held.id, onward(held, 1), "Mine")) fails e
      and e.kind is :forbidden
    for other in [planner, bo] {
      expect other.send(reporting(held.rides[0], missed)) fails e and e.kind is :not_found
      expect other.send(Server.rides.give_back(held.id, onward(held, 1))) fails e
        and e.kind is :not_found
      expect other.send(Server.rides.mine()) == OwnDays {}
    }
  })
}

test "only the end of a day can be given back, and only before it leaves" with scenarios {
  play(() => {
    (planner, ann) = (planner_with_trips(), riding_from("ann", "Anand Vihar"))
    held = first_day(ann)
    expect ann.send(Server.rides.give_back(held.id, Seen.of([held.rides[1].trip]))) fails e
      and e.code == "changed_elsewhere"
    wait_until("07:00")
    expect ann.send(Server.rides.give_back(held.id, onward(held, 0))) fails e
      and e.message.contains("already left")
    ann.send(Server.rides.give_back(held.id, onward(held, 1)))
    _ = riding_from("bo", "Noida")
    expect planner.send(Server.rides.take_back(held.id, onward(held, 2), "Late")) fails e
      and e.code == "changed_elsewhere"
    expect holders(planner) == "ann bo - - bo bo"
  })
}

test "a planner's reason stays when the surveyor gives back more" with scenarios {
  play(() => {
    (planner, ann) = (planner_with_trips(), riding_from("ann", "Anand Vihar"))
    id = first_day(ann).id
    planner.send(Server.rides.take_back(id, onward(first_day(ann), 2), "Road closed"))
    ann.send(Server.rides.give_back(id, onward(first_day(ann), 1)))
    expect first_day(ann).reasons == ["Road closed"]
  })
}

test "a stranded surveyor plans again, and can't then count the bus they missed" with scenarios {
  play(() => {
    (_, ann) = (planner_with_trips(), riding_from("ann", "Anand Vihar"))
    wait_until("07:05")
    send_report(ann, 0, missed)
    ann.send(Server.rides.give_back(first_day(ann).id, onward(first_day(ann), 1)))
    again = offer_from(ann, "Anand Vihar")
    expect departures(again.rides) == "07:30"
    ann.send(claiming(again))
    expect send_report(ann, 0, counted(5)) fails e and e.message.contains("has to stay missed")
  })
}

test "a longer changing time flags a claimed day's short changes, and keeps it" with scenarios {
  play(() => {
    (planner, ann) = (planner_with_trips(), riding_from("ann", "Anand Vihar"))
    _ = planner.send(Server.terminals.set_changing_minutes(Edit.of(10, 30)))
    expect first_day(ann).rides.map(ride => ride.change.is_tight) == [false, true, false]
  })
}

test "yesterday's rides stay in view until each has a report" with scenarios {
  play(() => {
    (_, ann) = (planner_with_trips(), riding_from("ann", "Mori Gate"))
    wait(34h)
    send_report(ann, 0, counted(0))
    own = ann.send(Server.rides.mine())
    expect (own.current.size, own.past.size) == (0, 1)
  })
}

type Hour = Int where 0 <= it < 24

test "a day stays in view while any ride that was claimed in it is running" (begin: Hour)
    with scenarios {
  kept = each(0..=3)
  play(() => {
    (planner, ann) = (planner_with_trips(), joined("ann"))
    ready = tuesday_at("00:00") + 1h * begin
    laps = [ready + 1h, ready + 7h, ready + 13h]
    for departs in laps {
      lap = tuesdays("1", "Okhla", delhi.clock(departs), "Okhla", delhi.clock(departs + 5h))
      planner.send(Server.trips.add(Listing { ..lap, date: delhi.date(departs) }))
    }

    ann.send(claiming(offer_from(ann, "Okhla", delhi.clock(ready), delhi.clock(ready + 18h))))
    held = first_day(ann)
    if kept < 3 {
      planner.send(Server.rides.take_back(held.id, onward(held, kept), "Ill"))
    }

    for i, departs in laps {
      wait(departs + 299m - Clock.now(), jumps: 1)
      if i < kept { _ = ann.send(reporting(held.rides[i], counted(1))) }
      expect ann.send(Server.rides.mine()).current.map(it => it.id) == [held.id]
    }
  })
}

test "earlier days are listed with the newest first" with scenarios {
  play(() => {
    (_, ann) = (planner_with_trips(), joined("ann"))
    ann.send(claiming(offer_from(ann, "Noida", finish: "08:30")))
    wait_until("08:00")
    ann.send(claiming(offer_from(ann, "Mehrauli", begin: "08:40", finish: "10:00")))
    wait(24h)
    for _ in 0..2 { send_report(ann, 0, counted(9)) }
    past = ann.send(Server.rides.mine()).past
    expect departures(past.map(held => held.rides[0].trip)) == "08:40 07:10"
  })
}

test "the change after a break is counted from the break's end" with scenarios {
  play(() => {
    (planner, ann) = (planner_with_eight_trips(), joined("ann"))
    ann.send(claiming(wishing(ann, home, entered_break(41, "11:30", "13:00"))))
    for (minutes, is_tight) in [(19, false), (20, true)] {
      set_changing(planner, terminals.ChangingMinutes.of(minutes) else panic("it's valid"))
      expect first_day(ann).rides.map(it => it.change.is_tight) == [false, is_tight]
    }
  })
}

import tasks
import server/scenarios { TestClient, wait }
import ../share/delhi { tuesday_at, wednesday }
import ../share/report { Report }
import ./asked_break { AskedBreak }
import ./helpers {
  claim_night, claim_wednesday, claiming, counted, departures, entered_break, entries, first_day,
  holders, home, joined, letters, missed, offer_from, planner_with_eight_trips,
  planner_with_night_trips, planner_with_trips, reporting, riding_from, send_report, set_changing,
  tuesdays, wait_until, wednesdays, wishing,
}
import ./main { play }
import ./rides
import ./trips

// Reports on the surveyor's ride that leaves at that time, whichever chain it's in.
fn report_at(surveyor: TestClient, departs: Str, written: Report) {
  held = surveyor.send(Server.rides.mine()).current.flat_map(it => it.rides)
  ride = copy held.filter(it => it.trip.departs == tuesday_at(departs))[0]
  _ = surveyor.send(reporting(ride, written))
}

test "a second chain on one date has to connect with the first" with scenarios {
  play(() => {
    (planner, ann) = (planner_with_trips(), riding_from("ann", "Anand Vihar"))
    planner.send(Server.trips.add(tuesdays("729", "Kapashera", "12:09", "Mori Gate", "13:30")))
    planner.send(Server.trips.add(tuesdays("729", "Kapashera", "12:10", "Mori Gate", "13:30")))
    for terminal in ["Noida", "Kapashera"] {
      expect ann.send(claiming(offer_from(ann, terminal))) fails e
        and e.message.contains("already riding from 07:00 until 12:10")
    }

    onward = claiming(offer_from(ann, "Kapashera", begin: "12:10"))
    expect ann.send(onward) fails e and e.message.contains("once its last bus has left")
    wait_until("10:30")
    planner.send(Server.trips.add(tuesdays("34", "Noida", "13:00", "Mehrauli", "14:00")))
    expect ann.send(claiming(offer_from(ann, "Noida"))) fails e
      and e.message == "Your last ride ends at Kapashera, so start from there."
    ann.send(onward)
  })
}

test "a second chain leaves the longer of the two changing times after the first" with scenarios {
  (earlier, later) = each((10, 30), (30, 10))
  play(() => {
    planner = planner_with_trips()
    set_changing(planner, earlier)
    ann = riding_from("ann", "Mori Gate")
    for departs in ["12:29", "12:30"] {
      planner.send(Server.trips.add(tuesdays("729", "Kapashera", departs, "Mori Gate", "13:30")))
    }

    set_changing(planner, later)
    wait_until("10:30")
    expect ann.send(claiming(offer_from(ann, "Kapashera"))) fails e
      and e.message.contains("already riding from 10:30 until 12:30")
    onward = offer_from(ann, "Kapashera", begin: "12:30")
    expect departures(onward.rides) == "12:30"
    ann.send(claiming(onward))
  })
}

test "a chain that starts soon after a night shift has to connect with it" with scenarios {
  play(() => {
    (_, ann) = (planner_with_night_trips(), joined("ann"))
    claim_night(ann)
    expect claim_wednesday(ann, "Mori Gate", "02:00") fails e
      and e.message.contains("once its last bus has left")
    wait_until("23:59")
    wait(46m)
    expect claim_wednesday(ann, "Kapashera", "04:44") fails e
      and e.message == "Your last ride ends at Mori Gate, so start from there."
    claim_wednesday(ann, "Mori Gate", "02:00")
  })
}

test "a night shift isn't slipped in just before a day that's already held" with scenarios {
  play(() => {
    (_, ann) = (planner_with_night_trips(), joined("ann"))
    claim_wednesday(ann, "Kapashera", "04:44")
    expect claim_night(ann) fails e and e.message.contains("within 3 hours")
  })
}

test "after 3 hours' rest, the next date's work can start anywhere" with scenarios {
  is_first_missed = each(false, true)
  play(() => {
    (_, ann) = (planner_with_night_trips(), joined("ann"))
    claim_night(ann)
    wait_until("23:30")
    if is_first_missed { send_report(ann, 0, missed) }
    claim_wednesday(ann, "Kapashera", "04:45")
  })
}

test "the rest is counted from the last ride that was made, and not a missed one" with scenarios {
  terminal = each("Okhla", "Narela")
  play(() => {
    (planner, ann) = (planner_with_trips(), joined("ann"))
    _ = planner.send(Server.trips.add_all([
      tuesdays("1", "Noida", "22:00", "Mehrauli", "23:00"),
      tuesdays("2", "Mehrauli", "23:30", "Okhla", "01:30"),
      tuesdays("3", "Mehrauli", "23:45", "Okhla", "00:30"),
      wednesdays(terminal, "03:30", "Noida", "05:00"),
    ]))

    claim_night(ann)
    wait_until("23:30")
    report_at(ann, "23:30", missed)
    ann.send(claiming(offer_from(ann, "Mehrauli", begin: "23:30", finish: "02:00")))
    wait(1h)
    claim_wednesday(ann, terminal, "03:00")
    last = copy ann.send(Server.rides.mine()).current.last() else panic("it was just claimed")
    expect last.date == wednesday and not last.rides[0].change.follows_miss
  })
}

test "a miss can't be undone once the next chain starts somewhere else" with scenarios {
  play(() => {
    (planner, ann) = (planner_with_trips(), riding_from("ann", "Mori Gate"))
    planner.send(Server.trips.add(tuesdays("34", "Noida", "13:00", "Mehrauli", "14:00")))
    wait_until("10:30")
    report_at(ann, "10:30", missed)
    ann.send(claiming(offer_from(ann, "Noida")))
    expect report_at(ann, "10:30", counted(5)) fails e
      and e.message == "Your rides that day wouldn't connect, so this one has to stay missed."

    // Nor can it be done by missing the later chain for a moment.
    wait_until("13:00")
    report_at(ann, "13:00", missed)
    report_at(ann, "10:30", counted(5))
    expect report_at(ann, "13:00", counted(7)) fails e and e.message.contains("wouldn't connect")
  })
}

test "misses that strand the next chain are accepted, and undone in any order" with scenarios {
  undone = each(["07:00", "08:40", "10:30"], ["10:30", "07:00", "08:40"])
  play(() => {
    (planner, ann) = (planner_with_trips(), riding_from("ann", "Anand Vihar"))
    planner.send(Server.trips.add(tuesdays("729", "Kapashera", "13:00", "Mori Gate", "14:00")))
    wait_until("10:30")
    ann.send(claiming(offer_from(ann, "Kapashera")))
    for departs in ["10:30", "08:40", "07:00"] { report_at(ann, departs, missed) }
    for departs in undone { report_at(ann, departs, counted(5)) }
    expect entries(planner).count(entry => entry.status is :counted) == 3
  })
}

test "of two days that one surveyor claims at once, just one is saved" with scenarios {
  play(() => {
    (_, ann) = (planner_with_trips(), joined("ann"))
    both = [claiming(offer_from(ann, "Mehrauli")), claiming(offer_from(ann, "Mori Gate"))]
    statuses = simulate(only: [], () => tasks.map_index(2, i => ann.post_call(both[i]).status()))
    expect statuses.sorted() == [200, 400] and ann.send(Server.rides.mine()).current.size == 1
  })
}

test "a correction and a claim that rule each other out aren't both saved" with scenarios {
  play(() => {
    (planner, ann) = (planner_with_trips(), riding_from("ann", "Mori Gate"))
    planner.send(Server.trips.add(tuesdays("34", "Noida", "13:00", "Mehrauli", "14:00")))
    wait_until("10:30")
    report_at(ann, "10:30", missed)
    (counting, again) =
      (reporting(first_day(ann).rides[0], counted(5)), claiming(offer_from(ann, "Noida")))
    (corrected, claimed) = simulate(only: [], () => {
      tasks.all(() => ann.post_call(counting).status(), () => ann.post_call(again).status())
    })

    expect (corrected, claimed) is (200, 400) | (400, 200)
    expect (first_day(ann).rides[0].status is :counted) == (corrected == 200)
    expect ann.send(Server.rides.mine()).current.size == if claimed == 200 { 2 } else { 1 }
  })
}

test "a second chain may take the first one's break, and end somewhere else" with scenarios {
  play(() => {
    (_, ann) = (planner_with_eight_trips(), joined("ann"))
    ann.send(claiming(wishing(ann, "Mori Gate", entered_break(30, "10:00", "10:30"))))
    wait_until("09:00")
    ann.send(claiming(offer_from(ann, "Mori Gate", begin: "10:10")))
    days = ann.send(Server.rides.mine()).current
    expect days.map(it => (it.rides.size, it.finish_at)) == [(2, some("Mori Gate")), (1, none)]
    expect days.all(day => day.rides.last()?.ends_away == false)
  })
}

// ## A break before the first ride

// Ann claims the rides from Anand Vihar that end by `finish`.
fn riding_until(finish: Str) -> TestClient {
  ann = joined("ann")
  ann.send(claiming(offer_from(ann, home, finish: finish)))
  ann
}

test "a day isn't claimed if its break would be spent on an earlier ride" with scenarios {
  play(() => {
    (planner, ann) = (planner_with_eight_trips(), riding_until("08:30"))
    wait_until("08:00")
    early =
      offer_from(ann, "Mehrauli", "07:00", "16:00", asked: entered_break(30, "08:00", "09:00"))
    reason = "Your break would fall while you're on the 07:00 on route 534. Set “Ready from” to 08:30, when it arrives."
    expect letters(early.rides) == "BC" and early.refusal == reason
    expect ann.send(claiming(early)) fails e and e.message == reason

    later =
      offer_from(ann, "Mehrauli", "08:30", "16:00", asked: entered_break(30, "08:30", "09:00"))
    expect letters(later.rides) == "EG"
    ann.send(claiming(later))
    expect holders(planner) == "ann - - - ann - ann -"
  })
}

test "a break may touch an earlier ride, but the last one that it overlaps is named"
    with scenarios {
  play(() => {
    (_, ann) = (planner_with_eight_trips(), riding_until("10:00"))
    wait_until("09:00")
    cases: [(AskedBreak, Str?)] = [
      (entered_break(30, "06:30", "07:00"), none),
      (entered_break(30, "06:31", "07:01"), some("08:30")),
      (entered_break(15, "08:25", "08:40"), some("08:30")),
      (entered_break(15, "08:26", "08:41"), some("10:00")),
      (entered_break(15, "09:59", "11:00"), some("10:00")),
      (entered_break(15, "10:00", "11:00"), none),
    ]

    for (asked, ready) in cases {
      offered = offer_from(ann, "Mori Gate", "06:00", "16:00", asked: asked)
      expect not offered.rides.is_empty() and (offered.refusal is none) == (ready is none)
      if (offered.refusal, ready) is (some(reason), some(clock)) {
        expect reason.ends_with("to {clock}, when it arrives.")
      }
    }
  })
}

test "a break's refusal comes last, and a missed ride doesn't bring it" with scenarios {
  play(() => {
    (_, ann) = (planner_with_eight_trips(), riding_until("08:30"))
    asked = entered_break(30, "08:00", "09:00")
    expect ann.send(claiming(offer_from(ann, "Mehrauli", asked: asked))) fails e
      and e.message.contains("once its last bus has left")
    wait_until("08:00")
    expect ann.send(claiming(offer_from(ann, "Mori Gate", asked: asked))) fails e
      and e.message.contains("so start from there")
    expect offer_from(ann, "Narela", asked: asked).refusal is none

    send_report(ann, 0, missed)
    ann.send(claiming(offer_from(ann, "Mehrauli", asked: asked)))
    send_report(ann, 0, counted(5))
  })
}

test "the time to be ready from has its date, if that's after midnight" with scenarios {
  play(() => {
    (_, ann) = (planner_with_night_trips(), joined("ann"))
    claim_night(ann)

    // This starts 3 hours after the night shift, so only its break is in the way.
    offered =
      offer_from(ann, "Kapashera", "23:00", "06:00", asked: entered_break(225, "01:00", "04:45"))
    expect departures(offered.rides) == "04:45"
    expect offered.refusal is some(reason)
      and reason.ends_with("to 01:45 on Wed 3 Mar, when it arrives.")
  })
}

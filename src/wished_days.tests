// Offering and claiming a day that has wishes. Unless a test says otherwise, Ann plans Tuesday from
// Anand Vihar between 07:00 and 16:00.
import tasks
import server/scenarios { TestClient }
import ../share/delhi { wednesday }
import ../share/listing { Listing }
import ../share/shown_trip { ShownTrip }
import ./asked_break { AskedBreak }
import ./helpers {
  claim_night, claiming, counted, departures, entered_break, holders, home, joined, lunch, missed,
  offer_from, planner_with_eight_trips, planner_with_night_trips, send_report, set_changing,
  tuesdays, wait_until, wishing,
}
import ./main { play }
import ./planning { Offer }
import ./rides
import ./trips

// Names the trips of `planner_with_eight_trips`.
fn letters(trips: [ShownTrip]) -> Text {
  clocks: [Str] = ["07:00", "08:40", "10:10", "10:20", "11:50", "12:30", "14:10", "15:30"]
  positions = trips.map(it => clocks.find(delhi.clock(it.departs)) else panic("it's one of those"))
  positions.map(i => Text("ABCDEFGH"[i..i + 1])).join("")
}

fn break_times(offered: Offer) -> Text {
  shown = offered.shown_break else return "no break"
  "{delhi.clock(shown.starts)} to {delhi.clock(shown.ends)}"
}

fn summary(offered: Offer) -> Text { "{letters(offered.rides)}, {break_times(offered)}" }

test "a day ends at the terminal that was asked for, from every start" with scenarios {
  play(() => {
    (_, ann) = (planner_with_eight_trips(), joined("ann"))
    expect letters(wishing(ann, none, none).rides) == "ABC"
    expect letters(wishing(ann, "Mehrauli", none).rides) == "ABD"
    expect letters(wishing(ann, "Badarpur", none).rides) == "ABDEG"

    offered = wishing(ann, home, none)
    expect letters(offered.rides) == "ABDE" and offered.without_wishes is none
    expect offered.starts.map(it => "{it.name} {letters(it.rides)}")
      == ["Anand Vihar ABDE", "Mehrauli BDE", "Mori Gate DE"]
  })
}

test "a later finish is suggested if it's within 2 hours, and the day within 18" with scenarios {
  play(() => {
    (planner, ann) = (planner_with_eight_trips(), joined("ann"))
    for (finish, added) in [("16:39", "GH"), ("16:00", "GH"), ("14:40", "GH"), ("14:39", "")] {
      expect letters(offer_from(ann, home, finish: finish, finish_at: home).too_late) == added
    }

    planner.send(Server.trips.add(tuesdays("729", "Saket", "22:00", "Noida", "23:00")))
    expect offer_from(ann, "Saket", "05:00", "22:30", finish_at: "Noida").too_late.size == 1
    expect offer_from(ann, "Saket", "04:59", "22:30", finish_at: "Noida").too_late == []
  })
}

test "a day leaves room for the break, which is shown if it's between two rides" with scenarios {
  play(() => {
    (_, ann) = (planner_with_eight_trips(), joined("ann"))
    expect summary(wishing(ann, none, entered_break(30, "09:00", "10:10"))) == "AEG, 09:00 to 09:30"
    expect summary(wishing(ann, none, entered_break(30, "09:00", "10:30"))) == "AB, no break"
    expect summary(
      offer_from(ann, "Mehrauli", finish: "16:00", asked: entered_break(30, "08:10", "08:40"))
    ) == "BC, no break"
    expect summary(wishing(ann, home, lunch)) == "ABDF, 11:40 to 12:20"
    expect summary(wishing(ann, home, entered_break(41, "11:30", "13:00"))) == "AF, 11:30 to 12:11"
  })
}

test "a day whose way home has been taken is refused, and no other is offered" with scenarios {
  play(() => {
    (planner, ann, bo) = (planner_with_eight_trips(), joined("ann"), joined("bo"))
    stale = wishing(ann, home, lunch)
    bo.send(claiming(offer_from(bo, "Mehrauli", begin: "12:00", finish: "14:00")))
    expect ann.send(claiming(stale)) fails e and e.message.contains("has just been taken")
    expect holders(planner) == "- - - - - bo - -"

    offered = wishing(ann, home, lunch)
    expect offered.rides == [] and offered.without_wishes == 3 and letters(offered.too_late) == "GH"
    expect ann.send(claiming(offered)) fails e and e.message.contains("no rides to claim")
  })
}

test "of two surveyors who claim the same way home at once, just one gets a day" with scenarios {
  play(() => {
    (planner, crew) = (planner_with_eight_trips(), [joined("ann"), joined("bo")])
    offers = [wishing(crew[0], home, lunch), offer_from(crew[1], "Mehrauli", "12:00", "14:00")]
    replies = tasks.map_index(2, i => crew[i].post_call(claiming(offers[i])))
    expect replies.count(reply => reply.status() == 200) == 1
    expect holders(planner)
      == if replies[0].status() == 200 { "ann ann - ann - ann - -" } else { "- - - - - bo - -" }
  })
}

test "a day is refused if its rides are as they were shown, but its break has moved"
    with scenarios {
  play(() => {
    (planner, ann) = (planner_with_eight_trips(), joined("ann"))
    planner.send(Server.trips.add(tuesdays("1", "Okhla", "07:00", "Noida", "08:00")))
    planner.send(Server.trips.add(tuesdays("2", "Noida", "08:40", "Saket", "09:00")))
    stale = offer_from(ann, "Okhla", asked: entered_break(30, "08:00", "10:00"))
    set_changing(planner, 11)
    fresh = offer_from(ann, "Okhla", asked: entered_break(30, "08:00", "10:00"))
    expect fresh.rides == stale.rides
    expect (break_times(stale), break_times(fresh)) == ("08:00 to 08:30", "no break")
    expect ann.send(claiming(stale)) fails e and e.message.contains("nothing was claimed")
    ann.send(claiming(fresh))
  })
}

test "a caller can't claim rides that don't keep the wishes that they send" with scenarios {
  play(() => {
    (_, ann) = (planner_with_eight_trips(), joined("ann"))
    plain = wishing(ann, none, none)
    for wished in [
      wishing(ann, home, none),
      wishing(ann, none, entered_break(30, "09:00", "10:10")),
    ] {
      expect ann.send(claiming(Offer { ..plain, shift: wished.shift })) fails e
        and e.message.contains("nothing was claimed")
    }

    expect ann.send(Server.rides.mine()).current == []
  })
}

test "a night shift's break is after midnight, and one that can't be is refused" with scenarios {
  play(() => {
    (planner, cy) = (planner_with_eight_trips(), joined("cy"))
    _ = planner.send(Server.trips.add_all([
      tuesdays("8", "Noida", "22:30", "Okhla", "23:50"),
      Listing { ..tuesdays("8", "Okhla", "00:10", "Noida", "01:20"), date: wednesday },
      Listing { ..tuesdays("8", "Okhla", "00:50", "Noida", "02:00"), date: wednesday },
    ]))

    offered = offer_from(cy, "Noida", "22:00", "03:00", asked: entered_break(30, "00:00", "01:00"))
    expect departures(offered.rides) == "22:30 00:50" and break_times(offered) == "00:00 to 00:30"
    for (asked, reason) in [
      (entered_break(14, "00:00", "01:00"), "from 15 to 360 minutes"),
      (entered_break(361, "00:00", "01:00"), "from 15 to 360 minutes"),
      (entered_break(30, "00:00", "00:29"), "don't leave room for 30 minutes"),
      (entered_break(30, "01:00", "23:00"), "don't leave room for 30 minutes"),
      (entered_break(30, "21:59", "23:00"), "within your hours"),
      (entered_break(30, "02:00", "03:01"), "within your hours"),
      (
        AskedBreak { ..entered_break(30, "00:00", "01:00"), until: none },
        "Enter the break's length, and",
      ),
    ] {
      refused = offer_from(cy, "Noida", "22:00", "03:00", asked: asked)
      expect refused.refusal is some(given) and given.contains(reason)
      expect refused.rides == [] and refused.starts == []
      expect cy.send(claiming(Offer { ..offered, shift: refused.shift })) fails e
        and e.message.contains(reason)
    }

    for asked in [entered_break(15, "22:00", "22:15"), entered_break(360, "22:00", "04:00")] {
      expect offer_from(cy, "Noida", "22:00", "04:00", asked: asked).refusal is none
    }
  })
}

// Ann claims the rides from Anand Vihar that end by `finish`.
fn riding_until(finish: Str) -> TestClient {
  ann = joined("ann")
  ann.send(claiming(offer_from(ann, home, finish: finish)))
  ann
}

test "a day isn't claimed if its break would be spent on an earlier ride" with scenarios {
  play(() => {
    (planner, ann) = (planner_with_eight_trips(), riding_until("08:30"))
    wait_until("08:00")
    early =
      offer_from(ann, "Mehrauli", "07:00", "16:00", asked: entered_break(30, "08:00", "09:00"))
    reason = "Your break would fall while you're on the 07:00 on route 534. Set “Ready from” to 08:30, when it arrives."
    expect letters(early.rides) == "BC" and early.refusal == reason
    expect ann.send(claiming(early)) fails e and e.message == reason

    later =
      offer_from(ann, "Mehrauli", "08:30", "16:00", asked: entered_break(30, "08:30", "09:00"))
    expect letters(later.rides) == "EG"
    ann.send(claiming(later))
    expect holders(planner) == "ann - - - ann - ann -"
  })
}

test "a break may touch an earlier ride, but the last one that it overlaps is named"
    with scenarios {
  play(() => {
    (_, ann) = (planner_with_eight_trips(), riding_until("10:00"))
    wait_until("09:00")
    cases: [(AskedBreak, Str?)] = [
      (entered_break(30, "06:30", "07:00"), none),
      (entered_break(30, "06:31", "07:01"), some("08:30")),
      (entered_break(15, "08:25", "08:40"), some("08:30")),
      (entered_break(15, "08:26", "08:41"), some("10:00")),
      (entered_break(15, "09:59", "11:00"), some("10:00")),
      (entered_break(15, "10:00", "11:00"), none),
    ]

    for (asked, ready) in cases {
      offered = offer_from(ann, "Mori Gate", "06:00", "16:00", asked: asked)
      expect not offered.rides.is_empty() and (offered.refusal is none) == (ready is none)
      if (offered.refusal, ready) is (some(reason), some(clock)) {
        expect reason.ends_with("to {clock}, when it arrives.")
      }
    }
  })
}

test "a break's refusal comes last, and a missed ride doesn't bring it" with scenarios {
  play(() => {
    (_, ann) = (planner_with_eight_trips(), riding_until("08:30"))
    asked = entered_break(30, "08:00", "09:00")
    expect ann.send(claiming(offer_from(ann, "Mehrauli", asked: asked))) fails e
      and e.message.contains("once its last bus has left")
    wait_until("08:00")
    expect ann.send(claiming(offer_from(ann, "Mori Gate", asked: asked))) fails e
      and e.message.contains("so start from there")
    expect offer_from(ann, "Narela", asked: asked).refusal is none

    send_report(ann, 0, missed)
    ann.send(claiming(offer_from(ann, "Mehrauli", asked: asked)))
    send_report(ann, 0, counted(5))
  })
}

test "the time to be ready from has its date, if that's after midnight" with scenarios {
  play(() => {
    (_, ann) = (planner_with_night_trips(), joined("ann"))
    claim_night(ann)

    // This starts 3 hours after the night shift, so only its break is in the way.
    offered =
      offer_from(ann, "Kapashera", "23:00", "06:00", asked: entered_break(225, "01:00", "04:45"))
    expect departures(offered.rides) == "04:45"
    expect offered.refusal is some(reason)
      and reason.ends_with("to 01:45 on Wed 3 Mar, when it arrives.")
  })
}

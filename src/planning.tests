import calls { Edit }
import tasks
import server/scenarios { kill, start }
import ../share/delhi { oclock, tuesday, wednesday }
import ../share/listing { Listing }
import ./board
import ./helpers {
  claiming, departures, entered_break, entries, entry_at, holders, home, joined, letters, lunch,
  offer_from, planner_with_eight_trips, planner_with_trips, riding_from, set_changing, signed_in,
  tuesdays, wait_until, wishing,
}
import ./main { play }
import ./rides
import ./trips

test "a claimed day lasts through a restart, and isn't offered again" with scenarios {
  play(() => {
    (planner, _) = (planner_with_trips(), riding_from("ann", "Anand Vihar"))
    kill()
    start([])
    expect holders(planner) == "ann - - - ann ann"
    expect departures(offer_from(joined("bo"), "Anand Vihar").rides) == "07:30"
  })
}

test "a day is refused whole if someone has taken a later ride in it" with scenarios {
  play(() => {
    (planner, bo) = (planner_with_trips(), joined("bo"))
    stale = offer_from(bo, "Noida")
    expect departures(stale.rides) == "07:10 08:40 10:30"
    _ = riding_from("ann", "Anand Vihar")
    expect bo.send(claiming(stale)) fails e
      and e.message == "Nothing was claimed, because the 08:40 on route 502 has just been taken."
    expect holders(planner) == "ann - - - ann ann"
  })
}

test "of four surveyors who claim the same rides at once, just one gets a day" with scenarios {
  play(() => {
    planner = planner_with_trips()
    crew = ["ann", "bo", "cy", "di"].map(name => joined(name))
    offers = List.filled_by(4, i => offer_from(crew[i], ["Noida", "Anand Vihar"][i % 2]))
    replies = tasks.map_index(4, i => crew[i].post_call(claiming(offers[i])))
    expect replies.count(reply => reply.status() == 200) == 1
    held = entries(planner).filter_map(entry => entry.surveyor)
    expect held.size == 3 and Set.of(held).size == 1
  })
}

test "a crash or a failing disk leaves a whole day or none, and a retry saves one" with scenarios {
  set_time_limit(3m)
  play(() => {
    (planner, ann) = (planner_with_trips(), joined("ann"))
    (call, same_call) =
      (claiming(offer_from(ann, "Noida")), ann.with_header("idempotency-key", "1"))
    _ = simulate(() => same_call.post_call(call))
    expect holders(planner) is "- - - - - -" | "- ann - - ann ann"
    same_call.send(call)
    expect holders(planner) == "- ann - - ann ann"
  })
}

test "a caller can't claim a broken, partial or empty chain of their own making" with scenarios {
  play(() => {
    (planner, ann) = (planner_with_trips(), joined("ann"))
    offered = offer_from(ann, "Anand Vihar")
    for forged in ["07:00 08:35", "07:00 10:30", "07:00 08:40", "07:00 07:00", "07:30", ""] {
      rides = forged.words().list().map(clock => entry_at(planner, clock).trip)
      expect ann.send(claiming(Offer { ..offered, rides })) fails e
        and e.message.contains("nothing was claimed")
    }

    expect ann.send(claiming(offer_from(ann, "Kapashera"))) fails e
      and e.message == "There are no rides to claim in those hours."
    expect ann.send(claiming(offer_from(ann, "Noida", finish: "06:00"))) fails e
      and e.message == bad_hours
    expect holders(planner) == "- - - - - -"
  })
}

test "a day is refused once its first bus has left" with scenarios {
  play(() => {
    (_, ann) = (planner_with_trips(), joined("ann"))
    stale = offer_from(ann, "Anand Vihar")
    wait_until("07:00")
    expect ann.send(claiming(stale)) fails e and e.message.contains("has already left")
    expect departures(offer_from(ann, "Anand Vihar").rides) == "07:30"
  })
}

test "a day is refused if the planner has changed a ride or the changing time" with scenarios {
  play(() => {
    (planner, ann) = (planner_with_trips(), joined("ann"))
    (before_edit, last) = (offer_from(ann, "Anand Vihar"), entry_at(planner, "10:30"))
    diverted = Listing { ..last.listed, destination: "Narela" }
    _ = planner.send(Server.trips.update(last.trip.id, Edit.of(last.listed, diverted)))
    expect ann.send(claiming(before_edit)) fails e and e.message.contains("timetable has changed")

    before_raise = offer_from(ann, "Anand Vihar")
    _ = planner.send(Server.terminals.set_changing_minutes(Edit.of(10, 11)))
    expect ann.send(claiming(before_raise)) fails e and e.message.contains("timetable has changed")
    expect departures(offer_from(ann, "Anand Vihar").rides) == "07:00"
  })
}

test "a day goes on through a terminal whose name was pasted with an invisible mark"
    with scenarios {
  play(() => {
    (planner, ann) = (planner_with_trips(), joined("ann"))
    planner.send(Server.trips.add(tuesdays("729", "Kapashera\u{200e}", "13:00", "Noida", "14:00")))
    expect departures(offer_from(ann, "Mori Gate").rides) == "10:30 13:00"
  })
}

test "a night shift goes on into the next date" with scenarios {
  play(() => {
    (planner, ann) = (planner_with_trips(), joined("ann"))
    back = Listing { ..tuesdays("034", "Mehrauli", "00:45", "Noida", "01:45"), date: wednesday }
    _ = planner.send(Server.trips.add_all([
      tuesdays("034", "Noida", "23:30", "Mehrauli", "00:30"),
      back,
    ]))
    expect departures(offer_from(ann, "Noida", begin: "22:00", finish: "02:00").rides)
      == "23:30 00:45"
  })
}

test "with no date, the offer is for the next one that has an unclaimed trip" with scenarios {
  play(() => {
    (planner, ann) = (signed_in("admin"), joined("ann"))
    only = tuesdays("34", "Noida", "07:10", "Mehrauli", "08:28")
    _ = planner.send(Server.trips.add_all([only, Listing { ..only, date: wednesday }]))
    asking = Server.planning.offer("", none, oclock("07:00"), oclock("15:00"))
    expect ann.send(asking).shift.date == tuesday
    _ = riding_from("bo", "Noida")
    expect ann.send(asking).shift.date == wednesday
  })
}

test "a night shift can be claimed and read on the calendar's last date" with scenarios {
  play(() => {
    (planner, ann) = (planner_with_trips(), joined("ann"))
    last = Date { year: 9999, month: 12, day: 31 }
    planner.send(Server.trips.add(Listing {
      ..tuesdays("34", "Noida", "23:30", "Mehrauli", "00:30"),
      date: last,
    }))

    id = offer_from(ann, "Noida").shift.terminal
    ann.send(claiming(ann.send(Server.planning.offer(id, last, oclock("22:00"), oclock("02:00")))))
    expect ann.send(Server.rides.mine()).current.map(held => held.date) == [last]
    expect planner.send(Server.board.roster(last)).days.size == 1
  })
}

// ## Wishes

fn break_times(offered: Offer) -> Text {
  shown = offered.shown_break else return "no break"
  "{delhi.clock(shown.starts)} to {delhi.clock(shown.ends)}"
}

fn summary(offered: Offer) -> Text { "{letters(offered.rides)}, {break_times(offered)}" }

test "a day ends at the terminal that was asked for, from every start" with scenarios {
  play(() => {
    (_, ann) = (planner_with_eight_trips(), joined("ann"))
    expect letters(wishing(ann, none, none).rides) == "ABC"
    expect letters(wishing(ann, "Mehrauli", none).rides) == "ABD"
    expect letters(wishing(ann, "Badarpur", none).rides) == "ABDEG"

    offered = wishing(ann, home, none)
    expect letters(offered.rides) == "ABDE" and offered.without_wishes is none
    expect offered.starts.map(it => "{it.name} {letters(it.rides)}")
      == ["Anand Vihar ABDE", "Mehrauli BDE", "Mori Gate DE"]
  })
}

test "a day leaves room for the break, which is shown if it's between two rides" with scenarios {
  play(() => {
    (_, ann) = (planner_with_eight_trips(), joined("ann"))
    expect summary(wishing(ann, none, entered_break(30, "09:00", "10:10"))) == "AEG, 09:00 to 09:30"
    expect summary(wishing(ann, none, entered_break(30, "09:00", "10:30"))) == "AB, no break"
    expect summary(
      offer_from(ann, "Mehrauli", finish: "16:00", asked: entered_break(30, "08:10", "08:40"))
    ) == "BC, no break"
    expect summary(wishing(ann, home, lunch)) == "ABDF, 11:40 to 12:20"
    expect summary(wishing(ann, home, entered_break(41, "11:30", "13:00"))) == "AF, 11:30 to 12:11"
  })
}

test "a day whose way home has been taken is refused, and no other is offered" with scenarios {
  play(() => {
    (planner, ann, bo) = (planner_with_eight_trips(), joined("ann"), joined("bo"))
    stale = wishing(ann, home, lunch)
    bo.send(claiming(offer_from(bo, "Mehrauli", begin: "12:00", finish: "14:00")))
    expect ann.send(claiming(stale)) fails e and e.message.contains("has just been taken")
    expect holders(planner) == "- - - - - bo - -"

    offered = wishing(ann, home, lunch)
    expect offered.rides == [] and offered.without_wishes == 3 and letters(offered.too_late) == "GH"
    expect ann.send(claiming(offered)) fails e and e.message.contains("no rides to claim")
  })
}

test "of two surveyors who claim the same way home at once, just one gets a day" with scenarios {
  play(() => {
    (planner, crew) = (planner_with_eight_trips(), [joined("ann"), joined("bo")])
    offers = [wishing(crew[0], home, lunch), offer_from(crew[1], "Mehrauli", "12:00", "14:00")]
    replies = tasks.map_index(2, i => crew[i].post_call(claiming(offers[i])))
    expect replies.count(reply => reply.status() == 200) == 1
    expect holders(planner)
      == if replies[0].status() == 200 { "ann ann - ann - ann - -" } else { "- - - - - bo - -" }
  })
}

test "a day is refused if its rides are as they were shown, but its break has moved"
    with scenarios {
  play(() => {
    (planner, ann) = (planner_with_eight_trips(), joined("ann"))
    planner.send(Server.trips.add(tuesdays("1", "Okhla", "07:00", "Noida", "08:00")))
    planner.send(Server.trips.add(tuesdays("2", "Noida", "08:40", "Saket", "09:00")))
    stale = offer_from(ann, "Okhla", asked: entered_break(30, "08:00", "10:00"))
    set_changing(planner, 11)
    fresh = offer_from(ann, "Okhla", asked: entered_break(30, "08:00", "10:00"))
    expect fresh.rides == stale.rides
    expect (break_times(stale), break_times(fresh)) == ("08:00 to 08:30", "no break")
    expect ann.send(claiming(stale)) fails e and e.message.contains("nothing was claimed")
    ann.send(claiming(fresh))
  })
}

test "a caller can't claim rides that don't keep the wishes that they send" with scenarios {
  play(() => {
    (_, ann) = (planner_with_eight_trips(), joined("ann"))
    plain = wishing(ann, none, none)
    for wished in [
      wishing(ann, home, none),
      wishing(ann, none, entered_break(30, "09:00", "10:10")),
    ] {
      expect ann.send(claiming(Offer { ..plain, shift: wished.shift })) fails e
        and e.message.contains("nothing was claimed")
    }

    expect ann.send(Server.rides.mine()).current == []
  })
}

test "a night shift's break is after midnight, and one that can't be is refused" with scenarios {
  play(() => {
    (planner, cy) = (planner_with_eight_trips(), joined("cy"))
    _ = planner.send(Server.trips.add_all([
      tuesdays("8", "Noida", "22:30", "Okhla", "23:50"),
      Listing { ..tuesdays("8", "Okhla", "00:10", "Noida", "01:20"), date: wednesday },
      Listing { ..tuesdays("8", "Okhla", "00:50", "Noida", "02:00"), date: wednesday },
    ]))

    offered = offer_from(cy, "Noida", "22:00", "03:00", asked: entered_break(30, "00:00", "01:00"))
    expect departures(offered.rides) == "22:30 00:50" and break_times(offered) == "00:00 to 00:30"
    for (asked, reason) in [
      (entered_break(14, "00:00", "01:00"), "from 15 to 360 minutes"),
      (entered_break(361, "00:00", "01:00"), "from 15 to 360 minutes"),
      (entered_break(30, "00:00", "00:29"), "don't leave room for 30 minutes"),
      (entered_break(30, "01:00", "23:00"), "don't leave room for 30 minutes"),
      (entered_break(30, "21:59", "23:00"), "within your hours"),
      (entered_break(30, "02:00", "03:01"), "within your hours"),
      (
        AskedBreak { ..entered_break(30, "00:00", "01:00"), until: none },
        "Enter the break's length, and",
      ),
    ] {
      refused = offer_from(cy, "Noida", "22:00", "03:00", asked: asked)
      expect refused.refusal is some(given) and given.contains(reason)
      expect refused.rides == [] and refused.starts == []
      expect cy.send(claiming(Offer { ..offered, shift: refused.shift })) fails e
        and e.message.contains(reason)
    }

    for asked in [entered_break(15, "22:00", "22:15"), entered_break(360, "22:00", "04:00")] {
      expect offer_from(cy, "Noida", "22:00", "04:00", asked: asked).refusal is none
    }
  })
}

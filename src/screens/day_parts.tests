// What My rides and the Roster show of a day that was claimed with wishes.
import calls { Seen }
import test_tabs { BrowserTab, css, wait }
import server/scenarios { TestClient, kill, start }
import ../helpers {
  claiming, confirm_take_back, first_day, home, joined, lines, lunch, offer_from, onward,
  planner_with_eight_trips, set_changing, wishing,
}
import ../main { play }
import ../rides
import ../terminals
import ../trips

// The surveyor's own screen, and then the planner's.
fn screens(surveyor: TestClient, planner: TestClient) -> List<BrowserTab> {
  [surveyor.open_tab("/rides"), planner.open_tab("/roster?date=2027-03-02")]
}

test "a day keeps its wishes, and says when losing rides takes it away from its finish"
    with scenarios, test_tabs {
  play(() => {
    (planner, ann) = (planner_with_eight_trips(), joined("ann"))
    ann.send(claiming(wishing(ann, home, lunch)))
    set_changing(planner, 30)
    kill()
    start([])
    tabs = screens(ann, planner)
    for tab in tabs {
      expect lines(tab, ".stop time") == ["07:00", "08:40", "10:20", "12:30", "14:00"]
      expect lines(tab, ".day-break") == ["Break at Mehrauli from 11:40 to 12:20"]
      expect lines(tab, ".wish-note")
        == ["Asked to finish at Anand Vihar, and for 40 min off between 11:30 and 13:00."]
      expect lines(tab, ".alert") == []
    }

    tabs[0].click("Give back the 12:30 on route 534")
    expect tabs[0].has_text(css("dialog"), "would then finish at Mehrauli, and not at Anand Vihar")
    tabs[0].click(css("dialog button", text: "Give back"))
    wait(2s)
    for tab in tabs {
      expect lines(tab, ".alert") == ["This day no longer ends at Anand Vihar as asked."]
      expect lines(tab, ".day-break") == []
    }

    tabs[1].click("Take back the 10:20 on route 502")
    expect tabs[1].has_text(css("dialog"), "would then finish at Mori Gate, and not at Anand Vihar")
    confirm_take_back(tabs[1], "Not needed")

    // The Roster was open while Ann gave a ride back, so the first press is stopped.
    expect tabs[1].has_text(css("body"), "has changed since")
    tabs[1].click("Take rides back")
    wait(2s)
    for tab in tabs {
      expect lines(tab, ".stop strong") == ["Anand Vihar", "Mehrauli", "Mori Gate"]
    }
  })
}

test "there's no warning if the day would still end at its finish, or have no rides"
    with scenarios, test_tabs {
  play(() => {
    (planner, ann) = (planner_with_eight_trips(), joined("ann"))
    ann.send(claiming(offer_from(ann, home, finish: "16:40", finish_at: home)))
    tab = ann.open_tab("/rides")
    for (rides, is_warned) in [
      ("the 07:00 on route 534 and the 5 rides after it", false),
      ("the 14:10 on route 473 and the ride after it", false),
      ("the 15:30 on route 473", true),
    ] {
      tab.click("Give back {rides}")
      expect tab.has_text(css("dialog"), "would then finish") == is_warned
      tab.click("Cancel")
    }

    for (kept, is_away) in [(5, true), (4, false), (0, false)] {
      planner.send(Server.rides.take_back(first_day(ann).id, onward(first_day(ann), kept), "Ill"))
      wait(2s)
      expect tab.has_text(css("article"), "no longer ends") == is_away
    }
  })
}

test "a finishing terminal can be removed once the day has lost its ride there"
    with scenarios, test_tabs {
  play(() => {
    (planner, ann) = (planner_with_eight_trips(), joined("ann"))
    offered = wishing(ann, "Narela", none)
    ann.send(claiming(offered))
    ann.send(Server.rides.give_back(first_day(ann).id, onward(first_day(ann), 2)))
    planner.send(Server.trips.remove(Seen.of([offered.rides[2]])))
    narela = copy planner.send(Server.terminals.list()).filter(it => it.name == "Narela")[0]
    planner.send(Server.terminals.remove(Seen.of(narela)))
    for tab in screens(ann, planner) {
      expect lines(tab, ".alert") == ["This day no longer ends where it was asked to."]
    }

    expect ann.open_tab("/plan?terminal={offered.shift.terminal}&finish_at={narela.id}")
      .has_text(css(".empty"), "No day keeps your wishes")
  })
}

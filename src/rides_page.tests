import test_tabs { BrowserTab, css, wait }
import server/scenarios
import ./helpers {
  claim_night, claiming, counted, first_day, holders, joined, lines, missed, offer_from, onward,
  planner_with_night_trips, planner_with_trips, riding_from, send_report, set_changing, tuesdays,
  wait_until,
}
import ./main { play }
import ./rides
import ./trips

test "a surveyor tallies a ride through a reload, and corrects the count"
    with scenarios, test_tabs {
  play(() => {
    (_, ann) = (planner_with_trips(), riding_from("ann", "Anand Vihar"))
    wait_until("07:05")
    tab = ann.open_tab("/")
    expect not tab.is_visible("Report the 08:40 on route 502")
    tab.click("Report the 07:00 on route 534")
    tab.click("I rode it")
    for step in ["−1", "+5", "+5", "−1"] { tab.click(step) }
    tab.double_click("+1")
    wait(2s)
    tab.reload()
    tab.click("Report the 07:00 on route 534")
    expect tab.value("Passengers who boarded") == "11"

    tab.type("Most on board at once (optional)", "12")
    tab.click("Send report")
    expect tab.has_text(css("dialog"), "can't be more than the number who boarded")
    tab.type("Most on board at once (optional)", "9")
    tab.click("Send report")
    tab.click("Edit the 07:00 on route 534")
    tab.click("+5")
    tab.click("Send report")
    expect lines(tab, ".ride-note") == ["16 boarded, at most 9 on board"]
  })
}

// Ann is on her first bus, and has typed this as its count.
fn counting(typed: Str) -> BrowserTab {
  (_, ann) = (planner_with_trips(), riding_from("ann", "Anand Vihar"))
  wait_until("07:05")
  tab = ann.open_tab("/rides")
  tab.click("Report the 07:00 on route 534")
  tab.click("I rode it")
  tab.type("Passengers who boarded", typed)
  tab
}

test "a stray key doesn't start the tally again" with scenarios, test_tabs {
  play(() => {
    tab = counting("84-")
    tab.click("+1")
    expect tab.value("Passengers who boarded").starts_with("84")
  })
}

test "a tally button adds to the count, or leaves it and says why" with scenarios, test_tabs {
  play(() => {
    tab = counting("")
    for (button, step) in [("−1", -1), ("+1", 1), ("+5", 5)] {
      for typed in ["84.", "8 4x", "-84", "8.4", "84000"] {
        tab.type("Passengers who boarded", typed)
        tab.click(button)
        expect tab.value("Passengers who boarded") == typed
        expect tab.has_text(css("dialog"), "Mend the number")
      }

      for typed in ["84", " 84 ", "८४"] {
        tab.type("Passengers who boarded", typed)
        tab.click(button)
        expect tab.value("Passengers who boarded") == "{84 + step}"
        expect not tab.has_text(css("dialog"), "Mend the number")
      }
    }
  })
}

test "a surveyor marks a ride missed, and gives back the rest of the day"
    with scenarios, test_tabs {
  play(() => {
    (planner, ann) = (planner_with_trips(), riding_from("ann", "Anand Vihar"))
    wait_until("07:05")
    tab = ann.open_tab("/rides")
    tab.click("Report the 07:00 on route 534")
    tab.click("I missed it")
    tab.type("Why", "The bus didn't run")
    tab.type("Note for the planner (optional)", "Flat tyre")
    tab.click("Send report")
    expect lines(tab, ".ride-note")[0] == "The bus didn't run · “Flat tyre”"
    expect tab.has_text(css("article"), "If you can't reach Mehrauli in time")
    tab.click("Give back the 08:40 on route 502 and the ride after it")
    tab.click(css("dialog .danger"))
    expect tab.is_visible("1 ride, ending at Mehrauli at 08:30")
    expect holders(planner) == "ann - - - - -"
  })
}

test "a second chain is flagged if the change to it is too short, or its ride there is missed"
    with scenarios, test_tabs {
  play(() => {
    (planner, ann) = (planner_with_trips(), riding_from("ann", "Mori Gate"))
    planner.send(Server.trips.add(tuesdays("729", "Kapashera", "12:20", "Noida", "13:30")))
    wait_until("10:30")
    ann.send(claiming(offer_from(ann, "Kapashera")))
    set_changing(planner, 20)
    expect lines(ann.open_tab("/rides"), ".warning") == []

    set_changing(planner, 21)
    for tab in [ann.open_tab("/rides"), planner.open_tab("/roster")] {
      expect lines(tab, ".warning") == ["This change is shorter than the planner now asks for."]
    }

    send_report(ann, 0, missed)
    warnings = lines(ann.open_tab("/rides"), ".warning")
    expect warnings.size == 1 and warnings[0].starts_with("If you can't reach Kapashera in time")
  })
}

test "a night surveyor is told why a ride was taken back after midnight" with scenarios, test_tabs {
  play(() => {
    (planner, ann) = (planner_with_night_trips(), joined("ann"))
    claim_night(ann)
    wait_until("23:59")
    wait(31m)
    send_report(ann, 0, counted(12))
    held = first_day(ann)
    planner.send(Server.rides.take_back(held.id, onward(held, 1), "Road closed"))
    expect ann.open_tab("/").is_visible("A planner took rides back from this day: “Road closed”")
  })
}

test "a finished day is kept among the earlier ones" with scenarios, test_tabs {
  play(() => {
    (_, ann) = (planner_with_trips(), riding_from("ann", "Mori Gate"))
    wait(48h)
    send_report(ann, 0, counted(31))
    tab = ann.open_tab("/rides")
    expect tab.is_visible("You have no rides coming up.")
    tab.click("Show earlier days")
    expect tab.is_visible("Tue 2 Mar") and tab.is_visible("31 boarded")
  })
}

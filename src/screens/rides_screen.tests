import test_tabs { css, wait }
import server/scenarios { kill, start }
import ../../share/listing { Listing }
import ../handover
import ../helpers {
  claim_night, claiming, counted, entries, first_day, holders, invited, joined, lines, missed,
  offer_from, onward, planner_and_ann, planner_with_night_trips, planner_with_trips, riding_from,
  send_report, set_changing, tuesdays, wait_until, wednesdays,
}
import ../main { play }
import ../rides
import ../trips

test "a surveyor marks a ride missed, and gives back the rest of the day"
    with scenarios, test_tabs {
  play(() => {
    (planner, ann) = (planner_with_trips(), riding_from("ann", "Anand Vihar"))
    wait_until("07:05")
    tab = ann.open_tab("/rides")
    tab.click("Report the 07:00 on route 534")
    tab.click("I missed it")
    tab.type("Why", "The bus didn't run")
    tab.type("Note for the planner (optional)", "Flat tyre")
    tab.click("Send report")
    expect lines(tab, ".ride-note")[0] == "The bus didn't run · “Flat tyre”"
    expect tab.has_text(css("article"), "If you can't reach Mehrauli in time")
    tab.click("Give back the 08:40 on route 502 and the ride after it")
    tab.click(css("dialog .danger"))
    expect tab.is_visible("1 ride, ending at Mehrauli at 08:30")
    expect holders(planner) == "ann - - - - -"
  })
}

test "a second chain is flagged if the change to it is too short, or its ride there is missed"
    with scenarios, test_tabs {
  play(() => {
    (planner, ann) = (planner_with_trips(), riding_from("ann", "Mori Gate"))
    planner.send(Server.trips.add(tuesdays("729", "Kapashera", "12:20", "Noida", "13:30")))
    wait_until("10:30")
    ann.send(claiming(offer_from(ann, "Kapashera")))
    set_changing(planner, 20)
    expect lines(ann.open_tab("/rides"), ".warning") == []

    set_changing(planner, 21)
    for tab in [ann.open_tab("/rides"), planner.open_tab("/roster")] {
      expect lines(tab, ".warning") == ["This change is shorter than the planner now asks for."]
    }

    send_report(ann, 0, missed)
    warnings = lines(ann.open_tab("/rides"), ".warning")
    expect warnings.size == 1 and warnings[0].starts_with("If you can't reach Kapashera in time")
  })
}

test "a night surveyor is told why a ride was taken back after midnight" with scenarios, test_tabs {
  play(() => {
    (planner, ann) = (planner_with_night_trips(), joined("ann"))
    claim_night(ann)
    wait_until("23:59")
    wait(31m)
    send_report(ann, 0, counted(12))
    held = first_day(ann)
    planner.send(Server.rides.take_back(held.id, onward(held, 1), "Road closed"))
    expect ann.open_tab("/").is_visible("A planner took rides back from this day: “Road closed”")
  })
}

test "a finished day is kept among the earlier ones" with scenarios, test_tabs {
  play(() => {
    (_, ann) = (planner_with_trips(), riding_from("ann", "Mori Gate"))
    wait(48h)
    send_report(ann, 0, counted(31))
    tab = ann.open_tab("/rides")
    expect tab.is_visible("You have no rides coming up.")
    tab.click("Show earlier days")
    expect tab.is_visible("Tue 2 Mar") and tab.is_visible("31 boarded")
  })
}

test "a night shift that loses its only ride stays under that ride's date"
    with scenarios, test_tabs {
  is_handed = each(false, true)
  play(() => {
    ((planner, ann), (_, bo_id)) = (planner_and_ann(), invited("bo"))
    night_bus = Listing { ..wednesdays("Noida", "00:15", "Okhla", "01:30"), route: "N1" }
    planner.send(Server.trips.add(night_bus))
    ann.send(claiming(offer_from(ann, "Noida", begin: "22:00", finish: "06:00")))
    night = copy ann.send(Server.rides.mine()).current[1]
    why = "Not needed, stay at home"
    if is_handed {
      planner.send(Server.handover.hand_over(night.id, onward(night, 0), bo_id, why))
    } else {
      planner.send(Server.rides.take_back(night.id, onward(night, 0), why))
    }

    for _ in 0..2 {
      tab = ann.open_tab("/rides")
      expect lines(tab, "article hgroup, article .alert") == [
        "Tue 2 Mar 3 rides, ending at Narela at 11:30",
        "Wed 3 Mar No rides",
        "A planner took rides back from this day: “Not needed, stay at home”",
      ]
      kill()
      start([])
    }
  })
}

test "giving back all that's left of a day takes its reasons with it" with scenarios, test_tabs {
  play(() => {
    (planner, ann) = planner_and_ann()
    held = first_day(ann)
    planner.send(Server.rides.take_back(held.id, onward(held, 2), "Narela is closed"))
    tab = ann.open_tab("/rides")
    expect tab.has_text(css("article"), "Narela is closed")
    tab.click("Give back the 07:00 on route 534 and the ride after it")
    tab.click(css("dialog .danger"))
    expect tab.is_visible("You have no rides coming up.") and lines(tab, "article") == []
    expect not tab.has_text(css("body"), "Narela is closed")
      and not tab.is_visible("Show earlier days")
    expect entries(planner).map(it => it.status.label) == List.filled(8, "Unclaimed")
  })
}

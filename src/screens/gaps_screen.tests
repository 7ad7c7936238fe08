import test_tabs { BrowserTab, css, wait }
import server/scenarios
import ../../share/delhi { friday, oclock, thursday, tuesday, wednesday }
import ../board
import ../helpers {
  claiming, counted, entries, invited, joined, lines, missed, offer_from, planner_with_eight_trips,
  planner_with_trips, planner_with_two_trips, riding_from, send_report, tuesdays, wait_until,
}
import ../main { play }
import ../people
import ../planning
import ../trips

test "the planner sees each route's gaps, and lists the lost trips again"
    with scenarios, test_tabs {
  play(() => {
    planner = planner_with_trips()
    planner.send(Server.trips.add(tuesdays("729", "Kapashera", "13:00", "Mori Gate", "14:00")))
    (ann, bo) = (riding_from("ann", "Anand Vihar"), riding_from("bo", "Noida"))
    planner.send(Server.trips.add(tuesdays("534", "Anand Vihar", "15:30", "Mehrauli", "16:50")))
    wait_until("11:00")
    send_report(ann, 0, counted(984))
    send_report(ann, 1, missed)
    send_report(bo, 0, counted(40))

    tab = planner.open_tab("/gaps")
    expect lines(tab, ".stats dd") == [
      "1",
      "of 8 trips",
      "3",
      "missed, overdue or left unclaimed",
      "2",
      "1 count due",
      "2",
      "1,024 boarded",
    ]
    expect lines(tab, ".route-sign") == ["534", "502", "34", "729"]
    expect lines(tab, ".gap-count") == ["3 gaps in 4", "1 gap in 1", "No gaps", "No gaps"]
    tab.click(css(".route-sign", text: "502"))
    expect tab.is_visible("ann: Couldn't get on")

    // The timeline covers ten hours, and the 07:30 needs a lane of its own.
    expect lines(tab, ".axis span").join(" ") == "07 08 09 10 11 12 13 14 15 16"
    expect lines(tab, ".bar") == ["984", "08:35", "15:30", "07:30", "ann", "40", "ann", "ann"]
    position = tab.attribute(css(".bar.is-awaited"), "style") else ""
    expect position.contains("left: 35%") and position.contains("width: 15%")

    tab.click("List 3 lost trips again")
    tab.click("Copy trips")
    expect lines(tab, ".dates small")[1..3] == ["1 of 8 open", "3 of 3 open"]
  })
}

test "a screen that's left open sees a bus leave" with scenarios, test_tabs {
  play(() => {
    planner = planner_with_trips()
    wait_until("06:59")
    tab = planner.open_tab("/gaps")
    expect tab.count(css(".bar.is-unridden")) == 0
    wait(2m)
    expect lines(tab, ".bar.is-unridden") == ["07:00"]
    tab.click("A week later")
    expect tab.is_visible("No trips are listed for this date yet.")
  })
}

test "a ride with no report is a gap from 24 hours after it arrives" with scenarios, test_tabs {
  play(() => {
    (planner, _) = (planner_with_two_trips(), riding_from("ann", "Anand Vihar"))
    wait_until("08:29", date: wednesday)
    tab = planner.open_tab("/gaps?date=2027-03-02")
    expect lines(tab, ".gap-count") == ["No gaps", "No gaps"]
    expect tab.count(css(".bar.is-awaited")) == 2
    expect lines(tab, ".stats dt + dd") == ["0", "0", "2", "0"]

    wait_until("08:30", date: wednesday)
    tab.reload()
    expect lines(tab, ".name") == ["534 1 gap in 1", "502 No gaps"]
    expect lines(tab, ".stats dt + dd") == ["0", "1", "1", "0"]
    tab.click(css(".route-sign", text: "534"))
    expect lines(tab, "[open] li") == ["07:00 Anand Vihar to Mehrauli ann Count overdue"]
    expect tab.attribute(css(".bar.is-overdue"), "aria-label")
      == "07:00 Anand Vihar to Mehrauli: Count overdue, ann"

    wait_until("10:00", date: wednesday)
    tab.reload()
    expect lines(tab, ".stats dt + dd") == ["0", "2", "0", "0"]
    expect tab.is_visible("List 2 lost trips again")
    tab.visit("/roster?date=2027-03-02")
    expect lines(tab, ".badge") == ["Count overdue", "Count overdue"]
    tab.visit("/trips?date=2027-03-02")
    expect lines(tab, "tbody .badge") == ["Count overdue", "Count overdue"]
    tab.click("Download")
    expect tab.downloads()[0].text().lines().count(row => row.contains(",Count overdue,ann,")) == 2
  })
}

test "a late report replaces the overdue status, and a copy stays listed"
    with scenarios, test_tabs {
  play(() => {
    (planner, ann) = (planner_with_two_trips(), riding_from("ann", "Anand Vihar"))
    wait_until("09:00", date: thursday)
    (phone, tab) = (ann.open_tab("/rides"), planner.open_tab("/gaps?date=2027-03-02"))
    list_again_on_friday(tab)
    expect lines(phone, ".badge") == ["Count overdue", "Count overdue"]
    phone.click("Report the 07:00 on route 534")
    phone.click("I rode it")
    phone.type("Passengers who boarded", "84")
    phone.click("Send report")
    wait(2s)
    expect lines(phone, ".badge") == ["Counted", "Count overdue"]
    expect lines(tab, ".name") == ["502 1 gap in 1", "534 No gaps"]
    expect lines(tab, ".stats dt + dd") == ["0", "1", "0", "1"]

    send_report(ann, 1, missed)
    wait(2s)
    expect entries(planner).map(it => it.status.label) == ["Counted", "Missed"]
    expect lines(tab, ".stats dt + dd") == ["0", "1", "0", "1"]
    expect planner.send(Server.board.trips_on(friday)).entries.size == 2
  })
}

test "a disabled surveyor's rides become overdue, and stay theirs when they're listed again"
    with scenarios, test_tabs {
  play(() => {
    (planner, (ann, ann_id)) = (planner_with_two_trips(), invited("ann"))
    offered = offer_from(ann, "Anand Vihar")
    ann.send(claiming(offered))
    wait_until("12:00")
    planner.send(Server.people.set_disabled(ann_id, true))
    for (clock, overdue) in [("08:29", 0), ("08:30", 1), ("09:59", 1), ("10:00", 2)] {
      wait_until(clock, date: wednesday)
      expect entries(planner).count(it => it.status is :overdue) == overdue
    }

    list_again_on_friday(planner.open_tab("/gaps?date=2027-03-02"))
    asking = Server.planning.offer(offered.shift.terminal, friday, oclock("07:00"), oclock("15:00"))
    expect joined("bo").send(asking).rides.map(it => (it.route, it.departs))
      == offered.rides.map(it => (it.route, it.departs + 72h))
    expect entries(planner).map(it => "{it.surveyor else "-"}: {it.status.label}")
      == ["ann: Count overdue", "ann: Count overdue"]
  })
}

test "listing lost trips again suggests the first date on which none has left"
    with scenarios, test_tabs {
  play(() => {
    planner = planner_with_eight_trips()
    for (today, clock, suggested) in [
      (tuesday, "18:00", wednesday),
      (wednesday, "06:59", wednesday),
      (wednesday, "07:00", thursday),
    ] {
      wait_until(clock, date: today)
      tab = planner.open_tab("/gaps?date=2027-03-02")
      tab.click("List 8 lost trips again")
      expect tab.value("New date") == "{suggested}"
      if suggested == thursday {
        tab.click("Copy trips")
        expect tab.is_visible("Added 8 trips.")
      }

      tab.close()
    }
  })
}

fn list_again_on_friday(tab: BrowserTab) {
  tab.click("List 2 lost trips again")
  tab.type("New date", "2027-03-05")
  tab.click("Copy trips")
}

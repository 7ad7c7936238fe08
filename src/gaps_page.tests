import test_tabs { css, wait }
import server/scenarios
import ../share/delhi { wednesday }
import ./main { play }
import ./planning { riding_from, wait_until }
import ./rides { counted, missed, send_report }
import ./trips { planner_with_trips, planner_with_two_trips, tuesdays }
import ./trips_page { lines }

test "the planner sees each route's gaps, and lists the lost trips again"
    with scenarios, test_tabs {
  play(() => {
    planner = planner_with_trips()
    planner.send(Server.trips.add(tuesdays("729", "Kapashera", "13:00", "Mori Gate", "14:00")))
    (ann, bo) = (riding_from("ann", "Anand Vihar"), riding_from("bo", "Noida"))
    planner.send(Server.trips.add(tuesdays("534", "Anand Vihar", "15:30", "Mehrauli", "16:50")))
    wait_until("11:00")
    send_report(ann, 0, counted(984))
    send_report(ann, 1, missed)
    send_report(bo, 0, counted(40))

    tab = planner.open_tab("/gaps")
    expect lines(tab, ".stats dd") == [
      "1",
      "of 8 trips",
      "3",
      "missed, or left unclaimed",
      "2",
      "1 count due",
      "2",
      "1,024 boarded",
    ]
    expect lines(tab, ".route-sign") == ["534", "502", "34", "729"]
    expect lines(tab, ".gap-count") == ["3 gaps in 4", "1 gap in 1", "No gaps", "No gaps"]
    tab.click(css(".route-sign", text: "502"))
    expect tab.is_visible("ann: Couldn't get on")

    // The timeline covers ten hours, and the 07:30 needs a lane of its own.
    expect lines(tab, ".axis span").join(" ") == "07 08 09 10 11 12 13 14 15 16"
    expect lines(tab, ".bar") == ["984", "08:35", "15:30", "07:30", "ann", "40", "ann", "ann"]
    position = tab.attribute(css(".bar.is-awaited"), "style") else ""
    expect position.contains("left: 35%") and position.contains("width: 15%")

    tab.click("List 3 lost trips again")
    tab.click("Copy trips")
    expect lines(tab, ".dates small")[1..3] == ["1 of 8 open", "3 of 3 open"]
  })
}

test "a screen that's left open sees a bus leave" with scenarios, test_tabs {
  play(() => {
    planner = planner_with_trips()
    wait_until("06:59")
    tab = planner.open_tab("/gaps")
    expect tab.count(css(".bar.is-unridden")) == 0
    wait(2m)
    expect lines(tab, ".bar.is-unridden") == ["07:00"]
    tab.click("A week later")
    expect tab.is_visible("No trips are listed for this date yet.")
  })
}

test "a ride with no report is a gap from 24 hours after it arrives" with scenarios, test_tabs {
  play(() => {
    (planner, _) = (planner_with_two_trips(), riding_from("ann", "Anand Vihar"))
    wait_until("08:29", date: wednesday)
    tab = planner.open_tab("/gaps?date=2027-03-02")
    expect lines(tab, ".gap-count") == ["No gaps", "No gaps"]
    expect tab.count(css(".bar.is-awaited")) == 2
    expect lines(tab, ".stats dt + dd") == ["0", "0", "2", "0"]

    wait_until("08:30", date: wednesday)
    tab.reload()
    expect lines(tab, ".name") == ["534 1 gap in 1", "502 No gaps"]
    expect lines(tab, ".stats dt + dd") == ["0", "1", "1", "0"]
    tab.click(css(".route-sign", text: "534"))
    expect lines(tab, "[open] li") == ["07:00 Anand Vihar to Mehrauli ann Count overdue"]
    expect tab.attribute(css(".bar.is-overdue"), "aria-label")
      == "07:00 Anand Vihar to Mehrauli: Count overdue, ann"

    wait_until("10:00", date: wednesday)
    tab.reload()
    expect lines(tab, ".stats dt + dd") == ["0", "2", "0", "0"]
    expect tab.is_visible("List 2 lost trips again")
    tab.visit("/roster?date=2027-03-02")
    expect lines(tab, ".badge") == ["Count overdue", "Count overdue"]
    tab.visit("/trips?date=2027-03-02")
    expect lines(tab, "tbody .badge") == ["Count overdue", "Count overdue"]
    tab.click("Download")
    expect tab.downloads()[0].text().lines().count(row => row.contains(",Count overdue,ann,")) == 2
  })
}

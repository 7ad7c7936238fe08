import test_tabs { css }
import server/scenarios
import ../../share/report { Count, Report }
import ../helpers {
  counted, lines, planner_and_ann, planner_with_trips, riding_from, send_report, signed_in,
  wait_until,
}
import ../main { play }

test "a planner adds a trip, mends a mistake, and edits it" with scenarios, test_tabs {
  play(() => {
    tab = signed_in("admin").open_tab("/trips")
    expect tab.is_visible("No trips are listed for this date yet.")
    tab.click("Add a trip")
    tab.type("Route number", "534a")
    tab.type("First terminal", "Anand Vihar")
    tab.type("Leaves at", "23:30")
    tab.type("Final terminal", "Mehrauli")
    tab.type("Arrives at", "12:40")
    tab.click("Add trip")
    expect tab.is_visible("A trip has to arrive after it leaves, and within 6 hours.")
    tab.type("Arrives at", "00:40")
    tab.click("Add trip")
    tab.click("Edit the 23:30 on route 534A")
    tab.type("Final terminal", "anand")
    tab.click(css("[role=option]", text: "Anand Vihar"))
    tab.click("Save")
    expect lines(tab, "tbody tr") == ["23:30 534A Anand Vihar Anand Vihar 00:40 next day Unclaimed"]
  })
}

test "a planner copies a date's trips to the next, and removes them" with scenarios, test_tabs {
  play(() => {
    tab = planner_with_trips().open_tab("/trips?date=2027-03-02")
    tab.click(css("thead input"))
    tab.click("Copy selected")
    tab.click("Copy trips")
    expect tab.is_visible("Added 6 trips.")
    tab.click("Remove selected")
    tab.click("Remove")
    expect lines(tab, ".dates strong")[..4] == ["Sun 28 Feb", "Today", "Tue 2 Mar", "Wed 3 Mar"]
    expect lines(tab, ".dates small")[..4] == ["No trips", "No trips", "No trips", "6 of 6 open"]
  })
}

test "the table and its spreadsheet have each trip's surveyor and count" with scenarios, test_tabs {
  play(() => {
    (planner, ann) = (planner_with_trips(), riding_from("ann", "Anand Vihar"))
    wait_until("07:20")
    send_report(ann, 0, counted(84))
    tab = planner.open_tab("/trips")
    expect lines(tab, "tbody tr")[..3] == [
      "07:00 534 Anand Vihar Mehrauli 08:30 Counted ann 84",
      "07:10 34 Noida Mehrauli 08:28 Left unclaimed",
      "07:30 534 Anand Vihar Mehrauli 09:00 Unclaimed",
    ]
    expect lines(tab, ".dates small")[1] == "2 of 6 open"
    tab.click("Download")
    sheet = tab.downloads()[0].text()
    expect sheet.lines().size == 7
    expect sheet.contains("2027-03-02,534,Anand Vihar,07:00,Mehrauli,08:30,Counted,ann,84,,,")
  })
}

test "the spreadsheet has a count's peak, and a miss's reason and note" with scenarios, test_tabs {
  play(() => {
    (planner, ann) = planner_and_ann()
    wait_until("09:00")
    send_report(ann, 0, Report { outcome: :counted(Count { boarded: 84, peak: 40 }) })
    send_report(ann, 1, Report { outcome: :missed(:bus_did_not_run), note: "Flat tyre" })
    tab = planner.open_tab("/trips")
    tab.click("Download")
    sheet = tab.downloads()[0].text()
    expect sheet.lines()[1].ends_with("08:30,Counted,ann,84,40,,")
    expect sheet.lines()[2].ends_with("10:00,Missed,ann,,,The bus didn't run,Flat tyre")
  })
}

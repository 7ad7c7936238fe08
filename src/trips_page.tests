import test_tabs { css }
import server/scenarios
import ./helpers {
  counted, entries, lines, planner_with_trips, riding_from, send_report, signed_in, wait_until,
}
import ./main { play }
import ./terminals

test "a planner adds a trip, mends a mistake, and edits it" with scenarios, test_tabs {
  play(() => {
    tab = signed_in("admin").open_tab("/trips")
    expect tab.is_visible("No trips are listed for this date yet.")
    tab.click("Add a trip")
    tab.type("Route number", "534a")
    tab.type("First terminal", "Anand Vihar")
    tab.type("Leaves at", "23:30")
    tab.type("Final terminal", "Mehrauli")
    tab.type("Arrives at", "12:40")
    tab.click("Add trip")
    expect tab.is_visible("A trip has to arrive after it leaves, and within 6 hours.")
    tab.type("Arrives at", "00:40")
    tab.click("Add trip")
    tab.click("Edit the 23:30 on route 534A")
    tab.type("Final terminal", "anand")
    tab.click(css("[role=option]", text: "Anand Vihar"))
    tab.click("Save")
    expect lines(tab, "tbody tr") == ["23:30 534A Anand Vihar Anand Vihar 00:40 next day Unclaimed"]
  })
}

test "a planner copies a date's trips to the next, and removes them" with scenarios, test_tabs {
  play(() => {
    tab = planner_with_trips().open_tab("/trips?date=2027-03-02")
    tab.click(css("thead input"))
    tab.click("Copy selected")
    tab.click("Copy trips")
    expect tab.is_visible("Added 6 trips.")
    tab.click("Remove selected")
    tab.click("Remove")
    expect lines(tab, ".dates strong")[..4] == ["Sun 28 Feb", "Today", "Tue 2 Mar", "Wed 3 Mar"]
    expect lines(tab, ".dates small")[..4] == ["No trips", "No trips", "No trips", "6 of 6 open"]
  })
}

test "the table and its spreadsheet have each trip's surveyor and count" with scenarios, test_tabs {
  play(() => {
    (planner, ann) = (planner_with_trips(), riding_from("ann", "Anand Vihar"))
    wait_until("07:20")
    send_report(ann, 0, counted(84))
    tab = planner.open_tab("/trips")
    expect lines(tab, "tbody tr")[..3] == [
      "07:00 534 Anand Vihar Mehrauli 08:30 Counted ann 84",
      "07:10 34 Noida Mehrauli 08:28 Left unclaimed",
      "07:30 534 Anand Vihar Mehrauli 09:00 Unclaimed",
    ]
    expect lines(tab, ".dates small")[1] == "2 of 6 open"
    tab.click("Download")
    sheet = tab.downloads()[0].text()
    expect sheet.lines().size == 7
    expect sheet.contains("2027-03-02,534,Anand Vihar,07:00,Mehrauli,08:30,Counted,ann,84,,,")
  })
}

test "an import names new terminals, and waits for a bad line to be mended"
    with scenarios, test_tabs {
  play(() => {
    tab = planner_with_trips().open_tab("/trips?date=2027-03-02")
    tab.click("Import")
    good = "34, noida, 7:10, Mehrauli, 8:28\n120, Mori Gate, 13:00, Narela, 14:30"
    tab.type("Timetable", "{good}\n120, Narela, soon, Mori Gate, 16:00")
    tab.click("Import trips")
    expect tab.is_visible("Line 3: “soon” isn't a time such as 17:05.")
    tab.add_file("trips.csv", "text/csv", good)
    tab.type(css("input[type=file]"), "trips.csv")
    expect tab.is_visible("2 trips to import. New terminals: Narela.")
    tab.click("Import trips")
    expect tab.is_visible("Added 1 trip. Skipped 1 already listed.")
    expect tab.count(css("tbody tr")) == 7
  })
}

test "ditto marks refuse an import, but a wrapped heading and a quoted comma don't"
    with scenarios, test_tabs {
  play(() => {
    planner = signed_in("admin")
    tab = planner.open_tab("/trips?date=2027-03-02")
    tab.click("Import")
    dittoed = """
      534|Noida|07:00|Okhla|08:00
      534|"|07:30|Okhla|08:30
      534|"|08:00|Okhla|09:00
      """
    tab.paste("Timetable", dittoed.replace("|", "\t"))
    tab.click("Import trips")
    expect entries(planner) == [] and planner.send(Server.terminals.list()) == []
    expect lines(tab, "dialog [role=status] p") == ["Line 2: Check its quotation marks."]

    wrapped = """
      Route,"First
      terminal",Leaves,Final,Arrives
      534,"Okhla, Phase 2",07:00,Noida,08:00
      """
    tab.type("Timetable", "")
    tab.paste("Timetable", wrapped)
    tab.click("Import trips")
    expect entries(planner).map(it => it.trip.origin) == ["Okhla, Phase 2"]
  })
}

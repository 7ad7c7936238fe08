import test_tabs { BrowserTab, css }
import server/scenarios { TestClient }
import ../helpers { entries, entry_at, lines, planner_with_trips, signed_in }
import ../main { play }
import ../terminals

test "an import names new terminals, and waits for a bad line to be mended"
    with scenarios, test_tabs {
  play(() => {
    tab = planner_with_trips().open_tab("/trips?date=2027-03-02")
    tab.click("Import")
    good = "34, noida, 7:10, Mehrauli, 8:28\n120, Mori Gate, 13:00, Narela, 14:30"
    tab.type("Timetable", "{good}\n120, Narela, soon, Mori Gate, 16:00")
    tab.click("Import trips")
    expect tab.is_visible("Line 3: “soon” isn't a time such as 17:05.")
    tab.add_file("trips.csv", "text/csv", good)
    tab.type(css("input[type=file]"), "trips.csv")
    expect tab.is_visible("2 trips to import. New terminals: Narela.")
    tab.click("Import trips")
    expect tab.is_visible("Added 1 trip. Skipped 1 already listed.")
    expect tab.count(css("tbody tr")) == 7
  })
}

test "ditto marks refuse an import, but a wrapped heading and a quoted comma don't"
    with scenarios, test_tabs {
  play(() => {
    planner = signed_in("admin")
    tab = planner.open_tab("/trips?date=2027-03-02")
    tab.click("Import")
    dittoed = """
      534|Noida|07:00|Okhla|08:00
      534|"|07:30|Okhla|08:30
      534|"|08:00|Okhla|09:00
      """
    tab.paste("Timetable", dittoed.replace("|", "\t"))
    tab.click("Import trips")
    expect entries(planner) == [] and planner.send(Server.terminals.list()) == []
    expect lines(tab, "dialog [role=status] p") == ["Line 2: Check its quotation marks."]

    wrapped = """
      Route,"First
      terminal",Leaves,Final,Arrives
      534,"Okhla, Phase 2",07:00,Noida,08:00
      """
    tab.type("Timetable", "")
    tab.paste("Timetable", wrapped)
    tab.click("Import trips")
    expect entries(planner).map(it => it.trip.origin) == ["Okhla, Phase 2"]
  })
}

// The Import dialog for Tuesday, with this pasted into it.
fn pasting(planner: TestClient, text: Str) -> BrowserTab {
  tab = planner.open_tab("/trips?date=2027-03-02")
  tab.click("Import")
  tab.paste("Timetable", text)
  tab
}

test "only the first five problems are shown" with scenarios, test_tabs {
  play(() => {
    tab = pasting(signed_in("admin"), "534,Noida\n".repeat(7))
    expect lines(tab, "dialog [role=status] p")
      == [1, 2, 3, 4, 5].map(line => "Line {line}: It needs 5 columns, but has 2.")
  })
}

test "a curly ditto mark is a name like any other" with scenarios, test_tabs {
  play(() => {
    planner = signed_in("admin")
    tab = pasting(planner, "534,Noida,07:00,Okhla,08:00\n534,”,07:30,Okhla,08:30")
    expect tab.is_visible("2 trips to import. New terminals: Noida, Okhla, ”.")
    tab.click("Import trips")
    expect entries(planner).size == 2 and entry_at(planner, "07:30").trip.origin == "”"
  })
}

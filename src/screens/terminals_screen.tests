import calls
import test_tabs { BrowserTab, wait }
import server/scenarios
import ../helpers {
  entry_at, first_day, joined, lines, offer_from, planner_with_eight_trips, planner_with_trips,
  planner_with_two_trips, riding_from, wait_until,
}
import ../main { play }
import ../terminals
import ../trips

test "raising the changing time flags a short change on the roster" with scenarios, test_tabs {
  play(() => {
    (planner, _) = (planner_with_trips(), riding_from("ann", "Anand Vihar"))
    tab = planner.open_tab("/terminals")
    tab.type("Minutes", "181")
    tab.click("Save changing time")
    expect tab.is_visible("Enter 0 to 180 minutes.")
    tab.type("Minutes", "15")
    tab.click("Save changing time")
    tab.visit("/roster?date=2027-03-02")
    expect lines(tab, ".ride-note") == ["This change is shorter than the planner now asks for."]
  })
}

test "a planner renames a terminal, and removes one that has no trips" with scenarios, test_tabs {
  play(() => {
    planner = planner_with_trips()
    planner.send(Server.trips.remove(calls.Seen.of([entry_at(planner, "07:10").trip])))
    tab = planner.open_tab("/terminals")
    tab.click("Remove Noida")
    tab.click("Rename Mehrauli")
    tab.type("Name", "Qutub")
    tab.click("Save name")
    expect lines(tab, "li strong") == ["Anand Vihar", "Kapashera", "Mori Gate", "Qutub"]
    expect lines(tab, "li small") == ["3 trips", "1 trip", "2 trips", "4 trips"]
  })
}

fn rename_warnings(tab: BrowserTab, terminal: Str) -> List<Text> {
  tab.click("Rename {terminal}")
  expect not tab.is_disabled("Save name")
  shown = lines(tab, ".warning")
  tab.click("Cancel")
  shown
}

const one_ride = "This is the start or end of 1 claimed ride that hasn't left. Its surveyor will see the new name with no notice."
const two_rides = "This is the start or end of 2 claimed rides that haven't left. Their surveyors will see the new name with no notice."

test "the rename form warns of claimed rides that haven't left" with scenarios, test_tabs {
  play(() => {
    (planner, ann) = (planner_with_two_trips(), riding_from("ann", "Anand Vihar"))
    tab = planner.open_tab("/terminals")
    expect rename_warnings(tab, "Mehrauli") == [two_rides]
    expect rename_warnings(tab, "Anand Vihar") == [one_ride]
    wait_until("07:00")
    expect rename_warnings(tab, "Mehrauli") == [one_ride]
    expect rename_warnings(tab, "Anand Vihar") == []

    tab.click("Rename Mehrauli")
    tab.type("Name", "Mehrauli Terminal")
    tab.click("Save name")
    expect lines(ann.open_tab("/rides"), ".stop strong")
      == ["Anand Vihar", "Mehrauli Terminal", "Mori Gate"]
    id = offer_from(ann, "Mori Gate").shift.terminal
    expect ann.send(Server.terminals.rides_to_come(id)) fails e and e.kind is :forbidden
  })
}

test "a name can't be saved ahead of its warning, which follows new claims"
    with scenarios, test_tabs {
  play(() => {
    tab = planner_with_two_trips().open_tab("/terminals")
    tab.set_network(:late_reply(5s), only: "rides_to_come")
    tab.click("Rename Mehrauli")
    tab.type("Name", "Dwarka")
    expect tab.is_disabled("Save name")
    tab.press("enter")
    tab.set_network(:ok)
    wait(10s)
    expect not tab.is_disabled("Save name") and lines(tab, ".warning") == []

    ann = riding_from("ann", "Anand Vihar")
    wait(2s)
    expect lines(tab, ".warning") == [two_rides] and tab.value("Name") == "Dwarka"
    expect first_day(ann).rides[0].trip.destination == "Mehrauli"
  })
}

test "a surveyor sees the terminals, and nothing to change them with" with scenarios, test_tabs {
  play(() => {
    _ = planner_with_eight_trips()
    tab = joined("ann").open_tab("/terminals")
    expect lines(tab, "li strong") == ["Anand Vihar", "Badarpur", "Mehrauli", "Mori Gate", "Narela"]
    expect lines(tab, "li small")[0] == "5 trips"
    expect lines(tab, "main button, main form") == []
  })
}

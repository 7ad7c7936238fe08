import calls
import test_tabs { wait }
import server/scenarios
import ./main { play }
import ./planning { holders, riding_from }
import ./trips { entry_at, planner_with_trips }
import ./trips_page { lines }

test "a planner takes a day back, and its surveyor is told why" with scenarios, test_tabs {
  play(() => {
    planner = planner_with_trips()
    (ann, _) = (riding_from("ann", "Anand Vihar"), riding_from("bo", "Noida"))
    (phone, tab) = (ann.open_tab("/rides"), planner.open_tab("/roster"))
    expect tab.is_visible("Nobody holds a day on this date.")
    tab.visit("/roster?date=2027-03-02")
    expect lines(tab, ".who h2") == ["ann", "bo"]
    expect lines(tab, ".who p")
      == ["3 rides, ending at Kapashera at 12:00", "1 ride, ending at Mehrauli at 08:28"]
    tab.click("Take back the 07:00 on route 534 and the 2 rides after it")
    tab.type("Reason", "Road closed")
    tab.click("Take rides back")
    wait(2s)
    expect lines(tab, ".who h2") == ["bo"] and holders(planner) == "- bo - - - -"
    expect phone.is_visible("A planner took rides back from this day: “Road closed”")
  })
}

test "raising the changing time flags a short change on the roster" with scenarios, test_tabs {
  play(() => {
    (planner, _) = (planner_with_trips(), riding_from("ann", "Anand Vihar"))
    tab = planner.open_tab("/terminals")
    tab.type("Minutes", "181")
    tab.click("Save changing time")
    expect tab.is_visible("Enter 0 to 180 minutes.")
    tab.type("Minutes", "15")
    tab.click("Save changing time")
    tab.visit("/roster?date=2027-03-02")
    expect lines(tab, ".ride-note") == ["This change is shorter than the planner now asks for."]
  })
}

test "a planner renames a terminal, and removes one that has no trips" with scenarios, test_tabs {
  play(() => {
    planner = planner_with_trips()
    planner.send(Server.trips.remove(calls.Seen.of([entry_at(planner, "07:10").trip])))
    tab = planner.open_tab("/terminals")
    tab.click("Remove Noida")
    tab.click("Rename Mehrauli")
    tab.type("Name", "Qutub")
    tab.click("Save name")
    expect lines(tab, "li strong") == ["Anand Vihar", "Kapashera", "Mori Gate", "Qutub"]
    expect lines(tab, "li small") == ["3 trips", "1 trip", "2 trips", "4 trips"]
  })
}

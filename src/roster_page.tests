import calls
import test_tabs { BrowserTab, wait }
import server/scenarios
import ../share/delhi { wednesday }
import ./helpers {
  claim_night, claim_wednesday, confirm_take_back, entry_at, first_day, holders, joined, lines,
  offer_from, planner_with_night_trips, planner_with_trips, planner_with_two_trips, riding_from,
  signed_in, tuesdays, wait_until, wednesdays,
}
import ./main { play }
import ./terminals
import ./trips

test "a planner takes a day back, and its surveyor is told why" with scenarios, test_tabs {
  play(() => {
    planner = planner_with_trips()
    (ann, _) = (riding_from("ann", "Anand Vihar"), riding_from("bo", "Noida"))
    (phone, tab) = (ann.open_tab("/rides"), planner.open_tab("/roster"))
    expect tab.is_visible("Nobody holds a day on this date.")
    tab.visit("/roster?date=2027-03-02")
    expect lines(tab, ".who h2") == ["ann", "bo"]
    expect lines(tab, ".who p")
      == ["3 rides, ending at Kapashera at 12:00", "1 ride, ending at Mehrauli at 08:28"]
    tab.click("Take back the 07:00 on route 534 and the 2 rides after it")
    confirm_take_back(tab, "Road closed")
    wait(2s)
    expect lines(tab, ".who h2") == ["bo"] and holders(planner) == "- bo - - - -"
    expect phone.is_visible("A planner took rides back from this day: “Road closed”")
  })
}

test "a night shift is on the next date's roster too, and can be cut short there"
    with scenarios, test_tabs {
  play(() => {
    (planner, ann, bo) = (planner_with_night_trips(), joined("ann"), joined("bo"))
    planner.send(Server.trips.add(wednesdays("Okhla", "07:00", "Narela", "08:00")))
    claim_wednesday(bo, "Okhla", "07:00")
    claim_night(ann)
    wait_until("00:09", date: wednesday)
    (today, yesterday) = (planner.open_tab("/roster"), planner.open_tab("/roster?date=2027-03-02"))
    expect lines(today, ".who hgroup") == [
      "ann 2 rides, ending at Mori Gate at 01:45 Began on Tue 2 Mar",
      "bo 1 ride, ending at Narela at 08:00",
    ]
    expect lines(today, ".stop time") == ["23:30", "00:45", "01:45", "07:00", "08:00"]
    expect lines(yesterday, ".who hgroup") == ["ann 2 rides, ending at Mori Gate at 01:45 next day"]
    expect planner.open_tab("/roster?date=2027-03-04")
      .is_visible("Nobody holds a day on this date.")

    today.click("Take back the 00:45 on route 034")
    confirm_take_back(today, "Road closed")
    wait(2s)
    expect lines(today, ".who hgroup")[0]
      == "ann 1 ride, ending at Mehrauli at 00:30 Began on Tue 2 Mar"
    expect lines(yesterday, ".who hgroup") == ["ann 1 ride, ending at Mehrauli at 00:30 next day"]
    expect ann.open_tab("/rides")
      .is_visible("A planner took rides back from this day: “Road closed”")
  })
}

test "a chain that ends at midnight exactly isn't carried over" with scenarios, test_tabs {
  play(() => {
    planner = signed_in("admin")
    for (name, route, arrives) in [("cy", "1", "00:00"), ("di", "2", "00:01")] {
      planner.send(Server.trips.add(tuesdays(route, "Noida", "23:00", "Okhla", arrives)))
      claim_night(joined(name))
    }

    expect lines(planner.open_tab("/roster?date=2027-03-02"), ".who h2") == ["cy", "di"]
    expect lines(planner.open_tab("/roster?date=2027-03-03"), ".who h2") == ["di"]
  })
}

test "raising the changing time flags a short change on the roster" with scenarios, test_tabs {
  play(() => {
    (planner, _) = (planner_with_trips(), riding_from("ann", "Anand Vihar"))
    tab = planner.open_tab("/terminals")
    tab.type("Minutes", "181")
    tab.click("Save changing time")
    expect tab.is_visible("Enter 0 to 180 minutes.")
    tab.type("Minutes", "15")
    tab.click("Save changing time")
    tab.visit("/roster?date=2027-03-02")
    expect lines(tab, ".ride-note") == ["This change is shorter than the planner now asks for."]
  })
}

test "a planner renames a terminal, and removes one that has no trips" with scenarios, test_tabs {
  play(() => {
    planner = planner_with_trips()
    planner.send(Server.trips.remove(calls.Seen.of([entry_at(planner, "07:10").trip])))
    tab = planner.open_tab("/terminals")
    tab.click("Remove Noida")
    tab.click("Rename Mehrauli")
    tab.type("Name", "Qutub")
    tab.click("Save name")
    expect lines(tab, "li strong") == ["Anand Vihar", "Kapashera", "Mori Gate", "Qutub"]
    expect lines(tab, "li small") == ["3 trips", "1 trip", "2 trips", "4 trips"]
  })
}

fn rename_warnings(tab: BrowserTab, terminal: Str) -> List<Text> {
  tab.click("Rename {terminal}")
  expect not tab.is_disabled("Save name")
  shown = lines(tab, ".warning")
  tab.click("Cancel")
  shown
}

const one_ride = "This is the start or end of 1 claimed ride that hasn't left. Its surveyor will see the new name with no notice."
const two_rides = "This is the start or end of 2 claimed rides that haven't left. Their surveyors will see the new name with no notice."

test "the rename form warns of claimed rides that haven't left" with scenarios, test_tabs {
  play(() => {
    (planner, ann) = (planner_with_two_trips(), riding_from("ann", "Anand Vihar"))
    tab = planner.open_tab("/terminals")
    expect rename_warnings(tab, "Mehrauli") == [two_rides]
    expect rename_warnings(tab, "Anand Vihar") == [one_ride]
    wait_until("07:00")
    expect rename_warnings(tab, "Mehrauli") == [one_ride]
    expect rename_warnings(tab, "Anand Vihar") == []

    tab.click("Rename Mehrauli")
    tab.type("Name", "Mehrauli Terminal")
    tab.click("Save name")
    expect lines(ann.open_tab("/rides"), ".stop strong")
      == ["Anand Vihar", "Mehrauli Terminal", "Mori Gate"]
    id = offer_from(ann, "Mori Gate").shift.terminal
    expect ann.send(Server.terminals.rides_to_come(id)) fails e and e.kind is :forbidden
  })
}

test "a name can't be saved ahead of its warning, which follows new claims"
    with scenarios, test_tabs {
  play(() => {
    tab = planner_with_two_trips().open_tab("/terminals")
    tab.set_network(:late_reply(5s), only: "rides_to_come")
    tab.click("Rename Mehrauli")
    tab.type("Name", "Dwarka")
    expect tab.is_disabled("Save name")
    tab.press("enter")
    tab.set_network(:ok)
    wait(10s)
    expect not tab.is_disabled("Save name") and lines(tab, ".warning") == []

    ann = riding_from("ann", "Anand Vihar")
    wait(2s)
    expect lines(tab, ".warning") == [two_rides] and tab.value("Name") == "Dwarka"
    expect first_day(ann).rides[0].trip.destination == "Mehrauli"
  })
}

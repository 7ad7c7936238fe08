import calls { Seen }
import test_tabs { BrowserTab, css, wait }
import server/scenarios { TestClient }
import ../share/delhi { monday, wednesday }
import ../share/listing { Listing }
import ./account { joined, signed_in }
import ./main { play }
import ./planning { holders, riding_from, wait_until }
import ./rides
import ./trips { entry_at, planner_with_trips, tuesdays }
import ./trips_page { lines }

const only_trip = tuesdays("34", "Noida", "07:10", "Mehrauli", "08:28")

fn planning_from(surveyor: TestClient, terminal: Str) -> BrowserTab {
  tab = surveyor.open_tab("/plan")
  tab.type("I can start at", terminal)
  tab
}

test "a surveyor is shown their day, where it ends, and the other starts"
    with scenarios, test_tabs {
  play(() => {
    _ = planner_with_trips()
    tab = planning_from(joined("ann"), "Anand Vihar")
    expect tab.is_visible("3 rides, ending at Kapashera at 12:00")
    expect lines(tab, ".stop time") == ["07:00", "08:40", "10:30", "12:00"]
    expect lines(tab, ".stop strong") == ["Anand Vihar", "Mehrauli", "Mori Gate", "Kapashera"]
    expect lines(tab, ".stop small") == ["10 min to change", "30 min to change", "Finish"]
    expect lines(tab, ".bus")[1].ends_with("to Mori Gate, arriving 10:00")
    expect lines(tab, ".route-sign") == ["534", "502", "729"]
    expect lines(tab, ".starts strong") == ["Anand Vihar", "Noida", "Mehrauli", "Mori Gate"]
    expect lines(tab, ".starts small")[2] == "1 ride, ending at Anand Vihar at 10:05"

    tab.type("Must finish by", "11:30")
    wait(1s)
    expect lines(tab, "article h2") == ["2 rides, ending at Mori Gate at 10:00"]
    expect tab.is_visible("If you can stay until 12:00, there's the 10:30 on route 729.")
    tab.click("Stay longer")
    expect lines(tab, "article h2") == ["3 rides, ending at Kapashera at 12:00"]
  })
}

test "a day is claimed once, even if the reply is lost" with scenarios, test_tabs {
  play(() => {
    planner = planner_with_trips()
    tab = planning_from(joined("ann"), "Noida")
    tab.set_network(:lost_reply(1))
    tab.click("Claim this day")
    expect test_tabs.becomes_true(30s, () => tab.address().ends_with("/rides"))
    expect holders(planner) == "- ann - - ann ann"
  })
}

test "a day that someone else has cut short isn't claimed unread" with scenarios, test_tabs {
  play(() => {
    planner = planner_with_trips()
    tab = planning_from(joined("bo"), "Noida")
    _ = riding_from("ann", "Anand Vihar")
    wait(2s)
    expect lines(tab, "article h2") == ["1 ride, ending at Mehrauli at 08:28"]
    tab.click("Claim this day")
    expect tab.has_text(css("body"), "has changed since")
      and holders(planner) == "ann - - - ann ann"
    tab.click("Claim this day")
    expect holders(planner) == "ann bo - - ann ann"
  })
}

test "Wednesday isn't claimed unread when Tuesday's last trip goes" with scenarios, test_tabs {
  play(() => {
    (planner, bo) = (signed_in("admin"), joined("bo"))
    _ = planner.send(Server.trips.add_all([only_trip, Listing { ..only_trip, date: wednesday }]))
    tab = planning_from(bo, "Noida")
    _ = riding_from("ann", "Noida")
    wait(2s)
    tab.click("Claim this day")
    expect bo.send(Server.rides.mine()).current == []
  })
}

type Cause = taken | removed | left | listed_sooner | own_choice

test "a press is stopped if the offer's date has moved, unless the surveyor moved it"
    with scenarios, test_tabs {
  cause = each(Cause.all)
  play(() => {
    (planner, bo) = (signed_in("admin"), joined("bo"))
    _ = planner.send(Server.trips.add_all([only_trip, Listing { ..only_trip, date: wednesday }]))
    if cause is :left { wait_until("07:09") }
    tab = planning_from(bo, "Noida")
    sooner = Listing { ..tuesdays("34", "Noida", "15:00", "Mehrauli", "15:50"), date: monday }
    match cause {
      :taken => _ = riding_from("ann", "Noida")
      :removed => planner.send(Server.trips.remove(Seen.of([entry_at(planner, "07:10").trip])))
      :left => wait(2m)
      :listed_sooner => planner.send(Server.trips.add(sooner))
      :own_choice => tab.click(css(".dates strong", text: "Wed 3 Mar"))
    }

    wait(2s)
    if cause is not :own_choice {
      tab.click("Claim this day")
      expect tab.has_text(css("body"), "has changed since")
    }

    tab.click("Claim this day")
    expect bo.send(Server.rides.mine()).current.map(it => it.date)
      == [if cause is :listed_sooner { monday } else { wednesday }]
  })
}

test "the page says why there's nothing to claim" with scenarios, test_tabs {
  play(() => {
    expect joined("bo").open_tab("/plan").has_text(css(".empty"), "No unclaimed trip fits")
    _ = planner_with_trips()
    tab = planning_from(riding_from("ann", "Anand Vihar"), "Noida")
    expect tab.has_text(css(".alert"), "already riding") and not tab.is_visible("Claim this day")
    tab.type("I can start at", "Kapashera")
    expect tab.has_text(css(".empty"), "some from other terminals do")
  })
}

import test_tabs { BrowserTab, css, wait }
import server/scenarios { TestClient, kill, start }
import ../../share/delhi { wednesday }
import ../helpers {
  all_with_ann, claim_night, claim_wednesday, claiming, confirm_take_back, first_day, handing,
  holders, home, invited, joined, lines, lunch, onward, planner_and_ann, planner_with_eight_trips,
  planner_with_night_trips, planner_with_trips, riding_from, signed_in, tuesdays, wait_until,
  wednesdays, wishing,
}
import ../main { play }
import ../people
import ../rides
import ../trips

// ## Who is riding, and taking rides back

test "a planner takes a day back, and its surveyor is told why" with scenarios, test_tabs {
  play(() => {
    planner = planner_with_trips()
    (ann, _) = (riding_from("ann", "Anand Vihar"), riding_from("bo", "Noida"))
    (phone, tab) = (ann.open_tab("/rides"), planner.open_tab("/roster"))
    expect tab.is_visible("Nobody holds a day on this date.")
    tab.visit("/roster?date=2027-03-02")
    expect lines(tab, ".who h2") == ["ann", "bo"]
    expect lines(tab, ".who p")
      == ["3 rides, ending at Kapashera at 12:00", "1 ride, ending at Mehrauli at 08:28"]
    tab.click("Take back the 07:00 on route 534 and the 2 rides after it")
    confirm_take_back(tab, "Road closed")
    wait(2s)
    expect lines(tab, ".who h2") == ["bo"] and holders(planner) == "- bo - - - -"
    expect phone.is_visible("A planner took rides back from this day: “Road closed”")
  })
}

test "a night shift is on the next date's roster too, and can be cut short there"
    with scenarios, test_tabs {
  play(() => {
    (planner, ann, bo) = (planner_with_night_trips(), joined("ann"), joined("bo"))
    planner.send(Server.trips.add(wednesdays("Okhla", "07:00", "Narela", "08:00")))
    claim_wednesday(bo, "Okhla", "07:00")
    claim_night(ann)
    wait_until("00:09", date: wednesday)
    (today, yesterday) = (planner.open_tab("/roster"), planner.open_tab("/roster?date=2027-03-02"))
    expect lines(today, ".who hgroup") == [
      "ann 2 rides, ending at Mori Gate at 01:45 Began on Tue 2 Mar",
      "bo 1 ride, ending at Narela at 08:00",
    ]
    expect lines(today, ".stop time") == ["23:30", "00:45", "01:45", "07:00", "08:00"]
    expect lines(yesterday, ".who hgroup") == ["ann 2 rides, ending at Mori Gate at 01:45 next day"]
    expect planner.open_tab("/roster?date=2027-03-04")
      .is_visible("Nobody holds a day on this date.")

    today.click("Take back the 00:45 on route 034")
    confirm_take_back(today, "Road closed")
    wait(2s)
    expect lines(today, ".who hgroup")[0]
      == "ann 1 ride, ending at Mehrauli at 00:30 Began on Tue 2 Mar"
    expect lines(yesterday, ".who hgroup") == ["ann 1 ride, ending at Mehrauli at 00:30 next day"]
    expect ann.open_tab("/rides")
      .is_visible("A planner took rides back from this day: “Road closed”")
  })
}

test "a chain that ends at midnight exactly isn't carried over" with scenarios, test_tabs {
  play(() => {
    planner = signed_in("admin")
    for (name, route, arrives) in [("cy", "1", "00:00"), ("di", "2", "00:01")] {
      planner.send(Server.trips.add(tuesdays(route, "Noida", "23:00", "Okhla", arrives)))
      claim_night(joined(name))
    }

    expect lines(planner.open_tab("/roster?date=2027-03-02"), ".who h2") == ["cy", "di"]
    expect lines(planner.open_tab("/roster?date=2027-03-03"), ".who h2") == ["di"]
  })
}

// ## Handing rides over

const from_a = "Hand over the 07:00 on route 534 and the 2 rides after it"
const from_b = "Hand over the 08:40 on route 502 and the ride after it"
const mark = "Handed to you by a planner"

// The planner's Roster, with the form filled in but not yet sent.
fn asking(planner: TestClient, button: Str, name: Str, why: Str = "Off sick") -> BrowserTab {
  tab = planner.open_tab("/roster?date=2027-03-02")
  tab.click(button)
  tab.type("Who gets them", "{name} ({name}@example.com)")
  tab.type("Reason", why)
  tab
}

test "a whole day is handed over, and every screen names its new holder" with scenarios, test_tabs {
  play(() => {
    ((planner, ann), bo) = (planner_and_ann(), joined("bo"))
    (anns, bos) = (ann.open_tab("/rides"), bo.open_tab("/rides"))
    tab = asking(planner, from_a, "bo")
    tab.click("Hand rides over")
    wait(2s)
    expect lines(bos, ".route-sign") == ["534", "502", "131"] and bos.is_visible(mark)
    expect not bos.has_text(css("body"), "Off sick")
    expect lines(anns, ".route-sign") == [] and not anns.is_visible(mark)
    expect anns.is_visible("A planner took rides back from this day: “Off sick”")
    expect lines(tab, ".who h2") == ["bo"] and lines(tab, ".dates small")[2] == "5 of 8 open"
    expect tab.count(css("dialog")) == 0

    tab.visit("/gaps?date=2027-03-02")
    expect lines(tab, ".is-claimed").count(text => text == "bo") == 3
    tab.visit("/trips?date=2027-03-02")
    tab.click("Download")
    expect tab.downloads()[0].text().lines().count(row => row.contains(",bo,")) == 3
  })
}

test "the Roster has both parts of a day that was split" with scenarios, test_tabs {
  play(() => {
    ((planner, _), bo) = (planner_and_ann(), joined("bo"))
    asking(planner, from_b, "bo").click("Hand rides over")
    kill()
    start([])
    expect lines(planner.open_tab("/roster?date=2027-03-02"), ".who hgroup")
      == ["ann 1 ride, ending at Mehrauli at 08:30", "bo 2 rides, ending at Narela at 11:30"]
    expect bo.open_tab("/rides").is_visible(mark)
  })
}

test "the choice is anyone else who isn't disabled, and a reason is needed"
    with scenarios, test_tabs {
  play(() => {
    ((planner, _), _, (_, cy_id), _) =
      (planner_and_ann(), joined("di"), invited("cy"), joined("bo"))
    planner.send(Server.people.set_disabled(cy_id, true))
    planner.send(Server.people.invite("Eve", "eve@example.com", :surveyor))
    tab = asking(planner, from_a, "bo", why: " ")
    expect lines(tab, "option") == [
      "Choose someone",
      "Admin (admin@example.com)",
      "bo (bo@example.com)",
      "di (di@example.com)",
      "Eve (eve@example.com), invited",
    ]
    tab.click("Hand rides over")
    expect tab.is_visible("Say why, in up to 300 characters.") and holders(planner) == all_with_ann
  })
}

test "each dialog has its own fields, and starts in the first" with scenarios, test_tabs {
  play(() => {
    tab = planner_and_ann().0.open_tab("/roster?date=2027-03-02")
    tab.click("Take back the 10:10 on route 131")
    expect tab.is_focused("Reason") and not tab.is_visible("Who gets them")
    tab.click("Cancel")
    tab.click("Hand over the 10:10 on route 131")
    expect tab.is_focused("Who gets them") and tab.is_visible("Reason")
  })
}

test "a ride that has left has no Hand over" with scenarios, test_tabs {
  play(() => {
    (planner, _) = planner_and_ann()
    wait_until("07:00")
    tab = planner.open_tab("/roster?date=2027-03-02")
    expect not tab.is_visible(from_a) and tab.is_visible(from_b)
    expect lines(tab, ".leg button") == ["Take back", "Hand over", "Take back", "Hand over"]
  })
}

test "a press is stopped if a ride has been given back since" with scenarios, test_tabs {
  delay = each(0s, 2s)  // The Roster may or may not have heard of it.
  play(() => {
    ((planner, ann), _) = (planner_and_ann(), joined("bo"))
    tab = asking(planner, from_b, "bo")
    ann.send(Server.rides.give_back(first_day(ann).id, onward(first_day(ann), 2)))
    wait(delay)
    tab.click("Hand rides over")
    expect tab.has_text(css("body"), "has changed since")
    expect holders(planner) == "ann ann - - - - - -"
  })
}

test "a planner is told if another has just handed the rides over" with scenarios, test_tabs {
  play(() => {
    ((planner, ann), (_, di_id), _) = (planner_and_ann(), invited("di"), joined("bo"))
    (other, _) = invited("pia", :planner)
    tab = asking(planner, from_a, "bo")
    other.send(handing(first_day(ann), 0, di_id))
    tab.click("Hand rides over")
    wait(2s)
    expect tab.has_text(css("body"), "has changed since") and lines(tab, ".who h2") == ["di"]
  })
}

test "the form says why a colleague can't have the rides" with scenarios, test_tabs {
  play(() => {
    ((planner, _), _) = (planner_and_ann(), riding_from("bo", "Mori Gate"))
    tab = asking(planner, from_b, "bo")
    tab.click("Hand rides over")
    expect tab.has_text(css("dialog"), "bo is already riding from 10:20 until 13:30")
    expect holders(planner) == "ann ann ann bo bo - - -"
  })
}

test "the old holder's wishes bring the take-back's warning, and stay with them"
    with scenarios, test_tabs {
  play(() => {
    (planner, ann, bo) = (planner_with_eight_trips(), joined("ann"), joined("bo"))
    ann.send(claiming(wishing(ann, home, lunch)))
    tab = asking(planner, "Hand over the 10:20 on route 502 and the ride after it", "bo")
    expect tab.has_text(css("dialog"), "would then finish at Mori Gate, and not at Anand Vihar")
    tab.click("Hand rides over")
    expect ann.open_tab("/rides").is_visible("This day no longer ends at Anand Vihar as asked.")
    bos = bo.open_tab("/rides")
    expect lines(bos, ".stop time") == ["10:20", "12:30", "14:00"]
    expect lines(bos, ".wish-note") == [] and lines(bos, ".day-break") == []
  })
}

test "a day shows each reason for losing rides, oldest first, and the colleague sees none"
    with scenarios, test_tabs {
  play(() => {
    ((planner, ann), bo) = (planner_and_ann(), joined("bo"))
    held = first_day(ann)
    planner.send(Server.rides.take_back(held.id, onward(held, 2), "Narela is closed"))
    asking(planner, "Hand over the 08:40 on route 502", "bo", why: "Bo needs the hours")
      .click("Hand rides over")

    for _ in 0..2 {
      (anns, bos) = (ann.open_tab("/rides"), bo.open_tab("/rides"))
      expect lines(anns, ".route-sign") == ["534"]
        and lines(anns, "article .alert") == [
          "A planner took rides back from this day: “Narela is closed”",
          "A planner took rides back from this day: “Bo needs the hours”",
        ]
      expect lines(bos, ".route-sign") == ["502"] and lines(bos, "article .alert") == []
      kill()
      start([])
    }
  })
}

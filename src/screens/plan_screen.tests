import calls { Seen }
import test_tabs { BrowserTab, css, wait }
import server/scenarios { TestClient }
import ../../share/delhi { monday, wednesday }
import ../../share/listing { Listing }
import ../helpers {
  claiming, entry_at, holders, home, joined, lines, offer_from, onward, planner_with_eight_trips,
  planner_with_trips, riding_from, set_changing, signed_in, tuesdays, wait_until, wednesdays,
}
import ../main { play }
import ../rides { ShownDay }
import ../trips

const only_trip = tuesdays("34", "Noida", "07:10", "Mehrauli", "08:28")

fn planning_from(surveyor: TestClient, terminal: Str) -> BrowserTab {
  tab = surveyor.open_tab("/plan")
  tab.type("I can start at", terminal)
  tab
}

fn ask_for_break(tab: BrowserTab, minutes: Str, from: Str, until: Str) {
  if not tab.is_checked("I want a break") { tab.click("I want a break") }
  tab.type("Break length, in minutes", minutes)
  tab.type("Break starts from", from)
  tab.type("Break ends by", until)
  wait(1s)
}

// A press on a button that's missing or disabled does nothing.
fn try_to_claim(tab: BrowserTab) {
  if tab.is_visible("Claim this day") and tab.is_enabled("Claim this day") {
    tab.click("Claim this day")
  }
}

// ## Offering and claiming

test "a surveyor is shown their day, where it ends, and the other starts"
    with scenarios, test_tabs {
  play(() => {
    _ = planner_with_trips()
    tab = planning_from(joined("ann"), "Anand Vihar")
    expect tab.is_visible("3 rides, ending at Kapashera at 12:00")
    expect lines(tab, ".stop time") == ["07:00", "08:40", "10:30", "12:00"]
    expect lines(tab, ".stop strong") == ["Anand Vihar", "Mehrauli", "Mori Gate", "Kapashera"]
    expect lines(tab, ".stop small") == ["10 min to change", "30 min to change", "Finish"]
    expect lines(tab, ".bus")[1].ends_with("to Mori Gate, arriving 10:00")
    expect lines(tab, ".route-sign") == ["534", "502", "729"]
    expect lines(tab, ".starts strong") == ["Anand Vihar", "Noida", "Mehrauli", "Mori Gate"]
    expect lines(tab, ".starts small")[2] == "1 ride, ending at Anand Vihar at 10:05"

    tab.type("Must finish by", "11:30")
    wait(1s)
    expect lines(tab, "article h2") == ["2 rides, ending at Mori Gate at 10:00"]
    expect tab.is_visible("If you can stay until 12:00, there's the 10:30 on route 729.")
    tab.click("Stay longer")
    expect lines(tab, "article h2") == ["3 rides, ending at Kapashera at 12:00"]
  })
}

test "a day is claimed once, even if the reply is lost" with scenarios, test_tabs {
  play(() => {
    planner = planner_with_trips()
    tab = planning_from(joined("ann"), "Noida")
    tab.set_network(:lost_reply(1))
    tab.click("Claim this day")
    expect test_tabs.becomes_true(30s, () => tab.address().ends_with("/rides"))
    expect holders(planner) == "- ann - - ann ann"
  })
}

test "a day that someone else has cut short isn't claimed unread" with scenarios, test_tabs {
  play(() => {
    planner = planner_with_trips()
    tab = planning_from(joined("bo"), "Noida")
    _ = riding_from("ann", "Anand Vihar")
    wait(2s)
    expect lines(tab, "article h2") == ["1 ride, ending at Mehrauli at 08:28"]
    tab.click("Claim this day")
    expect tab.has_text(css("body"), "has changed since")
      and holders(planner) == "ann - - - ann ann"
    tab.click("Claim this day")
    expect holders(planner) == "ann bo - - ann ann"
  })
}

test "Wednesday isn't claimed unread when Tuesday's last trip goes" with scenarios, test_tabs {
  play(() => {
    (planner, bo) = (signed_in("admin"), joined("bo"))
    _ = planner.send(Server.trips.add_all([only_trip, Listing { ..only_trip, date: wednesday }]))
    tab = planning_from(bo, "Noida")
    _ = riding_from("ann", "Noida")
    wait(2s)
    tab.click("Claim this day")
    expect bo.send(Server.rides.mine()).current == []
  })
}

type Cause = taken | removed | left | listed_sooner | own_choice

test "a press is stopped if the offer's date has moved, unless the surveyor moved it"
    with scenarios, test_tabs {
  cause = each(Cause.all)
  play(() => {
    (planner, bo) = (signed_in("admin"), joined("bo"))
    _ = planner.send(Server.trips.add_all([only_trip, Listing { ..only_trip, date: wednesday }]))
    if cause is :left { wait_until("07:09") }
    tab = planning_from(bo, "Noida")
    sooner = Listing { ..tuesdays("34", "Noida", "15:00", "Mehrauli", "15:50"), date: monday }
    match cause {
      :taken => _ = riding_from("ann", "Noida")
      :removed => planner.send(Server.trips.remove(Seen.of([entry_at(planner, "07:10").trip])))
      :left => wait(2m)
      :listed_sooner => planner.send(Server.trips.add(sooner))
      :own_choice => tab.click(css(".dates strong", text: "Wed 3 Mar"))
    }

    wait(2s)
    if cause is not :own_choice {
      tab.click("Claim this day")
      expect tab.has_text(css("body"), "has changed since")
    }

    tab.click("Claim this day")
    expect bo.send(Server.rides.mine()).current.map(it => it.date)
      == [if cause is :listed_sooner { monday } else { wednesday }]
  })
}

test "the page says why there's nothing to claim" with scenarios, test_tabs {
  play(() => {
    expect joined("bo").open_tab("/plan").has_text(css(".empty"), "No unclaimed trip fits")
    _ = planner_with_trips()
    tab = planning_from(riding_from("ann", "Anand Vihar"), "Noida")
    expect tab.has_text(css(".alert"), "already riding") and not tab.is_visible("Claim this day")
    tab.type("I can start at", "Kapashera")
    expect tab.has_text(css(".empty"), "some from other terminals do")
  })
}

// ## Wishes

test "a surveyor chooses where to finish, and stays longer to get back there"
    with scenarios, test_tabs {
  play(() => {
    _ = planner_with_eight_trips()
    tab = planning_from(joined("ann"), "Anand Vihar")
    expect lines(tab, "article h2") == ["3 rides, ending at Narela at 11:30"]
    tab.type("Where to finish", "Anand Vihar")
    expect lines(tab, "article h2") == ["4 rides, ending at Anand Vihar at 13:20"]
    expect lines(tab, ".starts strong") == ["Anand Vihar", "Mehrauli", "Mori Gate"]
    expect lines(tab, ".starts small")
      == [4, 3, 2].map(count => "{count} rides, ending at Anand Vihar at 13:20")
    expect lines(tab, ".overtime p")
      == ["If you can stay until 16:40, there's the 14:10 on route 473 and the 15:30 on route 473."]
    tab.click("Stay longer")
    expect lines(tab, "article h2") == ["6 rides, ending at Anand Vihar at 16:40"]
    tab.type("Where to finish", "Anywhere")
    expect lines(tab, "article h2") == ["3 rides, ending at Narela at 11:30"]
  })
}

test "with no wishes, a later finish is missed that a break would have found"
    with scenarios, test_tabs {
  play(() => {
    _ = signed_in("admin").send(Server.trips.add_all([
      tuesdays("1", "Noida", "14:50", "Narela", "17:00"),
      tuesdays("2", "Noida", "15:00", "Okhla", "15:30"),
      tuesdays("3", "Okhla", "15:40", "Narela", "17:30"),
      tuesdays("4", "Okhla", "15:45", "Noida", "16:15"),
    ]))

    tab = planning_from(joined("ann"), "Noida")
    expect lines(tab, ".stop time") == ["15:00", "15:30"] and lines(tab, ".overtime") == []
    ask_for_break(tab, "15", "07:00", "08:00")
    expect lines(tab, ".stop time") == ["15:00", "15:30"]
    expect lines(tab, ".overtime p")
      == ["If you can stay until 16:15, there's the 15:45 on route 4."]
  })
}

test "the offer draws a break between two rides, and is claimed with one press"
    with scenarios, test_tabs {
  play(() => {
    planner = planner_with_eight_trips()
    tab = planning_from(joined("ann"), "Anand Vihar")
    ask_for_break(tab, "30", "09:00", "10:10")
    expect lines(tab, ".day-break") == ["Break at Mehrauli from 09:00 to 09:30"]
    ask_for_break(tab, "30", "09:00", "10:30")
    expect lines(tab, ".route-sign") == ["534", "502"] and lines(tab, ".day-break") == []

    tab.type("Where to finish", "Anand Vihar")
    ask_for_break(tab, "41", "11:30", "13:00")
    tab.reload()
    expect lines(tab, ".day-break") == ["Break at Mehrauli from 11:30 to 12:11"]
    tab.type("Break length, in minutes", "40")
    wait(1s)
    expect lines(tab, "li:nth-child(4) .day-break") == ["Break at Mehrauli from 11:40 to 12:20"]
    expect lines(tab, ".stop small")
      == ["10 min to change", "20 min to change", "10 min to change", "Finish"]
    tab.click("Claim this day")
    expect holders(planner) == "ann ann - ann - ann - -"
  })
}

test "the page says that no day keeps the wishes, and what there'd be without them"
    with scenarios, test_tabs {
  play(() => {
    (_, bo) = (planner_with_eight_trips(), joined("bo"))
    tab = planning_from(joined("ann"), "Anand Vihar")
    tab.type("Where to finish", "Anand Vihar")
    ask_for_break(tab, "40", "11:30", "13:00")
    bo.send(claiming(offer_from(bo, "Mehrauli", begin: "12:00", finish: "14:00")))
    wait(2s)
    expect lines(tab, ".empty") == ["No day keeps your wishes. Without them, there'd be 3 rides."]
    expect tab.has_text(css(".overtime"), "until 16:40") and not tab.is_visible("Claim this day")
    tab.type("I can start at", "Choose a terminal")
    expect lines(tab, ".empty") == ["No day keeps your wishes, from any terminal."]
  })
}

test "a break that's unfinished or can't be read is refused, until it's switched off"
    with scenarios, test_tabs {
  play(() => {
    _ = planner_with_eight_trips()
    tab = planning_from(joined("ann"), "Anand Vihar")
    for (minutes, until, reason) in [
      ("", "13:00", "Enter the break's length"),
      ("4o", "13:00", "Enter the break's length"),
      ("40", "", "Enter the break's length"),
      ("14", "13:00", "from 15 to 360 minutes"),
      ("40", "16:01", "within your hours"),
    ] {
      ask_for_break(tab, "40", "11:30", "13:00")
      ask_for_break(tab, minutes, "11:30", until)
      expect tab.has_text(css(".empty"), reason) and not tab.is_visible("Claim this day")
    }

    tab.click("I want a break")
    expect lines(tab, "article h2") == ["3 rides, ending at Narela at 11:30"]
  })
}

test "a day whose break is on an earlier bus is shown, with the time to be ready from"
    with scenarios, test_tabs {
  play(() => {
    (planner, ann) = (planner_with_eight_trips(), joined("ann"))
    ann.send(claiming(offer_from(ann, "Anand Vihar", finish: "08:30")))
    wait_until("08:00")
    tab = planning_from(ann, "Mehrauli")
    ask_for_break(tab, "30", "08:00", "09:00")
    expect lines(tab, ".route-sign") == ["502", "131"] and not tab.is_visible("Claim this day")
    expect tab.has_text(css(".alert"), "Set “Ready from” to 08:30")

    tab.type("Ready from", "08:30")
    ask_for_break(tab, "30", "08:30", "09:00")
    tab.click("Claim this day")
    expect holders(planner) == "ann - - - ann - ann -"
  })
}

test "a day whose break has moved isn't claimed unread" with scenarios, test_tabs {
  play(() => {
    (planner, ann) = (signed_in("admin"), joined("ann"))
    planner.send(Server.trips.add(tuesdays("1", "Okhla", "07:00", "Noida", "08:00")))
    planner.send(Server.trips.add(tuesdays("2", "Noida", "08:40", "Saket", "09:00")))
    tab = planning_from(ann, "Okhla")
    ask_for_break(tab, "30", "08:00", "10:00")
    set_changing(planner, 11)
    wait(2s)
    tab.click("Claim this day")
    expect tab.has_text(css("body"), "has changed since") and holders(planner) == "- -"
    tab.click("Claim this day")
    expect holders(planner) == "ann ann"
  })
}

// ## However slow the network is, the day that's claimed is the one for what was last entered

const waiting = "Waiting for the day that you asked for…"

test "on a slow network, nothing is claimed until the day for a new wish is shown"
    with scenarios, test_tabs {
  play(() => {
    planner = planner_with_eight_trips()
    tab = planning_from(joined("ann"), "Anand Vihar")
    tab.set_network(:late_reply(2s), only: "planning/offer")
    tab.type("Where to finish", "Anand Vihar")
    wait(1s)
    try_to_claim(tab)
    expect holders(planner) == "- - - - - - - -" and tab.is_visible(waiting)

    wait(2s)
    expect lines(tab, "article h2") == ["4 rides, ending at Anand Vihar at 13:20"]
    expect holders(planner) == "- - - - - - - -" and not tab.is_visible(waiting)
    tab.click("Claim this day")
    expect holders(planner) == "ann ann - ann ann - - -"
  })
}

test "a press that's made offline, after a change of hours, doesn't claim the old day later"
    with scenarios, test_tabs {
  outage = each(1s, 20s, 2m)
  play(() => {
    planner = planner_with_eight_trips()
    tab = planning_from(joined("ann"), "Anand Vihar")
    tab.set_network(:offline)
    tab.type("Must finish by", "10:00")
    try_to_claim(tab)
    wait(outage)
    was_waiting = tab.is_visible(waiting)
    tab.set_network(:ok)
    wait(10s)
    expect holders(planner) == "- - - - - - - -" and was_waiting
    expect lines(tab, "article h2") == ["2 rides, ending at Mori Gate at 10:00"]
    tab.click("Claim this day")
    expect holders(planner) == "ann ann - - - - - -"
  })
}

test "entries are locked while a claim is on its way, and freed when it's refused"
    with scenarios, test_tabs {
  play(() => {
    (planner, ann, bo) = (planner_with_eight_trips(), joined("ann"), joined("bo"))
    tab = planning_from(ann, home)
    expect lines(tab, ".route-sign") == ["534", "502", "131"]
    tab.set_network(:late_request(2s), only: "planning/claim_day")
    tab.click("Claim this day")
    start_and_hours: [Str] = ["I can start at", "Ready from", "Must finish by"]
    expect start_and_hours.all(field => tab.is_disabled(field))
    bo.send(claiming(offer_from(bo, "Mori Gate", finish: "11:30")))

    wait(4s)
    expect tab.is_visible(
      "Nothing was claimed, because the 10:10 on route 131 has just been taken."
    )
    expect holders(planner) == "- - bo - - - - -" and ann.send(Server.rides.mine()).current == []
    expect start_and_hours.all(field => tab.is_enabled(field))
    expect lines(tab, "article h2") == ["5 rides, ending at Badarpur at 15:20"]
  })
}

// Every control on the Plan screen that changes what's asked for. One with no text is clicked.
const controls: List<(Text, Text?)> = [
  (css(".dates button:nth-child(4)"), none),  // Wednesday
  ("I can start at", "Mehrauli"),
  ("Ready from", "08:00"),
  ("Must finish by", "13:30"),
  ("Where to finish", "Narela"),
  ("I want a break", none),
  ("Break length, in minutes", "41"),
  ("Break starts from", "11:20"),
  ("Break ends by", "12:50"),
  ("Stay longer", none),
  (css(".starts button:last-child"), none),
]

// The day is A, B, D and F, with the break after D.
fn planning_with_wishes(surveyor: TestClient) -> BrowserTab {
  tab = planning_from(surveyor, home)
  tab.type("Where to finish", home)
  ask_for_break(tab, "40", "11:30", "13:00")
  tab
}

// Returns false if the page doesn't take the entry.
fn enter(tab: BrowserTab, entry: (Text, Text?)) -> Bool {
  (target, typed) = entry
  if not tab.is_enabled(target) { return false }
  if typed is some(text) { tab.type(target, text) } else { tab.click(target) }
  true
}

// Returns the days that a surveyor held, without what sets them apart from another's.
fn give_all_back(surveyor: TestClient) -> List<ShownDay> {
  held = surveyor.send(Server.rides.mine()).current
  for day in held {
    surveyor.send(Server.rides.give_back(day.id, onward(day, 0)))
  }

  held.map(day => ShownDay { ..day, id: "", surveyor_id: "", surveyor: "" })
}

test "a bad network gets a surveyor the same day as a good one" with scenarios, test_tabs {
  set_time_limit(3m)
  (entry, is_offline, presses_first) = (each(controls), each(false, true), each(false, true))
  play(() => {
    (planner, ann, bo) = (planner_with_eight_trips(), joined("ann"), joined("bo"))
    planner.send(Server.trips.add(wednesdays(home, "07:00", home, "08:00")))

    anns = planning_with_wishes(ann)
    if is_offline {
      anns.set_network(:offline)
    } else {
      anns.set_network(:late_request(2s), only: "/_calls/planning/")
    }

    if presses_first { try_to_claim(anns) }
    is_entered = enter(anns, entry)
    expect is_entered or presses_first
    wait(1s)
    try_to_claim(anns)
    anns.set_network(:ok)
    wait(10s)
    try_to_claim(anns)
    held = give_all_back(ann)

    bos = planning_with_wishes(bo)
    if is_entered { expect enter(bos, entry) }
    wait(1s)
    try_to_claim(bos)
    expect held == give_all_back(bo)
  })
}

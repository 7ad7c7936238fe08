// The day that's claimed is the one for what was last entered, however slow the network is.
import test_tabs { BrowserTab, css, wait }
import server/scenarios { TestClient }
import ./helpers { home, joined, onward, planner_with_eight_trips, wednesdays }
import ./main { play }
import ./plan_page { ask_for_break, planning_from, try_to_claim }
import ./rides { ShownDay }
import ./trips

// Every control on the Plan screen that changes what's asked for. One with no text is clicked.
const entries: List<(Text, Text?)> = [
  (css(".dates button:nth-child(4)"), none),  // Wednesday
  ("I can start at", "Mehrauli"),
  ("Ready from", "08:00"),
  ("Must finish by", "13:30"),
  ("Where to finish", "Narela"),
  ("I want a break", none),
  ("Break length, in minutes", "41"),
  ("Break starts from", "11:20"),
  ("Break ends by", "12:50"),
  ("Stay longer", none),
  (css(".starts button:last-child"), none),
]

// The day is A, B, D and F, with the break after D.
fn planning_with_wishes(surveyor: TestClient) -> BrowserTab {
  tab = planning_from(surveyor, home)
  tab.type("Where to finish", home)
  ask_for_break(tab, "40", "11:30", "13:00")
  tab
}

// Returns false if the page doesn't take the entry.
fn enter(tab: BrowserTab, entry: (Text, Text?)) -> Bool {
  (target, typed) = entry
  if not tab.is_enabled(target) { return false }
  if typed is some(text) { tab.type(target, text) } else { tab.click(target) }
  true
}

// Returns the days that a surveyor held, without what sets them apart from another's.
fn give_all_back(surveyor: TestClient) -> List<ShownDay> {
  held = surveyor.send(Server.rides.mine()).current
  for day in held {
    surveyor.send(Server.rides.give_back(day.id, onward(day, 0)))
  }

  held.map(day => ShownDay { ..day, id: "", surveyor_id: "", surveyor: "" })
}

test "a bad network gets a surveyor the same day as a good one" with scenarios, test_tabs {
  set_time_limit(3m)
  (entry, is_offline, presses_first) = (each(entries), each(false, true), each(false, true))
  play(() => {
    (planner, ann, bo) = (planner_with_eight_trips(), joined("ann"), joined("bo"))
    planner.send(Server.trips.add(wednesdays(home, "07:00", home, "08:00")))

    anns = planning_with_wishes(ann)
    if is_offline {
      anns.set_network(:offline)
    } else {
      anns.set_network(:late_request(2s), only: "/_calls/planning/")
    }

    if presses_first { try_to_claim(anns) }
    is_entered = enter(anns, entry)
    expect is_entered or presses_first
    wait(1s)
    try_to_claim(anns)
    anns.set_network(:ok)
    wait(10s)
    try_to_claim(anns)
    held = give_all_back(ann)

    bos = planning_with_wishes(bo)
    if is_entered { expect enter(bos, entry) }
    wait(1s)
    try_to_claim(bos)
    expect held == give_all_back(bo)
  })
}

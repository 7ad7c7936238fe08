import test_tabs { BrowserTab, css, wait }
import server/scenarios { TestClient, move_clock }
import ../../share/delhi { tuesday_at }
import ../../share/report { Status }
import ../helpers {
  confirm_take_back, counted, entry_at, first_day, handing, invited, lines, planner_and_ann,
  planner_with_trips, reporting, riding_from, wait_until,
}
import ../main { play }

// ## Tallying before the bus leaves, with a signal and without

const report_a = "Report the 07:00 on route 534"
const boarded = "Passengers who boarded"

// Opens A's tally, and counts 12.
fn tally_twelve(tab: BrowserTab) {
  tab.click(report_a)
  tab.click("I rode it")
  for step in ["+5", "+5", "+1", "+1"] { tab.click(step) }
}

// What the planner sees of A.
fn standing(planner: TestClient) -> (Status, Int?) {
  entry = entry_at(planner, "07:00")
  (entry.status, entry.boarded())
}

test "a tally is opened and kept with no signal, and sent when that's back"
    with scenarios, test_tabs {
  play(() => {
    (planner, ann) = planner_and_ann()
    wait_until("06:30")
    tab = ann.open_tab("/rides")
    tab.set_network(:offline)
    wait_until("06:40")
    expect not tab.is_visible(report_a)
    wait_until("06:50")
    expect tab.is_visible(report_a) and not tab.is_visible("Report the 08:40 on route 502")
    tally_twelve(tab)
    tab.click("Finish later")

    wait_until("07:15")
    tab.click(report_a)
    tab.click("+5")
    tab.set_network(:ok)
    wait(10s)
    expect standing(planner) == (:awaited, none)
    tab.click("Send report")
    expect standing(planner) == (:counted, some(17))
  })
}

test "a tally can't be sent before the bus leaves, and lasts through a reload"
    with scenarios, test_tabs {
  play(() => {
    (planner, ann) = planner_and_ann()
    wait_until("06:50")
    tab = ann.open_tab("/rides")
    tally_twelve(tab)
    tab.click("Send report")
    expect tab.has_text(css("dialog"), "hasn't left") and standing(planner) == (:claimed, none)
    tab.reload()
    tab.click(report_a)
    expect tab.value(boarded) == "12"

    wait_until("07:00")
    tab.click("Send report")
    expect standing(planner) == (:counted, some(12))
  })
}

test "a ride that's being tallied can be handed over, and its tally doesn't go with it"
    with scenarios, test_tabs {
  play(() => {
    ((planner, ann), (bo, bo_id)) = (planner_and_ann(), invited("bo"))
    wait_until("06:50")
    (anns, held) = (ann.open_tab("/rides"), first_day(ann))
    tally_twelve(anns)
    anns.click("Send report")
    wait_until("06:55")
    planner.send(handing(held, 0, bo_id))

    bos = bo.open_tab("/rides")
    bos.click(report_a)
    bos.click("I rode it")
    expect bos.value(boarded) == ""
    wait_until("07:00")
    expect not anns.is_visible(report_a) and anns.count(css("dialog")) == 0
    expect ann.send(reporting(held.rides[0], counted(12))) fails e and e.kind is :not_found
    expect standing(planner) == (:awaited, none)
  })
}

type Phone = online | offline | offline_in_pocket

test "each ride's tally opens 15 minutes before it leaves, and stays open, whatever the signal"
    with scenarios, test_tabs {
  set_time_limit(2m)
  phone = each(Phone.all)
  play(() => {
    (_, ann) = planner_and_ann()
    wait_until("06:29")
    wait(17s)
    tab = ann.open_tab("/rides")
    if phone is not :online { tab.set_network(:offline) }
    departures = ["07:00", "08:40", "10:10"].map(clock => tuesday_at(clock))
    for departs in departures {
      for early in [15m + 1s, 15m, 1s, 0s, -1m] {
        if phone is :offline_in_pocket { tab.hide() }
        wait(departs - early - Clock.now())
        if phone is :offline_in_pocket { tab.show() }
        expect lines(tab, ".leg button").count(label => label == "Report")
          == departures.count(it => it - Clock.now() <= 15m)
      }
    }
  })
}

test "a report that's tried early is never saved, and stays in its dialog as the bus leaves"
    with scenarios, test_tabs {
  (is_offline, is_missed, early) = (each(false, true), each(false, true), each(15m, 5s))
  play(() => {
    (planner, ann) = planner_and_ann()
    wait(tuesday_at("07:00") - early - Clock.now())
    tab = ann.open_tab("/rides")
    if is_offline { tab.set_network(:offline) }
    tally_twelve(tab)
    if is_missed {
      tab.click("I missed it")
      tab.type("Why", "The bus didn't run")
    }

    tab.click("Send report")
    expect tab.has_text(css("dialog"), "hasn't left")
    wait_until("07:00")
    tab.set_network(:ok)
    wait(1m)
    expect standing(planner) == (:awaited, none)
    tab.click("Send report")
    expect standing(planner) == if is_missed { (:missed, none) } else { (:counted, some(12)) }
  })
}

test "with a signal, a phone whose clock is slow can still tally and report on time"
    with scenarios, test_tabs {
  play(() => {
    (planner, ann) = planner_and_ann()
    wait_until("05:45")
    tab = ann.open_tab("/rides")
    move_clock(1h)  // This moves only the server's.
    wait(5s)
    tally_twelve(tab)
    wait(16m)
    tab.click("Send report")
    expect standing(planner) == (:counted, some(12))
  })
}

test "a ride that's being tallied can be given back or taken back" with scenarios, test_tabs {
  is_given = each(false, true)
  play(() => {
    (planner, ann) = planner_and_ann()
    wait_until("06:59")
    tab = if is_given { ann.open_tab("/rides") } else { planner.open_tab("/roster") }
    anns = if is_given { tab } else { ann.open_tab("/rides") }
    tally_twelve(anns)
    anns.click("Finish later")
    if is_given {
      tab.click("Give back the 07:00 on route 534 and the 2 rides after it")
      tab.click(css("dialog .danger"))
    } else {
      tab.click("Take back the 07:00 on route 534 and the 2 rides after it")
      confirm_take_back(tab, "Not needed")
    }

    expect standing(planner) == (:unclaimed, none)
  })
}

// ## Counting on the bus

test "a surveyor tallies a ride through a reload, and corrects the count"
    with scenarios, test_tabs {
  play(() => {
    (_, ann) = (planner_with_trips(), riding_from("ann", "Anand Vihar"))
    wait_until("07:05")
    tab = ann.open_tab("/")
    expect not tab.is_visible("Report the 08:40 on route 502")
    tab.click("Report the 07:00 on route 534")
    tab.click("I rode it")
    for step in ["−1", "+5", "+5", "−1"] { tab.click(step) }
    tab.double_click("+1")
    wait(2s)
    tab.reload()
    tab.click("Report the 07:00 on route 534")
    expect tab.value("Passengers who boarded") == "11"

    tab.type("Most on board at once (optional)", "12")
    tab.click("Send report")
    expect tab.has_text(css("dialog"), "can't be more than the number who boarded")
    tab.type("Most on board at once (optional)", "9")
    tab.click("Send report")
    tab.click("Edit the 07:00 on route 534")
    tab.click("+5")
    tab.click("Send report")
    expect lines(tab, ".ride-note") == ["16 boarded, at most 9 on board"]
  })
}

// Ann is on her first bus, and has typed this as its count.
fn counting(typed: Str) -> BrowserTab {
  (_, ann) = (planner_with_trips(), riding_from("ann", "Anand Vihar"))
  wait_until("07:05")
  tab = ann.open_tab("/rides")
  tab.click("Report the 07:00 on route 534")
  tab.click("I rode it")
  tab.type("Passengers who boarded", typed)
  tab
}

test "a stray key doesn't start the tally again" with scenarios, test_tabs {
  play(() => {
    tab = counting("84-")
    tab.click("+1")
    expect tab.value("Passengers who boarded").starts_with("84")
  })
}

test "a tally button adds to the count, or leaves it and says why" with scenarios, test_tabs {
  play(() => {
    tab = counting("")
    for (button, step) in [("−1", -1), ("+1", 1), ("+5", 5)] {
      for typed in ["84.", "8 4x", "-84", "8.4", "84000"] {
        tab.type("Passengers who boarded", typed)
        tab.click(button)
        expect tab.value("Passengers who boarded") == typed
        expect tab.has_text(css("dialog"), "Mend the number")
      }

      for typed in ["84", " 84 ", "८४"] {
        tab.type("Passengers who boarded", typed)
        tab.click(button)
        expect tab.value("Passengers who boarded") == "{84 + step}"
        expect not tab.has_text(css("dialog"), "Mend the number")
      }
    }
  })
}

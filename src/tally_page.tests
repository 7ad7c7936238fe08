// Tallying a ride before its bus leaves, with a signal and without. Ann holds A, B and C of
// `planner_with_eight_trips`.
import test_tabs { BrowserTab, css, wait }
import server/scenarios { TestClient }
import ../share/report { Status }
import ./handover { handing, planner_and_ann }
import ./main { play }
import ./people { invited }
import ./planning { wait_until }
import ./rides { counted, first_day, reporting }
import ./trips { entry_at }

const report_a = "Report the 07:00 on route 534"
const boarded = "Passengers who boarded"

// Opens A's tally, and counts 12.
fn tally_twelve(tab: BrowserTab) {
  tab.click(report_a)
  tab.click("I rode it")
  for step in ["+5", "+5", "+1", "+1"] { tab.click(step) }
}

// What the planner sees of A.
fn standing(planner: TestClient) -> (Status, Int?) {
  entry = entry_at(planner, "07:00")
  (entry.status, entry.boarded())
}

test "a tally is opened and kept with no signal, and sent when that's back"
    with scenarios, test_tabs {
  play(() => {
    (planner, ann) = planner_and_ann()
    wait_until("06:30")
    tab = ann.open_tab("/rides")
    tab.set_network(:offline)
    wait_until("06:40")
    expect not tab.is_visible(report_a)
    wait_until("06:50")
    expect tab.is_visible(report_a) and not tab.is_visible("Report the 08:40 on route 502")
    tally_twelve(tab)
    tab.click("Finish later")

    wait_until("07:15")
    tab.click(report_a)
    tab.click("+5")
    tab.set_network(:ok)
    wait(10s)
    expect standing(planner) == (:awaited, none)
    tab.click("Send report")
    expect standing(planner) == (:counted, some(17))
  })
}

test "a tally can't be sent before the bus leaves, and lasts through a reload"
    with scenarios, test_tabs {
  play(() => {
    (planner, ann) = planner_and_ann()
    wait_until("06:50")
    tab = ann.open_tab("/rides")
    tally_twelve(tab)
    tab.click("Send report")
    expect tab.has_text(css("dialog"), "hasn't left") and standing(planner) == (:claimed, none)
    tab.reload()
    tab.click(report_a)
    expect tab.value(boarded) == "12"

    wait_until("07:00")
    tab.click("Send report")
    expect standing(planner) == (:counted, some(12))
  })
}

test "a ride that's being tallied can be handed over, and its tally doesn't go with it"
    with scenarios, test_tabs {
  play(() => {
    ((planner, ann), (bo, bo_id)) = (planner_and_ann(), invited("bo"))
    wait_until("06:50")
    (anns, held) = (ann.open_tab("/rides"), first_day(ann))
    tally_twelve(anns)
    anns.click("Send report")
    wait_until("06:55")
    planner.send(handing(held, 0, bo_id))

    bos = bo.open_tab("/rides")
    bos.click(report_a)
    bos.click("I rode it")
    expect bos.value(boarded) == ""
    wait_until("07:00")
    expect not anns.is_visible(report_a) and anns.count(css("dialog")) == 0
    expect ann.send(reporting(held.rides[0], counted(12))) fails e and e.kind is :not_found
    expect standing(planner) == (:awaited, none)
  })
}

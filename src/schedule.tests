import calls { Edit }
import server/scenarios { TestClient }
import ./main { play }
import ./planning { claiming, departures, offer_from, riding_from, wait_until }
import ./terminals { ChangingMinutes }
import ./trips { planner_with_trips, tuesdays }

pub fn set_changing(planner: TestClient, minutes: ChangingMinutes) {
  saved = planner.send(Server.terminals.changing_minutes())
  _ = planner.send(Server.terminals.set_changing_minutes(Edit.of(saved, minutes)))
}

test "a second chain leaves the longer of the two changing times after the first" with scenarios {
  (earlier, later) = each((10, 30), (30, 10))
  play(() => {
    planner = planner_with_trips()
    set_changing(planner, earlier)
    ann = riding_from("ann", "Mori Gate")
    for departs in ["12:29", "12:30"] {
      planner.send(Server.trips.add(tuesdays("729", "Kapashera", departs, "Mori Gate", "13:30")))
    }

    set_changing(planner, later)
    wait_until("10:30")
    expect ann.send(claiming(offer_from(ann, "Kapashera"))) fails e
      and e.message.contains("already riding from 10:30 until 12:30")
    onward = offer_from(ann, "Kapashera", begin: "12:30")
    expect departures(onward.rides) == "12:30"
    ann.send(claiming(onward))
  })
}

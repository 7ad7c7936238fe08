// Unless a test says otherwise, Ann has claimed A, B and C of `planner_with_eight_trips`.
import tasks
import server/scenarios { TestClient, anonymous, checkpoint, kill, start }
import ./board
import ./helpers {
  all_with_ann, claiming, counted, departures, first_day, handing, holders, home, id_of, invited,
  joined, letters, mailed_code, missed, offer_from, onward, planner_and_ann,
  planner_with_eight_trips, reporting, riding_from, send_report, set_changing, signed_in,
  wait_until,
}
import ./main { play }
import ./people
import ./reset
import ./rides

fn own_rides(surveyor: TestClient) -> List<Text> {
  days = surveyor.send(Server.rides.mine()).current
  days.map(held => departures(held.rides.map(ride => ride.trip)))
}

test "the rest of a day becomes a colleague's own, with no mail, and lasts through a restart"
    with scenarios {
  play(() => {
    ((planner, ann), (bo, bo_id)) = (planner_and_ann(), invited("bo"))
    since = checkpoint()
    planner.send(handing(first_day(ann), 1, bo_id))
    kill()
    start([])
    expect holders(planner) == "ann bo bo - - - - -"
    expect (own_rides(ann), own_rides(bo)) == (["07:00"], ["08:40 10:10"])
    expect (first_day(ann).is_handed, first_day(ann).reasons) == (false, ["Off sick"])
    expect (first_day(bo).is_handed, first_day(bo).reasons) == (true, [])
    wait_until("07:00")
    expect since.outgoing_calls("MAIL ann@example.com").is_empty()
    expect since.outgoing_calls("MAIL bo@example.com").is_empty()
  })
}

test "only rides that haven't left are handed over, and each holder reports on their own"
    with scenarios {
  play(() => {
    ((planner, ann), (bo, bo_id)) = (planner_and_ann(), invited("bo"))
    held = first_day(ann)
    wait_until("07:00")
    expect planner.send(handing(held, 0, bo_id)) fails e and e.message.contains("already left")
    planner.send(handing(held, 1, bo_id))
    wait_until("09:00")
    send_report(ann, 0, counted(42))
    send_report(bo, 0, counted(55))
    expect ann.send(reporting(held.rides[1], counted(9))) fails e and e.kind is :not_found
  })
}

test "only a planner hands over, with a reason, to someone else who isn't disabled" with scenarios {
  play(() => {
    ((planner, ann), (bo, bo_id), (_, cy_id)) = (planner_and_ann(), invited("bo"), invited("cy"))
    planner.send(Server.people.set_disabled(cy_id, true))
    held = first_day(ann)
    for (colleague_id, reason) in [
      (cy_id, "has been disabled"),
      (id_of(planner, "ann"), "already hold"),
      (Text("nobody"), "Choose who gets"),
      (Text(""), "Choose who gets"),
    ] {
      expect planner.send(handing(held, 0, colleague_id)) fails e and e.message.contains(reason)
    }

    for surveyor in [ann, bo] {
      expect surveyor.send(handing(held, 0, bo_id)) fails e and e.kind is :forbidden
    }

    expect planner.send(handing(held, 3, bo_id)) fails e and e.kind is :invalid
    middle = Server.handover.hand_over(held.id, Seen.of([held.rides[1].trip]), bo_id, "Off sick")
    expect planner.send(middle) fails e and e.code == "changed_elsewhere"
    expect holders(planner) == all_with_ann and first_day(ann) == held
  })
}

test "a planner can take over the rides of someone who has been disabled" with scenarios {
  play(() => {
    (planner, ann) = planner_and_ann()
    held = first_day(ann)
    planner.send(Server.people.set_disabled(id_of(planner, "ann"), true))
    planner.send(handing(held, 0, id_of(planner, "admin")))
    expect own_rides(planner) == ["07:00 08:40 10:10"] and first_day(planner).is_handed
  })
}

test "handed rides can be given back, or handed on" with scenarios {
  play(() => {
    ((planner, ann), (bo, bo_id), (di, di_id)) = (planner_and_ann(), invited("bo"), invited("di"))
    planner.send(handing(first_day(ann), 1, bo_id))
    bo.send(Server.rides.give_back(first_day(bo).id, onward(first_day(bo), 1)))
    expect first_day(bo).is_handed
    expect departures(offer_from(di, "Mori Gate", "10:00", "12:00").rides) == "10:10"
    planner.send(handing(first_day(bo), 0, di_id))
    expect holders(planner) == "ann di - - - - - -"
  })
}

test "of two planners who hand over the same rides at once, just one succeeds" with scenarios {
  play(() => {
    ((planner, ann), (other, _)) = (planner_and_ann(), invited("pia", :planner))
    (to_bo, to_di) =
      (handing(first_day(ann), 0, invited("bo").1), handing(first_day(ann), 0, invited("di").1))
    statuses = simulate(only: [], () => {
      tasks.all(() => planner.post_call(to_bo).status(), () => other.post_call(to_di).status())
    })

    expect (statuses, holders(planner)) is ((200, 400), "bo bo bo - - - - -")
      | ((400, 200), "di di di - - - - -")
  })
}

test "a colleague isn't handed rides while they claim others at the same time" with scenarios {
  play(() => {
    ((planner, ann), (bo, bo_id)) = (planner_and_ann(), invited("bo"))
    (to_bo, own) =
      (handing(first_day(ann), 0, bo_id), claiming(offer_from(bo, "Mori Gate", finish: "12:00")))
    statuses = simulate(only: [], () => {
      tasks.all(() => planner.post_call(to_bo).status(), () => bo.post_call(own).status())
    })

    expect (statuses, holders(planner)) is ((200, 400), "bo bo bo - - - - -")
      | ((400, 200), "ann ann ann bo - - - -")
  })
}

test "a crash or a failing disk leaves the rides with one holder, and a retry moves them once"
    with scenarios {
  set_time_limit(3m)
  play(() => {
    ((planner, ann), (bo, bo_id)) = (planner_and_ann(), invited("bo"))
    (call, same_call) =
      (handing(first_day(ann), 1, bo_id), planner.with_header("idempotency-key", "1"))
    _ = simulate(() => same_call.post_call(call))
    expect holders(planner) is "ann ann ann - - - - -" | "ann bo bo - - - - -"
    same_call.send(call)
    expect (own_rides(ann), own_rides(bo)) == (["07:00"], ["08:40 10:10"])
  })
}

test "handed rides have to fit with the colleague's other days" with scenarios {
  play(() => {
    (planner, ann, (bo, bo_id)) = (planner_with_eight_trips(), invited("ann").0, invited("bo"))
    ann.send(claiming(offer_from(ann, "Mori Gate", "10:15", "17:00")))  // D, E, G and H
    bo.send(claiming(offer_from(bo, home, finish: "12:00")))            // A, B and C
    held = first_day(ann)
    expect planner.send(handing(held, 0, bo_id)) fails e
      and e.message == "bo is already riding from 07:00 until 11:40, including the time to change."
    expect planner.send(handing(held, 1, bo_id)) fails e
      and e.message.contains("once its last bus has left")
    wait_until("10:10")
    expect planner.send(handing(held, 1, bo_id)) fails e
      and e.message == "bo's last ride ends at Narela, and these rides don't start there."
    var as_before = copy held
    as_before.rides[0].is_tally_open = true  // D leaves in 10 minutes.
    expect first_day(ann) == as_before

    // Having missed C, Bo is still at Mori Gate.
    send_report(bo, 2, missed)
    planner.send(handing(held, 0, bo_id))
    expect own_rides(bo) == ["07:00 08:40 10:10", "10:20 11:50 14:10 15:30"]
    expect send_report(bo, 2, counted(5)) fails e and e.message.contains("has to stay missed")
  })
}

test "handed rides have to leave the changing time that the planner now asks for" with scenarios {
  play(() => {
    ((planner, ann), (_, bo_id)) = (planner_and_ann(), invited("bo"))
    set_changing(planner, 11)
    expect planner.send(handing(first_day(ann), 1, bo_id)) fails e
      and e.message == "These rides don't leave the 11 min to change that a new day now needs."
    planner.send(handing(first_day(ann), 2, bo_id))
    expect holders(planner) == "ann ann bo - - - - -"
  })
}

test "someone who is only invited can be handed rides, and isn't deleted while they hold any"
    with scenarios {
  accepts = each(false, true)
  play(() => {
    ((planner, ann), since) = (planner_and_ann(), checkpoint())
    planner.send(Server.people.invite("eve", "eve@example.com", :surveyor))
    eve_id = id_of(planner, "eve")
    planner.send(handing(first_day(ann), 1, eve_id))
    expect planner.send(Server.people.withdraw(eve_id)) fails e
      and e.message.starts_with("eve holds rides")
    expect holders(planner) == "ann eve eve - - - - -"

    if accepts {
      anonymous().send(Server.reset.set_password(mailed_code("eve", since), "a-password"))
      expect own_rides(signed_in("eve")) == ["08:40 10:10"]
    } else {
      handed = copy planner.send(Server.board.roster(delhi.tuesday)).days[1]
      planner.send(Server.rides.take_back(handed.id, onward(handed, 0), "Never joined"))
      planner.send(Server.people.withdraw(eve_id))
      expect planner.send(handing(first_day(ann), 0, eve_id)) fails e and e.kind is :invalid
      expect holders(planner) == "ann - - - - - - -"
    }
  })
}

test "a planner and a surveyor are each told in their own words that a day isn't over yet"
    with scenarios {
  play(() => {
    (planner, ann, bo) = (planner_with_eight_trips(), joined("ann"), riding_from("bo", home))
    ann.send(claiming(offer_from(ann, "Mehrauli", "11:45", "13:20")))
    expect holders(planner) == "bo bo bo - ann - - -"
    expect planner.send(handing(first_day(ann), 0, id_of(planner, "bo"))) fails e
      and e.message
        == "bo already holds a day on this date, or within 3 hours of these rides. It can only be added to once its last bus has left."

    offered = offer_from(bo, home, "14:00", "17:00")
    expect letters(offered.rides) == "GH"
    expect offered.refusal
      == "You already hold a day on this date, or within 3 hours of this one. You can add to it once its last bus has left."
  })
}

import calls { Edit, Seen }
import server/access_test { Customer }
import server/scenarios { Reply, TestClient, anonymous, wait }
import server/two_worlds
import ../share/delhi { monday, oclock, tuesday }
import ../share/listing { Listing, TerminalName }
import ./board
import ./cutting { Explanation }
import ./handover
import ./helpers {
  claiming, counted, entries, first_day, invited, joined, lunch, missed, offer_from, onward,
  planner_with_trips, reporting, riding_from, signed_in, tuesdays, wait_until,
}
import ./main { play }
import ./people
import ./planning { Offer }
import ./rides
import ./terminals
import ./trips

// This fails if a user can see or change what's another's, or use what's only for planners. It
// finds each export by itself, and the list has those that are meant for everyone.
test "each route keeps users apart" with scenarios {
  set_time_limit(5m)
  access_test.run(play, set_up_users, [
    :shared("/_calls/account/join"),
    :shared("/_calls/reset/*"),
    :shared("/_calls/terminals/list"),
    :shared("/_calls/timetable/week"),
    :shared("/_calls/planning/*"),  // Every surveyor chooses from the same unclaimed trips.
  ])
}

// The test above lets a `:shared` route send anything. Each of these plays a scene twice, changing
// only a secret, and fails if any route then sends an outsider something different.
test "only planners can tell what a surveyor's email address is" with scenarios {
  set_time_limit(5m)
  two_worlds.run(play, worlds => {
    (admin, (bo, _)) = (planner_with_trips(), invited("bo"))
    _ = riding_from("cy", "Noida")
    _ = worlds.secretly_either(
      owner: admin,
      outsiders: [bo, anonymous()],
      () => admin.post_call(Server.people.invite("Ann", "ann@example.com", :surveyor)),
      () => admin.post_call(Server.people.invite("Ann", "amy@example.com", :surveyor)),
    )
    pry(bo, admin)
  })
}

test "a surveyor can't tell who holds a trip" with scenarios {
  set_time_limit(5m)
  two_worlds.run(play, worlds => {
    (planner, ann, bo, cy) = (planner_with_trips(), joined("ann"), joined("bo"), joined("cy"))
    call = claiming(offer_from(ann, "Noida"))
    _ = worlds.secretly_either(
      owner: planner,
      outsiders: [cy],
      () => ann.post_call(call),
      () => bo.post_call(call),
    )
    _ = cy.post_call(call)
    pry(cy, planner)
  })
}

test "a surveyor can't tell what another wished for" with scenarios {
  set_time_limit(5m)
  two_worlds.run(play, worlds => {
    (planner, ann, bo) = (planner_with_trips(), joined("ann"), joined("bo"))
    plain = offer_from(ann, "Noida")
    wished = offer_from(ann, "Noida", finish_at: "Kapashera", asked: lunch)
    expect wished.rides == plain.rides
    _ = worlds.secretly_either(
      owner: ann,
      outsiders: [bo],
      () => ann.post_call(claiming(plain)),
      () => ann.post_call(claiming(wished)),
    )
    pry(bo, planner)
  })
}

test "someone who is handed rides can't tell whose they were, what was wished, or why"
    with scenarios {
  set_time_limit(5m)
  two_worlds.run(play, worlds => {
    (planner, ann, bo, (cy, cy_id)) =
      (planner_with_trips(), joined("ann"), joined("bo"), invited("cy"))
    plain = offer_from(ann, "Noida")
    wished = offer_from(bo, "Noida", "06:00", "20:00", finish_at: "Kapashera", asked: lunch)
    expect wished.rides == plain.rides
    _ = worlds.secretly_either(
      owner: planner,
      outsiders: [cy],
      () => claim_and_hand_over(ann, plain, planner, cy_id, "Off sick"),
      () => claim_and_hand_over(bo, wished, planner, cy_id, "Dismissed"),
    )
    pry(cy, planner)
  })
}

fn claim_and_hand_over(
  holder: TestClient,
  offered: Offer,
  planner: TestClient,
  colleague_id: Str,
  why: Explanation,
) -> Reply {
  holder.send(claiming(offered))
  held = first_day(holder)
  planner.post_call(Server.handover.hand_over(held.id, onward(held, 1), colleague_id, why))
}

test "a surveyor can't tell what another has reported" with scenarios {
  set_time_limit(5m)
  two_worlds.run(play, worlds => {
    (planner, ann, bo) = (planner_with_trips(), riding_from("ann", "Anand Vihar"), joined("bo"))
    wait_until("07:05")
    ride = copy first_day(ann).rides[0]
    _ = worlds.secretly_either(
      owner: ann,
      outsiders: [bo],
      () => ann.post_call(reporting(ride, counted(70))),
      () => ann.post_call(reporting(ride, missed)),
    )
    _ = bo.post_call(reporting(ride, missed))
    pry(bo, planner)
  })
}

test "a surveyor can't tell whether another has reported at all" with scenarios {
  set_time_limit(5m)
  two_worlds.run(play, worlds => {
    (planner, ann) = (planner_with_trips(), riding_from("ann", "Anand Vihar"))
    bo = riding_from("bo", "Mehrauli")
    wait_until("07:05")
    ride = copy first_day(ann).rides[0]
    _ = worlds.secretly(owner: ann, outsiders: [bo], () => ann.post_call(reporting(ride, missed)))
    _ = bo.post_call(reporting(ride, missed))
    pry(bo, planner)
  })
}

// Sends the calls for which two_worlds can't make up arguments.
fn pry(outsider: TestClient, planner: TestClient) {
  first = copy entries(planner)[0]
  _ = outsider.post_call(claiming(offer_from(outsider, "Anand Vihar")))
  day_id = planner.send(Server.board.roster(tuesday)).days.first()?.id else "none"
  _ = outsider.post_call(Server.rides.give_back(day_id, Seen.of([first.trip])))
  _ = outsider.post_call(Server.rides.take_back(day_id, Seen.of([first.trip]), "Mine"))
  _ = outsider.post_call(Server.handover.hand_over(day_id, Seen.of([first.trip]), "me", "Mine"))
  _ = outsider.post_call(Server.trips.add(first.listed))
  _ = outsider.post_call(Server.trips.add_all([first.listed]))
  _ = outsider.post_call(Server.trips.update(first.trip.id, Edit.of(first.listed, first.listed)))
}

// List what a lower role may use after `except`, so that a route that's added later is refused too.
const only_for_planners = """
  /_calls/people/* /_calls/trips/* /_calls/board/* /_calls/terminals/* /_calls/rides/take_back
  /_calls/handover/*
  except /_calls/terminals/list /_calls/terminals/changing_minutes
  """

const only_for_admins = """
  /_calls/people/* except /_calls/people/list /_calls/people/invite /_calls/people/withdraw
  /_calls/people/set_disabled
  """

// This is called for each of two users, on one server. If the test can't make an export work, it
// prints a line to add here, and a release waits for that.
fn set_up_users(name: Str) -> Customer {
  (user, signed_out, admin) = (joined(name), joined("old-{name}"), signed_in("admin"))
  expect signed_out.post("/_calls/sign_out", "").status() == 204
  ((clerk, _), (leaver, leaver_id)) =
    (invited("clerk-{name}", :planner), invited("left-{name}", :planner))
  set_up_work(admin, user)
  set_up_work(admin, leaver)
  admin.send(Server.trips.add(tuesdays("2", "Noida {name}", "11:00", "Okhla {name}", "12:00")))
  Customer {
    people: [user],
    staff: [copy admin, copy clerk],  // They may see every user's data.
    staff_only: [only_for_planners],
    refused: [(signed_out, "/_calls/account/me"), (clerk, only_for_admins)],
    leavers: [(leaver, admin.new_call(Server.people.set_disabled(leaver_id, true)))],
  }
}

// Leaves a surveyor with one ride reported and two to come, out of the five that they claimed.
fn set_up_work(planner: TestClient, surveyor: TestClient) {
  soon = Clock.now() + 2m
  depot = TerminalName.of("Depot {delhi.clock(soon)}") else panic("that's short enough")
  laps = List.filled_by(5, lap => Listing {
    route: "RING",
    date: monday,
    origin: depot,
    departs: delhi.time_of_day(soon + 1h * lap),
    destination: depot,
    arrives: delhi.time_of_day(soon + 1h * lap + 30m),
  })

  _ = planner.send(Server.trips.add_all(laps + [tuesdays("1", depot, "09:00", depot, "10:00")]))
  spare = copy entries(planner)[0]
  _ = planner.send(Server.trips.update(spare.trip.id, Edit.of(spare.listed, spare.listed)))

  id = planner.send(Server.terminals.list()).filter(it => it.name == depot)[0].id
  surveyor.send(
    claiming(surveyor.send(Server.planning.offer(id, monday, oclock("14:00"), oclock("23:00"))))
  )
  held = first_day(surveyor)
  surveyor.send(Server.rides.give_back(held.id, onward(held, 4)))
  planner.send(Server.rides.take_back(held.id, onward(first_day(surveyor), 3), "Sorry"))
  wait(2m)
  _ = surveyor.send(reporting(held.rides[0], counted(40)))
}

// What more than one file of scenes needs. A scene starts on Monday 1 March 2027, just after 14:30
// in Delhi.
//
// `Server.FILE.NAME(…)` makes the call that the page would. A client's `send` sends it and returns
// the result, or fails as it would on the page. `post_call` returns the whole reply.
import calls { Edit, ExportCall, Seen }
import test_tabs { BrowserTab, css }
import time { Date }
import server/scenarios {
  Checkpoint, TestClient, anonymous, as_user, becomes_true, checkpoint, last_as_reply, wait,
}
import ../share/delhi { oclock, tuesday, tuesday_at, wednesday }
import ../share/entry { Entry }
import ../share/listing { Listing }
import ../share/report { Count, Passengers, Report }
import ../share/shown_trip { ShownTrip }
import ./account
import ./asked_break { AskedBreak }
import ./board
import ./handover
import ./people
import ./planning { Offer, Plan }
import ./reset
import ./rides { Ride, ShownDay }
import ./roles { Role }
import ./terminals { ChangingMinutes }
import ./trips

// ## People

// Returns a new surveyor, who has accepted an invitation and signed in.
pub fn joined(name: Str) -> TestClient { invited(name).0 }

// Returns someone whom the admin has invited, and their account's id.
pub fn invited(name: Str, role: Role = :surveyor) -> (TestClient, Text) {
  (admin, since) = (signed_in("admin"), checkpoint())
  admin.send(Server.people.invite(name, "{name}@example.com", role))
  anonymous().send(Server.reset.set_password(mailed_code(name, since), "a-password"))
  (signed_in(name), id_of(admin, name))
}

// The settings in `play` add an admin, who is `signed_in("admin")`.
pub fn signed_in(name: Str) -> TestClient {
  signing_in = Server.account.sign_in("{name}@example.com", "a-password")
  as_user(name).with_login(anonymous().post_call(signing_in))
}

pub fn id_of(staff: TestClient, name: Str) -> Text {
  everyone = staff.send(Server.people.list())
  copy (everyone.first_where(it => it.email == "{name}@example.com") else panic("not listed")).id
}

// Returns the code in the newest mail to them, which starts with a link that ends in it.
pub fn mailed_code(name: Str, since: Checkpoint) -> Text {
  to_them: Text = "MAIL {name.lower_ascii()}@example.com"
  expect becomes_true(20s, () => not since.outgoing_calls(to_them).is_empty())
  line = copy last_as_reply(since.outgoing_calls(to_them)).body.lines()[0]
  Text(line.cut('#').1 else panic("the mail has no link"))
}

// ## Time

pub fn wait_until(clock: Str, date: Date = tuesday) {
  wait(delhi.at(date, oclock(clock)) - Clock.now())
}

// ## Timetables

// Where the first trip of each of these timetables leaves from.
pub const home = "Anand Vihar"

pub fn tuesdays(route: Str, origin: Str, departs: Str, destination: Str, arrives: Str) -> Listing {
  Listing {
    route,
    date: tuesday,
    origin,
    departs: oclock(departs),
    destination,
    arrives: oclock(arrives),
  }
}

pub fn wednesdays(origin: Str, departs: Str, destination: Str, arrives: Str) -> Listing {
  Listing { ..tuesdays("034", origin, departs, destination, arrives), date: wednesday }
}

// From Anand Vihar at 07:00, the day is the 07:00, the 08:40 and the 10:30. The 08:35 leaves too
// soon after the first ride.
pub fn planner_with_trips() -> TestClient {
  planner = signed_in("admin")
  _ = planner.send(Server.trips.add_all([
    tuesdays("729", "Mori Gate", "10:30", "Kapashera", "12:00"),
    tuesdays("534", "Anand Vihar", "07:00", "Mehrauli", "08:30"),
    tuesdays("534", "Anand Vihar", "07:30", "Mehrauli", "09:00"),
    tuesdays("534", "Mehrauli", "08:35", "Anand Vihar", "10:05"),
    tuesdays("502", "Mehrauli", "08:40", "Mori Gate", "10:00"),
    tuesdays("34", "Noida", "07:10", "Mehrauli", "08:28"),
  ]))

  planner
}

// From Anand Vihar, the day is both of these.
pub fn planner_with_two_trips() -> TestClient {
  planner = signed_in("admin")
  planner.send(Server.trips.add(tuesdays("534", "Anand Vihar", "07:00", "Mehrauli", "08:30")))
  planner.send(Server.trips.add(tuesdays("502", "Mehrauli", "08:40", "Mori Gate", "10:00")))
  planner
}

// From Anand Vihar, the earliest trips lead to a dead end at Narela. Tests name these by their
// letters.
pub fn planner_with_eight_trips() -> TestClient {
  planner = signed_in("admin")
  _ = planner.send(Server.trips.add_all([
    tuesdays("534", "Anand Vihar", "07:00", "Mehrauli", "08:30"),  // A
    tuesdays("502", "Mehrauli", "08:40", "Mori Gate", "10:00"),    // B
    tuesdays("131", "Mori Gate", "10:10", "Narela", "11:30"),      // C
    tuesdays("502", "Mori Gate", "10:20", "Mehrauli", "11:40"),    // D
    tuesdays("534", "Mehrauli", "11:50", "Anand Vihar", "13:20"),  // E
    tuesdays("534", "Mehrauli", "12:30", "Anand Vihar", "14:00"),  // F
    tuesdays("473", "Anand Vihar", "14:10", "Badarpur", "15:20"),  // G
    tuesdays("473", "Badarpur", "15:30", "Anand Vihar", "16:40"),  // H
  ]))

  planner
}

// Tuesday's night shift goes from Noida at 23:30 to Mehrauli, and on to Mori Gate by 01:45.
pub fn planner_with_night_trips() -> TestClient {
  planner = planner_with_trips()
  _ = planner.send(Server.trips.add_all([
    tuesdays("034", "Noida", "23:30", "Mehrauli", "00:30"),
    wednesdays("Mehrauli", "00:45", "Mori Gate", "01:45"),
    wednesdays("Mori Gate", "02:30", "Noida", "03:30"),
    wednesdays("Kapashera", "04:44", "Narela", "05:30"),
    wednesdays("Kapashera", "04:45", "Narela", "05:30"),
  ]))

  planner
}

pub fn set_changing(planner: TestClient, minutes: ChangingMinutes) {
  saved = planner.send(Server.terminals.changing_minutes())
  _ = planner.send(Server.terminals.set_changing_minutes(Edit.of(saved, minutes)))
}

// ## What the planner sees of Tuesday

pub fn entries(planner: TestClient) -> List<Entry> {
  planner.send(Server.board.trips_on(tuesday)).entries
}

pub fn entry_at(planner: TestClient, departs: Str) -> Entry {
  found = entries(planner).filter(entry => entry.trip.departs == tuesday_at(departs))
  copy found[0]
}

// Who holds each of Tuesday's trips, in the order that they leave, with - for nobody.
pub fn holders(planner: TestClient) -> Text {
  entries(planner).map(entry => entry.surveyor else "-").join(" ")
}

// ## Planning and claiming a day

pub const lunch = entered_break(40, "11:30", "13:00")

pub fn entered_break(minutes: Int, from: Str, until: Str) -> AskedBreak {
  AskedBreak { minutes, from: oclock(from), until: oclock(until) }
}

pub fn offer_from(
  surveyor: TestClient,
  name: Str,
  begin: Str = "07:00",
  finish: Str = "15:00",
  finish_at: Str? = none,
  asked: AskedBreak? = none,
) -> Offer {
  ids = Map.of(surveyor.send(Server.terminals.list()), it => (Text(it.name), it.id))
  surveyor.send(
    Server.planning.offer(
      ids[name],
      tuesday,
      oclock(begin),
      oclock(finish),
      finish_at: finish_at.map(it => copy ids[it]),
      asked_break: asked,
    )
  )
}

// The offer from `home` on Tuesday, between 07:00 and 16:00.
pub fn wishing(surveyor: TestClient, finish_at: Str?, asked: AskedBreak?) -> Offer {
  offer_from(surveyor, home, finish: "16:00", finish_at: finish_at, asked: asked)
}

pub fn departures(rides: [ShownTrip]) -> Text { rides.map(it => delhi.clock(it.departs)).join(" ") }

// Names the trips of `planner_with_eight_trips`.
pub fn letters(trips: [ShownTrip]) -> Text {
  clocks: [Str] = ["07:00", "08:40", "10:10", "10:20", "11:50", "12:30", "14:10", "15:30"]
  positions = trips.map(it => clocks.find(delhi.clock(it.departs)) else panic("it's one of those"))
  positions.map(i => Text("ABCDEFGH"[i..i + 1])).join("")
}

pub fn claiming(offered: Offer) -> ExportCall<()> {
  seen = Plan { rides: offered.rides, shown_break: offered.shown_break }
  Server.planning.claim_day(offered.shift, Seen.of(seen))
}

// Returns a new surveyor, who has claimed Tuesday's day from that terminal.
pub fn riding_from(name: Str, terminal: Str) -> TestClient {
  surveyor = joined(name)
  surveyor.send(claiming(offer_from(surveyor, terminal)))
  surveyor
}

// Ann holds A, B and C of the eight trips, so `holders` gives `all_with_ann`.
pub fn planner_and_ann() -> (TestClient, TestClient) {
  (planner_with_eight_trips(), riding_from("ann", home))
}

pub const all_with_ann = "ann ann ann - - - - -"

pub fn claim_night(surveyor: TestClient) {
  surveyor.send(claiming(offer_from(surveyor, "Noida", begin: "22:00", finish: "02:00")))
}

pub fn claim_wednesday(surveyor: TestClient, terminal: Str, begin: Str) {
  id = offer_from(surveyor, terminal).shift.terminal
  offered = surveyor.send(Server.planning.offer(id, wednesday, oclock(begin), oclock("12:00")))
  surveyor.send(claiming(offered))
}

// ## Days that are held

pub fn first_day(surveyor: TestClient) -> ShownDay {
  copy surveyor.send(Server.rides.mine()).current[0]
}

// The day's rides from `position` on, which are what it loses if it's cut short there.
pub fn onward(held: ShownDay, position: Int) -> Seen<List<ShownTrip>> {
  Seen.of(held.rides[position..].map(ride => ride.trip))
}

pub fn handing(held: ShownDay, position: Int, colleague_id: Str) -> ExportCall<()> {
  Server.handover.hand_over(held.id, onward(held, position), colleague_id, "Off sick")
}

// ## Reports

pub const missed = Report { outcome: :missed(:could_not_board) }

pub fn counted(boarded: Passengers) -> Report { Report { outcome: :counted(Count { boarded }) } }

pub fn reporting(ride: Ride, written: Report?) -> ExportCall<Report?> {
  Server.rides.save_report(ride.trip.id, Edit.of(ride.report, written))
}

pub fn send_report(surveyor: TestClient, position: Int, written: Report) {
  _ = surveyor.send(reporting(first_day(surveyor).rides[position], written))
}

// ## Screens

// The text of each element that matches, on one line.
pub fn lines(tab: BrowserTab, selector: Str) -> List<Text> {
  tab.texts(css(selector)).map(text => text.words().list().join(" "))
}

pub fn sign_in_by_form(tab: BrowserTab, name: Str, password: Str) {
  tab.type("Email", "{name}@example.com")
  tab.type("Password", password)
  tab.click("Sign in")
}

// Fills in and sends the take-back dialog, which is already open.
pub fn confirm_take_back(roster: BrowserTab, why: Str) {
  roster.type("Reason", why)
  roster.click("Take rides back")
}

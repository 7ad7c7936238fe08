// Draws a long mix of requests, and sends each to both the server and the plain model. They have to
// accept the same ones, refuse the rest for the same reason, and then show the same things.
import calls { Edit, ExportCall, Seen }
import random
import time { Date, TimeOfDay }
import server/scenarios { TestClient, kill, start, wait }
import ../share/delhi { monday }
import ../share/entry { Entry }
import ../share/gaps
import ../share/listing { Listing }
import ../share/report { Passengers }
import ../share/shown_trip { ShownTrip }
import ../share/wishes { Break }
import ./asked_break { AskedBreak }
import ./board { Board }
import ./cutting { Explanation }
import ./handover
import ./helpers { claiming, counted, id_of, joined, missed, onward, set_changing, signed_in }
import ./main { play }
import ./model { Bus, Chain, Hours, Model, Pause, Verdict }
import ./planning { Offer }
import ./rides { Ride, ShownDay }
import ./terminals
import ./trips

// With so few people, places and times, requests often get in each other's way.
const crew: [Str] = ["ann", "bo", "cy"]
const places: [Str] = ["Noida", "Narela", "Okhla"]
const excuses: List<Explanation> = ["Ill", "Road closed", "Not needed"]
const tick = 10

table Action   | weight: Int {
  list         | 5
  edit_trip    | 2
  remove_trip  | 2
  set_changing | 1
  look         | 2
  claim_fresh  | 9
  claim_seen   | 2
  give_back    | 3
  take_back    | 2
  hand_over    | 5
  hand_fresh   | 3
  report       | 8
  replan       | 3
  lose_finish  | 3
  early_break  | 3
  pass_time    | 7
}

// An offer that a surveyor still has on their screen.
data Screen { hours: Hours, offered: Offer }

type Run {
  rng: random.Rng,
  model: Model,
  planner: TestClient,
  clients: Map<Text, TestClient>,
  screens: Map<Text, Screen> = Map(),
  listed: Int = 0,
  reached: Set<Text> = Set(),  // such as "report overlaps"
}

test "the server agrees with a plain model on a mix of requests" (seed: u64) with scenarios {
  set_time_limit(3m)
  play(() => { _ = run_mix(seed, steps: 150) })
}

// Without this, a change to the weights could leave the test above with nothing hard to try.
test "two long mixes reach every way for a request to end" with scenarios {
  set_time_limit(5m)
  var reached = Set<Text>()
  for seed in 1..=2 {
    play(() => {
      for ending in run_mix(u64(seed), steps: 600) { reached.add(ending) }
    })
  }

  for (kind, verdicts) in [
    ("claim", "accepted stale no_rides overlaps unfinished elsewhere break_on_bus"),
    ("give back", "accepted not_theirs too_late"),
    ("take back", "accepted too_late"),
    ("hand over", "accepted too_late same_holder too_tight overlaps unfinished elsewhere"),
    ("report", "accepted not_theirs too_early"),
    ("correct", "accepted not_theirs overlaps elsewhere"),
    ("edit", "accepted held"),
    ("remove", "accepted held"),
    ("wishes", "thwarted extended break_drawn ends_away"),
    ("reasons", "several"),
  ] {
    for verdict in verdicts.words() { expect reached.has("{kind} {verdict}") }
  }
}

fn run_mix(seed: u64, steps: Int) -> Set<Text> {
  var run = Run {
    rng: random.new(seed),
    model: Model { now: 15 * 60 },
    planner: signed_in("admin"),
    clients: Map.of(crew, name => (Text(name), joined(name))),
  }

  run.pass(tick * run.rng.below(50))
  run.list(12)
  actions = Action.all.flat_map(action => List.filled(action.weight, action))
  for step in 0..steps {
    if step == steps / 2 {
      kill()
      start([])
    }

    run.act(run.pick(actions))
    run.compare()
  }

  // The survey winds down, with a late report now and then, until no count can still be due.
  while run.model.buses.any(bus => run.model.now <= bus.arrives + 1440) {
    run.pass(tick * run.pick([1, 6, 12, 24]))
    run.act(:report)
    run.compare()
  }

  run.reached
}

fn Run.pick<T: Copy>(edit self, choices: [T]) -> T { copy choices[@rng.below(choices.size)] }

// Mostly the surveyor whose ride it is, but now and then anyone.
fn Run.usually(edit self, owner: Str) -> Text {
  if @rng.below(3) > 0 { owner } else { @pick(crew) }
}

// Picks a position near the end of a list, where things are still happening.
fn Run.recent(edit self, size: Int, among: Int) -> Int? {
  if size == 0 { none } else { size - 1 - @rng.below(min(size, among)) }
}

fn Run.act(edit self, action: Action) {
  name = @pick(crew)
  match action {
    :list => @list(5)
    :edit_trip => @edit_trip()
    :remove_trip => @remove_trip()
    :set_changing => {
      minutes = @pick<terminals.ChangingMinutes>([0, 10, 30])
      set_changing(@planner, minutes)
      @model.changing = minutes
    }
    :look => @look(name)
    :claim_fresh => {
      @look(name)
      @claim_seen(name)
    }
    :claim_seen => @claim_seen(name)
    :give_back => @cut(is_planner: false)
    :take_back => @cut(is_planner: true)
    :hand_over => @hand_over()
    :hand_fresh => @hand_fresh(name)
    :report => if @recent_ride(5) is some(bus) {
      @report(@usually(@model.holder(bus) else name), bus, is_missed: @rng.below(2) == 0)
    }
    :replan => @replan()
    :lose_finish => @lose_finish(name)
    :early_break => @early_break()
    :pass_time => @pass(tick * @pick([1, 2, 3, 6, 12]))
  }
}

// ## Requests

fn Run.pass(edit self, minutes: Int) {
  @model.now += minutes
  wait(moment(@model.now) - Clock.now(), jumps: 1)
}

fn Run.draw_bus(edit self, route: Str) -> Bus {
  departs = @model.now + tick * @rng.below(18)
  (origin, destination) = (@pick(places), @pick(places))
  Bus { route, origin, departs, destination, arrives: departs + tick * (1 + @rng.below(4)) }
}

fn Run.list(edit self, count: Int) {
  var buses = List<Bus>()
  for _ in 0..count {
    @listed += 1
    buses.push(@draw_bus("{@listed}"))
  }

  _ = @planner.send(Server.trips.add_all(buses.map(listing_of)))
  for bus in buses { @model.list(bus) }
}

// The position of a recent trip. Few of those are held, so now and then it's one that is.
fn Run.recent_trip(edit self) -> Int? {
  if @rng.below(4) == 0 {
    return @model.buses.find_last_where(bus => @model.holder(bus) is not none)
  }

  @recent(@model.buses.size, 30)
}

fn Run.edit_trip(edit self) {
  position = @recent_trip() else return
  (shown, bus) = (@entry(@model.buses[position]), @draw_bus(copy @model.buses[position].route))
  call = Server.trips.update(shown.trip.id, Edit.of(shown.listed, listing_of(bus)))
  @check("edit", verdict_on(@planner, call), @model.replace(position, bus))
}

fn Run.remove_trip(edit self) {
  position = @recent_trip() else return
  call = Server.trips.remove(Seen.of([@entry(@model.buses[position]).trip]))
  @check("remove", verdict_on(@planner, call), @model.remove(position))
}

fn Run.look(edit self, name: Str, has_finish: Bool = false) {
  var terminal = @pick(places), begin = @model.now + tick * @pick([-2, 0, 0, 1, 3, 12])

  // Half of the time, they try to go on from their last ride.
  own = @model.chains.filter(it => it.surveyor == name).flat_map(it => it.rides)
  if own.last_where(bus => not @model.is_missed(bus)) is some(last) and @rng.below(2) == 0 {
    (terminal, begin) = (last.destination, max(@model.now, last.arrives + tick * @rng.below(4)))
  }

  var hours = Hours { terminal, begin, finish: begin + tick * @pick([6, 9, 12, 18]) }
  if has_finish or @rng.below(4) == 0 { hours.finish_at = @pick(places) }
  if @rng.below(4) == 0 {
    (minutes, from) = (@pick([15, 20, 30]), begin + tick * @rng.below(4))
    hours.pause = Pause { minutes, from, until: min(hours.finish, from + tick * @pick([3, 6, 12])) }
  }

  @look_at(name, hours)
}

fn Run.look_at(edit self, name: Str, hours: Hours) {
  ids = Map.of(@clients[name].send(Server.terminals.list()), it => (Text(it.name), it.id))
  id = ids.get(hours.terminal) else return
  offered = @clients[name].send(
    Server.planning.offer(
      id,
      date(hours.begin),
      clock(hours.begin),
      clock(hours.finish),
      finish_at: hours.finish_at.map(place => Text(ids.get(place) else "not listed")),
      asked_break: hours.pause.map(it => AskedBreak {
        minutes: it.minutes,
        from: clock(it.from),
        until: clock(it.until),
      }),
    )
  )

  rides = @model.offer(hours)
  expect offered.rides.map(bus_of) == rides
  expect minutes_of(offered.shown_break) == model.drawn_break(hours, rides, @model.changing)
  room = @model.room_for(name, hours, rides)
  expect (offered.refusal is none) == (room is :accepted | :no_rides)
  wanted = Chain { surveyor: name, hours, changing: @model.changing, rides }
  if room is :break_on_bus and @model.free_for_break(wanted) is some(free) {
    expect offered.refusal is some(reason)
      and reason.contains("Set “Ready from” to {delhi.clock(moment(free))}")
  }

  plain = Hours { ..hours, finish_at: none, pause: none }
  is_thwarted = hours != plain and rides.is_empty()
  expect offered.without_wishes
    == if is_thwarted { some(Int(@model.offer(plain).size)) } else { none }
  if is_thwarted { @reached.add("wishes thwarted") }
  if hours != plain {
    expect offered.too_late.map(bus_of) == @model.added_by_staying(hours)
    if not offered.too_late.is_empty() { @reached.add("wishes extended") }
  }

  for place in places {
    from_there = offered.starts.filter(it => it.name == place).flat_map(it => it.rides)
    expect from_there.map(bus_of) == @model.offer(Hours { ..hours, terminal: place })
  }

  @screens[name] = Screen { hours, offered }
}

fn Run.claim_seen(edit self, name: Str) {
  screen = copy @screens.get(name) else return
  (rides, shown_break) = (screen.offered.rides.map(bus_of), minutes_of(screen.offered.shown_break))
  verdict = @model.claim_day(name, screen.hours, rides, shown_break)
  @check("claim", verdict_on(@clients[name], claiming(screen.offered)), verdict)
}

fn Run.cut(edit self, is_planner: Bool) {
  position = @recent(@model.chains.size, 3) else return
  count = @recent(@model.chains[position].rides.size, 3) else return
  @cut_to(position, count, is_planner: is_planner)
}

fn Run.cut_to(edit self, position: Int, count: Int, is_planner: Bool) {
  chain = copy @model.chains[position]
  held = @day(chain)
  seen = onward(held, count)
  asking = if is_planner { none } else { some(@usually(chain.surveyor)) }
  why = @pick(excuses)
  verdict = @model.cut(asking, position, count, why)
  match asking {
    some(name) => @check(
      "give back",
      verdict_on(@clients[name], Server.rides.give_back(held.id, seen)),
      verdict,
    )
    none =>
      @check("take back", verdict_on(@planner, Server.rides.take_back(held.id, seen, why)), verdict)
  }
}

fn Run.hand_over(edit self) {
  position = @recent(@model.chains.size, 3) else return
  count = @recent(@model.chains[position].rides.size, 3) else return
  @hand_from(position, count)
}

fn Run.hand_from(edit self, position: Int, count: Int) {
  (colleague, why, held) = (@pick(crew), @pick(excuses), @day(@model.chains[position]))
  call = Server.handover.hand_over(held.id, onward(held, count), id_of(@planner, colleague), why)
  verdict = @model.hand_over(position, count, colleague, why)
  @check("hand over", verdict_on(@planner, call), verdict)
}

// A surveyor claims a day, and the planner hands it all over, perhaps with a new changing time.
fn Run.hand_fresh(edit self, name: Str) {
  count = @model.chains.size
  @list(5)
  for _ in 0..3 {
    @look(name)
    @claim_seen(name)
    if @model.chains.size > count {
      @act(:set_changing)
      return @hand_from(count, 0)
    }
  }
}

// A surveyor claims a day with a finishing terminal, and the planner takes back its last ride.
fn Run.lose_finish(edit self, name: Str) {
  count = @model.chains.size
  @list(5)
  for _ in 0..9 {
    @look(name, has_finish: true)
    if @screens.get(name)?.offered.rides.size == 1 { continue }  // That would leave no day.
    @claim_seen(name)
    if @model.chains.size > count {
      return @cut_to(count, @model.chains[count].rides.size - 1, is_planner: true)
    }
  }
}

// A surveyor plans their next day with a break that begins around the end of their last.
fn Run.early_break(edit self) {
  last_rides = @model.chains.filter_map(chain => chain.rides.last())
  bus = copy last_rides.last_where(it => it.departs <= @model.now) else return
  name = @model.holder(bus) else panic("it's in a chain")
  @list(5)
  begin = bus.arrives + tick * @pick([-3, -2, -1, 0])
  pause = Pause { minutes: @pick([20, 30, 40]), from: begin, until: begin + 60 }
  @look_at(name, Hours { terminal: bus.destination, begin, finish: begin + 180, pause })
  @claim_seen(name)
}

// One of the last few rides that have left, or are about to.
fn Run.recent_ride(edit self, among: Int) -> Bus? {
  held = @model.chains.flat_map(chain => chain.rides).sorted_by(bus => bus.departs)
  begun = held.filter(bus => bus.departs <= @model.now + tick)
  begun[try @recent(begun.size, among)]
}

// A surveyor misses a ride, claims another day, and then says that they made the ride after all.
fn Run.replan(edit self) {
  bus = @recent_ride(2) else return
  name = @model.holder(bus) else panic("it's in a chain")
  @report(name, bus, is_missed: true)
  @list(5)
  for _ in 0..3 {
    @look(name)
    @claim_seen(name)
  }

  @report(name, bus, is_missed: false)
}

fn Run.report(edit self, name: Str, bus: Bus, is_missed: Bool) {
  boarded = if is_missed { none } else { Passengers.of(@rng.below(99)) }
  shown = @entry(bus)
  written = if boarded is some(count) { counted(count) } else { missed }
  call = Server.rides.save_report(shown.trip.id, Edit.of(shown.report, some(written)))
  kind = if shown.report is none { "report" } else { "correct" }
  @check(kind, verdict_on(@clients[name], call), @model.report(name, bus, boarded.map(n => Int(n))))
}

fn Run.check(edit self, kind: Str, actual: Verdict, expected: Verdict) {
  expect (kind, actual) == (kind, expected)
  @reached.add("{kind} {actual.name}")
}

// A refusal that isn't one of these, such as a broken rule's 500, fails the test.
fn verdict_on<T: Owned>(client: TestClient, call: ExportCall<T>) -> Verdict {
  reply = client.post_call(call)
  if reply.status() == 200 { return :accepted }
  expect reply.status() is 400 | 404 | 409
  reasons: [(Str, Verdict)] = [
    ("othing was claimed", :stale),
    ("no rides to claim", :no_rides),
    ("already riding", :overlaps),
    ("another ride at that time", :overlaps),
    ("once its last bus has left", :unfinished),
    ("so start from there", :elsewhere),
    ("wouldn't connect", :elsewhere),
    ("don't start there", :elsewhere),
    ("already hold these rides", :same_holder),
    ("that a new day now needs", :too_tight),
    ("break would fall while", :break_on_bus),
    ("isn't one of yours", :not_theirs),
    ("hasn't left yet", :too_early),
    ("has already left", :too_late),
    ("has already passed", :too_late),
    ("A surveyor holds", :held),
  ]

  (reasons.first_where(reason => reply.contains(reason.0)) else panic("an unknown refusal")).1
}

// ## What the server shows

fn Run.board(self, minute: Int) -> List<Entry> {
  @planner.send(Server.board.trips_on(date(minute))).entries
}

fn Run.entry(self, bus: Bus) -> Entry {
  copy @board(bus.departs).filter(it => it.trip.route == bus.route)[0]
}

// Earliest first, and without those that have lost all of their rides.
fn Run.days(self, name: Str) -> List<ShownDay> {
  own = @clients[name].send(Server.rides.mine())
  (own.past + own.current)
    .filter(it => not it.rides.is_empty())
    .sorted_by(it => it.rides[0].trip.departs)
}

// The rest of the surveyor's days.
fn Run.empty_days(self, name: Str) -> List<ShownDay> {
  own = @clients[name].send(Server.rides.mine())
  (own.past + own.current).filter(it => it.rides.is_empty())
}

fn Run.day(self, chain: Chain) -> ShownDay {
  copy @days(chain.surveyor).filter(it => bus_of(it.rides[0].trip) == chain.rides[0])[0]
}

fn Run.compare(edit self) {
  expect @model.soundness() is :accepted

  for day in 0..=(@model.now + 240) / 1440 {
    expected = @model.buses.filter(bus => bus.departs / 1440 == day).sorted_by(bus => bus.departs)
    Board { entries: shown, relist_on, .. } = @planner.send(Server.board.trips_on(date(day * 1440)))
    check_is_accounted_for(shown, moment(@model.now))
    expect shown.map(it => (bus_of(it.trip), it.surveyor, it.status.name))
      == expected.map(bus => (bus, @model.holder(bus), status_of(@model, bus)))

    lost = shown.filter(it => it.status.is_lost).map(it => bus_of(it.trip))
    if not lost.is_empty() {
      expect relist_on == date(@model.relisting_day(day, lost) * 1440)
    }

    roster = @planner.send(Server.board.roster(date(day * 1440))).days
      .filter(it => not it.rides.is_empty())
    expect roster.map(it => (it.surveyor, it.date, it.rides.map(ride => bus_of(ride.trip))))
      == @model.roster(day).map(it => (it.surveyor, date(it.rides[0].departs), it.rides))
  }

  to_come = @model.chains.flat_map(it => it.rides).filter(bus => bus.departs > @model.now)
  for terminal in @planner.send(Server.terminals.list()) {
    expect @planner.send(Server.terminals.rides_to_come(terminal.id))
      == to_come.count(bus => [bus.origin, bus.destination].has(terminal.name))
  }

  var claimed = List<Text>()
  for name in crew {
    held = @days(name)
    expected = @model.chains.filter(it => it.surveyor == name).sorted_by(it => it.rides[0].departs)
    expect held.map(day => day.rides.map(ride => bus_of(ride.trip))) == expected.map(it => it.rides)
    for i, chain in expected {
      drawn = model.drawn_break(chain.hours, chain.rides, chain.changing)
      ends_away = chain.hours.finish_at is some(place) and place != chain.rides.last()?.destination
      expect (minutes_of(held[i].shown_break), held[i].finish_at) == (drawn, chain.hours.finish_at)
      expect held[i].rides.last()?.ends_away == ends_away and held[i].is_handed == chain.is_handed
      expect held[i].reasons == chain.reasons
      if drawn is not none { @reached.add("wishes break_drawn") }
      if ends_away { @reached.add("wishes ends_away") }
      for position, ride in held[i].rides {
        if ride.status is not :claimed { continue }
        expect (ride.change.is_tight, ride.change.follows_miss) == @model.warnings(chain, position)
      }
    }

    emptied = @model.emptied.filter(it => it.surveyor == name)
    expect @empty_days(name).map(it => (it.date, it.reasons)).sorted()
      == emptied.map(it => (date(it.departed), it.reasons)).sorted()

    if emptied.any(it => it.reasons.size > 1) { @reached.add("reasons several") }

    rides = held.flat_map(day => day.rides)
    for ride in rides {
      expect ride.status.name == status_of(@model, bus_of(ride.trip))
      expect ride.report.map(it => it.count().map(count => Int(count.boarded)))
        == @model.boarded.get(ride.trip.route)
    }

    check_can_be_ridden(rides.sorted_by(ride => ride.trip.departs))
    claimed += rides.map(ride => ride.trip.id)
  }

  expect Set.of(claimed).size == claimed.size  // No trip is held twice.
}

// The harm, judged without the model: a surveyor is never due on two buses at once, and only has to
// get to another terminal by themselves after a miss or a rest.
fn check_can_be_ridden(rides: [Ride]) {
  made = rides.filter(ride => ride.status is not :missed).map(ride => ride.trip)
  for i in 1..made.size {
    (previous, next) = (made[i - 1], made[i])
    expect previous.arrives <= next.departs
    expect previous.destination == next.origin
      or previous.arrives + 3h <= next.departs
      or rides.any(
        ride => ride.status is :missed and previous.departs < ride.trip.departs < next.departs
      )
  }
}

// A day after it arrives, a trip either has a count or is listed among its route's gaps.
fn check_is_accounted_for(board: [Entry], now: Moment) {
  routes = gaps.by_route(board)
  for shown in board.filter(it => it.trip.arrives + 24h <= now) {
    is_gap = routes.any(route => route.name == shown.trip.route and route.gaps().has(shown))
    expect is_gap != (shown.boarded() is not none)
  }
}

fn status_of(world: Model, bus: Bus) -> Str {
  if world.boarded.has(bus.route) {
    return if world.is_missed(bus) { "missed" } else { "counted" }
  }

  match (world.holder(bus) is not none, bus.departs <= world.now) {
    (true, true) => if world.now - bus.arrives < 24 * 60 { "awaited" } else { "overdue" }
    (true, false) => "claimed"
    (false, true) => "unridden"
    (false, false) => "unclaimed"
  }
}

// ## Between the model's values and the server's

// Monday began in Delhi at 18:30 on Sunday in UTC.
fn moment(minute: Int) -> Moment { monday.start_of_day() + 1m * (minute - 330) }

fn minute_of(time: Moment) -> Int { (time - moment(0)).ms() / 60_000 }

fn minutes_of(shown: Break?) -> (Int, Int)? {
  shown.map(it => (minute_of(it.starts), minute_of(it.ends)))
}

fn date(minute: Int) -> Date {
  monday.plus_days(minute / 1440) else panic("it's only days away")
}

fn clock(minute: Int) -> TimeOfDay {
  delhi.oclock("{(minute / 60 % 24).zero_pad(2)}:{(minute % 60).zero_pad(2)}")
}

fn bus_of(trip: ShownTrip) -> Bus {
  Bus {
    route: trip.route,
    origin: trip.origin,
    departs: minute_of(trip.departs),
    destination: trip.destination,
    arrives: minute_of(trip.arrives),
  }
}

fn listing_of(bus: Bus) -> Listing {
  Listing {
    route: bus.route,
    date: date(bus.departs),
    origin: bus.origin,
    departs: clock(bus.departs),
    destination: bus.destination,
    arrives: clock(bus.arrives),
  }
}

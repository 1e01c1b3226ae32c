import ./grid { Margin, Point }
import ./shapes { shape }

// With so few of each, random steps often use the same one.
type Pick = Int where 0 <= it <= 1
type Near = Int where -4 <= it <= 14
type Tick = Int where -1 <= it <= 3

type Step =
  | report(van: Pick, tick: Tick, x: Near, y: Near)
  | forget(van: Pick)
  | add(client: Pick, area: Pick)
  | redraw(client: Pick, area: Pick, place: Pick, margin: Pick)
  | remove(client: Pick, area: Pick)

// A square of side 6, in one of two places that overlap.
fn square(place: Pick, margin: Margin = 0) -> Area {
  (low, high) = (4 * place, 4 * place + 6)
  Area { polygon: shape("{low},{low} {high},{low} {high},{high} {low},{high}"), margin }
}

fn distance(point: Point, place: Pick) -> Int {
  max(max((point.x - 4 * place - 3).abs(), (point.y - 4 * place - 3).abs()) - 3, 0)
}

// Which square an area is now, and its margin.
type Drawn { place: Pick, margin: Margin }

// What the clients know from their replies and notices alone.
type View {
  vans: Map<Pick, Position> = Map(),
  areas: Map<(Pick, Pick), Drawn> = Map(),
  inside: Set<(Pick, Text, Text)> = Set(),
}

fn View.hear(edit self, client: Pick, line: Str) {
  [verb, area, van, ..] = line.words().list() else panic("not a notice")
  visit = (client, "{area}", "{van}")
  expect @inside.has(visit) == (verb == "LEAVE")
  if verb == "ENTER" { @inside.add(visit) } else { @inside.swap_remove(visit) }
}

fn State.take_notices(edit self, client: Pick) -> Text {
  if @has_output(client) { @take_output(client).text } else { "" }
}

fn View.read_notices(edit self, edit state: State) {
  for client in 0..=1 {
    for line in state.take_notices(client).lines() { @hear(client, line) }
  }
}

fn State.redraw(edit self, client: ClientId, name: Name, area: Area) {
  @redraw_area(client, name, area, has_memory: true)
}

fn View.take_step(edit self, edit state: State, step: Step) {
  var tx = Tx.for_test()
  match step {
    :report(van, tick, x, y) => {
      position = Position { time: (@vans.get(van)?.time else 10) + tick, point: Point { x, y } }
      if @vans.has(van) and tick <= 0 {
        expect state.move_vehicle(edit tx, "v{van}", position) fails :stale
      } else {
        state.move_vehicle(edit tx, "v{van}", position)
        @vans[van] = position
      }
    }
    :forget(van) => if @vans.swap_remove(van) is not none {
      state.forget_vehicle(edit tx, "v{van}")
    } else {
      expect state.forget_vehicle(edit tx, "v{van}") fails :unknown
    }
    // The second client's areas start with a margin.
    :add(client, area) => if not @areas.has((client, area)) {
      @areas[(client, area)] = Drawn { place: area, margin: 2 * client }
      state.add_area(client, "a{area}", square(area, margin: 2 * client))
    } else {
      expect state.add_area(client, "a{area}", square(area, margin: 2 * client)) fails :exists
    }
    :redraw(client, area, place, margin) => if @areas.has((client, area)) {
      @areas[(client, area)] = Drawn { place, margin: 2 * margin }
      state.redraw(client, "a{area}", square(place, margin: 2 * margin))
    } else {
      expect state.redraw(client, "a{area}", square(place, margin: 2 * margin)) fails :unknown
    }
    :remove(client, area) => if @areas.swap_remove((client, area)) is not none {
      state.remove_area(client, "a{area}")
    } else {
      expect state.remove_area(client, "a{area}") fails :unknown
    }
  }
}

fn View.check(self, client: Pick, area: Pick, van: Pick) {
  is_inside = @inside.has((client, "a{area}", "v{van}"))
  if @areas.get((client, area)) is some(drawn) and @vans.get(van) is some(latest) {
    if distance(latest.point, drawn.place) == 0 { expect is_inside }
    if distance(latest.point, drawn.place) > drawn.margin { expect not is_inside }
  } else {
    expect not is_inside
  }
}

test "notices alternate, and leave each subscriber knowing where the vans are" (steps: List<Step>) {
  var state = State {}, view = View {}
  for step in steps {
    view.take_step(edit state, step)
    view.read_notices(edit state)
    for client in 0..=1 {
      for area in 0..=1 {
        for van in 0..=1 { view.check(client, area, van) }
      }
    }
  }
}

fn heard_by_first_client(steps: [Step]) -> Text {
  var state = State {}, view = View {}
  for step in steps { view.take_step(edit state, step) }
  state.take_notices(0)
}

test "another subscriber's areas make no difference to what one hears" (steps: List<Step>) {
  alone = steps.filter(step => step is not (:add(1, _) | :redraw(1, _, _, _) | :remove(1, _)))
  expect heard_by_first_client(steps) == heard_by_first_client(alone)
}

test "a REDRAW tells of just the vans that it takes in, and those that are beyond its margin" {
  (was, now) =
    (Drawn { place: each(0..=1), margin: 2 }, Drawn { place: each(0..=1), margin: each(0, 2) })
  var state = State {}
  state.add_area(0, "a", square(was.place, was.margin))

  // Each place has a van that appeared there, and one that came from inside.
  var expected = List<(Text, Text)>()
  for x in -4..=14 {
    state.report("parked{x}", 2, x)
    state.report("moved{x}", 1, 5)
    state.report("moved{x}", 2, x)
    for (van, reach) in [("parked{x}", 0), ("moved{x}", was.margin)] {
      was_inside = distance(Point { x, y: 5 }, was.place) <= reach
      gap = distance(Point { x, y: 5 }, now.place)
      if was_inside and gap > now.margin { expected.push((van, "LEAVE a {van} 2 {x},5 redrawn\n")) }
      if not was_inside and gap == 0 { expected.push((van, "ENTER a {van} 2 {x},5 redrawn\n")) }
    }
  }

  _ = state.take_output(0)
  area = square(now.place, now.margin)
  effect = state.effect_of_redraw(0, "a", area)
  state.redraw(0, "a", area)
  heard = state.take_output(0).text
  expect heard == expected.sorted().map(((_, line)) => line).join("")
  expect effect == RedrawEffect {
    corners_added: 0,
    arrivals: heard.count("ENTER"),
    departures: heard.count("LEAVE"),
    visits: state.subscribers.at(0).visits,
  }
}

// ## Limits

fn State.report(edit self, vehicle: Name, time: Tick, x: Near) {
  var tx = Tx.for_test()
  @move_vehicle(edit tx, vehicle, Position { time, point: Point { x, y: 5 } })
}

test "a full broker takes no new vehicle until one is forgotten" {
  var state = State { limits: Limits { vehicles: 1 } }, tx = Tx.for_test()
  state.report("van", 1, 0)
  expect state.report("bus", 1, 0) fails :full
  state.report("van", 2, 0)
  state.forget_vehicle(edit tx, "van")
  state.report("bus", 1, 0)
}

test "corners are limited for each subscriber and in all, and come free again" {
  var state = State { limits: Limits { corners: 12, quota: Quota { corners: 8 } } }
  for name in ["a", "b"] { state.add_area(0, name, square(0)) }
  expect state.add_area(0, "c", square(0)) fails :full
  state.add_area(1, "a", square(0))
  expect state.add_area(1, "b", square(0)) fails :full

  state.remove_area(0, "a")
  state.add_area(0, "c", square(0))
  state.disconnect(0, Clock.monotonic())
  state.add_area(1, "b", square(0))
}

test "a REDRAW's corners count in place of the old ones, under both limits" {
  var state = State { limits: each(Limits { corners: 12 }, Limits { quota: Quota { corners: 8 } }) }
  for (client, name) in [(0, "a"), (0, "b"), (1, "a")] { state.add_area(client, name, square(0)) }

  triangle = Area { polygon: shape("0,0 9,0 0,9"), margin: 0 }
  pentagon = Area { polygon: shape("0,0 9,0 9,9 5,12 0,9"), margin: 0 }

  state.redraw(0, "a", square(1))
  expect state.redraw(0, "a", pentagon) fails :full
  expect state.redraw(0, "c", pentagon) fails :unknown
  state.redraw(0, "b", triangle)
  state.redraw(0, "a", pentagon)
  expect state.redraw(0, "b", square(0)) fails :full

  state.remove_area(0, "a")
  state.add_area(0, "c", pentagon)
  expect state.subscribers.at(0).corners == 8
}

test "a REDRAW is refused as unknown before it is for memory, and the area stays as it was" {
  var state = State {}
  state.add_area(0, "a", square(0))
  expect state.redraw_area(1, "a", square(1), has_memory: false) fails :unknown
  expect state.redraw_area(0, "b", square(1), has_memory: false) fails :unknown
  expect state.redraw_area(0, "a", square(1), has_memory: false) fails :full
  expect not state.is_subscriber(1)
  state.report("van", 1, 1)
  expect state.take_output(0) == Output { text: "ENTER a van 1 1,5 appeared\n" }
}

test "a REDRAW cuts a subscriber off if it ends up with too many vehicles inside" {
  var state = State { limits: Limits { quota: Quota { visits: 1 } } }
  state.report("bus", 1, 9)
  state.report("van", 1, 1)
  state.add_area(0, "a", square(0))
  state.redraw(0, "a", square(1))
  expect not state.take_output(0).is_last
  state.redraw(0, "a", Area { polygon: shape("0,0 9,0 9,9 0,9"), margin: 0 })
  expect state.take_output(0)
    == Output { text: "ENTER a van 1 1,5 redrawn\nBYE full\n", is_last: true }
}

test "a subscriber that's behind is cut off by a REDRAW only if it has notices" {
  var state = State { limits: Limits { quota: Quota { backlog: 1 } } }
  state.add_area(0, "a", square(0))
  state.report("van", 1, 1)
  state.redraw(0, "a", square(0, margin: 2))
  expect not state.subscribers.at(0).is_cut_off()
  state.redraw(0, "a", square(1))
  expect state.redraw(0, "a", square(0)) fails :unknown
  expect state.take_output(0)
    == Output { text: "ENTER a van 1 1,5 appeared\nBYE slow\n", is_last: true }
}

test "a client whose first area is refused doesn't become a subscriber" {
  var state = State { limits: Limits { quota: Quota { corners: 3 } } }
  expect state.add_area(0, "a", square(0)) fails :full
  expect not state.is_subscriber(0)
}

test "a subscriber with too many vehicles inside is cut off" {
  var state = State { limits: Limits { quota: Quota { visits: 1 } } }
  state.add_area(0, "a", square(0))
  state.report("van", 1, 6)
  state.report("van", 2, 7)
  state.report("bus", 1, 6)
  expect not state.take_output(0).is_last
  state.report("cab", 1, 6)
  state.report("cab", 2, 7)
  expect state.take_output(0)
    == Output { text: "ENTER a cab 1 6,5 appeared\nBYE full\n", is_last: true }
}

test "a visit no longer counts toward the quota once it has ended, in any way" {
  var state = State { limits: Limits { quota: Quota { visits: 1 } } }, tx = Tx.for_test()
  state.add_area(0, "a", square(0))
  state.report("van", 1, 6)
  state.forget_vehicle(edit tx, "van")
  state.report("bus", 1, 6)
  state.remove_area(0, "a")
  state.add_area(0, "b", square(0))
  state.report("cab", 1, -4)
  state.report("cab", 2, 14)
  expect not state.take_output(0).is_last
}

test "a subscriber that's cut off gives up its corners, and the others still hear" {
  var state = State { limits: Limits { corners: 16, quota: Quota { visits: 1 } } }
  for name in ["a", "b"] { state.add_area(0, name, square(0)) }
  state.add_area(1, "a", square(0))
  state.report("van", 1, 1)
  state.add_area(0, "c", square(0))
  expect state.take_output(0).is_last
  for name in ["b", "c", "d"] { state.add_area(1, name, square(1)) }
  expect state.take_output(1) == Output { text: "ENTER a van 1 1,5 appeared\n" }
}

test "a subscriber that's behind is cut off with no gap, and can't start again" {
  var state = State { limits: Limits { quota: Quota { backlog: 1 } } }
  state.add_area(0, "a", square(0))
  state.report("van", 1, 6)
  state.remove_area(0, "a")
  state.add_area(0, "b", square(0))
  state.report("van", 2, 7)
  expect state.take_output(0)
    == Output { text: "ENTER a van 1 6,5 appeared\nBYE slow\n", is_last: true }
}

test "a subscriber that's behind isn't cut off by an AREA or a REMOVE with no notices" {
  var state = State { limits: Limits { quota: Quota { backlog: 1 } } }
  state.add_area(0, "a", square(0))
  state.report("van", 1, 1)
  state.add_area(0, "b", square(1))
  state.remove_area(0, "b")
  expect state.take_output(0) == Output { text: "ENTER a van 1 1,5 appeared\n" }
}

test "notices come out in small pieces, and those that are due don't count as being behind" {
  var state = State { limits: Limits { quota: Quota { backlog: 1 } } }
  for i in 1000..4000 { state.report("v{i}", 1, 6) }
  state.add_area(0, "a", square(0))
  var pieces: List<Output> = [state.take_output(0)]
  state.report("van", 1, 6)
  while pieces[pieces.size - 1].has_more { pieces.push(state.take_output(0)) }

  expect pieces.all(piece => piece.text.size <= 32 << 10)
  expect pieces.map(piece => piece.text).join("")
    == List.filled_by(3000, i => "ENTER a v{1000 + i} 1 6,5 added\n").join("")
  expect state.take_output(0) == Output { text: "ENTER a van 1 6,5 appeared\n" }
}

// ## Room

fn State.shrink_sparse(edit self) -> List<Sparse> {
  found = @sparse_tables()
  for table in found { @shrink(table) }
  expect @sparse_tables().is_empty()
  found
}

test "an area is shrunk once most of its vans have left, and one that they passed through isn't" {
  var state = State {}
  for area in 0..=1 { state.add_area(0, "a{area}", square(area)) }
  for i in 0..200 { state.report("v{i}", 1, 1) }
  for i in 0..100 { state.report("v{i}", 2, 14) }
  expect state.shrink_sparse().is_empty()
  for i in 100..199 { state.report("v{i}", 2, 14) }
  expect state.shrink_sparse() == [:of_subscriber(0, :visits("a0"))]
}

test "the tables of areas, vehicles and subscribers are shrunk once most of those have gone" {
  var state = State {}, tx = Tx.for_test()
  for i in 0..200 {
    state.report("v{i}", 1, 14)
    state.add_area(0, "a{i}", square(0))
    state.add_area(1 + i, "a", square(0))
  }

  for i in 1..200 {
    state.forget_vehicle(edit tx, "v{i}")
    state.remove_area(0, "a{i}")
    state.disconnect(1 + i, Clock.monotonic())
  }

  expect state.sparse_tables_of(0) == [:of_subscriber(0, :areas)]
  expect state.shrink_sparse() == [:vehicles, :subscribers, :of_subscriber(0, :areas)]
}

fn View.tables(self, state: State) -> List<Sparse> {
  var all: List<Sparse> =
    @areas.map(((client, area), _) => :of_subscriber(client, :visits("a{area}")))
  for client in state.subscribers.rows.keys() {
    all.append([:of_subscriber(client, :areas), :of_subscriber(client, :notices)])
  }

  all + [:vehicles, :subscribers]
}

test "shrinking a table makes no difference to what one hears" (steps: List<Step>) {
  var state = State {}, view = View {}
  for step in steps {
    view.take_step(edit state, step)
    for table in view.tables(state) { state.shrink(table) }
  }

  expect heard_by_first_client(steps) == state.take_notices(0)
}

// The notices that the largest FORGET would give.
fn View.most_areas(self) -> Int {
  ["v0", "v1"].map(van => @inside.count(visit => visit.2 == van)).max() else 0
}

test "a census is exact, and however old it is, no van is in more areas than it allows for" (
  steps: List<Step>,
) {
  var state = State {}, view = View {}, censuses: List<Census> = [Census {}]
  for step in steps {
    view.take_step(edit state, step)
    view.read_notices(edit state)
    for census in censuses { expect state.most_areas_since(census) >= view.most_areas() }
    latest = state.take_census()
    expect state.most_areas_since(latest) == view.most_areas()
    censuses.push(latest)
  }
}

// ## Eviction

test "whoever uses the most is evicted first, be it in areas, vehicles or notices" {
  var state = State {}, tx = Tx.for_test()
  for name in ["a", "b"] { state.add_area(0, name, square(1)) }
  state.add_area(1, "a", square(0))
  used_for = each("areas", "vehicles", "notices")
  for i in 0..20 {
    if used_for == "areas" {
      state.add_area(1, "a{i}", square(0))
    } else {
      state.report("v{i}", 1, 1)
    }

    if used_for == "vehicles" { _ = state.take_output(1) }
    if used_for == "notices" { state.forget_vehicle(edit tx, "v{i}") }
  }

  expect state.evict_largest(edit tx)
  expect state.take_output(1) == Output { text: "BYE full\n", is_last: true }
  expect not state.has_output(0)

  expect state.evict_largest(edit tx)
  expect state.take_output(0).is_last
  expect not state.evict_largest(edit tx)
}

test "an evicted subscriber hears nothing after the notices that it lost" {
  var state = State {}, tx = Tx.for_test()
  for i in 0..1000 { state.report("v{i}", 1, 6) }
  state.add_area(0, "a", square(0))
  expect state.take_output(0).has_more
  expect state.evict_largest(edit tx)
  state.report("van", 1, 6)
  state.add_area(0, "b", square(0))
  expect state.take_output(0) == Output { text: "BYE full\n", is_last: true }
}

test "one that was cut off as slow can still be evicted, for the notices that it keeps" {
  var state = State { limits: Limits { quota: Quota { backlog: 1 } } }, tx = Tx.for_test()
  state.add_area(0, "a", square(0))
  for vehicle in ["van", "bus"] { state.report(vehicle, 1, 6) }
  expect state.evict_largest(edit tx)
  expect state.take_output(0) == Output { text: "BYE full\n", is_last: true }
}

// ## Named subscriptions

const desk = Credentials { name: "desk", key: "k1" }
const yard = Credentials { name: "yard", key: "k2" }

// Client 0 holds the desk, which has one area.
fn with_desk(limits: Limits = Limits {}) -> State {
  var state = State { limits }
  state.open(0, desk, has_memory: true)
  state.add_area(0, "a", square(0))
  state
}

test "an OPEN is refused as busy, then as existing, and then as full" {
  var state = with_desk(Limits { named_subscriptions: 1 })
  has_memory = each(true, false)
  expect state.open(0, desk, has_memory) fails :busy
  expect state.open(1, desk, has_memory) fails :exists
  expect state.open(1, yard, has_memory) fails :full

  state.close(0)
  expect state.open(1, desk, has_memory: false) fails :full
  state.open(1, desk, has_memory: true)
}

test "neither an ACK nor a CLOSE costs the holder a notice that it has yet to be sent" {
  var state = with_desk()
  for vehicle in ["van", "bus"] { state.report(vehicle, 1, 6) }
  state.acknowledge(0, 1)
  expect not state.free_some(0)
  state.close(0)
  expect state.take_output(0).text
    == "ENTER a van 1 6,5 appeared 1\nENTER a bus 1 6,5 appeared 2\nBYE closed\n"
}

test "a holder is slow once it's over its quota of unacknowledged notices, though it has them all" {
  size = "ENTER a v1 1 6,5 appeared 1\n".size
  var state = with_desk(Limits { quota: Quota { backlog: size } })
  for vehicle in ["v1", "v2"] { state.report(vehicle, 1, 6) }
  state.acknowledge(0, 1)
  state.report("v3", 1, 6)
  expect state.take_output(0).text.ends_with("appeared 3\n")

  state.report("v4", 1, 6)
  state.open(1, desk, has_memory: true)
  expect state.close(0) fails :unknown
  expect state.take_output(0) == Output { text: "BYE slow\n", is_last: true }
}

test "notices that were sent count toward eviction until they're acknowledged" {
  var state = with_desk(), tx = Tx.for_test()
  for name in ["a", "b"] { state.add_area(1, name, square(1)) }
  for _ in 0..10 {
    state.report("van", 1, 1)
    state.forget_vehicle(edit tx, "van")
  }

  _ = state.take_output(0)
  acknowledged = each(0, 20)
  state.acknowledge(0, acknowledged)
  expect not state.free_some(0)
  expect state.evict_largest(edit tx)
  expect state.take_output(if acknowledged == 0 { 0 } else { 1 }).text == "BYE full\n"
}

test "a replaced holder's commands and departure leave the subscription alone" {
  var state = with_desk(), tx = Tx.for_test()
  state.report("van", 1, 6)
  state.resume(edit tx, 1, desk, 0)

  state.add_area(0, "b", square(0))
  expect state.redraw(0, "a", square(1)) fails :unknown
  expect state.remove_area(0, "a") fails :unknown
  expect state.acknowledge(0, 1) fails :unknown
  expect state.close(0) fails :unknown
  expect state.resume(edit tx, 0, desk, 1) fails :busy
  expect state.take_output(0) == Output { text: "BYE replaced\n", is_last: true }
  state.disconnect(0, Clock.monotonic())

  state.report("bus", 1, 6)
  expect not state.subscribers.at(1).is_away()
  expect state.take_output(1)
    == Output { text: "ENTER a van 1 6,5 appeared 1\nENTER a bus 1 6,5 appeared 2\n" }
}

test "a subscription that's cut off can't be resumed, and leaves nothing if it was away" {
  (quota, is_evicted) =
    each((Quota { backlog: 1 }, false), (Quota { visits: 1 }, false), (Quota {}, true))
  is_away = each(true, false)
  var state = with_desk(Limits { quota }), tx = Tx.for_test()
  if is_away { state.disconnect(0, Clock.monotonic()) }
  for vehicle in ["van", "bus"] { state.report(vehicle, 1, 6) }
  if is_evicted { expect state.evict_largest(edit tx) }

  expect state.subscribers.rows.is_empty() == is_away
  expect state.resume(edit tx, 1, desk, 0) fails :unknown

  // The old holder's departure doesn't touch a new subscription of the same name.
  state.open(1, desk, has_memory: true)
  state.disconnect(0, Clock.monotonic())
  expect not state.subscribers.at(1).is_away()
}

test "a position's shares are the notices that it then gives, and the largest is last" (
  x: Near,
  later_x: Near,
) {
  var state = with_desk()
  state.open(1, yard, has_memory: true)
  for client in 1..=2 {
    for area in 0..=1 {
      state.add_area(client, "a{area}", square(area, margin: 2 * (client - 1)))
    }
  }

  state.report("van", 1, x)
  for client in 0..=2 { _ = state.take_output(client) }
  for client in 0..=1 { state.disconnect(client, Clock.monotonic()) }
  away = state.shares("van", Point { x: later_x, y: 5 }, is_away: true)
  connected = state.shares("van", Point { x: later_x, y: 5 }, is_away: false)

  state.report("van", 2, later_x)
  given = List
    .filled_by(3, client => Share { client, notices: state.take_output(client).text.count("\n") })
    .filter(share => share.notices > 0)
  expect away.sorted_by(share => share.client) == given.filter(share => share.client < 2)
  expect connected == given.filter(share => share.client == 2)
  expect away.map(share => share.notices).is_sorted()
}

test "a subscription that's away counts toward the limits" {
  var state = with_desk(Limits { corners: 4, named_subscriptions: 1 })
  state.disconnect(0, Clock.monotonic())
  expect state.open(1, yard, has_memory: true) fails :full
  expect state.add_area(1, "a", square(0)) fails :full
}

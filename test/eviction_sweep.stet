// Fills the built server's memory in many ways, and at many sizes. No claim can speak of the
// allocator, so this is what checks the sizes in src/memory.stet.
import net
import ./areas { area_names, long_name, stacked_areas }
import ./harness { Client, check, subscribe }
import ./scene { Scene, shuttle_notices, with_scene }

fn expect_some_cut_off(edit offices: [Client], notices: Str) {
  var connected = 0
  for edit office in offices {
    if office.catch_up(notices) is :ok { connected += 1 }
  }

  if connected == offices.size { panic("memory never filled up") }
}

fn fill_with_notices(edit scene: Scene, subscribers: Size, areas: Size) {
  var offices = List.filled_by(subscribers, _ => subscribe(scene.port, stacked_areas(areas)))
  names = area_names(areas)
  var notices = ""
  for time in 0..400_000 / (subscribers * areas) {
    scene.move_shuttle(time)
    notices.add(shuttle_notices(names, time))
  }

  expect_some_cut_off(edit offices, notices)
}

// Returns the names of vehicles that are known to be just outside the square.
fn add_fleet(edit scene: Scene, size: Size) -> List<Text> {
  fleet = List.filled_by(size, i => long_name(i))
  scene.feed.expect_ok(fleet.map(van => "POS {van} 0 -5,5"))
  fleet
}

fn drive_in(edit scene: Scene, fleet: [Text]) {
  scene.feed.expect_ok(fleet.map(van => "POS {van} 1 5,5"))
}

fn arrivals(fleet: [Text], areas: Size) -> Text {
  names = area_names(areas)
  fleet.flat_map(van => names.map(name => "ENTER {name} {van} 1 0,5 crossed\n")).join("")
}

fn fill_with_visits(edit scene: Scene, subscribers: Size, areas: Size) {
  fleet = add_fleet(edit scene, 80_000 / (subscribers * areas))
  var offices = List.filled_by(subscribers, _ => subscribe(scene.port, stacked_areas(areas)))
  drive_in(edit scene, fleet)
  expect_some_cut_off(edit offices, arrivals(fleet, areas))
  scene.feed.expect_ok(fleet.map(van => "FORGET {van}"))
}

// Cutting off the largest is enough, wherever it comes in the order of connecting.
fn only_the_largest_pays(edit scene: Scene, largest: Size) {
  fleet = add_fleet(edit scene, 100)
  sizes = List.filled_by(3, i => if i == largest { 1000 } else { 50 })
  var offices = sizes.map(areas => subscribe(scene.port, stacked_areas(areas)))
  drive_in(edit scene, fleet)
  for i, edit office in offices {
    is_connected = office.catch_up(arrivals(fleet, sizes[i])) is :ok
    if is_connected == (i == largest) { panic("the wrong subscriber was cut off") }
  }
}

// Once new vehicles and areas are refused, a known van still crosses without cutting anyone off.
fn cross_when_full(edit scene: Scene, areas: Size) {
  fleet = add_fleet(edit scene, 1)
  var office = subscribe(scene.port, stacked_areas(areas)), count = 0
  while office.ask(["POS v{count} 0 5,5"]) != ["ERR full"] { count += 1 }
  while office.ask(["AREA a{count} 50,0 60,0 60,10"]) != ["ERR full"] { count += 1 }
  while office.ask(["POS v{count} 0 99,99"]) != ["ERR full"] { count += 1 }

  drive_in(edit scene, fleet)
  if office.catch_up(arrivals(fleet, areas)) is not :ok { panic("a crossing cut someone off") }
}

// Nor does an accepted AREA leave memory short, even if it gives many areas' owner its first
// visits.
pub fn cross_after_large_areas(edit scene: Scene) {
  var offices = List.filled_by(3, _ => subscribe(scene.port, stacked_areas(12_000)))
  fleet = add_fleet(edit scene, 12_000)
  for edit office in offices { _ = office.ask(["AREA city -9,0 -1,0 -1,10 -9,10"]) }

  scene.feed.expect_lines("POS {fleet[0]} 1 -20,5", ["OK"])
  for edit office in offices { office.expect_ok(["PING"]) }
}

// Subscribers that share this many notices between them, and hogs that fill the memory. Either all
// of those are connected and unnamed, or all are named and away.
data Crowd { notices: Size, subscribers: Size, hogs: Size, is_away: Bool = false }

// Returns the new subscribers that stay connected.
fn Crowd.gather(self, port: net.Port, count: Size, areas: [Text], name: Str) -> List<Client> {
  if not @is_away { return List.filled_by(count, _ => subscribe(port, areas)) }
  for i in 0..count { _ = subscribe(port, areas, "{name}{i}") }
  []
}

// README.md says that this many notices from one POS are safe. These are of the costliest kind:
// they're as long as any, and each is the first ENTER of an area of its own.
fn largest_safe_position(edit scene: Scene, crowd: Crowd, overrun: Size) {
  (van, edge) = ("v".repeat(64), -1_000_000_000)
  areas = List.filled_by(
    crowd.notices / crowd.subscribers,
    i => "AREA {long_name(i)} {edge},{edge} -9,{edge} {edge},-9",
  )
  var offices = crowd.gather(scene.port, crowd.subscribers, areas, "desk")
  scene.feed.expect_lines("POS {van} 0 -1,-1", ["OK"])

  // The hogs' notices pile up until a new vehicle is refused, and then use up what was to spare.
  _stalled = crowd.gather(scene.port, crowd.hogs, stacked_areas(100), "hog")
  var tick = 0
  while scene.feed.ask(["POS probe{tick} 0 99,99"]) == ["OK"] {
    scene.move_shuttle(tick)
    tick += 1
  }

  for later in tick..tick + overrun { scene.move_shuttle(later) }

  scene.feed.expect_lines("POS {van} {Int.max_value()} {edge},{edge}", ["OK"])
  scene.feed.expect_lines("FORGET {van}", ["OK"])
  for edit office in offices { check(office.ask(["PING"]), "LEAVE", areas.size) }
}

fn main() {
  for (subscribers, areas) in [(1, 1000), (2, 30), (5, 200), (12, 7), (40, 1), (40, 33)] {
    with_scene("16M", scene => fill_with_notices(edit scene, subscribers, areas))
    with_scene("16M", scene => fill_with_visits(edit scene, subscribers, areas))
  }

  for largest in 0..3 {
    with_scene("16M", scene => only_the_largest_pays(edit scene, largest))
  }

  for areas in [1, 3, 10, 24, 28, 32, 36, 40, 44, 100, 300] {
    with_scene("16M", scene => cross_when_full(edit scene, areas))
  }

  with_scene("112M", scene => cross_after_large_areas(edit scene))  // slow/ has a range.

  at_64m = Crowd { notices: 12_000, subscribers: 40, hogs: 20 }
  with_scene("64M", scene => largest_safe_position(edit scene, at_64m, overrun: 20))
  at_512m = Crowd { notices: 25_000, subscribers: 40, hogs: 60 }
  with_scene("512M", scene => largest_safe_position(edit scene, at_512m, overrun: 20))
  away_at_16m = Crowd { notices: 3000, subscribers: 10, hogs: 5, is_away: true }
  for overrun in 0..48 by 3 {
    with_scene("16M", scene => largest_safe_position(edit scene, away_at_16m, overrun))
  }
}

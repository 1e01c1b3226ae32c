// Fills the built server's memory in many ways, and at many sizes. No claim can speak of the
// allocator, so this is what checks the sizes in src/memory.stet.
import ./harness { Client, check }
import ./scene { Scene, area_names, shuttle_notices, with_scene }

fn expect_some_cut_off(edit offices: [Client], notices: Str) {
  var connected = 0
  for edit office in offices {
    if office.catch_up(notices) is :ok { connected += 1 }
  }

  if connected == offices.size { panic("memory never filled up") }
}

fn fill_with_notices(edit scene: Scene, subscribers: Size, areas: Size) {
  var offices = List.filled_by(subscribers, _ => scene.subscribe(areas))
  names = area_names(areas)
  var notices = ""
  for time in 0..400_000 / (subscribers * areas) {
    scene.move_shuttle(time)
    notices.add(shuttle_notices(names, time))
  }

  expect_some_cut_off(edit offices, notices)
}

// Returns the names of vehicles that are known to be just outside the square.
fn add_fleet(edit scene: Scene, size: Size) -> List<Text> {
  fleet = List.filled_by(size, i => i.zero_pad(64))
  check(scene.feed.ask(fleet.map(van => "POS {van} 0 -5,5")), "OK", size)
  fleet
}

fn drive_in(edit scene: Scene, fleet: [Text]) {
  check(scene.feed.ask(fleet.map(van => "POS {van} 1 5,5")), "OK", fleet.size)
}

fn arrivals(fleet: [Text], areas: Size) -> Text {
  names = area_names(areas)
  fleet.flat_map(van => names.map(name => "ENTER {name} {van} 1 0,5 crossed\n")).join("")
}

fn fill_with_visits(edit scene: Scene, subscribers: Size, areas: Size) {
  fleet = add_fleet(edit scene, 80_000 / (subscribers * areas))
  var offices = List.filled_by(subscribers, _ => scene.subscribe(areas))
  drive_in(edit scene, fleet)
  expect_some_cut_off(edit offices, arrivals(fleet, areas))
  check(scene.feed.ask(fleet.map(van => "FORGET {van}")), "OK", fleet.size)
}

// Cutting off the largest is enough, wherever it comes in the order of connecting.
fn only_the_largest_pays(edit scene: Scene, largest: Size) {
  fleet = add_fleet(edit scene, 100)
  sizes = List.filled_by(3, i => if i == largest { 1000 } else { 50 })
  var offices = sizes.map(areas => scene.subscribe(areas))
  drive_in(edit scene, fleet)
  for i, edit office in offices {
    is_connected = office.catch_up(arrivals(fleet, sizes[i])) is :ok
    if is_connected == (i == largest) { panic("the wrong subscriber was cut off") }
  }
}

// Once new vehicles and areas are refused, a known van still crosses without cutting anyone off.
fn cross_when_full(edit scene: Scene, areas: Size) {
  fleet = add_fleet(edit scene, 1)
  var office = scene.subscribe(areas), count = 0
  while office.ask(["POS v{count} 0 5,5"]) != ["ERR full"] { count += 1 }
  while office.ask(["AREA a{count} 50,0 60,0 60,10"]) != ["ERR full"] { count += 1 }
  while office.ask(["POS v{count} 0 99,99"]) != ["ERR full"] { count += 1 }

  drive_in(edit scene, fleet)
  if office.catch_up(arrivals(fleet, areas)) is not :ok { panic("a crossing cut someone off") }
}

// Nor does an accepted AREA leave memory short, even if it gives many areas' owner its first
// visits.
pub fn cross_after_large_areas(edit scene: Scene) {
  var offices = List.filled_by(3, _ => scene.subscribe(areas: 12_000))
  fleet = add_fleet(edit scene, 12_000)
  for edit office in offices { _ = office.ask(["AREA city -9,0 -1,0 -1,10 -9,10"]) }

  scene.feed.expect_lines("POS {fleet[0]} 1 -20,5", ["OK"])
  for edit office in offices { check(office.ask(["PING"]), "OK", 1) }
}

// README.md says that this many notices from one POS are safe. These are of the costliest kind:
// they're as long as any, and each is the first ENTER of an area of its own.
fn largest_safe_position(edit scene: Scene, notices: Size, hogs: Size) {
  (van, time, edge) = ("v".repeat(64), Int.max_value(), -1_000_000_000)
  areas =
    List.filled_by(notices / 40, i => "AREA {i.zero_pad(64)} {edge},{edge} -9,{edge} {edge},-9")
  var offices = List.filled_by(40, _ => Client(scene.port))
  for edit office in offices { check(office.ask(areas), "OK", areas.size) }
  scene.feed.expect_lines("POS {van} 0 -1,-1", ["OK"])

  // The hogs' notices pile up until a new vehicle is refused, and then use up what was to spare.
  _stalled = List.filled_by(hogs, _ => scene.subscribe(areas: 100))
  var tick = 0
  while scene.feed.ask(["POS probe{tick} 0 99,99"]) == ["OK"] {
    scene.move_shuttle(tick)
    tick += 1
  }

  for later in tick..tick + 20 { scene.move_shuttle(later) }

  scene.feed.expect_lines("POS {van} {time} {edge},{edge}", ["OK"])
  scene.feed.expect_lines("FORGET {van}", ["OK"])
  for edit office in offices { check(office.ask(["PING"]), "LEAVE", areas.size) }
}

fn main() {
  for (subscribers, areas) in [(1, 1000), (2, 30), (5, 200), (12, 7), (40, 1), (40, 33)] {
    with_scene("16M", scene => fill_with_notices(edit scene, subscribers, areas))
    with_scene("16M", scene => fill_with_visits(edit scene, subscribers, areas))
  }

  for largest in 0..3 {
    with_scene("16M", scene => only_the_largest_pays(edit scene, largest))
  }

  for areas in [1, 3, 10, 24, 28, 32, 36, 40, 44, 100, 300] {
    with_scene("16M", scene => cross_when_full(edit scene, areas))
  }

  with_scene("112M", scene => cross_after_large_areas(edit scene))  // slow/ has a range.

  with_scene("64M", scene => largest_safe_position(edit scene, notices: 12_000, hogs: 20))
  with_scene("512M", scene => largest_safe_position(edit scene, notices: 25_000, hogs: 60))
}

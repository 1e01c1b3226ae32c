// When subscribers fill the built server's memory, they pay for it, and the vans don't.
import net
import tasks
import ./areas { area_names, long_name, saw, stacked_areas }
import ./harness { Client, check, subscribe, with_memory }
import ./scene { Scene, arrivals, shuttle_history, shuttle_notices, with_scene }

fn stop_reading(edit scene: Scene, subscribers: Size) {
  var stalled = List.filled_by(subscribers, _ => subscribe(scene.port, stacked_areas(100)))
  for time in 0..6000 { scene.move_shuttle(time) }

  names = area_names(100)
  notices = List.filled_by(6000, time => shuttle_notices(names, time)).join("")
  for edit office in stalled { _ = office.expect_no_gap(notices) }
}

// Each of the sixty hears 119,800 notices.
fn keep_reading(edit scene: Scene) {
  var offices = List.filled_by(60, _ => subscribe(scene.port, stacked_areas(100)))
  names = area_names(100)
  for time in 0..600 {
    scene.move_shuttle(time)
    notices = shuttle_notices(names, time)
    for edit office in offices {
      if office.catch_up(notices) is not :ok { panic("a prompt reader was cut off") }
    }
  }
}

fn fill_with_visits(edit scene: Scene) {
  for i in 0..1000 { scene.feed.expect_lines("POS v{i} 0 -5,5", ["OK"]) }
  var office = subscribe(scene.port, stacked_areas(1000))
  names = area_names(1000)
  notices = List
    .filled_by(1000, i => names.map(name => "ENTER {name} v{i} 1 0,5 crossed\n").join(""))
    .join("")

  (ending, _) = tasks.all(
    () => office.expect_no_gap(notices),
    () => {
      for i in 0..1000 {
        if scene.feed.first_reply("POS v{i} 1 5,5") != "OK\n" { panic("v{i} was refused") }
      }
    },
  )
  if ending is not :bye_full { panic("the subscriber's notices ended with {ending}") }
}

fn expect_some_cut_off(edit offices: [Client], notices: Str) {
  var connected = 0
  for edit office in offices {
    if office.catch_up(notices) is :ok { connected += 1 }
  }

  if connected == offices.size { panic("memory never filled up") }
}

fn pile_up_notices(edit scene: Scene, subscribers: Size, areas: Size) {
  var offices = List.filled_by(subscribers, _ => subscribe(scene.port, stacked_areas(areas)))
  names = area_names(areas)
  var notices = ""
  for time in 0..400_000 / (subscribers * areas) {
    scene.move_shuttle(time)
    notices.add(shuttle_notices(names, time))
  }

  expect_some_cut_off(edit offices, notices)
}

fn pile_up_visits(edit scene: Scene, subscribers: Size, areas: Size) {
  fleet = scene.add_fleet(80_000 / (subscribers * areas))
  var offices = List.filled_by(subscribers, _ => subscribe(scene.port, stacked_areas(areas)))
  scene.drive_in(fleet)
  expect_some_cut_off(edit offices, arrivals(fleet, areas))
  scene.feed.expect_ok(fleet.map(van => "FORGET {van}"))
}

// Cutting off the largest is enough, wherever it comes in the order of connecting.
fn only_the_largest_pays(edit scene: Scene, largest: Size) {
  fleet = scene.add_fleet(100)
  sizes = List.filled_by(3, i => if i == largest { 1000 } else { 50 })
  var offices = sizes.map(areas => subscribe(scene.port, stacked_areas(areas)))
  scene.drive_in(fleet)
  for i, edit office in offices {
    is_connected = office.catch_up(arrivals(fleet, sizes[i])) is :ok
    if is_connected == (i == largest) { panic("the wrong subscriber was cut off") }
  }
}

// The position that gets its own sender cut off is still accepted.
fn feed_fills_memory(port: net.Port) {
  var office = Client(port), other = Client(port)
  office.expect_ok(List.filled_by(1000, i => "POS v{i} 0 -5,5"))
  office.expect_ok(stacked_areas(1000))
  names = area_names(1000)
  for i in 0..999 {
    office.socket.add("POS v{i} 1 5,5\n".bytes)
    notices = names.map(name => "ENTER {name} v{i} 1 0,5 crossed\n").join("")
    ending = office.expect_no_gap(notices)
    if ending is :ok { continue }
    if ending is not :bye_full { panic("the feed's notices ended with {ending}") }
    if i == 0 { panic("no position got its OK") }
    other.expect_lines("POS v{i} 1 5,5", ["ERR stale"])
    return other.expect_lines("POS v{i + 1} 1 5,5", ["OK"])
  }

  panic("memory never filled up")
}

fn fill_memory_while_away(edit scene: Scene) {
  for i in 0..60 { _ = subscribe(scene.port, stacked_areas(100), "desk{i}") }
  for time in 0..300 { scene.move_shuttle(time) }

  everything = shuttle_history(300) + ["OK"]
  var survivors = 0
  for i in 0..60 {
    heard = scene.resume_once("desk{i}", 0)
    if heard == ["ERR unknown"] { continue }
    if heard != everything { panic("the notices differ") }
    survivors += 1
  }

  if survivors == 0 { panic("every subscription was cut off") }
}

// Each position would give these far more notices than memory can hold. That costs the feed
// nothing, nor a subscriber that's connected, nor a subscription that's away and gets few of them.
fn too_many_notices_while_away(edit scene: Scene, subscriptions: Size, areas: [Text]) {
  gate: List<Text> = ["AREA gate 0,0 10,0 10,500 0,500"]
  var holder = subscribe(scene.port, gate, "held")
  _ = subscribe(scene.port, gate, "modest")
  scene.feed.expect_lines("POS truck 0 -10,500", ["OK"])
  for i in 0..subscriptions { _ = subscribe(scene.port, areas, "desk{i}") }

  scene.feed.expect_lines("POS truck 0 300000,500", ["ERR stale"])
  probes = List.filled_by(subscriptions, i => "RESUME desk{i} k 1")
  check(scene.feed.ask(probes), "ERR range", subscriptions)

  for time in 1..=4 {
    scene.feed.expect_lines("POS truck {time} {time % 2 * 300_010 - 10},500", ["OK"])
  }

  heard = holder.ask(["PING"])
  check(heard, "LEAVE gate truck", 4)
  if scene.resume_once("modest", 0) != heard { panic("the notices differ") }
}

fn main() {
  with_scene("32M", scene => stop_reading(edit scene, subscribers: 1))
  with_scene("64M", scene => stop_reading(edit scene, subscribers: 60))
  with_scene("128M", scene => stop_reading(edit scene, subscribers: 60))
  with_scene("256M", scene => stop_reading(edit scene, subscribers: 60))
  with_scene("512M", scene => stop_reading(edit scene, subscribers: 60))
  with_scene("64M", scene => keep_reading(edit scene))
  with_scene("64M", scene => fill_with_visits(edit scene))
  for (subscribers, areas) in [(1, 1000), (2, 30), (5, 200), (12, 7), (40, 1), (40, 33)] {
    with_scene("16M", scene => pile_up_notices(edit scene, subscribers, areas))
    with_scene("16M", scene => pile_up_visits(edit scene, subscribers, areas))
  }

  for largest in 0..3 {
    with_scene("16M", scene => only_the_largest_pays(edit scene, largest))
  }

  with_memory("16M", feed_fills_memory)
  with_scene("64M", scene => fill_memory_while_away(edit scene))
  saws = List.filled_by(24, i => saw(long_name(i)))
  strips = List.filled_by(100, i => "AREA z{i} 20,490 30,490 30,510 20,510")
  with_scene("16M", scene => too_many_notices_while_away(edit scene, 1, saws))
  with_scene("512M", scene => too_many_notices_while_away(edit scene, 10, saws))
  with_scene("64M", scene => too_many_notices_while_away(edit scene, 300, strips))
}

// The built server at its fixed limits, such as those on corners, with memory to spare.
import net
import tasks
import ./areas { box_at, long_name, saw, stacked_areas, strip, zigzag }
import ./harness { Client, check, subscribe, with_memory, with_server }
import ./scene { Scene, shuttle_history, with_scene }

fn many_connections(port: net.Port) {
  var office = Client(port), vans = List.filled_by(200, _ => Client(port))
  office.expect_ok(["AREA depot 0,0 10,0 10,10 0,10"])
  tasks.each(edit vans, (i, van) => {
    passes = List.filled_by(101, time => "POS v{i} {time} {time % 2 * 30 - 10},5")
    van.expect_ok(passes + ["FORGET v{i}"])
  })

  heard = office.ask(["PING"])
  for i in 0..vans.size {
    notices = heard.filter(line => line.contains(" v{i} "))
    if notices.size != 200 { panic("v{i} had {notices.size} notices") }
    for index, notice in notices {
      if notice.starts_with("ENTER") != (index % 2 == 0) { panic("v{i} didn't alternate") }
    }
  }

  office.expect_ok(["REMOVE depot"])
}

fn most_corners(port: net.Port) {
  var offices = List.filled_by(10, _ => Client(port)), van = Client(port)
  for edit office in offices {
    heard = office.ask(List.filled_by(26, i => saw("saw-{i}")))
    check(heard, "OK", 25)
    check(heard, "ERR full", 1)
  }

  check(van.ask([saw("another")]), "ERR full", 1)
  van.expect_ok(["POS v 1 -1000000000,500", "POS v 2 1000000000,500", "FORGET v"])
  for edit office in offices {
    heard = office.ask(["PING"])
    check(heard, "ENTER", 25 * 999)
    check(heard, "LEAVE", 25 * 999)
  }
}

// The limit on everyone's corners is checked before an AREA's name, and a subscriber's own after.
fn order_of_refusals(port: net.Port) {
  areas = List.filled_by(25, i => saw("z{i}"))
  commands: List<Text> = [
    "AREA z0 0,0 9,0 0,9",
    "AREA new 0,0 9,0 0,9",
    "AREA z0 0,0 1,1 2,2",
    "REDRAW new 0,0 9,0 0,9",
  ]
  var office = subscribe(port, areas)
  for i, reason in ["exists", "full", "shape", "unknown"] {
    office.expect_lines(commands[i], ["ERR {reason}"])
  }

  _others = List.filled_by(9, _ => subscribe(port, areas))
  for i, reason in ["full", "full", "shape", "unknown"] {
    office.expect_lines(commands[i], ["ERR {reason}"])
  }
}

fn most_vehicles(port: net.Port) {
  var office = Client(port)
  heard = office.ask(List.filled_by(100_001, i => "POS v{i} 1 {i * 2},0"))
  check(heard, "OK", 100_000)
  check(heard, "ERR full", 1)
  check(office.ask([saw("saw")]), "ENTER", 99_901)
  check(office.ask(["REMOVE saw"]), "LEAVE", 99_901)
}

fn redraw_at_most_corners(port: net.Port) {
  var office = Client(port)
  areas = List.filled_by(25, i => "AREA z{i} {zigzag(if i == 0 { 1996 } else { 2000 })}")
  office.expect_ok(areas + ["AREA depot {strip(0, 10)}"])

  office.expect_lines("REDRAW depot 0,0 20,0 20,10 0,10", ["OK"])
  office.expect_lines("REDRAW depot 0,0 20,0 20,10 10,15 0,10", ["ERR full"])
  office.expect_lines("REDRAW depot 0,0 20,0 0,10", ["OK"])
  office.expect_lines("REDRAW z0 {zigzag(1997)}", ["OK"])
  office.expect_lines("REDRAW z0 {zigzag(1998)}", ["ERR full"])
}

fn redraw_over_most_vehicles(port: net.Port) {
  var feed = Client(port), office = Client(port)
  feed.expect_ok(List.filled_by(100_000, i => "POS v{i} 0 {i},5"))
  check(office.ask(["AREA zone {strip(0, 59_999)}"]), "ENTER", 60_000)

  expected = List
    .filled_by(100_000, i => i)
    .filter(i => i < 40_000 or i >= 60_000)
    .sorted_by(i => "v{i}")
    .map(i => "{if i < 40_000 { "LEAVE" } else { "ENTER" }} zone v{i} 0 {i},5 redrawn")
  if office.ask(["REDRAW zone {strip(40_000, 99_999)}"]) != expected + ["OK"] {
    panic("the notices differ")
  }
}

// This REDRAW's own notices come to over 8 MiB, so the next one ends a holder that hasn't yet
// acknowledged them.
fn redraw_beyond_the_backlog(port: net.Port, acknowledges: Bool) {
  var holder = subscribe(port, ["AREA zone {strip(-9, -1)}"], "desk"), feed = Client(port)
  feed.expect_ok(List.filled_by(99_999, i => "POS {long_name(i)} 0 5,5") + ["POS van 0 15,5"])
  heard = holder.ask(["REDRAW zone {box_at(0)}"])
  check(heard, "ENTER", 99_999)
  check(heard, "OK", 1)

  if acknowledges { holder.expect_lines("ACK 99999", ["OK"]) }
  feed.expect_lines("POS van 10 5,5", ["OK"])
  if acknowledges {
    holder.expect_lines("PING", ["ENTER zone van 5 10,5 crossed 100000", "OK"])
  } else {
    holder.expect_last("BYE slow\n")
    var successor = Client(port)
    successor.expect_lines("RESUME desk k 99999", ["ERR unknown"])
  }
}

fn most_subscriptions(edit scene: Scene) {
  for i in 0..1000 { _ = subscribe(scene.port, stacked_areas(100), "desk{i}") }
  scene.feed.expect_lines("OPEN another k", ["ERR full"])
  for time in 0..3 { scene.move_shuttle(time) }

  everything = shuttle_history(3) + ["OK"]
  for i in 0..1000 {
    if scene.resume_once("desk{i}", 0) != everything { panic("the notices differ") }
  }
}

fn main() {
  // These share a server, so they also show that removed areas, forgotten vehicles and the corners
  // of closed connections stop counting.
  with_server([], port => {
    many_connections(port)
    most_corners(port)
    most_vehicles(port)
  })

  with_memory("512M", order_of_refusals)
  with_memory("512M", redraw_at_most_corners)
  with_memory("512M", redraw_over_most_vehicles)
  for acknowledges in [false, true] {
    with_memory("512M", port => redraw_beyond_the_backlog(port, acknowledges))
  }

  with_scene("1G", scene => most_subscriptions(edit scene))
}

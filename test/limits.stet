// The built server at its fixed limits, such as those on corners, with memory to spare.
import net
import tasks
import ./areas { saw, stacked_areas, strip, zigzag }
import ./harness { Client, check, subscribe, with_memory, with_server }
import ./scene { Scene, shuttle_history, with_scene }

fn many_connections(port: net.Port) {
  var office = Client(port), vans = List.filled_by(200, _ => Client(port))
  office.expect_ok(["AREA depot 0,0 10,0 10,10 0,10"])
  tasks.each(edit vans, (i, van) => {
    passes = List.filled_by(101, time => "POS v{i} {time} {time % 2 * 30 - 10},5")
    van.expect_ok(passes + ["FORGET v{i}"])
  })

  heard = office.ask(["PING"])
  for i in 0..vans.size {
    notices = heard.filter(line => line.contains(" v{i} "))
    if notices.size != 200 { panic("v{i} had {notices.size} notices") }
    for index, notice in notices {
      if notice.starts_with("ENTER") != (index % 2 == 0) { panic("v{i} didn't alternate") }
    }
  }

  office.expect_ok(["REMOVE depot"])
}

fn most_corners(port: net.Port) {
  var offices = List.filled_by(10, _ => Client(port)), van = Client(port)
  for edit office in offices {
    heard = office.ask(List.filled_by(26, i => saw("saw-{i}")))
    check(heard, "OK", 25)
    check(heard, "ERR full", 1)
  }

  check(van.ask([saw("another")]), "ERR full", 1)
  van.expect_ok(["POS v 1 -1000000000,500", "POS v 2 1000000000,500", "FORGET v"])
  for edit office in offices {
    heard = office.ask(["PING"])
    check(heard, "ENTER", 25 * 999)
    check(heard, "LEAVE", 25 * 999)
  }
}

fn most_vehicles(port: net.Port) {
  var office = Client(port)
  heard = office.ask(List.filled_by(100_001, i => "POS v{i} 1 {i * 2},0"))
  check(heard, "OK", 100_000)
  check(heard, "ERR full", 1)
  check(office.ask([saw("saw")]), "ENTER", 99_901)
  check(office.ask(["REMOVE saw"]), "LEAVE", 99_901)
}

fn redraw_at_most_corners(port: net.Port) {
  var office = Client(port)
  areas = List.filled_by(25, i => "AREA z{i} {zigzag(if i == 0 { 1996 } else { 2000 })}")
  office.expect_ok(areas + ["AREA depot {strip(0, 10)}"])

  office.expect_lines("REDRAW depot 0,0 20,0 20,10 0,10", ["OK"])
  office.expect_lines("REDRAW depot 0,0 20,0 20,10 10,15 0,10", ["ERR full"])
  office.expect_lines("REDRAW depot 0,0 20,0 0,10", ["OK"])
  office.expect_lines("REDRAW z0 {zigzag(1997)}", ["OK"])
  office.expect_lines("REDRAW z0 {zigzag(1998)}", ["ERR full"])
}

fn redraw_over_most_vehicles(port: net.Port) {
  var feed = Client(port), office = Client(port)
  feed.expect_ok(List.filled_by(100_000, i => "POS v{i} 0 {i},5"))
  check(office.ask(["AREA zone {strip(0, 59_999)}"]), "ENTER", 60_000)

  expected = List
    .filled_by(100_000, i => i)
    .filter(i => i < 40_000 or i >= 60_000)
    .sorted_by(i => "v{i}")
    .map(i => "{if i < 40_000 { "LEAVE" } else { "ENTER" }} zone v{i} 0 {i},5 redrawn")
  if office.ask(["REDRAW zone {strip(40_000, 99_999)}"]) != expected + ["OK"] {
    panic("the notices differ")
  }
}

fn most_subscriptions(edit scene: Scene) {
  for i in 0..1000 { _ = subscribe(scene.port, stacked_areas(100), "desk{i}") }
  scene.feed.expect_lines("OPEN another k", ["ERR full"])
  for time in 0..3 { scene.move_shuttle(time) }

  everything = shuttle_history(3) + ["OK"]
  for i in 0..1000 {
    if scene.resume_once("desk{i}", 0) != everything { panic("the notices differ") }
  }
}

fn main() {
  // These share a server, so they also show that removed areas, forgotten vehicles and the corners
  // of closed connections stop counting.
  with_server([], port => {
    many_connections(port)
    most_corners(port)
    most_vehicles(port)
  })

  with_memory("512M", redraw_at_most_corners)
  with_memory("512M", redraw_over_most_vehicles)
  with_scene("1G", scene => most_subscriptions(edit scene))
}

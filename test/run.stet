// Tries the built server on real sockets, at its largest sizes.
import net
import tasks
import ./areas { saw }
import ./harness { Client, check, with_server }

fn many_connections(port: net.Port) {
  var office = Client(port), vans = List.filled_by(200, _ => Client(port))
  office.expect_ok(["AREA depot 0,0 10,0 10,10 0,10"])
  tasks.each(edit vans, (i, van) => {
    passes = List.filled_by(101, time => "POS v{i} {time} {time % 2 * 30 - 10},5")
    van.expect_ok(passes + ["FORGET v{i}"])
  })

  heard = office.ask(["PING"])
  for i in 0..vans.size {
    notices = heard.filter(line => line.contains(" v{i} "))
    if notices.size != 200 { panic("v{i} had {notices.size} notices") }
    for index, notice in notices {
      if notice.starts_with("ENTER") != (index % 2 == 0) { panic("v{i} didn't alternate") }
    }
  }

  office.expect_ok(["REMOVE depot"])
}

fn most_corners(port: net.Port) {
  var offices = List.filled_by(10, _ => Client(port)), van = Client(port)
  for edit office in offices {
    heard = office.ask(List.filled_by(26, i => saw("saw-{i}")))
    check(heard, "OK", 25)
    check(heard, "ERR full", 1)
  }

  check(van.ask([saw("another")]), "ERR full", 1)
  van.expect_ok(["POS v 1 -1000000000,500", "POS v 2 1000000000,500", "FORGET v"])
  for edit office in offices {
    heard = office.ask(["PING"])
    check(heard, "ENTER", 25 * 999)
    check(heard, "LEAVE", 25 * 999)
  }
}

// This also shows that the corners of closed connections come free.
fn most_vehicles(port: net.Port) {
  var office = Client(port)
  heard = office.ask(List.filled_by(100_001, i => "POS v{i} 1 {i * 2},0"))
  check(heard, "OK", 100_000)
  check(heard, "ERR full", 1)
  check(office.ask([saw("saw")]), "ENTER", 99_901)
  check(office.ask(["REMOVE saw"]), "LEAVE", 99_901)
}

fn main() {
  with_server([], port => {
    many_connections(port)
    most_corners(port)
    most_vehicles(port)
  })
}

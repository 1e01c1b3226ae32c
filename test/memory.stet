// Runs the built server short of memory, which a simulated one never is.
import net
import ./areas { long_name, saw, stacked_areas }
import ./harness { Client, check, subscribe, with_memory }

// Parks vehicles in the office's areas until one is refused, and returns how many were accepted.
fn fill_memory(edit office: Client, areas: Size) -> Int {
  office.expect_ok(stacked_areas(areas))

  // This stays below the limits on vehicles and visits, so only memory can be what's full.
  for count in 0..500_000 / areas {
    heard = office.ask(["POS {long_name(count)} 1 5,5"])
    if heard == ["ERR full"] { return count }
    check(heard, "ENTER", areas)
    check(heard, "OK", 1)
  }

  panic("memory never filled up")
}

fn nearly_full(port: net.Port) {
  var office = Client(port), bystander = Client(port), van = Client(port)
  bystander.expect_lines("AREA yard 100,0 110,0 110,10 100,10", ["OK"])
  van.expect_lines("POS van 0 90,5", ["OK"])
  parked = fill_memory(edit office, areas: 100)

  // A new vehicle or area is refused, and changes nothing, but a known vehicle still moves.
  gate = "AREA gate 0,-10 95,-10 95,10 80,10 80,0"  // Its bounding box has the parked vehicles.
  van.expect_lines("POS van 1 91,5", ["OK"])
  van.expect_lines("FORGET {long_name(parked)}", ["ERR unknown"])
  bystander.expect_lines(gate, ["ERR full"])

  // Clients can still connect, and make room.
  var newcomer = Client(port)
  newcomer.expect_lines("FORGET {long_name(0)}", ["OK"])
  check(office.ask(["PING"]), "LEAVE", 100)
  heard = office.ask(List.filled_by(50, i => "REMOVE z{i}"))
  check(heard, "LEAVE", 50 * (parked - 1))
  check(heard, "OK", 50)

  // The same command now works, as if it had never been sent.
  bystander.expect_lines(gate, ["ENTER gate van 1 91,5 added", "OK"])
  van.expect_lines("POS van 15 105,5", ["OK"])
  bystander.expect_lines("PING", [
    "LEAVE gate van 5 95,5 crossed",
    "ENTER yard van 10 100,5 crossed",
    "OK",
  ])
}

// Many stacked areas all have to grow their tables at the same position. With a few, each holds so
// many vehicles that its LEAVEs take a lot of memory.
fn fill_and_make_room(port: net.Port, areas: Size) {
  var office = Client(port)
  parked = fill_memory(edit office, areas)

  var newcomer = Client(port)
  newcomer.expect_lines("FORGET {long_name(0)}", ["OK"])
  check(office.ask(["REMOVE z0"]), "LEAVE", areas + parked - 1)
}

// The queues of subscribers that watch one place and have stopped reading all grow at once.
pub fn queues_grow_together(port: net.Port, subscribers: Size) {
  var bystander = Client(port), van = Client(port)
  bystander.expect_lines("AREA yard 100,0 110,0 110,10 100,10", ["OK"])
  var stalled = List.filled_by(subscribers, _ => subscribe(port, stacked_areas(1)))

  for round in 0..1000 {
    passes = List.filled_by(100, i => "POS v {round * 100 + i} {i % 2 * 10 - 5},5")
    van.expect_ok(passes)
    if van.ask(["POS new{round} 0 99,99"]) == ["ERR full"] {
      var newcomer = Client(port)
      newcomer.expect_lines("FORGET v", ["OK"])
      bystander.expect_lines("REMOVE yard", ["OK"])
      for edit office in stalled { office.expect_ok(["PING"]) }
      return
    }
  }

  panic("memory never filled up")
}

// However many vehicles an AREA covers, it's accepted or refused, and its sender stays connected.
fn cover_a_growing_fleet(port: net.Port) {
  var office = Client(port), vans = Client(port)
  for round in 1..=40 {
    parked = round * 1000
    vans.expect_ok(List.filled_by(1000, i => "POS {long_name(parked + i)} 1 5,5"))
    heard = office.ask(stacked_areas(1))
    if heard == ["ERR full"] {
      // An area that's clear of the fleet needs none of that room.
      return office.expect_lines("AREA yard 100,0 110,0 110,10 100,10", ["OK"])
    }

    check(heard, "ENTER", parked)
    check(office.ask(["REMOVE z0"]), "LEAVE", parked)
  }

  panic("memory never filled up")
}

// A LEAVE that's waiting to be read can take more memory than the visit that it ends.
fn forget_with_nobody_reading(port: net.Port, subscribers: Size) {
  areas = List.filled_by(10, i => "AREA {long_name(i)} 0,0 10,0 10,10 0,10")
  var van = Client(port), stalled = List.filled_by(subscribers, _ => subscribe(port, areas))

  for count in 0..50_000 {
    if van.ask(["POS {long_name(count)} 1 5,5"]) == ["ERR full"] {
      van.expect_ok(List.filled_by(count, i => "FORGET {long_name(i)}"))
      var newcomer = Client(port)
      newcomer.expect_lines("PING", ["OK"])
      for edit office in stalled { check(office.ask(["PING"]), "LEAVE", areas.size * count) }
      return
    }
  }

  panic("memory never filled up")
}

// Room is kept for 3,000 crossings at 16M, and this path has 50,000.
fn out_of_memory(port: net.Port) {
  name = long_name(0)
  var bystander = Client(port), office = Client(port), van = Client(port)
  bystander.expect_lines("AREA yard 0,0 1000,0 0,1000", ["OK"])
  office.expect_ok(List.filled_by(25, i => saw(long_name(i))))
  van.expect_lines("POS {name} 0 -10,500", ["OK"])
  van.expect_lines("POS {name} 1 300000,500", ["OK"]) catch _ {
    // Only the van's connection was reset, and no part of its command took effect.
    office.expect_lines("PING", ["OK"])
    bystander.expect_lines("POS {name} 1 0,500", ["ENTER yard {name} 1 0,500 crossed", "OK"])
    return
  }

  panic("memory never ran out")
}

// What's kept free mustn't crowd out the largest fleet, even with the longest names.
fn most_visits(port: net.Port) {
  var office = Client(port)
  office.expect_ok(stacked_areas(10))
  heard = office.ask(List.filled_by(100_000, i => "POS {long_name(i)} 1 5,5"))
  check(heard, "OK", 100_000)
  check(heard, "ENTER", 1_000_000)
  check(office.ask(["POS {long_name(0)} 2 15,5", "REMOVE z0"]), "LEAVE", 10 + 99_999)
}

// Memory also limits how many clients may connect.
fn too_many_connections(port: net.Port) {
  var clients = List<Client>()
  for _ in 0..500 {
    var client = Client(port)
    first_line = client.first_reply("PING")
    if first_line == "BYE full\n" {
      for edit other in clients { other.expect_lines("PING", ["OK"]) }
      return
    }

    if first_line != "OK\n" { panic("PING got {first_line}") }
    clients.push(client)
  }

  panic("no client was turned away")
}

// README.md gives the limit. A RESUME that's turned away leaves the subscription with its holder.
fn resume_when_every_place_is_taken(port: net.Port, places: Size) {
  var clients = List.filled_by(places, _ => {
    var client = Client(port)
    client.expect_ok(["PING"])
    client
  })

  clients[0].expect_ok(["OPEN desk k1"])
  if Client(port).first_reply("RESUME desk k1 0") != "BYE full\n" { panic("it was let in") }
  clients[0].expect_ok(["ACK 0"])
}

fn main() {
  with_memory("64M", nearly_full)
  with_memory("64M", port => fill_and_make_room(port, areas: 44))
  with_memory("16M", port => fill_and_make_room(port, areas: 2))
  with_memory("16M", out_of_memory)
  with_memory("16M", too_many_connections)
  with_memory("64M", port => resume_when_every_place_is_taken(port, places: 256))
  with_memory("512M", port => resume_when_every_place_is_taken(port, places: 2048))
  with_memory("512M", most_visits)

  // However memory fills, everyone stays connected and can make room. Each range spans a doubling,
  // so at some count in it the tables grow just as memory is about to count as nearly full.
  for areas in 64..128 by 8 { with_memory("32M", port => fill_and_make_room(port, areas)) }
  with_memory("16M", port => queues_grow_together(port, subscribers: 36))  // slow/ has the range.

  // Nor does any command but POS run out of memory, whether the visits are in few areas or many.
  for areas in [1, 4, 16, 256, 1024, 3000] {
    with_memory("16M", port => fill_and_make_room(port, areas))
  }

  with_memory("16M", cover_a_growing_fleet)
  for count in [1, 2, 4, 8] {
    with_memory("16M", port => forget_with_nobody_reading(port, count))
  }
}

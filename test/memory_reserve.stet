// The room that the built server keeps free. However full its memory is, a REMOVE, a FORGET and a
// POS with the safe number of notices all work.
import net
import ./areas { long_name, saw, stacked_areas }
import ./harness { Client, check, subscribe, with_memory }
import ./scene { Scene, with_scene }

// Parks vehicles in the office's areas until one is refused, and returns how many were accepted.
fn fill_memory(edit office: Client, areas: Size) -> Int {
  office.expect_ok(stacked_areas(areas))

  // This stays below the limits on vehicles and visits, so only memory can be what's full.
  for count in 0..500_000 / areas {
    heard = office.ask(["POS {long_name(count)} 1 5,5"])
    if heard == ["ERR full"] { return count }
    check(heard, "ENTER", areas)
    check(heard, "OK", 1)
  }

  panic("memory never filled up")
}

fn nearly_full(port: net.Port) {
  var office = Client(port), bystander = Client(port), van = Client(port)
  bystander.expect_lines("AREA yard 100,0 110,0 110,10 100,10", ["OK"])
  van.expect_lines("POS van 0 90,5", ["OK"])
  parked = fill_memory(edit office, areas: 100)

  // A new vehicle or area is refused, and changes nothing, but a known vehicle still moves.
  gate = "AREA gate 0,-10 95,-10 95,10 80,10 80,0"  // Its bounding box has the parked vehicles.
  van.expect_lines("POS van 1 91,5", ["OK"])
  van.expect_lines("FORGET {long_name(parked)}", ["ERR unknown"])
  bystander.expect_lines(gate, ["ERR full"])

  // Clients can still connect, and make room.
  var newcomer = Client(port)
  newcomer.expect_lines("FORGET {long_name(0)}", ["OK"])
  check(office.ask(["PING"]), "LEAVE", 100)
  heard = office.ask(List.filled_by(50, i => "REMOVE z{i}"))
  check(heard, "LEAVE", 50 * (parked - 1))
  check(heard, "OK", 50)

  // The same command now works, as if it had never been sent.
  bystander.expect_lines(gate, ["ENTER gate van 1 91,5 added", "OK"])
  van.expect_lines("POS van 15 105,5", ["OK"])
  bystander.expect_lines("PING", [
    "LEAVE gate van 5 95,5 crossed",
    "ENTER yard van 10 100,5 crossed",
    "OK",
  ])
}

// Many stacked areas all have to grow their tables at the same position. With a few, each holds so
// many vehicles that its LEAVEs take a lot of memory.
fn fill_and_make_room(port: net.Port, areas: Size) {
  var office = Client(port)
  parked = fill_memory(edit office, areas)

  var newcomer = Client(port)
  newcomer.expect_lines("FORGET {long_name(0)}", ["OK"])
  check(office.ask(["REMOVE z0"]), "LEAVE", areas + parked - 1)
}

// The queues of subscribers that watch one place and have stopped reading all grow at once.
pub fn queues_grow_together(port: net.Port, subscribers: Size) {
  var bystander = Client(port), van = Client(port)
  bystander.expect_lines("AREA yard 100,0 110,0 110,10 100,10", ["OK"])
  var stalled = List.filled_by(subscribers, _ => subscribe(port, stacked_areas(1)))

  for round in 0..1000 {
    passes = List.filled_by(100, i => "POS v {round * 100 + i} {i % 2 * 10 - 5},5")
    van.expect_ok(passes)
    if van.ask(["POS new{round} 0 99,99"]) == ["ERR full"] {
      var newcomer = Client(port)
      newcomer.expect_lines("FORGET v", ["OK"])
      bystander.expect_lines("REMOVE yard", ["OK"])
      for edit office in stalled { office.expect_ok(["PING"]) }
      return
    }
  }

  panic("memory never filled up")
}

// A LEAVE that's waiting to be read can take more memory than the visit that it ends.
fn forget_with_nobody_reading(port: net.Port, subscribers: Size) {
  areas = List.filled_by(10, i => "AREA {long_name(i)} 0,0 10,0 10,10 0,10")
  var van = Client(port), stalled = List.filled_by(subscribers, _ => subscribe(port, areas))

  for count in 0..50_000 {
    if van.ask(["POS {long_name(count)} 1 5,5"]) == ["ERR full"] {
      van.expect_ok(List.filled_by(count, i => "FORGET {long_name(i)}"))
      var newcomer = Client(port)
      newcomer.expect_lines("PING", ["OK"])
      for edit office in stalled { check(office.ask(["PING"]), "LEAVE", areas.size * count) }
      return
    }
  }

  panic("memory never filled up")
}

// Room is still kept for a van that really is in a great many areas. At 64M, these are half as many
// again as a POS may safely give notices for.
fn forget_from_every_area(port: net.Port) {
  var feed = Client(port), offices = List.filled_by(6, _ => Client(port))
  van = "v".repeat(64)
  feed.expect_ok(["POS {van} {Int.max_value()} 5,5"])
  for edit office in offices { office.expect_ok(stacked_areas(3000)) }

  var count = 0
  while feed.ask(["POS {long_name(count)} 0 -99,-99"]) == ["OK"] { count += 1 }
  feed.expect_ok(["FORGET {van}"])
  for edit office in offices { check(office.ask(["PING"]), "LEAVE", 3000) }

  // That room is then free for others.
  feed.expect_ok(List.filled_by(5000, i => "POS w{i} 0 -99,-99"))
}

// Subscribers that share this many notices between them, and hogs that fill the memory. Either all
// of those are connected and unnamed, or all are named and away.
data Crowd { notices: Size, subscribers: Size, hogs: Size, is_away: Bool = false }

// Returns the new subscribers that stay connected.
fn Crowd.gather(self, port: net.Port, count: Size, areas: [Text], name: Str) -> List<Client> {
  if not @is_away { return List.filled_by(count, _ => subscribe(port, areas)) }
  for i in 0..count { _ = subscribe(port, areas, "{name}{i}") }
  []
}

// README.md says that this many notices from one POS are safe. These are of the costliest kind:
// they're as long as any, and each is the first ENTER of an area of its own.
fn largest_safe_position(edit scene: Scene, crowd: Crowd, overrun: Size) {
  (van, edge) = ("v".repeat(64), -1_000_000_000)
  areas = List.filled_by(
    crowd.notices / crowd.subscribers,
    i => "AREA {long_name(i)} {edge},{edge} -9,{edge} {edge},-9",
  )
  var offices = crowd.gather(scene.port, crowd.subscribers, areas, "desk")
  scene.feed.expect_lines("POS {van} 0 -1,-1", ["OK"])

  // The hogs' notices pile up until a new vehicle is refused, and then use up what was to spare.
  _stalled = crowd.gather(scene.port, crowd.hogs, stacked_areas(100), "hog")
  var tick = 0
  while scene.feed.ask(["POS probe{tick} 0 99,99"]) == ["OK"] {
    scene.move_shuttle(tick)
    tick += 1
  }

  for later in tick..tick + overrun { scene.move_shuttle(later) }

  scene.feed.expect_lines("POS {van} {Int.max_value()} {edge},{edge}", ["OK"])
  scene.feed.expect_lines("FORGET {van}", ["OK"])
  for edit office in offices { check(office.ask(["PING"]), "LEAVE", areas.size) }
}

// Room is kept for 3,000 crossings at 16M, and this path has 50,000.
fn out_of_memory(port: net.Port) {
  name = long_name(0)
  var bystander = Client(port), office = Client(port), van = Client(port)
  bystander.expect_lines("AREA yard 0,0 1000,0 0,1000", ["OK"])
  office.expect_ok(List.filled_by(25, i => saw(long_name(i))))
  van.expect_lines("POS {name} 0 -10,500", ["OK"])
  van.expect_lines("POS {name} 1 300000,500", ["OK"]) catch _ {
    // Only the van's connection was reset, and no part of its command took effect.
    office.expect_lines("PING", ["OK"])
    bystander.expect_lines("POS {name} 1 0,500", ["ENTER yard {name} 1 0,500 crossed", "OK"])
    return
  }

  panic("memory never ran out")
}

fn main() {
  with_memory("64M", nearly_full)
  with_memory("64M", port => fill_and_make_room(port, areas: 44))
  with_memory("16M", port => fill_and_make_room(port, areas: 2))

  // However memory fills, everyone stays connected and can make room. Each range spans a doubling,
  // so at some count in it the tables grow just as memory is about to count as nearly full.
  for areas in 64..128 by 8 { with_memory("32M", port => fill_and_make_room(port, areas)) }
  with_memory("16M", port => queues_grow_together(port, subscribers: 36))  // slow/ has the range.

  // Nor does any command but POS run out of memory, whether the visits are in few areas or many.
  for areas in [1, 4, 16, 256, 1024, 3000] {
    with_memory("16M", port => fill_and_make_room(port, areas))
  }

  for count in [1, 2, 4, 8] {
    with_memory("16M", port => forget_with_nobody_reading(port, count))
  }

  with_memory("64M", forget_from_every_area)

  at_64m = Crowd { notices: 12_000, subscribers: 40, hogs: 20 }
  with_scene("64M", scene => largest_safe_position(edit scene, at_64m, overrun: 20))
  at_512m = Crowd { notices: 25_000, subscribers: 40, hogs: 60 }
  with_scene("512M", scene => largest_safe_position(edit scene, at_512m, overrun: 20))
  away_at_16m = Crowd { notices: 3000, subscribers: 10, hogs: 5, is_away: true }
  for overrun in 0..48 by 3 {
    with_scene("16M", scene => largest_safe_position(edit scene, away_at_16m, overrun))
  }

  with_memory("16M", out_of_memory)
}

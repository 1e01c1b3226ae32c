// As the built server's memory fills, a new vehicle, area or shape gets ERR full before it could
// get anyone cut off.
import net
import ./areas { long_name, stacked_areas, strip, zones }
import ./harness { Client, check, subscribe, with_memory }
import ./scene { Scene, arrivals, with_scene }

fn fill_with_vehicles(edit scene: Scene) {
  scene.bystander.expect_lines("AREA city 0,0 10,0 10,10 0,10", ["OK"])
  for i in 0..90_000 {
    if scene.feed.ask(["POS v{i} 0 5,5"]) == ["ERR full"] {
      scene.feed.expect_lines("FORGET v{i}", ["ERR unknown"])
      return scene.feed.expect_lines("POS van 0 1005,1005", ["ERR stale"])
    }

    scene.bystander.expect_lines("PING", ["ENTER city v{i} 0 5,5 appeared", "OK"])
  }

  panic("memory never filled up")
}

// Once new vehicles and areas are refused, a known van still crosses without cutting anyone off.
fn cross_when_full(edit scene: Scene, areas: Size) {
  fleet = scene.add_fleet(1)
  var office = subscribe(scene.port, stacked_areas(areas)), count = 0
  while office.ask(["POS v{count} 0 5,5"]) != ["ERR full"] { count += 1 }
  while office.ask(["AREA a{count} 50,0 60,0 60,10"]) != ["ERR full"] { count += 1 }
  while office.ask(["POS v{count} 0 99,99"]) != ["ERR full"] { count += 1 }

  scene.drive_in(fleet)
  if office.catch_up(arrivals(fleet, areas)) is not :ok { panic("a crossing cut someone off") }
}

// Nor does an accepted AREA leave memory short, even if it gives many areas' owner its first
// visits.
pub fn cross_after_large_areas(edit scene: Scene) {
  var offices = List.filled_by(3, _ => subscribe(scene.port, stacked_areas(12_000)))
  fleet = scene.add_fleet(12_000)
  for edit office in offices { _ = office.ask(["AREA city -9,0 -1,0 -1,10 -9,10"]) }

  scene.feed.expect_lines("POS {fleet[0]} 1 -20,5", ["OK"])
  for edit office in offices { office.expect_ok(["PING"]) }
}

// However many vehicles an AREA covers, it's accepted or refused, and its sender stays connected.
fn cover_a_growing_fleet(port: net.Port) {
  var office = Client(port), vans = Client(port)
  for round in 1..=40 {
    parked = round * 1000
    vans.expect_ok(List.filled_by(1000, i => "POS {long_name(parked + i)} 1 5,5"))
    heard = office.ask(stacked_areas(1))
    if heard == ["ERR full"] {
      // An area that's clear of the fleet needs none of that room.
      return office.expect_lines("AREA yard 100,0 110,0 110,10 100,10", ["OK"])
    }

    check(heard, "ENTER", parked)
    check(office.ask(["REMOVE z0"]), "LEAVE", parked)
  }

  panic("memory never filled up")
}

// However much room the others leave, an accepted AREA doesn't leave memory short.
fn add_areas_until_full(port: net.Port, others: Size) {
  var feed = Client(port), offices = List.filled_by(others + 1, _ => Client(port))
  feed.expect_ok(["POS van 0 -99,-99"])
  for edit other in offices[1..] { other.expect_ok(zones(500)) }
  if not offices[0].ask(zones(12_500)).has("ERR full") { panic("memory never filled up") }

  feed.expect_ok(["POS van 1 -99,-99"])
  for edit office in offices { office.expect_ok(["PING"]) }
}

// A known van's position is when the broker cuts subscribers off, if memory is short.
fn expect_nobody_cut_off(edit feed: Client, edit office: Client, time: Int) {
  feed.expect_lines("POS truck {time} 0,-50", ["OK"])
  office.expect_lines("PING", ["OK"])
}

// The area covers more of the fleet each round, and swings from one end of it to the other. Each
// REDRAW is accepted or refused, and costs nobody a connection. A named subscription acknowledges
// nothing, so its notices pile up too.
fn swing_until_full(port: net.Port, vans: Size, step: Size, is_named: Bool) {
  var feed = Client(port), office = Client(port)
  zone = "z".repeat(64)
  if is_named { office.expect_lines("OPEN desk k1", ["OK"]) }
  office.expect_lines("AREA {zone} {strip(-9, -1)}", ["OK"])
  expect_nobody_cut_off(edit feed, edit office, time: 0)
  feed.park(vans)

  var inside = 0
  for round in 1..=vans / step {
    size = round * step
    from = round % 2 * (vans - size)
    heard = office.ask(["REDRAW {zone} {strip(from, from + size - 1)}"])
    expect_nobody_cut_off(edit feed, edit office, time: round)
    if heard == ["ERR full"] {
      if round == 1 { panic("no REDRAW was accepted") }
      return check(office.ask(["REMOVE {zone}"]), "LEAVE", inside)
    }

    stayed = max(inside + size - vans, 0)
    check(heard, "ENTER", size - stayed)
    check(heard, "LEAVE", inside - stayed)
    inside = size
  }

  panic("memory never filled up")
}

fn main() {
  with_scene("32M", scene => fill_with_vehicles(edit scene))
  for areas in [1, 3, 10, 24, 28, 32, 36, 40, 44, 100, 300] {
    with_scene("16M", scene => cross_when_full(edit scene, areas))
  }

  with_scene("112M", scene => cross_after_large_areas(edit scene))  // slow/ has a range.
  with_memory("16M", cover_a_growing_fleet)

  // This spans a doubling, so at some count the table of areas grows just as memory fills.
  for others in 6..20 {
    with_memory("16M", port => add_areas_until_full(port, others))
  }

  for is_named in [false, true] {
    with_memory("16M", port => swing_until_full(port, vans: 10_000, step: 200, is_named))
    with_memory("16M", port => swing_until_full(port, vans: 10_000, step: 2000, is_named))
    with_memory("64M", port => swing_until_full(port, vans: 45_000, step: 5000, is_named))
  }
}

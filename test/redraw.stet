// Redraws areas on the built server, at its largest sizes and when memory is short.
import net
import ./areas { long_name }
import ./harness { Client, check, with_memory }

// A rectangle over the line y = 5, where the vans are.
fn strip(from: Int, to: Int) -> Text { "{from},0 {to},0 {to},10 {from},10" }

// A shape with this many corners, well clear of the vans.
fn zigzag(corners: Size) -> Text {
  teeth = List.filled_by(corners - 2, i => "{i * 100},{1000 + i % 2 * 1000}")
  "{teeth.join(" ")} {corners * 100},500 -100,500"
}

fn most_corners(port: net.Port) {
  var office = Client(port)
  areas = List.filled_by(25, i => "AREA z{i} {zigzag(if i == 0 { 1996 } else { 2000 })}")
  office.expect_ok(areas + ["AREA depot {strip(0, 10)}"])

  office.expect_lines("REDRAW depot 0,0 20,0 20,10 0,10", ["OK"])
  office.expect_lines("REDRAW depot 0,0 20,0 20,10 10,15 0,10", ["ERR full"])
  office.expect_lines("REDRAW depot 0,0 20,0 0,10", ["OK"])
  office.expect_lines("REDRAW z0 {zigzag(1997)}", ["OK"])
  office.expect_lines("REDRAW z0 {zigzag(1998)}", ["ERR full"])
}

fn most_vehicles(port: net.Port) {
  var feed = Client(port), office = Client(port)
  feed.expect_ok(List.filled_by(100_000, i => "POS v{i} 0 {i},5"))
  check(office.ask(["AREA zone {strip(0, 59_999)}"]), "ENTER", 60_000)

  expected = List
    .filled_by(100_000, i => i)
    .filter(i => i < 40_000 or i >= 60_000)
    .sorted_by(i => "v{i}")
    .map(i => "{if i < 40_000 { "LEAVE" } else { "ENTER" }} zone v{i} 0 {i},5 redrawn")
  if office.ask(["REDRAW zone {strip(40_000, 99_999)}"]) != expected + ["OK"] {
    panic("the notices differ")
  }
}

// Parks vans with the longest names and times at x = 0, 1, 2 and so on.
fn park(edit feed: Client, vans: Size) {
  time = Int.max_value() - 1
  feed.expect_ok(List.filled_by(vans, i => "POS {long_name(i)} {time} {i},5"))
}

// A known van's position is when the broker cuts subscribers off, if memory is short.
fn expect_nobody_cut_off(edit feed: Client, edit office: Client, time: Int) {
  feed.expect_lines("POS truck {time} 0,-50", ["OK"])
  office.expect_lines("PING", ["OK"])
}

// The area covers more of the fleet each round, and swings from one end of it to the other. Each
// REDRAW is accepted or refused, and costs nobody a connection. A named subscription acknowledges
// nothing, so its notices pile up too.
fn swing_until_full(port: net.Port, vans: Size, step: Size, is_named: Bool) {
  var feed = Client(port), office = Client(port)
  zone = "z".repeat(64)
  if is_named { office.expect_lines("OPEN desk k1", ["OK"]) }
  office.expect_lines("AREA {zone} {strip(-9, -1)}", ["OK"])
  expect_nobody_cut_off(edit feed, edit office, time: 0)
  park(edit feed, vans)

  var inside = 0
  for round in 1..=vans / step {
    size = round * step
    from = round % 2 * (vans - size)
    heard = office.ask(["REDRAW {zone} {strip(from, from + size - 1)}"])
    expect_nobody_cut_off(edit feed, edit office, time: round)
    if heard == ["ERR full"] {
      if round == 1 { panic("no REDRAW was accepted") }
      return check(office.ask(["REMOVE {zone}"]), "LEAVE", inside)
    }

    stayed = max(inside + size - vans, 0)
    check(heard, "ENTER", size - stayed)
    check(heard, "LEAVE", inside - stayed)
    inside = size
  }

  panic("memory never filled up")
}

// A REDRAW needs room for the vans that change sides, and not for those that stay.
fn adjust_when_crowded(port: net.Port) {
  var feed = Client(port), office = Client(port)
  park(edit feed, 20_000)
  for i in 0..100 {
    if office.ask(["AREA z{i} {strip(0, 19_000)}"]) == ["ERR full"] {
      heard = office.ask(["REDRAW z0 {strip(10, 19_010)}"])
      check(heard, "LEAVE", 10)
      return check(heard, "ENTER", 10)
    }
  }

  panic("memory never filled up")
}

// An area that held the whole fleet keeps no room for it. If it did, memory would fill with what
// no subscriber is seen to hold, and the wrong one could be cut off.
fn shrink_many_areas(port: net.Port) {
  var feed = Client(port), office = Client(port)
  park(edit feed, 3000)
  for i in 0..100 {
    check(office.ask(["AREA z{i} {strip(0, 2999)}"]), "ENTER", 3000)
    check(office.ask(["REDRAW z{i} {strip(0, 1)}"]), "LEAVE", 2998)
  }
}

fn main() {
  with_memory("512M", most_corners)
  with_memory("512M", most_vehicles)
  with_memory("64M", adjust_when_crowded)
  with_memory("16M", shrink_many_areas)
  for is_named in [false, true] {
    with_memory("16M", port => swing_until_full(port, vans: 10_000, step: 200, is_named))
    with_memory("16M", port => swing_until_full(port, vans: 10_000, step: 2000, is_named))
    with_memory("64M", port => swing_until_full(port, vans: 45_000, step: 5000, is_named))
  }
}

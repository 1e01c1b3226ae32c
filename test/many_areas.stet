// A large number of areas takes its own room on the built server, and not the fleet's.
import net
import ./areas { box_at, long_name, stacked_areas, zones }
import ./harness { Client, check, subscribe, with_memory }

// Named dispatchers that each have the same row of areas. There's one visit for each van and
// dispatcher.
pub data Layout { dispatchers: Size, areas: Size, vans: Size }

// How the vans come to be inside.
pub type Arrival = appear | drive_in | area_added | area_redrawn

fn Layout.positions(self, time: Int, y: Int) -> List<Text> {
  List.filled_by(@vans, i => "POS v{i} {time} {i % @areas * 20 + 5},{y}")
}

// Every van and area is accepted, and every dispatcher hears of each visit.
pub fn fill_areas(port: net.Port, layout: Layout, arrival: Arrival) {
  match arrival {
    :appear | :drive_in => move_vans_in(port, layout, is_known: arrival is :drive_in)
    :area_added => cover_vans(port, layout, [], zones(layout.areas))
    :area_redrawn => cover_vans(
      port,
      layout,
      List.filled_by(layout.areas, i => "AREA z{i} {box_at(-100)}"),
      zones(layout.areas).map(area => area.replace("AREA", "REDRAW")),
    )
  }
}

fn move_vans_in(port: net.Port, layout: Layout, is_known: Bool) {
  var feed = Client(port)
  if is_known { feed.expect_ok(layout.positions(time: 0, y: -5)) }
  areas = zones(layout.areas)
  var offices = List.filled_by(layout.dispatchers, i => subscribe(port, areas, "d{i}")), heard = 0
  for batch in layout.positions(time: 1, y: 5).chunks(500) {
    feed.expect_ok(batch)
    heard += batch.size
    for edit office in offices {
      lines = office.ask(["ACK {heard}"])
      check(lines, "ENTER", batch.size)
      check(lines, "OK", 1)
    }
  }
}

fn cover_vans(port: net.Port, layout: Layout, first_areas: [Text], covering: [Text]) {
  var offices = List.filled_by(layout.dispatchers, i => subscribe(port, first_areas, "d{i}"))
  var feed = Client(port)
  feed.expect_ok(layout.positions(time: 1, y: 5))
  for edit office in offices {
    lines = office.ask(covering + ["ACK {layout.vans}"])
    check(lines, "ENTER", layout.vans)
    check(lines, "OK", covering.size + 1)
  }
}

// Room is still kept for a van that really is in a great many areas. At 64M, these are half as many
// again as a POS may safely give notices for.
fn forget_from_every_area(port: net.Port) {
  var feed = Client(port), offices = List.filled_by(6, _ => Client(port))
  van = "v".repeat(64)
  feed.expect_ok(["POS {van} {Int.max_value()} 5,5"])
  for edit office in offices { office.expect_ok(stacked_areas(3000)) }

  var count = 0
  while feed.ask(["POS {long_name(count)} 0 -99,-99"]) == ["OK"] { count += 1 }
  feed.expect_ok(["FORGET {van}"])
  for edit office in offices { check(office.ask(["PING"]), "LEAVE", 3000) }

  // That room is then free for others.
  feed.expect_ok(List.filled_by(5000, i => "POS w{i} 0 -99,-99"))
}

// However much room the others leave, an accepted AREA doesn't leave memory short.
fn add_areas_until_full(port: net.Port, others: Size) {
  var feed = Client(port), offices = List.filled_by(others + 1, _ => Client(port))
  feed.expect_ok(["POS van 0 -99,-99"])
  for edit other in offices[1..] { other.expect_ok(zones(500)) }
  if not offices[0].ask(zones(12_500)).has("ERR full") { panic("memory never filled up") }

  feed.expect_ok(["POS van 1 -99,-99"])
  for edit office in offices { office.expect_ok(["PING"]) }
}

fn main() {
  few_dispatchers = Layout { dispatchers: 12, areas: 5000, vans: 5000 }
  for arrival in [Arrival.appear, :drive_in] {
    with_memory("192M", port => fill_areas(port, few_dispatchers, arrival))
  }

  many_dispatchers = Layout { dispatchers: 60, areas: 1000, vans: 1000 }
  for arrival in Arrival.all {
    with_memory("192M", port => fill_areas(port, many_dispatchers, arrival))
  }

  // README.md gives these figures.
  for (areas, vans) in [(1000, 32_000), (12_500, 18_000)] {
    with_memory("64M", port => fill_areas(port, Layout { dispatchers: 1, areas, vans }, :appear))
  }

  with_memory("64M", forget_from_every_area)

  // This spans a doubling, so at some count the table of areas grows just as memory fills.
  for others in 6..20 {
    with_memory("16M", port => add_areas_until_full(port, others))
  }
}

// How much fits in the built server's memory. What's kept free mustn't crowd out the fleet.
import net
import ./areas { box_at, long_name, stacked_areas, strip, zones }
import ./harness { Client, check, subscribe, with_memory }

// Named dispatchers that each have the same row of areas. There's one visit for each van and
// dispatcher.
pub data Layout { dispatchers: Size, areas: Size, vans: Size }

// How the vans come to be inside.
pub type Arrival = appear | drive_in | area_added | area_redrawn

fn Layout.positions(self, time: Int, y: Int) -> List<Text> {
  List.filled_by(@vans, i => "POS v{i} {time} {i % @areas * 20 + 5},{y}")
}

// Every van and area is accepted, and every dispatcher hears of each visit.
pub fn fill_areas(port: net.Port, layout: Layout, arrival: Arrival) {
  match arrival {
    :appear | :drive_in => move_vans_in(port, layout, is_known: arrival is :drive_in)
    :area_added => cover_vans(port, layout, [], zones(layout.areas))
    :area_redrawn => cover_vans(
      port,
      layout,
      List.filled_by(layout.areas, i => "AREA z{i} {box_at(-100)}"),
      zones(layout.areas).map(area => area.replace("AREA", "REDRAW")),
    )
  }
}

fn move_vans_in(port: net.Port, layout: Layout, is_known: Bool) {
  var feed = Client(port)
  if is_known { feed.expect_ok(layout.positions(time: 0, y: -5)) }
  areas = zones(layout.areas)
  var offices = List.filled_by(layout.dispatchers, i => subscribe(port, areas, "d{i}")), heard = 0
  for batch in layout.positions(time: 1, y: 5).chunks(500) {
    feed.expect_ok(batch)
    heard += batch.size
    for edit office in offices {
      lines = office.ask(["ACK {heard}"])
      check(lines, "ENTER", batch.size)
      check(lines, "OK", 1)
    }
  }
}

fn cover_vans(port: net.Port, layout: Layout, first_areas: [Text], covering: [Text]) {
  var offices = List.filled_by(layout.dispatchers, i => subscribe(port, first_areas, "d{i}"))
  var feed = Client(port)
  feed.expect_ok(layout.positions(time: 1, y: 5))
  for edit office in offices {
    lines = office.ask(covering + ["ACK {layout.vans}"])
    check(lines, "ENTER", layout.vans)
    check(lines, "OK", covering.size + 1)
  }
}

// The largest fleet fits, even with the longest names.
fn most_visits(port: net.Port) {
  var office = Client(port)
  office.expect_ok(stacked_areas(10))
  heard = office.ask(List.filled_by(100_000, i => "POS {long_name(i)} 1 5,5"))
  check(heard, "OK", 100_000)
  check(heard, "ENTER", 1_000_000)
  check(office.ask(["POS {long_name(0)} 2 15,5", "REMOVE z0"]), "LEAVE", 10 + 99_999)
}

// A REDRAW needs room for the vans that change sides, and not for those that stay.
fn adjust_when_crowded(port: net.Port) {
  var feed = Client(port), office = Client(port)
  feed.park(20_000)
  for i in 0..100 {
    if office.ask(["AREA z{i} {strip(0, 19_000)}"]) == ["ERR full"] {
      heard = office.ask(["REDRAW z0 {strip(10, 19_010)}"])
      check(heard, "LEAVE", 10)
      return check(heard, "ENTER", 10)
    }
  }

  panic("memory never filled up")
}

fn main() {
  few_dispatchers = Layout { dispatchers: 12, areas: 5000, vans: 5000 }
  for arrival in [Arrival.appear, :drive_in] {
    with_memory("192M", port => fill_areas(port, few_dispatchers, arrival))
  }

  many_dispatchers = Layout { dispatchers: 60, areas: 1000, vans: 1000 }
  for arrival in Arrival.all {
    with_memory("192M", port => fill_areas(port, many_dispatchers, arrival))
  }

  // README.md gives these figures.
  for (areas, vans) in [(1000, 32_000), (12_500, 18_000)] {
    with_memory("64M", port => fill_areas(port, Layout { dispatchers: 1, areas, vans }, :appear))
  }

  with_memory("512M", most_visits)
  with_memory("64M", adjust_when_crowded)
}

// A large number of areas takes its own room on the built server, and not the fleet's.
import net
import ./harness { Client, check, with_memory, zones }

// Named dispatchers that each have the same row of areas. There's one visit for each van and
// dispatcher.
pub data Layout { dispatchers: Size, areas: Size, vans: Size }

// How the vans come to be inside.
pub type Arrival = appear | drive_in

fn Layout.positions(self, time: Int, y: Int) -> List<Text> {
  List.filled_by(@vans, i => "POS v{i} {time} {i % @areas * 20 + 5},{y}")
}

fn Layout.open(self, port: net.Port) -> List<Client> {
  List.filled_by(@dispatchers, i => {
    var office = Client(port)
    office.expect_ok(["OPEN d{i} k"])
    office.expect_ok(zones(@areas))
    office
  })
}

// Every van is accepted, and every dispatcher hears of it.
pub fn fill_areas(port: net.Port, layout: Layout, arrival: Arrival) {
  var feed = Client(port)
  if arrival is :drive_in { feed.expect_ok(layout.positions(time: 0, y: -5)) }
  var offices = layout.open(port), heard = 0
  for batch in layout.positions(time: 1, y: 5).chunks(500) {
    feed.expect_ok(batch)
    heard += batch.size
    for edit office in offices {
      lines = office.ask(["ACK {heard}"])
      check(lines, "ENTER", batch.size)
      check(lines, "OK", 1)
    }
  }
}

fn main() {
  for arrival in Arrival.all {
    with_memory(
      "192M",
      port => fill_areas(port, Layout { dispatchers: 12, areas: 5000, vans: 5000 }, arrival),
    )
  }
}

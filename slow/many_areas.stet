// Puts the largest fleet in the most areas, which takes about a quarter of an hour. The gate
// doesn't run this:
//
//     stet build && PROGRAM=tmp/main PORT=9000 stet run slow/many_areas.stet
import /test/harness { with_memory }
import /test/memory_capacity { Arrival, Layout, fill_areas }

fn main() {
  layout = Layout { dispatchers: 10, areas: 12_500, vans: 100_000 }
  for arrival in [Arrival.appear, :drive_in] {
    with_memory("512M", port => fill_areas(port, layout, arrival))
  }
}

// Fills memory with waiting notices, at every stage of a doubling. The gate doesn't run this:
//
//     stet build && PROGRAM=tmp/main PORT=9000 stet run slow/queues.stet
import /test/harness { with_memory }
import /test/memory_reserve { queues_grow_together }

fn main() {
  for count in 24..48 by 3 {
    with_memory("16M", port => queues_grow_together(port, count))
  }
}

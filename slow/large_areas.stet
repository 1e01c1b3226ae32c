// Adds large areas under a range of limits, so that at one they only just fit. The gate doesn't run
// this:
//
//     stet build && PROGRAM=tmp/main PORT=9000 stet run slow/large_areas.stet
import /test/memory_refusal { cross_after_large_areas }
import /test/scene { with_scene }

fn main() {
  with_scene("104M", scene => cross_after_large_areas(edit scene))
  with_scene("112M", scene => cross_after_large_areas(edit scene))
  with_scene("120M", scene => cross_after_large_areas(edit scene))
  with_scene("128M", scene => cross_after_large_areas(edit scene))
  with_scene("136M", scene => cross_after_large_areas(edit scene))
  with_scene("144M", scene => cross_after_large_areas(edit scene))
}

// The shapes and the AREA commands that the scripts share.

// A name of the greatest length, for an area or a vehicle.
pub fn long_name(number: Int) -> Text { number.zero_pad(64) }

pub fn box_at(x: Int) -> Text { "{x},0 {x + 10},0 {x + 10},10 {x},10" }

// Areas in a row, which don't overlap. The middle of z0 is at 5,5, that of z1 at 25,5, and so on.
pub fn zones(count: Size) -> List<Text> { List.filled_by(count, i => "AREA z{i} {box_at(20 * i)}") }

// Areas that all cover the square at 0, so a vehicle that's there takes some memory in each.
pub fn stacked_areas(count: Size) -> List<Text> {
  List.filled_by(count, i => "AREA z{i} 0,0 10,0 10,10 0,10")
}

// The names of those areas, in the order of their notices.
pub fn area_names(areas: Size) -> List<Text> { List.filled_by(areas, i => "z{i}").sorted() }

// An area with 2,000 corners. The line y = 500 goes in or out of it 1,998 times.
pub fn saw(name: Str) -> Text {
  teeth = List.filled_by(1999, i => "{i * 100},{i % 2 * 1000}")
  "AREA {name} MARGIN 1 {teeth.join(" ")} 100000,-1000"
}

// A rectangle over the line y = 5, where the vans are.
pub fn strip(from: Int, to: Int) -> Text { "{from},0 {to},0 {to},10 {from},10" }

// A shape with this many corners, well clear of the vans.
pub fn zigzag(corners: Size) -> Text {
  teeth = List.filled_by(corners - 2, i => "{i * 100},{1000 + i % 2 * 1000}")
  "{teeth.join(" ")} {corners * 100},500 -100,500"
}

// Points on the whole-number grid.

// With this limit, the cross product of two differences between points fits in an Int.
pub type Coordinate = Int where -1_000_000_000 <= it <= 1_000_000_000

pub data Point { x: Coordinate, y: Coordinate }

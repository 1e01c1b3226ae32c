// Points on the whole-number grid.

// With this limit, the cross product of two differences between points fits in an Int.
pub type Coordinate = Int where -1_000_000_000 <= it <= 1_000_000_000

pub data Point { x: Coordinate, y: Coordinate }

// How far from an area a vehicle may stray along each axis, and still count as being in it.
pub type Margin = Int where 0 <= it <= 100_000_000

// A straight line with both of its ends, which may be the same point.
pub data Segment { from: Point, to: Point }

pub fn Segment.dx(self) -> Int { @to.x - @from.x }
pub fn Segment.dy(self) -> Int { @to.y - @from.y }

// This is positive to the left of the segment's line, negative to its right and zero on it. It
// grows in proportion to the distance from the line.
pub fn Segment.side(self, point: Point) -> Int {
  claim result.abs() <= 8_000_000_000_000_000_000

  @dx() * (point.y - @from.y) - @dy() * (point.x - @from.x)
}

// Whether some part of the segment is within the margin of the point, along both axes.
pub fn Segment.is_near(self, point: Point, margin: Margin) -> Bool {
  @bounds().is_near(point.bounds(), margin)
    and @side(point).abs() <= margin * (@dx().abs() + @dy().abs())
}

// The smallest upright rectangle around some points.
pub data Bounds { low: Point, high: Point }

pub fn Point.bounds(self) -> Bounds { Bounds { low: self, high: self } }

pub fn Segment.bounds(self) -> Bounds { @from.bounds().including(@to) }

pub fn Bounds.including(self, point: Point) -> Bounds {
  Bounds {
    low: Point { x: min(@low.x, point.x), y: min(@low.y, point.y) },
    high: Point { x: max(@high.x, point.x), y: max(@high.y, point.y) },
  }
}

pub fn Bounds.has(self, point: Point) -> Bool {
  @low.x <= point.x <= @high.x and @low.y <= point.y <= @high.y
}

pub fn Bounds.is_near(self, other: Bounds, margin: Margin) -> Bool {
  @low.x - margin <= other.high.x
    and other.low.x <= @high.x + margin
    and @low.y - margin <= other.high.y
    and other.low.y <= @high.y + margin
}

import ./grid { Coordinate, Point }

fn segment(x1: Coordinate, y1: Coordinate, x2: Coordinate, y2: Coordinate) -> Segment {
  Segment { from: Point { x: x1, y: y1 }, to: Point { x: x2, y: y2 } }
}

fn lowest_terms(at: Fraction) -> Text {
  divisor = at.part.gcd(at.whole)
  "{at.part / divisor}/{at.whole / divisor}"
}

fn stretch(path: Segment, edge: Segment, margin: Margin) -> Text {
  span = near_edge(path, edge, margin) else return "none"
  "{lowest_terms(span.start)} to {lowest_terms(span.end)}"
}

test "a path crosses, touches, follows or misses an edge" {
  path = segment(0, 0, 10, 0)
  expect stretch(path, segment(3, -1, 4, 1), 0) == "7/20 to 7/20"
  expect stretch(path, segment(10, 0, 12, 5), 0) == "1/1 to 1/1"
  expect stretch(path, segment(12, 0, 4, 0), 0) == "2/5 to 1/1"
  expect stretch(path, segment(11, 0, 12, 0), 0) == "none"
  expect stretch(path, segment(0, 1, 10, 1), 0) == "none"
}

test "a margin reaches as far along each axis" {
  path = segment(0, 0, 10, 0)
  expect stretch(path, segment(5, 2, 5, 9), 1) == "none"
  expect stretch(path, segment(5, 2, 5, 9), 2) == "3/10 to 7/10"
  expect stretch(path, segment(0, -5, 10, 5), 1) == "3/10 to 7/10"
}

test "nothing overflows between the corners of the grid" {
  low = -1_000_000_000
  high = 1_000_000_000
  path = segment(low, low, high, high)
  expect stretch(path, segment(low, high, high, low), 0) == "1/2 to 1/2"
  expect stretch(path, segment(low, high, high, low), 100_000_000) == "9/20 to 11/20"
}

// Shapes for the other tests.
import ./grid { Coordinate, Point, Segment }
import ./polygon { Polygon, Ring }

// Reads a point such as "3,4".
pub fn point(text: Str) -> Point {
  (x, y) = text.cut(',')
  Point { x: coordinate(x), y: coordinate(y else panic("no comma")) }
}

fn coordinate(text: Str) -> Coordinate { text.to_int() else panic("not a number") }

pub fn ring(text: Str) -> Ring { text.words().map(word => point(word)) }

// Reads an outline, and then a hole after each slash.
pub fn shape(text: Str) -> Polygon {
  rings = text.split('/').map(part => ring(part))
  Polygon(rings[0], rings[1..])
}

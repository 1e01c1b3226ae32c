import ./shapes { point, shape }

const square = "0,0 10,0 10,10 0,10"

test "a ring may run either way, repeat a corner, or have one in the middle of a side" {
  expect shape(square).edges.size == 4
  expect shape("0,10 10,10 10,0 0,0").edges.size == 4
  expect shape("0,0 10,0 10,0 10,10 0,10 0,0").edges.size == 4
  expect shape("0,0 5,0 10,0 10,10 0,10").edges.size == 5
}

test "a polygon has its holes' edges, and its outline's bounds" {
  polygon = shape("5,-3 12,10 -1,9 / 5,1 6,3 5,3 / 4,5 6,5 5,7")
  expect polygon.edges.size == 9
  expect polygon.bounds == Bounds { low: point("-1,-3"), high: point("12,10") }
}

test "an outline that encloses nothing, or meets itself, is refused" {
  text = each(
    "",
    "0,0 0,0 0,0",
    "0,0 5,5 0,0",
    "0,0 5,5 9,9",
    "0,0 10,10 10,0 0,10",          // a bow tie
    "0,0 10,0 15,0 10,0 10,10",     // a spike
    "0,0 10,0 10,10 5,0 0,10",      // a corner on an edge
    "0,0 5,5 10,0 10,10 5,5 0,10",  // a corner that's used twice
    "{square} {square}",
  )
  expect shape(text) fails BadShape {}
}

test "a hole has to be well formed, inside the outline, and clear of the others" {
  holes = each(
    "",
    "1,1 2,2 3,3",
    "20,20 30,20 30,30",              // outside
    "-5,-5 50,-5 -5,50",              // around the outline
    "5,5 15,5 5,8",                   // across the outline
    "5,5 10,5 5,8",                   // touching it
    "1,1 6,1 6,6 1,6 / 5,5 8,5 8,8",  // overlapping
    "1,1 9,1 9,9 1,9 / 4,4 6,4 6,6",  // one in the other
    "4,4 6,4 6,6 / 1,1 9,1 9,9 1,9",
  )
  expect shape("{square} / {holes}") fails BadShape {}
}

test "a triangle is accepted exactly when its corners aren't in line" (
  a: Point,
  b: Point,
  c: Point,
) {
  is_accepted = (Polygon([a, b, c]).edges.size == 3) catch _ { false }
  expect is_accepted == (i128(b.x - a.x) * (c.y - a.y) != i128(b.y - a.y) * (c.x - a.x))
}

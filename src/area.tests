import ./shapes { ring, shape }

const square = "0,0 10,0 10,10 0,10"
const frame = "0,0 10,0 10,10 0,10 / 3,3 7,3 7,7 3,7"

// Drives a vehicle from nowhere through the points, and returns each crossing with its place.
fn drive(polygon: Str, route: Str, margin: Margin = 0) -> Text {
  area = Area { polygon: shape(polygon), margin }
  points = ring(route)
  var found = List<Text>()
  for index, to in points {
    path = Segment { from: points[max(index - 1, 0)], to }
    for crossing in area.crossings(path, was_inside: found.size % 2 == 1) {
      share = F64(crossing.at.part) / F64(crossing.at.whole)
      x = F64(path.from.x) + F64(path.dx()) * share
      y = F64(path.from.y) + F64(path.dy()) * share
      found.push("{crossing.direction.name} {x.to_fixed(1)},{y.to_fixed(1)}")
    }
  }

  found.join("; ")
}

test "a vehicle enters, stays and leaves" {
  expect drive(square, "-5,5 5,5 6,6 6,6 16,6") == "enter 0.0,5.0; leave 10.0,6.0"
  expect drive(square, "5,5") == "enter 5.0,5.0"
  expect drive(square, "-1,-1 11,-1 11,11") == ""
}

test "a pass is noticed with both ends outside, however brief" {
  expect drive(square, "-1,8 2,11") == "enter 0.0,9.0; leave 1.0,10.0"
  expect drive(square, "-1,9 1,11") == "enter 0.0,10.0; leave 0.0,10.0"
  expect drive(square, "-5,0 15,0") == "enter 0.0,0.0; leave 10.0,0.0"
  expect drive(square, "-5,-5 15,15") == "enter 0.0,0.0; leave 10.0,10.0"
}

test "a path across the whole grid hits or misses a corner by less than a billionth" {
  route = "-1000000000,-999999999 1000000000,1000000000"
  below = "999999999,999999999 999999999,0 0,0"
  expect drive(below, route) == ""
  expect drive("999999999,999999999 0,999999999 0,5", route).count("enter") == 1
}

test "the boundary is inside" {
  expect drive(square, "-5,5 0,5 0,6 5,6 10,6") == "enter 0.0,5.0"
  expect drive(square, "0,5 -5,5") == "enter 0.0,5.0; leave 0.0,5.0"
}

test "a hole is outside, but its boundary isn't" {
  expect drive(frame, "-5,5 15,5") == "enter 0.0,5.0; leave 3.0,5.0; enter 7.0,5.0; leave 10.0,5.0"
  expect drive(frame, "5,5 4,6") == ""
  expect drive(frame, "1,3 9,3") == "enter 1.0,3.0"
}

test "a margin stops the flicker of a van that's parked on the boundary" {
  jitter = "-1,5 1,5 -1,4 1,6 -2,5 0,5"
  expect drive(square, jitter).count("enter") == 3
  expect drive(square, jitter, margin: 2) == "enter 0.0,5.0"
  expect drive(square, "{jitter} -3,5", margin: 2) == "enter 0.0,5.0; leave -2.0,5.0"
}

test "coming within the margin isn't entering" {
  expect drive(square, "-9,5 -1,5 -1,20", margin: 2) == ""
}

test "a vehicle leaves in a hole only if it gets beyond the margin there" {
  expect drive(frame, "1,5 9,5", margin: 2) == "enter 1.0,5.0"
  expect drive(frame, "1,5 9,5", margin: 1) == "enter 1.0,5.0; leave 4.0,5.0; enter 7.0,5.0"
}

test "a vehicle that's only within the margin of a new shape stays on the side that it was on" {
  area = Area { polygon: shape(frame), margin: 1 }
  was_inside = each(true, false)
  for point in ring("0,0 1,5 3,5") { expect area.counts_inside(point, was_inside) }
  for point in ring("-1,-1 11,5 4,5") { expect area.counts_inside(point, was_inside) == was_inside }
  for point in ring("-2,0 11,12 5,5") { expect not area.counts_inside(point, was_inside) }
}

import ./shapes { point }

test "a place on the way is rounded to the nearest whole numbers" {
  trip = Trip {
    from: Position { time: 100, point: point("0,0") },
    to: Position { time: 110, point: point("5,-5") },
  }

  expect trip.position_at(Fraction { part: 1, whole: 3 })
    == Position { time: 103, point: point("2,-2") }
  expect trip.position_at(Fraction { part: 1, whole: 2 })
    == Position { time: 105, point: point("3,-2") }
}

test "a trip's places run from its first position to its last" (trip: Trip, at: Fraction) {
  expect trip.position_at(span.path_start) == trip.from
  expect trip.position_at(span.path_end) == trip.to
  expect trip.from.time <= trip.position_at(at).time <= trip.to.time
}

test "the longest trip doesn't overflow" {
  most = Int.max_value()
  trip = Trip {
    from: Position { time: 0, point: point("-1000000000,1000000000") },
    to: Position { time: most, point: point("1000000000,-1000000000") },
  }

  expect trip.position_at(Fraction { part: most - 1, whole: most })
    == Position { ..trip.to, time: most - 1 }
}

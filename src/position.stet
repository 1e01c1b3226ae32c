// Where a vehicle was, and when.
import ./grid { Point, Segment }
import ./span { Fraction }

// A reading of the vehicle's own clock, in any unit. It's only compared with the same vehicle's.
pub type Time = Int where it >= 0

pub data Position { time: Time, point: Point }

// The straight journey between two successive positions, at a steady speed.
pub data Trip { from: Position, to: Position } where from.time <= to.time

pub fn Trip.standing(position: Position) -> Trip { Trip { from: position, to: position } }

pub fn Trip.path(self) -> Segment { Segment { from: @from.point, to: @to.point } }

// Returns the nearest whole numbers to a place on the way.
pub fn Trip.position_at(self, at: Fraction) -> Position {
  claim never panics
  claim is_nearest(result.time, @from.time, @to.time, at)
  claim is_nearest(result.point.x, @from.point.x, @to.point.x, at)
  claim is_nearest(result.point.y, @from.point.y, @to.point.y, at)

  x = between(@from.point.x, @to.point.x, at)
  y = between(@from.point.y, @to.point.y, at)
  Position { time: between(@from.time, @to.time, at), point: Point { x, y } }
}

// A half is rounded up, so that a place has the same coordinates from either direction.
fn between(first: Int, last: Int, at: Fraction) -> Int {
  claim is_nearest(result, first, last, at)
  claim min(first, last) <= result <= max(first, last)

  offset = i128(last - first) * at.part
  first + Int((offset + at.whole / 2).floor_div(at.whole))
}

spec fn is_nearest(value: Int, first: Int, last: Int, at: Fraction) -> Bool {
  exact = first * at.whole + (last - first) * at.part
  -at.whole < 2 * (value * at.whole - exact) <= at.whole
}

pub proof fn time_goes_on(trip: Trip, earlier: Fraction, later: Fraction) {
  require not later.is_before(earlier)
  claim trip.position_at(earlier).time <= trip.position_at(later).time
}

// What a command does to a vehicle.
pub type Event = appeared(Position) | moved(Trip) | forgotten(Position)

// The vehicle's latest position before the event, and after it.
pub spec fn Event.earlier(self) -> Position? {
  match self {
    :appeared(_) => none
    :moved(trip) => trip.from
    :forgotten(latest) => latest
  }
}

pub spec fn Event.later(self) -> Position? {
  match self {
    :appeared(first) => first
    :moved(trip) => trip.to
    :forgotten(_) => none
  }
}

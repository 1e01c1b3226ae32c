// Where a vehicle was, and when.
import ./grid { Point }

// A reading of the vehicle's own clock, in any unit. It's only compared with the same vehicle's.
pub type Time = Int where it >= 0

pub data Position { time: Time, point: Point }

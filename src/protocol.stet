// The lines that clients send. README.md describes them.
import ./grid { Coordinate, Point }
import ./position { Position, Time }

const name_bytes = ascii_set_where(c => c is 'a'..='z' | 'A'..='Z' | '0'..='9' | '_' | '-' | '.')

// The name of a vehicle or an area. It's repeated in notices, so it can't hold a space or a
// newline.
pub type Name = Text where 1 <= it.size <= 64 and it.bytes.all(byte => name_bytes.has(byte))

pub type Command = position(vehicle: Name, position: Position) | ping

// Why a command changed nothing. The reply is ERR and the case's name.
pub type Refusal =
  | syntax  // A word is missing, left over or of the wrong form.
  | range   // A number is outside its limits.
  | stale   // The position is no later than the vehicle's latest.
  | full    // The broker has no room for it.

// Returns none if the line doesn't even begin with a command's word.
pub fn parse(line: [u8]) -> Command? {
  words = (try line.utf8()).words().list()
  verb = words.first() else fail Refusal.syntax
  arguments = words[1..]
  match verb {
    "POS" => {
      [vehicle, time, point] = arguments else fail Refusal.syntax
      :position(parse_name(vehicle), Position { time: parse_time(time), point: parse_point(point) })
    }
    "PING" => if arguments.is_empty() { :ping } else { fail Refusal.syntax }
    else => none
  }
}

fn parse_name(word: Str) -> Name { Name.of(word) else fail Refusal.syntax }

fn parse_time(word: Str) -> Time { Time.of(parse_int(word)) else fail Refusal.range }

fn parse_point(word: Str) -> Point {
  (x, y) = word.cut(',')
  Point { x: parse_coordinate(x), y: parse_coordinate(y else fail Refusal.syntax) }
}

fn parse_coordinate(word: Str) -> Coordinate {
  Coordinate.of(parse_int(word)) else fail Refusal.range
}

fn parse_int(word: Str) -> Int {
  digits = word.trim_prefix("-")
  if digits.is_empty() or not digits.bytes.all(byte => byte.is_digit()) { fail Refusal.syntax }
  word.to_int() else fail Refusal.range
}

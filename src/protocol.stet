// The lines that clients send, and the notices that they get. README.md describes them.
import ./area { Direction }
import ./grid { Coordinate, Margin, Point }
import ./polygon { Ring }
import ./position { Position, Time }

// This bounds the time that it takes to check a shape, and to compare a path with it.
const max_corners = 2000

const name_bytes = ascii_set_where(c => c is 'a'..='z' | 'A'..='Z' | '0'..='9' | '_' | '-' | '.')

// The name of a vehicle or an area. It's repeated in notices, so it can't hold a space or a
// newline. A subscription's name and key have the same form.
pub type Name = Text where 1 <= it.size <= 64 and it.bytes.all(byte => name_bytes.has(byte))

pub data Credentials { name: Name, key: Name }

// A named subscription's notices count from 1, so 0 stands for none of them.
pub type NoticeNumber = Int where it >= 0

pub type Command =
  | position(vehicle: Name, position: Position)
  | forget(vehicle: Name)
  | add_area(name: Name, drawing: Drawing)
  | redraw_area(name: Name, drawing: Drawing)
  | remove_area(name: Name)
  | open(credentials: Credentials)
  | acknowledge(number: NoticeNumber)
  | resume(credentials: Credentials, number: NoticeNumber)
  | close
  | ping

// An area as a client gave it, before its shape is checked.
pub data Drawing { outline: Ring, holes: List<Ring>, margin: Margin }

// Why a command changed nothing. The reply is ERR and the case's name.
pub type Refusal =
  | syntax   // A word is missing, left over or of the wrong form.
  | range    // A number is outside its limits, or an area has too many corners.
  | stale    // The position is no later than the latest, or a later notice was acknowledged.
  | shape    // A ring encloses nothing or meets a ring, or a hole is out of place.
  | exists   // This connection already has an area of that name, or a subscription has the name.
  | unknown  // There is no such vehicle, or this connection has no such area or subscription.
  | full     // The broker has no room for it.
  | busy     // This connection is already a subscriber.

// Why a notice was sent.
pub type Cause =
  | crossed    // The vehicle's path went in or out.
  | appeared   // Its first position is in the area.
  | added      // It was already there when the area was added.
  | redrawn    // The area's new shape took it in, or left it out.
  | removed    // It was still there when the area was removed.
  | forgotten  // It was there when a client had the broker forget it.

pub data Notice { direction: Direction, area: Name, vehicle: Name, at: Position, cause: Cause }

pub fn Notice.line(self) -> Text {
  verb = match @direction {
    :enter => "ENTER"
    :leave => "LEAVE"
  }

  "{verb} {@area} {@vehicle} {@at.time} {@at.point.x},{@at.point.y} {@cause.name}\n"
}

// The line that a named subscription gets.
pub fn Notice.numbered_line(self, number: Int) -> Text { "{@line().trim_suffix("\n")} {number}\n" }

pub fn first_word(line: [u8]) -> [u8]? { line.words().first() }

// Returns none if the line doesn't even begin with a command's word.
pub fn parse(line: [u8]) -> Command? {
  text = line.utf8_lossy()  // No word may hold the character that stands for a bad byte.
  words = text.words().list()
  verb = words.first() else fail Refusal.syntax
  arguments = words[1..]
  match verb {
    "POS" => {
      [vehicle, time, point] = arguments else fail Refusal.syntax
      :position(parse_name(vehicle), Position { time: parse_time(time), point: parse_point(point) })
    }
    "AREA" => {
      name = arguments.first() else fail Refusal.syntax
      :add_area(parse_name(name), parse_drawing(arguments[1..]))
    }
    "REDRAW" => {
      name = arguments.first() else fail Refusal.syntax
      :redraw_area(parse_name(name), parse_drawing(arguments[1..]))
    }
    "FORGET" => :forget(parse_only_name(arguments))
    "REMOVE" => :remove_area(parse_only_name(arguments))
    "OPEN" => {
      [name, key] = arguments else fail Refusal.syntax
      :open(parse_credentials(name, key))
    }
    "ACK" => {
      [number] = arguments else fail Refusal.syntax
      :acknowledge(parse_notice_number(number))
    }
    "RESUME" => {
      [name, key, number] = arguments else fail Refusal.syntax
      :resume(parse_credentials(name, key), parse_notice_number(number))
    }
    "CLOSE" => if arguments.is_empty() { :close } else { fail Refusal.syntax }
    "PING" => if arguments.is_empty() { :ping } else { fail Refusal.syntax }
    else => none
  }
}

fn parse_drawing(words: [Str]) -> Drawing {
  if words is ["MARGIN", number, ..] {
    parse_rings(words[2..], Margin.of(parse_int(number)) else fail Refusal.range)
  } else {
    parse_rings(words, margin: 0)
  }
}

fn parse_rings(words: [Str], margin: Margin) -> Drawing {
  rings = words.split_where(word => word == "HOLE").map(ring => ring.map(word => parse_point(word)))
  if rings.sum(ring => ring.size) > max_corners { fail Refusal.range }
  Drawing { outline: rings[0], holes: rings[1..], margin }
}

fn parse_only_name(words: [Str]) -> Name {
  [word] = words else fail Refusal.syntax
  parse_name(word)
}

fn parse_name(word: Str) -> Name { Name.of(word) else fail Refusal.syntax }

fn parse_credentials(name: Str, key: Str) -> Credentials {
  Credentials { name: parse_name(name), key: parse_name(key) }
}

fn parse_notice_number(word: Str) -> NoticeNumber {
  NoticeNumber.of(parse_int(word)) else fail Refusal.range
}

fn parse_time(word: Str) -> Time { Time.of(parse_int(word)) else fail Refusal.range }

fn parse_point(word: Str) -> Point {
  (x, y) = word.cut(',')
  Point { x: parse_coordinate(x), y: parse_coordinate(y else fail Refusal.syntax) }
}

fn parse_coordinate(word: Str) -> Coordinate {
  Coordinate.of(parse_int(word)) else fail Refusal.range
}

fn parse_int(word: Str) -> Int {
  digits = word.trim_prefix("-")
  if digits.is_empty() or not digits.bytes.all(byte => byte.is_digit()) { fail Refusal.syntax }
  word.to_int() else fail Refusal.range
}

import ./shapes { ring }

test "a position reads back as it was written" (position: Position) {
  line = "POS van-1 {position.time} {position.point.x},{position.point.y}"
  expect parse(line) == :position("van-1", position)
}

test "a malformed position is refused" {
  line = each(
    "",
    "POS",
    "POS van 1",
    "POS van 1 2",
    "POS van 1 2,",
    "POS van 1 2,3,4",
    "POS van 1 2,3 4",
    "POS van 1 2.5,3",
    "POS van - 2,3",
    "POS v\u{1b}n 1 2,3",
    "PING me",
  )
  expect parse(line) fails :syntax
}

test "numbers and names have limits" {
  expect parse("POS van 9223372036854775807 1000000000,-1000000000") is not none
  expect parse("POS van 9223372036854775808 0,0") fails :range
  expect parse("POS van -1 0,0") fails :range
  expect parse("POS van 1 1000000001,0") fails :range
  expect parse("POS van 1 0,-1000000001") fails :range
  expect parse("POS {"v".repeat(64)} 1 0,0") is not none
  expect parse("POS {"v".repeat(65)} 1 0,0") fails :syntax
}

expect parse("HELO example") is none
expect parse([0xff]) is none

test "whatever follows a command's word, the line is accepted or refused" (rest: List<u8>) {
  verb = each("POS", "AREA", "REDRAW", "FORGET", "REMOVE", "PING", "OPEN", "ACK", "RESUME", "CLOSE")
  is_command = (parse(concat([verb, " ", rest])) is not none) catch _ { true }
  expect is_command
}

test "no line causes a panic" (line: List<u8>) {
  _ = parse(line) catch _ { none }
}

test "an area has an outline, and may have a margin and holes" {
  outline = ring("0,0 9,0 0,9")
  expect parse("AREA a 0,0 9,0 0,9") == :add_area("a", Drawing { outline, holes: [], margin: 0 })
  expect parse("AREA a MARGIN 3 0,0 9,0 0,9 HOLE 1,1 2,2 HOLE 3,3")
    == :add_area("a", Drawing { outline, holes: [ring("1,1 2,2"), ring("3,3")], margin: 3 })
  expect parse("AREA a") == :add_area("a", Drawing { outline: [], holes: [], margin: 0 })
}

test "a malformed or oversized area is refused" {
  expect parse(
    each("AREA", "AREA 0,0 9,0 0,9", "AREA a MARGIN", "AREA a 0,0 MARGIN 1")
  ) fails :syntax
  expect parse("AREA a MARGIN -1 0,0") fails :range
  expect parse("AREA a MARGIN 100000001 0,0") fails :range
  expect parse("AREA a MARGIN 100000000{" 0,0".repeat(2000)}") is not none
  expect parse("AREA a{" 0,0".repeat(2000)} HOLE 1,1") fails :range
}

test "a REDRAW has an AREA's form and limits" {
  drawing = Drawing { outline: ring("0,0 9,0 0,9"), holes: [ring("1,1 2,2")], margin: 0 }
  expect parse("REDRAW a 0,0 9,0 0,9 HOLE 1,1 2,2") == :redraw_area("a", drawing)
  expect parse("REDRAW a MARGIN 3 0,0 9,0 0,9 HOLE 1,1 2,2")
    == :redraw_area("a", Drawing { ..drawing, margin: 3 })
  expect parse(each("REDRAW", "REDRAW 0,0 9,0 0,9", "REDRAW a MARGIN")) fails :syntax
  expect parse("REDRAW a MARGIN 100000001 0,0") fails :range
  expect parse("REDRAW a{" 0,0".repeat(2000)} HOLE 1,1") fails :range
}

expect parse("FORGET van") == :forget("van")
expect parse("REMOVE depot") == :remove_area("depot")
expect parse("FORGET") fails :syntax
expect parse("REMOVE a b") fails :syntax

expect parse("OPEN desk k1") == :open(Credentials { name: "desk", key: "k1" })
expect parse("ACK 0") == :acknowledge(0)
expect parse("ACK 9223372036854775807") == :acknowledge(Int.max_value())
expect parse("RESUME desk k1 7") == :resume(Credentials { name: "desk", key: "k1" }, 7)
expect parse("CLOSE") == :close

test "a malformed command about a subscription is refused" {
  line =
    each("OPEN desk", "OPEN desk k1 0", "OPEN desk k!", "ACK", "ACK 1 2", "ACK one", "CLOSE desk")
  expect parse(line) fails :syntax
  expect parse("OPEN desk {"k".repeat(65)}") fails :syntax
  expect parse(each("RESUME desk k1", "RESUME desk k! -1", "RESUME desk k1 0 0")) fails :syntax
  expect parse(each("RESUME desk k1 -1", "ACK -1", "ACK 9223372036854775808")) fails :range
}

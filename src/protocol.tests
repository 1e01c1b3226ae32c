test "a position reads back as it was written" (position: Position) {
  line = "POS van-1 {position.time} {position.point.x},{position.point.y}"
  expect parse(line) == :position("van-1", position)
}

test "a malformed position is refused" {
  line = each(
    "",
    "POS",
    "POS van 1",
    "POS van 1 2",
    "POS van 1 2,",
    "POS van 1 2,3,4",
    "POS van 1 2,3 4",
    "POS van 1 2.5,3",
    "POS van - 2,3",
    "POS v\u{1b}n 1 2,3",
    "PING me",
  )
  expect parse(line) fails :syntax
}

test "numbers and names have limits" {
  expect parse("POS van 9223372036854775807 1000000000,-1000000000") is not none
  expect parse("POS van 9223372036854775808 0,0") fails :range
  expect parse("POS van -1 0,0") fails :range
  expect parse("POS van 1 1000000001,0") fails :range
  expect parse("POS van 1 0,-1000000001") fails :range
  expect parse("POS {"v".repeat(64)} 1 0,0") is not none
  expect parse("POS {"v".repeat(65)} 1 0,0") fails :syntax
}

expect parse("HELO example") is none
expect parse([0xff]) is none

test "no line causes a panic" (line: List<u8>) {
  _ = parse(line) catch _ { none }
}

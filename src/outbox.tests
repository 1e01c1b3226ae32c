import ./grid { Point }
import ./position { Position }

fn arrival(time: Size) -> Notice {
  at = Position { time, point: Point { x: 0, y: 0 } }
  Notice { direction: :enter, area: "a", vehicle: "v", at, cause: :added }
}

type Few = Int where 0 <= it <= 12
type Step = add(Few) | send | acknowledge(Few) | resume(Few) | shrink

test "a numbered outbox matches a list that forgets nothing" (steps: List<Step>) {
  var outbox = Outbox(is_numbered: true), lines = List<Text>(), sent = 0, acknowledged = 0
  for step in steps {
    match step {
      :add(count) => {
        outbox.add(List.filled_by(count, time => arrival(time)))
        for time in 0..count { lines.push("ENTER a v {time} 0,0 added {lines.size + 1}\n") }
      }
      :send => {
        var text = outbox.take_piece()
        while outbox.due > 0 { text.add(outbox.take_piece()) }
        expect text == lines[sent..].join("")
        sent = lines.size
      }
      :acknowledge(number) | :resume(number) if number > lines.size => {
        expect outbox.acknowledge(number) fails :range
        expect outbox.resume_after(number) fails :range
      }
      :acknowledge(number) | :resume(number) if number < acknowledged => {
        expect outbox.acknowledge(number) fails :stale
        expect outbox.resume_after(number) fails :stale
      }
      :acknowledge(number) => {
        outbox.acknowledge(number)
        acknowledged = number
      }
      :resume(number) => {
        outbox.resume_after(number)
        acknowledged = number
        sent = number
      }
      :shrink => outbox.shrink()
    }

    while outbox.free_some() {}
    kept = lines[min(sent, acknowledged)..]
    expect outbox.rows() == kept.size and outbox.batches.size() == kept.size
    expect outbox.bytes_kept() == kept.join("").size
    expect outbox.behind() == lines[acknowledged..].join("").size
  }
}

test "taking a piece frees all of its batches, however short they are" {
  var outbox = Outbox()
  for _ in 0..5000 { outbox.add([arrival(0)]) }
  while outbox.backlog > 0 {
    rows = outbox.rows()
    taken = outbox.take_piece().count("\n")
    expect outbox.rows() == rows - taken
  }
}

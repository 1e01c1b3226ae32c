// Resumes named subscriptions on the built server, at large sizes and over links that break.
import tasks
import ./harness { Client, check, saw }
import ./scene { Scene, area_names, shuttle_notices, shuttle_position, stacked_areas, with_scene }

fn numbered(notices: [Text]) -> List<Text> {
  List.filled_by(notices.size, i => "{notices[i]} {i + 1}")
}

// What a subscription with 100 stacked areas hears of the shuttle's first positions.
fn shuttle_history(positions: Size) -> List<Text> {
  names = area_names(100)
  text = List.filled_by(positions, time => shuttle_notices(names, time)).join("")
  numbered(text.lines().map(line => "{line}"))
}

fn resume_once(scene: Scene, name: Str, number: Int) -> List<Text> {
  var holder = Client(scene.port)
  holder.ask(["RESUME {name} k1 {number}"])
}

fn stay_away(edit scene: Scene) {
  _ = scene.open("desk", stacked_areas(100))
  for time in 0..500 { scene.move_shuttle(time) }
  if resume_once(scene, "desk", 0) != shuttle_history(500) + ["OK"] { panic("the notices differ") }

  for time in 500..2000 { scene.move_shuttle(time) }
  if resume_once(scene, "desk", 99_800) != ["ERR unknown"] { panic("it wasn't cut off") }
}

fn keep_acknowledging(edit scene: Scene) {
  var holder = scene.open("desk", stacked_areas(100))
  notices = shuttle_history(2000)
  scene.move_shuttle(0)
  for time in 1..2000 {
    scene.move_shuttle(time)
    holder.expect_lines("ACK {time * 200}", notices[(time - 1) * 200..time * 200] + ["OK"])
  }
}

fn fill_memory_while_away(edit scene: Scene) {
  for i in 0..60 { _ = scene.open("desk{i}", stacked_areas(100)) }
  for time in 0..300 { scene.move_shuttle(time) }

  everything = shuttle_history(300) + ["OK"]
  var survivors = 0
  for i in 0..60 {
    heard = resume_once(scene, "desk{i}", 0)
    if heard == ["ERR unknown"] { continue }
    if heard != everything { panic("the notices differ") }
    survivors += 1
  }

  if survivors == 0 { panic("every subscription was cut off") }
}

fn most_subscriptions(edit scene: Scene) {
  for i in 0..1000 { _ = scene.open("desk{i}", stacked_areas(100)) }
  scene.feed.expect_lines("OPEN another k1", ["ERR full"])
  for time in 0..3 { scene.move_shuttle(time) }

  everything = shuttle_history(3) + ["OK"]
  for i in 0..1000 {
    if resume_once(scene, "desk{i}", 0) != everything { panic("the notices differ") }
  }
}

// Room is kept for 3,000 notices at 16M. These are as long as any, and each has an area of its own.
fn largest_safe_commands(edit scene: Scene, overrun: Size) {
  (van, edge) = ("v".repeat(64), -1_000_000_000)
  areas = List.filled_by(300, i => "AREA {i.zero_pad(64)} {edge},{edge} -9,{edge} {edge},-9")
  for i in 0..10 { _ = scene.open("desk{i}", areas) }
  scene.feed.expect_lines("POS {van} 0 -1,-1", ["OK"])

  // The hogs' notices pile up until a new vehicle is refused, and then for a little longer.
  for i in 0..5 { _ = scene.open("hog{i}", stacked_areas(100)) }
  var tick = 0
  while scene.feed.ask(["POS probe{tick} 0 99,99"]) == ["OK"] {
    scene.move_shuttle(tick)
    tick += 1
  }

  for later in tick..tick + overrun { scene.move_shuttle(later) }

  scene.feed.expect_lines("POS {van} {Int.max_value()} {edge},{edge}", ["OK"])
  scene.feed.expect_lines("FORGET {van}", ["OK"])
}

// Each position would give these far more notices than memory can hold. That costs the feed
// nothing, nor a subscriber that's connected, nor a subscription that's away and gets few of them.
fn too_many_notices_while_away(edit scene: Scene, subscriptions: Size, areas: [Text]) {
  gate: List<Text> = ["AREA gate 0,0 10,0 10,500 0,500"]
  var holder = scene.open("held", gate)
  _ = scene.open("modest", gate)
  scene.feed.expect_lines("POS truck 0 -10,500", ["OK"])
  for i in 0..subscriptions { _ = scene.open("desk{i}", areas) }

  scene.feed.expect_lines("POS truck 0 300000,500", ["ERR stale"])
  probes = List.filled_by(subscriptions, i => "RESUME desk{i} k1 1")
  check(scene.feed.ask(probes), "ERR range", subscriptions)

  for time in 1..=4 {
    scene.feed.expect_lines("POS truck {time} {time % 2 * 300_010 - 10},500", ["OK"])
  }

  heard = holder.ask(["PING"])
  check(heard, "LEAVE gate truck", 4)
  if resume_once(scene, "modest", 0) != heard { panic("the notices differ") }
}

// Returns the whole notices in the first bytes that a connection gets.
fn first_notices(holder: Client, bytes: Size) -> List<Text> {
  var text = ""
  while text.size < bytes {
    text.add((holder.socket.next() else panic("the server hung up")).utf8_lossy())
  }

  text[..bytes].cut_last('\n').0.lines().filter(line => line != "OK").map(line => "{line}")
}

fn break_fifty_links(edit scene: Scene) {
  depot: List<Text> = ["AREA depot 0,0 10,0 10,10 0,10"]
  port = scene.port
  var holder = scene.open("desk", depot), unnamed = Client(port)
  check(unnamed.ask(depot), "OK", 1)

  var heard = List<Text>(), left_open = List<Client>()
  _ = tasks.all(
    () => {
      for round in 0..50 {
        if round > 0 { holder.socket.add("RESUME desk k1 {heard.size}\n".bytes) }
        heard.append(first_notices(holder, bytes: 2500 + round))
        broken = replace(edit holder, Client(port))
        if round % 2 == 0 { left_open.push(broken) }
      }
    },
    () => {
      var feed = Client(port)
      for time in 0..2000 { feed.expect_lines(shuttle_position(time), ["OK"]) }
    },
  )

  heard.append(holder.ask(["RESUME desk k1 {heard.size}"]))
  notices = unnamed.ask(["PING"]).filter(line => line != "OK")
  if notices.size != 3998 or heard != numbered(notices) + ["OK"] { panic("the notices differ") }
}

fn main() {
  with_scene("512M", scene => stay_away(edit scene))
  with_scene("512M", scene => keep_acknowledging(edit scene))
  with_scene("16M", scene => keep_acknowledging(edit scene))
  with_scene("64M", scene => fill_memory_while_away(edit scene))
  with_scene("1G", scene => most_subscriptions(edit scene))
  with_scene("64M", scene => break_fifty_links(edit scene))
  for overrun in 0..48 by 3 {
    with_scene("16M", scene => largest_safe_commands(edit scene, overrun))
  }

  saws = List.filled_by(24, i => saw(i.zero_pad(64)))
  strips = List.filled_by(100, i => "AREA z{i} 20,490 30,490 30,510 20,510")
  with_scene("16M", scene => too_many_notices_while_away(edit scene, 1, saws))
  with_scene("512M", scene => too_many_notices_while_away(edit scene, 10, saws))
  with_scene("64M", scene => too_many_notices_while_away(edit scene, 300, strips))
}

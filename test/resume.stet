// Resumes named subscriptions on the built server, at large sizes and over links that break.
import tasks
import ./areas { area_names, long_name, saw, stacked_areas }
import ./harness { Client, check, subscribe }
import ./scene { Scene, shuttle_notices, shuttle_position, with_scene }

fn numbered(notices: [Text]) -> List<Text> {
  List.filled_by(notices.size, i => "{notices[i]} {i + 1}")
}

// What a subscription with 100 stacked areas hears of the shuttle's first positions.
fn shuttle_history(positions: Size) -> List<Text> {
  names = area_names(100)
  text = List.filled_by(positions, time => shuttle_notices(names, time)).join("")
  numbered(text.lines().map(line => "{line}"))
}

fn resume_once(scene: Scene, name: Str, number: Int) -> List<Text> {
  var holder = Client(scene.port)
  holder.ask(["RESUME {name} k {number}"])
}

fn stay_away(edit scene: Scene) {
  _ = subscribe(scene.port, stacked_areas(100), "desk")
  for time in 0..500 { scene.move_shuttle(time) }
  if resume_once(scene, "desk", 0) != shuttle_history(500) + ["OK"] { panic("the notices differ") }

  for time in 500..2000 { scene.move_shuttle(time) }
  if resume_once(scene, "desk", 99_800) != ["ERR unknown"] { panic("it wasn't cut off") }
}

fn keep_acknowledging(edit scene: Scene) {
  var holder = subscribe(scene.port, stacked_areas(100), "desk")
  notices = shuttle_history(2000)
  scene.move_shuttle(0)
  for time in 1..2000 {
    scene.move_shuttle(time)
    holder.expect_lines("ACK {time * 200}", notices[(time - 1) * 200..time * 200] + ["OK"])
  }
}

fn fill_memory_while_away(edit scene: Scene) {
  for i in 0..60 { _ = subscribe(scene.port, stacked_areas(100), "desk{i}") }
  for time in 0..300 { scene.move_shuttle(time) }

  everything = shuttle_history(300) + ["OK"]
  var survivors = 0
  for i in 0..60 {
    heard = resume_once(scene, "desk{i}", 0)
    if heard == ["ERR unknown"] { continue }
    if heard != everything { panic("the notices differ") }
    survivors += 1
  }

  if survivors == 0 { panic("every subscription was cut off") }
}

fn most_subscriptions(edit scene: Scene) {
  for i in 0..1000 { _ = subscribe(scene.port, stacked_areas(100), "desk{i}") }
  scene.feed.expect_lines("OPEN another k", ["ERR full"])
  for time in 0..3 { scene.move_shuttle(time) }

  everything = shuttle_history(3) + ["OK"]
  for i in 0..1000 {
    if resume_once(scene, "desk{i}", 0) != everything { panic("the notices differ") }
  }
}

// Each position would give these far more notices than memory can hold. That costs the feed
// nothing, nor a subscriber that's connected, nor a subscription that's away and gets few of them.
fn too_many_notices_while_away(edit scene: Scene, subscriptions: Size, areas: [Text]) {
  gate: List<Text> = ["AREA gate 0,0 10,0 10,500 0,500"]
  var holder = subscribe(scene.port, gate, "held")
  _ = subscribe(scene.port, gate, "modest")
  scene.feed.expect_lines("POS truck 0 -10,500", ["OK"])
  for i in 0..subscriptions { _ = subscribe(scene.port, areas, "desk{i}") }

  scene.feed.expect_lines("POS truck 0 300000,500", ["ERR stale"])
  probes = List.filled_by(subscriptions, i => "RESUME desk{i} k 1")
  check(scene.feed.ask(probes), "ERR range", subscriptions)

  for time in 1..=4 {
    scene.feed.expect_lines("POS truck {time} {time % 2 * 300_010 - 10},500", ["OK"])
  }

  heard = holder.ask(["PING"])
  check(heard, "LEAVE gate truck", 4)
  if resume_once(scene, "modest", 0) != heard { panic("the notices differ") }
}

// Returns the whole notices in the first bytes that a connection gets.
fn first_notices(holder: Client, bytes: Size) -> List<Text> {
  var text = ""
  while text.size < bytes {
    text.add((holder.socket.next() else panic("the server hung up")).utf8_lossy())
  }

  text[..bytes].cut_last('\n').0.lines().filter(line => line != "OK").map(line => "{line}")
}

fn break_fifty_links(edit scene: Scene) {
  depot: List<Text> = ["AREA depot 0,0 10,0 10,10 0,10"]
  port = scene.port
  var holder = subscribe(scene.port, depot, "desk"), unnamed = subscribe(port, depot)

  var heard = List<Text>(), left_open = List<Client>()
  _ = tasks.all(
    () => {
      for round in 0..50 {
        if round > 0 { holder.socket.add("RESUME desk k {heard.size}\n".bytes) }
        heard.append(first_notices(holder, bytes: 2500 + round))
        broken = replace(edit holder, Client(port))
        if round % 2 == 0 { left_open.push(broken) }
      }
    },
    () => {
      var feed = Client(port)
      for time in 0..2000 { feed.expect_lines(shuttle_position(time), ["OK"]) }
    },
  )

  heard.append(holder.ask(["RESUME desk k {heard.size}"]))
  notices = unnamed.ask(["PING"]).filter(line => line != "OK")
  if notices.size != 3998 or heard != numbered(notices) + ["OK"] { panic("the notices differ") }
}

fn main() {
  with_scene("512M", scene => stay_away(edit scene))
  with_scene("512M", scene => keep_acknowledging(edit scene))
  with_scene("16M", scene => keep_acknowledging(edit scene))
  with_scene("64M", scene => fill_memory_while_away(edit scene))
  with_scene("1G", scene => most_subscriptions(edit scene))
  with_scene("64M", scene => break_fifty_links(edit scene))

  saws = List.filled_by(24, i => saw(long_name(i)))
  strips = List.filled_by(100, i => "AREA z{i} 20,490 30,490 30,510 20,510")
  with_scene("16M", scene => too_many_notices_while_away(edit scene, 1, saws))
  with_scene("512M", scene => too_many_notices_while_away(edit scene, 10, saws))
  with_scene("64M", scene => too_many_notices_while_away(edit scene, 300, strips))
}

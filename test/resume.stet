// Resumes named subscriptions on the built server, at large sizes and over links that break.
import net
import tasks
import ./areas { stacked_areas, zones }
import ./harness { Client, subscribe, with_memory }
import ./scene { Scene, numbered, shuttle_history, shuttle_position, with_scene }

fn stay_away(edit scene: Scene) {
  _ = subscribe(scene.port, stacked_areas(100), "desk")
  for time in 0..500 { scene.move_shuttle(time) }
  if scene.resume_once("desk", 0) != shuttle_history(500) + ["OK"] { panic("the notices differ") }

  for time in 500..2000 { scene.move_shuttle(time) }
  if scene.resume_once("desk", 99_800) != ["ERR unknown"] { panic("it wasn't cut off") }
}

fn keep_acknowledging(edit scene: Scene) {
  var holder = subscribe(scene.port, stacked_areas(100), "desk")
  notices = shuttle_history(2000)
  scene.move_shuttle(0)
  for time in 1..2000 {
    scene.move_shuttle(time)
    holder.expect_lines("ACK {time * 200}", notices[(time - 1) * 200..time * 200] + ["OK"])
  }
}

// Returns the whole notices in the first bytes that a connection gets.
fn first_notices(holder: Client, bytes: Size) -> List<Text> {
  var text = ""
  while text.size < bytes {
    text.add((holder.socket.next() else panic("the server hung up")).utf8_lossy())
  }

  text[..bytes].cut_last('\n').0.lines().filter(line => line != "OK").map(line => "{line}")
}

fn break_fifty_links(edit scene: Scene) {
  depot: List<Text> = ["AREA depot 0,0 10,0 10,10 0,10"]
  port = scene.port
  var holder = subscribe(scene.port, depot, "desk"), unnamed = subscribe(port, depot)

  var heard = List<Text>(), left_open = List<Client>()
  _ = tasks.all(
    () => {
      for round in 0..50 {
        if round > 0 { holder.socket.add("RESUME desk k {heard.size}\n".bytes) }
        heard.append(first_notices(holder, bytes: 2500 + round))
        broken = replace(edit holder, Client(port))
        if round % 2 == 0 { left_open.push(broken) }
      }
    },
    () => {
      var feed = Client(port)
      for time in 0..2000 { feed.expect_lines(shuttle_position(time), ["OK"]) }
    },
  )

  heard.append(holder.ask(["RESUME desk k {heard.size}"]))
  notices = unnamed.ask(["PING"]).filter(line => line != "OK")
  if notices.size != 3998 or heard != numbered(notices) + ["OK"] { panic("the notices differ") }
}

// Returns the whole notices that a connection gets, until there are enough.
fn read_notices(client: Client, at_least: Size) -> List<Text> {
  var notices = List<Text>(), text = ""
  while notices.size < at_least {
    text.add((client.socket.next() else panic("the server hung up")).utf8_lossy())
    (whole, rest) = text.cut_last('\n')
    partial: Text = rest else continue
    for line in whole.lines().filter(line => line != "OK") { notices.push(line) }
    text = partial
  }

  notices
}

// A hundred vans each send fifty positions in one write, and each of those crosses ten zones.
fn drive_through_zones(port: net.Port) {
  var vans = List.filled_by(100, _ => Client(port))
  for i, edit van in vans { van.expect_ok(["POS van{i} 0 -5,5"]) }
  tasks.each(edit vans, (i, van) => {
    van.expect_ok(List.filled_by(50, step => "POS van{i} {step + 1} {195 - step % 2 * 200},5"))
  })
}

// The holder takes its subscription over from a connection that has stopped reading, again and
// again, while those vans report and another subscriber drops out.
fn resume_during_a_rush(port: net.Port) {
  var holder = subscribe(port, zones(10), "desk"), heard = List<Text>(), left_open = List<Client>()
  (unnamed, quitter) = (subscribe(port, zones(10)), subscribe(port, zones(10)))
  (_, notices, _, _) = tasks.all(
    () => {
      for _ in 0..10 {
        heard.append(read_notices(holder, at_least: 10_000)[..10_000])
        left_open.push(replace(edit holder, Client(port)))
        holder.socket.add("RESUME desk k {heard.size}\n".bytes)
      }
    },
    () => read_notices(unnamed, at_least: 100_000),
    () => {
      _ = read_notices(quitter, at_least: 1)
      Net.close(quitter.socket)
    },
    () => drive_through_zones(port),
  )

  if heard != numbered(notices) { panic("the notices differ") }
  if holder.expect_no_gap("") is not :ok { panic("the last RESUME was refused") }
}

fn main() {
  with_scene("512M", scene => stay_away(edit scene))
  with_scene("512M", scene => keep_acknowledging(edit scene))
  with_scene("16M", scene => keep_acknowledging(edit scene))
  with_scene("64M", scene => break_fifty_links(edit scene))
  with_memory("512M", resume_during_a_rush)
}

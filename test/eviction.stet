// When subscribers fill the built server's memory, they pay for it, and the vans don't.
import tasks
import ./areas { area_names, stacked_areas }
import ./harness { subscribe }
import ./scene { Scene, shuttle_notices, with_scene }

fn stop_reading(edit scene: Scene, subscribers: Size) {
  var stalled = List.filled_by(subscribers, _ => subscribe(scene.port, stacked_areas(100)))
  for time in 0..6000 { scene.move_shuttle(time) }

  names = area_names(100)
  notices = List.filled_by(6000, time => shuttle_notices(names, time)).join("")
  for edit office in stalled { _ = office.expect_no_gap(notices) }
}

// Each of the sixty hears 119,800 notices.
fn keep_reading(edit scene: Scene) {
  var offices = List.filled_by(60, _ => subscribe(scene.port, stacked_areas(100)))
  names = area_names(100)
  for time in 0..600 {
    scene.move_shuttle(time)
    notices = shuttle_notices(names, time)
    for edit office in offices {
      if office.catch_up(notices) is not :ok { panic("a prompt reader was cut off") }
    }
  }
}

fn fill_with_visits(edit scene: Scene) {
  for i in 0..1000 { scene.feed.expect_lines("POS v{i} 0 -5,5", ["OK"]) }
  var office = subscribe(scene.port, stacked_areas(1000))
  names = area_names(1000)
  notices = List
    .filled_by(1000, i => names.map(name => "ENTER {name} v{i} 1 0,5 crossed\n").join(""))
    .join("")

  (ending, _) = tasks.all(
    () => office.expect_no_gap(notices),
    () => {
      for i in 0..1000 {
        if scene.feed.first_reply("POS v{i} 1 5,5") != "OK\n" { panic("v{i} was refused") }
      }
    },
  )
  if ending is not :bye_full { panic("the subscriber's notices ended with {ending}") }
}

fn fill_with_vehicles(edit scene: Scene) {
  scene.bystander.expect_lines("AREA city 0,0 10,0 10,10 0,10", ["OK"])
  for i in 0..90_000 {
    if scene.feed.ask(["POS v{i} 0 5,5"]) == ["ERR full"] {
      scene.feed.expect_lines("FORGET v{i}", ["ERR unknown"])
      return scene.feed.expect_lines("POS van 0 1005,1005", ["ERR stale"])
    }

    scene.bystander.expect_lines("PING", ["ENTER city v{i} 0 5,5 appeared", "OK"])
  }

  panic("memory never filled up")
}

fn main() {
  with_scene("32M", scene => stop_reading(edit scene, subscribers: 1))
  with_scene("64M", scene => stop_reading(edit scene, subscribers: 60))
  with_scene("128M", scene => stop_reading(edit scene, subscribers: 60))
  with_scene("256M", scene => stop_reading(edit scene, subscribers: 60))
  with_scene("512M", scene => stop_reading(edit scene, subscribers: 60))
  with_scene("64M", scene => keep_reading(edit scene))
  with_scene("64M", scene => fill_with_visits(edit scene))
  with_scene("32M", scene => fill_with_vehicles(edit scene))
}

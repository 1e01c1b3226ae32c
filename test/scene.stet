// A server with a feed and a bystander, for any script in which subscribers may be cut off.
import net
import ./areas { area_names, long_name }
import ./harness { Client, with_memory }

// A feed that sends every position, and a subscriber that has done nothing to be cut off for.
pub data Scene { port: net.Port, feed: Client, bystander: Client }

// Whatever the scenario does, the bystander has to hear of a van afterward.
pub fn with_scene<E>(limit: Setting, scenario: fn(edit Scene) fails E) {
  with_memory(limit, port => {
    var scene = Scene { port, bystander: Client(port), feed: Client(port) }
    scene.bystander.expect_lines("AREA depot 1000,1000 1010,1000 1010,1010 1000,1010", ["OK"])
    scene.feed.expect_lines("POS van 0 990,1005", ["OK"])
    scenario(edit scene)
    scene.feed.expect_lines("POS van 15 1005,1005", ["OK"])
    scene.bystander.expect_lines("PING", ["ENTER depot van 10 1000,1005 crossed", "OK"])
  })
}

// The shuttle goes through the stacked areas at each position but its first.
pub fn shuttle_position(time: Int) -> Text { "POS shuttle {time} {time % 2 * 20 - 5},5" }

pub fn Scene.move_shuttle(edit self, time: Int) {
  @feed.expect_lines(shuttle_position(time), ["OK"])
}

pub fn shuttle_notices(names: [Text], time: Int) -> Text {
  if time == 0 { return "" }
  exit = time % 2 * 10
  names.map(name => "ENTER {name} shuttle {time - 1} {10 - exit},5 crossed\n").join("")
    + names.map(name => "LEAVE {name} shuttle {time} {exit},5 crossed\n").join("")
}

// Returns the names of vehicles that are known to be just outside the stacked areas.
pub fn Scene.add_fleet(edit self, size: Size) -> List<Text> {
  fleet = List.filled_by(size, i => long_name(i))
  @feed.expect_ok(fleet.map(van => "POS {van} 0 -5,5"))
  fleet
}

pub fn Scene.drive_in(edit self, fleet: [Text]) {
  @feed.expect_ok(fleet.map(van => "POS {van} 1 5,5"))
}

// What stacked areas hear when that fleet drives in.
pub fn arrivals(fleet: [Text], areas: Size) -> Text {
  names = area_names(areas)
  fleet.flat_map(van => names.map(name => "ENTER {name} {van} 1 0,5 crossed\n")).join("")
}

pub fn numbered(notices: [Text]) -> List<Text> {
  List.filled_by(notices.size, i => "{notices[i]} {i + 1}")
}

// What a subscription with 100 stacked areas hears of the shuttle's first positions.
pub fn shuttle_history(positions: Size) -> List<Text> {
  names = area_names(100)
  text = List.filled_by(positions, time => shuttle_notices(names, time)).join("")
  numbered(text.lines().map(line => "{line}"))
}

pub fn Scene.resume_once(self, name: Str, number: Int) -> List<Text> {
  var holder = Client(@port)
  holder.ask(["RESUME {name} k {number}"])
}

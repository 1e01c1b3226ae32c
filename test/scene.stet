// A server with a feed and a bystander, for any script in which subscribers may be cut off.
import net
import ./harness { Client, with_memory }

// A feed that sends every position, and a subscriber that has done nothing to be cut off for.
pub data Scene { port: net.Port, feed: Client, bystander: Client }

// Whatever the scenario does, the bystander has to hear of a van afterward.
pub fn with_scene<E>(limit: Setting, scenario: fn(edit Scene) fails E) {
  with_memory(limit, port => {
    var scene = Scene { port, bystander: Client(port), feed: Client(port) }
    scene.bystander.expect_lines("AREA depot 1000,1000 1010,1000 1010,1010 1000,1010", ["OK"])
    scene.feed.expect_lines("POS van 0 990,1005", ["OK"])
    scenario(edit scene)
    scene.feed.expect_lines("POS van 15 1005,1005", ["OK"])
    scene.bystander.expect_lines("PING", ["ENTER depot van 10 1000,1005 crossed", "OK"])
  })
}

// The shuttle goes through the stacked areas at each position but its first.
pub fn shuttle_position(time: Int) -> Text { "POS shuttle {time} {time % 2 * 20 - 5},5" }

pub fn Scene.move_shuttle(edit self, time: Int) {
  @feed.expect_lines(shuttle_position(time), ["OK"])
}

pub fn shuttle_notices(names: [Text], time: Int) -> Text {
  if time == 0 { return "" }
  exit = time % 2 * 10
  names.map(name => "ENTER {name} shuttle {time - 1} {10 - exit},5 crossed\n").join("")
    + names.map(name => "LEAVE {name} shuttle {time} {exit},5 crossed\n").join("")
}

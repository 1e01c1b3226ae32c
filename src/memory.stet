// How much memory to keep free. A command that runs out costs its sender the connection, and REMOVE
// and FORGET can't be refused, so POS and AREA are refused while there's still room for the others.
//
// These sizes are in bytes, with some to spare. test/memory.stet tries them on the built server.
import ./area { Area }
import ./state { State }
import ./subscriber { Subscriber }

const growth_per_row = 64     // to double a table or a queue, which all may do at one position
const line_per_notice = 192   // to hold the longest notice until it's sent
const work_per_notice = 1024  // to work a notice out, and record it

// Returns the room that it may take to grow every table, end every visit and send every notice.
pub fn to_keep_free(state: State) -> Int {
  vehicles = state.vehicles.size()
  var lasting = vehicles * growth_per_row
  var passing = 0  // for one subscriber at a time
  state.subscribers.each((_, subscriber) => {
    rows = subscriber.visits + subscriber.outbox.rows()
    farewells = min(subscriber.visits * line_per_notice, subscriber.quota.backlog)
    lasting += rows * growth_per_row + farewells

    // The waiting notices are joined into one text, which doubles as it grows.
    to_send = 2 * (subscriber.outbox.backlog + farewells)
    passing = max(passing, max(to_send, most_leaves(subscriber, vehicles) * work_per_notice))
  })

  lasting + passing
}

// A REMOVE ends at most one visit for each vehicle, and a FORGET at most one for each area.
fn most_leaves(subscriber: Subscriber, vehicles: Size) -> Int {
  min(subscriber.visits, max(vehicles, subscriber.area_count()))
}

// Returns the further room that it may take to add an area.
pub fn to_add(state: State, area: Area) -> Int {
  state.vehicles.count((_, latest) => area.polygon.bounds.has(latest.point)) * work_per_notice
}

// Carries out one command, and words its reply. Nothing here waits or touches a socket.
import shared_state
import server/config
import ./area { Area }
import ./memory
import ./polygon { Polygon, drawn_edges }
import ./protocol { Command, Drawing, Refusal }
import ./state { ClientId, Shared, State }
import ./subscriber { Output }

pub fn answer(client: ClientId, line: [u8]) -> Output {
  // Unless the reply is OK, no change was committed, whatever the reason for the refusal.
  claim result.text == "OK\n" or not shared_state.change returned _
  claim if result.text == "OK\n" { run returned _ }

  {
    // After a line that isn't a command, nothing more is run, as it may be some other protocol.
    command = protocol.parse(line) else return Output { text: "BYE bad\n", is_last: true }
    run(client, command)
  } catch refusal {
    return Output { text: "ERR {refusal.name}\n" }
  }

  Output { text: "OK\n" }
}

fn run(client: ClientId, command: Command) {
  // **OK means done.** Unless it's refused, a command is carried out as it was given.
  claim if succeeds {
    match command {
      :position(vehicle, position) => State.move_vehicle(_, _, vehicle, position) returned _
      :forget(vehicle) => State.forget_vehicle(_, _, vehicle) returned _
      :add_area(name, _) => State.add_area(_, client, name, _) returned _
      :redraw_area(name, _) => State.redraw_area(_, client, name, _, _) returned _
      :remove_area(name) => State.remove_area(_, client, name) returned _
      :open(credentials) => State.open(_, client, credentials, _) returned _
      :acknowledge(number) => State.acknowledge(_, client, number) returned _
      :resume(credentials, number) => State.resume(_, _, client, credentials, number) returned _
      :close => State.close(_, client) returned _
      :ping => true
    }
  }

  // **No van pays for memory.** Only a new vehicle is refused here, and the state only refuses a
  // known one's position if it's stale.
  claim if fails and command is :position(vehicle, position) {
    State.has_vehicle(_, vehicle) returned false
      or State.move_vehicle(_, _, vehicle, position) failed _
  }

  // Only a known vehicle's accepted position evicts anyone, and only while memory is short.
  claim before State.evict_largest(_, _) {
    State.has_vehicle returned true
      and State.move_vehicle returned _
      and last config.has_memory_for_growth returned false
  }

  // A position only ends a subscription that's away if the vehicle is known and memory is short.
  claim before State.end_away(_, clients) {
    clients.is_empty()
      or (State.has_vehicle returned true and config.has_memory_for_growth returned false)
  }

  claim before State.add_area(_, _, _, area) {
    command is :add_area(_, drawing) and is_as_drawn(area, drawing)
  }

  claim before State.redraw_area(_, _, _, area, _) {
    command is :redraw_area(_, drawing) and is_as_drawn(area, drawing)
  }

  is_known = command is :position(vehicle, _)
    and shared_state.read(Shared, state => state.has_vehicle(vehicle))

  // A new vehicle or an AREA is refused for memory here, since `full` comes before any other reason
  // that the state could give. A REDRAW or an OPEN is only `full` if nothing else is wrong with it,
  // so those hand `has_memory` to the state.
  match command {
    :position(vehicle, position) => {
      if not is_known and not memory.has_room_for_vehicle(position.point) { fail Refusal.full }

      // These end in the same change, so they stay if the position is refused.
      too_costly: List<ClientId> = if is_known {
        memory.away_without_room(vehicle, position.point)
      } else {
        []
      }

      shared_state.change(Shared, (state, tx) => {
        state.end_away(too_costly)
        state.move_vehicle(edit tx, vehicle, position)
      })
    }
    :forget(vehicle) => {
      shared_state.change(Shared, (state, tx) => state.forget_vehicle(edit tx, vehicle))
    }
    :add_area(name, drawing) => {
      area = area_of(drawing)
      if not memory.has_room_for_area(area) { fail Refusal.full }
      shared_state.change(Shared, (state, _) => state.add_area(client, name, area))
    }
    :redraw_area(name, drawing) => {
      area = area_of(drawing)
      has_memory = memory.has_room_to_redraw(client, name, area)
      shared_state.change(Shared, (state, _) => state.redraw_area(client, name, area, has_memory))
    }
    :remove_area(name) => shared_state.change(Shared, (state, _) => state.remove_area(client, name))
    :open(credentials) => {
      has_memory = memory.has_room_to_open()
      shared_state.change(Shared, (state, _) => state.open(client, credentials, has_memory))
    }
    :acknowledge(number) => {
      shared_state.change(Shared, (state, _) => state.acknowledge(client, number))
      memory.free_acknowledged(client)
    }
    :resume(credentials, number) => {
      shared_state.change(Shared, (state, tx) => state.resume(edit tx, client, credentials, number))
      memory.free_acknowledged(client)
    }
    :close => shared_state.change(Shared, (state, _) => state.close(client))
    :ping => {}
  }

  // Room comes back first, so that nobody is evicted for what has already gone.
  memory.give_room_back(
    if command is :position(_, _) | :forget(_) { :everyone } else { :only(client) }
  )
  if is_known { memory.make_room() }
}

spec fn is_as_drawn(area: Area, drawing: Drawing) -> Bool {
  area.margin == drawing.margin
    and area.polygon.edges == drawn_edges(drawing.outline, drawing.holes)
}

fn area_of(drawing: Drawing) -> Area {
  claim if succeeds { is_as_drawn(result, drawing) }

  polygon = Polygon(drawing.outline, drawing.holes) catch _ { fail Refusal.shape }
  Area { polygon, margin: drawing.margin }
}

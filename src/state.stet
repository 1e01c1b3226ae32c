// The state that all connections share, and its rules. A change runs on a draft, so if it fails or
// panics, the state stays as it was and the other connections carry on.
import shared_state { SharedState, Table, Visitor }
import ./position { Position }
import ./protocol { Name, Refusal }

const max_vehicles = 100_000

pub shared port Shared = SharedState<State>

pub type State {
  vehicles: Table<Name, Position> = Table(),  // each vehicle's latest position
}

fn State.visit_tables(edit self, edit visitor: Visitor) { @vehicles.visit(edit visitor) }

pub fn new() -> SharedState<State> { shared_state.new(State {}, State.visit_tables) }

pub fn State.move_vehicle(edit self, vehicle: Name, position: Position) {
  match @vehicles.get(vehicle) {
    some(latest) => if position.time <= latest.time { fail Refusal.stale }
    none => if @vehicles.size() >= max_vehicles { fail Refusal.full }
  }

  @vehicles.put(vehicle, position)
}

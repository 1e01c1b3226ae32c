// broker --listen HOST:PORT [--keep SECONDS]
//
// Turns vehicles' positions into notices for the subscribers whose areas they enter and leave.
// README.md describes the protocol.
import cli
import net
import tasks
import server/listener
import ./commands
import ./expiry
import ./waitlist { Waitlist, Waiting }
import ./memory { CensusRecord, LatestCensus }
import ./outbox { Outbox }
import ./state { ClientId, Shared, State }
import ./subscriber { Subscriber }
import ./talk

type KeepSeconds = Int where 1 <= it <= 604_800

data Options is cli.Cli {
  listen: net.Address,       // where vehicles and subscribers connect
  keep: KeepSeconds = 3600,  // how many seconds a named subscription lasts with no holder
}

// **I hear only of my own areas.** Every notice goes through `announce`, which requires that.
claim never uses Outbox.add except [Subscriber.announce]

// **A connection acts only for itself.** It changes the areas and takes the notices of no client
// but the one that it was given when it began.
claim before State.add_area(_, client) inside talk.handle_connection { is_own_id(client) }
claim before State.redraw_area(_, client) inside talk.handle_connection { is_own_id(client) }
claim before State.remove_area(_, client) inside talk.handle_connection { is_own_id(client) }
claim before State.take_output(_, client) inside talk.handle_connection { is_own_id(client) }
claim before State.end_turn(_, client) inside talk.handle_connection { is_own_id(client) }
claim before State.open(_, client) inside talk.handle_connection { is_own_id(client) }
claim before State.acknowledge(_, client) inside talk.handle_connection { is_own_id(client) }
claim before State.resume(_, _, client) inside talk.handle_connection { is_own_id(client) }
claim before State.close(_, client) inside talk.handle_connection { is_own_id(client) }

spec fn is_own_id(client: ClientId) -> Bool { talk.connect returned client }

// **Nobody is evicted without need.** The claims on `commands.run` say when it may happen.
claim never uses State.evict_largest except [commands.run]
claim never uses State.end_away except [commands.run]
claim never uses Subscriber.evict except [State.evict_largest]

// The listener's `send` waits for a client to read, and the vans would wait with it (link.stet).
claim never uses listener.Connection.send

// The exit code is 2 for a bad option, and 1 for any other failure.
fn main() {
  Options { listen: address, keep } = cli.read<Options>("broker")
  with Shared = state.new(), Waitlist = Waiting(), LatestCensus = CensusRecord() {
    has_listened = listener.serve(
      address.host,
      address.port,
      talk.options,
      port => Console.line("listening on {address.line_with_port(port)}"),
      connection => talk.handle_connection(edit connection),
      talk.send_goodbye,
      background: () => expiry.expire_subscriptions(Duration.from_seconds(keep)),
    )
    if not has_listened { tasks.quit(1) }
  }
}

// The connections that wait to move a vehicle, while some subscriber is owed a turn.
//
// Subscribers have a list of their own, and the two lists alternate. Behind a thousand vans, a
// subscriber's POS would hold up the ACKs that follow it for too long.
import ./state { ClientId }

pub shared port Waitlist = Waiting { join, leave, next }

pub type Waiting {
  vans: Deque<ClientId> = Deque(),
  subscribers: Deque<ClientId> = Deque(),
  is_van_next: Bool = false,
}

pub fn Waiting.new() -> Waiting { Waiting {} }

// One that's waiting already keeps its place.
fn Waiting.join(edit self, client: ClientId, is_subscriber: Bool) {
  edit list = if is_subscriber { @subscribers } else { @vans }
  if not list.any(each => each == client) { list.push_back(client) }
}

fn Waiting.leave(edit self, client: ClientId) {
  if @next() == client { @is_van_next = @subscribers.first() == client }
  @vans.retain(each => each != client)
  @subscribers.retain(each => each != client)
}

fn Waiting.next(self) -> ClientId? {
  if @is_van_next {
    @vans.first() else @subscribers.first()
  } else {
    @subscribers.first() else @vans.first()
  }
}

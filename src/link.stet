// A connection's reading and writing, and how it shares the broker with the others.
//
// Busy vans could give a subscriber megabytes of notices before its connection next ran. So after a
// few it's owed a turn, and no vehicle moves until it has had that. A turn never waits for the
// client. It writes what the socket will take, and runs the ACKs that have arrived.
//
// So a connection may only wait for its client in a way that a turn interrupts.
import shared_state
import tasks
import server/listener { Connection, EndReason }
import ./commands
import ./waitlist { Waitlist }
import ./memory
import ./protocol
import ./state { ClientId, Shared, turn_signal }
import ./subscriber { Output }

pub const max_line_size = 64 << 10
const write_timeout = 60s
const max_unsent = 16 << 10
const max_lines_per_turn = 256  // so that a flood of them can't hold the vans up
const max_early_replies = 16 << 10

// The connection has sent its BYE.
pub type Ended {}

pub type Link {
  pub readonly client: ClientId,
  unsent: List<u8> = [],     // saved for one write, while the next command is at hand
  early_replies: Text = "",  // to the commands that were run in a turn
  is_ending: Bool = false,   // If so, no more commands are run.
}
  claim every method { @client == old @client }

pub fn Link.new(client: ClientId) -> Link {
  claim result.client == client

  Link { client }
}

// Returns none if there's something to send, or a turn to take.
pub fn read_line(edit connection: Connection, client: ClientId) -> List<u8>? {
  // Unlike read_line_or, this doesn't stop for the others after every line. The turns see to them.
  if next_line(connection) is not none { return connection.read_line(max_line_size) }

  if is_subscriber(client) {
    connection.idle_timeout = forever  // It may only listen. TCP keepalive drops a dead one.
  }

  connection.mark_idle()  // A shutdown doesn't wait for a connection that is between requests.
  connection.read_line_or(
    max_line_size,
    state.output_signal(client),
    () => has_notices(client) or is_owed_turn(client),
  ) catch :draining {
    // A shutdown stops the reading, but the notices that are waiting still go out.
    if has_notices(client) { none } else { fail EndReason.draining }
  }
}

// Sends the replies that have to come before the next command's.
pub fn Link.send_early_replies(edit self, edit connection: Connection) {
  while not @early_replies.is_empty() {
    @send(edit connection, Output { text: replace(edit @early_replies, "") })
  }
}

pub fn Link.send_notices(edit self, edit connection: Connection) {
  @send(edit connection, Output { text: "" })
}

// Notices go ahead of the reply, so a client that has its reply has heard all that came before.
pub fn Link.send(edit self, edit connection: Connection, reply: Output) {
  if reply.is_last { @is_ending = true }
  loop {
    notices = take_notices(@client)
    @add(edit connection, notices)
    if not notices.has_more { break }
  }

  @add(edit connection, reply)
  if next_line(connection) is none or is_owed_turn(@client) { @flush(edit connection) }
  if not has_notices(@client) { @end_turn(edit connection) }
}

fn Link.add(edit self, edit connection: Connection, output: Output) {
  @unsent.extend(output.text)
  if output.is_last or @unsent.size >= max_unsent { @flush(edit connection) }
  if output.is_last { fail Ended {} }
}

fn Link.flush(edit self, edit connection: Connection) {
  bytes = replace(edit @unsent, [])
  var done = 0
  while done < bytes.size {
    count = write_some(connection, bytes[done..])
    done += if count > 0 { count } else { @write_when_ready(edit connection, bytes[done..]) }
  }
}

fn write_some(connection: Connection, bytes: [u8]) -> Int {
  :sent(count) = Net.write_some(connection.socket, bytes) else fail EndReason.aborted
  count
}

// Returns how many bytes it wrote. Every turn until then ends at once, since the socket is full.
fn Link.write_when_ready(edit self, edit connection: Connection, bytes: [u8]) -> Int {
  leave_waitlist(@client)  // Nobody waits behind a client that has yet to read.
  socket = connection.socket
  var in_transit = Net.unacked_bytes(socket), deadline = Clock.monotonic() + write_timeout
  loop {
    @end_turn(edit connection)
    _ = tasks.limit_waits(
      1s,
      () => tasks.cancel_on_wake(turn_signal(@client), () => Net.wait_for_any([], [socket])),
    )

    count = write_some(connection, bytes)
    if count > 0 { return count }

    // A slow client takes some of what's in the socket well before it can be written to again.
    left = Net.unacked_bytes(socket)
    if left < in_transit { deadline = Clock.monotonic() + write_timeout }
    in_transit = left
    if Clock.monotonic() >= deadline or tasks.is_canceled() { fail EndReason.aborted }
  }
}

// Call this when there's nothing left to write, or the socket is full.
fn Link.end_turn(edit self, edit connection: Connection) {
  client = @client
  if not is_owed_turn(client) { return }
  for _ in 0..max_lines_per_turn {
    if @is_ending or @early_replies.size >= max_early_replies { break }
    line = arrived_line(edit connection) else break
    if not may_run_early(client, line) { break }
    connection.skip(line.size)
    @early_replies.add(commands.answer(client, line).text)
  }

  shared_state.change(Shared, (state, _) => state.end_turn(client))
  wake_next_on_waitlist()
}

// Only an ACK of notices that were sent may, or a client that has stopped reading could go on
// acknowledging. A PING may too, so that it doesn't hold up the ACKs behind it.
fn may_run_early(client: ClientId, line: [u8]) -> Bool {
  if protocol.first_word(line) is not some("ACK" | "PING") { return false }
  command = protocol.parse(line) catch _ { return false }
  command is not some(:acknowledge(number))
    or shared_state.read(Shared, state => state.was_sent(client, number))
}

// Returns once nobody is owed a turn.
pub fn Link.give_way(edit self, edit connection: Connection) {
  client = @client
  if not is_anyone_owed_turn() { return }
  loop {
    Waitlist.join(client, is_subscriber(client))
    is_woken = turn_signal(client).wait_until(
      () => is_owed_turn(client) or (Waitlist.next() == client and not is_anyone_owed_turn())
    )
    if not is_woken { fail EndReason.aborted }
    if not is_owed_turn(client) { return leave_waitlist(client) }
    @send_notices(edit connection)
  }
}

pub fn leave_waitlist(client: ClientId) {
  Waitlist.leave(client)
  wake_next_on_waitlist()
}

fn wake_next_on_waitlist() {
  if Waitlist.next() is some(next) { turn_signal(next).wake_all() }
}

// Returns the next line with its newline, if that has been read from the socket.
fn next_line(connection: Connection) -> [u8]? {
  input = connection.buffered()
  input[..=try input.first_items(max_line_size).find('\n')]
}

// The same, but this reads the socket if that takes no waiting.
fn arrived_line(edit connection: Connection) -> List<u8>? {
  if next_line(connection) is none
      and connection.buffered_size() < max_line_size
      and Net.peek(connection.socket) is :has_input {
    connection.fill_buffer() catch _ {}  // The next read finds that the input has ended.
  }

  copy try next_line(connection)
}

fn is_subscriber(client: ClientId) -> Bool {
  shared_state.read(Shared, state => state.is_subscriber(client))
}

fn has_notices(client: ClientId) -> Bool {
  shared_state.read(Shared, state => state.has_output(client))
}

fn take_notices(client: ClientId) -> Output {
  if not has_notices(client) { return Output { text: "" } }
  output = shared_state.change(Shared, (state, _) => state.take_output(client))
  if not output.has_more { memory.give_room_back(:only(client)) }
  output
}

fn is_owed_turn(client: ClientId) -> Bool {
  shared_state.read(Shared, state => state.is_owed_turn(client))
}

fn is_anyone_owed_turn() -> Bool {
  shared_state.read(Shared, state => state.is_anyone_owed_turn())
}

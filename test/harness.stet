// What the scripts share: starting the built server, and talking to it.
import exec
import net
import settings
import ./areas { long_name }

// The server's path is in PROGRAM, and a free port is in PORT. It has to stop cleanly afterward.
pub fn with_server<E>(variables: List<exec.EnvVar>, scenario: fn(net.Port) fails E) {
  program = Env.get("PROGRAM") else panic("PROGRAM isn't set")
  port = settings.port("PORT") else panic("PORT isn't set")
  command = exec.any_program(program, ["--listen", "127.0.0.1:{port}"])
  start = exec.Start { output: :pipe, error: :inherit, settings: variables }
  :started(server) = exec.start(command, start) else panic("the server didn't start")
  if Exec.stream(server, :output)?.next() is none { panic("the server didn't start") }

  scenario(port)

  if exec.stop(server, :term, 10s) is not :exited(0) { panic("the server didn't stop cleanly") }
}

pub fn with_memory<E>(limit: Setting, scenario: fn(net.Port) fails E) {
  with_server([exec.EnvVar { name: "STET_MEMORY", value: limit }], scenario)
}

pub type Client { pub readonly socket: net.Conn, unread: Text = "" }

pub fn Client.new(port: net.Port) -> Client { Client { socket: net.connect("127.0.0.1", port) } }

// Sends the commands, and returns the replies and notices up to the last one's reply.
pub fn Client.ask(edit self, commands: [Text]) -> List<Text> {
  var heard = List<Text>()
  for batch in commands.chunks(500) {
    @socket.add("{batch.join("\n")}\n".bytes)
    var replies = 0
    while replies < batch.size {
      @unread.add((@socket.next() else panic("the server hung up")).utf8_lossy())
      (whole, rest) = @unread.cut_last('\n')
      partial: Text = rest else continue
      for line in whole.lines() {
        if line == "OK" or line.starts_with("ERR") { replies += 1 }
        heard.push(line)
      }

      @unread = partial
    }
  }

  heard
}

pub fn Client.expect_ok(edit self, commands: [Text]) { check(@ask(commands), "OK", commands.size) }

// Returns a new subscriber that has sent these AREA commands. With a name, it holds a named
// subscription whose key is k, and dropping it leaves that away.
pub fn subscribe(port: net.Port, areas: [Text], name: Str? = none) -> Client {
  var office = Client(port)
  if name is some(it) { office.expect_lines("OPEN {it} k", ["OK"]) }
  office.expect_ok(areas)
  office
}

// Sends a command, and returns whatever arrives first, which may be a BYE.
pub fn Client.first_reply(self, command: Text) -> Text {
  @socket.add("{command}\n".bytes)
  (@socket.next() else panic("the server hung up")).utf8_lossy()
}

pub fn Client.expect_lines(edit self, command: Text, expected: [Text]) {
  heard = @ask([command])
  if heard != expected { panic("{command} got {heard}, and not {expected}") }
}

// Expects just this text, and then the end of the connection.
pub fn Client.expect_last(edit self, expected: Str) {
  var heard = replace(edit @unread, "")
  while @socket.next() is some(bytes) { heard.add(bytes.utf8_lossy()) }
  if heard != expected {
    panic("the connection ended with {heard}, and not {expected}")
  }
}

// How a run of notices ended.
pub type Ending = ok | bye_full | bye_slow | reset

// Reads up to an OK or the end of the connection. What comes first has to be an unbroken start of
// `notices`, and all of them if the client is still connected.
pub fn Client.expect_no_gap(edit self, notices: Str) -> Ending {
  var heard = replace(edit @unread, "")
  while not heard.ends_with("OK\n") {
    bytes = @socket.next() catch _ {
      if not notices.starts_with(heard.cut_text("BYE").0) { panic("a gap came before a reset") }
      return :reset
    }

    heard.add((bytes else break).utf8_lossy())
  }

  if heard.strip_suffix("OK\n") == notices { return :ok }
  (start, reason) = heard.cut_text("BYE ")
  if not notices.starts_with(start) { panic("the notices had a gap") }
  if not (start.is_empty() or start.ends_with("\n")) { panic("a notice was cut short") }
  match reason else "" {
    "full\n" => :bye_full
    "slow\n" => :bye_slow
    else => panic("the notices ended with neither BYE full nor BYE slow")
  }
}

// The same, for a client that may or may not have been cut off.
pub fn Client.catch_up(edit self, notices: Str) -> Ending {
  _ = Net.write(@socket, "PING\n")  // If the connection has ended, reading shows how.
  @expect_no_gap(notices)
}

pub fn check(heard: [Text], prefix: Str, expected: Int) {
  count = heard.count(line => line.starts_with(prefix))
  if count != expected {
    panic("{count} lines began with {prefix}, and not {expected}")
  }
}

// Parks vans with the longest names and times at x = 0, 1, 2 and so on.
pub fn Client.park(edit self, vans: Size) {
  time = Int.max_value() - 1
  @expect_ok(List.filled_by(vans, i => "POS {long_name(i)} {time} {i},5"))
}

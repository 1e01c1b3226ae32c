// However busy the vans keep the built server, a subscriber that keeps up hears everything. Work
// takes no time in a simulation, so only a real server can be too busy.
import net
import tasks
import ./harness { Client, with_memory, zones }

const start_time = 1_700_000_000

// Vans that each have a connection, and send this many positions in one write. Each of those takes
// its van through all the areas.
data Rush { vans: Size, positions: Size, areas: Size }

fn Rush.notices(self) -> Int { @vans * @positions * @areas * 2 }

fn Rush.position(self, van: Int, step: Int) -> Text {
  "POS van{van} {start_time + step} {step % 2 * 20 * @areas - 5},5\n"
}

// Returns once every van has all of its replies.
fn Rush.drive(self, port: net.Port) {
  var vans = List.filled_by(@vans, _ => Client(port))
  for i, edit van in vans { van.expect_ok([@position(i, 0).trim_end()]) }

  writes = List.filled_by(@vans, i => {
    List.filled_by(@positions, step => @position(i, step + 1)).join("")
  })

  for i, van in vans { van.socket.add(writes[i].bytes) }
  tasks.each(edit vans, (_, van) => {
    var replies = ""
    while replies.size < "OK\n".size * @positions {
      replies.add((van.socket.next() else panic("a van was cut off")).utf8_lossy())
    }

    if replies != "OK\n".repeat(@positions) { panic("a van got {replies}") }
  })
}

// How a dispatcher keeps up. One that's named sends an ACK after each read.
data Habits { is_named: Bool }

fn subscribe(port: net.Port, areas: Size, habits: Habits) -> Client {
  var office = Client(port)
  if habits.is_named { office.expect_ok(["OPEN desk k"]) }
  office.expect_ok(zones(areas))
  office
}

// Reads without pause, and returns the notices. They're only checked afterward, as that takes time.
fn keep_up(office: Client, notices: Int, habits: Habits) -> Text {
  var heard = List<u8>(), counted = 0, latest = 0
  while latest < notices {
    if Net.read(office.socket, edit heard, 64 << 10) is not :ok(_) {
      panic("it was cut off after {latest} of {notices} notices")
    }

    // Only a reply has a K.
    if heard[counted..].find_last('\n') is some(end) {
      lines = heard[counted..=counted + end]
      latest += lines.count(byte => byte == '\n') - lines.count(byte => byte == 'K')
      counted += lines.size
    }

    if habits.is_named { _ = Net.write(office.socket, "ACK {latest}\n") }
  }

  text = heard[..counted].utf8_lossy().replace("OK\n", "")
  var count = 0
  for line in text.trim_end().split('\n') {
    count += 1
    ending = if habits.is_named { " crossed {count}" } else { " crossed" }
    if not line.ends_with(ending) { panic("notice {count} was {line}") }
  }

  if count != notices { panic("it got {count} notices, and not {notices}") }
  text
}

fn catch_up_together(port: net.Port, rush: Rush, habits: Habits) {
  office = subscribe(port, rush.areas, habits)
  _ = tasks.all(() => keep_up(office, rush.notices(), habits), () => rush.drive(port))
}

// The vans get all their replies while this one reads nothing.
fn one_stops_reading(port: net.Port, rush: Rush) {
  habits = Habits { is_named: false }
  office = subscribe(port, rush.areas, habits)
  var stalled = subscribe(port, rush.areas, habits)
  (notices, _) = tasks.all(() => keep_up(office, rush.notices(), habits), () => rush.drive(port))
  if stalled.expect_no_gap(notices) is not (:bye_slow | :reset) { panic("it wasn't cut off") }
}

fn main() {
  outage = Rush { vans: 1000, positions: 100, areas: 10 }
  for is_named in [false, true] {
    with_memory("512M", port => catch_up_together(port, outage, Habits { is_named }))
  }

  with_memory("512M", port => one_stops_reading(port, outage))
}

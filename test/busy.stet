// However busy the vans keep the built server, a subscriber that keeps up hears everything. Work
// takes no time in a simulation, so only a real server can be too busy.
import net
import tasks
import ./areas { stacked_areas, zones }
import ./harness { Client, subscribe, with_memory }

const start_time = 1_700_000_000

// Vans that each have a connection, and send this many positions in one write. Each of those takes
// its van through all the areas.
data Rush { vans: Size, positions: Size, areas: Size }

fn Rush.notices(self) -> Int { @vans * @positions * @areas * 2 }

fn Rush.position(self, van: Int, step: Int) -> Text {
  "POS van{van} {start_time + step} {step % 2 * 20 * @areas - 5},5\n"
}

fn connect_van(port: net.Port, first_position: Text) -> Client {
  var van = Client(port)
  van.expect_ok([first_position])
  van
}

// Returns once every van has all of its replies.
fn Rush.drive(self, port: net.Port) {
  var vans = List.filled_by(@vans, i => connect_van(port, @position(i, 0).trim_end()))
  writes = List.filled_by(@vans, i => {
    List.filled_by(@positions, step => @position(i, step + 1)).join("")
  })

  for i, van in vans { van.socket.add(writes[i].bytes) }
  tasks.each(edit vans, (_, van) => {
    var replies = ""
    while replies.size < "OK\n".size * @positions {
      replies.add((van.socket.next() else panic("a van was cut off")).utf8_lossy())
    }

    if replies != "OK\n".repeat(@positions) { panic("a van got {replies}") }
  })
}

// How a dispatcher keeps up. One that's named sends an ACK after each read, behind any other
// command that it has. If it has a van of its own, it reports that after each read too.
data Habits {
  is_named: Bool,
  read_size: Size = 64 << 10,
  sends_ping: Bool = false,
  has_van: Bool = false,
}

fn Habits.name(self, name: Str) -> Text? {
  if @is_named { name } else { none }
}

fn Habits.after_read(self, name: Str, reads: Int, latest: Int) -> Text {
  var commands = ""
  if @sends_ping { commands.add("PING\n") }
  if @has_van { commands.add("POS {name} {reads} -99,-99\n") }
  if @is_named { commands.add("ACK {latest}\n") }
  commands
}

// Reads without pause, and returns the notices. They're only checked afterward, as that takes time.
fn keep_up(office: Client, name: Str, notices: Int, habits: Habits) -> Text {
  var heard = List<u8>(), counted = 0, latest = 0, reads = 0
  while latest < notices {
    if Net.read(office.socket, edit heard, habits.read_size) is not :ok(_) {
      panic("it was cut off after {latest} of {notices} notices")
    }

    // Only a reply has a K.
    if heard[counted..].find_last('\n') is some(end) {
      lines = heard[counted..=counted + end]
      latest += lines.count(byte => byte == '\n') - lines.count(byte => byte == 'K')
      counted += lines.size
    }

    reads += 1
    _ = Net.write(office.socket, habits.after_read(name, reads, latest))
  }

  text = heard[..counted].utf8_lossy().replace("OK\n", "")
  var count = 0
  for line in text.trim_end().split('\n') {
    count += 1
    is_notice = line.starts_with("ENTER ") or line.starts_with("LEAVE ")
    if not is_notice or (habits.is_named and not line.ends_with(" {count}")) {
      panic("notice {count} was {line}")
    }
  }

  if count != notices { panic("it got {count} notices, and not {notices}") }
  text
}

fn catch_up_together(port: net.Port, rush: Rush, dispatchers: [Habits]) {
  offices = List.filled_by(dispatchers.size, i => {
    subscribe(port, zones(rush.areas), dispatchers[i].name("desk{i}"))
  })

  _ = tasks.all(
    () => tasks.each_index(offices.size, i => {
      _ = keep_up(offices[i], "desk{i}", rush.notices(), dispatchers[i])
    }),
    () => rush.drive(port),
  )
}

// A FORGET gives others notices too.
fn retire_together(port: net.Port, habits: Habits) {
  (fleet, areas) = (500, 600)
  office = subscribe(port, stacked_areas(areas), habits.name("desk"))
  _ = tasks.all(
    () => keep_up(office, "desk", 2 * fleet * areas, habits),
    () => {
      var vans = List.filled_by(fleet, i => connect_van(port, "POS van{i} {start_time} 5,5"))
      tasks.each(edit vans, (i, van) => van.expect_ok(["FORGET van{i}"]))
    },
  )
}

// The vans get all their replies while one subscriber reads nothing, whatever it has sent.
fn one_stops_reading(port: net.Port, rush: Rush, last_words: Str) {
  office = subscribe(port, zones(rush.areas))
  var stalled = subscribe(port, zones(rush.areas))
  stalled.socket.add(last_words.bytes)
  (notices, _) = tasks.all(
    () => keep_up(office, "desk", rush.notices(), Habits { is_named: false }),
    () => rush.drive(port),
  )
  if stalled.expect_no_gap(notices) is not (:bye_slow | :reset) { panic("it wasn't cut off") }
}

// Nor do they wait for one that reads everything, and acknowledges none of it.
fn one_stops_acknowledging(port: net.Port, rush: Rush) {
  var office = subscribe(port, zones(rush.areas), "desk"), heard = List<u8>()
  _ = tasks.all(
    () => {
      while Net.read(office.socket, edit heard, 64 << 10) is :ok(_) {}
    },
    () => rush.drive(port),
  )
  if heard.size <= 8 << 20 or not heard.ends_with("BYE slow\n") { panic("it wasn't cut off") }
}

fn main() {
  (unnamed, named) = (Habits { is_named: false }, Habits { is_named: true })
  outage = Rush { vans: 1000, positions: 100, areas: 10 }
  for habits in [unnamed, named] {
    with_memory("512M", port => catch_up_together(port, outage, [habits]))
  }

  with_memory("512M", port => one_stops_reading(port, outage, last_words: ""))

  // Each of these gives a subscriber about 20 MB, however that's split up.
  rushes = [
    Rush { vans: 500, positions: 200, areas: 2 },
    Rush { vans: 500, positions: 1, areas: 400 },
    Rush { vans: 50, positions: 4, areas: 1000 },
  ]
  dispatchers = [
    unnamed,
    Habits { ..unnamed, has_van: true },
    Habits { ..named, read_size: 4096 },
    Habits { ..named, sends_ping: true },
    Habits { ..named, has_van: true },
  ]
  for rush in rushes {
    for habits in dispatchers {
      with_memory("512M", port => catch_up_together(port, rush, [habits]))
    }

    with_memory("512M", port => catch_up_together(port, rush, dispatchers))
    with_memory("512M", port => one_stops_reading(port, rush, last_words: "PI"))
    with_memory("512M", port => one_stops_acknowledging(port, rush))
  }

  for habits in [unnamed, named] { with_memory("512M", port => retire_together(port, habits)) }
}

// These tests run the real main on a simulated network and clock, so a wait takes no time and a
// race can be repeated.
import runtime
import tasks
import server/scenarios { checkpoint, close, send_sigterm, wait, write_bytes }

fn with_server(scenario: fn()) {
  scenarios.run(main, settings: ["--listen", "127.0.0.1:8090"], scenario)
}

// Sends text on the named connection, which stays open, and returns what arrives within a second.
fn send(connection: Str, text: Str) -> Text {
  write_bytes(connection, text, 1s).bytes().utf8_lossy()
}

fn receive(connection: Str) -> Text { send(connection, "") }

test "a position has to be later than the vehicle's latest, on any connection" with scenarios {
  with_server(() => {
    expect send("a", "POS van 5 0,0\nPOS van 4 1,1\nPOS bus 4 1,1\n") == "OK\nERR stale\nOK\n"
    expect send("b", "POS van 5 2,2\r\nPOS van 6 2,2\r\n") == "ERR stale\nOK\n"
  })
}

test "of the clients that send one position at once, only one is accepted" with scenarios {
  with_server(() => {
    replies = simulate(only: [], () => tasks.map_index(3, i => send("c{i}", "POS van 1 0,0\n")))
    expect replies.sorted() == ["ERR stale\n", "ERR stale\n", "OK\n"]
  })
}

test "a mistake in a command is refused, and any other line ends the connection" with scenarios {
  with_server(() => {
    expect send("a", "POS van\nPING\n") == "ERR syntax\nOK\n"

    reply = write_bytes("a", "HELO\nPING\n", 1s)
    expect reply.bytes() == "BYE bad\n"
    expect reply.is_closed()

    expect send("b", "x".repeat(70_000)) == "BYE too_long\n"
  })
}

test "a line may have 65,536 bytes before its newline, and no more" with scenarios {
  (size, replies) = each((65_536, "OK\nOK\nOK\n"), (65_537, "OK\nBYE too_long\n"))
  with_server(() => {
    expect send("a", "PING\n{"PING".pad_end(size)}\nPING\n") == replies
  })
}

test "a silent vehicle is disconnected after ten minutes" with scenarios {
  with_server(() => {
    expect send("van", "POS van 1 0,0\n") == "OK\n"
    wait(9m)
    expect receive("van") == ""
    wait(2m)
    expect receive("van") == "BYE idle\n"
  })
}

test "a shutdown doesn't wait for an idle client" with scenarios {
  with_server(() => {
    expect send("a", "PING\n") == "OK\n"
    since = checkpoint()
    send_sigterm()
    expect since.exit_codes() == [0]
    expect checkpoint().at - since.at < 1000
    expect receive("a") == "BYE shutdown\n"
  })
}

// ## Notices

const depot = "AREA depot 0,0 10,0 10,10 0,10\n"

fn lines(each: [Str]) -> Text { each.map(line => "{line}\n").join("") }

test "a subscriber hears of a pass through a corner, with its time and place" with scenarios {
  with_server(() => {
    expect send("office", depot) == "OK\n"
    expect send("van", "POS van 100 -4,4\nPOS van 200 6,14\n") == "OK\nOK\n"
    expect receive("office")
      == lines(["ENTER depot van 140 0,8 crossed", "LEAVE depot van 160 2,10 crossed"])
  })
}

test "a stale position causes no notice, and the next path doesn't start from it" with scenarios {
  with_server(() => {
    expect send("office", depot) == "OK\n"
    expect send("van", "POS van 5 -5,5\nPOS van 4 5,5\nPOS van 5 15,5\nPOS van 6 -5,6\n")
      == "OK\nERR stale\nERR stale\nOK\n"
    expect receive("office") == ""
  })
}

test "a refused command leaves no trace" with scenarios {
  (command, reason) = each(
    ("POS van 99 5,5 now", "syntax"),
    ("POS van 99 5,1000000001", "range"),
    ("POS van 0 5,5", "stale"),
    ("AREA yard 0,0 10,10 10,0 0,10", "shape"),
    ("AREA depot -9,0 -1,0 -1,9 -9,9", "exists"),
    ("REDRAW depot -9,0 -1,9 -1,0 -9,9", "shape"),
    ("REDRAW yard -9,0 -1,0 -1,9 -9,9", "unknown"),
    ("REMOVE van", "unknown"),
    ("FORGET depot", "unknown"),
  )
  with_server(() => {
    expect send("office", "{depot}POS van 0 -5,5\n{command}\n") == "OK\nOK\nERR {reason}\n"
    expect send("office", "POS van 10 5,5\nREMOVE yard\n")
      == lines(["ENTER depot van 5 0,5 crossed", "OK", "ERR unknown"])
  })
}

test "a van that's only within the margin is outside, whichever came first" with scenarios {
  with_server(() => {
    area = "AREA depot MARGIN 3 0,0 10,0 10,10 0,10\n"
    expect send("office", "POS van 1 -1,5\n{area}POS bus 1 -1,5\nPOS van 2 -9,5\n")
      == "OK\n".repeat(4)
  })
}

test "an area that's added between two positions is compared with the whole path" with scenarios {
  with_server(() => {
    expect send("office", "POS van 0 -5,5\n{depot}POS van 20 15,5\n") == lines([
      "OK",
      "OK",
      "ENTER depot van 5 0,5 crossed",
      "LEAVE depot van 15 10,5 crossed",
      "OK",
    ])
  })
}

test "a vehicle that's inside from the start enters first" with scenarios {
  with_server(() => {
    _ = send("vans", "POS b 1 5,5\nPOS a 2 0,0\nPOS c 3 50,50\n")
    expect send("office", depot)
      == lines(["ENTER depot a 2 0,0 added", "ENTER depot b 1 5,5 added", "OK"])
    _ = send("vans", "POS d 4 1,1\nPOS b 11 15,5\n")
    expect receive("office")
      == lines(["ENTER depot d 4 1,1 appeared", "LEAVE depot b 6 10,5 crossed"])
  })
}

test "notices for several areas come in the order of the path" with scenarios {
  with_server(() => {
    _ = send("office", "AREA b 10,0 20,0 20,10 10,10\n{depot}AREA a 10,0 30,0 30,10 10,10\n")
    _ = send("van", "POS van 0 -10,5\nPOS van 50 40,5\n")
    expect receive("office") == lines([
      "ENTER depot van 10 0,5 crossed",
      "ENTER a van 20 10,5 crossed",
      "ENTER b van 20 10,5 crossed",
      "LEAVE depot van 20 10,5 crossed",
      "LEAVE b van 30 20,5 crossed",
      "LEAVE a van 40 30,5 crossed",
    ])
  })
}

test "each subscriber has its own areas and margins, even under one name" with scenarios {
  with_server(() => {
    expect send("ann", depot + depot) == "OK\nERR exists\n"
    expect send("bob", "AREA depot MARGIN 3 0,0 10,0 10,10 0,10\n") == "OK\n"
    expect send("cy", "AREA depot 0,0 1,1 2,2\nAREA depot 50,50 60,50 60,60\n") == "ERR shape\nOK\n"
    _ = send("van", "POS van 0 0,5\nPOS van 2 -2,5\nPOS van 10 -10,5\n")
    expect receive("ann")
      == lines(["ENTER depot van 0 0,5 appeared", "LEAVE depot van 0 0,5 crossed"])
    expect receive("bob")
      == lines(["ENTER depot van 0 0,5 appeared", "LEAVE depot van 3 -3,5 crossed"])
    expect receive("cy") == ""
  })
}

test "closing a connection leaves the others' areas, even of the same name" with scenarios {
  with_server(() => {
    for office in ["ann", "bob", "cy"] { expect send(office, depot) == "OK\n" }
    close("bob")
    expect send("dee", "REMOVE depot\nPOS van 1 5,5\n") == "ERR unknown\nOK\n"
    for office in ["ann", "cy"] { expect receive(office) == "ENTER depot van 1 5,5 appeared\n" }
  })
}

test "a name in Latin-1 is a mistake, and doesn't cost a subscriber its areas" with scenarios {
  with_server(() => {
    expect send("office", depot) == "OK\n"
    line = concat(["AREA caf", [0xe9], " 0,0 9,0 0,9\n"])
    expect write_bytes("office", line, 1s).bytes() == "ERR syntax\n"
    expect send("office", "POS van 1 5,5\n") == "ENTER depot van 1 5,5 appeared\nOK\n"
  })
}

test "a word of the protocol can be a name, and a command's word is in capitals" with scenarios {
  with_server(() => {
    square = "0,0 10,0 10,10 0,10"
    expect send("a", "AREA MARGIN MARGIN 2 {square}\nAREA HOLE {square}\n") == "OK\nOK\n"
    expect send("a", "POS OK 0 5,5\n")
      == lines(["ENTER HOLE OK 0 5,5 appeared", "ENTER MARGIN OK 0 5,5 appeared", "OK"])
    expect send("a", "POS OK 7 12,5\n") == lines(["LEAVE HOLE OK 5 10,5 crossed", "OK"])
    expect send("a", "\nping\n") == lines(["ERR syntax", "BYE bad"])
  })
}

test "a subscriber may stay silent, and its areas end with its connection" with scenarios {
  with_server(() => {
    _ = send("office", depot)
    wait(1h)
    _ = send("van", "POS van 1 5,5\n")
    expect receive("office") == "ENTER depot van 1 5,5 appeared\n"

    close("office")
    expect send("office", depot) == "ENTER depot van 1 5,5 added\nOK\n"
  })
}

test "notices alternate while an area is added and one van reports on three connections"
    with scenarios {
  with_server(() => {
    heard = simulate(only: [], () => tasks.map_index(4, i => {
      if i == 0 { return send("office", depot) }
      send("van-{i}", "POS van {i * 100} -5,5\nPOS van {i * 100 + 50} 5,5\n")
    }))

    notices = (heard[0] + receive("office")).lines().filter(line => line != "OK")
    expect notices.size % 2 == 1
    var latest = 0
    for index, notice in notices {
      [verb, _, _, word, ..] = notice.words().list() else panic("not a notice")
      expect verb == if index % 2 == 0 { "ENTER" } else { "LEAVE" }
      time = word.to_int() else panic("not a time")
      expect time >= latest
      latest = time
    }
  })
}

// ## Removing

test "removing an area ends its visits, and only its owner can" with scenarios {
  with_server(() => {
    _ = send("office", depot)
    expect send("van", "POS van 1 5,5\nREMOVE depot\n") == "OK\nERR unknown\n"
    expect send("office", "REMOVE depot\nREMOVE depot\n") == lines([
      "ENTER depot van 1 5,5 appeared",
      "LEAVE depot van 1 5,5 removed",
      "OK",
      "ERR unknown",
    ])

    _ = send("van", "POS van 2 50,5\nPOS van 3 6,6\n")
    expect send("office", depot) == "ENTER depot van 3 6,6 added\nOK\n"
  })
}

test "a van whose clock ran ahead can be forgotten, and start again" with scenarios {
  with_server(() => {
    _ = send("office", depot)
    expect send("van", "POS van 9223372036854775807 5,5\nPOS van 2 6,6\n") == "OK\nERR stale\n"
    expect send("van", "FORGET van\nFORGET van\nPOS van 2 6,6\n") == "OK\nERR unknown\nOK\n"
    expect receive("office") == lines([
      "ENTER depot van 9223372036854775807 5,5 appeared",
      "LEAVE depot van 9223372036854775807 5,5 forgotten",
      "ENTER depot van 2 6,6 appeared",
    ])
  })
}

test "the notices from a FORGET go by area name, and those from a REMOVE by vehicle name"
    with scenarios {
  with_server(() => {
    _ = send("office", "AREA yard 0,0 9,0 0,9\n{depot}POS c 1 1,1\nPOS b 1 1,1\nPOS a 1 1,1\n")
    expect send("office", "FORGET a\nREMOVE yard\n") == lines([
      "LEAVE depot a 1 1,1 forgotten",
      "LEAVE yard a 1 1,1 forgotten",
      "OK",
      "LEAVE yard b 1 1,1 removed",
      "LEAVE yard c 1 1,1 removed",
      "OK",
    ])
  })
}

// ## Redrawing

test "a REDRAW tells only of the vans that change sides, and a refused one changes nothing"
    with scenarios {
  with_server(() => {
    expect send("feed", "POS a 1 2,5\nPOS b 2 8,5\nPOS c 3 15,5\nPOS d 4 40,5\n")
      == "OK\n".repeat(4)
    expect send("a", depot)
      == lines(["ENTER depot a 1 2,5 added", "ENTER depot b 2 8,5 added", "OK"])
    shifted = "REDRAW depot 5,0 20,0 20,10 5,10\n"
    expect send("a", shifted)
      == lines(["LEAVE depot a 1 2,5 redrawn", "ENTER depot c 3 15,5 redrawn", "OK"])
    expect send("a", shifted) == "OK\n"

    expect send("feed", "POS d 44 0,5\n") == "OK\n"
    expect receive("a") == lines(["ENTER depot d 24 20,5 crossed", "LEAVE depot d 39 5,5 crossed"])

    expect send("a", "REDRAW\n") == "ERR syntax\n"
    expect send("a", "REDRAW depot MARGIN -1 0,0 9,0 0,9\n") == "ERR range\n"
    expect send("a", "REDRAW depot 0,0 10,10 10,0 0,10\n") == "ERR shape\n"
    expect send("a", "REDRAW yard 0,0 1,1 2,2\n") == "ERR shape\n"
    expect send("a", "REDRAW yard 0,0 9,0 0,9\n") == "ERR unknown\n"
    expect send("b", "REDRAW depot 0,0 9,0 0,9\n{open_desk}") == "ERR unknown\nOK\n"
    expect send("feed", "POS c 13 25,5\n") == "OK\n"
    expect receive("a") == "LEAVE depot c 8 20,5 crossed\n"

    expect send("a", "REDRAW depot 0,0 20,0 20,10 0,10 HOLE 6,3 10,3 10,7 6,7\n") == lines([
      "ENTER depot a 1 2,5 redrawn",
      "LEAVE depot b 2 8,5 redrawn",
      "ENTER depot d 44 0,5 redrawn",
      "OK",
    ])
    expect send("a", "REMOVE depot\n")
      == lines(["LEAVE depot a 1 2,5 removed", "LEAVE depot d 44 0,5 removed", "OK"])
  })
}

test "a REDRAW sets the margin, which is 0 unless it's given" with scenarios {
  with_server(() => {
    expect send("a", depot) == "OK\n"
    expect send("feed", "POS van 0 5,5\n") == "OK\n"
    expect receive("a") == "ENTER depot van 0 5,5 appeared\n"
    expect send("a", "REDRAW depot MARGIN 3 0,0 10,0 10,10 0,10\n") == "OK\n"
    expect send("feed", "POS van 7 12,5\nPOS van 14 5,5\n") == "OK\nOK\n"
    expect send("a", "REDRAW depot 0,0 10,0 10,10 0,10\n") == "OK\n"
    expect send("feed", "POS van 21 12,5\n") == "OK\n"
    expect receive("a") == "LEAVE depot van 19 10,5 crossed\n"
  })
}

test "a van that's left out by a REDRAW stays inside until it's beyond the margin" with scenarios {
  with_server(() => {
    _ = send("a", "{depot}POS van 0 8,5\nPOS bus 0 7,5\nPOS cab 0 -1,5\n")
    expect send("a", "REDRAW depot MARGIN 3 0,0 5,0 5,10 0,10\n") == "OK\n"
    expect send("a", "REDRAW depot MARGIN 2 0,0 5,0 5,10 0,10\n")
      == "LEAVE depot van 0 8,5 redrawn\nOK\n"
    expect send("a", "POS bus 10 17,5\nPOS cab 10 -9,5\n")
      == "LEAVE depot bus 0 7,5 crossed\nOK\nOK\n"
  })
}

test "a REDRAW's notices are numbered and kept, and its shape outlives the connection"
    with scenarios {
  with_server(() => {
    expect send("feed", "POS van 0 15,5\n") == "OK\n"
    first = "ENTER depot van 0 15,5 redrawn 1"
    expect send("a", "{open_desk}{depot}REDRAW depot 0,0 20,0 20,10 0,10\n")
      == lines(["OK", "OK", first, "OK"])
    close("a")
    expect send("feed", "POS van 10 25,5\n") == "OK\n"
    expect send("b", "RESUME desk k1 0\n")
      == lines([first, "LEAVE depot van 5 20,5 crossed 2", "OK"])
  })
}

test "a van that drives through during a REDRAW is reported, and a parked one isn't"
    with scenarios {
  with_server(() => {
    _ = send("office", "{depot}POS parked 0 5,5\nPOS van 0 5,-5\nPOS bus 0 30,5\n")
    commands = ["REDRAW depot 0,0 20,0 20,10 0,10\n", "POS van 20 5,15\n", "POS bus 15 15,5\n"]
    replies = simulate(only: [], () => tasks.map_index(3, i => {
      send(if i == 0 { "office" } else { "feed{i}" }, commands[i])
    }))

    expect replies[1..] == ["OK\n", "OK\n"]
    heard = replies[0] + receive("office")
    expect heard.lines().filter(line => not line.contains(" bus ") and line != "OK")
      == ["ENTER depot van 5 5,0 crossed", "LEAVE depot van 15 5,10 crossed"]
    [arrival] = heard.lines().filter(line => line.contains(" bus ")) else panic("not one notice")
    expect arrival is "ENTER depot bus 15 15,5 redrawn" | "ENTER depot bus 10 20,5 crossed"
  })
}

// ## Slow subscribers

// A van that drives along this causes two notices for each tooth.
fn saw(name: Str, teeth: Size = 500) -> Text {
  corners = List.filled_by(2 * teeth + 1, i => "{i * 10},{i % 2 * 10}")
  "AREA {name} {corners.join(" ")} {teeth * 10},-10\n"
}

fn drive_along_saw(vehicle: Str, time: Int) {
  expect send("van", "POS {vehicle} {time} {time % 2 * 10_000},5\n") == "OK\n"
}

test "a reply comes after all of its notices, however many pieces they take" with scenarios {
  with_server(() => {
    heard = send("office", "{saw("saw")}POS van 0 0,5\nPOS van 1 10000,5\nPING\n")
    expect heard.count("crossed\n") == 1000
    expect heard.ends_with("crossed\nOK\nOK\n")
  })
}

test "a subscriber that stops reading is cut off with no gap, and holds nobody up" with scenarios {
  long_name = "n".repeat(64)
  with_server(() => {
    expect send("slow", saw(long_name)) == "OK\n"
    expect send("prompt", saw(long_name)) == "OK\n"
    var heard = ""
    for time in 0..=60 {
      drive_along_saw(long_name, time)
      heard.add(receive("prompt"))
    }

    expect heard.count("\n") == 60_000
    reply = write_bytes("slow", "", 10s)
    expect reply.is_closed()
    expect reply.bytes().ends_with("crossed\nBYE slow\n")
    expect reply.bytes().size > 8 << 20
    expect heard.bytes.starts_with(reply.bytes()[..reply.bytes().size - "BYE slow\n".size])
  })
}

test "a subscriber that takes none of its notices for a minute is dropped" with scenarios {
  pause = each(30s, 90s)
  with_server(() => {
    expect send("office", saw("saw")) == "OK\n"
    for time in 0..=10 { drive_along_saw("van", time) }
    wait(pause)
    expect write_bytes("office", "", 1s).is_closed() == (pause > 1m)
  })
}

test "subscribers that drive vans at once don't wait for each other, or for one that isn't reading"
    with scenarios {
  // Each path gives a subscriber enough notices to be owed a turn, and four fill its socket.
  area = saw("n".repeat(64), teeth: 60)
  with_server(() => {
    for office in ["stalled", "c0", "c1"] { expect send(office, area) == "OK\n" }
    heard = simulate(only: [], () => tasks.map_index(4, i => {
      van = i.zero_pad(64)
      send("c{i}", "POS {van} 0 0,5\nPOS {van} 1 1200,5\nFORGET {van}\n")
    }))

    expect heard[2..] == ["OK\nOK\nOK\n", "OK\nOK\nOK\n"]
    notices = receive("stalled")
    expect notices.count("crossed\n") == 480 and notices.size > 64 << 10
    for i in 0..2 {
      text = heard[i] + receive("c{i}")
      expect text.count("OK\n") == 3 and text.replace("OK\n", "") == notices
    }
  })
}

test "a shutdown delivers the notices that were waiting" with scenarios {
  with_server(() => {
    expect send("office", saw("saw")) == "OK\n"
    for time in 0..=10 { drive_along_saw("van", time) }

    (_, heard) = tasks.all(send_sigterm, () => {
      _ = tasks.sleep(500ms)
      receive("office")
    })

    expect heard.count("crossed\n") == 10_000
    expect heard.ends_with("BYE shutdown\n")
  })
}

// ## Short of memory
// This shortage lasts whoever is evicted. The scripts in test/ have real ones.

test "when memory is short, only a known van's accepted position cuts anyone off" with scenarios {
  with_server(() => {
    expect send("office", "{depot}AREA yard 50,0 60,0 60,9\n") == "OK\nOK\n"
    expect send("feed", "POS v0 1 -5,5\nPOS v1 1 -5,5\nPOS old 1 -5,5\n") == "OK\nOK\nOK\n"

    runtime.simulate_memory_shortage(true)
    expect send("feed", "POS new 1 5,5\nPOS v0 1 5,5\n{depot}FORGET old\n")
      == lines(["ERR full", "ERR stale", "ERR full", "OK"])
    expect send("office", "REMOVE yard\n") == "OK\n"

    replies = simulate(only: [], () => tasks.map_index(2, i => send("c{i}", "POS v{i} 2 -4,5\n")))
    expect replies == ["OK\n", "OK\n"]
    expect receive("office") == "BYE full\n"
  })
}

test "when memory is short, a REDRAW is refused last of all, and changes nothing" with scenarios {
  with_server(() => {
    _ = send("office", "{depot}POS van 0 5,5\n")
    runtime.simulate_memory_shortage(true)
    expect send(
      "office",
      "REDRAW depot 0,0 1,1 2,2\nREDRAW yard 0,0 1,0 0,1\nREDRAW depot 0,0 1,0 0,1\n",
    ) == lines(["ERR shape", "ERR unknown", "ERR full"])

    runtime.simulate_memory_shortage(false)
    expect send("office", "POS van 10 15,5\n") == "LEAVE depot van 5 10,5 crossed\nOK\n"
  })
}

// ## Named subscriptions

const open_desk = "OPEN desk k1\n"

test "a named subscription numbers its notices, and CLOSE frees its name" with scenarios {
  with_server(() => {
    expect send("a", "ACK 0\nCLOSE\n{open_desk}{depot}{open_desk}")
      == lines(["ERR unknown", "ERR unknown", "OK", "OK", "ERR busy"])
    expect send("b", "OPEN desk k2\n") == "ERR exists\n"
    expect send("feed", "POS van 1 5,5\n") == "OK\n"
    expect send("a", "ACK 2\nACK 1\nACK 0\n")
      == lines(["ENTER depot van 1 5,5 appeared 1", "ERR range", "OK", "ERR stale"])

    reply = write_bytes("a", "CLOSE\nPING\n", 1s)
    expect reply.bytes() == "BYE closed\n"
    expect reply.is_closed()
    expect send("b", "OPEN desk k2\n{depot}")
      == lines(["OK", "ENTER depot van 1 5,5 added 1", "OK"])
  })
}

test "only an accepted AREA makes a connection busy, and it stays so" with scenarios {
  with_server(() => {
    expect send("a", "{depot}REMOVE depot\n{open_desk}ACK 0\nCLOSE\n")
      == lines(["OK", "OK", "ERR busy", "ERR unknown", "ERR unknown"])
    expect send("b", "AREA flat 0,0 1,1 2,2\n{open_desk}") == "ERR shape\nOK\n"
  })
}

test "a holder may stay silent, even with no areas" with scenarios {
  with_server(() => {
    expect send("a", open_desk) == "OK\n"
    wait(2h)
    expect send("a", "ACK 0\n") == "OK\n"
  })
}

test "a dispatcher resumes after a dropped link, and another takes over" with scenarios {
  (second, third, fourth) = (
    "LEAVE depot van 15 10,5 crossed 2",
    "ENTER depot van 25 10,5 crossed 3",
    "LEAVE depot van 35 0,5 crossed 4",
  )
  with_server(() => {
    expect send("a", open_desk + depot) == "OK\nOK\n"
    expect send("feed", "POS van 0 -5,5\nPOS van 10 5,5\n") == "OK\nOK\n"
    expect receive("a") == "ENTER depot van 5 0,5 crossed 1\n"
    close("a")
    expect send("feed", "POS van 20 15,5\nPOS van 40 -5,5\n") == "OK\nOK\n"
    expect send("b", "RESUME desk k1 1\n") == lines([second, third, fourth, "OK"])

    close("b")
    expect send("c", "RESUME desk k1 2\n") == lines([third, fourth, "OK"])
    expect send("c", "ACK 3\nACK 3\nACK 2\nACK 5\n{depot}{open_desk}")
      == lines(["OK", "OK", "ERR stale", "ERR range", "ERR exists", "ERR busy"])

    expect send("d", "RESUME desk k2 9\nACK 0\nCLOSE\n") == "ERR unknown\n".repeat(3)
    expect send("d", "RESUME desk k1 2\nRESUME desk k1 5\n{open_desk}OPEN desk\n")
      == lines(["ERR stale", "ERR range", "ERR exists", "ERR syntax"])
    expect send("d", "{depot}RESUME desk k1 4\n") == "OK\nERR busy\n"
    expect send("c", "PING\n") == "OK\n"

    expect send("e", "RESUME desk k1 3\n") == lines([fourth, "OK"])
    expect receive("c") == "BYE replaced\n"
    expect send("feed", "POS van 50 5,5\n") == "OK\n"
    expect receive("e") == "ENTER depot van 45 0,5 crossed 5\n"
    expect receive("d") == "ENTER depot van 45 0,5 crossed\n"
    expect send("e", "REMOVE depot\n") == "LEAVE depot van 50 5,5 removed 6\nOK\n"
    expect send("e", "CLOSE\n") == "BYE closed\n"
    expect send("f", "RESUME desk k1 6\nOPEN desk k3\n{depot}")
      == lines(["ERR unknown", "OK", "ENTER depot van 50 5,5 added 1", "OK"])
  })
}

test "a subscription outlives a connection that the broker ends" with scenarios {
  (text, reason) = each(("HELO\n", "bad"), ("x".repeat(70_000), "too_long"), ("AC", "idle"))
  with_server(() => {
    expect send("a", open_desk + depot) == "OK\nOK\n"
    expect write_bytes("a", text, 2m).bytes() == "BYE {reason}\n"
    expect send("b", "POS van 1 5,5\nRESUME desk k1 0\n")
      == lines(["OK", "ENTER depot van 1 5,5 appeared 1", "OK"])
  })
}

test "a RESUME doesn't wait for a holder that has stopped reading" with scenarios {
  with_server(() => {
    expect send("a", open_desk + saw("saw")) == "OK\nOK\n"
    for time in 0..=10 { drive_along_saw("van", time) }

    heard = send("b", "RESUME desk k1 0\n")
    expect heard.count("\n") == 10_001 and heard.ends_with(" 10000\nOK\n")

    start = receive("a").strip_suffix("BYE replaced\n") else panic("it wasn't replaced")
    expect start.ends_with("\n") and heard.starts_with(start)
    expect send("b", "ACK 10000\n") == "OK\n"
  })
}

test "an ACK counts while later notices wait to be read, but only for those that were sent"
    with scenarios {
  (long_name, number) = ("n".repeat(64), each(30_000, 32_000))
  with_server(() => {
    expect send("a", open_desk + saw(long_name)) == "OK\nOK\n"
    for time in 0..=30 { drive_along_saw(long_name, time) }
    expect receive("a").ends_with(" 30000\n")

    for time in 31..=32 { drive_along_saw(long_name, time) }
    start = write_bytes("a", "PING\nACK {number}\nACK 0\n", 0s).bytes().utf8_lossy()
    for time in 33..=60 { drive_along_saw(long_name, time) }

    heard = start + receive("a")
    if number == 30_000 {
      expect heard.ends_with(" 60000\nOK\nOK\nERR stale\n") and heard.count("\n") == 30_003
    } else {
      expect heard.ends_with("BYE slow\n")
    }
  })
}

test "of the clients that resume at once while a van reports, one ends up the holder"
    with scenarios {
  with_server(() => {
    expect send("a", open_desk + depot) == "OK\nOK\n"
    replies = simulate(only: [], () => tasks.map_index(4, i => {
      send("c{i}", if i == 3 { "POS van 1 5,5\n" } else { "RESUME desk k1 0\n" })
    }))

    notice = "ENTER depot van 1 5,5 appeared 1\n"
    heard = List.filled_by(3, i => (replies[i] + receive("c{i}")).replace("OK\n", ""))
    expect heard.count(text => text == notice) == 1
    expect heard.count(text => text.trim_prefix(notice) == "BYE replaced\n") == 2
  })
}

test "a subscription ends after --keep seconds with no holder, counted afresh each time"
    with scenarios {
  scenarios.run(main, settings: ["--listen", "127.0.0.1:8090", "--keep", "3"], () => {
    expect send("a", open_desk) == "OK\n"
    close("a")
    wait(1s)
    expect send("b", "RESUME desk k1 0\n") == "OK\n"
    wait(5s)
    close("b")
    wait(1s)
    expect send("c", "RESUME desk k1 0\n") == "OK\n"
    close("c")
    wait(5s)
    expect send("d", "RESUME desk k1 0\nOPEN desk k2\n") == "ERR unknown\nOK\n"
  })
}

test "each subscription has its own hour, which a refused RESUME doesn't extend" with scenarios {
  with_server(() => {
    for name in ["desk", "yard"] {
      wait(5s)
      expect send(name, "OPEN {name} k1\n") == "OK\n"
      close(name)
    }

    both = "RESUME desk k1 9\nRESUME yard k1 9\n"
    wait(1h - 7s)
    expect send("a", both) == "ERR range\nERR range\n"
    wait(3s)
    expect send("a", both) == "ERR unknown\nERR range\n"
    wait(5s)
    expect send("a", both) == "ERR unknown\nERR unknown\n"
  })
}

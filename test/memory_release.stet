// The room that a subscriber takes on the built server follows what it has now.
import net
import ./areas { box_at, stacked_areas, strip, zones }
import ./harness { Client, check, subscribe, with_memory }

// The fleet moves from one area to the next, each of which has a van parked in it.
fn tour_the_areas(port: net.Port) {
  var office = Client(port), bystander = Client(port), feed = Client(port)
  office.expect_ok(zones(100))
  bystander.expect_ok([
    "AREA city -10,-10 3000,-10 3000,20 -10,20",
    "AREA region -20,-20 4000,-20 4000,30 -20,30",
  ])

  feed.expect_ok(List.filled_by(100, i => "POS p{i} 0 {20 * i + 1},1"))
  feed.expect_ok(List.filled_by(5000, i => "POS v{i} 0 -5,5"))
  check(office.ask(["PING"]), "ENTER", 100)
  check(bystander.ask(["PING"]), "ENTER", 10_200)

  for stop in 0..100 {
    for batch in List.filled_by(5000, i => "POS v{i} {stop + 1} {20 * stop + 5},5").chunks(500) {
      feed.expect_ok(batch)
      heard = office.ask(["PING"])
      check(heard, "ENTER", 500)
      check(heard, "LEAVE", if stop == 0 { 0 } else { 500 })
      bystander.expect_lines("PING", ["OK"])
    }

    feed.expect_ok(["POS new 0 -99,-99", "FORGET new"])
  }
}

fn stay_one_notice_behind(port: net.Port) {
  var feed = Client(port), holders = List<Client>()
  feed.expect_ok(["POS s 0 -5,5"])
  for i in 0..40 {
    first = subscribe(port, stacked_areas(100), "d{i}")
    Net.close(first.socket)
    feed.expect_ok(List.filled_by(500, j => "POS s {500 * i + j + 1} {15 - j % 2 * 20},5"))

    var holder = Client(port)
    heard = holder.ask(["RESUME d{i} k 0"])
    if heard.size != 100_001 or not heard[99_999].ends_with(" 100000") {
      panic("d{i} got {heard.size} lines, and the last was {heard[heard.size - 1]}")
    }

    holder.expect_ok(["ACK 99999"])
    holder.expect_ok(List.filled_by(100, j => "REMOVE z{j}"))
    holders.push(holder)
  }

  var successor = Client(port)
  successor.expect_lines("RESUME d0 k 99999", ["LEAVE z99 s 500 0,5 crossed 100000", "OK"])
  if holders[0].socket.next() != "BYE replaced\n".bytes { panic("d0 wasn't replaced") }
}

fn keep_one_area(port: net.Port) {
  var offices = List.filled_by(60, _ => {
    var office = subscribe(port, zones(5000))
    office.expect_ok(List.filled_by(4999, i => "REMOVE z{i + 1}"))
    office
  })

  var feed = Client(port)
  feed.expect_ok(["POS van 0 5,5"])
  for edit office in offices {
    office.expect_lines("PING", ["ENTER z0 van 0 5,5 appeared", "OK"])
  }
}

// An area that held the whole fleet keeps no room for it. If it did, memory would fill with what
// no subscriber is seen to use, and the wrong one could be cut off.
fn shrink_many_areas(port: net.Port) {
  var feed = Client(port), office = Client(port)
  feed.park(3000)
  for i in 0..100 {
    check(office.ask(["AREA z{i} {strip(0, 2999)}"]), "ENTER", 3000)
    check(office.ask(["REDRAW z{i} {strip(0, 1)}"]), "LEAVE", 2998)
  }
}

// ## Every way of letting go
// Each of these comes to hold `most` of something several times over, and is left with `kept`.

type Release = drive_out | forget_visitors | redraw | acknowledge | resume | remove | forget

fn end_visits(port: net.Port, release: Release, most: Size, kept: Size) -> List<Client> {
  var office = Client(port)
  for i in 0..20 {
    // The vans that stay are in the lower half, and the others in the upper.
    (x, visitors) = (20 * i + 5, List.filled_by(most - kept, j => "v{j}"))
    office.expect_ok(["AREA z{i} {box_at(20 * i)}"])
    office.expect_ok(List.filled_by(kept, j => "POS p{i}-{j} 0 {x},2"))
    office.expect_ok(visitors.map(van => "POS {van} 0 {x},8"))
    if release is :drive_out { office.expect_ok(visitors.map(van => "POS {van} 1 {x},20")) }
    if release is :redraw { office.expect_ok(["REDRAW z{i} {x - 5},0 {x + 5},0 {x},5"]) }
    office.expect_ok(visitors.map(van => "FORGET {van}"))
  }

  [office]
}

fn end_notices(port: net.Port, release: Release, most: Size, kept: Size) -> List<Client> {
  List.filled_by(20, i => {
    var holder = subscribe(port, ["AREA z {box_at(0)}"], "d{i}")
    holder.expect_ok(List.filled_by(most / 2 + 1, time => "POS v {time} {time % 2 * 20 - 5},5"))
    holder.expect_ok(["FORGET v", "REMOVE z"])
    if release is :resume { holder = Client(port) }
    command = if release is :resume { "RESUME d{i} k" } else { "ACK" }
    holder.expect_ok(["{command} {most - kept}"])
    holder
  })
}

fn end_areas(port: net.Port, most: Size, kept: Size) -> List<Client> {
  List.filled_by(10, _ => {
    var office = subscribe(port, zones(most))
    office.expect_ok(List.filled_by(most - kept, i => "REMOVE z{kept + i}"))
    office
  })
}

fn end_vehicles(port: net.Port, most: Size, kept: Size) -> List<Client> {
  var feed = Client(port)
  feed.expect_ok(List.filled_by(10 * most, i => "POS v{i} 0 -99,-99"))
  feed.expect_ok(List.filled_by(10 * (most - kept), i => "FORGET v{10 * kept + i}"))
  [feed]
}

// Returns how many areas newcomers can add afterward.
fn room_after(release: Release, most: Size, kept: Size) -> Int {
  var accepted = 0
  with_memory("48M", port => {
    var clients = match release {
      :drive_out | :forget_visitors | :redraw => end_visits(port, release, most, kept)
      :acknowledge | :resume => end_notices(port, release, most, kept)
      :remove => end_areas(port, most, kept)
      :forget => end_vehicles(port, most, kept)
    }

    // These have four corners like the others, so they can use the gaps that those leave in pages.
    areas = List.filled_by(1000, i => "AREA z{i} 0,100 10,100 10,110 0,110")
    loop {
      var newcomer = Client(port)
      count = newcomer.ask(areas).count(reply => reply == "OK")
      accepted += count
      clients.push(newcomer)
      if count < areas.size { break }
    }
  })

  accepted
}

// It's about the same as if the rest had never been there.
fn expect_room_back(release: Release, kept: Size) {
  (after, fresh) = (room_after(release, most: 6000, kept), room_after(release, most: kept, kept))
  if after < fresh * 9 / 10 {
    panic("after {release.name}, there was room for {after} areas, and not {fresh}")
  }
}

fn main() {
  with_memory("64M", tour_the_areas)
  with_memory("64M", stay_one_notice_behind)
  with_memory("64M", keep_one_area)
  with_memory("16M", shrink_many_areas)
  for release in Release.all {
    for kept in [2, 200] { expect_room_back(release, kept) }
  }
}

// How the built server's connections end, and the limit on their number.
import net
import ./areas { box_at }
import ./harness { Client, subscribe, with_memory }

// A line that's cut short by the end of the input isn't run.
fn close_sending_side(port: net.Port) {
  var office = subscribe(port, ["AREA depot {box_at(0)}"]), feed = Client(port)
  feed.socket.add("POS van 0 -5,5\nPOS van 10 5,5\nPOS van 20 15,5".bytes)
  Net.shutdown(feed.socket)
  feed.expect_last("OK\nOK\n")
  office.expect_lines("POS van 20 6,5", ["ENTER depot van 5 0,5 crossed", "OK"])
}

// Memory limits how many clients may connect.
fn too_many_connections(port: net.Port) {
  var clients = List<Client>()
  for _ in 0..500 {
    var client = Client(port)
    first_line = client.first_reply("PING")
    if first_line == "BYE full\n" {
      for edit other in clients { other.expect_lines("PING", ["OK"]) }
      return
    }

    if first_line != "OK\n" { panic("PING got {first_line}") }
    clients.push(client)
  }

  panic("no client was turned away")
}

// README.md gives the limit. A RESUME that's turned away leaves the subscription with its holder.
fn resume_when_every_place_is_taken(port: net.Port, places: Size) {
  var clients = List.filled_by(places, _ => {
    var client = Client(port)
    client.expect_ok(["PING"])
    client
  })

  clients[0].expect_ok(["OPEN desk k1"])
  if Client(port).first_reply("RESUME desk k1 0") != "BYE full\n" { panic("it was let in") }
  clients[0].expect_ok(["ACK 0"])
}

fn main() {
  with_memory("512M", close_sending_side)
  with_memory("16M", too_many_connections)
  with_memory("64M", port => resume_when_every_place_is_taken(port, places: 256))
  with_memory("512M", port => resume_when_every_place_is_taken(port, places: 2048))
}

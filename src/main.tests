// These tests run the real main on a simulated network and clock, so a wait takes no time and a
// race can be repeated.
import tasks
import server/scenarios { checkpoint, send_sigterm, wait, write_bytes }

fn with_server(scenario: fn()) {
  scenarios.run(main, settings: ["--listen", "127.0.0.1:8090"], scenario)
}

// Sends text on the named connection, which stays open, and returns what arrives within a second.
fn send(connection: Str, text: Str) -> Text {
  write_bytes(connection, text, 1s).bytes().utf8_lossy()
}

fn receive(connection: Str) -> Text { send(connection, "") }

test "a position has to be later than the vehicle's latest, on any connection" with scenarios {
  with_server(() => {
    expect send("a", "POS van 5 0,0\nPOS van 4 1,1\nPOS bus 4 1,1\n") == "OK\nERR stale\nOK\n"
    expect send("b", "POS van 5 2,2\r\nPOS van 6 2,2\r\n") == "ERR stale\nOK\n"
  })
}

test "of the clients that send one position at once, only one is accepted" with scenarios {
  with_server(() => {
    replies = simulate(only: [], () => tasks.map_index(3, i => send("c{i}", "POS van 1 0,0\n")))
    expect replies.sorted() == ["ERR stale\n", "ERR stale\n", "OK\n"]
  })
}

test "a mistake in a command is refused, and any other line ends the connection" with scenarios {
  with_server(() => {
    expect send("a", "POS van\nPING\n") == "ERR syntax\nOK\n"

    reply = write_bytes("a", "HELO\nPING\n", 1s)
    expect reply.bytes() == "BYE bad\n"
    expect reply.is_closed()

    expect send("b", "x".repeat(70_000)) == "BYE too_long\n"
  })
}

test "a silent vehicle is disconnected after ten minutes" with scenarios {
  with_server(() => {
    expect send("van", "POS van 1 0,0\n") == "OK\n"
    wait(9m)
    expect receive("van") == ""
    wait(2m)
    expect receive("van") == "BYE idle\n"
  })
}

test "a shutdown doesn't wait for an idle client" with scenarios {
  with_server(() => {
    expect send("a", "PING\n") == "OK\n"
    since = checkpoint()
    send_sigterm()
    expect since.exit_codes() == [0]
    expect checkpoint().at - since.at < 1000
    expect receive("a") == "BYE shutdown\n"
  })
}

// These tests run the real main on a simulated network and clock.
import tasks
import server/scenarios { checkpoint, close, send_sigterm, write_bytes }

fn with_server(scenario: fn()) {
  scenarios.run(main, settings: ["--listen", "127.0.0.1:8090"], scenario)
}

// Returns what has arrived on the named connection, which the first call opens.
fn receive(connection: Str) -> Text { write_bytes(connection, "", 200ms).bytes().utf8_lossy() }

// Sends a line, and returns all that has arrived since the last look.
fn send(connection: Str, line: Str) -> Text {
  write_bytes(connection, "{line}\n", 200ms).bytes().utf8_lossy()
}

// Seats each friend at the picnic, on a connection with their name, and skips the greetings.
fn gather(picnic: Str, names: [Str]) {
  for name in names {
    expect send(name, "join {picnic} {name}").contains("Welcome, {name}.")
  }

  for name in names { _ = receive(name) }
}

test "friends see each other come and go, and other picnics don't" with scenarios {
  with_server(() => {
    gather("hill", ["ann"])
    gather("lake", ["cat"])
    expect receive("bob").starts_with("Before the Rain.")
    expect send("bob", "join hill ann") == "Sorry. Someone at that picnic is already called ann.\n"
    expect send("bob", "join hill bob\r") == "Welcome, bob. Here now: ann, bob.\n"
    expect send("bob", "join lake bob") == "Sorry. You're already at a picnic.\n"
    close("bob")
    expect receive("ann") == "bob arrives.\nbob leaves.\n"
    expect receive("cat") == ""

    reply = write_bytes("ann", "quit\n", 1s)
    expect reply.bytes() == "Goodbye.\n" and reply.is_closed()
  })
}

test "of friends who ask for the last place at once, one gets it" with scenarios {
  with_server(() => {
    gather("hill", ["a", "b", "c", "d", "e"])
    replies = simulate(only: [], () => tasks.map(["x", "y", "z"], n => send(n, "join hill {n}")))
    expect replies.count(reply => reply.contains("Welcome")) == 1
    expect replies.count(reply => reply.ends_with("Sorry. That picnic is full.\n")) == 2
  })
}

test "a web page can't make a browser join" with scenarios {
  with_server(() => {
    gather("hill", ["ann"])
    expect write_bytes("browser", "POST / HTTP/1.1\r\n\r\njoin hill eve\n", 1s).is_closed()
    expect receive("ann") == ""
  })
}

test "a shutdown doesn't wait for an idle player" with scenarios {
  with_server(() => {
    gather("hill", ["ann"])
    since = checkpoint()
    send_sigterm()
    expect since.exit_codes() == [0]
    expect receive("ann") == "The park is closing. Goodbye.\n"
  })
}

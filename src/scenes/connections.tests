// Connections that are silent, slow or hostile, and shutting down.
import server/scenarios { checkpoint, send_sigterm, wait, write_bytes }
import ../main { gather, play, receive, send, with_server }

test "a web page can't make a browser join" with scenarios {
  with_server(() => {
    gather("hill", ["ann"])
    expect write_bytes("browser", "POST / HTTP/1.1\r\n\r\njoin hill eve\n", 1s).is_closed()
    expect receive("ann") == ""
  })
}

test "a shutdown doesn't wait for an idle player" with scenarios {
  with_server(() => {
    gather("hill", ["ann"])
    since = checkpoint()
    send_sigterm()
    expect since.exit_codes() == [0]
    expect receive("ann") == "The park is closing. Goodbye.\n"
  })
}

test "silence ends a connection at the gate, but not at a picnic" with scenarios {
  with_server(() => {
    gather("hill", ["ann"])
    _ = receive("bob")
    wait(11m)
    expect receive("bob") == "You were silent for too long. Goodbye.\n"
    expect send("ann", "say Anyone?") == "<ann> Anyone?\n"
  })
}

test "a half-typed line ends a connection at the gate, but not at a picnic" with scenarios {
  with_server(() => {
    gather("hill", ["ann"])
    play([("ann", "start")])
    for name in ["ann", "bob"] { _ = write_bytes(name, "lay bl", 200ms) }
    wait(11m)
    expect write_bytes("bob", "", 200ms).is_closed()
    expect send("ann", "anket").starts_with("14:00  ann lays the blanket")
  })
}

test "a flood of lines is slowed, and none is lost" with scenarios {
  with_server(() => {
    gather("hill", ["ann", "bob"])
    _ = write_bytes("ann", "say la\n".repeat(100), 0s)
    wait(1s)
    early = write_bytes("bob", "", 0s).bytes().utf8_lossy()
    expect 40 <= early.count("<ann> la\n") < 100
    wait(10s)
    expect early + receive("bob") == "<ann> la\n".repeat(100)
  })
}

test "a friend who stops reading is dropped, and delays nobody" with scenarios {
  with_server(() => {
    gather("hill", ["ann", "bob"])
    words = "la".repeat(250)
    var heard = ""
    for _ in 0..300 { heard += send("ann", "say {words}") }
    wait(2m)
    heard += receive("ann")
    expect heard.count(words) == 300 and heard.contains("bob leaves.")
  })
}

test "an overlong line ends the connection" with scenarios {
  with_server(() => {
    gather("hill", ["ann"])
    expect send("ann", "say {"a".repeat(600)}") == "That line was too long. Goodbye.\n"
  })
}

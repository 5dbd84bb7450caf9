// Joining a picnic, talking, starting and watching.
import tasks
import server/scenarios { close, write_bytes }
import ../main { gather, play, receive, send, with_server }
import ./setups { not_started }

test "friends see each other come and go, and other picnics don't" with scenarios {
  with_server(() => {
    gather("hill", ["ann"])
    gather("lake", ["cat"])
    expect receive("bob").starts_with("Before the Rain.")
    expect send("bob", "join hill ann") == "Sorry. Someone at that picnic is already called ann.\n"
    expect send("bob", "join hill bob\r") == "Welcome, bob. Here now: ann, bob.\n{not_started}"
    expect send("bob", "join lake bob") == "Sorry. You're already at a picnic.\n"
    close("bob")
    expect receive("ann") == "bob arrives.\nbob leaves.\n"
    expect receive("cat") == ""

    reply = write_bytes("ann", "quit\n", 1s)
    expect reply.bytes() == "Goodbye.\n" and reply.is_closed()
  })
}

test "of friends who ask for the last place at once, one gets it" with scenarios {
  with_server(() => {
    gather("hill", ["a", "b", "c", "d", "e"])
    replies = simulate(only: [], () => tasks.map(["x", "y", "z"], n => send(n, "join hill {n}")))
    expect replies.count(reply => reply.contains("Welcome")) == 1
    expect replies.count(reply => reply.ends_with("Sorry. That picnic is full.\n")) == 2
  })
}

test "talk reaches only the speaker's picnic, and a friend can move to another" with scenarios {
  with_server(() => {
    gather("hill", ["ann", "bob"])
    gather("lake", ["cat"])
    expect send("ann", "say Is that a cloud?") == "<ann> Is that a cloud?\n"
    expect send("bob", "leave")
      == "<ann> Is that a cloud?\nYou're at the park gate. Type: join PICNIC NAME\n"
    expect send("bob", "say hi") == "Sorry. You aren't at a picnic yet. Type: join PICNIC NAME\n"
    expect send("bob", "help").contains("relax [MINUTES]")
      and send("bob", "hamper").contains("kite")
    expect send("bob", "join lake bob").contains("Here now: cat, bob.")
    expect receive("cat") == "bob arrives.\n"
  })
}

test "of two starts at once, one is refused" with scenarios {
  with_server(() => {
    gather("hill", ["ann", "bob"])
    replies = simulate(only: [], () => tasks.map(["ann", "bob"], name => send(name, "start")))
    expect replies.count(reply => reply.contains("already started")) == 1
  })
}

test "a latecomer watches until the next picnic" with scenarios {
  with_server(() => {
    gather("hill", ["ann"])
    play([("ann", "start")])
    expect send("bob", "join hill bob").ends_with("Points: ann 0. It's ann's turn.\n")
    expect send("bob", "lay kite") == "Sorry. You're only watching until the next picnic starts.\n"
    play([("ann", "relax 60")])
    expect send("bob", "start").contains("The picnic begins, with ann, bob.")
  })
}

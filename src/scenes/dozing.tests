// The turn's timer, and dozing off when it runs out.
import server/scenarios { wait }
import ../main { gather, play, receive, send, with_server }
import ./setups { not_started }

test "a silent player keeps the others waiting only once, and can wake up" with scenarios {
  with_server(() => {
    gather("hill", ["ann", "bob"])
    play([("ann", "start\nlay kite")])
    wait(115s)
    expect receive("ann") == ""
    wait(6s)
    expect receive("ann").starts_with("bob dozes off")
    expect send("ann", "relax 3").contains("14:04  Your turn, ann.")

    expect send("bob", "lay kite").ends_with("Sorry. You're dozing. Type: wake\n")
    play([("bob", "wake"), ("ann", "relax 60"), ("bob", "lay kite")])
  })
}

test "looks, plans, talk and refused moves buy the player whose turn it is no more time"
    with scenarios {
  with_server(() => {
    gather("hill", ["ann", "bob"])
    play([("ann", "start\nlay kite")])
    wait(100s)
    _ = send("bob", "look\nplan\nsay One moment\nlay cake\nwake\nstart")
    gather("hill", ["cat"])
    wait(21s)
    expect receive("ann").contains("bob dozes off")
  })
}

test "a player who's alone is never hurried, and the last to leave ends the picnic" with scenarios {
  with_server(() => {
    gather("hill", ["ann"])
    play([("ann", "start")])
    wait(20m)
    gather("hill", ["bob"])
    wait(100s)
    play([("ann", "lay kite"), ("bob", "leave"), ("ann", "leave")])
    expect send("ann", "join hill ann").ends_with(not_started)
  })
}

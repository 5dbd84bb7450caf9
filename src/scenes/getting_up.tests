// Getting up from a relax.
import tasks
import server/scenarios { wait, write_bytes }
import ../main { gather, news_for, play, receive, send, with_flags, with_server }
import ./setups {
  ann_gets_up, ann_packs_up, ann_relaxes, anns_prompt_at_1406, crowd_anns_blanket, dozes_off,
  no_relax,
}

test "everyone is told that a player gets up, and she's called in the next minute" with scenarios {
  with_server(() => {
    ann_relaxes()
    gather("hill", ["wes"])
    for name in ["ann", "bob"] { expect receive(name) == "wes arrives.\n" }
    expect send("ann", "get up") == ann_gets_up
    for name in ["bob", "wes"] { expect receive(name) == ann_gets_up }
    play([("bob", "relax 10")])
    expect news_for("ann") == ["14:05  bob relaxes until 14:15.", anns_prompt_at_1406]
  })
}

test "a player who gets up has her usual place in the order, and may relax and get up again"
    with scenarios {
  with_server(() => {
    ann_relaxes()
    expect send("bob", "relax").contains("14:06  Your turn, bob.")
    expect send("ann", "get up").ends_with("14:06  ann gets up.\n")
    expect send("bob", "relax").contains("14:07  Your turn, bob.")
    play([("bob", "lay blanket")])
    expect receive("ann").contains("14:07  Your turn, ann. You have 7 points.")
    play([("ann", "relax 10")])
    expect receive("bob").contains("14:08  Your turn, bob.")
    expect send("ann", "get up") == "14:08  ann gets up.\n"
    expect receive("bob") == "14:08  ann gets up.\n"
    play([("bob", "relax 5")])
    expect receive("ann").contains("14:09  Your turn, ann.")
  })
}

test "nobody gets up on their own turn, twice, or from packing" with scenarios {
  with_server(() => {
    ann_relaxes()
    expect send("bob", "get up") == no_relax
    expect send("ann", "get up\nget up") == ann_gets_up + no_relax
    play([("bob", "relax"), ("ann", "pack blanket")])
    expect send("ann", "get up") == no_relax
    play([("bob", "relax 10")])
    expect news_for("ann") == [
      "14:06  bob relaxes until 14:16.",
      "14:10  Your turn, ann. You have 6 points. You have nothing to pack.",
    ]
  })
}

test "nobody gets up from laying or from packing up" with scenarios {
  with_server(() => {
    gather("lake", ["cat", "dan"])
    play([("cat", "start\nlay kite")])
    expect send("cat", "get up") == no_relax
    ann_packs_up()
    expect send("ann", "get up") == no_relax
  })
}

test "a relax that ends next minute can't be cut short, and one that ends a minute later can"
    with scenarios {
  (minutes, reply) = each((5, no_relax), (6, ann_gets_up))
  with_server(() => {
    ann_relaxes(minutes)
    expect send("ann", "get up") == reply
    play([("bob", "relax 10")])
    expect news_for("ann").last() == anns_prompt_at_1406
  })
}

test "getting up gives the player whose turn it is no more time" with scenarios {
  with_flags(["--seed", "2", "--turn-time", "4s"], () => {
    ann_relaxes()
    wait(2600ms)  // Each send or receive takes 200 ms, so it's then 3 s into bob's turn.
    expect send("ann", "get up") == ann_gets_up
    expect write_bytes("bob", "", 700ms).bytes() == ann_gets_up

    // The timer checks once a second.
    wait(1100ms)
    news = dozes_off("bob") + "14:05  bob packs bob's kite, until 14:08.\n"
    expect receive("ann") == "{news}{anns_prompt_at_1406}\n"
    expect send("bob", "get up")
      == "{news}14:06  It's ann's turn.\nSorry. You're dozing. Type: wake\n"
  })
}

test "get up is refused before the start, to a watcher, and to a player who's alone"
    with scenarios {
  with_server(() => {
    gather("hill", ["ann"])
    expect send("ann", "get up") == "Sorry. The picnic hasn't started. Type: start\n"
    expect send("ann", "start\nlay blanket\nrelax 10").contains("14:11  Your turn, ann.")
    expect send("ann", "get up") == no_relax
    gather("hill", ["wes"])
    expect send("wes", "get up") == "Sorry. You're only watching until the next picnic starts.\n"
  })
}

test "friends who get up as the turn ends are each called in the minute after they got up"
    with scenarios {
  with_server(() => {
    gather("hill", ["ann", "bob", "cat"])
    play([("ann", "start\nrelax 20"), ("bob", "relax 20")])
    gather("hill", ["wes"])
    lines = [("ann", "get up"), ("bob", "get up"), ("cat", "relax")]
    _ = simulate(only: [], () => tasks.map(lines, ((name, line)) => send(name, line)))
    var told = receive("wes")
    for name in ["bob", "cat", "ann", "cat", "ann", "bob"] {
      _ = send(name, "relax 60")  // It's refused if it isn't their turn.
      told += receive("wes")
    }

    for name in ["ann", "bob"] {
      minute = if told.contains("14:00  {name} gets up.") { 1 } else { 2 }
      expect told.count("{name} gets up.") == 1 and told.count("  {name} relaxes") == 1
      expect told.contains("14:0{minute}  {name} relaxes")
    }
  })
}

test "a friend who gets up can help a player to pack in just her least time" with scenarios {
  with_server(() => {
    crowd_anns_blanket()
    play([("ann", "relax"), ("bob", "relax\nrelax 30")])
    expect receive("ann").ends_with(
      "Packing takes at least 10 min, to 14:13. If all pack up: 14:17. On your own: 14:17.\n"
    )
    play([("bob", "get up"), ("ann", "pack chess"), ("bob", "pack chess"), ("ann", "pack up")])
    expect send("bob", "relax 20").contains("14:13  ann has packed up.\n")
  })
}

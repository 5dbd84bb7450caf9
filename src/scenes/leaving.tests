// Typing `leave` or `quit`. A connection that ends without either is in drops.tests.
import server/scenarios { close }
import ../main { gather, news_for, play, receive, send, with_server }
import ./setups {
  ann_drops_while_watched, ann_gets_up, ann_packs_blanket, ann_relaxes, anns_prompt_at_1406,
  not_started, reach_anns_second_turn,
}

test "no turn waits for a player who types leave or quit" with scenarios {
  line = each("leave", "quit")
  with_server(() => {
    reach_anns_second_turn()
    play([("ann", line)])
    told = receive("bob")
    expect told.starts_with("ann leaves.\n{ann_packs_blanket}")
    expect told.contains("14:28  The storm breaks!")
  })
}

test "no turn waits for a player who drops, comes back and then types leave" with scenarios {
  with_server(() => {
    gather("hill", ["ann", "bob"])
    play([("ann", "start\nlay blanket")])
    close("ann")
    play([("ann", "join hill ann\nleave")])
    expect receive("bob").ends_with("ann leaves.\nann arrives.\nann leaves.\n")
    expect news_for("bob", "relax 10") == [
      "14:00  bob relaxes until 14:10.",
      "14:01  ann packs ann's blanket, until 14:05.",
      "14:10  Your turn, bob. You have 0 points. You have nothing to pack.",
    ]
  })
}

test "there's no pause while a player is awake, or once everyone has left" with scenarios {
  with_server(() => {
    gather("hill", ["ann", "bob"])
    play([("ann", "start\nlay blanket"), ("bob", "leave")])
    expect receive("ann") == """
      bob leaves.
      14:01  Your turn, ann. You have 1 point. Packing takes at least 4 min, to 14:05.

      """
    play([("ann", "leave")])
    expect send("ann", "join hill ann").ends_with(not_started)
  })
}

test "leaving neither ends a relax nor takes back getting up" with scenarios {
  (lines, news) = each(
    ("leave", "14:21  ann packs ann's blanket, until 14:25."),
    ("get up\nleave", "14:06  ann packs ann's blanket, until 14:10."),
  )
  with_server(() => {
    ann_relaxes()
    play([("ann", lines)])
    expect news_for("bob", "relax 20").has(news)
  })
}

test "a player who leaves while relaxing may get up after rejoining" with scenarios {
  with_server(() => {
    ann_relaxes()
    expect send("ann", "leave\njoin hill ann\nget up").ends_with(ann_gets_up)
    play([("bob", "relax 20")])
    expect news_for("ann").last() == anns_prompt_at_1406
  })
}

test "a picnic ends at once if its last guest types leave or quit" with scenarios {
  line = each("leave", "quit")
  with_server(() => {
    gather("hill", ["ann"])
    play([("ann", "start\nlay blanket\n{line}")])
    expect send("ann again", "join hill ann").ends_with(not_started)
  })
}

test "a paused picnic ends when its last guest leaves" with scenarios {
  with_server(() => {
    ann_drops_while_watched()
    play([("wes", "leave")])
    expect send("ann", "join hill ann").ends_with(not_started)
  })
}

test "a picnic ends when its last guest quits, even if a dropped player's turn is to come"
    with scenarios {
  with_server(() => {
    gather("hill", ["ann", "bob"])
    play([("ann", "start\nlay blanket")])
    close("ann")
    play([("bob", "quit")])
    expect send("ann", "join hill ann").ends_with("Welcome, ann. Here now: ann.\n{not_started}")
  })
}

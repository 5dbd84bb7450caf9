// A player whose connection ends while the picnic has other guests. If she's the last, see
// empty_picnics.tests.
import tasks
import server/scenarios { close, wait }
import ../main { gather, news_for, play, receive, send, with_server }
import ./setups {
  ann_drops_while_watched, ann_packs_blanket, ann_packs_up, anns_prompt_at_1401, closed,
  crowd_anns_blanket, dozes_off, pauses_at, reach_anns_second_turn, waiting_for_ann,
}

fn ann_drops_on_her_turn() {
  reach_anns_second_turn()
  close("ann")
  expect receive("bob") == "ann leaves.\n{waiting_for_ann}"
}

test "a player who drops on her turn finds it waiting, with no more time than it had"
    with scenarios {
  with_server(() => {
    ann_drops_on_her_turn()
    wait(1m)
    reply = send("ann", "join hill ann")
    expect reply.contains("Welcome, ann.")
    expect reply.ends_with(
      "It's ann's turn.\nPacking takes at least 4 min, to 14:05.\n{anns_prompt_at_1401}"
    )
    wait(57s)
    expect receive("bob") == "ann arrives.\n"
    wait(4s)
    expect receive("bob").starts_with(dozes_off("ann") + ann_packs_blanket)
  })
}

test "if she doesn't come back within her turn time, her moves are made for her" with scenarios {
  with_server(() => {
    ann_drops_on_her_turn()
    wait(118s)
    expect receive("bob") == ""
    wait(3s)
    told = receive("bob")
    expect told.starts_with(ann_packs_blanket) and told.contains("14:28  The storm breaks!")
  })
}

test "a dropped player packs once the wait for him runs out, and can come back to his place"
    with scenarios {
  with_server(() => {
    gather("hill", ["ann", "bob"])
    play([("ann", "start\nlay blanket"), ("bob", "lay chess")])
    _ = receive("ann")
    close("bob")
    expect receive("ann") == "bob leaves.\n14:01  Waiting for bob to reconnect.\n"
    wait(121s)
    expect receive("ann").starts_with("14:01  bob packs bob's chess, until 14:05.\n")

    gather("hill", ["c", "d", "e", "f"])
    expect send("g", "join hill g").ends_with("Sorry. That picnic is full.\n")
    play([("ann", "relax 6")])
    expect send("bob", "join hill bob").contains("Points: ann 8, bob 5.")
    play([("ann", "relax 60"), ("bob", "lay kite")])
  })
}

test "of the turns of a player who drops during a friend's, only the next waits" with scenarios {
  with_server(() => {
    gather("hill", ["ann", "bob"])
    play([("ann", "start\nlay blanket")])
    _ = receive("bob")
    close("ann")
    expect receive("bob") == "ann leaves.\n"
    expect send("bob", "relax").contains("14:01  Your turn, bob.")
    wait(1m)
    expect send("bob", "relax") == "14:01  bob relaxes until 14:02.\n{waiting_for_ann}"
    wait(118s)
    expect receive("bob") == ""
    wait(3s)
    expect receive("bob").starts_with("{ann_packs_blanket}14:02  Your turn, bob.")
    expect send("bob", "relax 10").contains("14:12  Your turn, bob.")
  })
}

test "when two players drop, the next turn of each waits for a turn time" with scenarios {
  with_server(() => {
    gather("hill", ["ann", "bob", "cat"])
    play([("ann", "start\nlay blanket")])
    for name in ["bob", "cat"] { _ = receive(name) }
    close("ann")
    expect receive("bob") == "ann leaves.\n"
    close("bob")
    expect receive("cat") == "ann leaves.\nbob leaves.\n14:00  Waiting for bob to reconnect.\n"
    wait(118s)
    expect receive("cat") == ""
    wait(3s)
    expect receive("cat") == "14:00  Your turn, cat. You have 0 points. You have nothing to pack.\n"

    expect send("cat", "relax 5") == "14:00  cat relaxes until 14:05.\n{waiting_for_ann}"
    wait(118s)
    expect receive("cat") == ""
    wait(3s)
    expect news_for("cat") == [
      "14:01  ann packs ann's blanket, until 14:05.",
      "14:05  Your turn, cat. You have 0 points. You have nothing to pack.",
    ]
  })
}

test "dropping again and again buys no more time" with scenarios {
  with_server(() => {
    reach_anns_second_turn()
    for _ in 0..3 {
      wait(35s)
      close("ann")
      expect receive("bob") == "ann leaves.\n{waiting_for_ann}"
      expect send("ann", "join hill ann").ends_with(anns_prompt_at_1401)
      expect receive("bob") == "ann arrives.\n"
    }

    close("ann")
    gather("hill", ["wes"])
    wait(10s)
    expect receive("bob") == "ann leaves.\n{waiting_for_ann}wes arrives.\n"
    wait(4s)
    expect receive("bob").starts_with(ann_packs_blanket)
  })
}

test "a player who comes back as a friend's move brings on her turn is called once" with scenarios {
  with_server(() => {
    gather("hill", ["ann", "bob"])
    play([("ann", "start\nlay blanket")])
    close("ann")
    expect receive("bob").ends_with("ann leaves.\n")
    lines = [("ann", "join hill ann"), ("bob", "relax 30")]
    replies = simulate(only: [], () => tasks.map(lines, ((name, line)) => send(name, line)))
    told = replies[0] + receive("ann")
    expect told.ends_with(anns_prompt_at_1401) and told.count("Your turn") == 1
  })
}

test "no turn waits for a player who drops while she's dozing" with scenarios {
  with_server(() => {
    gather("hill", ["ann", "bob"])
    play([("ann", "start")])
    wait(121s)
    close("ann")
    expect receive("bob").ends_with("ann leaves.\n")
    expect send("bob", "relax 10").contains("14:10  Your turn, bob.")
  })
}

test "neither the storm nor the next picnic waits for a dropped player with no turn left"
    with scenarios {
  with_server(() => {
    gather("hill", ["ann", "bob"])
    play([("ann", "start\nrelax 60")])
    close("ann")
    told = send("bob", "relax 60")
    expect told.contains("14:28  The storm breaks!") and not told.contains("Waiting")
    expect send("ann", "join hill ann\nstart").ends_with("14:00  It's bob's turn.\n")
    play([("bob", "relax")])
    expect news_for("ann") == [
      "14:00  bob relaxes until 14:01.",
      "14:00  Your turn, ann. You have 0 points. You have nothing to pack.",
    ]
  })
}

test "dropping closes nothing" with scenarios {
  with_server(() => {
    crowd_anns_blanket()
    close("ann")
    expect receive("bob") == "ann leaves.\n14:02  Waiting for ann to reconnect.\n"
    wait(121s)
    expect receive("bob").starts_with("14:02  ann packs bob's chess, until 14:06.\n")
    expect send("bob", "lay plate on ann")
      .starts_with("14:02  bob lays the plate on ann's blanket.\n")
  })
}

test "her things stay closed when a player who's packing up drops" with scenarios {
  with_server(() => {
    ann_packs_up()
    close("ann")
    expect receive("bob") == "ann leaves.\n"
    expect send("bob", "lay plate on ann") == closed("ann's blanket")
    expect send("bob", "relax 20").contains("14:16  ann has packed up.\n")
  })
}

test "a lone player who drops while she's watched can come back to her place" with scenarios {
  with_server(() => {
    ann_drops_while_watched()
    expect send("wes", "look").ends_with("Points: ann 1. The picnic is paused.\n")
    wait(5m)
    reply = send("ann", "join hill ann")
    expect reply.contains("Welcome, ann.") and reply.contains("14:01  On the grass:")
    expect reply.ends_with("""
      14:01  The picnic goes on.
      14:01  Your turn, ann. You have 1 point. Packing takes at least 4 min, to 14:05.

      """)
  })
}

test "a pause stops the wait for a dropped player, which starts afresh if a friend ends it"
    with scenarios {
  with_server(() => {
    ann_drops_on_her_turn()
    gather("hill", ["wes"])
    wait(1m)
    close("bob")
    wait(9m)
    expect receive("wes") == "bob leaves.\n" + pauses_at("14:01")
    expect send("bob", "join hill bob").ends_with("14:01  The picnic goes on.\n{waiting_for_ann}")
    wait(118s)
    expect receive("bob") == ""
    wait(3s)
    expect receive("bob").starts_with(ann_packs_blanket)
  })
}

test "a watched pause plays out without waiting for a dropped player" with scenarios {
  with_server(() => {
    ann_drops_while_watched()
    wait(601s)
    told = receive("wes")
    expect told.starts_with("14:01  The picnic goes on.\n{ann_packs_blanket}")
    expect told.contains("14:28  The storm breaks!")
  })
}

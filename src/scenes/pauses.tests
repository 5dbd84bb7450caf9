// The pause while no player is both present and awake, and its limit when it's watched.
import tasks
import server/scenarios { wait }
import ../main { gather, play, receive, send, with_server }
import ./setups { ann_plays_alone, dozes_off, pauses_at, take_a_break, wes_comes_to_watch }

test "a lone player who dozes off while she's watched finds her picnic as it was" with scenarios {
  with_server(() => {
    ann_plays_alone(["blanket", "chess"])
    wes_comes_to_watch()
    wait(121s)
    for name in ["ann", "wes"] {
      expect receive(name) == dozes_off("ann") + pauses_at("14:02")
    }

    expect send("ann", "wake") == """
      ann wakes up.
      14:02  The picnic goes on.
      14:02  Your turn, ann. You have 6 points. Packing takes at least 8 min, to 14:10.

      """
    expect receive("wes") == "ann wakes up.\n14:02  The picnic goes on.\n14:02  It's ann's turn.\n"
    expect send("ann", "look").contains("14:02  On the grass:")

    // She has a whole turn time again.
    wait(118s)
    expect receive("ann") == ""
    wait(3s)
    expect receive("ann") == dozes_off("ann") + pauses_at("14:02")
  })
}

test "friends who both take a break find their picnic as it was" with scenarios {
  with_server(() => {
    take_a_break()
    wait(1h)
    for name in ["ann", "bob"] { expect receive(name) == "" }
    expect send("bob", "look").contains("14:01  On the grass:")
    expect send("bob", "wake") == """
      bob wakes up.
      14:01  The picnic goes on.
      14:05  Barometer: 1007 hPa, Fair. Rain at about 14:32, give or take 8 minutes.
      14:05  Your turn, bob. You have 5 points. You have nothing to pack.

      """
  })
}

test "in a pause, guests may talk, come and go, but not move or start" with scenarios {
  with_server(() => {
    take_a_break()
    gather("hill", ["wes"])
    expect send("wes", "say Hello?\nlay kite\nstart\nwake") == """
      <wes> Hello?
      Sorry. You're only watching until the next picnic starts.
      Sorry. The picnic has already started.
      Sorry. You're already awake.

      """
    expect send("ann", "pack") == "wes arrives.\n<wes> Hello?\nSorry. You're dozing. Type: wake\n"
    play([("ann", "leave"), ("wes", "leave")])
    expect receive("bob") == "wes arrives.\n<wes> Hello?\nann leaves.\nwes leaves.\n"
  })
}

test "when players come back at once, the picnic goes on once" with scenarios {
  with_server(() => {
    take_a_break()
    play([("ann", "leave")])
    gather("hill", ["wes"])
    lines = [("ann", "join hill ann"), ("bob", "wake"), ("val", "join hill val")]
    _ = simulate(only: [], () => tasks.map(lines, ((name, line)) => send(name, line)))
    told = receive("wes")
    expect told.count("14:01  The picnic goes on.") == 1 and told.count("'s turn.") == 1
  })
}

test "a pause that's watched for ten minutes plays out to the rain" with scenarios {
  with_server(() => {
    ann_plays_alone(["blanket", "chess"])
    wes_comes_to_watch()
    wait(121s + 9m)
    expect send("wes", "look").contains("14:02  On the grass:")
    wait(57s)
    expect receive("ann") == dozes_off("ann") + pauses_at("14:02")
    wait(3s)
    told = receive("ann")
    expect told.starts_with(
      "14:02  The picnic goes on.\n14:02  ann packs ann's chess, until 14:06.\n"
    )
    expect told.contains("14:28  The storm breaks!") and told.contains("1. ann, 10 points")
    expect receive("wes") == told
    expect send("wes", "start").contains("The picnic begins, with ann, wes.")
  })
}

test "the ten minutes start afresh once the last watcher has left" with scenarios {
  with_server(() => {
    take_a_break()
    wait(1h)
    gather("hill", ["wes"])
    wait(9m)
    play([("wes", "leave\njoin hill wes")])
    wait(9m + 58s)
    expect receive("wes") == ""
    wait(3s)
    told = receive("wes")
    expect told.starts_with("14:01  The picnic goes on.\n")
    expect told.contains("14:28  The storm breaks!")
    expect told.contains("1. ann, 6 points\n  2. bob, 5 points\n")
  })
}

test "a second watcher, talk and a dozing player's leaving don't change the ten minutes"
    with scenarios {
  with_server(() => {
    take_a_break()
    gather("hill", ["wes"])
    wait(9m)
    play([("val", "join hill val\nsay Hello?\nlook"), ("wes", "leave"), ("ann", "leave")])
    wait(57s)
    expect receive("val") == "wes leaves.\nann leaves.\n"
    wait(4s)
    expect receive("val").contains("14:28  The storm breaks!")
  })
}

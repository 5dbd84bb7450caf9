// What a look shows, and the packing times that end it.
import server/scenarios { close }
import ../main { gather, play, receive, send, with_server }
import ./setups { anns_times, bobs_times, crowd_anns_blanket, take_a_break }

test "a first look shows bare grass" with scenarios {
  with_server(() => {
    gather("hill", ["ann"])
    play([("ann", "start")])
    expect send("ann", "look") == """
      14:00  Barometer: 1007 hPa, Fair. Rain at about 14:27, give or take 8 minutes.
      14:00  The grass is bare.
      Points: ann 0. It's ann's turn.
      You have nothing to pack.

      """
  })
}

test "a look shows what depends on what, and a packing time that counts a friend's things"
    with scenarios {
  with_server(() => {
    gather("hill", ["ann", "bob"])
    expect send("ann", "look") == "The picnic hasn't started. Here now: ann, bob.\n"
    play([
      ("ann", "start\nlay blanket"),
      ("bob", "lay plate\nlay knife"),
      ("ann", "lay cake\nlay kite"),
      ("bob", "lay candles\npack candles"),
    ])

    // The candles are away at 14:05 and the cake at 14:08. Then each friend takes one of the plate
    // and the knife, and the blanket can start at 14:09. Ann has time for the kite while she waits.
    // On her own, the kite delays the cake by a minute, and the plate and the knife take two.
    times = "Packing takes at least 10 min, to 14:13. If all pack up: 14:13. On your own: 14:15."
    expect receive("ann").ends_with("{times}\n")
    expect send("ann", "look") == """
      14:00  Barometer: 1007 hPa, Fair. Rain at about 14:27, give or take 8 minutes.
      14:03  On the grass:
        ann's blanket         8 points  4 min to pack, room for 2
          bob's plate         8 points  1 min to pack
            ann's cake       15 points  3 min to pack, needs bob's knife
              bob's candles   4 points  bob is packing it until 14:05
          bob's knife         4 points  1 min to pack
        ann's kite            2 points  3 min to pack
      Points: ann 25, bob 16. It's ann's turn.
      In your way: bob's plate, bob's knife, bob's candles.
      {times}

      """
  })
}

test "a prompt and a look add two more times when either is later than the least" with scenarios {
  with_server(() => {
    crowd_anns_blanket()
    expect send("ann", "look").ends_with(anns_times)
    expect send("bob", "look").ends_with(bobs_times)
    play([("ann", "pack")])
    expect receive("bob").ends_with("Packing takes at least 4 min, to 14:06.\n")
  })
}

test "a look shows what's closed, and who's packing up" with scenarios {
  with_server(() => {
    gather("hill", ["ann", "bob"])
    play([
      ("ann", "start\nlay blanket"),
      ("bob", "lay chess on ann\nlay flask on ann"),
      ("ann", "lay plate\npack up"),
    ])
    _ = receive("bob")
    expect send("bob", "look") == """
      14:00  Barometer: 1007 hPa, Fair. Rain at about 14:27, give or take 8 minutes.
      14:02  On the grass:
        ann's blanket   5 points  4 min to pack, closed
          bob's chess  10 points  ann is packing it until 14:06
          bob's flask   2 points  2 min to pack, closed
          ann's plate    1 point  1 min to pack, closed
      Packing up: ann.
      Points: ann 6, bob 12. It's bob's turn.
      Packing takes at least 4 min, to 14:06.

      """
    expect send("bob", "lay blanket\nlook")
      .contains("4 min to pack, room for 4\nPacking up: ann.\n")

    close("ann")
    expect receive("bob") == "ann leaves.\n"
    told = send("bob", "relax 20")
    expect told.contains("ann has packed up.") and told.contains("14:23  Your turn, bob.")
    expect not told.contains("Waiting") and not send("bob", "look").contains("Packing up")
  })
}

test "a look says that the picnic is paused, until everyone is told that it goes on"
    with scenarios {
  with_server(() => {
    take_a_break()
    paused = "Points: ann 2, bob 5. The picnic is paused.\n"
    expect send("wes", "join hill wes").ends_with(paused)
    expect send("bob", "look").ends_with("{paused}Packing takes at least 4 min, to 14:05.\n")
    expect send("bob", "leave\njoin hill bob")
      .contains("{paused}Packing takes at least 4 min, to 14:05.\n14:01  The picnic goes on.\n")
    expect send("wes", "look").ends_with("Points: ann 6, bob 5. It's bob's turn.\n")
  })
}

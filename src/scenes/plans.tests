// The `plan` command.
import server/scenarios
import ../main { gather, play, receive, send, with_server }
import ./setups { anns_times, bobs_times, crowd_anns_blanket, take_a_break }

test "a plan shows whom you'd be relying on, is private, and costs no turn" with scenarios {
  with_server(() => {
    crowd_anns_blanket()
    expect send("ann", "plan") == """
      If all pack up now:
        14:02  ann packs bob's chess, until 14:06.
        14:02  bob packs bob's flask, until 14:04.
        14:06  ann packs ann's chess, until 14:10.
        14:10  ann packs ann's blanket, until 14:14.
      {anns_times}
      """
    expect send("bob", "plan") == """
      If all pack up now:
        14:02  ann packs bob's chess, until 14:06.
        14:02  bob packs bob's flask, until 14:04.
      {bobs_times}
      """
    expect send("ann", "relax").starts_with("14:02  ann relaxes until 14:03.\n")
  })
}

test "a plan waits for a friend who's relaxing, and doesn't stop at the storm" with scenarios {
  with_server(() => {
    crowd_anns_blanket()
    play([("ann", "relax 14"), ("bob", "relax")])
    _ = receive("ann")
    expect send("ann", "plan") == """
      If all pack up now:
        14:03  bob packs bob's chess, until 14:07.
        14:07  bob packs bob's flask, until 14:09.
        14:16  ann packs ann's chess, until 14:20.
        14:20  ann packs ann's blanket, until 14:24.
      Packing takes at least 10 min, to 14:13. If all pack up: 14:24. On your own: 14:30.

      """
  })
}

test "a plan is refused before the start, and to a watcher" with scenarios {
  with_server(() => {
    gather("hill", ["ann"])
    expect send("ann", "plan") == "Sorry. The picnic hasn't started. Type: start\n"
    play([("ann", "start")])
    expect send("ann", "plan") == "You have nothing to pack.\n"
    gather("hill", ["wes"])
    expect send("wes", "plan") == "Sorry. You're only watching until the next picnic starts.\n"
  })
}

test "a plan works while dozing and in a pause, and leaves out packing that has begun"
    with scenarios {
  with_server(() => {
    take_a_break()
    expect send("bob", "plan") == "Packing takes at least 4 min, to 14:05.\n"
    expect send("ann", "plan") == """
      If all pack up now:
        14:05  ann packs ann's blanket, until 14:09.
      Packing takes at least 8 min, to 14:09.

      """
    expect send("ann", "look").contains("The picnic is paused.")
  })
}

// The words that a move is typed in, and its refusals.
import server/scenarios
import ../main { gather, play, receive, send, with_server }
import ./setups { ann_plays_alone }

test "the game takes its own words, and nobody is called the" with scenarios {
  with_server(() => {
    gather("hill", ["ann"])
    play([("ann", "start")])
    for (line, news) in [
      ("lay the blanket on the grass", "14:00  ann lays the blanket on the grass."),
      ("lay the plate on the blanket", "14:01  ann lays the plate on ann's blanket."),
      ("lay the knife on ann's blanket", "14:02  ann lays the knife on ann's blanket."),
      (
        "lay the cake on ann's plate, with ann's knife",
        "14:03  ann lays the cake on ann's plate, with ann's knife.",
      ),
      ("lay the kite", "14:04  ann lays the kite on the grass."),
      ("pack the kite", "14:05  ann packs ann's kite, until 14:08."),
    ] {
      expect send("ann", line).starts_with("{news}\n")
    }

    expect send("ann", "lay the chess on the grass")
      == "Sorry. Lay the chess on a blanket that's staying out.\n"
    expect send("ann", "lay the kite on the blanket")
      == "Sorry. The kite goes on the grass. Type: lay kite\n"
    expect send("ann", "look").contains("14:08  On the grass:")
    expect send("newcomer", "join hill the")
      .ends_with("Sorry. The game uses the word \"the\", so please choose another name.\n")
  })
}

test "a curly apostrophe is read, and a line that can't be is refused with advice" with scenarios {
  with_server(() => {
    ann_plays_alone(["blanket", "plate"])
    expect send("ann", "pack ann’s plate")
      .starts_with("14:02  ann packs ann's plate, until 14:03.\n")
    expect send("ann", "relax 0") == "Sorry. You can relax for 1 to 60 minutes.\n"
    expect send("ann", "dance") == "Sorry. I don't know that command. Type: help\n"
    expect send("ann", "lay piano")
      == "Sorry. A hamper holds only these: "
        + "blanket, plate, knife, cake, candles, flask, cup, chess, kite.\n"
  })
}

test "nobody packs what a friend is packing, or lays a cup with a blanket" with scenarios {
  with_server(() => {
    gather("hill", ["ann", "bob"])
    play([("ann", "start\nlay blanket"), ("bob", "lay chess on ann\npack chess")])
    _ = receive("ann")
    expect send("ann", "pack bob's chess") == "Sorry. Someone is already packing bob's chess.\n"
    play([("ann", "lay flask")])
    expect send("ann", "lay cup with my blanket")
      == "Sorry. Lay the cup with a flask that's staying out.\n"
  })
}

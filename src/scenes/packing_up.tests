// Packing up, and the things that it closes.
import tasks
import server/scenarios { wait }
import ../main { gather, news_for, play, receive, send, with_server }
import ./setups { ann_packs_up, ann_plays_alone, closed, crowd_anns_blanket, dozes_off, pauses_at }

test "a lone player packs up with one command, and then plays on" with scenarios {
  with_server(() => {
    ann_plays_alone(["blanket", "chess"])
    expect news_for("ann", "pack up") == [
      "14:02  ann starts packing up.",
      "14:02  ann packs ann's chess, until 14:06.",
      "14:06  ann packs ann's blanket, until 14:10.",
      "14:10  ann has packed up.",
      "14:10  Your turn, ann. You have 10 points. You have nothing to pack.",
    ]
    expect send("ann", "lay blanket").contains("14:11  Your turn, ann.")
  })
}

test "friends who both pack up are each called again once their things are away" with scenarios {
  with_server(() => {
    ann_packs_up()
    news = """
      14:02  bob starts packing up.
      14:02  bob packs bob's flask, until 14:04.
      14:05  Barometer: 1007 hPa, Fair. Rain at about 14:32, give or take 8 minutes.
      14:06  ann packs ann's chess, until 14:10.
      14:06  bob has packed up.
      """
    expect send("bob", "pack up")
      == "{news}\n14:06  Your turn, bob. You have 12 points. You have nothing to pack.\n"
    expect receive("ann") == "{news}\n14:06  It's bob's turn.\n"
    expect send("bob", "pack up") == "Sorry. You have nothing to pack.\n"
    expect send("bob", "plan") == "You have nothing to pack.\n"

    play([("bob", "relax 20")])
    expect news_for("ann") == [
      "14:06  bob relaxes until 14:26.",
      "14:10  ann packs ann's blanket, until 14:14.",
      "14:14  ann has packed up.",
      "14:14  Your turn, ann. You have 33 points. You have nothing to pack.",
    ]
  })
}

test "the rain cuts packing up short, and the next picnic starts afresh" with scenarios {
  with_server(() => {
    crowd_anns_blanket()
    play([("ann", "relax 14"), ("bob", "relax\nrelax 30")])
    expect receive("ann").ends_with(
      "14:16  Your turn, ann. You have 107 points. Packing takes at least 10 min, to 14:26. "
        + "If all pack up: 14:30. On your own: 14:30.\n"
    )
    expect news_for("ann", "pack up") == [
      "14:16  ann starts packing up.",
      "14:16  ann packs bob's chess, until 14:20.",
      "14:20  ann packs ann's chess, until 14:24.",
      "14:24  ann packs bob's flask, until 14:26.",
      "14:26  ann packs ann's blanket, until 14:30.",
      "14:28  The storm breaks!",
      "Soaked:",
      "  ann's blanket, which loses its 65 points and 5 more",
      "Scores:",
      "  1. bob, 126 points",
      "  2. ann, 71 points",
      "For another picnic, type: start",
    ]
    expect not send("ann", "start").contains("packed up")
  })
}

test "a player who's packing up isn't timed, and keeps the picnic going while a friend dozes"
    with scenarios {
  with_server(() => {
    ann_packs_up()
    wait(121s)
    news: List<Text> = [
      "bob dozes off, and will pack in their sleep until they type: wake",
      "14:02  bob packs bob's flask, until 14:04.",
      "14:06  ann packs ann's chess, until 14:10.",
      "14:10  ann packs ann's blanket, until 14:14.",
      "14:14  ann has packed up.",
    ]
    expect news_for("bob") == news
    expect news_for("ann")
      == news + ["14:14  Your turn, ann. You have 33 points. You have nothing to pack."]
  })
}

test "a pause stops packing up, which goes on when its player comes back" with scenarios {
  with_server(() => {
    ann_packs_up()
    play([("wes", "join hill wes"), ("ann", "leave")])
    wait(5m)
    expect receive("bob") == "wes arrives.\nann leaves.\n" + dozes_off("bob") + pauses_at("14:02")
    expect news_for("ann", "join hill ann").last_items(6) == [
      "14:02  The picnic goes on.",
      "14:02  bob packs bob's flask, until 14:04.",
      "14:06  ann packs ann's chess, until 14:10.",
      "14:10  ann packs ann's blanket, until 14:14.",
      "14:14  ann has packed up.",
      "14:14  Your turn, ann. You have 33 points. You have nothing to pack.",
    ]
  })
}

test "pack up is refused when other moves are" with scenarios {
  with_server(() => {
    gather("lake", ["cat"])
    expect send("cat", "pack up") == "Sorry. The picnic hasn't started. Type: start\n"
    crowd_anns_blanket()
    expect send("bob", "pack up") == "Sorry. It isn't your turn.\n"
    gather("hill", ["wes"])
    expect send("wes", "pack up") == "Sorry. You're only watching until the next picnic starts.\n"
    wait(121s)
    expect send("ann", "pack up").ends_with("Sorry. You're dozing. Type: wake\n")
  })
}

test "nothing more can get in the way of a player who's packing up" with scenarios {
  with_server(() => {
    ann_packs_up()
    for line in ["lay plate on ann", "lay plate"] {
      expect send("bob", line) == closed("ann's blanket")
    }

    expect send("bob", "lay blanket").ends_with(
      "14:03  Your turn, bob. You have 15 points. Packing takes at least 5 min, to 14:08. "
        + "If all pack up: 14:09. On your own: 14:09.\n"
    )
    expect send("bob", "lay cup") == closed("bob's flask")
    expect send("bob", "lay plate").starts_with("14:03  bob lays the plate on bob's blanket.\n")
    _ = receive("ann")
    play([("bob", "relax 20")])
    expect news_for("ann") == [
      "14:04  bob relaxes until 14:24.",
      "14:06  ann packs ann's chess, until 14:10.",
      "14:10  ann packs bob's flask, until 14:12.",
      "14:12  ann packs ann's blanket, until 14:16.",
      "14:16  ann has packed up.",
      "14:16  Your turn, ann. You have 43 points. You have nothing to pack.",
    ]
  })
}

test "a lay that names no owner passes over a closed blanket" with scenarios {
  with_server(() => {
    gather("hill", ["ann", "bob", "cat"])
    play([
      ("ann", "start\nlay blanket"),
      ("bob", "lay blanket"),
      ("cat", "lay chess on ann"),
      ("bob", "relax 10"),
      ("cat", "relax"),
      ("ann", "pack up"),
    ])
    for name in ["ann", "bob", "cat"] { _ = receive(name) }
    laid = "14:02  cat lays the plate on bob's blanket.\n"
    expect send("cat", "lay plate").starts_with(laid)
    for name in ["ann", "bob"] { expect receive(name).starts_with(laid) }
  })
}

test "a lay that's typed as a friend packs up doesn't get in her way" with scenarios {
  with_server(() => {
    crowd_anns_blanket()
    lines = [("ann", "pack up"), ("bob", "lay plate on ann")]
    replies = simulate(only: [], () => tasks.map(lines, ((name, line)) => send(name, line)))
    expect replies[1].contains("Sorry. ")
    expect send("bob", "relax 20").contains("14:16  ann has packed up.\n")
  })
}

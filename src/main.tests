// A scene is a test that runs the real main on a simulated network and clock. This has the helpers
// that drive one, and scenes/ has a file for each subject.
import server/scenarios { close, write_bytes }
import ./scenes/setups { ann_plays_alone, anns_times, bobs_times, crowd_anns_blanket, take_a_break }

pub fn with_flags(flags: [Str], scenario: fn()) {
  scenarios.run(main, settings: ["--listen", "127.0.0.1:8090"] + flags, scenario)
}

pub fn with_seed(seed: Int, scenario: fn()) { with_flags(["--seed", "{seed}"], scenario) }

// With this seed, the storm always comes at 14:28.
pub fn with_server(scenario: fn()) { with_seed(2, scenario) }

// Returns what has arrived on the named connection, which the first call opens.
pub fn receive(connection: Str) -> Text { write_bytes(connection, "", 200ms).bytes().utf8_lossy() }

// Sends a line, and returns all that has arrived since the last look.
pub fn send(connection: Str, line: Str) -> Text {
  write_bytes(connection, "{line}\n", 200ms).bytes().utf8_lossy()
}

// What has arrived for the named connection, without the barometer or the calls to other players.
pub fn news_for(name: Str, line: Str = "") -> List<Text> {
  send(name, line)
    .lines()
    .filter(told => not told.contains("Barometer:") and not told.ends_with("'s turn."))
    .map(told => Text(told))
}

// Seats each friend at the picnic, on a connection with their name, and skips the greetings.
pub fn gather(picnic: Str, names: [Str]) {
  for name in names {
    expect send(name, "join {picnic} {name}").contains("Welcome, {name}.")
  }

  for name in names { _ = receive(name) }
}

// Makes each move in order, and expects none to be refused.
pub fn play(moves: [(Str, Str)]) {
  for (name, line) in moves { expect not send(name, line).contains("Sorry.") }
}

test "a whole picnic, in which clearing a friend's game costs ann her blanket" with scenarios {
  with_server(() => {
    gather("hill", ["ann", "bob"])
    expect send("ann", "lay blanket") == "Sorry. The picnic hasn't started. Type: start\n"
    expect send("ann", "start") == """
      The picnic begins, with ann, bob.
      14:00  Barometer: 1007 hPa, Fair. Rain at about 14:27, give or take 8 minutes.
      14:00  Your turn, ann. You have 0 points. You have nothing to pack.

      """
    expect receive("bob").ends_with("14:00  It's ann's turn.\n")
    expect send("bob", "lay kite") == "Sorry. It isn't your turn.\n"
    expect send("bob", "start") == "Sorry. The picnic has already started.\n"

    play([("ann", "lay blanket"), ("bob", "lay chess"), ("bob", "relax 60"), ("ann", "relax 20")])
    expect send("ann", "pack blanket")
      == "Sorry. You can't pack ann's blanket yet. In the way: bob's chess.\n"
    play([("ann", "pack bob's chess")])
    expect send("ann", "pack blanket") == """
      14:25  ann packs ann's blanket, until 14:29.
      14:28  The storm breaks!
      Soaked:
        ann's blanket, which loses its 46 points and 5 more
      Scores:
        1. bob, 105 points
        2. ann, -5 points
      For another picnic, type: start

      """
    expect send("bob", "start").contains("The picnic begins")
  })
}

test "a look shows what depends on what, and a packing time that counts a friend's things"
    with scenarios {
  with_server(() => {
    gather("hill", ["ann", "bob"])
    expect send("ann", "look") == "The picnic hasn't started. Here now: ann, bob.\n"
    play([
      ("ann", "start\nlay blanket"),
      ("bob", "lay plate\nlay knife"),
      ("ann", "lay cake\nlay kite"),
      ("bob", "lay candles\npack candles"),
    ])

    // The candles are away at 14:05 and the cake at 14:08. Then each friend takes one of the plate
    // and the knife, and the blanket can start at 14:09. Ann has time for the kite while she waits.
    // On her own, the kite delays the cake by a minute, and the plate and the knife take two.
    times = "Packing takes at least 10 min, to 14:13. If all pack up: 14:13. On your own: 14:15."
    expect receive("ann").ends_with("{times}\n")
    expect send("ann", "look") == """
      14:00  Barometer: 1007 hPa, Fair. Rain at about 14:27, give or take 8 minutes.
      14:03  On the grass:
        ann's blanket         8 points  4 min to pack, room for 2
          bob's plate         8 points  1 min to pack
            ann's cake       15 points  3 min to pack, needs bob's knife
              bob's candles   4 points  bob is packing it until 14:05
          bob's knife         4 points  1 min to pack
        ann's kite            2 points  3 min to pack
      Points: ann 25, bob 16. It's ann's turn.
      In your way: bob's plate, bob's knife, bob's candles.
      {times}

      """
  })
}

test "a prompt and a look add two more times when either is later than the least" with scenarios {
  with_server(() => {
    crowd_anns_blanket()
    expect send("ann", "look").ends_with(anns_times)
    expect send("bob", "look").ends_with(bobs_times)
    play([("ann", "pack")])
    expect receive("bob").ends_with("Packing takes at least 4 min, to 14:06.\n")
  })
}

test "a plan shows whom you'd be relying on, is private, and costs no turn" with scenarios {
  with_server(() => {
    crowd_anns_blanket()
    expect send("ann", "plan") == """
      If all pack up now:
        14:02  ann packs bob's chess, until 14:06.
        14:02  bob packs bob's flask, until 14:04.
        14:06  ann packs ann's chess, until 14:10.
        14:10  ann packs ann's blanket, until 14:14.
      {anns_times}
      """
    expect send("bob", "plan") == """
      If all pack up now:
        14:02  ann packs bob's chess, until 14:06.
        14:02  bob packs bob's flask, until 14:04.
      {bobs_times}
      """
    expect send("ann", "relax").starts_with("14:02  ann relaxes until 14:03.\n")
  })
}

test "a plan waits for a friend who's relaxing, and doesn't stop at the storm" with scenarios {
  with_server(() => {
    crowd_anns_blanket()
    play([("ann", "relax 14"), ("bob", "relax")])
    _ = receive("ann")
    expect send("ann", "plan") == """
      If all pack up now:
        14:03  bob packs bob's chess, until 14:07.
        14:07  bob packs bob's flask, until 14:09.
        14:16  ann packs ann's chess, until 14:20.
        14:20  ann packs ann's blanket, until 14:24.
      Packing takes at least 10 min, to 14:13. If all pack up: 14:24. On your own: 14:30.

      """
  })
}

test "a plan is refused before the start, and to a watcher" with scenarios {
  with_server(() => {
    gather("hill", ["ann"])
    expect send("ann", "plan") == "Sorry. The picnic hasn't started. Type: start\n"
    play([("ann", "start")])
    expect send("ann", "plan") == "You have nothing to pack.\n"
    gather("hill", ["wes"])
    expect send("wes", "plan") == "Sorry. You're only watching until the next picnic starts.\n"
  })
}

test "a plan works while dozing and in a pause, and leaves out packing that has begun"
    with scenarios {
  with_server(() => {
    take_a_break()
    expect send("bob", "plan") == "Packing takes at least 4 min, to 14:05.\n"
    expect send("ann", "plan") == """
      If all pack up now:
        14:05  ann packs ann's blanket, until 14:09.
      Packing takes at least 8 min, to 14:09.

      """
    expect send("ann", "look").contains("The picnic is paused.")
  })
}

test "a look says that the picnic is paused, until everyone is told that it goes on"
    with scenarios {
  with_server(() => {
    take_a_break()
    paused = "Points: ann 2, bob 5. The picnic is paused.\n"
    expect send("wes", "join hill wes").ends_with(paused)
    expect send("bob", "look").ends_with("{paused}Packing takes at least 4 min, to 14:05.\n")
    expect send("bob", "leave\njoin hill bob")
      .contains("{paused}Packing takes at least 4 min, to 14:05.\n14:01  The picnic goes on.\n")
    expect send("wes", "look").ends_with("Points: ann 6, bob 5. It's bob's turn.\n")
  })
}

// What p0 to p5 lay in each minute of a picnic in which p1's least time is very hard to find. An
// empty cell is a relax.
const tangle = """
  blanket | knife on p0 | plate on p0 | knife on p0 | blanket | knife on p0
  | plate on p4 | | blanket | plate on p3 |
  | | flask on p3 | | cake on p4 with p1 | plate on p3
  | blanket | blanket | plate on p3 | | blanket
  flask on p5 | cup on p1 with p0 | candles on p4 | | | cake on p5 with p5
  | cake on p1 with p1 | cup on p1 with p0 | cup on p1 with p2 | cup on p1 with p5 | flask on p4
  plate on p2 | | cake on p2 with p1 | | |
  | | | cake on p3 with p1 | |
  cake on p0 with p1 | candles on p2 | | | | candles on p1
  """

const six = ["p0", "p1", "p2", "p3", "p4", "p5"]

// Plays the tangle, and then has everyone relax for some minutes. In the minute after that, two
// more lay their candles and p5 packs his cake. Returns what he's told as he does.
fn tie_tangle(idle_minutes: Size) -> Text {
  gather("hill", six)
  play([("p0", "start")])
  rows = tangle.lines()
    + List.filled(idle_minutes, "| | | | |")
    + ["candles on p3 | | | | candles on p0 | pack p5's cake"]
  var told = ""
  for minute, row in rows {
    cells = row.split('|').map(cell => cell.trim())
    for place in 0..6 {
      seat = (minute + place) % 6
      _ = receive(six[seat])
      reply = send(six[seat], match cells[seat] {
        "" => "relax"
        cell if cell.starts_with("pack") => cell
        cell => "lay {cell}"
      })

      expect not reply.contains("Sorry.")
      if seat == 5 { told = reply }
    }
  }

  told
}

// The search gives up on the tangle, so its least time is a minute below the true 9.
test "on a tangled picnic, a plan, a look and a return are all answered" with scenarios {
  set_time_limit(120s)
  with_server(() => {
    _ = tie_tangle(0)
    expect receive("p1").ends_with("14:10  It's p4's turn.\n")
    times = "Packing takes at least 8 min, to 14:18. If all pack up: 14:19. On your own: 14:45.\n"
    plan = send("p1", "plan")
    expect plan.count(" packs ") == 17
    expect plan.starts_with("If all pack up now:\n  14:10  p4 packs p5's candles, until 14:12.\n")
    expect plan.ends_with("  14:18  p0 packs p1's knife, until 14:19.\n{times}")
    expect send("p1", "look").ends_with(times)
    expect send("p1", "leave\njoin hill p1").ends_with(times)
  })
}

test "a move that brings on a friend's tangled turn is made as it was typed" with scenarios {
  set_time_limit(120s)
  with_server(() => {
    news = "14:12  p5 packs p5's cake, until 14:15.\n"
    expect tie_tangle(3) == "{news}14:13  It's p1's turn.\n"
    expect receive("p1").ends_with(
      "{news}14:13  Your turn, p1. You have 184 points. Packing takes at least 8 min, to 14:21. "
        + "If all pack up: 14:22. On your own: 14:48.\n"
    )
  })
}

test "a look shows what's closed, and who's packing up" with scenarios {
  with_server(() => {
    gather("hill", ["ann", "bob"])
    play([
      ("ann", "start\nlay blanket"),
      ("bob", "lay chess on ann\nlay flask on ann"),
      ("ann", "lay plate\npack up"),
    ])
    _ = receive("bob")
    expect send("bob", "look") == """
      14:00  Barometer: 1007 hPa, Fair. Rain at about 14:27, give or take 8 minutes.
      14:02  On the grass:
        ann's blanket   5 points  4 min to pack, closed
          bob's chess  10 points  ann is packing it until 14:06
          bob's flask   2 points  2 min to pack, closed
          ann's plate    1 point  1 min to pack, closed
      Packing up: ann.
      Points: ann 6, bob 12. It's bob's turn.
      Packing takes at least 4 min, to 14:06.

      """
    expect send("bob", "lay blanket\nlook")
      .contains("4 min to pack, room for 4\nPacking up: ann.\n")

    close("ann")
    expect receive("bob") == "ann leaves.\n"
    told = send("bob", "relax 20")
    expect told.contains("ann has packed up.") and told.contains("14:23  Your turn, bob.")
    expect not told.contains("Waiting") and not send("bob", "look").contains("Packing up")
  })
}

test "the game takes its own words, and nobody is called the" with scenarios {
  with_server(() => {
    gather("hill", ["ann"])
    play([("ann", "start")])
    for (line, news) in [
      ("lay the blanket on the grass", "14:00  ann lays the blanket on the grass."),
      ("lay the plate on the blanket", "14:01  ann lays the plate on ann's blanket."),
      ("lay the knife on ann's blanket", "14:02  ann lays the knife on ann's blanket."),
      (
        "lay the cake on ann's plate, with ann's knife",
        "14:03  ann lays the cake on ann's plate, with ann's knife.",
      ),
      ("lay the kite", "14:04  ann lays the kite on the grass."),
      ("pack the kite", "14:05  ann packs ann's kite, until 14:08."),
    ] {
      expect send("ann", line).starts_with("{news}\n")
    }

    expect send("ann", "lay the chess on the grass")
      == "Sorry. Lay the chess on a blanket that's staying out.\n"
    expect send("ann", "lay the kite on the blanket")
      == "Sorry. The kite goes on the grass. Type: lay kite\n"
    expect send("ann", "look").contains("14:08  On the grass:")
    expect send("newcomer", "join hill the")
      .ends_with("Sorry. The game uses the word \"the\", so please choose another name.\n")
  })
}

test "a first look shows bare grass" with scenarios {
  with_server(() => {
    gather("hill", ["ann"])
    play([("ann", "start")])
    expect send("ann", "look") == """
      14:00  Barometer: 1007 hPa, Fair. Rain at about 14:27, give or take 8 minutes.
      14:00  The grass is bare.
      Points: ann 0. It's ann's turn.
      You have nothing to pack.

      """
  })
}

test "nobody packs what a friend is packing, or lays a cup with a blanket" with scenarios {
  with_server(() => {
    gather("hill", ["ann", "bob"])
    play([("ann", "start\nlay blanket"), ("bob", "lay chess on ann\npack chess")])
    _ = receive("ann")
    expect send("ann", "pack bob's chess") == "Sorry. Someone is already packing bob's chess.\n"
    play([("ann", "lay flask")])
    expect send("ann", "lay cup with my blanket")
      == "Sorry. Lay the cup with a flask that's staying out.\n"
  })
}

test "a curly apostrophe is read, and a line that can't be is refused with advice" with scenarios {
  with_server(() => {
    ann_plays_alone(["blanket", "plate"])
    expect send("ann", "pack ann’s plate")
      .starts_with("14:02  ann packs ann's plate, until 14:03.\n")
    expect send("ann", "relax 0") == "Sorry. You can relax for 1 to 60 minutes.\n"
    expect send("ann", "dance") == "Sorry. I don't know that command. Type: help\n"
    expect send("ann", "lay piano")
      == "Sorry. A hamper holds only these: "
        + "blanket, plate, knife, cake, candles, flask, cup, chess, kite.\n"
  })
}

// A scene is a test that runs the real main on a simulated network and clock. This has the helpers
// that drive one, and scenes/ has a file for each subject.
import server/scenarios { write_bytes }

pub fn with_flags(flags: [Str], scenario: fn()) {
  scenarios.run(main, settings: ["--listen", "127.0.0.1:8090"] + flags, scenario)
}

pub fn with_seed(seed: Int, scenario: fn()) { with_flags(["--seed", "{seed}"], scenario) }

// With this seed, the storm always comes at 14:28.
pub fn with_server(scenario: fn()) { with_seed(2, scenario) }

// Returns what has arrived on the named connection, which the first call opens.
pub fn receive(connection: Str) -> Text { write_bytes(connection, "", 200ms).bytes().utf8_lossy() }

// Sends a line, and returns all that has arrived since the last look.
pub fn send(connection: Str, line: Str) -> Text {
  write_bytes(connection, "{line}\n", 200ms).bytes().utf8_lossy()
}

// What has arrived for the named connection, without the barometer or the calls to other players.
pub fn news_for(name: Str, line: Str = "") -> List<Text> {
  send(name, line)
    .lines()
    .filter(told => not told.contains("Barometer:") and not told.ends_with("'s turn."))
    .map(told => Text(told))
}

// Seats each friend at the picnic, on a connection with their name, and skips the greetings.
pub fn gather(picnic: Str, names: [Str]) {
  for name in names {
    expect send(name, "join {picnic} {name}").contains("Welcome, {name}.")
  }

  for name in names { _ = receive(name) }
}

// Makes each move in order, and expects none to be refused.
pub fn play(moves: [(Str, Str)]) {
  for (name, line) in moves { expect not send(name, line).contains("Sorry.") }
}

const readme: [u8] = embed "../README.md"

test "the picnic in README.md runs exactly as it's shown" with scenarios {
  lines = readme.utf8_lossy().lines().map(line => Text(line))
  first = lines.find_where(line => line.starts_with("    Before the Rain.")) else panic("no picnic")
  last = lines.find("    For another picnic, type: start") else panic("no end")
  with_server(() => {
    var seen = receive("ann"), shown = ""
    for indented in lines[first..=last] {
      line = indented.trim_prefix("    ")
      if line.cut_text("> ") is (name, some(typed)) {
        expect seen == shown
        reply = send(name, typed)
        seen += if name == "ann" { reply } else { receive("ann") }
      } else {
        shown += "{line}\n"
      }
    }

    expect seen == shown and shown.contains("Scores:")
  })
}

test "a whole picnic, in which clearing a friend's game costs ann her blanket" with scenarios {
  with_server(() => {
    gather("hill", ["ann", "bob"])
    expect send("ann", "lay blanket") == "Sorry. The picnic hasn't started. Type: start\n"
    expect send("ann", "start") == """
      The picnic begins, with ann, bob.
      14:00  Barometer: 1007 hPa, Fair. Rain at about 14:27, give or take 8 minutes.
      14:00  Your turn, ann. You have 0 points. You have nothing to pack.

      """
    expect receive("bob").ends_with("14:00  It's ann's turn.\n")
    expect send("bob", "lay kite") == "Sorry. It isn't your turn.\n"
    expect send("bob", "start") == "Sorry. The picnic has already started.\n"

    play([("ann", "lay blanket"), ("bob", "lay chess"), ("bob", "relax 60"), ("ann", "relax 20")])
    expect send("ann", "pack blanket")
      == "Sorry. You can't pack ann's blanket yet. In the way: bob's chess.\n"
    play([("ann", "pack bob's chess")])
    expect send("ann", "pack blanket") == """
      14:25  ann packs ann's blanket, until 14:29.
      14:28  The storm breaks!
      Soaked:
        ann's blanket, which loses its 46 points and 5 more
      Scores:
        1. bob, 105 points
        2. ann, -5 points
      For another picnic, type: start

      """
    expect send("bob", "start").contains("The picnic begins")
  })
}

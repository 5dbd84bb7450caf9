// The storm's hour, which is fixed and secret, and the barometer.
import server/scenarios { close, wait }
import ../main { gather, play, receive, send, with_flags, with_seed, with_server }
import ../weather { Weather }

// The barometer's line, which is the first that a look shows.
fn reading_seen_by(name: Str) -> Text {
  _ = receive(name)
  Text(send(name, "look").lines()[0])
}

// Two seeds whose readings agree up to 14:25. The first has its storm at 14:29, and the second
// later.
fn twin_seeds() -> (Int, Int) {
  var early = Map<List<Int>, Int>(), late = Map<List<Int>, Int>(), seed = 0
  loop {
    drawn = Weather(seed)
    readings = List.filled_by(6, i => drawn.forecast(5 * i))
    if drawn.storm == 29 { early[readings] = seed }
    if drawn.storm > 31 { late[readings] = seed }
    if early.get(readings) is some(one) and late.get(readings) is some(other) {
      return (one, other)
    }

    seed += 1
  }
}

// All that two players and a watcher are sent up to 14:28. They try everything in the last minutes.
fn transcript(seed: Int) -> Text {
  var heard = ""
  with_seed(seed, () => {
    gather("hill", ["ann", "bob"])
    heard += send("ann", "start\nlay blanket")
    heard += send("bob", "lay chess\nrelax 23")
    heard += send("ann", "relax 23")
    heard += send("cat", "join hill cat")
    for minute in 24..=28 {
      for name in ["ann", "bob", "cat"] {
        heard += send(name, "look\nplan\nhelp\nhamper\nsay Rain?\nwake\nstart\npack ann's blanket")
        heard += send(name, "get up")
      }

      if minute == 28 { break }
      for name in if minute % 2 == 0 { ["ann", "bob"] } else { ["bob", "ann"] } {
        heard += send(name, "relax")
      }
    }

    heard += send("cat", "leave") + send("ann", "quit") + receive("bob")
  })

  heard
}

test "the barometer falls from Fair to Stormy as the rain nears" with scenarios {
  with_server(() => {
    gather("hill", ["ann"])
    play([("ann", "start")])
    expect send("ann", "relax 27") == """
      14:00  ann relaxes until 14:27.
      14:05  Barometer: 1007 hPa, Fair. Rain at about 14:32, give or take 8 minutes.
      14:10  Barometer: 1002 hPa, Fair. Rain at about 14:32, give or take 8 minutes.
      14:15  Barometer: 993 hPa, Change. Rain at about 14:28, give or take 8 minutes.
      14:20  Barometer: 991 hPa, Rain. Rain at about 14:31, give or take 8 minutes.
      14:25  Barometer: 982 hPa, Stormy. Rain at about 14:27, give or take 8 minutes.
      14:27  Your turn, ann. You have 0 points. You have nothing to pack.

      """
  })
}

test "the barometer says when the rain is overdue, and when it's far off" with scenarios {
  (seed, news) = each(
    (
      11,
      "14:30  Barometer: 980 hPa, Stormy. Rain is overdue, and will be here by 14:38.\n"
        + "14:33  The storm breaks!\n",
    ),
    (1, "14:05  Barometer: 1024 hPa, Very Dry. Rain at about 14:49, give or take 8 minutes.\n"),
  )
  with_seed(seed, () => {
    gather("hill", ["ann"])
    expect send("ann", "start\nrelax 60").contains(news)
  })
}

test "the storm comes at the same minute however the friends play" with scenarios {
  moves = each("relax 60", "lay kite\npack kite\nrelax 60", "relax 27\nlay kite")
  with_server(() => {
    gather("hill", ["ann"])
    expect send("ann", "start\n{moves}").contains("14:28  The storm breaks!")
  })
}

test "with no --seed, nothing that anyone does draws the weather again" with scenarios {
  with_flags([], () => {
    gather("hill", ["ann", "bob", "cat"])
    play([("ann", "start")])
    reading = reading_seen_by("ann")
    expect reading.starts_with("14:00  Barometer:")

    for (name, line) in [
      ("ann", "lay blanket"),
      ("bob", "start"),
      ("bob", "lay cake"),
      ("dan", "join hill dan"),
      ("dan", "say Hello"),
      ("eve", "join lake eve\nstart"),
      ("bob", "leave"),
      ("bob", "join hill bob"),
    ] {
      _ = send(name, line)
      expect reading_seen_by("ann") == reading
    }

    wait(121s)
    expect receive("ann").starts_with("cat dozes off")
    expect reading_seen_by("ann") == reading
    play([("cat", "wake")])
    expect reading_seen_by("ann") == reading
    close("cat")
    expect reading_seen_by("dan") == reading
  })
}

test "a minute before the storm, the server has said just what it would if that were far off"
    with scenarios {
  (early, late) = twin_seeds()
  heard = transcript(early)
  expect heard.contains("14:28  On the grass:")
  expect heard == transcript(late)
}

// A picnic on which the search for the least time gives up.
import server/scenarios
import ../main { gather, play, receive, send, with_server }

// What p0 to p5 lay in each minute of a picnic in which p1's least time is very hard to find. An
// empty cell is a relax.
const tangle = """
  blanket | knife on p0 | plate on p0 | knife on p0 | blanket | knife on p0
  | plate on p4 | | blanket | plate on p3 |
  | | flask on p3 | | cake on p4 with p1 | plate on p3
  | blanket | blanket | plate on p3 | | blanket
  flask on p5 | cup on p1 with p0 | candles on p4 | | | cake on p5 with p5
  | cake on p1 with p1 | cup on p1 with p0 | cup on p1 with p2 | cup on p1 with p5 | flask on p4
  plate on p2 | | cake on p2 with p1 | | |
  | | | cake on p3 with p1 | |
  cake on p0 with p1 | candles on p2 | | | | candles on p1
  """

const six = ["p0", "p1", "p2", "p3", "p4", "p5"]

// Plays the tangle, and then has everyone relax for some minutes. In the minute after that, two
// more lay their candles and p5 packs his cake. Returns what he's told as he does.
fn tie_tangle(idle_minutes: Size) -> Text {
  gather("hill", six)
  play([("p0", "start")])
  rows = tangle.lines()
    + List.filled(idle_minutes, "| | | | |")
    + ["candles on p3 | | | | candles on p0 | pack p5's cake"]
  var told = ""
  for minute, row in rows {
    cells = row.split('|').map(cell => cell.trim())
    for place in 0..6 {
      seat = (minute + place) % 6
      _ = receive(six[seat])
      reply = send(six[seat], match cells[seat] {
        "" => "relax"
        cell if cell.starts_with("pack") => cell
        cell => "lay {cell}"
      })

      expect not reply.contains("Sorry.")
      if seat == 5 { told = reply }
    }
  }

  told
}

// The search gives up on the tangle, so its least time is a minute below the true 9.
test "on a tangled picnic, a plan, a look and a return are all answered" with scenarios {
  set_time_limit(120s)
  with_server(() => {
    _ = tie_tangle(0)
    expect receive("p1").ends_with("14:10  It's p4's turn.\n")
    times = "Packing takes at least 8 min, to 14:18. If all pack up: 14:19. On your own: 14:45.\n"
    plan = send("p1", "plan")
    expect plan.count(" packs ") == 17
    expect plan.starts_with("If all pack up now:\n  14:10  p4 packs p5's candles, until 14:12.\n")
    expect plan.ends_with("  14:18  p0 packs p1's knife, until 14:19.\n{times}")
    expect send("p1", "look").ends_with(times)
    expect send("p1", "leave\njoin hill p1").ends_with(times)
  })
}

test "a move that brings on a friend's tangled turn is made as it was typed" with scenarios {
  set_time_limit(120s)
  with_server(() => {
    news = "14:12  p5 packs p5's cake, until 14:15.\n"
    expect tie_tangle(3) == "{news}14:13  It's p1's turn.\n"
    expect receive("p1").ends_with(
      "{news}14:13  Your turn, p1. You have 184 points. Packing takes at least 8 min, to 14:21. "
        + "If all pack up: 14:22. On your own: 14:48.\n"
    )
  })
}

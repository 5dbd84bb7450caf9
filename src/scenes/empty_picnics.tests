// How long a picnic is kept after its last guest drops.
import random
import server/scenarios { close, wait }
import ../main { gather, play, receive, send, with_server }
import ./setups { ann_packs_blanket, ann_plays_alone, anns_prompt_at_1401, not_started }

test "a lone player who drops finds her picnic as she left it" with scenarios {
  away = each(0s, 9m, 599s)
  with_server(() => {
    ann_plays_alone(["blanket"])
    close("ann")
    wait(away)
    expect send("ann", "join hill ann").ends_with(
      "Points: ann 1. The picnic is paused.\nPacking takes at least 4 min, to 14:05.\n"
        + "14:01  The picnic goes on.\n{anns_prompt_at_1401}"
    )
    wait(1h)
    expect send("ann", "pack").starts_with(ann_packs_blanket)
  })
}

test "an empty picnic ends after ten minutes" with scenarios {
  away = each(602s, 11m)
  with_server(() => {
    ann_plays_alone(["blanket"])
    close("ann")
    wait(away)
    expect send("ann", "join hill ann").ends_with(not_started)
  })
}

test "a refused join neither ends an empty picnic nor keeps it longer" with scenarios {
  (later, is_over) = each((0m, false), (2m, true))
  with_server(() => {
    six = ["ann", "bob", "cat", "dan", "eve", "fay"]
    gather("hill", six)
    play([("ann", "start")])
    for name in six { close(name) }
    wait(9m)
    expect send("wes", "join hill wes").ends_with("Sorry. That picnic is full.\n")
    wait(later)
    expect send("ann", "join hill ann").ends_with(not_started) == is_over
  })
}

test "a newcomer to an empty picnic watches it, and it plays out ten minutes later" with scenarios {
  with_server(() => {
    ann_plays_alone(["blanket"])
    close("ann")
    wait(9m)
    expect send("wes", "join hill wes").ends_with("Points: ann 1. The picnic is paused.\n")
    wait(598s)
    expect receive("wes") == ""
    wait(3s)
    told = receive("wes")
    expect told.starts_with("14:01  The picnic goes on.\n{ann_packs_blanket}")
    expect told.contains("14:28  The storm breaks!") and told.contains("1. ann, 1 point\n")
  })
}

// The model of whether one picnic is on. It follows README.md and NOTES.md, and knows only what its
// guests are told.
type Register {
  picnic: Text,
  guests: Set<Text> = Set(),
  is_on: Bool = false,
  empty_minutes: Int = 0,
}

fn Register.act(edit self, name: Str, line: Str?) {
  connection = "{name} at {@picnic}"
  if @guests.add(name) {
    expect send(connection, "join {@picnic} {name}").ends_with(not_started) == not @is_on
    @empty_minutes = 0
  } else if line == "start" {
    expect send(connection, "start").contains("already started") == @is_on
    @is_on = true
  } else {
    if line is some(farewell) { _ = send(connection, farewell) }
    close(connection)
    @guests.swap_remove(name)
    if @guests.is_empty() and line is not none { @is_on = false }
  }
}

fn Register.catch_up(edit self, minutes: Int) {
  if @guests.is_empty() { @empty_minutes += minutes }
  if @empty_minutes >= 10 { @is_on = false }
  for name in @guests.keys() {
    if receive("{name} at {@picnic}").contains("The storm breaks!") { @is_on = false }
  }
}

test "however guests come, go and drop, a picnic is kept for just as long as it should be" (
  seed: Int,
) with scenarios {
  set_time_limit(120s)
  with_server(() => {
    var rng = random.new(seed)
    var registers = [Register { picnic: "hill" }, Register { picnic: "lake" }]
    lines: List<Str?> = ["start", "start", "leave", "quit", none, none, none]
    for _ in 0..80 {
      // These add up to 8 or 12, so the seconds that the other steps take don't matter.
      minutes = if rng.below(4) == 0 { 4 } else { 0 }
      wait(1m * minutes)
      for edit register in registers { register.catch_up(minutes) }
      registers[rng.below(2)].act(["ann", "bob"][rng.below(2)], lines[rng.below(lines.size)])
    }
  })
}

// Starts the picnic alone, and drops.
fn abandon(picnic: Str) {
  expect send(picnic, "join {picnic} ann\nstart").contains("The picnic begins")
  close(picnic)
}

fn is_kept(picnic: Str) -> Bool {
  send(picnic, "join {picnic} ann").contains("The picnic goes on")
}

test "1,000 empty picnics are kept, and no more" with scenarios {
  set_time_limit(120s)
  with_server(() => {
    for number in 1..=1001 { abandon("picnic-{number}") }
    expect not is_kept("picnic-1001")
    expect is_kept("picnic-1") and is_kept("picnic-1000")

    // Those two have guests again, and so make room for two more.
    for picnic in ["a", "b", "c"] { abandon(picnic) }
    expect not is_kept("c")
    abandon("d")
    expect is_kept("b") and not is_kept("d")

    wait(11m)
    for picnic in ["e", "f"] { abandon(picnic) }
    expect is_kept("f") and not is_kept("a")
  })
}

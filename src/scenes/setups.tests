// The lines that scenes on several subjects expect, and the picnics that they begin from.
import server/scenarios { close, wait }
import ../main { gather, news_for, play, receive, send }

pub const not_started = "When everyone's here, type: start\n"

pub const anns_times =
  "Packing takes at least 10 min, to 14:12. If all pack up: 14:14. On your own: 14:16.\n"

pub const bobs_times =
  "Packing takes at least 4 min, to 14:06. If all pack up: 14:06. On your own: 14:08.\n"

pub const waiting_for_ann = "14:01  Waiting for ann to reconnect.\n"
pub const ann_packs_blanket = "14:01  ann packs ann's blanket, until 14:05.\n"

pub const anns_prompt_at_1401 =
  "14:01  Your turn, ann. You have 1 point. Packing takes at least 4 min, to 14:05.\n"

pub const anns_prompt_at_1406 =
  "14:06  Your turn, ann. You have 6 points. Packing takes at least 4 min, to 14:10."

pub const ann_gets_up = "14:05  ann gets up.\n"
pub const no_relax = "Sorry. You have no relax to cut short.\n"

pub fn dozes_off(name: Str) -> Text {
  "{name} dozes off, and will pack in their sleep until they type: wake\n"
}

pub fn pauses_at(time: Str) -> Text {
  "{time}  The picnic is paused until a player wakes or comes back.\n"
}

pub fn closed(label: Str) -> Text {
  "Sorry. ann is packing up, so nothing more can go on or with {label}.\n"
}

// ann starts a picnic by herself, and lays these out a minute apart.
pub fn ann_plays_alone(kinds: [Str]) {
  gather("hill", ["ann"])
  play([("ann", "start\n" + kinds.map(kind => "lay {kind}").join("\n"))])
}

pub fn wes_comes_to_watch() {
  gather("hill", ["wes"])
  expect receive("ann") == "wes arrives.\n"
}

pub fn ann_drops_while_watched() {
  ann_plays_alone(["blanket"])
  wes_comes_to_watch()
  close("ann")
  expect receive("wes") == "ann leaves.\n" + pauses_at("14:01")
}

// ann lays her blanket, and bob relaxes until after the storm. Her turn at 14:01 has just begun.
pub fn reach_anns_second_turn() {
  gather("hill", ["ann", "bob"])
  play([("ann", "start\nlay blanket"), ("bob", "relax 30")])
  expect receive("ann").ends_with(anns_prompt_at_1401)
}

// ann and bob play until 14:01, and then fall silent until both have dozed off.
pub fn take_a_break() {
  gather("hill", ["ann", "bob"])
  play([("ann", "start\nlay blanket"), ("bob", "lay chess on ann")])
  _ = receive("ann")
  wait(121s)
  for name in ["ann", "bob"] {
    expect receive(name)
      .starts_with(dozes_off("bob") + "14:01  bob packs bob's chess, until 14:05.\n")
  }

  wait(121s)
  for name in ["ann", "bob"] {
    expect receive(name) == dozes_off("ann") + pauses_at("14:01")
  }
}

// ann and bob play until 14:02, when her blanket holds her chess, and his chess and flask.
pub fn crowd_anns_blanket() {
  gather("hill", ["ann", "bob"])
  play([("ann", "start\nlay blanket"), ("bob", "lay chess on ann\nlay flask on ann")])
  expect send("ann", "lay chess")
    .ends_with("14:02  Your turn, ann. You have 9 points. {anns_times}")
  expect receive("bob").ends_with("14:02  It's ann's turn.\n")
}

// Has ann start to pack up her crowded blanket. It's then bob's turn.
pub fn ann_packs_up() {
  crowd_anns_blanket()
  news: List<Text> = ["14:02  ann starts packing up.", "14:02  ann packs bob's chess, until 14:06."]
  expect news_for("ann", "pack up") == news
  expect news_for("bob")
    == news + ["14:02  Your turn, bob. You have 12 points. Packing takes at least 4 min, to 14:06."]
}

// ann and bob play until his turn at 14:05. She began to relax at 14:01.
pub fn ann_relaxes(minutes: Int = 20) {
  gather("hill", ["ann", "bob"])
  play([
    ("ann", "start\nlay blanket"),
    ("bob", "lay kite\nrelax"),
    ("ann", "relax {minutes}"),
    ("bob", "relax 3"),
  ])
  expect receive("ann").ends_with("14:05  It's bob's turn.\n")
}

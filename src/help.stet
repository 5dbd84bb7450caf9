// The rules, as players are told them.
import unicode
import ./game { clock }
import ./kinds { Kind }
import ./park
import ./party
import ./picnic
import ./weather

pub fn rules() -> Text {
  """
    Everything that you lay out earns points each minute, until someone starts to pack it.
    Nothing can be packed while another thing rests on it or needs it.
    You may pack your own things, and any that are in their way.
    The storm's time is already fixed, from {clock(weather.earliest_storm)} to {clock(weather.latest_storm)}. Watch the barometer.
    A thing that isn't fully packed by then loses all that it earned, and {picnic.soaking_penalty} points more.

    You're told up to three times by which all of your things could be away:
      "At least" is the best case, with everyone helping, even if they have to get up.
      "If all pack up" is if every player packs up from their next turn, and nobody gets up.
      "On your own" is with no more help. Pack up at your prompt, and you'll be done by then.
    Packing up can't be taken back, and only the rain cuts it short.
    Meanwhile nothing can be laid on or with your things, or any that are in their way.

    If you keep others waiting for a whole turn time, you doze off, and pack in your sleep.
    If your connection drops, join again under the same name. Unless you were dozing or packing up,
    your next turn waits for you, until one turn time after it began. No turn waits after leave or quit.
    While no player is both present and awake, the picnic is paused until one wakes or comes back.
    A pause that keeps a watcher waiting for {party.watched_pause_turns} turn times ends, and the picnic plays out to the rain.
    If the last guest drops, the picnic stays paused for {park.empty_picnic_turns} turn times, and then ends.
    It ends at once if they type leave or quit, or if {park.max_empty_picnics.with_commas()} empty picnics are already being kept.

      join PICNIC NAME       meet the friends who chose the same picnic
      start                  begin, with everyone who's there
      lay THING              takes a minute, as in: lay cake on bob with ann
      pack [THING]           as in: pack cake, or: pack bob's cake. On its own, it picks one
      pack up                pack on every turn, until all of your things are away
      plan                   see whom you'd be relying on, if all packed up now
      relax [MINUTES]        let time pass
      get up                 end your relax with this minute. Type it during a friend's turn
      look, hamper           see the picnic, or what each thing is worth
      wake                   play on, after you've dozed off
      say WORDS, leave, quit
    """
}

pub fn hamper() -> Text {
  var rows: List<List<Text>> = [["thing", "points/min", "min to pack", "goes on", "needs", "holds"]]
  for kind in Kind.all {
    rows.push([
      kind.name,
      "{kind.joy}",
      "{kind.packing_time}",
      kind.base()?.name else "grass",
      kind.need()?.name else "",
      if kind.room > 0 { "{kind.room}" } else { "" },
    ])
  }

  unicode.format_table(rows, [:left, :right, :right, :left, :left, :right])
    + "When a thing rests on a friend's, each of the two earns an extra point a minute."
}

expect rules().contains("from 14:25 to 15:00")
expect rules().contains("  get up  ")
expect ["doze off", "  wake  ", "is paused", "5 turn times"].all(words => rules().contains(words))

expect [
  "connection drops",
  "next turn waits",
  "paused for 5 turn times",
  "1,000 empty picnics",
].all(words => rules().contains(words))

expect ["  pack up  ", "  plan  ", "At least", "If all pack up", "On your own"].all(
  words => rules().contains(words)
)

expect hamper().lines().has("cake              6            3  plate    knife      1")

// The claims take these numbers from the table of kinds, so they can't notice a slip in it.
test "the hamper lists what each thing earns, takes, needs and holds" {
  expect hamper().lines().map(line => line.words().list().join(" ")).first_items(10) == [
    "thing points/min min to pack goes on needs holds",
    "blanket 1 4 grass 4",
    "plate 1 1 blanket 1",
    "knife 1 1 blanket",
    "cake 6 3 plate knife 1",
    "candles 3 2 cake",
    "flask 1 2 blanket",
    "cup 3 1 blanket flask",
    "chess 4 4 blanket",
    "kite 2 3 grass",
  ]
}

// What players are shown of a game.
import unicode
import ./estimate
import ./game { Game, Scene, clock }
import ./lawn { Seat, ThingId }
import ./picnic { earnings, soaking_penalty }
import ./rehearsal { rehearse }
import ./weather

// The needle falls by a hectopascal each minute, and stands here when it expects the rain.
const storm_pressure = 980

fn dial(pressure: Int) -> Str {
  match pressure - storm_pressure {
    30..=99 => "Very Dry"
    20..=29 => "Fair"
    12..=19 => "Change"
    5..=11 => "Rain"
    else => "Stormy"
  }
}

// The reading that was current at this minute.
pub fn barometer(game: Game, minute: Int) -> Text {
  read_at = minute - minute % weather.minutes_between_readings
  forecast = game.picnic.forecast(read_at)
  pressure = storm_pressure + forecast - read_at
  outlook = if forecast > read_at {
    "Rain at about {clock(forecast)}, give or take {weather.max_error} minutes."
  } else {
    "Rain is overdue, and will be here by {clock(forecast + weather.max_error)}."
  }

  "{clock(read_at)}  Barometer: {pressure} hPa, {dial(pressure)}. {outlook}"
}

pub fn prompt(game: Game, seat: Seat) -> Text {
  points = game.picnic.score(seat).with_noun("point", "points")
  "{clock(game.picnic.lawn.now)}  Your turn, {game.names[seat]}. You have {points}. "
    + packing_times(game.scene(), seat)
}

fn packing_times(scene: Scene, seat: Seat) -> Text {
  minutes = estimate.least_packing_time(scene.lawn, seat)
  if minutes == 0 { return "You have nothing to pack." }

  least = scene.lawn.now + minutes
  together = rehearse(scene.lawn, seat, :everyone).lawn.now
  alone = rehearse(scene.lawn, seat, :alone).lawn.now
  text = "Packing takes at least {minutes} min, to {clock(least)}."
  if max(together, alone) <= least { return text }
  "{text} If all pack up: {clock(together)}. On your own: {clock(alone)}."
}

// The moves that would clear the player's things if all packed up now, and then their times.
pub fn plan(scene: Scene, seat: Seat) -> Text {
  together = rehearse(scene.lawn, seat, :everyone)
  var text = if together.packed.is_empty() { "" } else { "If all pack up now:\n" }
  for id in together.packed {
    packing = together.lawn.things[id].packing else panic("a listed thing wasn't packed")
    text += "  {clock(packing.from)}  {scene.names[packing.packer]} packs {scene.label(id)}, "
    text += "until {clock(packing.until)}.\n"
  }

  text + packing_times(scene, seat)
}

// The whole picnic, as the player in this seat sees it. Someone who's only watching has no seat.
pub fn overview(game: Game, viewer: Seat?, is_paused: Bool) -> Text {
  reading = barometer(game, game.picnic.lawn.now)
  describe(game.scene(), reading, game.picnic.scores(), game.picnic.turn(), viewer, is_paused)
}

fn describe(
  scene: Scene,
  reading: Str,
  scores: [Int],
  turn: Seat?,
  viewer: Seat?,
  is_paused: Bool,
) -> Text {
  var rows = List<List<Text>>()
  add_pile(edit rows, scene, none, "  ")
  var text = "{reading}\n{clock(scene.lawn.now)}  "
  text += if rows.is_empty() { "The grass is bare.\n" } else { "On the grass:\n" }
  text += unicode.format_table(rows, [:left, :right])
  text += who_is_packing_up(scene)

  standings = List.filled_by(scores.size, seat => "{scene.names[seat]} {scores[seat]}")
  text += "Points: {standings.join(", ")}."
  if is_paused {
    text += " The picnic is paused."
  } else if turn is some(seat) {
    text += " It's {scene.names[seat]}'s turn."
  }

  if viewer is some(seat) {
    text += "\n{obstacles(scene, seat)}{packing_times(scene, seat)}"
  }

  text
}

// Adds a row for each thing that rests on `base`, with what rests on that indented below it.
fn add_pile(edit rows: List<List<Text>>, scene: Scene, base: ThingId?, indent: Str) {
  lawn = scene.lawn
  for id, thing in lawn.things {
    if thing.rests_on != base or thing.is_away(lawn.now) { continue }
    points = earnings(lawn, id).with_noun("point", "points")
    rows.push(["{indent}{scene.label(id)}", points, remarks(scene, id).join(", ")])

    // allow(may-not-terminate): a thing rests only on an earlier one, in piles at most four deep.
    add_pile(edit rows, scene, id, "{indent}  ")
  }
}

fn remarks(scene: Scene, id: ThingId) -> List<Text> {
  lawn = scene.lawn
  thing = lawn.things[id]
  if thing.packing is some(packing) {
    return ["{scene.names[packing.packer]} is packing it until {clock(packing.until)}"]
  }

  var notes: List<Text> = ["{thing.kind.packing_time} min to pack"]
  if thing.needs is some(needed) { notes.push("needs {scene.label(needed)}") }
  if lawn.closed_for(id) is not none {
    notes.push("closed")
  } else if lawn.room_on(id) > 0 {
    notes.push("room for {lawn.room_on(id)}")
  }

  notes
}

fn who_is_packing_up(scene: Scene) -> Text {
  names = scene.lawn.packing_up.keys().sorted().map(seat => scene.names[seat])
  if names.is_empty() { "" } else { "Packing up: {names.join(", ")}.\n" }
}

fn obstacles(scene: Scene, seat: Seat) -> Text {
  lawn = scene.lawn
  var labels = List<Text>()
  for id, thing in lawn.things {
    if thing.owner != seat and thing.packers.has(seat) and not thing.is_away(lawn.now) {
      labels.push(scene.label(id))
    }
  }

  if labels.is_empty() { "" } else { "In your way: {labels.join(", ")}.\n" }
}

pub fn results(game: Game) -> Text {
  var soaked = List<Text>()
  for id in 0..game.picnic.lawn.things.size {
    if not game.picnic.is_soaked(id) { continue }
    lost = earnings(game.picnic.lawn, id).with_noun("point", "points")
    soaked.push("  {game.scene().label(id)}, which loses its {lost} and {soaking_penalty} more")
  }

  var lines: List<Text> = ["{clock(game.picnic.lawn.now)}  The storm breaks!"]
  lines.push(if soaked.is_empty() { "Nothing got soaked." } else { "Soaked:" })
  (lines + soaked + ["Scores:"] + ranking(game)).join("\n")
}

// Friends who tie share a place.
fn ranking(game: Game) -> List<Text> {
  scores = game.picnic.scores()
  List.filled_by(scores.size, seat => seat).sorted_by(seat => -scores[seat]).map(seat => {
    place = 1 + scores.count(score => score > scores[seat])
    "  {place}. {game.names[seat]}, {scores[seat].with_noun("point", "points")}"
  })
}

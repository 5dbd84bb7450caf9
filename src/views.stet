// What players are shown of a game.
import ./game { Game, clock }
import ./lawn { Seat }
import ./picnic { soaking_penalty }
import ./weather

// The needle falls by a hectopascal each minute, and stands here when it expects the rain.
const storm_pressure = 980

fn dial(pressure: Int) -> Str {
  match pressure - storm_pressure {
    30..=99 => "Very Dry"
    20..=29 => "Fair"
    12..=19 => "Change"
    5..=11 => "Rain"
    else => "Stormy"
  }
}

// The reading that was current at this minute.
pub fn barometer(game: Game, minute: Int) -> Text {
  read_at = minute - minute % weather.minutes_between_readings
  forecast = game.picnic.weather.forecast(read_at)
  pressure = storm_pressure + forecast - read_at
  outlook = if forecast > read_at {
    "Rain at about {clock(forecast)}, give or take {weather.max_error} minutes."
  } else {
    "Rain is overdue, and will be here by {clock(forecast + weather.max_error)}."
  }

  "{clock(read_at)}  Barometer: {pressure} hPa, {dial(pressure)}. {outlook}"
}

pub fn prompt(game: Game, seat: Seat) -> Text {
  points = game.picnic.score(seat).with_noun("point", "points")
  "{clock(game.picnic.lawn.now)}  Your turn, {game.names[seat]}. You have {points}."
}

pub fn results(game: Game) -> Text {
  var soaked = List<Text>()
  for id in 0..game.picnic.lawn.things.size {
    if not game.picnic.is_soaked(id) { continue }
    lost = game.picnic.earnings(id).with_noun("point", "points")
    soaked.push("  {game.label(id)}, which loses its {lost} and {soaking_penalty} more")
  }

  var lines: List<Text> = ["{clock(game.picnic.lawn.now)}  The storm breaks!"]
  lines.push(if soaked.is_empty() { "Nothing got soaked." } else { "Soaked:" })
  (lines + soaked + ["Scores:"] + ranking(game)).join("\n")
}

// Friends who tie share a place.
fn ranking(game: Game) -> List<Text> {
  scores = List.filled_by(game.names.size, seat => game.picnic.score(seat))
  List.filled_by(scores.size, seat => seat).sorted_by(seat => -scores[seat]).map(seat => {
    place = 1 + scores.count(score => score > scores[seat])
    "  {place}. {game.names[seat]}, {scores[seat].with_noun("point", "points")}"
  })
}

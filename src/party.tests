import random
import tasks
import ./random_play { names, random_request }

// Has one friend do something at random. It's often the one whose turn it is, so that games end.
fn Party.act(edit self, edit rng: random.Rng, next_weather: Weather) {
  anyone = rng.below(names.size)
  at = if rng.below(2) == 0 {
    anyone
  } else {
    @mover().map(name => names.find(name) else anyone) else anyone
  }

  client = ClientId(at)
  if not @guests.any(guest => guest.client == client) { return @join(client, names[at]) }

  match rng.below(150) {
    0 if @guests.size > 1 => @leave(client)
    1 => @end_overdue_wait(0s)
    2 => @answer(client, :say("Is that a cloud?"), next_weather)
    else => @answer(client, random_request(edit rng), next_weather)
  }
}

// Whether a message that begins with the storm or a reading has the one that this weather has.
fn agrees_with(expected: Weather, text: Str) -> Bool {
  if text.contains("The storm breaks!") { return text.starts_with(clock(expected.storm)) }
  if not text.contains("Barometer:") { return true }

  minute = text[3..5].to_int() else return false
  forecast = expected.forecast(minute)
  outlook = if forecast > minute {
    "at about {clock(forecast)},"
  } else {
    "by {clock(forecast + 8)}."
  }

  minute % 5 == 0 and minute < expected.storm and text.lines()[0].contains(outlook)
}

test "whatever friends do, only an awake player holds up another, and the storm keeps its hour" (
  seed: Int,
) {
  var party = Party(), rng = random.new(seed)
  var drawn: Weather? = none  // the weather of the game that's on
  for _ in 0..1500 {
    // As in the server, each request comes with fresh weather, and only a start may use it.
    fresh = Weather(rng.below(1 << 40))
    var draft = copy party
    draft.act(edit rng, fresh) catch _ { continue }
    messages = draft.take_messages()
    if messages.any(message => message.text.starts_with("The picnic begins")) {
      expect drawn is none
      drawn = fresh
    }

    for message in messages {
      expect draft.guests.any(guest => guest.client == message.to)
      if drawn is some(expected) { expect agrees_with(expected, message.text) }
    }

    // A game ends when the storm breaks, and in no other way.
    if messages.any(message => message.text.contains("The storm breaks!")) { drawn = none }
    expect (draft.game is none) == (drawn is none)

    party = draft
    expect party.guests.size <= max_guests
    if party.game is some(current) and current.names.any(name => party.is_attentive(name)) {
      expect party.mover() is some(name) and party.is_attentive(name)
      expect not current.is_mover_packing_up()
    }
  }
}

// Two weathers whose storms differ, though their readings agree until the earlier one breaks.
fn twin_weathers(edit rng: random.Rng) -> (Weather, Weather) {
  early = rng.between(25, 59)
  late = rng.between(early + 1, min(early + 16, 60))
  var first = List<Int>(), second = List<Int>()
  for minute in 0..=60 by 5 {
    is_shared = minute < early
    forecast = rng.between(if is_shared { late - 8 } else { early - 8 }, early + 8)
    first.push(forecast)
    second.push(if is_shared { forecast } else { rng.between(late - 8, late + 8) })
  }

  (Weather.of(early, first), Weather.of(late, second))
}

// Takes a random step, and returns all that anyone is sent, which may be a refusal.
fn Party.step(edit self, edit rng: random.Rng, next_weather: Weather) -> List<Text> {
  var draft = copy self
  draft.act(edit rng, next_weather) catch refused { return [refused.why] }
  sent = draft.take_messages().map(message => "to {Int(message.to)}: {message.text}")
  self = draft
  sent
}

test "until the rain, nothing that anyone is sent depends on the storm's hour" (seed: Int) {
  var rng = random.new(seed)
  (early, late) = twin_weathers(edit rng)
  var one = Party(), other = Party(), other_rng = copy rng
  loop {
    sent = one.step(edit rng, early)
    other_sent = other.step(edit other_rng, late)
    if sent.find_where(text => text.contains("The storm breaks!")) is some(at) {
      expect sent[..at] == other_sent.first_items(at)
      return
    }

    expect sent == other_sent
  }
}

test "each reading is announced once, and none from the storm's own minute on" {
  (storm, last_reading) = each((29, 25), (30, 25), (31, 30), (60, 55))
  weather = Weather.of(storm, List.filled(13, storm))
  var party = Party()
  party.join(ClientId(0), "ann")
  party.answer(ClientId(0), :start, weather)
  minutes = each(1, 7, 60)
  while party.game is not none { party.answer(ClientId(0), :play(:relax(minutes)), weather) }

  readings = party.take_messages().filter(message => message.text.contains("Barometer:"))
  expect readings.map(message => Text(message.text.first_bytes(5)))
    == List.filled_by(last_reading / 5 + 1, i => clock(5 * i))
}

// Has one of four friends do something at random, with far more coming and going than in `act`.
fn Party.come_or_go(edit self, edit rng: random.Rng) {
  at = rng.below(4)
  client = ClientId(at)
  if not @guests.any(guest => guest.client == client) { return @join(client, names[at]) }

  match rng.below(6) {
    0 | 1 if @guests.size > 1 => @leave(client)
    2 => @answer(client, :wake, Weather(2))
    3 => @answer(client, :start, Weather(2))
    else => @answer(client, random_request(edit rng), Weather(2))
  }
}

type Phase = idle | alone | timed | paused | watched_pause

// This follows the rules in NOTES.md, and uses none of Party's own methods.
fn phase_of(played: Game?, guests: [Guest]) -> Phase {
  current = played else return :idle
  players = guests.filter(guest => current.names.has(guest.name))
  if players.all(player => player.is_dozing) {
    if players.size < guests.size { :watched_pause } else { :paused }
  } else {
    if guests.size == 1 { :alone } else { :timed }
  }
}

test "however friends come and go, a turn lasts two minutes and a watched pause ten" (seed: Int) {
  var party = Party(), rng = random.new(seed), turn_minutes = 0, watched_minutes = 0
  for _ in 0..600 {
    earlier = copy party
    minutes = if rng.below(3) == 0 { 0 } else { 1 }
    if minutes == 0 {
      party.come_or_go(edit rng) catch _ { party = copy earlier }
    } else {
      _ = tasks.sleep(1m)
      party.end_overdue_wait(2m)
    }

    was = phase_of(earlier.game, earlier.guests)
    turn_minutes = if was is :timed { turn_minutes + minutes } else { 0 }
    watched_minutes = if was is :watched_pause { watched_minutes + minutes } else { 0 }
    was_paused = was is :paused | :watched_pause
    is_paused = phase_of(party.game, party.guests) is :paused | :watched_pause
    if is_paused { expect party.game == earlier.game }
    if phase_of(earlier.game, party.guests) is :paused | :watched_pause {
      expect (party.game is none) == (watched_minutes == 10)
    }

    sent = party.take_messages().map(message => message.text)
    expect sent.any(text => text.contains("dozes off")) == (turn_minutes == 2)
    expect sent.count(text => text.contains("is paused until"))
      == if is_paused and not was_paused { party.guests.size } else { 0 }
    expect sent.count(text => text.contains("goes on"))
      == if was_paused and not is_paused { party.guests.size } else { 0 }
    if sent.any(text => text.contains("Your turn")) {
      expect was_paused or party.game != earlier.game
      turn_minutes = 0
    }
  }
}

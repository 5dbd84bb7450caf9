import random
import tasks
import ./random_play { allowed_move, names, random_move, random_request }
import ./weather { storm_at }

type Deed = leave | drop | wake | start | talk | time_out | type_anything

// How a random party behaves. Each step is one of `deeds`, so a deed that's listed twice is twice
// as likely. If `favors_mover` is set, the one whose turn it is acts often, so that games end.
data Habits { friends: Size, favors_mover: Bool, deeds: List<Deed> }

const keen_players = Habits {
  friends: names.size,
  favors_mover: true,
  deeds: [Deed.leave, :time_out, :talk, :drop] + List.filled(146, Deed.type_anything),
}

const restless_guests = Habits {
  friends: 4,
  favors_mover: false,
  deeds: [:leave, :leave, :wake, :start, :drop, :drop, :type_anything, :type_anything],
}

// Has one friend do something at random, or join if they aren't there. The last guest never goes.
// Returns the guest whose connection dropped, if that's what happened.
fn Party.act(edit self, edit rng: random.Rng, habits: Habits, next_weather: Weather) -> Guest? {
  var at = rng.below(habits.friends)
  if habits.favors_mover and rng.below(2) == 1 and @mover() is some(name) {
    at = names.find(name) else panic("a stranger is playing")
  }

  client = ClientId(at)
  guest = copy @guests.first_where(guest => guest.client == client) else {
    @join(client, names[at])
    return none
  }

  match habits.deeds[rng.below(habits.deeds.size)] {
    :leave if @guests.size > 1 => @leave(client)
    :drop if @guests.size > 1 => {
      @drop(client)
      return guest
    }
    :wake => @answer(client, :wake, next_weather)
    :start => @answer(client, :start, next_weather)
    :talk => @answer(client, :say("Is that a cloud?"), next_weather)
    :time_out => @end_overdue_wait(0s)
    :type_anything | :leave | :drop => @answer(client, random_request(edit rng), next_weather)
  }

  none
}

// Whether a message that begins with the storm or a reading has the one that this weather has.
fn agrees_with(expected: Weather, text: Str) -> Bool {
  if text.contains("The storm breaks!") { return text.starts_with(clock(expected.storm)) }
  if not text.contains("Barometer:") { return true }

  minute = text[3..5].to_int() else return false
  forecast = expected.forecast(minute)
  outlook = if forecast > minute {
    "at about {clock(forecast)},"
  } else {
    "by {clock(forecast + 8)}."
  }

  minute % 5 == 0 and minute < expected.storm and text.lines()[0].contains(outlook)
}

test "whatever friends do, only an awake or dropped player holds up another, and the storm keeps its hour" (
  seed: Int,
) {
  var party = Party(), rng = random.new(seed)
  var drawn: Weather? = none  // the weather of the game that's on
  for _ in 0..1500 {
    // As in the server, each request comes with fresh weather, and only a start may use it.
    fresh = Weather(rng.below(1 << 40))
    var draft = copy party
    _ = draft.act(edit rng, keen_players, fresh) catch _ { continue }
    messages = draft.take_messages()
    if messages.any(message => message.text.starts_with("The picnic begins")) {
      expect drawn is none
      drawn = fresh
    }

    for message in messages {
      expect draft.guests.any(guest => guest.client == message.to)
      if drawn is some(expected) { expect agrees_with(expected, message.text) }
    }

    // A game ends when the storm breaks, and in no other way.
    if messages.any(message => message.text.contains("The storm breaks!")) { drawn = none }
    expect (draft.game is none) == (drawn is none)

    party = draft
    expect party.guests.size <= max_guests
    if party.game is some(current) and current.names.any(name => party.is_attentive(name)) {
      expect party.mover() is some(name) and (party.is_attentive(name) or party.awaited.has(name))
      expect not current.is_mover_packing_up()
    }
  }
}

// Two weathers whose storms differ, though their readings agree until the earlier one breaks.
fn twin_weathers(edit rng: random.Rng) -> (Weather, Weather) {
  early = rng.between(25, 59)
  late = rng.between(early + 1, min(early + 16, 60))
  var first = List<Int>(), second = List<Int>()
  for minute in 0..=60 by 5 {
    is_shared = minute < early
    forecast = rng.between(if is_shared { late - 8 } else { early - 8 }, early + 8)
    first.push(forecast)
    second.push(if is_shared { forecast } else { rng.between(late - 8, late + 8) })
  }

  (Weather.of(early, first), Weather.of(late, second))
}

// Takes a random step, and returns all that anyone is sent, which may be a refusal.
fn Party.step(edit self, edit rng: random.Rng, next_weather: Weather) -> List<Text> {
  var draft = copy self
  _ = draft.act(edit rng, keen_players, next_weather) catch refused { return [refused.why] }
  sent = draft.take_messages().map(message => "to {Int(message.to)}: {message.text}")
  self = draft
  sent
}

test "until the rain, nothing that anyone is sent depends on the storm's hour" (seed: Int) {
  var rng = random.new(seed)
  (early, late) = twin_weathers(edit rng)
  var one = Party(), other = Party(), other_rng = copy rng
  loop {
    sent = one.step(edit rng, early)
    other_sent = other.step(edit other_rng, late)
    if sent.find_where(text => text.contains("The storm breaks!")) is some(at) {
      expect sent[..at] == other_sent.first_items(at)
      return
    }

    expect sent == other_sent
  }
}

test "each reading is announced once, and none from the storm's own minute on" {
  (storm, last_reading) = each((29, 25), (30, 25), (31, 30), (60, 55))
  weather = storm_at(storm)
  var party = Party()
  party.join(ClientId(0), "ann")
  party.answer(ClientId(0), :start, weather)
  minutes = each(1, 7, 60)
  while party.game is not none { party.answer(ClientId(0), :play(:relax(minutes)), weather) }

  readings = party.take_messages().filter(message => message.text.contains("Barometer:"))
  expect readings.map(message => Text(message.text.first_bytes(5)))
    == List.filled_by(last_reading / 5 + 1, i => clock(5 * i))
}

type Phase = idle | alone | timed | waiting | paused | watched_pause

// This follows README.md and NOTES.md, and uses none of Party's own methods. `owed` has the players
// who have dropped, and haven't had a turn or come back since.
fn phase_of(played: Game?, guests: [Guest], owed: Set<Text>) -> Phase {
  current = played else return :idle
  players = guests.filter(guest => current.names.has(guest.name))
  if players.all(player => player.is_dozing) {
    if players.size < guests.size { :watched_pause } else { :paused }
  } else if current.picnic.turn() is some(seat) and owed.has(current.names[seat]) {
    :waiting
  } else {
    if guests.size == 1 { :alone } else { :timed }
  }
}

fn is_owed_a_turn(dropped: Guest, played: Game?) -> Bool {
  current = played else return false
  seat = current.names.find(dropped.name) else return false
  not dropped.is_dozing and not current.picnic.lawn.packing_up.has(seat)
}

// The minute of the player's next turn, or none if the rain comes first. Any move changes it.
fn next_turn_of(name: Str, played: Game?) -> Int? {
  current = try played
  minute = current.picnic.lawn.free_at[try current.names.find_where(each => each == name)]
  if minute < Weather(2).storm { minute } else { none }
}

test "however friends come, go and drop, a turn lasts two minutes and a watched pause ten" (
  seed: Int,
) {
  var party = Party(), rng = random.new(seed), owed = Set<Text>()
  var turn_minutes = 0, watched_minutes = 0
  for _ in 0..600 {
    earlier = copy party
    was = phase_of(earlier.game, earlier.guests, owed)
    minutes = if rng.below(3) == 0 { 0 } else { 1 }
    if minutes == 0 {
      dropped = party.act(edit rng, restless_guests, Weather(2)) catch _ {
        party = copy earlier
        none
      }

      if dropped is some(guest) and is_owed_a_turn(guest, earlier.game) { owed.add(guest.name) }
    } else {
      _ = tasks.sleep(1m)
      party.end_overdue_wait(2m)
    }

    turn_minutes = if was is :timed | :waiting { turn_minutes + minutes } else { 0 }
    watched_minutes = if was is :watched_pause { watched_minutes + minutes } else { 0 }

    // No move is made for a player who has dropped until her turn or a watched pause runs out.
    if turn_minutes == 2 { owed.retain(name => earlier.mover() != name) }
    if watched_minutes == 10 { owed.clear() }
    for name in owed {
      expect next_turn_of(name, party.game) == next_turn_of(name, earlier.game)
    }

    owed.retain(name => party.game is not none and party.guests.all(guest => guest.name != name))

    phase = phase_of(party.game, party.guests, owed)
    was_paused = was is :paused | :watched_pause
    is_paused = phase is :paused | :watched_pause
    if is_paused { expect party.game == earlier.game }
    if phase_of(earlier.game, party.guests, owed) is :paused | :watched_pause {
      expect (party.game is none) == (watched_minutes == 10)
    }

    // No turn waits for anyone else who's away, or for longer than two minutes.
    is_new_turn = was_paused or party.game != earlier.game
    if phase is :alone | :timed {
      expect party.guests.any(guest => party.mover() == guest.name and not guest.is_dozing)
    }

    if turn_minutes == 2 { expect is_new_turn or is_paused }

    sent = party.take_messages().map(message => message.text)
    everyone = party.guests.size
    expect sent.any(text => text.contains("dozes off")) == (was is :timed and turn_minutes == 2)
    expect sent.count(text => text.contains("is paused until"))
      == if is_paused and not was_paused { everyone } else { 0 }
    expect sent.count(text => text.contains("goes on"))
      == if was_paused and not is_paused { everyone } else { 0 }
    expect sent.count(text => text.contains("Waiting for"))
      == if phase is :waiting and (is_new_turn or was is not :waiting) { everyone } else { 0 }

    is_playing = phase is :alone | :timed
    expect sent.count(text => text.contains("  Your turn"))
      == if is_playing and (is_new_turn or was is :waiting) { 1 } else { 0 }
    expect sent.count(text => text.contains("  It's "))
      == if is_playing and is_new_turn { everyone - 1 } else { 0 }
    if is_new_turn { turn_minutes = 0 }
  }
}

fn party_of(players: Size, storm: Int) -> Party {
  var party = Party()
  for at in 0..players { party.join(ClientId(at), names[at]) }
  party.answer(ClientId(0), :start, storm_at(storm))
  party
}

// Returns the lines that the player is sent, which include all the news, or none for a refusal.
fn Party.ask(edit self, seat: Seat, request: Request) -> List<Text>? {
  _ = @take_messages()
  @answer(ClientId(seat), request, Weather(2)) catch _ { return none }
  @take_messages()
    .filter(message => message.to == ClientId(seat))
    .flat_map(message => message.text.lines().map(line => Text(line)))
}

fn Party.turn(self) -> Seat? { (try @game).picnic.turn() }

fn Party.now(self) -> Int { under_way(@game).picnic.lawn.now }

// Makes a move that tends to crowd the picnic. A friend may get up first.
fn Party.crowd(edit self, edit rng: random.Rng, seat: Seat) -> List<Text> {
  if rng.below(4) == 0 { _ = @ask(rng.below(@guests.size), :get_up) }
  order = allowed_move(under_way(@game), edit rng, :mostly_lays)
  @ask(seat, :play(order)) else panic("the party refused a move that its game allows")
}

// A picnic of up to six that has been played at random for a while, or none if the rain came.
fn crowded_party(edit rng: random.Rng) -> Party? {
  var party = party_of(rng.between(1, 6), rng.between(25, 60))
  until = rng.between(1, 20)
  while party.turn() is some(seat) {
    if party.now() >= until and rng.below(3) == 0 { return party }
    _ = party.crowd(edit rng, seat)
  }

  none
}

// Reads a time such as 14:05 from the start of the text.
fn minute_of(text: Str) -> Int? {
  (hour, rest) = text.cut(':')
  (try hour.to_int() - 14) * 60 + try (try rest).first_bytes(2).to_int()
}

fn storm_in(lines: [Text]) -> Int {
  line = lines.first_where(line => line.ends_with("The storm breaks!")) else panic("no storm")
  minute_of(line) else panic("no time")
}

// The player's "on your own" time. It's the last that they're told, whether they get one or three.
fn Party.promise(edit self, seat: Seat) -> Int? {
  times = (@ask(seat, :look) else panic("a look was refused")).last() else panic("an empty look")
  minute_of(times.last_bytes(6))
}

test "whatever friends do, a player who packs up is done by their own time" (seed: Int) {
  set_time_limit(120s)
  var rng = random.new(seed), promises = Map<Text, Int>()
  var party = crowded_party(edit rng) else return
  while party.turn() is some(seat) {
    lines = if rng.below(3) == 0 and party.promise(seat) is some(minute) {
      promises[names[seat]] = minute
      party.ask(seat, :play(:pack_up)) else panic("pack up was refused")
    } else {
      party.crowd(edit rng, seat)
    }

    for line in lines {
      if minute_of(line) is some(now) { expect promises.all((_, promised) => now <= promised) }
      promises.retain((name, _) => not line.ends_with("  {name} has packed up."))
    }
  }
}

test "if no friend begins anything, packing up ends at just the player's own time" (seed: Int) {
  set_time_limit(120s)
  var rng = random.new(seed)
  var party = crowded_party(edit rng) else return
  packer = party.turn() else panic("no game")
  promised = party.promise(packer) else return
  var lines = party.ask(packer, :play(:pack_up)) else panic("pack up was refused")
  while party.turn() is some(seat) {
    lines += party.ask(seat, :play(:relax(60))) else panic("a relax was refused")
  }

  expect lines.filter(line => line.contains("has packed up"))
    == if promised < storm_in(lines) {
      ["{clock(promised)}  {names[packer]} has packed up."]
    } else {
      []
    }
}

test "if all pack up and nobody gets up, each plan is just what happens until the rain" (
  seed: Int,
) {
  set_time_limit(120s)
  var rng = random.new(seed)
  var party = crowded_party(edit rng) else return
  start = copy under_way(party.game)
  plans = List.filled_by(start.names.size, seat => party.ask(seat, :plan) else panic("refused"))

  // A friend with nothing out has nothing to pack, and relaxes for as long as they like.
  var lines = List<Text>()
  while party.turn() is some(seat) {
    lines += party.ask(seat, :play(:pack_up))
      else party.ask(seat, :play(:relax(rng.between(1, 30))))
      else panic("a relax was refused")
  }

  storm = storm_in(lines)
  for seat, plan in plans {
    concerns = labels_in_the_way(start, seat)
    made = lines.filter(line => concerns.any(label => line.contains(" packs {label},")))
    planned = plan.filter(line => line.starts_with("  ")).map(line => Text(line.trim()))
    expect made == planned.filter(line => (minute_of(line) else panic("no time")) < storm)
    expect planned.size == concerns.size
  }
}

// The player's things and all that's in their way, apart from what's been packed or is being.
fn labels_in_the_way(played: Game, seat: Seat) -> List<Text> {
  var ids = List<Size>(), labels = List<Text>()
  for id, thing in played.picnic.lawn.things {
    if thing.packing is none and (thing.owner == seat or ids.any(low => thing.depends_on(low))) {
      ids.push(id)
      labels.push(played.scene().label(id))
    }
  }

  labels
}

// The model of whose turn it is. It knows only the news, and shares no code with the lawn.
type Diary { next_turn: List<Int>, is_relaxing: List<Bool> }

fn Diary.note_move(edit self, seat: Seat, news: Str) {
  began = minute_of(news) else panic("no time")
  until = if news.contains(" lays ") { began + 1 } else { minute_of(news.last_bytes(6)) }
  @next_turn[seat] = until else panic("no end")
  @is_relaxing[seat] = news.contains(" relaxes ")
}

fn Diary.now(self) -> Int { @next_turn.min() else panic("no players") }

fn Diary.turn(self) -> Seat? {
  players = @next_turn.size
  line = List.filled_by(players, place => Size((@now() + place) % players))
  line.first_where(seat => @next_turn[seat] == @now())
}

// All that a look shows, up to the least packing time. The two later times may come forward.
fn Party.look_to_least_time(edit self, seat: Seat) -> Text {
  look = (@ask(seat, :look) else panic("a look was refused")).join("\n")
  look.cut_text(" If all pack up:").0
}

test "getting up brings one relaxing player's turn forward, and changes nothing else" (seed: Int) {
  set_time_limit(120s)
  var rng = random.new(seed)
  players = rng.between(1, 6)
  var party = party_of(players, rng.between(25, 60))
  var diary = Diary { next_turn: List.filled(players, 0), is_relaxing: List.filled(players, false) }
  while party.turn() is some(mover) {
    now = diary.now()
    expect party.now() == now and diary.turn() == mover
    if rng.below(2) == 0 {
      order = random_move(edit rng, :no_packing_up) else continue
      if party.ask(mover, :play(order)) is some(lines) { diary.note_move(mover, lines[0]) }
      continue
    }

    seat = rng.below(players)
    if not diary.is_relaxing[seat] or diary.next_turn[seat] <= now + 1 {
      expect party.ask(seat, :get_up) is none
      continue
    }

    viewer = rng.below(players)
    seen = party.look_to_least_time(viewer)
    expect party.ask(seat, :get_up) == ["{clock(now)}  {names[seat]} gets up."]
    expect party.look_to_least_time(viewer) == seen
    diary.next_turn[seat] = now + 1
  }
}

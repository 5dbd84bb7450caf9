// Drives a party's game: it takes each move, makes those that are automatic, and calls the next
// player, or pauses if there's nobody to call.
part of party

fn Party.start(edit self, next_weather: Weather) {
  if @game is not none { fail Refused { why: "The picnic has already started." } }

  for edit guest in @guests { guest.is_dozing = false }
  begun = Game(@guests.map(guest => guest.name), next_weather)
  @tell_everyone("The picnic begins, with {begun.names.join(", ")}.")
  @tell_everyone(views.barometer(begun, 0))
  @game = begun
  @call_next_player()
}

fn Party.play(edit self, client: ClientId, order: Order) {
  seat = @seat_if_awake(client)
  edit current = under_way(edit @game)
  began = current.picnic.lawn.now
  news = current.play(seat, order)
  @tell_everyone(news)
  @report_readings(began)
  @call_next_player()
}

// The current turn goes on, so nobody is called and its timer keeps running.
fn Party.get_up(edit self, client: ClientId) {
  seat = @seat_if_awake(client)
  news = under_way(edit @game).get_up(seat)
  @tell_everyone(news)
}

// Makes the automatic moves. Then says whose turn it is, or ends the game.
fn Party.call_next_player(edit self) {
  claim spares_players(old self, self)

  while @is_turn_automatic() {
    invariant has_same_people(old self, self) and identical(@awaited, old @awaited)
    invariant spares_players(old self, self)

    @move_automatically()
  }

  seat = under_way(@game).picnic.turn() else return @end_game()
  @start_turn_timer()
  current = under_way(@game)
  name = current.names[seat]
  if @is_mover_awaited() { return @announce_wait(name) }

  for guest in @guests {
    text = if guest.name == name {
      views.prompt(current, seat)
    } else {
      "{clock(current.picnic.lawn.now)}  It's {name}'s turn."
    }

    @unsent.push(Message { to: guest.client, text })
  }
}

fn Party.end_game(edit self) {
  @tell_everyone("{views.results(under_way(@game))}\nFor another picnic, type: start")
  @game = none
  @awaited.clear()
}

// Whether the next move is made for its player, who has left, has dozed off or is packing up.
fn Party.is_turn_automatic(self) -> Bool {
  current = @game else return false
  if @is_mover_awaited() { return false }
  current.is_mover_packing_up() or (@mover() is some(name) and not @is_attentive(name))
}

fn Party.move_automatically(edit self) {
  claim has_same_people(old self, self)
  claim if (old self).is_turn_automatic() { spares_players(old self, self) }

  edit current = under_way(edit @game)
  began = current.picnic.lawn.now
  if current.play_automatically() is some(news) { @tell_everyone(news) }
  @report_readings(began)
}

// Tells everyone of the readings that came after this minute, and before the rain.
fn Party.report_readings(edit self, since: Int) {
  current = under_way(@game)
  var readings = List<Text>()
  now = current.picnic.lawn.now
  last_dry_minute = if current.picnic.is_raining() { now - 1 } else { now }
  for minute in since + 1..=last_dry_minute {
    if minute % weather.minutes_between_readings == 0 {
      readings.push(views.barometer(current, minute))
    }
  }

  for reading in readings { @tell_everyone(reading) }
}

// This guest has just left or dozed off, so any moves of theirs are now made for them.
fn Party.pause_or_play_without(edit self, name: Name) {
  if @is_paused() { @pause() } else if @mover() == name { @call_next_player() }
}

// This player has just dropped, so their next turn waits. If that's the current one, its timer
// keeps running.
fn Party.pause_or_wait_for(edit self, name: Name) {
  claim identical(@game, old @game)
  claim every other: Name {
    @awaited.has(other) == (other == name or (old @awaited).has(other))
  }

  @awaited.add(name)
  if @is_paused() { @pause() } else if @mover() == name { @announce_wait(name) }
}

fn Party.pause(edit self) {
  @start_pause_timer()
  @announce("The picnic is paused until a player wakes or comes back.")
}

fn Party.resume(edit self) {
  claim spares_players(old self, self)

  @announce("The picnic goes on.")
  @call_next_player()
}

fn Party.announce_wait(edit self, name: Name) { @announce("Waiting for {name} to reconnect.") }

// Tells everyone, with the picnic's time.
fn Party.announce(edit self, news: Str) {
  @tell_everyone("{clock(under_way(@game).picnic.lawn.now)}  {news}")
}

// A party's game, for callers that know that one is on.
fn under_way(game: Game?) -> edit Game { game else panic("no game") }

// The name of the player whose turn it is.
fn Party.mover(self) -> Name? {
  current = try @game
  current.names[try current.picnic.turn()]
}

fn Party.is_mover_awaited(self) -> Bool { @mover() is some(name) and @awaited.has(name) }

fn Party.is_attentive(self, name: Name) -> Bool {
  @guests.any(guest => guest.name == name and not guest.is_dozing)
}

// Whether this guest is a player who's awake and isn't packing up.
fn Party.makes_own_moves(self, name: Name) -> Bool {
  @is_attentive(name)
    and @game is some(current)
    and current.names.find(name) is some(seat)
    and not current.picnic.lawn.packing_up.has(seat)
}

fn Party.is_paused(self) -> Bool {
  current = @game else return false
  not @guests.any(guest => not guest.is_dozing and current.names.has(guest.name))
}

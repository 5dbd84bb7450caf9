// The friends who have gathered under one picnic's name, and what each of them is told.
import ./commands { Name, Order, Refused, Request }
import ./game { Game, clock }
import ./lawn { Seat }
import ./picnic { has_same_weather, has_turn_left, leaves_alone }
import ./views
import ./weather { Weather }

pub const max_guests = 6
pub const watched_pause_turns = 5  // A pause may keep watchers waiting for this many turn times.

pub type ClientId = distinct Int
pub data Message { to: ClientId, text: Text }

data Guest { client: ClientId, name: Name, is_dozing: Bool = false }

pub type Party {
  guests: List<Guest> = [],
  game: Game? = none,            // It's dropped when the rain comes, so that another can start.
  waiting_since: MonotonicTime,  // when the current turn or pause began to keep someone waiting
  awaited: Set<Name> = Set(),    // the players who have dropped, and whose next turn waits for them
  unsent: List<Message> = [],
}
  // Nothing that a guest does draws the weather again, and only a start begins a game.
  claim every method { keeps_weather(old self, self) }
  claim every method except [answer, start] {
    if old @game is none { @game is none }
  }

  // Whatever leaves a game with no player present and awake leaves that game just as it was.
  claim every pub method except [end_overdue_wait] { waits_for_players(old self, self) }

  // Nothing that a guest does makes a move for a player who has dropped, or ends the wait for them.
  claim every pub method except [end_overdue_wait] { keeps_turns(old self, self) }
  claim every i, one in @guests {
    every j, other in @guests {
      if one.name == other.name { i == j }
    }
  }

// Whether a game that was on, and still is, has the weather that it had.
pub spec fn keeps_weather(before: Party, later: Party) -> Bool {
  if before.game is some(was) and later.game is some(current) {
    has_same_weather(was.picnic, current.picnic)
  }
}

spec fn waits_for_players(before: Party, later: Party) -> Bool {
  if before.game is some(was) and is_unattended(was, later.guests) {
    identical(later.game, before.game)
  }
}

spec fn is_unattended(current: Game, guests: [Guest]) -> Bool {
  every guest in guests { guest.is_dozing or not current.names.has(guest.name) }
}

// Whether the time that was read is five turn times into a watched pause.
spec fn is_pause_overdue(party: Party, turn_time: Duration) -> Bool {
  party.game is some(current)
    and is_unattended(current, party.guests)
    and (any guest in party.guests { not current.names.has(guest.name) })
    and any Clock.monotonic() returned now { now - party.waiting_since >= turn_time * 5 }
}

// Whether this player has dropped, and has a turn before the rain that's to wait for them.
spec fn is_owed_turn(party: Party, seat: Seat) -> Bool {
  party.game is some(current)
    and has_turn_left(current.picnic, seat)
    and not current.picnic.lawn.packing_up.has(seat)
    and seat < current.names.size
    and party.awaited.has(current.names[seat])
    and not is_present(party, seat)
}

spec fn is_present(party: Party, seat: Seat) -> Bool {
  party.game is some(current)
    and any guest in party.guests { current.names.get(seat) == guest.name }
}

// Whether a player who was owed a turn has made no move, and is either still owed it or back.
spec fn keeps_turn(before: Party, later: Party, seat: Seat) -> Bool {
  if is_owed_turn(before, seat) and before.game is some(was) {
    later.game is some(current)
      and identical(current.names, was.names)
      and leaves_alone(was.picnic, current.picnic, seat)
      and (is_owed_turn(later, seat) or is_present(later, seat))
  }
}

spec fn keeps_turns(before: Party, later: Party) -> Bool {
  every seat: Seat { keeps_turn(before, later, seat) }
}

// Whether no move was made for any player who's awaited or awake, unless they're packing up.
spec fn spares_players(before: Party, later: Party) -> Bool {
  identical(later.guests, before.guests) and every seat: Seat {
    if before.game is some(was)
        and was.names.get(seat) is some(name)
        and has_turn_left(was.picnic, seat)
        and not was.picnic.lawn.packing_up.has(seat)
        and (before.awaited.has(name)
          or any guest in before.guests { guest.name == name and not guest.is_dozing }) {
      later.game is some(current)
        and identical(current.names, was.names)
        and identical(later.awaited, before.awaited)
        and leaves_alone(was.picnic, current.picnic, seat)
    }
  }
}

// Whether it's this player's turn, outside a pause, and the time that was read is past its end.
spec fn is_turn_overdue(party: Party, seat: Seat, turn_time: Duration) -> Bool {
  party.game is some(current)
    and not is_unattended(current, party.guests)
    and current.picnic.turn() is some(turn)
    and current.names.get(turn) == current.names.get(seat)
    and any Clock.monotonic() returned now { now - party.waiting_since >= turn_time }
}

spec fn has_same_people(before: Party, later: Party) -> Bool {
  identical(later.guests, before.guests)
    and if before.game is some(was) {
      later.game is some(current) and identical(current.names, was.names)
    }
}

pub fn Party.new() -> Party { Party { waiting_since: Clock.monotonic() } }

pub fn Party.is_empty(self) -> Bool { @guests.is_empty() }

pub fn Party.is_playing(self) -> Bool { @game is not none }

pub fn Party.take_messages(edit self) -> List<Message> { replace(edit @unsent, []) }

pub fn Party.join(edit self, client: ClientId, name: Name) {
  if @guests.any(guest => guest.name == name) {
    fail Refused { why: "Someone at that picnic is already called {name}." }
  }

  // A player who has left keeps their place until the rain, and gets it back by their name.
  var places = Set.of(@guests.map(guest => guest.name))
  if @game is some(current) { places.extend(current.names) }
  places.add(name)
  if places.size > max_guests { fail Refused { why: "That picnic is full." } }

  was_paused = @is_paused()
  if not @is_anyone_waiting() { @waiting_since = Clock.monotonic() }
  first_look = if @game is none { "When everyone's here, type: start" } else { @overview(name) }
  @tell_everyone("{name} arrives.")
  @guests.push(Guest { client, name })
  @awaited.swap_remove(name)
  @tell(client, "Welcome, {name}. {@company()}")
  @tell(client, first_look)
  if was_paused and not @is_paused() {
    @resume()
  } else if @game is some(current) and @mover() == name {
    // The turn has been waiting for them, so nobody else is called and its timer keeps running.
    @tell(client, views.prompt(current, @seat_of(client)))
  }
}

pub fn Party.leave(edit self, client: ClientId) {
  claim if (old @guests).first_where(guest => guest.client == client) is some(gone) {
    (every guest in @guests { guest.name != gone.name })
      and if (old @awaited).has(gone.name) {
        identical(@game, old @game) and identical(@awaited, old @awaited)
      }
  }

  name = @name_of(client)
  was_paused = @is_paused()
  @guests.retain(guest => guest.client != client)
  @tell_everyone("{name} leaves.")
  if not was_paused { @pause_or_play_without(name) }
}

// The guest's connection has ended without `leave` or `quit`.
pub fn Party.drop(edit self, client: ClientId) {
  // A player who's awake and isn't packing up is owed their next turn, and the game is untouched.
  claim every seat: Seat {
    if old @game is some(was)
        and (old @guests).first_where(guest => guest.client == client) is some(guest)
        and not guest.is_dozing
        and was.names.find(guest.name) == seat
        and not was.picnic.lawn.packing_up.has(seat) {
      identical(@game, old @game)
        and if has_turn_left(was.picnic, seat) { is_owed_turn(self, seat) }
    }
  }

  name = @name_of(client)
  if @is_attentive(name)
      and @game is some(current)
      and current.names.find(name) is some(seat)
      and not current.picnic.lawn.packing_up.has(seat) {
    @awaited.add(name)
  }

  @leave(client)
}

// `next_weather` is used only if the request starts a game.
pub fn Party.answer(edit self, client: ClientId, request: Request, next_weather: Weather) {
  match request {
    :start => @start(next_weather)
    :look => @tell(client, @overview(@name_of(client)))
    :plan => @show_plan(client)
    :wake => @wake(client)
    :get_up => @get_up(client)
    :say(words) => @tell_everyone("<{@name_of(client)}> {words}")
    :play(order) => @play(client, order)
  }
}

fn Party.company(self) -> Text { "Here now: {@guests.map(guest => guest.name).join(", ")}." }

fn Party.overview(self, name: Name) -> Text {
  current = @game else return "The picnic hasn't started. {@company()}"
  views.overview(current, current.names.find(name), is_paused: @is_paused())
}

fn Party.start(edit self, next_weather: Weather) {
  if @game is not none { fail Refused { why: "The picnic has already started." } }

  for edit guest in @guests { guest.is_dozing = false }
  begun = Game(@guests.map(guest => guest.name), next_weather)
  @tell_everyone("The picnic begins, with {begun.names.join(", ")}.")
  @tell_everyone(views.barometer(begun, 0))
  @game = begun
  @call_next_player()
}

fn Party.seat_of(self, client: ClientId) -> Seat {
  current = @game else fail Refused { why: "The picnic hasn't started. Type: start" }
  current.names.find(@name_of(client))
    else fail Refused { why: "You're only watching until the next picnic starts." }
}

fn Party.show_plan(edit self, client: ClientId) {
  seat = @seat_of(client)
  current = @game else panic("no game")
  @tell(client, views.plan(current.scene(), seat))
}

fn Party.seat_if_awake(self, client: ClientId) -> Seat {
  seat = @seat_of(client)
  guest = @guests.first_where(guest => guest.client == client) else panic("not a guest")
  if guest.is_dozing { fail Refused { why: "You're dozing. Type: wake" } }
  seat
}

// The current turn goes on, so nobody is called and its timer keeps running.
fn Party.get_up(edit self, client: ClientId) {
  seat = @seat_if_awake(client)
  edit current = @game else panic("no game")
  news = current.get_up(seat)
  @tell_everyone(news)
}

fn Party.play(edit self, client: ClientId, order: Order) {
  seat = @seat_if_awake(client)
  edit current = @game else panic("no game")
  began = current.picnic.lawn.now
  news = current.play(seat, order)
  @tell_everyone(news)
  @report_readings(began)
  @call_next_player()
}

// Tells everyone of the readings that came after this minute, and before the rain.
fn Party.report_readings(edit self, since: Int) {
  current = @game else panic("no game")
  var readings = List<Text>()
  now = current.picnic.lawn.now
  last_dry_minute = if current.picnic.is_raining() { now - 1 } else { now }
  for minute in since + 1..=last_dry_minute {
    if minute % weather.minutes_between_readings == 0 {
      readings.push(views.barometer(current, minute))
    }
  }

  for reading in readings { @tell_everyone(reading) }
}

// The name of the player whose turn it is.
fn Party.mover(self) -> Name? {
  current = try @game
  current.names[try current.picnic.turn()]
}

fn Party.is_attentive(self, name: Name) -> Bool {
  @guests.any(guest => guest.name == name and not guest.is_dozing)
}

fn Party.is_mover_awaited(self) -> Bool { @mover() is some(name) and @awaited.has(name) }

fn Party.is_paused(self) -> Bool {
  current = @game else return false
  not @guests.any(guest => not guest.is_dozing and current.names.has(guest.name))
}

// This guest has just left, dropped or dozed off.
fn Party.pause_or_play_without(edit self, name: Name) {
  if @is_paused() {
    @waiting_since = Clock.monotonic()
    @announce("The picnic is paused until a player wakes or comes back.")
  } else if @mover() == name {
    if @is_mover_awaited() { @announce_wait(name) } else { @call_next_player() }
  }
}

fn Party.announce_wait(edit self, name: Name) { @announce("Waiting for {name} to reconnect.") }

fn Party.resume(edit self) {
  claim spares_players(old self, self)

  @announce("The picnic goes on.")
  @call_next_player()
}

// Whether the next move is made for its player, who has left, has dozed off or is packing up.
fn Party.is_turn_automatic(self) -> Bool {
  current = @game else return false
  if @is_mover_awaited() { return false }
  current.is_mover_packing_up() or (@mover() is some(name) and not @is_attentive(name))
}

// Makes the automatic moves. Then says whose turn it is, or ends the game.
fn Party.call_next_player(edit self) {
  claim spares_players(old self, self)

  while @is_turn_automatic() {
    invariant has_same_people(old self, self) and identical(@awaited, old @awaited)
    invariant spares_players(old self, self)

    @move_automatically()
  }

  current = @game else panic("no game")
  seat = current.picnic.turn() else {
    @tell_everyone("{views.results(current)}\nFor another picnic, type: start")
    @game = none
    @awaited.clear()
    return
  }

  @waiting_since = Clock.monotonic()
  name = current.names[seat]
  if @is_mover_awaited() { return @announce_wait(name) }

  for guest in @guests {
    text = if guest.name == name {
      views.prompt(current, seat)
    } else {
      "{clock(current.picnic.lawn.now)}  It's {name}'s turn."
    }

    @unsent.push(Message { to: guest.client, text })
  }
}

fn Party.move_automatically(edit self) {
  claim has_same_people(old self, self)
  claim if (old self).is_turn_automatic() { spares_players(old self, self) }

  edit current = @game else panic("no game")
  began = current.picnic.lawn.now
  if current.play_automatically() is some(news) { @tell_everyone(news) }
  @report_readings(began)
}

// A player who's alone keeps nobody waiting, and nor does a pause with no watcher.
fn Party.is_anyone_waiting(self) -> Bool {
  current = @game else return false
  if @is_paused() {
    @guests.any(guest => not current.names.has(guest.name))
  } else {
    @guests.size > 1 or @is_mover_awaited()
  }
}

pub fn Party.is_held_up(self, turn_time: Duration) -> Bool {
  limit = if @is_paused() { turn_time * watched_pause_turns } else { turn_time }
  Clock.monotonic() - @waiting_since >= limit and @is_anyone_waiting()
}

pub fn Party.end_overdue_wait(edit self, turn_time: Duration) {
  // Only a watcher's long wait lets a game go on without its players, and then the game ends.
  claim if is_pause_overdue(old self, turn_time) {
    @game is none
  } else {
    waits_for_players(old self, self)
  }

  // A player who has dropped loses a turn only when it, or a watched pause, has run out of time.
  claim every seat: Seat {
    keeps_turn(old self, self, seat)
      or is_turn_overdue(old self, seat, turn_time)
      or is_pause_overdue(old self, turn_time)
  }

  if not @is_held_up(turn_time) { return }
  if @is_paused() {
    @awaited.clear()
    return @resume()
  }

  name = @mover() else panic("a game is dropped once it's raining")
  if @awaited.swap_remove(name) { return @call_next_player() }

  edit guest = @guests.first_where(guest => guest.name == name) else panic("no mover")
  guest.is_dozing = true
  @tell_everyone("{name} dozes off, and will pack in their sleep until they type: wake")
  @pause_or_play_without(name)
}

fn Party.wake(edit self, client: ClientId) {
  was_paused = @is_paused()
  edit guest = @guests.first_where(guest => guest.client == client) else panic("not a guest")
  if not guest.is_dozing { fail Refused { why: "You're already awake." } }
  guest.is_dozing = false
  @tell_everyone("{@name_of(client)} wakes up.")
  if was_paused and not @is_paused() { @resume() }
}

fn Party.name_of(self, client: ClientId) -> Name {
  guest = @guests.first_where(guest => guest.client == client) else panic("not a guest")
  guest.name
}

// Tells everyone, with the picnic's time.
fn Party.announce(edit self, news: Str) {
  current = @game else panic("no game")
  @tell_everyone("{clock(current.picnic.lawn.now)}  {news}")
}

fn Party.tell(edit self, client: ClientId, text: Str) { @unsent.push(Message { to: client, text }) }

fn Party.tell_everyone(edit self, text: Str) {
  for guest in @guests { @unsent.push(Message { to: guest.client, text }) }
}

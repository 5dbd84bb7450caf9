// The friends who have gathered under one picnic's name, and what each of them is told.
part party/turns, party/timers, proofs/party

import ./commands { Name, Order, Refused, Request }
import ./game { Game, clock }
import ./lawn { Seat }
import ./picnic { has_same_weather, has_turn_left, leaves_alone }
import ./views
import ./weather { Weather }

pub const max_guests = 6

pub type ClientId = distinct Int
pub data Message { to: ClientId, text: Text }

data Guest { client: ClientId, name: Name, is_dozing: Bool = false }

pub type Party {
  guests: List<Guest> = [],
  game: Game? = none,            // It's cleared when the rain comes, so that another can start.
  turn_since: MonotonicTime,     // when the current turn began to keep someone waiting
  watched_since: MonotonicTime,  // when the current pause began to keep a watcher waiting
  awaited: Set<Name> = Set(),    // the players who have dropped, and whose next turn waits for them
  unsent: List<Message> = [],
}
  // Nothing that a guest does draws the weather again, and only a start begins a game.
  claim every method { keeps_weather(old self, self) }
  claim every method except [answer, start] {
    if old @game is none { @game is none }
  }

  // Whatever leaves a game with no player present and awake leaves that game just as it was.
  claim every pub method except [end_overdue_wait] { waits_for_players(old self, self) }

  // Nothing that a guest does makes a move for a player who has dropped, or ends the wait for them.
  claim every pub method except [end_overdue_wait] { keeps_turns(old self, self) }
  claim every i, one in @guests {
    every j, other in @guests {
      if one.name == other.name { i == j }
    }
  }

pub fn Party.new() -> Party {
  now = Clock.monotonic()
  Party { turn_since: now, watched_since: now }
}

pub fn Party.is_empty(self) -> Bool { @guests.is_empty() }

pub fn Party.is_playing(self) -> Bool { @game is not none }

pub fn Party.take_messages(edit self) -> List<Message> { replace(edit @unsent, []) }

pub fn Party.join(edit self, client: ClientId, name: Name) {
  if @guests.any(guest => guest.name == name) {
    fail Refused { why: "Someone at that picnic is already called {name}." }
  }

  // A player who has left keeps their place until the rain, and gets it back by their name.
  var places = Set.of(@guests.map(guest => guest.name))
  if @game is some(current) { places.extend(current.names) }
  places.add(name)
  if places.size > max_guests { fail Refused { why: "That picnic is full." } }

  was_paused = @is_paused()
  @start_timer_for_newcomer()
  first_look = if @game is none { "When everyone's here, type: start" } else { @overview(name) }
  @tell_everyone("{name} arrives.")
  @guests.push(Guest { client, name })
  @awaited.swap_remove(name)
  @tell(client, "Welcome, {name}. {@company()}")
  @tell(client, first_look)
  if was_paused and not @is_paused() {
    @resume()
  } else if @game is some(current) and @mover() == name {
    // The turn has been waiting for them, so nobody else is called and its timer keeps running.
    @tell(client, views.prompt(current, @seat_of(client)))
  }
}

pub fn Party.leave(edit self, client: ClientId) {
  name = @name_of(client)
  was_paused = @is_paused()
  @see_off(client)
  if not was_paused { @pause_or_play_without(name) }
}

// The guest's connection has ended without `leave` or `quit`.
pub fn Party.drop(edit self, client: ClientId) {
  // A player who's awake and isn't packing up is owed their next turn, and the game is untouched.
  claim every seat: Seat {
    if old @game is some(was)
        and (old @guests).first_where(guest => guest.client == client) is some(guest)
        and not guest.is_dozing
        and was.names.find(guest.name) == seat
        and not was.picnic.lawn.packing_up.has(seat) {
      identical(@game, old @game)
        and if has_turn_left(was.picnic, seat) { is_owed_turn(self, seat) }
    }
  }

  name = @name_of(client)
  if not @makes_own_moves(name) { return @leave(client) }

  @see_off(client)
  @pause_or_wait_for(name)
}

fn Party.see_off(edit self, client: ClientId) {
  claim if (old @guests).first_where(guest => guest.client == client) is some(gone) {
    every guest in @guests { guest.name != gone.name }
  }

  name = @name_of(client)
  @guests.retain(guest => guest.client != client)
  @tell_everyone("{name} leaves.")
}

// `next_weather` is used only if the request starts a game.
pub fn Party.answer(edit self, client: ClientId, request: Request, next_weather: Weather) {
  match request {
    :start => @start(next_weather)
    :look => @tell(client, @overview(@name_of(client)))
    :plan => @show_plan(client)
    :wake => @wake(client)
    :get_up => @get_up(client)
    :say(words) => @tell_everyone("<{@name_of(client)}> {words}")
    :play(order) => @play(client, order)
  }
}

fn Party.company(self) -> Text { "Here now: {@guests.map(guest => guest.name).join(", ")}." }

fn Party.overview(self, name: Name) -> Text {
  current = @game else return "The picnic hasn't started. {@company()}"
  views.overview(current, current.names.find(name), is_paused: @is_paused())
}

fn Party.seat_of(self, client: ClientId) -> Seat {
  current = @game else fail Refused { why: "The picnic hasn't started. Type: start" }
  current.names.find(@name_of(client))
    else fail Refused { why: "You're only watching until the next picnic starts." }
}

fn Party.show_plan(edit self, client: ClientId) {
  seat = @seat_of(client)
  @tell(client, views.plan(under_way(@game).scene(), seat))
}

fn Party.seat_if_awake(self, client: ClientId) -> Seat {
  seat = @seat_of(client)
  if guest_of(@guests, client).is_dozing { fail Refused { why: "You're dozing. Type: wake" } }
  seat
}

fn Party.wake(edit self, client: ClientId) {
  was_paused = @is_paused()
  edit guest = guest_of(edit @guests, client)
  if not guest.is_dozing { fail Refused { why: "You're already awake." } }
  guest.is_dozing = false
  @tell_everyone("{@name_of(client)} wakes up.")
  if was_paused and not @is_paused() { @resume() }
}

fn guest_of(guests: [Guest], client: ClientId) -> edit Guest {
  guests.first_where(guest => guest.client == client) else panic("not a guest")
}

fn Party.name_of(self, client: ClientId) -> Name { guest_of(@guests, client).name }

fn Party.tell(edit self, client: ClientId, text: Str) { @unsent.push(Message { to: client, text }) }

fn Party.tell_everyone(edit self, text: Str) {
  for guest in @guests { @unsent.push(Message { to: guest.client, text }) }
}

// The friends who have gathered under one picnic's name, and what each of them is told.
import ./commands { Name, Order, Refused, Request }
import ./game { Game, clock }
import ./lawn { Seat }
import ./views
import ./weather { Weather }

pub const max_guests = 6

pub type ClientId = distinct Int
pub data Message { to: ClientId, text: Text }

data Guest { client: ClientId, name: Name }

pub type Party {
  guests: List<Guest> = [],
  game: Game? = none,  // It's dropped when the rain comes, so that another can start.
  unsent: List<Message> = [],
}

pub fn Party.new() -> Party { Party {} }

pub fn Party.is_empty(self) -> Bool { @guests.is_empty() }

pub fn Party.take_messages(edit self) -> List<Message> { replace(edit @unsent, []) }

pub fn Party.join(edit self, client: ClientId, name: Name) {
  if @guests.any(guest => guest.name == name) {
    fail Refused { why: "Someone at that picnic is already called {name}." }
  }

  if @guests.size >= max_guests { fail Refused { why: "That picnic is full." } }

  @tell_everyone("{name} arrives.")
  @guests.push(Guest { client, name })
  @tell(client, "Welcome, {name}. {@company()}")
  @tell(client, if @game is none { "When everyone's here, type: start" } else { @overview(client) })
}

pub fn Party.leave(edit self, client: ClientId) {
  name = @name_of(client)
  @guests.retain(guest => guest.client != client)
  @tell_everyone("{name} leaves.")
}

// `seed` decides the weather, if the request starts a game.
pub fn Party.answer(edit self, client: ClientId, request: Request, seed: i128) {
  match request {
    :start => @start(seed)
    :look => @tell(client, @overview(client))
    :say(words) => @tell_everyone("<{@name_of(client)}> {words}")
    :play(order) => @play(client, order)
  }
}

fn Party.company(self) -> Text { "Here now: {@guests.map(guest => guest.name).join(", ")}." }

fn Party.overview(self, client: ClientId) -> Text {
  current = @game else return "The picnic hasn't started. {@company()}"
  views.overview(current, current.names.find(@name_of(client)))
}

fn Party.start(edit self, seed: i128) {
  if @game is not none { fail Refused { why: "The picnic has already started." } }

  begun = Game(@guests.map(guest => guest.name), Weather(seed))
  @tell_everyone("The picnic begins, with {begun.names.join(", ")}.")
  @tell_everyone(views.barometer(begun, 0))
  @game = begun
  @call_next_player()
}

fn Party.play(edit self, client: ClientId, order: Order) {
  current = @game else fail Refused { why: "The picnic hasn't started. Type: start" }
  seat = current.names.find(@name_of(client))
    else fail Refused { why: "You're only watching until the next picnic starts." }
  @make_move(seat, order)
  @call_next_player()
}

fn Party.make_move(edit self, seat: Seat, order: Order) {
  edit current = @game else panic("no game")
  began = current.picnic.lawn.now
  var news: List<Text> = [current.play(seat, order)]
  for minute in began + 1..=current.picnic.lawn.now {
    is_reading_due = minute % weather.minutes_between_readings == 0
    if is_reading_due and minute < current.picnic.weather.storm {
      news.push(views.barometer(current, minute))
    }
  }

  @tell_everyone(news.join("\n"))
}

// Says whose turn it is, or ends the game if it's raining.
fn Party.call_next_player(edit self) {
  current = @game else panic("no game")
  seat = current.picnic.turn() else {
    @tell_everyone("{views.results(current)}\nFor another picnic, type: start")
    @game = none
    return
  }

  name = current.names[seat]
  for guest in @guests {
    text = if guest.name == name {
      views.prompt(current, seat)
    } else {
      "{clock(current.picnic.lawn.now)}  It's {name}'s turn."
    }

    @unsent.push(Message { to: guest.client, text })
  }
}

fn Party.name_of(self, client: ClientId) -> Name {
  guest = @guests.first_where(guest => guest.client == client) else panic("not a guest")
  guest.name
}

fn Party.tell(edit self, client: ClientId, text: Str) { @unsent.push(Message { to: client, text }) }

fn Party.tell_everyone(edit self, text: Str) {
  for guest in @guests { @unsent.push(Message { to: guest.client, text }) }
}

// The friends who have gathered under one picnic's name, and what each of them is told.
import ./commands { Name, Refused }

pub const max_guests = 6

pub type ClientId = distinct Int
pub data Message { to: ClientId, text: Text }

data Guest { client: ClientId, name: Name }

pub type Party { guests: List<Guest> = [], unsent: List<Message> = [] }

pub fn Party.new() -> Party { Party {} }

pub fn Party.is_empty(self) -> Bool { @guests.is_empty() }

pub fn Party.take_messages(edit self) -> List<Message> { replace(edit @unsent, []) }

pub fn Party.join(edit self, client: ClientId, name: Name) {
  if @guests.any(guest => guest.name == name) {
    fail Refused { why: "Someone at that picnic is already called {name}." }
  }

  if @guests.size >= max_guests { fail Refused { why: "That picnic is full." } }

  @tell_everyone("{name} arrives.")
  @guests.push(Guest { client, name })
  @tell(client, "Welcome, {name}. Here now: {@guests.map(guest => guest.name).join(", ")}.")
}

pub fn Party.leave(edit self, client: ClientId) {
  name = @name_of(client)
  @guests.retain(guest => guest.client != client)
  @tell_everyone("{name} leaves.")
}

fn Party.name_of(self, client: ClientId) -> Name {
  guest = @guests.first_where(guest => guest.client == client) else panic("not a guest")
  guest.name
}

fn Party.tell(edit self, client: ClientId, text: Str) { @unsent.push(Message { to: client, text }) }

fn Party.tell_everyone(edit self, text: Str) {
  for guest in @guests { @unsent.push(Message { to: guest.client, text }) }
}

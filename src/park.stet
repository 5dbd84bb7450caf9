// The state that all connections share: who is connected, and which party each is with. A change
// runs on a draft, so one that's refused or panics leaves everything as it was.
import shared_state { SharedState, Table, Tx, Visitor }
import tasks
import ./commands { Command, Name, Refused, Request }
import ./help
import ./party { ClientId, Party, keeps_weather }
import ./weather { Weather }

const max_outbox_size = 64 << 10  // A client that falls further behind than this is disconnected.
const output_added = tasks.Notify.new()

// A picnic whose last guest drops is kept for this many turn times, if there's a place for it.
pub const empty_picnic_turns = 5
pub const max_empty_picnics = 1000

// What a client has yet to be sent. If `is_last` is set, its connection ends after that.
pub data Outbox { text: Text = "", is_last: Bool = false }

data Client { outbox: Outbox = Outbox {}, picnic: Name? = none }

// A picnic that's kept after its last guest dropped, and when that was.
data EmptyPicnic { party: Party, since: MonotonicTime }

pub shared port Shared = SharedState<Park>

pub type Park {
  clients: Table<ClientId, Client> = Table(),
  parties: Table<Name, Party> = Table(),  // the picnics that have guests
  empty_picnics: Table<Name, EmptyPicnic> = Table(),
  arrivals: Int = 0,
  seed: Int?,  // If it's set, every picnic has the same weather.
}
  // A picnic is in one table or the other, and never in both.
  claim every name: Name { not (@parties.has(name) and @empty_picnics.has(name)) }

  // No command, disconnection or timeout changes the weather of any game that's on.
  claim every method except [visit_tables] {
    every name: Name {
      if party_at(old self, name) is some(was) and party_at(self, name) is some(current) {
        keeps_weather(was, current)
      }
    }
  }

spec fn party_at(park: Park, name: Name) -> Party? {
  if park.empty_picnics.get(name) is some(empty) { empty.party } else { park.parties.get(name) }
}

fn Park.visit_tables(edit self, edit visitor: Visitor) {
  @clients.visit(edit visitor)
  @parties.visit(edit visitor)
  @empty_picnics.visit(edit visitor)
}

pub fn new(seed: Int?) -> SharedState<Park> { shared_state.new(Park { seed }, Park.visit_tables) }

// Is woken whenever something is added to the client's outbox.
pub fn output_for(client: ClientId) -> tasks.Notify { output_added.derive(Int(client)) }

pub fn Park.connect(edit self) -> ClientId {
  @arrivals += 1
  client = ClientId(@arrivals)
  @clients.put(client, Client {})
  client
}

pub fn Park.disconnect(edit self, edit tx: Tx, client: ClientId) {
  @drop(edit tx, client)
  @clients.remove(client)
}

pub fn Park.run(edit self, edit tx: Tx, client: ClientId, command: Command) {
  match command {
    :join(picnic, name) => @join(edit tx, client, picnic, name)
    :ask(request) => @ask(edit tx, client, request)
    :help => @tell(edit tx, client, help.rules())
    :hamper => @tell(edit tx, client, help.hamper())
    :leave => {
      @leave(edit tx, client)
      @tell(edit tx, client, "You're at the park gate. Type: join PICNIC NAME")
    }
    :quit => {
      @leave(edit tx, client)
      @tell(edit tx, client, "Goodbye.")
      @clients.at_to_edit(client).outbox.is_last = true
    }
  }
}

fn Park.join(edit self, edit tx: Tx, client: ClientId, picnic: Name, name: Name) {
  if @clients.at(client).picnic is not none { fail Refused { why: "You're already at a picnic." } }
  @bring_back(picnic)
  @parties.get_or_insert(picnic, Party()).join(client, name)
  @clients.at_to_edit(client).picnic = picnic
  @deliver(edit tx, picnic)
}

fn Park.leave(edit self, edit tx: Tx, client: ClientId) {
  picnic = @clients.at_to_edit(client).picnic.take() else return
  @parties.at_to_edit(picnic).leave(client)
  @deliver(edit tx, picnic)
  if @parties.at(picnic).is_empty() { @parties.remove(picnic) }
}

// This does nothing after `leave` or `quit`, since the client is then at no picnic.
fn Park.drop(edit self, edit tx: Tx, client: ClientId) {
  picnic = @clients.at_to_edit(client).picnic.take() else return
  @parties.at_to_edit(picnic).drop(client)
  @deliver(edit tx, picnic)
  if @parties.at(picnic).is_empty() { @set_aside_or_end(picnic) }
}

fn Park.set_aside_or_end(edit self, picnic: Name) {
  left = @parties.at(picnic)
  if left.is_playing() and @empty_picnics.size() < max_empty_picnics {
    @empty_picnics.put(picnic, EmptyPicnic { party: left, since: Clock.monotonic() })
  }

  @parties.remove(picnic)
}

// Undoes the setting aside of this picnic, if it's being kept empty.
fn Park.bring_back(edit self, picnic: Name) {
  empty = @empty_picnics.get(picnic) else return
  @parties.put(picnic, empty.party)
  @empty_picnics.remove(picnic)
}

fn Park.ask(edit self, edit tx: Tx, client: ClientId, request: Request) {
  picnic = copy @clients.at(client).picnic
    else fail Refused { why: "You aren't at a picnic yet. Type: join PICNIC NAME" }
  seed = @seed else Random.below(Int.max_value())
  @parties.at_to_edit(picnic).answer(client, request, Weather(seed))
  @deliver(edit tx, picnic)
}

// Runs until it's canceled, ending each turn, pause or empty picnic that has lasted too long.
pub fn keep_time(turn_time: Duration) {
  while tasks.sleep(1s) is :woke {
    shared_state.change(Shared, (state, _) => state.end_empty_picnics(turn_time))
    overdue = shared_state.read(
      Shared,
      state => state.parties.keys_where((_, each) => each.is_overdue(turn_time)),
    )
    for picnic in overdue {
      tasks.isolated(
        () => shared_state.change(
          Shared,
          (state, tx) => state.end_overdue_wait(edit tx, picnic, turn_time),
        )
      ) catch why {
        Log.line("couldn't end a turn or a pause: {why}")
      }
    }
  }
}

fn Park.end_empty_picnics(edit self, turn_time: Duration) {
  now = Clock.monotonic()
  @empty_picnics.retain((_, empty) => now - empty.since < turn_time * empty_picnic_turns)
}

fn Park.end_overdue_wait(edit self, edit tx: Tx, picnic: Name, turn_time: Duration) {
  edit overdue = @parties.get_to_edit(picnic) else return  // Everyone may have left by now.
  overdue.end_overdue_wait(turn_time)
  @deliver(edit tx, picnic)
}

fn Park.deliver(edit self, edit tx: Tx, picnic: Name) {
  for message in @parties.at_to_edit(picnic).take_messages() {
    @tell(edit tx, message.to, message.text)
  }
}

pub fn Park.tell(edit self, edit tx: Tx, client: ClientId, text: Str) {
  edit outbox = @clients.at_to_edit(client).outbox
  if outbox.is_last { return }
  outbox.is_last = outbox.text.size + text.size >= max_outbox_size
  outbox.text.add(if outbox.is_last { "You fell too far behind.\n" } else { "{text}\n" })
  tx.wake_all(output_for(client))
}

pub fn Park.is_at_picnic(self, client: ClientId) -> Bool { @clients.at(client).picnic is not none }

pub fn Park.has_output(self, client: ClientId) -> Bool { @clients.at(client).outbox.text != "" }

pub fn Park.take_outbox(edit self, client: ClientId) -> Outbox {
  replace(edit @clients.at_to_edit(client).outbox, Outbox {})
}

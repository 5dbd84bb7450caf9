import random
import ./random_play { names, random_request }

// Has one friend do something at random. The server drops its draft when that's refused.
fn Party.act(edit self, edit rng: random.Rng, seed: Int) {
  at = rng.below(names.size)
  client = ClientId(at)
  if not @guests.any(guest => guest.client == client) { return @join(client, names[at]) }

  match rng.below(150) {
    0 if @guests.size > 1 => @leave(client)
    1 => @end_overdue_turn(0s)
    else => @answer(client, random_request(edit rng), seed)
  }
}

test "whatever friends do, someone who's present can move, and the storm keeps its hour" (
  seed: Int,
) {
  var party = Party(), rng = random.new(seed)
  storm = "{clock(Weather(seed).storm)}  The storm breaks!"
  for _ in 0..1500 {
    var draft = copy party
    draft.act(edit rng, seed) catch _ { continue }
    for message in draft.take_messages() {
      expect draft.guests.any(guest => guest.client == message.to)
      if message.text.contains("The storm breaks!") { expect message.text.starts_with(storm) }
    }

    party = draft
    expect party.guests.size <= max_guests
    if party.game is not none {
      expect party.mover() is some(name) and party.is_attentive(name)
    }
  }
}

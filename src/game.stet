// A picnic among named friends. This turns what they type into moves, and moves into news.
import ./commands { Mention, Name, Order, Owner, Refused }
import ./estimate
import ./kinds { Kind }
import ./lawn { Lawn, Refusal, Seat, ThingId }
import ./picnic { Move, OutOfTurn, Picnic, automatic_move, has_same_weather, leaves_alone }
import ./weather { Weather }

pub type Game { pub readonly names: List<Name>, pub readonly picnic: Picnic }
  claim every method { has_same_weather(old @picnic, @picnic) }

// The part of a game that's in plain sight. Code that's given only this can't give the storm away.
pub data Scene { names: [Name], lawn: read Lawn }

pub fn Game.new(names: [Name], weather: Weather) -> Game {
  require names.size >= 1

  Game { names, picnic: Picnic(names.size, weather) }
}

// Every picnic starts at two in the afternoon.
pub fn clock(minute: Int) -> Text { "{14 + minute / 60}:{(minute % 60).zero_pad(2)}" }

pub fn Game.scene(self) -> Scene { Scene { names: @names, lawn: @picnic.lawn } }

pub fn Scene.label(self, id: ThingId) -> Text {
  thing = @lawn.things[id]
  "{@names[thing.owner]}'s {thing.kind.name}"
}

// Makes the player's move, and returns the news of it.
pub fn Game.play(edit self, seat: Seat, order: Order) -> Text fails Refused {
  claim every other: Seat { other == seat or leaves_alone(old @picnic, @picnic, other) }

  if @picnic.turn() != seat { fail Refused { why: "It isn't your turn." } }

  @make_move(seat, @scene().resolve(seat, order))
}

// Cuts the player's relax short, and returns the news of it.
pub fn Game.get_up(edit self, seat: Seat) -> Text fails Refused {
  @picnic.get_up(seat) catch refusal { fail Refused { why: @scene().explain(refusal) } }
  "{clock(@picnic.lawn.now)}  {@names[seat]} gets up."
}

// Moves for the player whose turn it is. If they can only wait for a minute, that isn't news.
pub fn Game.play_automatically(edit self) -> Text? {
  claim every other: Seat {
    (old @picnic).turn() == other or leaves_alone(old @picnic, @picnic, other)
  }

  seat = @picnic.turn() else panic("it's raining")
  move = automatic_move(@picnic.lawn, seat)
  news = @make_move(seat, move) catch refused {
    panic("a free player's move was refused: {refused.why}")
  }

  if move is :relax(_) { none } else { news }
}

// Whether the turn belongs to a player who's packing up, and so isn't asked for a move.
pub fn Game.is_mover_packing_up(self) -> Bool {
  @picnic.turn() is some(seat) and @picnic.lawn.packing_up.has(seat)
}

fn Game.make_move(edit self, seat: Seat, move: Move) -> Text fails Refused {
  began = @picnic.lawn.now
  @picnic.play(seat, move) catch e {
    match e {
      Refusal(refusal) => fail Refused { why: @scene().explain(refusal) }
      OutOfTurn(_) => panic("the caller checked the turn")
    }
  }

  "{clock(began)}  {@names[seat]} {@scene().narrate(seat, move)}."
}

fn Scene.resolve(self, seat: Seat, order: Order) -> Move {
  match order {
    :lay(kind, on, using) => :lay(kind, @choose_support(seat, on), @choose_support(seat, using))
    :pack(mention) => :pack(@find(seat, mention.owner else :me, mention.kind))
    :pack_next => :pack(estimate.most_urgent(@lawn, seat)
      else fail Refused { why: "There's nothing that you can pack right now." })
    :pack_up => :start_packing_up
    :relax(minutes) => :relax(minutes)
  }
}

// Where the player names no owner, this prefers a thing with room, then one that isn't closed, and
// then one of their own.
fn Scene.choose_support(self, seat: Seat, wanted: Mention?) -> ThingId? {
  mention = try wanted
  if mention.owner is some(owner) { return @find(seat, owner, mention.kind) }

  var candidates = List<ThingId>()
  for id, thing in @lawn.things {
    if thing.kind == mention.kind and thing.packing is none { candidates.push(id) }
  }

  chosen = candidates.min_by(
    id => (@lawn.room_on(id) == 0, @lawn.closed_for(id) is not none, @lawn.things[id].owner != seat)
  ) else fail Refused { why: "There's no {mention.kind.name} out to use." }
  chosen
}

fn Scene.find(self, seat: Seat, owner: Owner, kind: Kind) -> ThingId {
  whose = match owner {
    :me => seat
    :friend(name) => @names.find(name) else fail Refused { why: "Nobody called {name} is playing." }
  }

  @lawn.find(whose, kind)
    else fail Refused { why: "The {kind.name} is in {@names[whose]}'s hamper." }
}

fn Scene.narrate(self, seat: Seat, move: Move) -> Text {
  until = clock(@lawn.free_at[seat])
  match move {
    :lay(kind, rests_on, needs) => {
      place = if rests_on is some(base) { @label(base) } else { "the grass" }
      aid = if needs is some(needed) { ", with {@label(needed)}" } else { "" }
      "lays the {kind.name} on {place}{aid}"
    }
    :pack(id) => "packs {@label(id)}, until {until}"
    :relax(_) => "relaxes until {until}"
    :start_packing_up => "starts packing up"
    :finish_packing_up => "has packed up"
  }
}

fn Scene.explain(self, refusal: Refusal) -> Text {
  match refusal {
    :busy => "Your hands are full."
    :already_out(kind) => "You've already taken out your {kind.name}."
    :lacks_base(kind) => commands.wrong_base(kind)
    :lacks_need(kind) => commands.wrong_need(kind)
    :no_room(id) => "There's no room on {@label(id)}."
    :being_packed(id) => "Someone is already packing {@label(id)}."
    :not_in_your_way(id) => "You can't pack {@label(id)}, which isn't in the way of your things."
    :nothing_out => "You have nothing to pack."
    :no_relax => "You have no relax to cut short."
    :closed(id, packer) =>
      "{@names[packer]} is packing up, so nothing more can go on or with {@label(id)}."
    :blocked(id) => {
      var blockers = List<Text>()
      for other, thing in @lawn.things {
        if thing.depends_on(id) and not thing.is_away(@lawn.now) { blockers.push(@label(other)) }
      }

      "You can't pack {@label(id)} yet. In the way: {blockers.join(", ")}."
    }
  }
}

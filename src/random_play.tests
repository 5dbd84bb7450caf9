// Helpers for tests that play at random.
import random
import ./commands { Name, Order, Request }
import ./game { Game }
import ./kinds { Kind }

pub const names: List<Name> = ["ann", "bob", "cat", "dan", "eve", "fay", "gus"]

// Something that a guest might type. It's often refused.
pub fn random_line(edit rng: random.Rng) -> Text {
  kind = Kind.all[rng.below(Kind.all.size)].name
  friend = names[rng.below(names.size)]
  match rng.below(23) {
    0..=8 => "lay {kind}"
    9..=12 => "lay {kind} on {friend}"
    13 => "pack {friend}'s {kind}"
    14 => "pack"
    15 => "relax {rng.between(1, 9)}"
    16 => "look"
    17 => "wake"
    18 => "plan"
    19 => "pack up"
    20 => "get up"
    else => "start"
  }
}

// Lines that can't be read, such as "lay kite on ann", never reach a party, so this skips them.
pub fn random_request(edit rng: random.Rng) -> Request {
  loop {
    command = commands.parse(random_line(edit rng)) catch _ { continue }
    if command is :ask(request) { return request }
  }
}

// Which moves are wanted. `mostly_lays` has no `pack up` either, and makes a picnic crowded.
pub type Mix = any_move | no_packing_up | mostly_lays

// Draws one request, and returns it if it's a wanted move. The game may still refuse it.
pub fn random_move(edit rng: random.Rng, mix: Mix) -> Order? {
  :play(order) = random_request(edit rng) else return none
  match (mix, order) {
    (:no_packing_up | :mostly_lays, :pack_up) => none
    (:mostly_lays, :relax(_) | :pack_next) if rng.below(4) > 0 => none
    else => order
  }
}

// A random move that the player whose turn it is may make.
pub fn allowed_move(game: Game, edit rng: random.Rng, mix: Mix) -> Order {
  seat = game.picnic.turn() else panic("it's raining")
  var trial = copy game
  loop {
    order = random_move(edit rng, mix) else continue
    _ = trial.play(seat, order) catch _ { continue }
    return order
  }
}

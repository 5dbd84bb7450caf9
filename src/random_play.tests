// Helpers for tests that play at random.
import random
import ./commands { Name, Request }
import ./kinds { Kind }

pub const names: List<Name> = ["ann", "bob", "cat", "dan", "eve", "fay", "gus"]

// Something that a guest might type. It's often refused.
pub fn random_line(edit rng: random.Rng) -> Text {
  kind = Kind.all[rng.below(Kind.all.size)].name
  friend = names[rng.below(names.size)]
  match rng.below(23) {
    0..=8 => "lay {kind}"
    9..=12 => "lay {kind} on {friend}"
    13 => "pack {friend}'s {kind}"
    14 => "pack"
    15 => "relax {rng.between(1, 9)}"
    16 => "look"
    17 => "wake"
    18 => "plan"
    19 => "pack up"
    20 => "get up"
    else => "start"
  }
}

// Lines that can't be read, such as "lay kite on ann", never reach a party, so this skips them.
pub fn random_request(edit rng: random.Rng) -> Request {
  loop {
    command = commands.parse(random_line(edit rng)) catch _ { continue }
    if command is :ask(request) { return request }
  }
}

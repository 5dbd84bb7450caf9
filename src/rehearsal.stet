// Plays packing up through on a copy of the lawn, to tell a player how it would go. This never sees
// the weather, so it doesn't stop at the storm.
import ./estimate { most_urgent }
import ./lawn { Lawn, Seat, ThingId, follows }
import ./picnic { first_free_seat }
import ./promise { is_on_track }

// Who packs up from their next turn. The others only finish what they've begun. Nobody gets up.
pub type Crew = everyone | alone

// `lawn` is as it would be in the minute that the player's last thing is away. `packed` has their
// things and those in their way, in the order that packing would begin, unless it already has.
pub data Rehearsal { lawn: Lawn, packed: List<ThingId> }

pub fn rehearse(start: Lawn, seat: Seat, crew: Crew) -> Rehearsal {
  require seat < start.free_at.size

  // It's play that the rules allow, so its time is never less than the least packing time.
  claim estimate.clears(start, result.lawn, seat)
  claim if crew is :alone { is_on_track(start, seat, result.lawn.now) }

  var lawn = copy start, packed = List<ThingId>()
  while lawn.has_things_out(seat) {
    invariant follows(start, lawn)
    invariant every deadline: Int {
      if crew is :alone and is_on_track(lawn, seat, deadline) { is_on_track(start, seat, deadline) }
    }

    spec before = lawn
    if advance(edit lawn, seat, crew) is some(id) and lawn.things[id].packers.has(seat) {
      packed.push(id)
    }

    prove every deadline: Int {
      if crew is :alone and is_on_track(lawn, seat, deadline) {
        is_on_track(before, seat, deadline)
      }
    } by {
      promise.lone_step_gains_nothing(before, lawn, seat, deadline)
    }
  }

  proof promise.done_is_on_track(lawn, seat)
  Rehearsal { lawn, packed }
}

// Makes the next move, or runs the clock on. Returns the thing whose packing began, if any did.
fn advance(edit lawn: Lawn, seat: Seat, crew: Crew) -> ThingId? {
  claim follows(old lawn, lawn)
  claim if crew is :alone { promise.is_lone_step(old lawn, lawn, seat) }

  mover = first_free_seat(lawn) else {
    lawn.tick()
    return none
  }

  chosen = if crew is :everyone or mover == seat { most_urgent(lawn, mover) } else { none }
  {
    if chosen is some(id) { lawn.pack(mover, id) } else { lawn.relax(mover, 1) }
  } catch _ {
    panic("a free player's move was refused")
  }

  chosen
}

// Plays packing up through on a copy of the lawn, to tell a player how it would go. This never sees
// the weather, so it doesn't stop at the storm.
import ./estimate { most_urgent }
import ./lawn { Lawn, Seat, ThingId }
import ./picnic { first_free_seat }
import ./promise { is_on_track }

// Who packs up from their next turn. The others only finish what they've begun. Nobody gets up.
pub type Crew = everyone | alone

// `lawn` is as it would be in the minute that the player's last thing is away. `packed` has their
// things and those in their way, in the order that packing would begin, unless it already has.
pub data Rehearsal { lawn: Lawn, packed: List<ThingId> }

pub fn rehearse(start: Lawn, seat: Seat, crew: Crew) -> Rehearsal {
  require seat < start.free_at.size

  // It's play that the rules allow, so its time is never less than the least packing time.
  claim estimate.clears(start, result.lawn, seat)
  claim if crew is :alone { is_on_track(start, seat, result.lawn.now) }

  var grass = copy start, packed = List<ThingId>()
  while grass.has_things_out(seat) {
    invariant lawn.follows(start, grass)
    invariant every deadline: Int {
      if crew is :alone and is_on_track(grass, seat, deadline) {
        is_on_track(start, seat, deadline)
      }
    }

    spec before = grass
    if advance(edit grass, seat, crew) is some(id) and grass.things[id].packers.has(seat) {
      packed.push(id)
    }

    prove every deadline: Int {
      if crew is :alone and is_on_track(grass, seat, deadline) {
        is_on_track(before, seat, deadline)
      }
    } by {
      promise.lone_step_gains_nothing(before, grass, seat, deadline)
    }
  }

  proof promise.done_is_on_track(grass, seat)
  Rehearsal { lawn: grass, packed }
}

// Makes the next move, or runs the clock on. Returns the thing whose packing began, if any did.
fn advance(edit grass: Lawn, seat: Seat, crew: Crew) -> ThingId? {
  claim lawn.follows(old grass, grass)
  claim if crew is :alone { promise.is_lone_step(old grass, grass, seat) }

  mover = first_free_seat(grass) else {
    grass.tick()
    return none
  }

  chosen = if crew is :everyone or mover == seat { most_urgent(grass, mover) } else { none }
  {
    if chosen is some(id) { grass.pack(mover, id) } else { grass.relax(mover, 1) }
  } catch _ {
    panic("a free player's move was refused")
  }

  chosen
}

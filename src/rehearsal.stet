// Plays packing up through on a copy of the lawn, to tell a player how it would go. This never sees
// the weather, so it doesn't stop at the storm.
import ./estimate { most_urgent }
import ./lawn { Lawn, Seat, ThingId }
import ./picnic { first_free_seat }

// Who packs up from their next turn. The others only finish what they've begun.
pub type Crew = everyone | alone

// `lawn` is as it would be in the minute that the player's last thing is away. `packed` has their
// things and those in their way, in the order that packing would begin, unless it already has.
pub data Rehearsal { lawn: Lawn, packed: List<ThingId> }

pub fn rehearse(start: Lawn, seat: Seat, crew: Crew) -> Rehearsal {
  var grass = copy start, packed = List<ThingId>()
  while grass.has_things_out(seat) {
    mover = first_free_seat(grass) else {
      grass.tick()
      continue
    }

    {
      if (crew is :everyone or mover == seat) and most_urgent(grass, mover) is some(id) {
        grass.pack(mover, id)
        if grass.things[id].packers.has(seat) { packed.push(id) }
      } else {
        grass.relax(mover, 1)
      }
    } catch _ {
      panic("a free player's move was refused")
    }
  }

  Rehearsal { lawn: grass, packed }
}

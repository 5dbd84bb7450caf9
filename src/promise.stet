// Proves that a player who packs up is done by their "on your own" time, whatever friends do:
// - `rehearse` claims that the player is on track for that time.
// - `Picnic` claims that no move by anyone puts them off track while they pack up.
// - `time_is_kept` shows that when the time comes, a player who's on track has nothing out.
part proofs/promise

import ./lawn { Lawn, Seat, follows }

// Whether the player could be done by the deadline with no help. Packing that has begun has to end
// by then. And any batch of what's left has to fit between the deadline and the minute until which
// that whole batch is held up.
pub spec fn is_on_track(lawn: Lawn, seat: Seat, deadline: Int) -> Bool {
  seat < lawn.free_at.size
    and (every thing in lawn.things {
      if thing.packers.has(seat) and thing.packing is some(packing) { packing.until <= deadline }
    })
    and every batch: [Int] {
      every minute: Int {
        if is_held_up(lawn, seat, batch, minute) { minute + batch.sum() <= deadline }
      }
    }
}

// Whether each player who's packing up stays on track, and goes on until their things are away.
pub spec fn keeps_promises(before: Lawn, later: Lawn) -> Bool {
  (every seat in before.packing_up { later.packing_up.has(seat) or not later.has_things_out(seat) })
    and every seat in later.packing_up {
      every deadline: Int {
        if is_on_track(before, seat, deadline) { is_on_track(later, seat, deadline) }
      }
    }
}

pub proof fn time_is_kept(lawn: Lawn, seat: Seat, deadline: Int) {
  require is_on_track(lawn, seat, deadline), lawn.now >= deadline
  claim not lawn.has_things_out(seat)

  prove every id, thing in lawn.things {
    if thing.packers.has(seat) { thing.packing is not none }
  } by {
    one_thing_fits(lawn, seat, deadline, id)
  }
}

// Why a friend's help never makes a player later, and why packing alone gains nothing on the
// deadline.
part of promise

// A batch gives, for each thing, some of the minutes that the player has yet to spend on it. This
// is whether none of that can begin before `minute`, since the player is busy, or since each thing
// waits for another in the batch or for packing that has begun.
spec fn is_held_up(lawn: Lawn, seat: Seat, batch: [Int], minute: Int) -> Bool {
  seat < lawn.free_at.size
    and batch.size == lawn.things.size
    and batch.sum() > 0
    and (every id, minutes in batch { 0 <= minutes <= work_on(lawn, seat, id) })
    and (minute <= max(lawn.now, lawn.free_at[seat]) or every id, minutes in batch {
      if minutes > 0 { is_covered(lawn, batch, minute, id) }
    })
}

spec fn work_on(lawn: Lawn, seat: Seat, id: Int) -> Int {
  thing = lawn.things.get(id) else return 0
  if thing.packing is none and thing.packers.has(seat) { thing.kind.packing_time } else { 0 }
}

spec fn is_covered(lawn: Lawn, batch: [Int], minute: Int, id: Int) -> Bool {
  any at, upper in lawn.things {
    (upper.rests_on == id or upper.needs == id) and match upper.packing {
      some(packing) => packing.until >= minute
      none => at < batch.size and batch[at] > 0
    }
  }
}

// Whether nothing that's left is ready to pack.
spec fn is_stuck(lawn: Lawn, seat: Seat) -> Bool {
  every id, thing in lawn.things {
    if thing.packing is none and thing.packers.has(seat) { lawn.is_blocked(id) }
  }
}

// Whether the things are the same, but that this one has begun to be packed.
spec fn begins(before: Lawn, later: Lawn, id: Int) -> Bool {
  0 <= id < before.things.size
    and follows(before, later)
    and later.things.size == before.things.size
    and before.things[id].packing is none
    and later.things[id].packing is some(packing)
    and packing.from == before.now
    and every other, thing in before.things {
      if other != id { later.things[other].packing == thing.packing }
    }
}

// Whether no packing has begun, and nothing new is in the player's way.
spec fn adds_no_work(before: Lawn, later: Lawn, seat: Seat) -> Bool {
  follows(before, later)
    and later.things.size <= before.things.size + 1
    and every id, thing in later.things {
      if id < before.things.size {
        thing.packing == before.things[id].packing
      } else {
        thing.packing is none and not thing.packers.has(seat)
      }
    }
}

// When the player can next begin something.
spec fn next_turn(lawn: Lawn, seat: Seat) -> Int { max(lawn.now, lawn.free_at.get(seat) else 0) }

// What one move can do to a player who's packing up.
spec fn is_fair_step(before: Lawn, later: Lawn, seat: Seat) -> Bool {
  turn = next_turn(later, seat)
  (adds_no_work(before, later, seat) and turn <= next_turn(before, seat))
    or (adds_no_work(before, later, seat) and turn <= before.now + 1 and is_stuck(before, seat))
    or any id in 0..before.things.size {
      begins(before, later, id)
        and turn <= max(next_turn(before, seat), before.now + work_on(before, seat, id))
    }
}

pub spec fn is_fair_move(before: Lawn, later: Lawn) -> Bool {
  (every seat in before.packing_up { later.packing_up.has(seat) or not later.has_things_out(seat) })
    and every seat in later.packing_up { is_fair_step(before, later, seat) }
}

// A move, and then the minutes in which nobody is free.
pub proof fn clock_keeps_promises(before: Lawn, moved: Lawn, later: Lawn) {
  require is_fair_move(before, moved), later.now >= moved.now
  require identical(later.things, moved.things), identical(later.free_at, moved.free_at)
  require identical(later.packing_up, moved.packing_up)
  require later.now == moved.now or every minute in later.free_at { minute >= later.now }
  claim keeps_promises(before, later)

  prove every seat in later.packing_up {
    every deadline: Int {
      if is_on_track(before, seat, deadline) { is_on_track(later, seat, deadline) }
    }
  } by {
    fair_step_stays_on_track(before, moved, seat, deadline)
  }
}

proof fn one_thing_fits(lawn: Lawn, seat: Seat, deadline: Int, id: Int) {
  require is_on_track(lawn, seat, deadline), 0 <= id < lawn.things.size
  claim if work_on(lawn, seat, id) > 0 { lawn.now + work_on(lawn, seat, id) <= deadline }

  batch = lawn.things.map(_ => 0).with_item_at(id, work_on(lawn, seat, id))
  prove if work_on(lawn, seat, id) > 0 { is_held_up(lawn, seat, batch, lawn.now) }
}

proof fn fair_step_stays_on_track(before: Lawn, later: Lawn, seat: Seat, deadline: Int) {
  require is_on_track(before, seat, deadline), is_fair_step(before, later, seat)
  claim is_on_track(later, seat, deadline)

  if adds_no_work(before, later, seat) {
    prove every batch: [Int] {
      every minute: Int {
        if is_held_up(later, seat, batch, minute) { minute + batch.sum() <= deadline }
      }
    } by {
      batch_fits_after_a_wait(before, later, seat, deadline, batch, minute)
    }
  } else {
    id = range_list(0, before.things.size).first_where(id => begins(before, later, id)) else return
    one_thing_fits(before, seat, deadline, id)
    prove every batch: [Int] {
      every minute: Int {
        if is_held_up(later, seat, batch, minute) { minute + batch.sum() <= deadline }
      }
    } by {
      batch_fits_after_packing(before, later, seat, deadline, id, batch, minute)
    }
  }
}

proof fn batch_fits_after_a_wait(
  before: Lawn,
  later: Lawn,
  seat: Seat,
  deadline: Int,
  batch: [Int],
  minute: Int,
) {
  require is_on_track(before, seat, deadline), adds_no_work(before, later, seat)
  require next_turn(later, seat) <= next_turn(before, seat)
    or (next_turn(later, seat) <= before.now + 1 and is_stuck(before, seat))
  require is_held_up(later, seat, batch, minute)
  claim minute + batch.sum() <= deadline

  same = batch[..before.things.size]
  prove same.sum() == batch.sum()
  if next_turn(before, seat) < minute <= next_turn(later, seat) {
    // The player waited only because all that's left was held up anyway.
    all = range_list(0, before.things.size).map(id => work_on(before, seat, id))
    prove same.sum() <= all.sum()
    prove is_held_up(before, seat, all, minute)
  } else {
    prove is_held_up(before, seat, same, minute)
  }
}

proof fn batch_fits_after_packing(
  before: Lawn,
  later: Lawn,
  seat: Seat,
  deadline: Int,
  id: Int,
  batch: [Int],
  minute: Int,
) {
  require is_on_track(before, seat, deadline), begins(before, later, id)
  require next_turn(later, seat)
    <= max(next_turn(before, seat), before.now + work_on(before, seat, id))
  require is_held_up(later, seat, batch, minute)
  claim minute + batch.sum() <= deadline

  minutes = work_on(before, seat, id)
  if minute <= before.now + minutes {
    // Whoever packs it, the thing holds the batch up for no longer than it would have taken alone.
    with_it = batch.with_item_at(id, minutes)
    prove is_held_up(before, seat, with_it, before.now)
  } else {
    prove is_held_up(before, seat, batch, minute)
  }
}

// A thing is in a player's way only until the thing under it is away.
proof fn way_is_clear(lawn: Lawn, seat: Seat, id: Int) {
  require not lawn.has_things_out(seat), 0 <= id < lawn.things.size
  claim if lawn.things[id].packers.has(seat) { lawn.things[id].is_away(lawn.now) }
  decreases id

  if lawn.things[id].rests_on is some(base) { way_is_clear(lawn, seat, base) }
  if lawn.things[id].needs is some(needed) { way_is_clear(lawn, seat, needed) }
}

pub proof fn done_is_on_track(lawn: Lawn, seat: Seat) {
  require not lawn.has_things_out(seat), seat < lawn.free_at.size
  claim is_on_track(lawn, seat, lawn.now)

  prove every id, thing in lawn.things {
    if thing.packers.has(seat) { thing.is_away(lawn.now) }
  } by {
    way_is_clear(lawn, seat, id)
  }
}

// Whether time has passed, or the player has begun something, with no help from anyone.
pub spec fn is_lone_step(before: Lawn, later: Lawn, seat: Seat) -> Bool {
  (follows(before, later)
      and identical(later.things, before.things)
      and next_turn(later, seat) >= next_turn(before, seat))
    or any id in 0..before.things.size { begins_alone(before, later, seat, id) }
}

spec fn begins_alone(before: Lawn, later: Lawn, seat: Seat, id: Int) -> Bool {
  begins(before, later, id)
    and next_turn(before, seat) == before.now
    and later.things[id].packing?.packer == seat
}

// A player who's on track after a step alone was on track before it.
pub proof fn lone_step_gains_nothing(before: Lawn, later: Lawn, seat: Seat, deadline: Int) {
  require is_lone_step(before, later, seat), is_on_track(later, seat, deadline)
  claim is_on_track(before, seat, deadline)

  if not identical(later.things, before.things) {
    id = range_list(0, before.things.size).first_where(id => begins_alone(before, later, seat, id))
      else return
    prove every batch: [Int] {
      every minute: Int {
        if is_held_up(before, seat, batch, minute) { minute + batch.sum() <= deadline }
      }
    } by {
      batch_fit_before_packing(before, later, seat, deadline, id, batch, minute)
    }
  }
}

proof fn batch_fit_before_packing(
  before: Lawn,
  later: Lawn,
  seat: Seat,
  deadline: Int,
  id: Int,
  batch: [Int],
  minute: Int,
) {
  require is_on_track(later, seat, deadline), begins_alone(before, later, seat, id)
  require is_held_up(before, seat, batch, minute)
  claim minute + batch.sum() <= deadline

  if minute <= before.now {
    rest = batch.with_item_at(id, 0)
    prove if rest.sum() > 0 {
      is_held_up(later, seat, rest, before.now + work_on(before, seat, id))
    }
  } else {
    // The thing was ready, so it's not in a batch that was held up.
    prove batch[id] == 0
    prove is_held_up(later, seat, batch, minute)
  }
}

// A player's least possible packing time.
part proofs/estimate

import ./lawn { Lawn, Packing, Seat, Thing, ThingId, first_chance, follows, may_pack }
import ./schedule { Backlog, Job, are_rising }

// Everyone else waits for an estimate, so the search gives up after this much work. With six
// friends piled on one host, that was measured at 0.12 s.
const max_effort = 420_000

// Whether some play leads from `lawn` to `later`, where all of the player's things are away.
pub spec fn clears(lawn: Lawn, later: Lawn, seat: Seat) -> Bool {
  follows(lawn, later) and every thing in later.things {
    if thing.owner == seat {
      thing.packing is some(packing) and packing.until <= later.now
    }
  }
}

// Whether the timetable, which has a slot for each thing, gets the player's things away by the
// deadline. It has to cover all that's in their way, with the right packers, in order and one thing
// at a time. A packer who's relaxing may get up.
pub spec fn is_lawful_timetable(
  lawn: Lawn,
  seat: Seat,
  timetable: [Packing],
  deadline: Int,
) -> Bool {
  timetable.size == lawn.things.size and every id, thing in lawn.things {
    (if thing.owner == seat { (thing.packing else timetable[id]).until <= deadline })
      and if is_to_pack(thing, seat) { is_lawful_slot(lawn, seat, timetable, id) }
  }
}

spec fn is_to_pack(thing: Thing, seat: Seat) -> Bool {
  thing.packing is none and thing.packers.has(seat)
}

spec fn is_lawful_slot(lawn: Lawn, seat: Seat, timetable: [Packing], id: ThingId) -> Bool {
  slot = timetable[id]
  lawn.things[id].packers.has(slot.packer)
    and slot.from >= first_chance(lawn, slot.packer)
    and slot.until == slot.from + lawn.things[id].kind.packing_time
    and every other_id, other in lawn.things {
      other_slot = other.packing else timetable[other_id]
      (if other.rests_on == id or other.needs == id { other_slot.until <= slot.from })
        and if other_id != id and is_to_pack(other, seat) and other_slot.packer == slot.packer {
          other_slot.until <= slot.from or slot.until <= other_slot.from
        }
    }
}

// The minutes from now until all of the player's things could be away, if everyone helped as well
// as the rules allow. If the search runs out of effort, the answer may be too low, but never high.
pub fn least_packing_time(lawn: Lawn, seat: Seat, allowed_effort: Int = max_effort) -> Int {
  // However anyone plays from here, the player's things aren't all away any sooner.
  claim every later: Lawn {
    if clears(lawn, later, seat) { result <= later.now - lawn.now }
  }

  // Unless the search gives up, the friends could finish in that time.
  claim if not gives_up(lawn, seat, allowed_effort) {
    any timetable: [Packing] {
      is_lawful_timetable(lawn, seat, timetable, lawn.now + result)
    }
  }

  var effort = allowed_effort
  earliest_deadline(lawn, seat, edit effort) - lawn.now
}

// This is for claims, which can't call a function that edits.
fn gives_up(lawn: Lawn, seat: Seat, allowed_effort: Int) -> Bool {
  var effort = allowed_effort
  _ = earliest_deadline(lawn, seat, edit effort)
  effort <= 0
}

fn earliest_deadline(lawn: Lawn, seat: Seat, edit effort: Int) -> Int {
  claim every later: Lawn {
    if clears(lawn, later, seat) { result <= later.now }
  }

  // Unless the search gave up, the friends could finish by then.
  claim if effort > 0 {
    any timetable: [Packing] { is_lawful_timetable(lawn, seat, timetable, result) }
  }

  backlog = backlog_of(lawn, seat)
  var deadline = lawn.now
  for done, thing in lawn.things {
    invariant own_packing_ends_by(lawn.things[..done], seat, deadline)

    if thing.owner == seat and thing.packing is some(packing) {
      deadline = max(deadline, packing.until)
    }
  }

  while not schedule.may_finish(lawn.things, backlog, deadline, edit effort) {
    // Real play that ended by this deadline would be a timetable, and the search has ruled those
    // out.
    prove every later: Lawn {
      if clears(lawn, later, seat) { deadline < later.now }
    } by {
      play_is_a_timetable(lawn, later, seat, backlog, deadline)
    }

    deadline += 1
  }

  prove every timetable: [Packing] {
    if timetable.size == lawn.things.size
        and schedule.meets(lawn.things, backlog, deadline, timetable) {
      is_lawful_timetable(lawn, seat, timetable, deadline)
    }
  }

  deadline
}

// The player's own things and everything in their way, apart from what someone has begun to pack.
fn backlog_of(lawn: Lawn, seat: Seat) -> Backlog {
  claim describes(lawn, seat, result)
  claim every id in 0..lawn.things.size { is_covered(lawn, seat, result.jobs, id) }

  var jobs = List<Job>()
  for id, thing in lawn.things {
    invariant every job in jobs { job.id < id and is_fair(lawn, seat, job) }

    if thing.packing is none and thing.packers.has(seat) {
      jobs.push(Job { id, ready: ready_at(lawn, id), lead: lead_of(lawn, seat, id) })
    }
  }

  // Whoever is relaxing could get up and help.
  free_at = List.filled_by(lawn.free_at.size, packer => max(lawn.soonest_free_at(packer), lawn.now))
  Backlog { jobs, free_at }
}

// When the packing that's already under way will stop holding this thing up.
fn ready_at(lawn: Lawn, id: ThingId) -> Int {
  claim every later: Lawn {
    if follows(lawn, later) { starts_by(lawn, later, id, result) }
  }

  claim waits_for_packing(lawn, id, result)

  var ready = lawn.now
  for thing in lawn.things {
    if thing.depends_on(id) and thing.packing is some(packing) { ready = max(ready, packing.until) }
  }

  ready
}

// The longest chain of the player's packing that has to wait for this thing.
fn lead_of(lawn: Lawn, seat: Seat, id: ThingId) -> Int {
  claim every later: Lawn {
    if clears(lawn, later, seat) and lawn.things[id].packers.has(seat) {
      later.things[id].packing is some(packing) and packing.until + result <= later.now
    }
  }

  claim result >= 0

  thing = lawn.things[id]

  // allow(may-not-terminate): a thing depends only on earlier ones, in chains at most four long.
  max(chain_from(lawn, seat, thing.rests_on), chain_from(lawn, seat, thing.needs))
}

fn chain_from(lawn: Lawn, seat: Seat, support: ThingId?) -> Int {
  claim every later: Lawn {
    if clears(lawn, later, seat) and support is some(id) and lawn.things[id].packers.has(seat) {
      later.things[id].packing is some(packing) and packing.from + result <= later.now
    }
  }

  claim result >= 0
  claim if not may_pack(lawn.things, seat, support) { result == 0 }

  id = support else return 0
  if not lawn.things[id].packers.has(seat) { return 0 }
  lawn.things[id].kind.packing_time + lead_of(lawn, seat, id)
}

// Of the things that the player could start to pack now, the one that heads the longest chain.
pub fn most_urgent(lawn: Lawn, seat: Seat) -> ThingId? {
  // It finds one whenever there is one.
  claim if result is none and seat < lawn.free_at.size and lawn.free_at[seat] <= lawn.now {
    every id, thing in lawn.things {
      if is_to_pack(thing, seat) { lawn.is_blocked(id) }
    }
  }

  ready = backlog_of(lawn, seat).jobs.filter(job => lawn.packing_refusal(seat, job.id) is none)
  ready.max_by(job => lawn.things[job.id].kind.packing_time + job.lead)?.id
}

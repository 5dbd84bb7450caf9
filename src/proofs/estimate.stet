// Why any real play that clears a player's things is one of the timetables that the search allows
// for, and the terms for showing that each of those timetables keeps the rules.
part of estimate

// Whether a thing that's still untouched in `lawn` is only ever packed from `ready` on.
spec fn starts_by(lawn: Lawn, later: Lawn, id: ThingId, ready: Int) -> Bool {
  if id < lawn.things.size and id < later.things.size and lawn.things[id].packing is none {
    if later.things[id].packing is some(packing) { ready <= packing.from }
  }
}

// Whether the job asks for nothing more than the rules do.
spec fn is_fair(lawn: Lawn, seat: Seat, job: Job) -> Bool {
  job.id < lawn.things.size and lawn.things[job.id].packing is none and every later: Lawn {
    if clears(lawn, later, seat) {
      later.things[job.id].packing is some(packing)
        and job.ready <= packing.from
        and packing.until + job.lead <= later.now
    }
  }
}

spec fn describes(lawn: Lawn, seat: Seat, backlog: Backlog) -> Bool {
  are_rising(lawn.things, backlog.jobs)
    and (every job in backlog.jobs { is_fair(lawn, seat, job) })
    and backlog.free_at.size == lawn.free_at.size
    and every at, minute in backlog.free_at { minute == first_chance(lawn, at) }
}

proof fn play_is_a_timetable(lawn: Lawn, later: Lawn, seat: Seat, backlog: Backlog, deadline: Int) {
  require clears(lawn, later, seat), describes(lawn, seat, backlog)
  claim if later.now <= deadline {
    any timetable: [Packing] { schedule.meets(lawn.things, backlog, deadline, timetable) }
  }

  timetable = later.things.map(thing => thing.packing else Packing { packer: 0, from: 0, until: 0 })
  prove every job in backlog.jobs { later.things[job.id].packing == timetable[job.id] }
  prove schedule.are_in_order(lawn.things, backlog.jobs, timetable)
  prove if later.now <= deadline { schedule.meets(lawn.things, backlog, deadline, timetable) }
}

// Whether all the packing that's under way, and in this thing's way, has ended by `ready`.
spec fn waits_for_packing(lawn: Lawn, id: ThingId, ready: Int) -> Bool {
  every other in lawn.things {
    if other.depends_on(id) and other.packing is some(packing) { packing.until <= ready }
  }
}

// Whether the thing has a job, if it needs one, that asks for all that the rules do.
spec fn is_covered(lawn: Lawn, seat: Seat, jobs: [Job], id: ThingId) -> Bool {
  if id < lawn.things.size and is_to_pack(lawn.things[id], seat) {
    any job in jobs {
      job.id == id and job.lead >= 0 and waits_for_packing(lawn, id, job.ready)
    }
  }
}

spec fn own_packing_ends_by(things: [Thing], seat: Seat, deadline: Int) -> Bool {
  every thing in things {
    if thing.owner == seat and thing.packing is some(packing) { packing.until <= deadline }
  }
}

// Why any real play that clears a player's things is one of the plans that the search allows for.
part of estimate

// Whether a thing that's still untouched in `lawn` is only ever packed from `ready` on.
spec fn starts_by(lawn: Lawn, later: Lawn, id: ThingId, ready: Int) -> Bool {
  if id < lawn.things.size and id < later.things.size and lawn.things[id].packing is none {
    if later.things[id].packing is some(packing) { ready <= packing.from }
  }
}

// Whether the job asks for nothing more than the rules do.
spec fn is_fair(lawn: Lawn, seat: Seat, job: Job) -> Bool {
  job.id < lawn.things.size and lawn.things[job.id].packing is none and every later: Lawn {
    if clears(lawn, later, seat) {
      later.things[job.id].packing is some(packing)
        and job.ready <= packing.from
        and packing.until + job.lead <= later.now
    }
  }
}

spec fn are_rising(jobs: [Job]) -> Bool {
  every j in 0..jobs.size {
    every i in 0..j { jobs[i].id < jobs[j].id }
  }
}

spec fn describes(lawn: Lawn, seat: Seat, backlog: Backlog) -> Bool {
  are_rising(backlog.jobs)
    and (every job in backlog.jobs { is_fair(lawn, seat, job) })
    and backlog.free_at.size == lawn.free_at.size
    and every at, minute in lawn.free_at { backlog.free_at[at] == max(minute, lawn.now) }
}

proof fn play_is_a_plan(lawn: Lawn, later: Lawn, seat: Seat, backlog: Backlog, deadline: Int) {
  require clears(lawn, later, seat), describes(lawn, seat, backlog)
  claim if later.now <= deadline {
    any plan: [Packing] { schedule.meets(lawn.things, backlog, deadline, plan) }
  }

  plan = later.things.map(thing => thing.packing else Packing { packer: 0, from: 0, until: 0 })
  prove every job in backlog.jobs { later.things[job.id].packing == plan[job.id] }
  prove schedule.are_in_order(lawn.things, backlog.jobs, plan)
  prove if later.now <= deadline { schedule.meets(lawn.things, backlog, deadline, plan) }
}

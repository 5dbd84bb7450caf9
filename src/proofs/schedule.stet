// Why the search never rules out a deadline that some timetable meets, and why one that it accepts
// with effort to spare has a timetable.
part of schedule

// Whether the timetable has the step's packer begin with the step's job, and end it no sooner.
spec fn opens(backlog: Backlog, timetable: [Packing], step: Step) -> Bool {
  job = backlog.jobs.get(step.at) else return false
  slot = timetable.get(job.id) else return false
  step.packer == slot.packer and step.end <= slot.until and every other in backlog.jobs {
    if timetable.get(other.id) is some(next) and next.packer == slot.packer {
      slot.from <= next.from
    }
  }
}

spec fn can_open(things: [Thing], backlog: Backlog, deadline: Int, step: Step) -> Bool {
  any timetable: [Packing] {
    meets(things, backlog, deadline, timetable) and opens(backlog, timetable, step)
  }
}

spec fn start_of(timetable: [Packing], job: Job) -> Int { timetable.get(job.id)?.from else 0 }

spec fn is_first(jobs: [Job], timetable: [Packing], at: Int) -> Bool {
  0 <= at < jobs.size
    and every job in jobs { start_of(timetable, jobs[at]) <= start_of(timetable, job) }
}

spec fn first_job(jobs: [Job], timetable: [Packing]) -> Int {
  claim jobs.size == 0 or is_first(jobs, timetable, result)

  if jobs.size <= 1 { return 0 }
  last = jobs.size - 1
  best = first_job(jobs[..last], timetable)
  if start_of(timetable, jobs[last]) < start_of(timetable, jobs[best]) { last } else { best }
}

spec fn is_possible(things: [Thing], backlog: Backlog, deadline: Int, step: Step) -> Bool {
  job = backlog.jobs.get(step.at) else return false
  thing = things.get(job.id) else return false
  (every other in backlog.jobs {
    other.id < things.size and not things[other.id].depends_on(job.id)
  })
    and thing.packers.has(step.packer)
    and step.packer < backlog.free_at.size
    and step.start == max(job.ready, backlog.free_at[step.packer])
    and step.end == step.start + thing.kind.packing_time
    and step.end + job.lead <= deadline
}

spec fn are_all_possible(things: [Thing], backlog: Backlog, deadline: Int, steps: [Step]) -> Bool {
  (every step in steps { is_possible(things, backlog, deadline, step) }) and every step: Step {
    if is_possible(things, backlog, deadline, step) { steps.has(step) }
  }
}

// If nothing is in a job's way, its packer in the timetable could begin with it.
proof fn clear_job_is_a_step(
  things: [Thing],
  backlog: Backlog,
  deadline: Int,
  timetable: [Packing],
  steps: [Step],
  at: Size,
) {
  require meets(things, backlog, deadline, timetable),
    are_all_possible(things, backlog, deadline, steps)
  require at < backlog.jobs.size
  require every other in backlog.jobs { not things[other.id].depends_on(backlog.jobs[at].id) }
  claim any step in steps {
    slot = timetable[backlog.jobs[at].id]
    step.at == at
      and step.packer == slot.packer
      and step.start <= slot.from
      and step.end <= slot.until
  }

  job = backlog.jobs[at]
  packer = timetable[job.id].packer
  start = max(job.ready, backlog.free_at[packer])
  step = Step { at, packer, start, end: start + things[job.id].kind.packing_time }
  prove is_possible(things, backlog, deadline, step)
}

// Nothing can be in the way of the job that a timetable ends first, so some step ends at least as
// soon.
proof fn no_job_ends_sooner(
  things: [Thing],
  backlog: Backlog,
  deadline: Int,
  timetable: [Packing],
  steps: [Step],
) {
  require meets(things, backlog, deadline, timetable),
    are_all_possible(things, backlog, deadline, steps)
  require backlog.jobs.size > 0
  claim any step in steps {
    every job in backlog.jobs { step.end <= timetable[job.id].until }
  }

  if backlog.jobs.find_min_by(job => timetable.get(job.id)?.until else 0) is some(at) {
    clear_job_is_a_step(things, backlog, deadline, timetable, steps, at)
  }
}

// Either the timetable has the quickest step's packer begin something before that step would end,
// or they're idle until then, and the timetable can be changed to begin with that step.
proof fn some_step_opens(
  things: [Thing],
  backlog: Backlog,
  deadline: Int,
  timetable: [Packing],
  steps: [Step],
  quickest: Step,
) {
  require meets(things, backlog, deadline, timetable),
    are_all_possible(things, backlog, deadline, steps)
  require steps.has(quickest), every step in steps { quickest.end <= step.end }
  claim any step in steps {
    step.packer == quickest.packer
      and step.start < quickest.end
      and can_open(things, backlog, deadline, step)
  }

  no_job_ends_sooner(things, backlog, deadline, timetable, steps)

  at = backlog.jobs.find_min_by(job => start_for(timetable, job, quickest)) else return
  if start_for(timetable, backlog.jobs[at], quickest) < quickest.end {
    clear_job_is_a_step(things, backlog, deadline, timetable, steps, at)
  } else {
    slot = Packing { packer: quickest.packer, from: quickest.start, until: quickest.end }
    moved = timetable.with_item_at(backlog.jobs[quickest.at].id, slot)

    // The job ends no later than it did, so the changed timetable is still in time.
    prove meets(things, backlog, deadline, moved) and opens(backlog, moved, quickest)
  }
}

// When the timetable begins a job that it gives to this step's packer. Other jobs count as too
// late.
spec fn start_for(timetable: [Packing], job: Job, step: Step) -> Int {
  if timetable.get(job.id) is some(slot) and slot.packer == step.packer {
    slot.from
  } else {
    step.end
  }
}

// Whether `rest` has all the other jobs, and has them wait for the step where they must.
spec fn is_rest(things: [Thing], backlog: Backlog, step: Step, rest: Backlog) -> Bool {
  step.at < backlog.jobs.size
    and backlog.jobs[step.at].id < things.size
    and step.packer < backlog.free_at.size
    and rest.free_at == backlog.free_at.with_item_at(step.packer, step.end)
    and rest.jobs.size == backlog.jobs.size - 1
    and every at, job in backlog.jobs {
      if at != step.at {
        left = rest.jobs[if at < step.at { at } else { at - 1 }]
        left.id == job.id
          and left.lead == job.lead
          and left.ready >= job.ready
          and if things[backlog.jobs[step.at].id].depends_on(job.id) { left.ready >= step.end }
      }
    }
}

// A possible step, followed by a timetable for the rest, is a timetable for the whole backlog.
proof fn step_extends_timetable(
  things: [Thing],
  backlog: Backlog,
  deadline: Int,
  step: Step,
  rest: Backlog,
  timetable: [Packing],
) {
  require are_rising(things, backlog.jobs), is_possible(things, backlog, deadline, step)
  require is_rest(things, backlog, step, rest)
  require timetable.size == things.size, meets(things, rest, deadline, timetable)
  claim can_meet(things, backlog, deadline)

  slot = Packing { packer: step.packer, from: step.start, until: step.end }
  whole = timetable.with_item_at(backlog.jobs[step.at].id, slot)

  // This is the timetable that the claim asks for.
  prove meets(things, backlog, deadline, whole)
}

spec fn are_dead(things: [Thing], known: DeadEnds, deadline: Int) -> Bool {
  every backlog: Backlog {
    every timetable: [Packing] {
      if holds(known, backlog) { not meets(things, backlog, deadline, timetable) }
    }
  }
}

// The minutes that a job adds to the work that's due `lead` minutes early.
spec fn load(things: [Thing], job: Job, lead: Int) -> Int {
  thing = things.get(job.id) else return 0
  if job.lead >= lead { thing.kind.packing_time } else { 0 }
}

spec fn never_earlier(before: [Int], later: [Int]) -> Bool {
  later.size == before.size and every seat, minute in before { minute <= later[seat] }
}

// Whether a packer who's free in time for the job stops no sooner than it's due.
spec fn stays_for(
  thing: Thing,
  job: Job,
  seat: Seat,
  free_at: [Int],
  deadline: Int,
  busy_until: [Int],
) -> Bool {
  if seat < free_at.size and free_at[seat] + thing.kind.packing_time + job.lead <= deadline {
    seat < busy_until.size and busy_until[seat] >= deadline - job.lead
  }
}

// Whether each job that's counted is due by the time that its possible packers stop.
spec fn covers(
  things: [Thing],
  jobs: [Job],
  free_at: [Int],
  deadline: Int,
  lead: Int,
  busy_until: [Int],
) -> Bool {
  every job in jobs {
    if load(things, job, lead) != 0 {
      every seat in things[job.id].packers {
        stays_for(things[job.id], job, seat, free_at, deadline, busy_until)
      }
    }
  }
}

// Jobs that don't overlap can't add up to more than the time that their packers have.
proof fn work_fits(
  things: [Thing],
  jobs: [Job],
  free_at: [Int],
  busy_until: [Int],
  timetable: [Packing],
  lead: Int,
) {
  require are_in_order(things, jobs, timetable)
  require never_earlier(free_at, busy_until)
  require every job in jobs {
    if load(things, job, lead) != 0 {
      slot = timetable[job.id]
      slot.packer < free_at.size
        and free_at[slot.packer] <= slot.from
        and slot.until <= busy_until[slot.packer]
    }
  }

  claim jobs.sum(job => load(things, job, lead)) <= busy_until.sum() - free_at.sum()
  decreases jobs.size

  if jobs.size > 0 {
    at = first_job(jobs, timetable)
    slot = timetable[jobs[at].id]
    if load(things, jobs[at], lead) == 0 {
      work_fits(things, jobs.without(at), free_at, busy_until, timetable, lead)
    } else {
      later = free_at.with_item_at(slot.packer, slot.until)
      work_fits(things, jobs.without(at), later, busy_until, timetable, lead)
    }
  }
}

// Why the search never rules out a deadline that some plan meets. Both arguments take away the job
// that the plan starts first, and go on with the rest.
part of schedule

// Whether `step` gives the plan's first job to the plan's packer, no later than the plan does.
spec fn opens(backlog: Backlog, plan: [Packing], step: Step) -> Bool {
  step.at < backlog.jobs.size
    and backlog.jobs[step.at].id < plan.size
    and is_first(backlog.jobs, plan, step.at)
    and step.packer == plan[backlog.jobs[step.at].id].packer
    and step.start <= plan[backlog.jobs[step.at].id].from
}

spec fn start_of(plan: [Packing], job: Job) -> Int { plan.get(job.id)?.from else 0 }

spec fn is_first(jobs: [Job], plan: [Packing], at: Int) -> Bool {
  0 <= at < jobs.size and every job in jobs { start_of(plan, jobs[at]) <= start_of(plan, job) }
}

spec fn first_job(jobs: [Job], plan: [Packing]) -> Int {
  claim jobs.size == 0 or is_first(jobs, plan, result)

  if jobs.size <= 1 { return 0 }
  last = jobs.size - 1
  best = first_job(jobs[..last], plan)
  if start_of(plan, jobs[last]) < start_of(plan, jobs[best]) { last } else { best }
}

spec fn is_possible(things: [Thing], backlog: Backlog, deadline: Int, step: Step) -> Bool {
  job = backlog.jobs.get(step.at) else return false
  thing = things.get(job.id) else return false
  (every other in backlog.jobs {
    other.id < things.size and not things[other.id].depends_on(job.id)
  })
    and thing.packers.has(step.packer)
    and step.packer < backlog.free_at.size
    and step.start == max(job.ready, backlog.free_at[step.packer])
    and step.start + thing.kind.packing_time + job.lead <= deadline
}

// Nothing in the backlog can be in the way of the job that a plan starts first.
proof fn some_step_opens(
  things: [Thing],
  backlog: Backlog,
  deadline: Int,
  plan: [Packing],
  steps: [Step],
) {
  require meets(things, backlog, deadline, plan), backlog.jobs.size > 0
  require every step: Step {
    if is_possible(things, backlog, deadline, step) { steps.has(step) }
  }

  claim any step in steps { opens(backlog, plan, step) }

  at = first_job(backlog.jobs, plan)
  packer = plan[backlog.jobs[at].id].packer
  step = Step { at, packer, start: max(backlog.jobs[at].ready, backlog.free_at[packer]) }
  prove is_possible(things, backlog, deadline, step)
  prove opens(backlog, plan, step)
}

spec fn are_dead(things: [Thing], backlogs: Set<Backlog>, deadline: Int) -> Bool {
  every backlog in backlogs {
    every plan: [Packing] { not meets(things, backlog, deadline, plan) }
  }
}

// The minutes that a job adds to the work that's counted against a crew.
spec fn load(things: [Thing], job: Job, crew: [Seat], lead: Int) -> Int {
  thing = things.get(job.id) else return 0
  is_theirs = job.lead >= lead and every packer in thing.packers { crew.has(packer) }
  if is_theirs { thing.kind.packing_time } else { 0 }
}

spec fn never_earlier(before: [Int], later: [Int]) -> Bool {
  later.size == before.size and every seat, minute in before { minute <= later[seat] }
}

// Whether each job that's counted is due by the time that its possible packers stop.
spec fn covers(
  things: [Thing],
  jobs: [Job],
  deadline: Int,
  crew: [Seat],
  lead: Int,
  busy_until: [Int],
) -> Bool {
  every job in jobs {
    if load(things, job, crew, lead) != 0 {
      every seat in things[job.id].packers {
        seat < busy_until.size and busy_until[seat] >= deadline - job.lead
      }
    }
  }
}

// Jobs that don't overlap can't add up to more than the time that their packers have.
proof fn work_fits(
  things: [Thing],
  jobs: [Job],
  free_at: [Int],
  busy_until: [Int],
  plan: [Packing],
  crew: [Seat],
  lead: Int,
) {
  require are_in_order(things, jobs, plan)
  require never_earlier(free_at, busy_until)
  require every job in jobs {
    if load(things, job, crew, lead) != 0 {
      slot = plan[job.id]
      slot.packer < free_at.size
        and free_at[slot.packer] <= slot.from
        and slot.until <= busy_until[slot.packer]
    }
  }

  claim jobs.sum(job => load(things, job, crew, lead)) <= busy_until.sum() - free_at.sum()
  decreases jobs.size

  if jobs.size > 0 {
    at = first_job(jobs, plan)
    slot = plan[jobs[at].id]
    if load(things, jobs[at], crew, lead) == 0 {
      work_fits(things, jobs.without(at), free_at, busy_until, plan, crew, lead)
    } else {
      later = free_at.with_item_at(slot.packer, slot.until)
      work_fits(things, jobs.without(at), later, busy_until, plan, crew, lead)
    }
  }
}

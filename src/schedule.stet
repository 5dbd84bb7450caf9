// Searches for a way to share out some packing so that it's all done by a deadline.
part proofs/schedule

import ./dead_ends { DeadEnds, holds }
import ./lawn { Packing, Seat, Thing, ThingId }

// A thing that has yet to be packed. That can't begin before `ready`, and has to end at least
// `lead` minutes before the deadline, to leave time for what's underneath.
pub data Job { id: ThingId, ready: Int, lead: Int }

// `free_at` says when each player can next begin something.
pub data Backlog { jobs: List<Job>, free_at: List<Int> }

// Giving the job at `at` to `packer`, who works on it from `start` to `end`.
data Step { at: Size, packer: Seat, start: Int, end: Int }

// A timetable says who packs each thing, and when. This is whether it clears the backlog in time.
pub spec fn meets(things: [Thing], backlog: Backlog, deadline: Int, timetable: [Packing]) -> Bool {
  are_in_order(things, backlog.jobs, timetable) and every job in backlog.jobs {
    slot = timetable[job.id]
    things[job.id].packers.has(slot.packer)
      and slot.packer < backlog.free_at.size
      and slot.from >= max(job.ready, backlog.free_at[slot.packer])
      and slot.until + job.lead <= deadline
  }
}

// Whether each job takes its full time, waits for those in its way, and has its packer to itself.
pub spec fn are_in_order(things: [Thing], jobs: [Job], timetable: [Packing]) -> Bool {
  (every job in jobs {
    job.id < things.size
      and job.id < timetable.size
      and timetable[job.id].until == timetable[job.id].from + things[job.id].kind.packing_time
  })
    and every i, one in jobs {
      every j, other in jobs {
        a = timetable[one.id]
        b = timetable[other.id]
        (if things[one.id].depends_on(other.id) { a.until <= b.from })
          and (if i != j and a.packer == b.packer { a.until <= b.from or b.until <= a.from })
      }
    }
}

pub spec fn can_meet(things: [Thing], backlog: Backlog, deadline: Int) -> Bool {
  any timetable: [Packing] {
    timetable.size == things.size and meets(things, backlog, deadline, timetable)
  }
}

// Whether the jobs are for different things, in the order that those were laid.
pub spec fn are_rising(things: [Thing], jobs: [Job]) -> Bool {
  every j in 0..jobs.size {
    jobs[j].id < things.size and every i in 0..j { jobs[i].id < jobs[j].id }
  }
}

// Returns false only if the deadline can't be met. A true answer is exact too, unless it leaves
// `effort` at 0 or below.
pub fn may_finish(things: [Thing], backlog: Backlog, deadline: Int, edit effort: Int) -> Bool {
  claim result or every timetable: [Packing] { not meets(things, backlog, deadline, timetable) }
  claim if result and effort > 0 and are_rising(things, backlog.jobs) {
    can_meet(things, backlog, deadline)
  }

  // It's usually the urgent jobs that don't fit, and that's much quicker to find out without the
  // others, which can be shared out in very many ways. So this adds the jobs a few at a time.
  var dead_ends = DeadEnds()
  levels = Set.of(backlog.jobs.map(job => urgency(things, job))).keys().sorted()
  for at in reverse 1..levels.size {
    urgent = urgent_part(things, backlog, levels[at])
    if not search(things, urgent, deadline, edit effort, edit dead_ends) { return false }
  }

  search(things, backlog, deadline, edit effort, edit dead_ends)
}

// The part of the backlog that's at least this urgent.
fn urgent_part(things: [Thing], backlog: Backlog, least: Int) -> Backlog {
  claim every timetable: [Packing] {
    every deadline: Int {
      if meets(things, backlog, deadline, timetable) { meets(things, result, deadline, timetable) }
    }
  }

  Backlog { ..backlog, jobs: backlog.jobs.filter(job => urgency(things, job) >= least) }
}

// Many orders of steps lead to the same backlog, so `dead_ends` keeps those that have failed.
fn search(
  things: [Thing],
  backlog: Backlog,
  deadline: Int,
  edit effort: Int,
  edit dead_ends: DeadEnds,
) -> Bool {
  proved require are_dead(things, dead_ends, deadline)
  claim are_dead(things, dead_ends, deadline)
  claim result or every timetable: [Packing] { not meets(things, backlog, deadline, timetable) }
  claim if result and effort > 0 and are_rising(things, backlog.jobs) {
    can_meet(things, backlog, deadline)
  }

  if backlog.jobs.is_empty() {
    prove meets(things, backlog, deadline, things.map(_ => Packing {
      packer: 0,
      from: 0,
      until: 0,
    }))

    return true
  }

  effort -= backlog.jobs.size
  if dead_ends.has(backlog) or is_hopeless(things, backlog, deadline) { return false }

  steps = first_steps(things, backlog, deadline)
  for tried, step in steps {
    invariant every each in steps[..tried] { not can_open(things, backlog, deadline, each) }

    if effort <= 0 { return true }
    rest = after(things, backlog, step)

    // allow(may-not-terminate): each level has one job fewer, and a picnic has at most 54.
    if search(things, rest, deadline, edit effort, edit dead_ends) {
      prove every timetable: [Packing] {
        if are_rising(things, backlog.jobs)
            and timetable.size == things.size
            and meets(things, rest, deadline, timetable) {
          can_meet(things, backlog, deadline)
        }
      } by {
        step_extends_timetable(things, backlog, deadline, step, rest, timetable)
      }

      return true
    }
  }

  dead_ends.add(backlog)
  false
}

// The ways to begin that are worth trying, with the earliest and most urgent first. Take the step
// that could end soonest. Its packer loses nothing by taking it, unless they'd begin another job
// before it ended. So it's enough to try what that one player could begin by then.
fn first_steps(things: [Thing], backlog: Backlog, deadline: Int) -> List<Step> {
  claim every timetable: [Packing] {
    if meets(things, backlog, deadline, timetable) and backlog.jobs.size > 0 {
      any step in result { can_open(things, backlog, deadline, step) }
    }
  }

  claim every step in result { is_possible(things, backlog, deadline, step) }

  steps = possible_steps(things, backlog, deadline)
  prove every timetable: [Packing] {
    if meets(things, backlog, deadline, timetable) and backlog.jobs.size > 0 { steps.size > 0 }
  } by {
    no_job_ends_sooner(things, backlog, deadline, timetable, steps)
  }

  quickest = steps.min_by(step => step.end) else return []
  prove every timetable: [Packing] {
    if meets(things, backlog, deadline, timetable) {
      any step in steps {
        step.packer == quickest.packer
          and step.start < quickest.end
          and can_open(things, backlog, deadline, step)
      }
    }
  } by {
    some_step_opens(things, backlog, deadline, timetable, steps, quickest)
  }

  steps
    .filter(step => step.packer == quickest.packer and step.start < quickest.end)
    .sorted_by(step => (step.start, -urgency(things, backlog.jobs[step.at])))
}

// How long before the deadline the job has to begin.
fn urgency(things: [Thing], job: Job) -> Int { things[job.id].kind.packing_time + job.lead }

// Every way to begin that isn't too late.
fn possible_steps(things: [Thing], backlog: Backlog, deadline: Int) -> List<Step> {
  claim every step: Step {
    result.has(step) == is_possible(things, backlog, deadline, step)
  }

  var steps = List<Step>()
  for at, job in backlog.jobs {
    invariant every step in steps { is_possible(things, backlog, deadline, step) }

    if backlog.jobs.any(other => things[other.id].depends_on(job.id)) { continue }
    for done, packer in things[job.id].packers {
      invariant every step: Step {
        is_done =
          step.at < at or (step.at == at and things[job.id].packers[..done].has(step.packer))
        if is_possible(things, backlog, deadline, step) and is_done { steps.has(step) }
      }

      start = max(job.ready, backlog.free_at[packer])
      if can_begin(things[job.id], job, start, deadline) {
        steps.push(Step { at, packer, start, end: start + things[job.id].kind.packing_time })
      }
    }
  }

  steps
}

// What's left to do once the step has been taken.
fn after(things: [Thing], backlog: Backlog, step: Step) -> Backlog {
  claim every timetable: [Packing] {
    every deadline: Int {
      if meets(things, backlog, deadline, timetable)
          and is_possible(things, backlog, deadline, step)
          and opens(backlog, timetable, step) {
        meets(things, result, deadline, timetable)
      }
    }
  }

  claim is_rest(things, backlog, step, result)
  claim if are_rising(things, backlog.jobs) { are_rising(things, result.jobs) }

  thing = things[backlog.jobs[step.at].id]
  var free_at = copy backlog.free_at
  free_at[step.packer] = step.end

  // A job also waits for a packer. Saying so makes more backlogs match a known dead end.
  var jobs = backlog.jobs.map(job => {
    clear_at = if thing.depends_on(job.id) { max(job.ready, step.end) } else { job.ready }
    Job { ..job, ready: max(clear_at, first_free(things[job.id], free_at)) }
  })

  _ = jobs.remove(step.at)
  Backlog { jobs, free_at }
}

// The first minute at which anyone who may pack the thing is free.
fn first_free(thing: Thing, free_at: [Int]) -> Int {
  claim every packer in thing.packers { result <= free_at[packer] }

  var first = free_at[thing.owner]
  for packer in thing.packers { first = min(first, free_at[packer]) }
  first
}

// Quick reasons to give up: one job can't end in time, or there's too much to do, either for
// everyone together or for the crew that could do some one job.
fn is_hopeless(things: [Thing], backlog: Backlog, deadline: Int) -> Bool {
  claim if result {
    every timetable: [Packing] { not meets(things, backlog, deadline, timetable) }
  }

  if backlog.jobs.any(job => is_late(things[job.id], job, backlog.free_at, deadline)) {
    return true
  }

  // Other crews take longer to check than they save.
  var crews: List<List<Seat>> = [List.filled_by(backlog.free_at.size, seat => seat)]
  for job in backlog.jobs {
    thing = things[job.id]
    able = thing.packers.filter(packer => can_begin(thing, job, backlog.free_at[packer], deadline))
    crews.push_unique(able.sorted())
  }

  crews.any(crew => {
    theirs = part_left_to(things, backlog, deadline, crew)
    var leads = List<Int>()
    for job in theirs.jobs { leads.push_unique(job.lead) }
    leads.any(lead => is_overloaded(things, theirs, deadline, lead))
  })
}

// Whether the job would end in time if it began at this minute.
fn can_begin(thing: Thing, job: Job, minute: Int, deadline: Int) -> Bool {
  minute + thing.kind.packing_time + job.lead <= deadline
}

fn is_late(thing: Thing, job: Job, free_at: [Int], deadline: Int) -> Bool {
  not thing.packers.any(packer => can_begin(thing, job, max(job.ready, free_at[packer]), deadline))
}

// The part of the backlog that nobody outside the crew could do in time.
fn part_left_to(things: [Thing], backlog: Backlog, deadline: Int, crew: [Seat]) -> Backlog {
  claim every timetable: [Packing] {
    if meets(things, backlog, deadline, timetable) { meets(things, result, deadline, timetable) }
  }

  jobs = backlog.jobs.filter(job => {
    thing = things[job.id]
    thing.packers.all(
      packer => crew.has(packer) or not can_begin(thing, job, backlog.free_at[packer], deadline)
    )
  })

  Backlog { ..backlog, jobs }
}

// Whether the jobs that are due `lead` minutes early add up to more time than their packers have
// for them. A packer who'd be too late for a job has no time for it.
fn is_overloaded(things: [Thing], backlog: Backlog, deadline: Int, lead: Int) -> Bool {
  claim if result {
    every timetable: [Packing] { not meets(things, backlog, deadline, timetable) }
  }

  var work = 0, busy_until = copy backlog.free_at
  for done, job in backlog.jobs {
    invariant covers(things, backlog.jobs[..done], backlog.free_at, deadline, lead, busy_until)

    if job.lead < lead { continue }
    thing = things[job.id]
    work += thing.kind.packing_time
    for packer in thing.packers {
      if can_begin(thing, job, backlog.free_at[packer], deadline) {
        busy_until[packer] = max(busy_until[packer], deadline - job.lead)
      }
    }
  }

  prove every timetable: [Packing] {
    if meets(things, backlog, deadline, timetable) {
      work <= busy_until.sum() - backlog.free_at.sum()
    }
  } by {
    work_fits(things, backlog.jobs, backlog.free_at, busy_until, timetable, lead)
  }

  work > busy_until.sum() - backlog.free_at.sum()
}

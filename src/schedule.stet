// Searches for a way to share out some packing so that it's all done by a deadline.
import ./lawn { Seat, Thing, ThingId }

// A thing that has yet to be packed. That can't begin before `ready`, and has to end at least
// `lead` minutes before the deadline, to leave time for what's underneath.
pub data Job { id: ThingId, ready: Int, lead: Int }

// `free_at` says when each player can next begin something.
pub data Backlog { jobs: List<Job>, free_at: List<Int> }

// Giving the job at `at` to `packer`, who begins it at `start`.
data Step { at: Size, packer: Seat, start: Int }

// Returns false only if the deadline can't be met. A true answer is exact too, unless it leaves
// `effort` at 0 or below.
pub fn may_finish(things: [Thing], backlog: Backlog, deadline: Int, edit effort: Int) -> Bool {
  var dead_ends = Set<Backlog>()
  search(things, backlog, deadline, edit effort, edit dead_ends)
}

// Many orders of steps lead to the same backlog, so `dead_ends` keeps those that have failed.
fn search(
  things: [Thing],
  backlog: Backlog,
  deadline: Int,
  edit effort: Int,
  edit dead_ends: Set<Backlog>,
) -> Bool {
  if backlog.jobs.is_empty() { return true }
  effort -= backlog.jobs.size
  if dead_ends.has(backlog) or is_hopeless(things, backlog, deadline) { return false }

  for step in first_steps(things, backlog, deadline) {
    if effort <= 0 { return true }
    rest = after(things, backlog, step)

    // allow(may-not-terminate): each level has one job fewer, and a picnic has at most 54.
    if search(things, rest, deadline, edit effort, edit dead_ends) { return true }
  }

  dead_ends.add(backlog)
  false
}

// Every way to begin that isn't too late, with the earliest and most urgent first.
fn first_steps(things: [Thing], backlog: Backlog, deadline: Int) -> List<Step> {
  var steps = List<Step>()
  for at, job in backlog.jobs {
    if backlog.jobs.any(other => things[other.id].depends_on(job.id)) { continue }
    for packer in things[job.id].packers {
      start = max(job.ready, backlog.free_at[packer])
      if start <= latest_start(things[job.id], job, deadline) {
        steps.push(Step { at, packer, start })
      }
    }
  }

  steps.sorted_by(step => (step.start, -backlog.jobs[step.at].lead))
}

// Steps are taken in the order that they start, so nobody can now begin anything earlier.
fn after(things: [Thing], backlog: Backlog, step: Step) -> Backlog {
  thing = things[backlog.jobs[step.at].id]
  end = step.start + thing.kind.packing_time
  var jobs = backlog.jobs.map(job => {
    Job { ..job, ready: max(job.ready, if thing.depends_on(job.id) { end } else { step.start }) }
  })

  _ = jobs.remove(step.at)
  var free_at = backlog.free_at.map(minute => max(minute, step.start))
  free_at[step.packer] = end
  Backlog { jobs, free_at }
}

// Quick reasons to give up: one job can't end in time, or some of the players have too much to do.
fn is_hopeless(things: [Thing], backlog: Backlog, deadline: Int) -> Bool {
  if backlog.jobs.any(job => is_late(things[job.id], job, backlog.free_at, deadline)) {
    return true
  }

  var crews: List<List<Seat>> = [List.filled_by(backlog.free_at.size, seat => seat)]
  var leads = List<Int>()
  for job in backlog.jobs {
    crews.push_unique(things[job.id].packers)
    leads.push_unique(job.lead)
  }

  crews.any(crew => leads.any(lead => is_overloaded(things, backlog, deadline, crew, lead)))
}

fn latest_start(thing: Thing, job: Job, deadline: Int) -> Int {
  deadline - job.lead - thing.kind.packing_time
}

fn is_late(thing: Thing, job: Job, free_at: [Int], deadline: Int) -> Bool {
  latest = latest_start(thing, job, deadline)
  job.ready > latest or thing.packers.all(packer => free_at[packer] > latest)
}

// Whether the jobs that only this crew may do, and that are due `lead` minutes early, add up to
// more time than the crew has for them.
fn is_overloaded(
  things: [Thing],
  backlog: Backlog,
  deadline: Int,
  crew: [Seat],
  lead: Int,
) -> Bool {
  var work = 0, busy_until = copy backlog.free_at
  for job in backlog.jobs {
    thing = things[job.id]
    if job.lead < lead or not thing.packers.all(packer => crew.has(packer)) { continue }
    work += thing.kind.packing_time
    for packer in thing.packers {
      busy_until[packer] = max(busy_until[packer], deadline - job.lead)
    }
  }

  work > busy_until.sum() - backlog.free_at.sum()
}

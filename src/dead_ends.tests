import tasks
import ./schedule { Job }
import ./talk

// Each number up to 16 million gives a different backlog.
fn numbered(number: Size, jobs: Size) -> Backlog {
  Backlog {
    jobs: List.filled_by(jobs, id => Job { id, ready: 9, lead: 4 }),
    free_at: [number % 256, number / 256 % 256, number / 65536, 9, 9, 9],
  }
}

test "a backlog is known once it's added, and one that differs anywhere isn't" {
  var known = DeadEnds(), backlog = numbered(1, 3)
  known.add(backlog)
  expect known.has(backlog)

  change = each(1, 256)
  match each(0..5) {
    0 => backlog.free_at[5] += change
    1 => backlog.jobs[2].id += change
    2 => backlog.jobs[2].ready += change
    3 => backlog.jobs[2].lead += change
    else => _ = backlog.jobs.pop()
  }

  expect not known.has(backlog)
}

// The claim counts `key_overhead` for each key, and this checks that against real memory. A search
// that runs out of effort has looked at too few jobs to add 210,000 backlogs.
test "however many are added, and of whatever size, they leave a connection memory to spare" {
  set_time_limit(120s)
  jobs = each(2, 4, 9, 20, 54)
  limits = tasks.Limits { memory: talk.options.limits.memory * 3 / 4 }
  kept = tasks.isolated(limits: limits, () => {
    var known = DeadEnds()
    for number in 0..210_000 { known.add(numbered(number, jobs)) }
    known.keys.size
  })

  expect kept >= 18_000
}

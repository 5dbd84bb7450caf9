// Remembers the backlogs on which a search has failed, in a bounded amount of memory.
import ./schedule { Backlog }

// The search runs within a connection's limit on memory, and a player who goes over it is cut off.
// The hardest picnics that are known fill about two thirds of this.
const max_bytes = 4 << 20

// About what the set and the allocator use for each key, besides its own bytes.
const key_overhead = 64

pub type DeadEnds { keys: Set<List<u8>> = Set(), bytes: Int = 0 }
  claim @bytes == @keys.keys().sum(key => key.size + key_overhead)
  claim @bytes <= max_bytes

pub spec fn holds(known: DeadEnds, backlog: Backlog) -> Bool {
  any key in known.keys { spells(key, backlog) }
}

// A key has the number of players, when each is free, and then three bytes for each job.
spec fn spells(key: [u8], backlog: Backlog) -> Bool {
  players = backlog.free_at.size
  key.size == 1 + players + 3 * backlog.jobs.size
    and key[0] == players
    and (every seat, minute in backlog.free_at { key[1 + seat] == minute })
    and every at, job in backlog.jobs {
      first = 1 + players + 3 * at
      key[first] == job.id and key[first + 1] == job.ready and key[first + 2] == job.lead
    }
}

pub fn DeadEnds.new() -> DeadEnds {
  claim every backlog: Backlog { not holds(result, backlog) }

  DeadEnds {}
}

pub fn DeadEnds.has(self, backlog: Backlog) -> Bool {
  claim if result { holds(self, backlog) }

  key_of(backlog) is some(key) and @keys.has(key)
}

// A backlog that doesn't fit is forgotten, so the search may have to fail on it again.
pub fn DeadEnds.add(edit self, backlog: Backlog) {
  claim every other: Backlog {
    if holds(self, other) { holds(old self, other) or other == backlog }
  }

  key = key_of(backlog) else return
  bytes = @bytes + key.size + key_overhead
  if bytes <= max_bytes and @keys.put(key) { @bytes = bytes }
}

// This is none if a number doesn't fit in a byte, though no picnic is long enough for that.
fn key_of(backlog: Backlog) -> List<u8>? {
  claim if result is some(key) { spells(key, backlog) }

  players = backlog.free_at.size
  var key = List.filled(1 + players + 3 * backlog.jobs.size, u8(0))
  key[0] = try u8.of(players)
  for seat, minute in backlog.free_at { key[1 + seat] = try u8.of(minute) }
  for at, job in backlog.jobs {
    first = 1 + players + 3 * at
    key[first] = try u8.of(job.id)
    key[first + 1] = try u8.of(job.ready)
    key[first + 2] = try u8.of(job.lead)
  }

  key
}

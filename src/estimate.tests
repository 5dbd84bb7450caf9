import random
import sim
import tasks
import ./kinds { Kind }
import ./talk

const ann = 0
const bob = 1
const cat = 2

// Lays the things out a minute apart. Each is (owner, kind, what it rests on, what it needs).
fn spread(players: Size, things: [(Seat, Kind, ThingId?, ThingId?)]) -> Lawn {
  var lawn = Lawn(players)
  for (owner, kind, rests_on, needs) in things {
    lawn.lay(owner, kind, rests_on, needs)
    lawn.tick()
  }

  lawn
}

expect least_packing_time(Lawn(2), ann) == 0

test "a friend's thing counts if it's in the way, and not otherwise" {
  lawn = spread(2, [(ann, :blanket, none, none), (bob, :chess, 0, none), (bob, :kite, none, none)])
  expect least_packing_time(lawn, ann) == 4 + 4
  expect least_packing_time(lawn, bob) == 4  // Ann could pack the chess while he packs the kite.
}

test "a cake that holds up both a plate and a knife counts once" {
  lawn = spread(1, [
    (ann, :blanket, none, none),
    (ann, :plate, 0, none),
    (ann, :knife, 0, none),
    (ann, :cake, 1, 2),
  ])
  expect least_packing_time(lawn, ann) == 3 + 1 + 1 + 4
}

test "packing that's under way counts for what's left of it" {
  var lawn = spread(2, [(ann, :blanket, none, none), (bob, :chess, 0, none)])
  lawn.pack(bob, 1)
  lawn.tick()
  expect least_packing_time(lawn, ann) == 3 + 4
  expect least_packing_time(lawn, bob) == 3
}

test "a friend who's relaxing could get up, and help from the next minute" {
  var lawn =
    spread(3, [(ann, :blanket, none, none), (bob, :chess, 0, none), (cat, :chess, 0, none)])
  expect least_packing_time(lawn, ann) == 4 + 4
  lawn.relax(bob, 2)
  lawn.relax(cat, 30)
  expect least_packing_time(lawn, ann) == 1 + 4 + 4
}

test "a player who's relaxing could get up, but one who's packing has to finish" {
  var lawn = spread(2, [(ann, :blanket, none, none), (bob, :kite, none, none)])
  lawn.relax(ann, 20)
  expect least_packing_time(lawn, ann) == 1 + 4

  lawn = spread(2, [(ann, :blanket, none, none), (bob, :chess, 0, none), (bob, :kite, none, none)])
  lawn.pack(bob, 2)
  lawn.relax(ann, 20)
  expect least_packing_time(lawn, bob) == 1 + 4
}

// A lawn partway through a picnic, reached by random moves.
fn random_lawn(seed: Int, players: Size, max_things: Size) -> Lawn {
  var rng = random.new(seed), lawn = Lawn(players)
  for _ in 0..rng.between(0, 14) {
    for seat in 0..players {
      for _ in 0..200 {
        if not lawn.is_free(seat) { break }
        kind = Kind.all[rng.below(Kind.all.size)]
        ids = List.filled_by(lawn.things.size, id => Size(id))
        rests_on = if kind.base() is none { none } else { rng.choice(ids) }
        needs = if kind.need() is none { none } else { rng.choice(ids) }
        match rng.below(200) {
          0 => lawn.relax(seat, rng.between(1, 4)) catch _ {}
          1 if rng.choice(ids) is some(id) => lawn.pack(seat, id) catch _ {}
          _ if ids.size < max_things => lawn.lay(seat, kind, rests_on, needs) catch _ {}
          else => {}
        }
      }
    }

    lawn.tick()
  }

  lawn
}

// The model. It plays out every way that everyone could pack, wait or get up, a minute at a time.
// It knows only which moves the lawn accepts, and shares no code with the estimate.
fn quickest_by_trying_everything(start: Lawn, owner: Seat) -> Int {
  var lawns: List<Lawn> = [start], minutes = 0
  while not lawns.any(lawn => lawn.things.all(t => t.owner != owner or t.is_away(lawn.now))) {
    for seat in 0..start.free_at.size { lawns = with_each_choice(lawns, seat) }
    for edit lawn in lawns { lawn.tick() }
    minutes += 1
  }

  minutes
}

fn with_each_choice(lawns: [Lawn], seat: Seat) -> List<Lawn> {
  var distinct_lawns = Map<List<Int>, Lawn>()
  for lawn in lawns {
    distinct_lawns[fingerprint(lawn)] = lawn
    var risen = copy lawn
    risen.get_up(seat) catch _ {}
    distinct_lawns[fingerprint(risen)] = risen
    for id in 0..lawn.things.size {
      if lawn.packing_refusal(seat, id) is not none { continue }
      var next = copy lawn
      next.pack(seat, id)
      distinct_lawns[fingerprint(next)] = next
    }
  }

  distinct_lawns.values()
}

// Lawns that differ only in their past have the same fingerprint.
fn fingerprint(lawn: Lawn) -> List<Int> {
  under_way = lawn.things.filter_map(thing => thing.packing).filter(each => each.until > lawn.now)
  lawn.free_at.map(minute => max(minute, lawn.now))
    + under_way.map(each => Int(each.packer)).sorted()
    + lawn.things.map(thing => thing.packing.map(packing => max(packing.until, lawn.now)) else -1)
}

test "the estimate is the quickest packing that the rules allow" (seed: Int) {
  (players, max_things) = sim.one_of([(1, 7), (2, 9), (3, 8)])
  lawn = random_lawn(seed, players, max_things)
  seat = Sim.below(players)
  quickest = quickest_by_trying_everything(lawn, seat)
  expect least_packing_time(lawn, seat) == quickest
  expect least_packing_time(lawn, seat, allowed_effort: Sim.below(30)) <= quickest
}

test "the last thing isn't handed to a friend who would finish it late" {
  lawn = random_lawn(-122949000, 3, 8)
  expect least_packing_time(lawn, ann) == 5 and quickest_by_trying_everything(lawn, ann) == 5

  // It would take a minute more if the friends weren't free until their relaxes ended.
  var effort = max_effort
  backlog = Backlog { ..backlog_of(lawn, ann), free_at: lawn.free_at }
  expect not schedule.may_finish(lawn.things, backlog, lawn.now + 5, edit effort)
  expect schedule.may_finish(lawn.things, backlog, lawn.now + 6, edit effort)
}

// A thing of the wanted kind to use. It's the player's own if that will do and they aren't sharing.
fn pick_support(
  lawn: Lawn,
  edit rng: random.Rng,
  seat: Seat,
  wanted: Kind?,
  is_sharing: Bool,
) -> ThingId? {
  kind = try wanted
  usable = List.filled_by(lawn.things.size, id => Size(id)).filter(id => {
    lawn.things[id].kind == kind and (kind.room == 0 or lawn.room_on(id) > 0)
  })

  own = usable.filter(id => lawn.things[id].owner == seat)
  rng.choice(if is_sharing or own.is_empty() { usable } else { own })
}

// A picnic as friends would really lay it, with most of each hamper out. The seed also decides how
// readily they use each other's things, and whether they've begun to pack and to relax.
fn full_picnic(seed: Int, players: Size) -> Lawn {
  var rng = random.new(seed), lawn = Lawn(players)
  sharing_percent = rng.between(0, 100)
  for _ in 0..rng.between(7, 10) {
    for seat in 0..players {
      var kinds = copy Kind.all[..]
      rng.shuffle(edit kinds)
      for kind in kinds {
        is_sharing = rng.below(100) < sharing_percent
        rests_on = pick_support(lawn, edit rng, seat, kind.base(), is_sharing)
        needs = pick_support(lawn, edit rng, seat, kind.need(), is_sharing)
        lawn.lay(seat, kind, rests_on, needs) catch _ { continue }
        break
      }
    }

    lawn.tick()
  }

  for _ in 0..max(rng.between(-3, 5), 0) {
    for seat in 0..players {
      if not lawn.is_free(seat) { continue }
      if rng.below(2) == 0 and most_urgent(lawn, seat) is some(id) {
        lawn.pack(seat, id)
      } else {
        lawn.relax(seat, rng.between(1, 8))
      }
    }

    lawn.tick()
  }

  lawn
}

// Whether the friends really can clear the owner's things in that time. The search suggests the
// moves, but the lawn has to accept each one, so a wrong suggestion can't make this true. No play
// beats the estimate, which is proved, so an estimate that can be met is the least possible.
fn can_be_cleared(start: Lawn, owner: Seat, minutes: Int) -> Bool {
  var lawn = copy start
  deadline = lawn.now + minutes
  while lawn.now < deadline {
    for seat in 0..lawn.free_at.size {
      lawn.get_up(seat) catch _ {}
      if lawn.is_free(seat) { help(edit lawn, seat, owner, deadline) }
    }

    lawn.tick()
  }

  lawn.things.all(thing => thing.owner != owner or thing.is_away(deadline))
}

// Packs something that keeps the deadline in reach, or else waits for a minute.
fn help(edit lawn: Lawn, seat: Seat, owner: Seat, deadline: Int) {
  for job in backlog_of(lawn, owner).jobs.sorted_by(job => -job.lead) {
    var next = copy lawn, effort = Int.max_value()
    next.pack(seat, job.id) catch _ { continue }
    if next.free_at[seat] + job.lead <= deadline
        and schedule.may_finish(next.things, backlog_of(next, owner), deadline, edit effort) {
      lawn = next
      return
    }
  }

  lawn.relax(seat, 1)
}

// These seeds are fixed because the search still gives up on a rare position (README.md).
test "with most of their hampers out, friends can pack in just the time that they're told" {
  set_time_limit(120s)
  players = each(2..=6)
  for seed in 0..40 {
    lawn = full_picnic(seed, players)
    expect lawn.things.size >= 5 * players
    for seat in 0..players {
      expect can_be_cleared(lawn, seat, least_packing_time(lawn, seat))
    }
  }
}

test "whenever the search doesn't give up, the friends can really finish by then" (seed: Int) {
  set_time_limit(120s)
  players = 2 + Sim.below(5)
  lawn = full_picnic(seed, players)
  seat = Sim.below(players)
  var effort = max_effort
  deadline = earliest_deadline(lawn, seat, edit effort)
  if effort > 0 { expect can_be_cleared(lawn, seat, deadline - lawn.now) }
}

// A full picnic in which about half of the friends have just lain back, some for a long time.
fn lazy_picnic(seed: Int, players: Size) -> Lawn {
  var rng = random.new(-seed), lawn = full_picnic(seed, players)
  for seat in 0..players {
    if lawn.is_free(seat) and rng.below(2) == 0 { lawn.relax(seat, rng.between(1, 15)) }
  }

  lawn
}

// With no limit on its effort, the search is proved to find the least time.
test "whoever is relaxing, and for however long, the time is the least possible" {
  set_time_limit(120s)
  players = each(2..=6)
  for seed in 0..200 {
    lawn = lazy_picnic(seed, players)
    for seat in 0..players {
      expect least_packing_time(lawn, seat) == least_packing_time(lawn, seat, Int.max_value())
    }
  }
}

// Each of the last four is too low at an effort of 100,000, and the last two are even at 250,000.
// The search gives up on some that are harder still, as in `pile_up` and scenes/tangle.tests.
test "twelve hard picnics get their least time" {
  set_time_limit(120s)
  (lawn, seat, least) = each(
    (full_picnic(328, 3), 2, 14),
    (full_picnic(471, 4), 3, 12),
    (full_picnic(192, 5), 0, 12),
    (full_picnic(279, 6), 1, 12),
    (lazy_picnic(3066, 3), 0, 14),
    (lazy_picnic(911, 5), 3, 11),
    (lazy_picnic(1615, 4), 1, 12),
    (lazy_picnic(2536, 6), 3, 10),
    (lazy_picnic(3572, 3), 2, 15),
    (lazy_picnic(384, 5), 0, 13),
    (lazy_picnic(74, 4), 1, 13),
    (lazy_picnic(0, 6), 3, 9),
  )
  expect least_packing_time(lawn, seat) == least
  expect can_be_cleared(lawn, seat, least) and not can_be_cleared(lawn, seat, least - 1)
}

// Six friends lay their things in the same order, each on and with the first that will do. That
// leaves many ways to pack that are equally good, so the search often gives up.
fn pile_up(seed: Int) -> Lawn {
  var rng = random.new(seed), lawn = Lawn(6), kinds = copy Kind.all[..]
  rng.shuffle(edit kinds)
  for _ in 0..9 {
    for seat in 0..6 {
      for kind in kinds {
        rests_on = first_support(lawn, kind.base())
        lawn.lay(seat, kind, rests_on, first_support(lawn, kind.need())) catch _ { continue }
        break
      }
    }

    lawn.tick()
  }

  lawn
}

fn first_support(lawn: Lawn, wanted: Kind?) -> ThingId? {
  for id, thing in lawn.things {
    if thing.kind == wanted and (thing.kind.room == 0 or lawn.room_on(id) > 0) { return id }
  }

  none
}

test "however hard the picnic, the search leaves a connection memory to spare" (seed: Int) {
  set_time_limit(120s)
  lawn = pile_up(seed)
  limits = tasks.Limits { memory: talk.options.limits.memory / 2 }
  for seat in 0..6 {
    expect tasks.isolated(limits: limits, () => least_packing_time(lawn, seat)) > 0
  }
}

test "a cake on a plate is more urgent than a cup that needs a flask" {
  lawn = spread(1, [
    (ann, :blanket, none, none),
    (ann, :plate, 0, none),
    (ann, :knife, 0, none),
    (ann, :flask, 0, none),
    (ann, :cup, 0, 3),
    (ann, :cake, 1, 2),
  ])
  expect most_urgent(lawn, ann) == 5
}

// The things that have been laid out, what depends on what, and whose hands are busy. Time is in
// whole minutes from the start of the picnic.
import ./kinds { Kind }

// A player's position in the circle.
pub type Seat = Size

// A thing's position in `Lawn.things`. If it's packed and laid out again, it gets a new one.
pub type ThingId = Size

// A thing stops earning at `from`, but it's in the way, and can get wet, right up to `until`.
pub data Packing { packer: Seat, from: Int, until: Int }

pub data Thing {
  kind: Kind,
  owner: Seat,
  rests_on: ThingId?,
  needs: ThingId?,
  packers: List<Seat>,  // its owner, and everyone whose things it's in the way of
  laid_at: Int,
  packing: Packing? = none,
}

pub fn Thing.depends_on(self, other: ThingId) -> Bool { @rests_on == other or @needs == other }

pub fn Thing.is_away(self, minute: Int) -> Bool {
  @packing is some(packing) and packing.until <= minute
}

pub type Lawn {
  pub readonly now: Int = 0,
  pub readonly free_at: List<Int>,  // for each seat, when that player can next move
  pub readonly things: List<Thing> = [],
  pub readonly packing_up: Set<Seat> = Set(),
}
  claim @now >= 0
  claim every id, thing in @things {
    (if thing.rests_on is some(base) { base < id }) and (if thing.needs is some(need) { need < id })
  }

  // Nobody starts to pack a thing until all that rested on it or needed it is fully away.
  claim every upper in @things {
    every id, lower in @things {
      if upper.rests_on == id or upper.needs == id {
        if lower.packing is some(second) {
          upper.packing is some(first) and first.until <= second.from
        }
      }
    }
  }

  // A thing may be packed by its owner, and by those who may pack what it depends on.
  claim every thing in @things {
    thing.packers.has(thing.owner) and every seat in thing.packers {
      seat < @free_at.size
        and (seat == thing.owner
          or may_pack(@things, seat, thing.rests_on)
          or may_pack(@things, seat, thing.needs))
    }
  }
  claim every upper in @things {
    every id, lower in @things {
      if upper.depends_on(id) {
        every seat in lower.packers { upper.packers.has(seat) }
      }
    }
  }

  // Packing takes its full time, and keeps the packer busy throughout.
  claim every thing in @things {
    if thing.packing is some(packing) {
      thing.packers.has(packing.packer)
        and packing.until == packing.from + thing.kind.packing_time
        and thing.laid_at <= packing.from <= @now
        and packing.until <= @free_at[packing.packer]
        and (if @now < packing.until { packing.until == @free_at[packing.packer] })
    }
  }

  // So does laying, which takes a minute.
  claim every thing in @things {
    thing.laid_at <= @now and thing.laid_at < @free_at[thing.owner]
  }

  // Nobody packs two things at once.
  claim every i, one in @things {
    every j, other in @things {
      if i != j and one.packing is some(a) and other.packing is some(b) and a.packer == b.packer {
        a.until <= b.from or b.until <= a.from
      }
    }
  }

  // No thing holds more than it has room for.
  claim every id, thing in @things { things_on(@things, id, @now) <= thing.kind.room }

  // A player's thing comes out again only once it's fully away, so they never have two of a kind.
  claim every j, again in @things {
    every i, first in @things {
      if i < j and first.owner == again.owner and first.kind == again.kind {
        first.packing is some(packing) and packing.until <= again.laid_at
      }
    }
  }

  // Each thing has the base and the need that its kind calls for.
  claim every thing in @things {
    is_of_kind(@things, thing.rests_on, thing.kind.base())
      and is_of_kind(@things, thing.needs, thing.kind.need())
  }

  claim every method { follows(old self, self) }

// Whether any of a thing is still on the lawn, even if someone is packing it.
pub spec fn is_out(thing: Thing, now: Int) -> Bool {
  match thing.packing {
    some(packing) => now < packing.until
    none => true
  }
}

spec fn things_on(things: [Thing], base: ThingId, now: Int) -> Int {
  things.count(thing => thing.rests_on == base and is_out(thing, now))
}

spec fn is_of_kind(things: [Thing], support: ThingId?, wanted: Kind?) -> Bool {
  match support {
    some(id) => id < things.size and wanted == things[id].kind
    none => wanted is none
  }
}

// Whether the rules let a player lay a thing there.
spec fn may_lay(lawn: Lawn, seat: Seat, kind: Kind, rests_on: ThingId?, needs: ThingId?) -> Bool {
  things = lawn.things
  seat < lawn.free_at.size
    and lawn.free_at[seat] <= lawn.now
    and (every thing in things {
      if thing.owner == seat and thing.kind == kind { not is_out(thing, lawn.now) }
    })
    and is_of_kind(things, rests_on, kind.base())
    and is_of_kind(things, needs, kind.need())
    and (every packer in lawn.packing_up {
      not may_pack(things, packer, rests_on) and not may_pack(things, packer, needs)
    })
    and (if needs is some(needed) { things[needed].packing is none })
    and if rests_on is some(base) {
      things[base].packing is none and things_on(things, base, lawn.now) < things[base].kind.room
    }
}

pub spec fn may_pack(things: [Thing], seat: Seat, support: ThingId?) -> Bool {
  support is some(id) and id < things.size and things[id].packers.has(seat)
}

// Whether the player is in a relax that would go on past the end of this minute.
pub spec fn is_in_long_relax(lawn: Lawn, seat: Seat) -> Bool {
  seat < lawn.free_at.size and lawn.free_at[seat] > lawn.now + 1 and every thing in lawn.things {
    if thing.packing is some(packing) and packing.packer == seat { packing.until <= lawn.now }
  }
}

// The first minute in which the player could move, even by getting up.
pub spec fn first_chance(lawn: Lawn, seat: Seat) -> Int {
  minute = lawn.free_at.get(seat) else return lawn.now
  if is_in_long_relax(lawn, seat) { lawn.now + 1 } else { max(minute, lawn.now) }
}

// What any amount of play keeps true: the past stays as it was, nobody moves again in a minute that
// they've used, and new packing begins only once its packer could be free.
pub spec fn follows(before: Lawn, later: Lawn) -> Bool {
  later.now >= before.now
    and later.free_at.size == before.free_at.size
    and later.things.size >= before.things.size
    and (every seat in 0..before.free_at.size {
      first_chance(later, seat) >= first_chance(before, seat)
    })
    and every id, thing in before.things { is_same_thing(before, thing, later.things[id]) }
}

pub spec fn is_same_thing(before: Lawn, was: Thing, later: Thing) -> Bool {
  later.kind == was.kind
    and later.owner == was.owner
    and later.rests_on == was.rests_on
    and later.needs == was.needs
    and later.packers == was.packers
    and later.laid_at == was.laid_at
    and if was.packing is none and later.packing is some(packing) {
      packing.packer < before.free_at.size and packing.from >= first_chance(before, packing.packer)
    } else {
      later.packing == was.packing
    }
}

// Each method keeps `follows`, so by this, any number of them in a row does too.
pub proof fn follows_chains(first: Lawn, second: Lawn, third: Lawn) {
  require follows(first, second), follows(second, third)
  claim follows(first, third)
}

pub type Refusal =
  | busy
  | already_out(Kind)
  | lacks_base(Kind)
  | lacks_need(Kind)
  | no_room(ThingId)
  | being_packed(ThingId)
  | not_in_your_way(ThingId)
  | blocked(ThingId)
  | nothing_out
  | no_relax
  | closed(id: ThingId, packer: Seat)

pub fn Lawn.new(players: Size) -> Lawn { Lawn { free_at: List.filled(players, 0) } }

pub fn Lawn.is_free(self, seat: Seat) -> Bool { @free_at[seat] <= @now }

// When the player could next move, if they got up from any relax. Laying takes only a minute, so a
// longer wait is either packing or a relax.
pub fn Lawn.soonest_free_at(self, seat: Seat) -> Int {
  claim max(result, @now) == first_chance(self, seat)

  if @free_at[seat] <= @now + 1 or @is_packing(seat) { @free_at[seat] } else { @now + 1 }
}

fn Lawn.is_packing(self, seat: Seat) -> Bool {
  @things.any(thing => thing.packing?.packer == seat and not thing.is_away(@now))
}

// Finds the player's thing of this kind, unless it's in their hamper.
pub fn Lawn.find(self, owner: Seat, kind: Kind) -> ThingId? {
  @things.find_where(
    thing => thing.owner == owner and thing.kind == kind and not thing.is_away(@now)
  )
}

// Whether any of the player's things isn't fully away.
pub fn Lawn.has_things_out(self, seat: Seat) -> Bool {
  @things.any(thing => thing.owner == seat and not thing.is_away(@now))
}

// How many more things could rest on this one.
pub fn Lawn.room_on(self, id: ThingId) -> Int {
  claim result == @things[id].kind.room - things_on(@things, id, @now)

  @things[id].kind.room - @things.count(thing => thing.rests_on == id and not thing.is_away(@now))
}

// Whether anything still rests on this thing or needs it.
pub fn Lawn.is_blocked(self, id: ThingId) -> Bool {
  @things.any(thing => thing.depends_on(id) and not thing.is_away(@now))
}

// A thing is closed while it belongs to a player who's packing up, or is in their way. This returns
// the first such player in the circle.
pub fn Lawn.closed_for(self, id: ThingId) -> Seat? {
  @things[id].packers.filter(seat => @packing_up.has(seat)).min()
}

// Whether `id` is a thing of the wanted kind that's out and staying out, or neither is given.
fn Lawn.supplies(self, id: ThingId?, wanted: Kind?) -> Bool {
  if id is some(at) {
    wanted == @things[at].kind and @things[at].packing is none
  } else {
    wanted is none
  }
}

// Laying a thing out takes a minute.
pub fn Lawn.lay(edit self, seat: Seat, kind: Kind, rests_on: ThingId?, needs: ThingId?) {
  claim succeeds == may_lay(old self, seat, kind, rests_on, needs)
  claim if succeeds { old @free_at[seat] <= @now and @free_at[seat] == @now + 1 }
  claim if succeeds {
    laid = @things[old @things.size]
    @things == old @things + [laid]
      and (laid.owner, laid.kind, laid.rests_on, laid.needs) == (seat, kind, rests_on, needs)
      and laid.laid_at == @now
      and laid.packing is none
  }

  claim if fails { identical(self, old self) }

  if not @is_free(seat) { fail Refusal.busy }
  if @find(seat, kind) is not none { fail Refusal.already_out(kind) }
  if not @supplies(rests_on, kind.base()) { fail Refusal.lacks_base(kind) }
  if not @supplies(needs, kind.need()) { fail Refusal.lacks_need(kind) }
  if rests_on is some(base) and @room_on(base) <= 0 { fail Refusal.no_room(base) }
  if rests_on is some(base) and @closed_for(base) is some(packer) {
    fail Refusal.closed(base, packer)
  }

  if needs is some(needed) and @closed_for(needed) is some(packer) {
    fail Refusal.closed(needed, packer)
  }

  var packers: List<Seat> = [seat]
  if rests_on is some(base) { packers = merged(packers, @things[base].packers) }
  if needs is some(needed) { packers = merged(packers, @things[needed].packers) }
  @things.push(Thing { kind, owner: seat, rests_on, needs, packers, laid_at: @now })
  @free_at[seat] = @now + 1
}

fn merged(seats: [Seat], more: [Seat]) -> List<Seat> {
  seats + more.filter(seat => not seats.has(seat))
}

// Why the player couldn't start to pack this thing now, if there's a reason.
pub fn Lawn.packing_refusal(self, seat: Seat, id: ThingId) -> Refusal? {
  if not @is_free(seat) { return :busy }
  if @things[id].packing is not none { return :being_packed(id) }
  if not @things[id].packers.has(seat) { return :not_in_your_way(id) }
  if @is_blocked(id) { return :blocked(id) }
  none
}

pub fn Lawn.pack(edit self, seat: Seat, id: ThingId) {
  // It's refused only for one of these reasons.
  claim succeeds
    == (old @free_at[seat] <= @now
      and old @things[id].packing is none
      and (old @things[id]).packers.has(seat)
      and every other in old @things {
        if other.depends_on(id) { other.is_away(@now) }
      })

  claim if succeeds {
    @things[id].packing is some(packing) and packing.packer == seat and packing.from == @now
  }

  claim if fails { identical(self, old self) }

  if @packing_refusal(seat, id) is some(refusal) { fail refusal }

  until = @now + @things[id].kind.packing_time
  @things[id].packing = Packing { packer: seat, from: @now, until }
  @free_at[seat] = until
}

pub fn Lawn.relax(edit self, seat: Seat, minutes: Int) {
  require minutes >= 1
  claim succeeds == (old @free_at[seat] <= @now)

  if not @is_free(seat) { fail Refusal.busy }
  @free_at[seat] = @now + minutes
}

// Ends the player's relax at the end of this minute.
pub fn Lawn.get_up(edit self, seat: Seat) {
  soonest = @soonest_free_at(seat)
  if soonest == @free_at[seat] { fail Refusal.no_relax }
  @free_at[seat] = soonest
}

// This takes no time, so the player packs their first thing on the same turn.
pub fn Lawn.start_packing_up(edit self, seat: Seat) {
  claim succeeds == any thing in @things { thing.owner == seat and is_out(thing, @now) }
  claim if succeeds { @packing_up.has(seat) }

  if not @has_things_out(seat) { fail Refusal.nothing_out }
  @packing_up.add(seat)
}

pub fn Lawn.finish_packing_up(edit self, seat: Seat) { @packing_up.swap_remove(seat) }

pub fn Lawn.tick(edit self) { @now += 1 }

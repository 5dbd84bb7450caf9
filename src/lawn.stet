// The things that have been laid out, what depends on what, and whose hands are busy. Time is in
// whole minutes from the start of the picnic.
import ./kinds { Kind }

// A player's position in the circle.
pub type Seat = Size

// A thing's position in `Lawn.things`. If it's packed and laid out again, it gets a new one.
pub type ThingId = Size

// A thing stops earning at `from`, but it's in the way, and can get wet, right up to `until`.
pub data Packing { packer: Seat, from: Int, until: Int }

pub data Thing {
  kind: Kind,
  owner: Seat,
  rests_on: ThingId?,
  needs: ThingId?,
  packers: List<Seat>,  // its owner, and everyone whose things it's in the way of
  laid_at: Int,
  packing: Packing? = none,
}

pub fn Thing.depends_on(self, other: ThingId) -> Bool { @rests_on == other or @needs == other }

pub fn Thing.is_away(self, minute: Int) -> Bool {
  @packing is some(packing) and packing.until <= minute
}

pub type Lawn {
  pub readonly now: Int = 0,
  pub readonly free_at: List<Int>,  // for each seat, when that player can next move
  pub readonly things: List<Thing> = [],
}

pub type Refusal =
  | busy
  | already_out(Kind)
  | lacks_base(Kind)
  | lacks_need(Kind)
  | no_room(ThingId)
  | being_packed(ThingId)
  | not_in_your_way(ThingId)
  | blocked(ThingId)

pub fn Lawn.new(players: Size) -> Lawn { Lawn { free_at: List.filled(players, 0) } }

pub fn Lawn.is_free(self, seat: Seat) -> Bool { @free_at[seat] <= @now }

// Finds the player's thing of this kind, unless it's in their hamper.
pub fn Lawn.find(self, owner: Seat, kind: Kind) -> ThingId? {
  @things.find_where(
    thing => thing.owner == owner and thing.kind == kind and not thing.is_away(@now)
  )
}

// How many more things could rest on this one.
pub fn Lawn.room_on(self, id: ThingId) -> Int {
  @things[id].kind.room - @things.count(thing => thing.rests_on == id and not thing.is_away(@now))
}

// Whether anything still rests on this thing or needs it.
pub fn Lawn.is_blocked(self, id: ThingId) -> Bool {
  @things.any(thing => thing.depends_on(id) and not thing.is_away(@now))
}

// Whether `id` is a thing of the wanted kind that's out and staying out, or neither is given.
fn Lawn.supplies(self, id: ThingId?, wanted: Kind?) -> Bool {
  if id is some(at) {
    wanted == @things[at].kind and @things[at].packing is none
  } else {
    wanted is none
  }
}

// Laying a thing out takes a minute.
pub fn Lawn.lay(edit self, seat: Seat, kind: Kind, rests_on: ThingId?, needs: ThingId?) {
  if not @is_free(seat) { fail Refusal.busy }
  if @find(seat, kind) is not none { fail Refusal.already_out(kind) }
  if not @supplies(rests_on, kind.base()) { fail Refusal.lacks_base(kind) }
  if not @supplies(needs, kind.need()) { fail Refusal.lacks_need(kind) }
  if rests_on is some(base) and @room_on(base) <= 0 { fail Refusal.no_room(base) }

  var packers: List<Seat> = [seat]
  if rests_on is some(base) { packers = merged(packers, @things[base].packers) }
  if needs is some(needed) { packers = merged(packers, @things[needed].packers) }
  @things.push(Thing { kind, owner: seat, rests_on, needs, packers, laid_at: @now })
  @free_at[seat] = @now + 1
}

fn merged(seats: [Seat], more: [Seat]) -> List<Seat> {
  seats + more.filter(seat => not seats.has(seat))
}

// Why the player couldn't start to pack this thing now, if there's a reason.
pub fn Lawn.packing_refusal(self, seat: Seat, id: ThingId) -> Refusal? {
  if not @is_free(seat) { return :busy }
  if @things[id].packing is not none { return :being_packed(id) }
  if not @things[id].packers.has(seat) { return :not_in_your_way(id) }
  if @is_blocked(id) { return :blocked(id) }
  none
}

pub fn Lawn.pack(edit self, seat: Seat, id: ThingId) {
  if @packing_refusal(seat, id) is some(refusal) { fail refusal }

  until = @now + @things[id].kind.packing_time
  @things[id].packing = Packing { packer: seat, from: @now, until }
  @free_at[seat] = until
}

pub fn Lawn.relax(edit self, seat: Seat, minutes: Int) {
  require minutes >= 1

  if not @is_free(seat) { fail Refusal.busy }
  @free_at[seat] = @now + minutes
}

pub fn Lawn.tick(edit self) { @now += 1 }

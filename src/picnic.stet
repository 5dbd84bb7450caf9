// One game: whose turn it is, how the clock runs on to the storm, and who scores what.
import ./estimate
import ./kinds { Kind }
import ./lawn { Lawn, Refusal, Seat, Thing, ThingId, follows, is_in_long_relax, is_out }
import ./promise { keeps_promises }
import ./weather { Weather }

pub const soaking_penalty = 5

pub type Minutes = Int where 1 <= it <= weather.latest_storm

pub type Move =
  | lay(kind: Kind, rests_on: ThingId?, needs: ThingId?)
  | pack(ThingId)
  | relax(Minutes)
  | start_packing_up
  | finish_packing_up

pub data OutOfTurn {}

// The weather is private, so that other modules learn of it only by the barometer and the rain.
pub type Picnic { weather: Weather, pub readonly lawn: Lawn }
  claim @lawn.now <= @weather.storm

  // No play changes the storm's hour, or any reading of the barometer.
  claim every method { identical(@weather, old @weather) }
  claim every method { follows(old @lawn, @lawn) }

  // No play makes a player who's packing up miss their "on your own" time.
  claim every method { keeps_promises(old @lawn, @lawn) }

  // Until it rains, there's always someone who can move.
  claim @lawn.now == @weather.storm or any minute in @lawn.free_at { minute <= @lawn.now }

// Whether two picnics have the same storm and the same readings.
pub spec fn has_same_weather(before: Picnic, later: Picnic) -> Bool {
  identical(later.weather, before.weather)
}

// Whether the player's next turn comes before the rain.
pub spec fn has_turn_left(picnic: Picnic, seat: Seat) -> Bool {
  picnic.lawn.free_at.get(seat) is some(minute)
    and max(minute, picnic.lawn.now) < picnic.weather.storm
}

// Whether a player who had a turn to come still has that same turn, and so has made no move.
pub spec fn leaves_alone(before: Picnic, later: Picnic, seat: Seat) -> Bool {
  if has_turn_left(before, seat) {
    has_turn_left(later, seat)
      and later.lawn.free_at.get(seat) == before.lawn.free_at.get(seat)
      and later.lawn.packing_up.has(seat) == before.lawn.packing_up.has(seat)
  }
}

// Whether two picnics are both dry, with the same lawn and the same readings so far. Their storms
// and their later readings may differ.
pub spec fn differ_only_in_the_future(one: Picnic, other: Picnic) -> Bool {
  now = one.lawn.now
  identical(one.lawn, other.lawn)
    and now < min(one.weather.storm, other.weather.storm)
    and every minute in 0..=now {
      one.weather.forecast(minute) == other.weather.forecast(minute)
    }
}

pub fn Picnic.new(players: Size, weather: Weather) -> Picnic {
  require players >= 1

  Picnic { weather, lawn: Lawn(players) }
}

pub fn Picnic.is_raining(self) -> Bool { @lawn.now >= @weather.storm }

// When the barometer said at this minute that the rain would come. Nobody may read ahead.
pub fn Picnic.forecast(self, minute: Int) -> Int {
  require 0 <= minute <= @lawn.now
  claim (result - @weather.storm).abs() <= 8

  @weather.forecast(minute)
}

// Who moves next, or none once it's raining. In each minute, everyone whose hands are free gets a
// move, and the first of those moves passes around the circle.
pub fn Picnic.turn(self) -> Seat? {
  claim (result is none) == (@lawn.now == @weather.storm)
  claim if result is some(seat) {
    seat < @lawn.free_at.size and @lawn.free_at[seat] <= @lawn.now
  }

  // No free player is passed over.
  claim if result is some(seat) {
    every other, minute in @lawn.free_at {
      if minute <= @lawn.now { place_in_line(@lawn, seat) <= place_in_line(@lawn, other) }
    }
  }

  if @is_raining() { none } else { first_free_seat(@lawn) }
}

// How many players come before this one in the current minute, if everyone is free.
spec fn place_in_line(lawn: Lawn, seat: Seat) -> Int {
  players = lawn.free_at.size
  first = lawn.now % max(players, 1)
  if seat >= first { seat - first } else { seat + players - first }
}

pub fn first_free_seat(lawn: Lawn) -> Seat? {
  first = lawn.now % lawn.free_at.size
  for seat in first..lawn.free_at.size {
    if lawn.is_free(seat) { return seat }
  }

  for seat in 0..first {
    if lawn.is_free(seat) { return seat }
  }

  none
}

// Makes a move, and runs the clock on until someone can make another or the storm breaks.
pub fn Picnic.play(edit self, seat: Seat, move: Move) {
  claim if (old self).turn() != seat { fails OutOfTurn }
  claim if fails { identical(self, old self) }

  // What a move does, or why it's refused, depends only on the lawn.
  claim if (old self).turn() == seat {
    match outcome(old @lawn, seat, move) {
      :made(next) => succeeds
        and identical(@lawn.things, next.things)
        and identical(@lawn.free_at, next.free_at)
        and identical(@lawn.packing_up, next.packing_up)
      :refused(refusal) => fails Refusal(why) and why == refusal
    }
  }

  // A move that takes time uses up the player's minute, and getting up can't give that back.
  claim if succeeds and move is not :start_packing_up | :finish_packing_up {
    @lawn.free_at[seat] > old @lawn.now
  }

  // The clock stops at the first minute in which anyone is free, and never skips a turn.
  claim @lawn.now == old @lawn.now or every minute in @lawn.free_at { minute >= @lawn.now }
  claim every other: Seat { other == seat or leaves_alone(old self, self, other) }

  if @turn() != seat { fail OutOfTurn {} }

  make_move(edit @lawn, seat, move)
  spec moved = @lawn
  while @lawn.now < @weather.storm and @lawn.free_at.all(minute => minute > @lawn.now) {
    @lawn.tick()
  }

  proof promise.clock_keeps_promises(old @lawn, moved, @lawn)
}

// Cuts the player's relax short. This isn't a move, and happens during someone else's turn.
pub fn Picnic.get_up(edit self, seat: Seat) {
  claim succeeds == is_in_long_relax(old @lawn, seat)
  claim if fails { identical(self, old self) }

  // The player's next turn is in the next minute, and nobody else's is moved or taken.
  claim if succeeds {
    @lawn.free_at == (old @lawn.free_at).with_item_at(seat, @lawn.now + 1)
  }

  claim @turn() == (old self).turn()

  // The clock, the things and the points stay as they were.
  claim @lawn.now == old @lawn.now
  claim identical(@lawn.things, old @lawn.things)
  claim identical(@lawn.packing_up, old @lawn.packing_up)
  claim every player in 0..@lawn.free_at.size {
    score_of(self, player) == score_of(old self, player)
  }

  @lawn.get_up(seat)
}

fn make_move(edit lawn: Lawn, seat: Seat, move: Move) {
  claim follows(old lawn, lawn) and lawn.now == old lawn.now
  claim if fails { identical(lawn, old lawn) }
  claim if succeeds { promise.is_fair_move(old lawn, lawn) }

  // Packing up can't be taken back.
  if lawn.packing_up.has(seat) and move != automatic_move(lawn, seat) { fail Refusal.busy }

  match move {
    :lay(kind, rests_on, needs) => lawn.lay(seat, kind, rests_on, needs)
    :pack(id) => lawn.pack(seat, id)
    :relax(minutes) => lawn.relax(seat, minutes)
    :start_packing_up => lawn.start_packing_up(seat)
    :finish_packing_up => lawn.finish_packing_up(seat)
  }
}

// The move that's made for a player who's packing up, dozing or absent.
pub fn automatic_move(lawn: Lawn, seat: Seat) -> Move {
  if lawn.packing_up.has(seat) and not lawn.has_things_out(seat) { return :finish_packing_up }
  if estimate.most_urgent(lawn, seat) is some(id) { :pack(id) } else { :relax(1) }
}

type Outcome = made(Lawn) | refused(Refusal)

// This is for claims, which can't call a function that edits.
fn outcome(lawn: Lawn, seat: Seat, move: Move) -> Outcome {
  var next = copy lawn
  make_move(edit next, seat, move) catch refusal { return :refused(refusal) }
  :made(next)
}

pub fn Picnic.is_soaked(self, id: ThingId) -> Bool {
  claim result
    == (@lawn.now == @weather.storm and match @lawn.things[id].packing {
      some(packing) => packing.from + @lawn.things[id].kind.packing_time > @weather.storm
      none => true
    })

  @is_raining() and not @lawn.things[id].is_away(@lawn.now)
}

// A thing earns from the minute that it's laid until someone starts to pack it.
spec fn minutes_out(thing: Thing, now: Int) -> Int {
  match thing.packing {
    some(packing) => packing.from - thing.laid_at
    none => now - thing.laid_at
  }
}

// Its own joy for each minute, and a point a minute for each friend's thing directly above or
// below.
spec fn earned(things: [Thing], id: Int, now: Int) -> Int {
  thing = things.get(id) else return 0
  base_owner = thing.rests_on.map(base => things.get(base)?.owner else thing.owner) else thing.owner
  thing.kind.joy * minutes_out(thing, now)
    + (if base_owner != thing.owner { minutes_out(thing, now) } else { 0 })
    + things.sum(upper => {
      if upper.rests_on == id and upper.owner != thing.owner { minutes_out(upper, now) } else { 0 }
    })
}

// What a thing adds to a player's score. A soaked one loses all that it earned, and 5 points more.
spec fn worth(picnic: Picnic, seat: Seat, id: Int) -> Int {
  now = picnic.lawn.now
  thing = picnic.lawn.things.get(id) else return 0
  if thing.owner != seat { return 0 }
  if now == picnic.weather.storm and is_out(thing, now) { return -5 }
  earned(picnic.lawn.things, id, now)
}

spec fn score_of(picnic: Picnic, seat: Seat) -> Int {
  range_list(0, picnic.lawn.things.size).sum(id => worth(picnic, seat, id))
}

fn minutes_enjoyed(lawn: Lawn, thing: Thing) -> Int {
  (thing.packing?.from else lawn.now) - thing.laid_at
}

// Whether the thing rests on a friend's, which earns each of the two an extra point a minute.
fn is_on_a_friends(lawn: Lawn, thing: Thing) -> Bool {
  thing.rests_on is some(base) and lawn.things[base].owner != thing.owner
}

// The points that a thing has earned so far, whether or not it has been soaked.
pub fn earnings(lawn: Lawn, id: ThingId) -> Int {
  claim result == earned(lawn.things, id, lawn.now)
  claim result >= 0

  thing = lawn.things[id]
  joy = thing.kind.joy + if is_on_a_friends(lawn, thing) { 1 } else { 0 }
  hosted = lawn.things.filter(upper => upper.rests_on == id and is_on_a_friends(lawn, upper))
  joy * minutes_enjoyed(lawn, thing) + hosted.sum(upper => minutes_enjoyed(lawn, upper))
}

pub fn Picnic.score(self, seat: Seat) -> Int {
  claim result == score_of(self, seat)

  // Nobody is in debt before the rain, or after it if they packed everything in time.
  claim if @lawn.now < @weather.storm or every thing in @lawn.things {
    if thing.owner == seat { not is_out(thing, @lawn.now) }
  } {
    result >= 0
  }

  var total = 0
  for id, thing in @lawn.things {
    invariant total == range_list(0, id).sum(each => worth(self, seat, each))

    if thing.owner == seat {
      total += if @is_soaked(id) { -soaking_penalty } else { earnings(@lawn, id) }
    }
  }

  total
}

// Everyone's score, by seat.
pub fn Picnic.scores(self) -> List<Int> {
  claim result.size == @lawn.free_at.size
  claim every seat, points in result { points == score_of(self, seat) }

  List.filled_by(@lawn.free_at.size, seat => @score(seat))
}

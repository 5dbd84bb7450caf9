import random
import ./kinds { Kind }
import ./lawn { Lawn }
import ./random_play { allowed_move, names }
import ./weather { Weather }

// The model of the scores. It hands out points a minute at a time, and shares no code with them.
type Ledger { minutes: Int = 0, points: List<Int> = [] }

// Pays for each minute that has passed since the last move.
fn Ledger.catch_up(edit self, lawn: Lawn) {
  @points.grow_to(lawn.things.size, 0)
  while @minutes < lawn.now {
    for id, thing in lawn.things {
      if thing.packing is not none { continue }
      @points[id] += thing.kind.joy
      if thing.rests_on is some(base) and lawn.things[base].owner != thing.owner {
        @points[id] += 1
        @points[base] += 1
      }
    }

    @minutes += 1
  }
}

fn Ledger.total(self, lawn: Lawn, seat: Seat, soaked: [ThingId]) -> Int {
  var total = 0
  for id, thing in lawn.things {
    if thing.owner == seat {
      total += if soaked.has(id) { -5 } else { @points[id] }
    }
  }

  total
}

fn points_text(points: Int) -> Text { points.with_noun("point", "points") }

// What everyone should be told when the storm breaks.
fn Ledger.results(self, lawn: Lawn, storm: Int) -> List<Text> {
  soaked = List
    .filled_by(lawn.things.size, id => Size(id))
    .filter(id => (lawn.things[id].packing?.until else storm + 1) > storm)
  var lines: List<Text> = ["{clock(storm)}  The storm breaks!"]
  lines.push(if soaked.is_empty() { "Nothing got soaked." } else { "Soaked:" })
  for id in soaked {
    thing = lawn.things[id]
    lost = points_text(@points[id])
    lines.push("  {names[thing.owner]}'s {thing.kind.name}, which loses its {lost} and 5 more")
  }

  lines.push("Scores:")
  totals = List.filled_by(lawn.free_at.size, seat => @total(lawn, seat, soaked))
  var place = 1
  for total in reverse Set.of(totals).keys().sorted() {
    for seat, each in totals {
      if each == total { lines.push("  {place}. {names[seat]}, {points_text(total)}") }
    }

    place += totals.count(each => each == total)
  }

  lines
}

test "the points, packing times and soaked things that players are told are the true ones" (
  seed: Int,
) {
  var rng = random.new(seed)
  players = rng.between(1, 6)
  packs_from = rng.between(0, 50)
  var game = Game(names[..players], Weather(seed)), ledger = Ledger {}
  while game.picnic.turn() is some(seat) {
    lawn = game.picnic.lawn
    told = prompt(game, seat)
    expect told.contains("You have {points_text(ledger.total(lawn, seat, []))}.")
    minutes = estimate.least_packing_time(lawn, seat)
    together = rehearse(lawn, seat, :everyone).lawn.now
    alone = rehearse(lawn, seat, :alone).lawn.now
    least = "Packing takes at least {minutes} min, to {clock(lawn.now + minutes)}."
    expect lawn.now + minutes <= together <= alone
    expect told.ends_with(
      if minutes == 0 {
        "You have nothing to pack."
      } else if alone == lawn.now + minutes {
        least
      } else {
        "{least} If all pack up: {clock(together)}. On your own: {clock(alone)}."
      }
    )

    totals = List.filled_by(players, at => "{names[at]} {ledger.total(lawn, at, [])}")
    expect overview(game, none, is_paused: false).contains("Points: {totals.join(", ")}.")

    if game.is_mover_packing_up() {
      _ = game.play_automatically()
    } else if lawn.now < packs_from {
      _ = game.play(seat, allowed_move(game, edit rng, :any_move))
    } else {
      _ = game.play(seat, :pack_next) catch _ { game.play(seat, :relax(1)) }
    }

    ledger.catch_up(game.picnic.lawn)
  }

  expect results(game) == ledger.results(game.picnic.lawn, Weather(seed).storm).join("\n")
}

test "friends who tie share a place, and the next place is skipped" {
  var game = Game(names[..3], Weather(2))
  for seat in 0..2 { _ = game.play(seat, :lay(:kite, none, none)) }
  _ = game.play(2, :relax(60))
  for seat in [1, 0] { _ = game.play(seat, :pack_next) }
  while game.picnic.turn() is some(seat) { _ = game.play(seat, :relax(60)) }
  expect results(game).ends_with("  1. ann, 2 points\n  1. bob, 2 points\n  3. cat, 0 points")
}

// Whether the thing belongs to one of these players, or rests on or needs one that's closed.
fn is_closed(lawn: Lawn, id: ThingId?, packing_up: Set<Seat>) -> Bool {
  thing = lawn.things[id else return false]
  packing_up.has(thing.owner)
    or is_closed(lawn, thing.rests_on, packing_up)
    or is_closed(lawn, thing.needs, packing_up)
}

// Whether a lay on this thing is refused because of the thing itself.
fn is_refused_as_base(lawn: Lawn, seat: Seat, id: ThingId) -> Bool {
  kind = Kind.all.first_where(kind => kind.base() == lawn.things[id].kind) else return true
  var trial = copy lawn
  need = lawn.things.find_where(thing => thing.kind == kind.need() and thing.packing is none)
  trial.lay(seat, kind, id, need) catch refusal {
    return refusal is :no_room(base) | :closed(base, _) and base == id or refusal is :lacks_base(_)
  }

  false
}

test "a look offers room only where a lay would find it, and shows all that's closed" (seed: Int) {
  var rng = random.new(seed), packing_up = Set<Seat>()

  // The last player only relaxes, so his whole hamper is there to try lays with.
  idler = Size(rng.between(1, 5))
  var game = Game(names[..idler + 1], Weather(seed))
  while game.picnic.turn() is some(seat) {
    if game.is_mover_packing_up() {
      if game.play_automatically()
          == "{clock(game.picnic.lawn.now)}  {names[seat]} has packed up." {
        packing_up.swap_remove(seat)
      }
    } else if seat != idler {
      _ = game.play(seat, allowed_move(game, edit rng, :any_move))
      if game.is_mover_packing_up() and game.picnic.turn() == seat { packing_up.add(seat) }
    } else {
      expect_true_look(game, idler, packing_up)
      _ = game.play(idler, :relax(1))
    }
  }
}

fn expect_true_look(game: Game, idler: Seat, packing_up: Set<Seat>) {
  lawn = game.picnic.lawn
  look = overview(game, none, is_paused: false)
  lines = look.lines()
  for id, thing in lawn.things {
    if thing.is_away(lawn.now) { continue }
    row = lines.first_where(line => line.trim().starts_with("{game.scene().label(id)} "))
      else panic("a thing has no row")
    if row.contains("room for") { expect not is_refused_as_base(lawn, idler, id) }

    closed = thing.packing is none and is_closed(lawn, id, packing_up)
    expect row.ends_with(", closed") == closed
    expect row.contains("room for")
      == (thing.packing is none and not closed and lawn.room_on(id) > 0)
  }

  packers = names.filter(name => packing_up.any(seat => names[seat] == name))
  expect look.contains("Packing up") == not packers.is_empty()
  if not packers.is_empty() {
    expect look.contains("\nPacking up: {packers.join(", ")}.\nPoints: ")
  }
}

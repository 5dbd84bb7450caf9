const ann = 0
const bob = 1
const cat = 2

// It's 14:02, and ann's blanket holds her chess, and bob's chess and flask.
fn crowded_blanket(players: Size) -> Lawn {
  var grass = Lawn(players)
  grass.lay(ann, :blanket, none, none)
  grass.lay(bob, :chess, 0, none)
  grass.tick()
  grass.lay(bob, :flask, 0, none)
  grass.lay(ann, :chess, 0, none)
  grass.tick()
  grass
}

// When the player's things would be away if all packed up, and on their own.
fn times(grass: Lawn, seat: Seat) -> (Int, Int) {
  (rehearse(grass, seat, :everyone).lawn.now, rehearse(grass, seat, :alone).lawn.now)
}

expect times(Lawn(2), ann) == (0, 0)
expect times(crowded_blanket(2), ann) == (14, 16)
expect times(crowded_blanket(2), bob) == (6, 8)

test "of two equally urgent things, the earlier laid is packed first" {
  expect rehearse(crowded_blanket(2), ann, :alone).packed == [1, 3, 2, 0]
}

test "the friend whose turn comes first in the minute has first pick" {
  var grass = crowded_blanket(2)
  expect rehearse(grass, bob, :everyone).lawn.things[1].packing?.packer == ann
  grass.tick()
  expect rehearse(grass, bob, :everyone).lawn.things[1].packing?.packer == bob
}

test "packing that has begun runs its course, and isn't listed" {
  var grass = crowded_blanket(2)
  grass.pack(ann, 1)
  expect times(grass, bob) == (6, 6)
  expect rehearse(grass, bob, :everyone).packed == [2]
}

test "a relax runs its course, even past the latest storm" {
  var grass = crowded_blanket(2)
  grass.relax(ann, 60)
  expect times(grass, ann) == (70, 76)
  expect times(grass, bob) == (8, 8)
}

test "a thing that isn't in the player's way isn't listed, and isn't waited for" {
  var grass = crowded_blanket(3)
  grass.lay(cat, :kite, none, none)
  grass.tick()
  grass.relax(cat, each(1, 40))
  expect rehearse(grass, ann, :everyone).packed.sorted() == [0, 1, 2, 3]
  expect times(grass, ann) == (15, 17)
}

const ann = 0
const bob = 1
const cat = 2

// It's 14:02, and ann's blanket holds her chess, and bob's chess and flask.
fn crowded_blanket(players: Size) -> Lawn {
  var lawn = Lawn(players)
  lawn.lay(ann, :blanket, none, none)
  lawn.lay(bob, :chess, 0, none)
  lawn.tick()
  lawn.lay(bob, :flask, 0, none)
  lawn.lay(ann, :chess, 0, none)
  lawn.tick()
  lawn
}

// When the player's things would be away if all packed up, and on their own.
fn times(lawn: Lawn, seat: Seat) -> (Int, Int) {
  (rehearse(lawn, seat, :everyone).lawn.now, rehearse(lawn, seat, :alone).lawn.now)
}

expect times(Lawn(2), ann) == (0, 0)
expect times(crowded_blanket(2), ann) == (14, 16)
expect times(crowded_blanket(2), bob) == (6, 8)

test "of two equally urgent things, the earlier laid is packed first" {
  expect rehearse(crowded_blanket(2), ann, :alone).packed == [1, 3, 2, 0]
}

test "the friend whose turn comes first in the minute has first pick" {
  var lawn = crowded_blanket(2)
  expect rehearse(lawn, bob, :everyone).lawn.things[1].packing?.packer == ann
  lawn.tick()
  expect rehearse(lawn, bob, :everyone).lawn.things[1].packing?.packer == bob
}

test "packing that has begun runs its course, and isn't listed" {
  var lawn = crowded_blanket(2)
  lawn.pack(ann, 1)
  expect times(lawn, bob) == (6, 6)
  expect rehearse(lawn, bob, :everyone).packed == [2]
}

test "a relax runs its course, even past the latest storm" {
  var lawn = crowded_blanket(2)
  lawn.relax(ann, 60)
  expect times(lawn, ann) == (70, 76)
  expect times(lawn, bob) == (8, 8)
}

test "a thing that isn't in the player's way isn't listed, and isn't waited for" {
  var lawn = crowded_blanket(3)
  lawn.lay(cat, :kite, none, none)
  lawn.tick()
  lawn.relax(cat, each(1, 40))
  expect rehearse(lawn, ann, :everyone).packed.sorted() == [0, 1, 2, 3]
  expect times(lawn, ann) == (15, 17)
}

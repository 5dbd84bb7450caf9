import ./weather { storm_at }

const ann = 0
const bob = 1

test "the first move of each minute passes around the circle, and the busy are skipped" {
  var picnic = Picnic(3, storm_at(30)), turns = List<(Int, Int)>()
  for _ in 0..8 {
    seat = picnic.turn() else panic("it's raining")
    turns.push((picnic.lawn.now, seat))
    picnic.play(seat, :relax(if seat == bob { 2 } else { 1 }))
  }

  expect turns == [(0, 0), (0, 1), (0, 2), (1, 2), (1, 0), (2, 2), (2, 0), (2, 1)]
}

test "nobody moves out of turn, or in the rain" {
  var picnic = Picnic(2, storm_at(30))
  expect picnic.play(bob, :relax(1)) fails OutOfTurn {}
  picnic.play(ann, :relax(60))
  picnic.play(bob, :relax(60))
  expect picnic.lawn.now == 30 and picnic.is_raining()
  expect picnic.play(each(ann, bob), :relax(1)) fails OutOfTurn {}
}

test "a thing that's packed as the rain starts is dry, and one a minute later is soaked" {
  (start, score) = each((26, 52), (27, 54), (28, -5), (29, -5))
  var picnic = Picnic(1, storm_at(30))
  picnic.play(ann, :lay(:kite, none, none))
  picnic.play(ann, :relax(start - 1))
  picnic.play(ann, :pack(0))
  if not picnic.is_raining() { picnic.play(ann, :relax(60)) }
  expect picnic.score(ann) == score
  expect picnic.is_soaked(0) == (score < 0)
}

test "a thing on a friend's earns both of them a point more each minute" {
  var picnic = Picnic(2, storm_at(30))
  picnic.play(ann, :lay(:blanket, none, none))
  picnic.play(bob, :lay(:chess, 0, none))
  picnic.play(bob, :relax(9))
  picnic.play(ann, :relax(19))
  picnic.play(bob, :pack(1))
  picnic.play(bob, :relax(60))
  expect picnic.lawn.now == 20
  expect picnic.score(ann) == 20 + 10 and picnic.score(bob) == (4 + 1) * 10

  // The blanket's loss takes its extra points with it, and leaves the chess set's alone.
  picnic.play(ann, :relax(60))
  expect picnic.score(ann) == -5 and picnic.score(bob) == 50
}

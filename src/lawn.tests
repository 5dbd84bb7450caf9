const ann = 0
const bob = 1
const cat = 2

fn Lawn.pass(edit self, minutes: Int) {
  for _ in 0..minutes { @tick() }
}

// Lays a thing out, waits for that to finish, and returns its id.
fn Lawn.put(
  edit self,
  seat: Seat,
  kind: Kind,
  on: ThingId? = none,
  using: ThingId? = none,
) -> ThingId {
  @lay(seat, kind, on, using)
  @tick()
  @things.size - 1
}

test "a thing can't be packed until what rests on it is fully away" {
  var lawn = Lawn(2)
  blanket = lawn.put(ann, :blanket)
  chess = lawn.put(bob, :chess, blanket)
  expect lawn.pack(ann, blanket) fails :blocked(_)

  lawn.pack(bob, chess)
  lawn.pass(3)
  expect lawn.pack(ann, blanket) fails :blocked(_)
  expect lawn.pack(ann, chess) fails :being_packed(_)
  lawn.tick()
  lawn.pack(ann, blanket)
  expect lawn.things[blanket].packing == Packing { packer: ann, from: 6, until: 10 }
}

test "a thing can't be packed while another needs it, even from another blanket" {
  var lawn = Lawn(2)
  flask = lawn.put(ann, :flask, lawn.put(ann, :blanket))
  cup = lawn.put(bob, :cup, lawn.put(bob, :blanket), flask)
  expect lawn.pack(ann, flask) fails :blocked(_)

  lawn.pack(ann, cup)
  lawn.tick()
  lawn.pack(ann, flask)
}

test "a friend's thing may be packed only by those whose way it's in" {
  var lawn = Lawn(3)
  blanket = lawn.put(ann, :blanket)
  knife = lawn.put(ann, :knife, blanket)
  plate = lawn.put(bob, :plate, blanket)
  cake = lawn.put(cat, :cake, plate, knife)
  kite = lawn.put(cat, :kite)
  expect lawn.things[cake].packers == [cat, bob, ann]
  expect lawn.pack(ann, kite) fails :not_in_your_way(_)
  expect lawn.pack(cat, plate) fails :not_in_your_way(_)
  lawn.pack(ann, cake)
}

test "a thing has to have the base and the need that its kind calls for" {
  var lawn = Lawn(2)
  blanket = lawn.put(ann, :blanket)
  flask = lawn.put(ann, :flask, blanket)
  expect lawn.lay(ann, :plate, none, none) fails :lacks_base(_)
  expect lawn.lay(ann, :plate, flask, none) fails :lacks_base(_)
  expect lawn.lay(ann, :kite, blanket, none) fails :lacks_base(_)
  expect lawn.lay(ann, :cup, blanket, none) fails :lacks_need(_)

  lawn.pack(ann, flask)
  expect lawn.lay(bob, :cup, blanket, flask) fails :lacks_need(_)
}

test "nothing can be laid on a thing that's being packed" {
  var lawn = Lawn(2)
  blanket = lawn.put(ann, :blanket)
  lawn.pack(ann, blanket)
  expect lawn.lay(bob, :plate, blanket, none) fails :lacks_base(_)
}

test "a blanket has room for four, and a packed thing can come out again" {
  var lawn = Lawn(2)
  blanket = lawn.put(ann, :blanket)
  plate = lawn.put(ann, :plate, blanket)
  for kind in [Kind.knife, :flask, :chess] { _ = lawn.put(bob, kind, blanket) }
  expect lawn.lay(bob, :plate, blanket, none) fails :no_room(_)
  expect lawn.lay(ann, :plate, blanket, none) fails :already_out(_)

  lawn.pack(ann, plate)
  lawn.tick()
  lawn.lay(ann, :plate, blanket, none)
}

test "a busy player can do nothing else" {
  var lawn = Lawn(1)
  kite = lawn.put(ann, :kite)
  lawn.relax(ann, 2)
  lawn.tick()
  expect lawn.lay(ann, :blanket, none, none) fails :busy
  expect lawn.pack(ann, kite) fails :busy
  expect lawn.relax(ann, 1) fails :busy
}

test "getting up ends a relax at the end of the minute, unless it would end by then anyway" {
  var lawn = Lawn(2)
  lawn.relax(ann, 6)
  lawn.relax(bob, 5)
  lawn.pass(4)
  lawn.get_up(ann)
  expect lawn.free_at == [5, 5]
  expect lawn.get_up(each(ann, bob)) fails :no_relax
}

test "nobody gets up from their own turn, from laying, or from packing even a friend's thing" {
  var lawn = Lawn(3)
  chess = lawn.put(bob, :chess, lawn.put(ann, :blanket))
  lawn.pack(ann, chess)
  lawn.lay(bob, :kite, none, none)
  lawn.pass(each(0..=4))
  expect lawn.get_up(each(ann, bob, cat)) fails :no_relax
}

test "a player can get up while a friend packs their thing, and after packing of their own" {
  var lawn = Lawn(2)
  chess = lawn.put(bob, :chess, lawn.put(ann, :blanket))
  lawn.pack(bob, lawn.put(bob, :kite))
  lawn.pass(3)
  lawn.pack(ann, chess)
  lawn.relax(bob, 9)
  lawn.get_up(bob)
  expect lawn.now == 6 and lawn.free_at == [10, 7]
}

test "what's in the way of a player who's packing up is closed, but can still be packed" {
  var lawn = Lawn(3)
  blanket = lawn.put(ann, :blanket)
  plate = lawn.put(bob, :plate, blanket)
  flask = lawn.put(bob, :flask, blanket)
  open = lawn.put(cat, :blanket)
  lawn.start_packing_up(ann)
  expect lawn.lay(cat, :knife, blanket, none) fails :closed(0, 0)
  expect lawn.lay(cat, :cup, open, flask) fails :closed(2, 0)
  lawn.lay(cat, :knife, open, none)
  lawn.pack(bob, plate)
}

test "a thing that's closed for two players names the first in the circle" {
  var lawn = Lawn(3)
  plate = lawn.put(cat, :plate, lawn.put(bob, :blanket))
  lawn.start_packing_up(cat)
  expect lawn.closed_for(plate) == cat and lawn.closed_for(0) is none
  lawn.start_packing_up(bob)
  expect lawn.closed_for(plate) == bob
}

import ./help

expect parse(" JOIN Hill  Ann ") == :join("hill", "ann")
expect parse(" Say  Is that RAIN? ") == :ask(:say("Is that RAIN?"))
expect parse("relax") == :ask(:play(:relax(1)))
expect parse("relax 60") == :ask(:play(:relax(60)))
expect parse(" Pack  UP ") == :ask(:play(:pack_up))
expect parse(" Get  UP ") == :ask(:get_up)
expect parse("pack up's cake") == :ask(:play(:pack(Mention { owner: :friend("up"), kind: :cake })))
expect parse("pack cake") == :ask(:play(:pack(Mention { owner: none, kind: :cake })))

test "a friend's thing can be named in full or by its owner" {
  line = each("lay cake on bob with my knife", "lay cake on bob's plate with my knife")
  plate = Mention { owner: :friend("bob"), kind: :plate }
  expect parse(line) == :ask(:play(:lay(:cake, plate, Mention { owner: :me, kind: :knife })))
}

test "a friend can't take a name that a move would misread, though a picnic can" {
  word = each("my", "the", "with", "cake")
  expect parse("join hill {word}") fails Refused { .. }
  expect parse("join {word} myra") == :join(word, "myra")
}

// The names are every word that the game teaches its players.
test "whatever name a friend may join under, a move can use it for their things" {
  for name in Set.of("my on with {help.rules()} {help.hamper()}".lower_ascii().words().list()) {
    :join(_, joined) = (parse("join hill {name}") catch _ { continue }) else panic("not a join")
    plate = Mention { owner: :friend(joined), kind: :plate }
    knife = Mention { owner: :friend(joined), kind: :knife }
    expect parse("lay cake on {name} with {name}") == :ask(:play(:lay(:cake, plate, knife)))
    expect parse("pack {name}'s plate") == :ask(:play(:pack(plate)))
  }
}

test "a line that isn't a command is refused" {
  line = each(
    "join hill",
    "join hill ann:",
    "join hill {"a".repeat(21)}",
    "lay piano",
    "lay cake on",
    "lay cake under bob",
    "lay kite on bob",
    "lay",
    "lay the",
    "lay kite on the grass please",
    "pack the",
    "pack the up",
    "pack bob's big cake",
    "say",
    "say hi\r14:05  The storm breaks!",
    "get",
    "get up bob",
    "relax 0",
    "relax 61",
    "relax 99999999999999999999",
  )
  expect parse(line) fails Refused { .. }
}

test "a kite that's laid on a friend is refused because it goes on the grass" {
  expect parse("lay kite on ann") fails Refused {
    why: "The kite goes on the grass. Type: lay kite",
  }
}

test "of several things that are wrong with a lay, a base or a need that isn't taken is named" {
  (line, why) = each(
    ("lay kite on with bob", "The kite goes on the grass. Type: lay kite"),
    ("lay kite on the grass with bob", "You need nothing to go with the kite. Type: lay kite"),
    ("lay plate under bob with", "You need nothing to go with the plate. Type: lay plate"),
    ("lay cake under bob with", lay_usage),
  )
  expect parse(line) fails Refused(refused) and refused.why == why
}

test "naming a base or a need that a thing doesn't take is refused with a line that works" {
  kind = each(Kind.all)
  (preposition, taken) = each(("on", kind.base()), ("with", kind.need()))
  line = "lay {kind.name} {preposition} {each("ann", "ann's plate", "grass", "the grass")}"
  if taken is not none { return }
  if line.ends_with(" on the grass") {
    expect parse(line) == parse("lay {kind.name}")
    return
  }

  why = {
    _ = parse(line)
    ""
  } catch refused {
    refused.why
  }

  expect why.ends_with("Type: lay {kind.name}")
}

test "no line makes the parser panic" (start: u8, rest: Text) {
  starts = ["", "join ", "lay cake ", "lay cake on ", "pack ", "relax ", "say", " SAY "]
  _ = parse("{starts[Int(start) % starts.size]}{rest}") catch _ { return }
}

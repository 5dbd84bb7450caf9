import random
import ./random_play { random_line }
import ./weather { storm_at }

fn new_game() -> Game { Game(["ann", "bob"], Weather(1)) }

// Types the line for whoever's turn it is, and returns the news or the refusal. A command that
// isn't a move gets no reply.
fn Game.enter(edit self, line: Str) -> Text {
  command = commands.parse(line) catch refused { return refused.why }
  :ask(:play(order)) = command else return ""
  @play(@picnic.turn() else panic("it's raining"), order) catch refused { refused.why }
}

// Enters moves that are separated by commas, and expects each to be made.
fn Game.set_up(edit self, moves: Str) {
  for line in moves.split(',') { expect @enter(line).starts_with("14:0") }
}

// The turns go ann, bob, bob, ann, ann, bob and so on.
test "a thing goes on its owner's base if that has room, and otherwise on a friend's" {
  var game = new_game()
  expect game.enter("lay plate") == "There's no blanket out to use."
  expect game.enter("lay blanket") == "14:00  ann lays the blanket on the grass."
  expect game.enter("lay knife") == "14:00  bob lays the knife on ann's blanket."
  game.set_up("lay blanket, lay plate")
  expect game.enter("lay cake") == "14:02  ann lays the cake on ann's plate, with bob's knife."
  expect game.enter("lay cake") == "There's no room on ann's plate."
  expect game.enter("lay plate") == "14:02  bob lays the plate on bob's blanket."
  expect game.enter("lay chess on ann") == "14:03  bob lays the chess on ann's blanket."
  game.set_up("lay flask")
  expect game.enter("lay cup") == "14:04  ann lays the cup on bob's blanket, with ann's flask."
}

test "a refusal says what's wrong, and costs no turn" {
  var game = new_game()
  game.set_up("lay blanket, lay plate, lay kite, lay chess")
  expect game.enter("pack blanket")
    == "You can't pack ann's blanket yet. In the way: bob's plate, ann's chess."
  expect game.enter("pack bob's kite")
    == "You can't pack bob's kite, which isn't in the way of your things."
  expect game.enter("pack cake") == "The cake is in ann's hamper."
  expect game.enter("pack eve's cake") == "Nobody called eve is playing."
  expect game.enter("lay cup on bob's plate with my chess")
    == "Lay the cup on a blanket that's staying out."
  expect game.enter("lay chess") == "You've already taken out your chess."
  expect game.play(1, :relax(1)) fails Refused { why: "It isn't your turn." }
  expect game.enter("pack bob's plate") == "14:02  ann packs bob's plate, until 14:03."
}

test "a bare pack takes the thing that holds up the most" {
  var game = new_game()
  expect game.enter("pack") == "There's nothing that you can pack right now."
  game.set_up("lay kite, relax 60, lay blanket, lay plate")
  expect game.enter("pack") == "14:03  ann packs ann's plate, until 14:04."
}

test "packing up needs something out, and can't be taken back" {
  var game = new_game()
  expect game.enter("pack up") == "You have nothing to pack."
  game.set_up("lay blanket, relax 60, lay kite")
  expect game.enter("pack up") == "14:02  ann starts packing up."
  expect game.enter(each("lay plate", "relax", "pack kite", "pack up")) == "Your hands are full."
  expect game.play_automatically() == "14:02  ann packs ann's blanket, until 14:06."
}

test "a player whose last thing a friend is packing may pack up, and waits for it in silence" {
  var game = new_game()
  game.set_up("lay blanket, lay flask, relax, pack bob's flask")
  expect game.enter("pack up") == "14:02  bob starts packing up."
  expect game.play_automatically() is none
  expect game.play_automatically() == "14:03  bob has packed up."
  expect game.enter("lay kite") == "14:03  bob lays the kite on the grass."
}

// ann lays these on her blanket while bob relaxes, and then starts to pack up. It's bob's turn.
fn after_ann_packs_up(kinds: [Str]) -> Game {
  var game = new_game()
  game.set_up("lay blanket, relax {kinds.size + 1}")
  for kind in kinds { game.set_up("lay {kind}") }
  if game.picnic.turn() == 1 { game.set_up("relax") }
  expect game.enter("pack up").ends_with("ann starts packing up.")
  _ = game.play_automatically()
  game
}

fn closed(label: Str) -> Text {
  "ann is packing up, so nothing more can go on or with {label}."
}

test "a closed base is named before a closed need, and closed things are passed over" {
  var game = after_ann_packs_up(["chess", "plate", "knife"])
  expect game.enter("lay cake") == closed("ann's plate")
  for line in ["lay blanket", "lay plate"] { expect game.enter(line).contains("bob lays") }
  expect game.enter("lay cake") == closed("ann's knife")
}

test "a lay that has something else wrong with it is refused as ever" {
  var game = after_ann_packs_up(["chess", "plate", "knife", "flask"])
  expect game.enter("lay plate") == "There's no room on ann's blanket."
  expect game.enter("lay candles") == "There's no cake out to use."
  expect game.enter("lay cup on ann's plate") == "Lay the cup on a blanket that's staying out."
  game.set_up("lay blanket, lay plate")
  expect game.enter("lay plate on ann") == "You've already taken out your plate."
}

test "an open need is chosen over the player's own closed one" {
  var game = Game(["ann", "bob", "cat"], Weather(1))
  moves = "lay blanket, lay flask, lay blanket, relax 2, lay flask, lay chess, relax 60, pack up"
  game.set_up(moves)
  _ = game.play_automatically()
  expect game.enter("lay cup on cat with my flask") == closed("bob's flask")
  expect game.enter("lay cup") == "14:03  bob lays the cup on cat's blanket, with cat's flask."
}

test "a closed base with room is what's refused, when the open one is full" {
  var game = Game(["ann", "bob", "cat"], Weather(1))
  moves = """
    lay blanket, lay blanket, lay plate on bob, lay knife, lay knife on bob, lay chess,
    lay flask on bob, pack up
    """
  game.set_up(moves)
  _ = game.play_automatically()
  expect game.enter("lay plate") == closed("ann's blanket")
}

test "while three friends relax, dan is told the time that he needs if they get up" {
  var game = Game(["ann", "bob", "cat", "dan", "eve", "fay"], Weather(1))
  moves = """
    lay kite, lay blanket, lay knife on bob, lay knife on bob, lay flask on bob, lay plate on bob,
    lay kite, lay kite, lay kite, lay cake on fay with cat, lay kite, lay candles on eve,
    lay blanket, lay plate on cat, lay cup on cat with eve, lay chess on cat, lay flask on cat,
    lay cake on dan with cat, lay blanket, lay plate on dan, lay flask on dan, lay blanket,
    lay plate on ann, lay candles on bob, lay chess on ann, lay blanket, lay plate on fay,
    lay chess on fay, lay cake on bob with dan, lay candles on cat, lay cake on ann with cat,
    lay chess on ann, lay cup on fay with fay, lay plate on ann, lay flask on dan,
    lay knife on fay, lay knife on dan, lay candles on fay, relax 1, lay cake on cat with dan,
    lay kite, lay candles on dan, relax 4, relax 1, relax 1, lay blanket, relax 4,
    lay cake on eve with eve, lay cup on eve with dan, lay chess on eve, relax 14,
    lay cup on eve with fay, lay cup on eve with eve
    """
  game.set_up(moves)

  expect estimate.least_packing_time(game.picnic.lawn, 3) == 10
  expect estimate.least_packing_time(game.picnic.lawn, 3, Int.max_value()) == 10
}

// The line for a move that's in the news, such as "pack ann's kite" for "… packs ann's kite, …".
fn typed_back(news: Str) -> Text? {
  if news.cut_text(" lays ").1 is some(rest) { return "lay {rest.trim_suffix(".")}" }
  "pack {(try news.cut_text(" packs ").1).cut(',').0}"
}

// A game partway through, among friends of whom some have the game's own words for names.
fn random_game(edit rng: random.Rng) -> Game {
  var game = Game(["ann", "bob", "grass", "on", "up"], storm_at(60))
  for _ in 0..rng.below(300) {
    line = random_line(edit rng)
    if line != "pack up" and game.picnic.lawn.now < 40 { _ = game.enter(line) }
  }

  game
}

test "the news of any lay or pack, typed as a command, makes that same move" (seed: Int) {
  var rng = random.new(seed)
  game = random_game(edit rng)
  for _ in 0..40 {
    var first = copy game, second = copy game
    news = first.enter(random_line(edit rng))
    expect second.enter(typed_back(news) else continue) == news and second == first
  }
}

test "\"the\" before any thing, or a comma before \"with\", changes no move and no refusal" (
  seed: Int,
) {
  var rng = random.new(seed)
  game = random_game(edit rng)
  for _ in 0..40 {
    var words: List<Str> = [if rng.below(3) == 0 { "pack" } else { "lay" }]
    for lead_in in ["", "on", "with"] {
      if rng.below(3) == 0 { continue }
      words.push(lead_in)
      if rng.below(3) == 0 { words.push(["my", "bob", "ann's"][rng.below(3)]) }
      if rng.below(5) > 0 { words.push(Kind.all[rng.below(Kind.all.size)].name) }
    }

    var wordy = ""
    for at, word in words {
      is_thing = Kind.from_name(word) is not none
      wordy += if word == "with" and words[1..at].any(earlier => earlier != "") {
        [" ", ", ", ",", " , "][rng.below(4)]
      } else if is_thing and rng.below(2) == 0 {
        " the "
      } else {
        " "
      }

      wordy += word
    }

    var first = copy game, second = copy game
    expect first.enter(wordy) == second.enter(words.join(" ")) and first == second
  }
}

test "a thing that needs a base is refused on the grass just as it is on a kite" (seed: Int) {
  var rng = random.new(seed), game = random_game(edit rng)
  _ = game.enter("lay kite")
  kite = game.picnic.lawn.things.last_where(thing => thing.kind == :kite and thing.packing is none)
    else return
  wrong_base = "{game.names[kite.owner]}'s kite"
  for kind in Kind.all.filter(kind => kind.base() is not none) {
    for need in ["", " with bob"] {
      expect game.enter("lay {kind.name} on the grass{need}")
        == game.enter("lay {kind.name} on {wrong_base}{need}")
    }
  }
}

// Proves that the storm's hour stays a secret. Each function does the same thing in two games that
// differ only in the weather that's still to come, and returns whether they agreed. Nothing calls
// them.
import ./commands { Order }
import ./game { Game }
import ./lawn { Seat }
import ./picnic { differ_only_in_the_future }
import ./views

spec fn are_twins(one: Game, other: Game) -> Bool {
  identical(one.names, other.names) and differ_only_in_the_future(one.picnic, other.picnic)
}

pub fn readings_agree(one: Game, other: Game, minute: Int) -> Bool fails nothing {
  proved require are_twins(one, other)
  claim result

  views.barometer(one, minute) == views.barometer(other, minute)
}

pub fn prompts_agree(one: Game, other: Game, seat: Seat) -> Bool fails nothing {
  proved require are_twins(one, other)
  claim result

  one.picnic.turn() == other.picnic.turn() and views.prompt(one, seat) == views.prompt(other, seat)
}

pub fn looks_agree(one: Game, other: Game, viewer: Seat?, is_paused: Bool) -> Bool fails nothing {
  proved require are_twins(one, other)
  claim result

  one.picnic.scores() == other.picnic.scores()
    and views.overview(one, viewer, is_paused) == views.overview(other, viewer, is_paused)
}

pub fn plans_agree(one: Game, other: Game, seat: Seat) -> Bool fails nothing {
  proved require are_twins(one, other)
  claim result

  views.plan(one.scene(), seat) == views.plan(other.scene(), seat)
}

// A move gets the same news or the same refusal, and leaves the same lawn unless the rain comes.
pub fn moves_agree(edit one: Game, edit other: Game, seat: Seat, order: Order) -> Bool
    fails nothing {
  proved require are_twins(one, other)
  claim result
  claim one.picnic.is_raining()
    or other.picnic.is_raining()
    or identical(one.picnic.lawn, other.picnic.lawn)

  news = one.play(seat, order) catch refused {
    _ = other.play(seat, order) catch also { return refused.why == also.why }
    return false
  }

  other_news = other.play(seat, order) catch _ { return false }
  news == other_news
}

// So does a move that's made for a player.
pub fn automatic_moves_agree(edit one: Game, edit other: Game) -> Bool fails nothing {
  proved require are_twins(one, other)
  claim result
  claim one.picnic.is_raining()
    or other.picnic.is_raining()
    or identical(one.picnic.lawn, other.picnic.lawn)

  one.play_automatically() == other.play_automatically()
}

// So does getting up, which always leaves the same lawn.
pub fn getting_up_agrees(edit one: Game, edit other: Game, seat: Seat) -> Bool fails nothing {
  proved require are_twins(one, other)
  claim result
  claim identical(one.picnic.lawn, other.picnic.lawn)

  news = one.get_up(seat) catch refused {
    _ = other.get_up(seat) catch also { return refused.why == also.why }
    return false
  }

  other_news = other.get_up(seat) catch _ { return false }
  news == other_news
}

// The terms that Party's claims are stated in. They call none of its methods, so that a slip in one
// can't change the claim too.
part of party

// Whether a game that was on, and still is, has the weather that it had.
pub spec fn keeps_weather(before: Party, later: Party) -> Bool {
  if before.game is some(was) and later.game is some(current) {
    has_same_weather(was.picnic, current.picnic)
  }
}

spec fn waits_for_players(before: Party, later: Party) -> Bool {
  if before.game is some(was) and is_unattended(was, later.guests) {
    identical(later.game, before.game)
  }
}

spec fn is_unattended(current: Game, guests: [Guest]) -> Bool {
  every guest in guests { guest.is_dozing or not current.names.has(guest.name) }
}

// Whether the time that was read is five turn times into a watched pause.
spec fn is_pause_overdue(party: Party, turn_time: Duration) -> Bool {
  party.game is some(current)
    and is_unattended(current, party.guests)
    and (any guest in party.guests { not current.names.has(guest.name) })
    and any Clock.monotonic() returned now { now - party.watched_since >= turn_time * 5 }
}

// Whether this player has dropped, and has a turn before the rain that's to wait for them.
spec fn is_owed_turn(party: Party, seat: Seat) -> Bool {
  party.game is some(current)
    and has_turn_left(current.picnic, seat)
    and not current.picnic.lawn.packing_up.has(seat)
    and seat < current.names.size
    and party.awaited.has(current.names[seat])
    and not is_present(party, seat)
}

spec fn is_present(party: Party, seat: Seat) -> Bool {
  party.game is some(current)
    and any guest in party.guests { current.names.get(seat) == guest.name }
}

// Whether a player who was owed a turn has made no move, and is either still owed it or back.
spec fn keeps_turn(before: Party, later: Party, seat: Seat) -> Bool {
  if is_owed_turn(before, seat) and before.game is some(was) {
    later.game is some(current)
      and identical(current.names, was.names)
      and leaves_alone(was.picnic, current.picnic, seat)
      and (is_owed_turn(later, seat) or is_present(later, seat))
  }
}

spec fn keeps_turns(before: Party, later: Party) -> Bool {
  every seat: Seat { keeps_turn(before, later, seat) }
}

// Whether no move was made for any player who's awaited or awake, unless they're packing up.
spec fn spares_players(before: Party, later: Party) -> Bool {
  identical(later.guests, before.guests) and every seat: Seat {
    if before.game is some(was)
        and was.names.get(seat) is some(name)
        and has_turn_left(was.picnic, seat)
        and not was.picnic.lawn.packing_up.has(seat)
        and (before.awaited.has(name)
          or any guest in before.guests { guest.name == name and not guest.is_dozing }) {
      later.game is some(current)
        and identical(current.names, was.names)
        and identical(later.awaited, before.awaited)
        and leaves_alone(was.picnic, current.picnic, seat)
    }
  }
}

// Whether it's this player's turn, outside a pause, and the time that was read is past its end.
spec fn is_turn_overdue(party: Party, seat: Seat, turn_time: Duration) -> Bool {
  party.game is some(current)
    and not is_unattended(current, party.guests)
    and current.picnic.turn() is some(turn)
    and current.names.get(turn) == current.names.get(seat)
    and any Clock.monotonic() returned now { now - party.turn_since >= turn_time }
}

spec fn has_same_people(before: Party, later: Party) -> Bool {
  identical(later.guests, before.guests)
    and if before.game is some(was) {
      later.game is some(current) and identical(current.names, was.names)
    }
}

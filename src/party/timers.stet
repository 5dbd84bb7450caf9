// How long a turn or a pause may keep someone waiting, and what happens when that runs out.
part of party

pub const watched_pause_turns = 5  // A pause may keep watchers waiting for this many turn times.

// A player who's alone keeps nobody waiting, and nor does a pause with no watcher.
fn Party.is_anyone_waiting(self) -> Bool {
  current = @game else return false
  if @is_paused() {
    @guests.any(guest => not current.names.has(guest.name))
  } else {
    @guests.size > 1 or @is_mover_awaited()
  }
}

pub fn Party.is_held_up(self, turn_time: Duration) -> Bool {
  limit = if @is_paused() { turn_time * watched_pause_turns } else { turn_time }
  Clock.monotonic() - @waiting_since >= limit and @is_anyone_waiting()
}

pub fn Party.end_overdue_wait(edit self, turn_time: Duration) {
  // Only a watcher's long wait lets a game go on without its players, and then the game ends.
  claim if is_pause_overdue(old self, turn_time) {
    @game is none
  } else {
    waits_for_players(old self, self)
  }

  // A player who has dropped loses a turn only when it, or a watched pause, has run out of time.
  claim every seat: Seat {
    keeps_turn(old self, self, seat)
      or is_turn_overdue(old self, seat, turn_time)
      or is_pause_overdue(old self, turn_time)
  }

  if not @is_held_up(turn_time) { return }
  if @is_paused() {
    @awaited.clear()
    return @resume()
  }

  name = @mover() else panic("a game is dropped once it's raining")
  if @awaited.swap_remove(name) { return @call_next_player() }

  edit guest = @guests.first_where(guest => guest.name == name) else panic("no mover")
  guest.is_dozing = true
  @tell_everyone("{name} dozes off, and will pack in their sleep until they type: wake")
  @pause_or_play_without(name)
}

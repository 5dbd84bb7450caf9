// How long a turn or a pause may keep someone waiting, and what happens when that runs out.
part of party

pub const watched_pause_turns = 5  // A pause may keep watchers waiting for this many turn times.

fn Party.start_turn_timer(edit self) { @turn_since = Clock.monotonic() }

fn Party.start_pause_timer(edit self) { @watched_since = Clock.monotonic() }

// Time in which nobody was waiting doesn't count. So if the guest who's about to arrive will be the
// first to wait, for a lone player or in a pause, the count starts now.
fn Party.start_timer_for_newcomer(edit self) {
  if @is_anyone_waiting() { return }
  if @is_paused() { @start_pause_timer() } else { @start_turn_timer() }
}

// A player who's alone keeps nobody waiting, and nor does a pause with no watcher.
fn Party.is_anyone_waiting(self) -> Bool {
  current = @game else return false
  if @is_paused() {
    @guests.any(guest => not current.names.has(guest.name))
  } else {
    @guests.size > 1 or @is_mover_awaited()
  }
}

// Whether the current turn or pause has kept someone waiting for as long as it may.
pub fn Party.is_overdue(self, turn_time: Duration) -> Bool {
  (since, limit) = if @is_paused() {
    (@watched_since, turn_time * watched_pause_turns)
  } else {
    (@turn_since, turn_time)
  }

  Clock.monotonic() - since >= limit and @is_anyone_waiting()
}

pub fn Party.end_overdue_wait(edit self, turn_time: Duration) {
  // Only a watcher's long wait lets a game go on without its players, and then the game ends.
  claim if is_pause_overdue(old self, turn_time) {
    @game is none
  } else {
    waits_for_players(old self, self)
  }

  // A player who has dropped loses a turn only when it, or a watched pause, has run out of time.
  claim every seat: Seat {
    keeps_turn(old self, self, seat)
      or is_turn_overdue(old self, seat, turn_time)
      or is_pause_overdue(old self, turn_time)
  }

  if not @is_overdue(turn_time) { return }
  if @is_paused() { return @play_out_to_the_rain() }

  name = @mover() else panic("a game ends once it's raining")
  if @awaited.has(name) { @stop_waiting_for(name) } else { @put_to_sleep(name) }
}

// No player is present and awake, so with nobody awaited, every move that's left is automatic.
fn Party.play_out_to_the_rain(edit self) {
  @awaited.clear()
  @resume()
}

fn Party.stop_waiting_for(edit self, name: Name) {
  @awaited.swap_remove(name)
  @call_next_player()
}

fn Party.put_to_sleep(edit self, name: Name) {
  edit guest = @guests.first_where(guest => guest.name == name) else panic("no mover")
  guest.is_dozing = true
  @tell_everyone("{name} dozes off, and will pack in their sleep until they type: wake")
  @pause_or_play_without(name)
}

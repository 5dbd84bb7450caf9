# Notes

## Rules that always hold
1. Nothing is packed while another thing rests on it or needs it.
2. My least packing time never exceeds the time I really need, counting friends' things in the way.
   Unless the search gives up, it's exactly that time if everyone helps.
3. The storm's hour never changes, whatever anyone does.
4. The rain soaks exactly the things that weren't fully packed when it came.
5. Nobody moves out of turn, or does two things at once.
6. A friend who leaves, drops or falls silent can't hold up a player who's awake for more than one
   turn time, or a watcher for ever. A player who keeps waking may keep a watcher waiting.
7. Until the rain, nothing that a player is sent depends on the storm's hour, except through the
   barometer's readings so far.
8. No thing holds more than it has room for, and no player has two things of a kind out.
9. A score is what the player's dry things earned, less 5 for each that's soaked.
10. A picnic is paused whenever none of its players is both present and awake. A pause changes
    nothing in the game: the clock, the things, the scores, the readings and the storm's hour are as
    they were when it began.
11. If I type `pack up` at my prompt, my things are all away by my "on your own" time, whatever
    anyone does, unless the rain comes sooner.
12. If everyone with things out packs up from their next turn, nobody gets up, and nothing more is
    laid, `plan` is exactly what happens until the rain.
13. Getting up never cuts laying or packing short, takes a turn from anyone, or gives anyone two
    moves in one minute. It changes nobody's things or points, and doesn't move the clock.
14. No move, look or plan ever costs anyone their connection.
15. If I drop while awake and not packing up, no move is made for me until my turn, or a watched
    pause, has run out of time.

## Other rules
These are the ones that neither SPEC.md nor README.md gives.

**Moves**
- A move can't be taken back, and a refused one costs no turn.
- If you don't say whose base or need to use, it's your own if that will do, and else the earliest
  laid that will. A closed one is passed over, and you're refused if only closed ones would do.
- A lay is refused for a closed thing only if nothing else is wrong with it. The refusal names the
  base if both are closed, and of the players it's closed for, the one who's first in the circle.
- Plain `pack` takes the ready thing that heads the longest chain, and the earliest laid on a tie.
- `pack up` is refused when other moves are, and with nothing of yours out. A thing that a friend is
  still packing counts as out. Packing up ends at your first turn with all of your things away, and
  that turn is then yours to play. If the rain comes first, nobody is told that you've packed up.
- `get up` is refused to a watcher, to a dozing player, before the start, and when it wouldn't bring
  your turn forward. Leaving neither ends a relax nor takes back getting up, and you may get up
  after rejoining.

**What players are told**
- The least packing time counts on help even from a friend who's packing up, and so has no choice of
  moves, or who has left in the middle of a relax.
- The search for that time gives up after a fixed amount of work, which took 0.12 s for a `plan`
  with six friends piled on one host. A time that's too low is then told in the usual words.
- `plan` has no heading if it has no moves. It's refused to a watcher, and before the start.
- A look names those who are packing up in the circle's order, on a line just above the points. In a
  pause, it says so in place of whose turn it is, even to a player whose return ends the pause.
- Part of the barometer's error lasts the whole picnic, so averaging the readings doesn't remove it.
- Friends who tie share a place.

**Timers, pauses and drops**
- A turn is timed from its start, or from when someone joined a player who was alone. `look`,
  `plan`, talk and refused moves buy no more time. The wait for a dropped player is timed in the
  same way.
- When a pause ends, moves are made for anyone absent or dozing, up to a turn that waits for a
  dropped player. The next turn's time then starts afresh, even if it was already waiting for a
  dropped player before the pause.
- The count of a watched pause starts afresh only when the pause ends or the last watcher leaves.
- A connection that the server closes counts as a drop too. The wait is announced each time that it
  begins, in place of any call. If the player comes back during it, she alone is called. If it runs
  out, her moves are made with no more said.
- The last guest's `leave` or `quit` ends a picnic even if a dropped player's turn is still to come.
  The last guest's drop keeps it even if that's a watcher or a dozing player. A refused join doesn't
  stop an empty picnic's count.

**Lines and connections**
- Commands and names ignore case. A name is 1 to 20 letters (a to z), digits or hyphens. A player
  can't be called `my`, `the`, `with` or a thing in the hamper, since a move would misread that.
- In `lay` and `pack`, `the` before any thing's name changes nothing, and nor does a comma before
  `with`. Anything but a blanket or a kite that's laid `on the grass` is refused as for a wrong
  base. Without `the`, `grass` is a friend's name.
- A player who has left still takes up one of the picnic's six places until the rain.
- A connection is closed after a line of over 512 bytes, when it's 64 KB behind in reading, or after
  ten silent minutes outside a picnic. One that has stopped reading may keep its place for a minute.
  After a burst of 40 lines, a connection is slowed to ten a second.

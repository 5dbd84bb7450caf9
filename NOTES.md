# Notes

## Rules that always hold
1. Nothing is packed while another thing rests on it or needs it.
2. My least packing time never exceeds the time I really need, counting friends' things in the way.
   Unless the search gives up, it's exactly that time if everyone helps.
3. The storm's hour never changes, whatever anyone does.
4. The rain soaks exactly the things that weren't fully packed when it came.
5. Nobody moves out of turn, or does two things at once.
6. A friend who leaves, drops or falls silent can't hold up a player who's awake for more than one
   turn time, or a watcher for ever. A player who keeps waking may keep a watcher waiting.
7. Until the rain, nothing that a player is sent depends on the storm's hour, except through the
   barometer's readings so far.
8. No thing holds more than it has room for, and no player has two things of a kind out.
9. A score is what the player's dry things earned, less 5 for each that's soaked.
10. A picnic is paused whenever none of its players is both present and awake. A pause changes
    nothing in the game: the clock, the things, the scores, the readings and the storm's hour are as
    they were when it began.
11. If I type `pack up` at my prompt, my things are all away by my "on your own" time, whatever
    anyone does, unless the rain comes sooner.
12. If everyone with things out packs up from their next turn, nobody gets up, and nothing more is
    laid, `plan` is exactly what happens until the rain.
13. Getting up never cuts laying or packing short, never takes a turn from anyone, and never gives
    anyone two moves in one minute.
14. Getting up changes nobody's things or points, and doesn't move the clock.
15. No move, look or plan ever costs anyone their connection.
16. If I drop while awake and not packing up, no move is made for me until my turn, or a watched
    pause, has run out of time.

## Other rules
- The least packing time assumes that everyone helps as well as the rules allow, even a friend who's
  packing up and so has no choice of moves. So by rule 2, it assumes that whoever is relaxing gets
  up at once, even if they've left. That goes for the least time at the end of a `plan` too.
- The search for that time gives up after a fixed amount of work, which took 0.12 s for a `plan`
  with six friends piled on one host. The time may then be too low, but never too high, and it's
  told in the same words as ever. That's rare, unless many friends pile their things on one host.
- In "if all pack up" and "on your own", nobody gets up, so whatever anyone has begun runs its
  course. Neither stops at the storm. They're shown together, and only if either is later than the
  least time.
- `plan` leaves out packing that has begun, and has no heading if it has no moves. It's private, and
  works out of turn, while dozing and in a pause. It's refused to a watcher, and before the start.
- Plain `pack` takes the ready thing that heads the longest chain, and the earliest laid on a tie.
- `pack up` is refused when other moves are, and with nothing of yours out. A thing that a friend is
  still packing counts as out. Packing up ends at your first turn with all of your things away, and
  that turn is then yours to play. If the rain comes first, nobody is told that you've packed up.
- Packing up survives leaving and rejoining. Meanwhile you're never called or timed, and you count
  as awake if you're present. A pause stops it.
- While you're packing up, your things and all that's in their way are closed. A lay on or with one
  is refused for that only if nothing else is wrong with it. The refusal names the base if both are
  closed, and of the players it's closed for, the one who's first in the circle.
- A look names those who are packing up in the circle's order, on a line just above the points.
- You may pack a friend's thing only if it's in the way of one of yours.
- There are no passwords, and a place is claimed by its name. Anyone who knows a picnic's name can
  join it, start it, or take the place of a player who has left.
- A thing earns from the minute that it's laid until someone starts to pack it. It stays in the way,
  and can be soaked, until that ends. Packing that ends in the storm's own minute is in time.
- A thing that rests directly on a friend's earns each of the two an extra point a minute.
- A packed thing keeps its points, and may be laid out again.
- Nothing can be laid on, or with, a thing that's being packed.
- If you don't say whose base or need to use, it's your own if that will do, and else the earliest
  laid that will. A closed one is passed over, and you're refused if only closed ones would do.
- A move can't be taken back, and only a relax can be cut short. A refused one costs no turn.
- `get up` ends your relax at the end of the current minute, and everyone is told. You then have
  your usual place in the next minute's order. The current turn goes on, and nobody is called again.
- `get up` is refused as a move is to a watcher, to a dozing player and before the start. Otherwise
  it's refused just when it wouldn't bring your turn forward.
- A relax goes on if you leave, and you may get up after rejoining. Getting up can't be taken back,
  even by leaving. The clock never waits for it, so a player who's alone has no chance to get up.
- The first turn of each minute passes around the circle, in the order that friends joined.
- The storm comes from 14:25 to 15:00. The barometer is read every five minutes, the same for all.
  Part of its error lasts the whole picnic, so averaging the readings doesn't remove it.
- Friends who tie share a place. After the rain, anyone can start another picnic with those present.
- Someone who joins during a picnic watches until the next, and takes one of its six places.
- A player who leaves packs automatically, which closes nothing. Their place is kept until the rain,
  for whoever joins under their name.
- A picnic ends when its last guest types `leave` or `quit`, even if a dropped player's turn is
  still to come. If the last guest drops, even a watcher or a dozing player, a picnic that has
  started stays paused for five turn times from then, and ends. Anyone's joining stops that count,
  but a refused join doesn't. While 1,000 empty picnics are kept, any other ends at once.
- A drop is any ending of a connection without `leave` or `quit`, even one that the server closes.
  A player who drops leaves, but her next turn waits for her, unless she was dozing or packing up.
  That's announced each time that the wait begins, in place of any call. If she comes back during
  it, she alone is called. If it runs out, her moves are made with no more said.
- That wait ends when the turn would have run out had she stayed. So it's counted from the turn's
  start, or from the end of a pause, or from when someone joined her if she was playing alone.
- A player who runs out of turn time dozes off, and packs in the same way until they type `wake`.
  `look`, `plan`, talk, refused moves and a friend's getting up buy no more time. Someone who's
  alone is never timed.
- A pause begins before any move is made for the player who has just dozed off or left. When it
  ends, moves are made for anyone absent or dozing, up to a turn that waits for a dropped player.
  The next player has a whole turn time, even if that turn was already waiting before the pause.
- A pause with guests but no watcher has no limit. Once a picnic has been both paused and watched
  for five turn times without a break, it plays out to the rain, and waits for nobody. Only the end
  of the pause, or the last watcher's leaving, starts that count afresh.
- During a pause, a look says so in place of whose turn it is. So does the look that greets a player
  whose return ends the pause.
- Commands and names ignore case. A name is 1 to 20 letters (a to z), digits or hyphens. A player
  can't be called `my`, `the`, `with` or a thing in the hamper, since a move would misread that.
- In `lay` and `pack`, `the` before a thing's name changes nothing, and nor does a comma before
  `with`. A blanket or kite may be laid `on the grass`, and anything else that's laid there is
  refused as for a wrong base. Without `the`, `grass` is a friend's name.
- A connection is closed after a line of over 512 bytes, when it's 64 KB behind in reading, or after
  ten silent minutes outside a picnic. One that has stopped reading may keep its place for a minute.
  After a burst of 40 lines, a connection is slowed to ten a second.

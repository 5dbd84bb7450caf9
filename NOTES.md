# Notes

## Open questions
- **May a player who keeps waking, and never moves, keep a watcher waiting?** Here they may. Each
  `wake` or return ends the pause, which gives them a whole turn time and starts the watcher's count
  afresh. They haven't fallen silent or stayed away, so rule 6 is taken not to cover them.

## Rules that always hold
1. Nothing is packed while another thing rests on it or needs it.
2. My packing estimate never exceeds the time I really need, counting friends' things in the way.
   Unless the search gives up, it's exactly that time if everyone helps.
3. The storm's hour never changes, whatever anyone does.
4. The rain soaks exactly the things that weren't fully packed when it came.
5. Nobody moves out of turn, or does two things at once.
6. A friend who leaves or falls silent can't hold up a player who's awake for more than one turn
   time, or a watcher for ever.
7. Until the rain, nothing that a player is sent depends on the storm's hour, except through the
   barometer's readings so far.
8. No thing holds more than it has room for, and no player has two things of a kind out.
9. A score is what the player's dry things earned, less 5 for each that's soaked.
10. A picnic is paused whenever none of its players is both present and awake. A pause changes
    nothing in the game: the clock, the things, the scores, the readings and the storm's hour are as
    they were when it began.

## Other rules
- The least packing time assumes that everyone helps as well as the rules allow.
- The search for that time gives up after a few hundredths of a second. So on rare occasions the
  time is too low, but never too high, and it's told in the same words as ever.
- You may pack a friend's thing only if it's in the way of one of yours.
- There are no passwords, and a place is claimed by its name. Anyone who knows a picnic's name can
  join it, start it, or take the place of a player who has left.
- A thing earns from the minute that it's laid until someone starts to pack it. It stays in the way,
  and can be soaked, until that ends. Packing that ends in the storm's own minute is in time.
- A thing that rests directly on a friend's earns each of the two an extra point a minute.
- A packed thing keeps its points, and may be laid out again.
- Nothing can be laid on, or with, a thing that's being packed.
- If you don't say whose base or need to use, it's your own if that will do, and else the earliest
  laid that will.
- A move can't be taken back or cut short, even a long relax. A refused one costs no turn.
- The first turn of each minute passes around the circle, in the order that friends joined.
- The storm comes from 14:25 to 15:00. The barometer is read every five minutes, the same for all.
  Part of its error lasts the whole picnic, so averaging the readings doesn't remove it.
- Friends who tie share a place. After the rain, anyone can start another picnic with those present.
- Someone who joins during a picnic watches until the next, and takes one of its six places.
- A player who leaves packs up automatically. Their place is kept until the rain, for whoever joins
  under their name. A picnic ends when its last guest leaves.
- A player who runs out of turn time dozes off, and packs up automatically until they type `wake`.
  Looking, talking and refused moves buy no more time. Someone who's alone is never timed.
- A pause begins before any move is made for the player who has just dozed off or left. When it
  ends, moves are made for anyone absent or dozing, and the next player has a whole turn time.
- A pause with no watcher has no limit. Once a picnic has been both paused and watched for five turn
  times without a break, it plays out to the rain. Only the end of the pause, or the last watcher's
  leaving, starts that count afresh.
- During a pause, a look says so in place of whose turn it is. So does the look that greets a player
  whose return ends the pause.
- Commands and names ignore case. A name is 1 to 20 letters (a to z), digits or hyphens. A player
  can't be called `my`, `with` or a thing in the hamper, since a move would misread that.
- A connection is closed after a line of over 512 bytes, when it's 64 KB behind in reading, or after
  ten silent minutes outside a picnic. After a burst of 40 lines, it's slowed to ten a second.

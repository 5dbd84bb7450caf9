# Reviews

## 2027-01-09, at 1c35dc2
**One bug found.** It's rare: it took a directed search to find the picnic.

### Bug: on a tangled picnic, an allowed command cuts the player off
Run with `--seed 2`. Six players join one picnic as p0 to p5, in that order, and start. On each turn
they type `lay` and what's in their cell, or `relax` if it's empty. p5's last cell is typed as it is.

| | p0 | p1 | p2 | p3 | p4 | p5 |
|-|-|-|-|-|-|-|
| 14:00 | blanket | knife on p0 | plate on p0 | knife on p0 | blanket | knife on p0 |
| 14:01 | | plate on p4 | | blanket | plate on p3 | |
| 14:02 | | | flask on p3 | | cake on p4 with p1 | plate on p3 |
| 14:03 | | blanket | blanket | plate on p3 | | blanket |
| 14:04 | flask on p5 | cup on p1 with p0 | candles on p4 | | | cake on p5 with p5 |
| 14:05 | | cake on p1 with p1 | cup on p1 with p0 | cup on p1 with p2 | cup on p1 with p5 | flask on p4 |
| 14:06 | plate on p2 | | cake on p2 with p1 | | | |
| 14:07 | | | | cake on p3 with p1 | | |
| 14:08 | cake on p0 with p1 | candles on p2 | | | | candles on p1 |
| 14:09 | candles on p3 | | | | candles on p0 | pack p5's cake |

It's then p4's turn at 14:10, and p1 types `plan`.

- **The right answer** is his plan and his packing times. NOTES.md says that `plan` works out of turn
  and that a search that's too long gives up, and this isn't among its reasons to close a connection.
- **What happened:** p1's connection is reset with no reply, and the others get `p1 leaves.` The log
  says `task stopped: Memory (its limit is 8192 KB, and it's using 8213 KB …)`. Each `join` as p1 is
  reset too, until someone has moved, though README.md says that he gets his place back.
- **It can also cost a friend his move.** Have everyone relax for three more minutes before the last
  row, which is then played at 14:12. p5 types `pack p5's cake`, after which it would be p1's turn.
  p5 is cut off, and the others get `p5 leaves.` and `14:12  p5 packs p1's cup, until 14:13.`

### What was tried
- Picnics with many ties, where friends lay in the same order and pile on a neighbor or on one host,
  and picnics bred to make the search work hardest. About 1,000 in which it gives up were replayed
  on the built server. None cut anyone off, and the slowest look took 0.09 s. Breeding for memory
  instead found the bug. Ten hard picnics flooded with looks held up another by under 0.5 s.
- 100 parties at once in real time, with `--turn-time 2s` and random joins, drops and silences: 145
  picnics, 435 dozes, 226 pauses and 62 watched pauses played out, all by the rules and on time.
  The default limits of two and ten minutes were waited out too, and so was the one at the gate.
- Half-closed connections, input after `quit`, telnet's opening bytes, 152 space, control and format
  characters in and around `say`, a full server, a player who stops reading, SIGTERM during a
  picnic, and 250 picnics on one connection.

### For the owner to decide
The five points of the review below still stand.

1. **The least time is too low far more often when friends pile on one host.** Six players lay their
   things in the same order, each on and with the first friend in the circle whose thing will do. In
   600 such picnics with random orders, the search for p0's time gave up in 203, and was a minute too
   low in 34. README.md's figure for other full picnics is 1 in 7,000. With the order blanket, flask,
   plate, chess, knife, kite, cake, candles and a relax, p0 is told at 14:09 that packing takes at
   least 9 min, and the least is 10. SPEC.md allows that, but NOTES.md calls it rare.
2. **A look offers room on a closed thing.** After ann's `pack up`, bob's look still has `room for 3`
   by her blanket, and his `lay plate on ann` is refused. No look says who's packing up, so a player
   who rejoins can't see it.
3. **A player who stops reading keeps her place for a minute.** NOTES.md says that a connection is
   closed when it's 64 KB behind. With over 7 MB of talk sent her way, ann was dropped after 61 s.
4. **The game's own wording is refused oddly.** The news says `lays the kite`, but `pack the kite` and
   `lay plate on the blanket` get `Sorry. Nobody called the is playing.`

## 2027-01-09, at fad2003
**No bug found.**

### What was tried
- 900 random picnics of one to six players on the built server, 40 at a time, against a model written
  for this review. They had lays, packs, relaxes, `get up`, `pack up`, `plan`, drops and rejoins. The
  news, turns, plans, packing times, soaked lists and scores agreed, and every "on your own" time was
  kept. Two picnics were cut short by the model, which didn't expect the comma in "1,014 points".
- 36,000 of the least times in those picnics, with up to six things to pack, matched a brute force.
- Odd names (`up`, `on`, `me`, `7`), half-finished commands, Unicode spaces, emoji, control
  characters, bad UTF-8, CRLF, lines of 512 and 513 bytes, piped input, five players flooding one
  picnic at once, and the smallest and very large values of `--turn-time`.
- The search's giving up, which README.md names. In 15,000 times on new full picnics it gave up six
  times, and a search with nearly 50 times the effort gave the same six answers.

### For the owner to decide
Each of these follows README.md or NOTES.md, but could hurt a player. All use `--seed 2`.

1. **A dropped connection can cost a player the rest of the picnic, at once.** ann and bob start, ann
   types `lay blanket`, and bob `relax 30`. ann's connection drops on her turn. bob still counts as
   awake, so there's no pause: her blanket is packed and the clock runs to the storm. She's back in
   under a second, but has finished with 1 point. Should a drop get a turn time's grace?
2. **Anyone can take a dropped player's place, and lose her game.** ann lays her blanket and drops. A
   stranger joins as ann and types `relax 60` on her turn, so she ends with -5. While a stranger
   holds her name she's refused: `Someone at that picnic is already called ann.` She gets that too
   while the server still holds her own old connection, as it would after a change of network.
3. **A lone player who drops loses her picnic.** ann starts alone, lays her blanket, drops and rejoins
   at once. She gets `When everyone's here, type: start`. With a watcher there, it would be kept.
4. **A stranger can end a lone player's picnic while she's away.** He joins to watch. She dozes off
   after one turn time, and five turn times later it plays out to the rain.
5. **A player can keep a watcher waiting for ever.** If she leaves and rejoins, the count starts
   afresh. With `--turn-time 1s`, it was still 14:00 after eight seconds of that.

### What's called proved
In a scratch copy, all 157 claims were still proved with these six slips made together: every kite
refused, every packing of a friend's thing refused, `pack up` doing nothing, `get up` applied to the
wrong player, "if all pack up" printed as "on your own", and a barometer with no error. That copy
fails the tests. They aren't bugs in the program, but README.md should call those parts only tested.

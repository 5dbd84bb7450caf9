# Reviews

## 2027-01-09, at fad2003
**No bug found.**

### What was tried
- 900 random picnics of one to six players on the built server, 40 at a time, against a model written
  for this review. They had lays, packs, relaxes, `get up`, `pack up`, `plan`, drops and rejoins. The
  news, turns, plans, packing times, soaked lists and scores agreed, and every "on your own" time was
  kept. Two picnics were cut short by the model, which didn't expect the comma in "1,014 points".
- 36,000 of the least times in those picnics, with up to six things to pack, matched a brute force.
- Odd names (`up`, `on`, `me`, `7`), half-finished commands, Unicode spaces, emoji, control
  characters, bad UTF-8, CRLF, lines of 512 and 513 bytes, piped input, five players flooding one
  picnic at once, and the smallest and very large values of `--turn-time`.
- The search's giving up, which README.md names. In 15,000 times on new full picnics it gave up six
  times, and a search with nearly 50 times the effort gave the same six answers.

### For the owner to decide
Each of these follows README.md or NOTES.md, but could hurt a player. All use `--seed 2`.

1. **A dropped connection can cost a player the rest of the picnic, at once.** ann and bob start, ann
   types `lay blanket`, and bob `relax 30`. ann's connection drops on her turn. bob still counts as
   awake, so there's no pause: her blanket is packed and the clock runs to the storm. She's back in
   under a second, but has finished with 1 point. Should a drop get a turn time's grace?
2. **Anyone can take a dropped player's place, and lose her game.** ann lays her blanket and drops. A
   stranger joins as ann and types `relax 60` on her turn, so she ends with -5. While a stranger
   holds her name she's refused: `Someone at that picnic is already called ann.` She gets that too
   while the server still holds her own old connection, as it would after a change of network.
3. **A lone player who drops loses her picnic.** ann starts alone, lays her blanket, drops and rejoins
   at once. She gets `When everyone's here, type: start`. With a watcher there, it would be kept.
4. **A stranger can end a lone player's picnic while she's away.** He joins to watch. She dozes off
   after one turn time, and five turn times later it plays out to the rain.
5. **A player can keep a watcher waiting for ever.** If she leaves and rejoins, the count starts
   afresh. With `--turn-time 1s`, it was still 14:00 after eight seconds of that.

### What's called proved
In a scratch copy, all 157 claims were still proved with these six slips made together: every kite
refused, every packing of a friend's thing refused, `pack up` doing nothing, `get up` applied to the
wrong player, "if all pack up" printed as "on your own", and a barometer with no error. That copy
fails the tests. They aren't bugs in the program, but README.md should call those parts only tested.

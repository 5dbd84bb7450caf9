# Before the Rain

A push-your-luck picnic for one to six friends, played over TCP. Everything that you lay out earns
points each minute, but it can't be packed while anything rests on it or needs it, and your friends
will put their cake on your plate. The storm's hour is fixed before the first move, and the
barometer is only roughly right. Whatever isn't packed by then loses all that it earned, and 5
points more.

## Running it

    stet build
    tmp/main --listen 127.0.0.1:9000

`--turn-time 30s` changes how long a player may keep the others waiting, which is two minutes by
default. `--seed 2` gives every picnic the same weather. Nothing is saved, and there are no
passwords: anyone who knows a picnic's name can join it.

## Playing
Connect with any line-by-line client, such as `nc 127.0.0.1 9000`. Friends join the same picnic, and
any of them types `start`.

| Type | To |
|-|-|
| `join hill ann` | join the picnic called hill, as ann |
| `lay plate`, `lay cake on bob with ann` | lay a thing out, which takes a minute. You may say whose things it uses |
| `pack cake`, `pack bob's cake`, `pack` | pack a thing of yours, one that's in your way, or the most urgent |
| `relax`, `relax 10` | let one minute pass, or several |
| `look` | see what depends on what, the scores and your packing time |
| `hamper`, `help` | see what each thing earns and takes, or the rules |
| `say Is that a cloud?`, `leave`, `quit` | talk, leave the picnic, or hang up |

The picnic's clock moves only as people play. In each minute, everyone whose hands are free gets a
turn. Here ann is alone, with `--seed 2`, and `>` marks what she types after `start`:

    14:00  Barometer: 1007 hPa, Fair. Rain at about 14:27, give or take 8 minutes.
    14:00  Your turn, ann. You have 0 points. You have nothing to pack.
    > lay blanket
    14:00  ann lays the blanket on the grass.
    14:01  Your turn, ann. You have 1 point. Packing takes at least 4 min, to 14:05.
    > lay chess
    14:01  ann lays the chess on ann's blanket.
    14:02  Your turn, ann. You have 6 points. Packing takes at least 8 min, to 14:10.
    > pack blanket
    Sorry. You can't pack ann's blanket yet. In the way: ann's chess.

Your packing time is the best case, in which everyone helps. Without help it can take longer.

## What's proved
- Nobody starts to pack a thing until all that rested on it or needed it is fully away. A player
  whose hands are free is never refused a thing that's clear, that nobody has begun to pack, and
  that's theirs or in their way.
- However everyone plays from here, your things can't all be away sooner than your packing time.
- No move changes the storm's hour or the barometer's forecasts, the clock never passes the storm,
  and no forecast is out by more than 8 minutes.
- A thing counts as soaked exactly when the storm has come and its packing hadn't ended by then.
- A move is refused out of turn or with busy hands, and until it rains, it's always someone's turn.

Those are proved of the game's rules, in src/lawn.stet, picnic.stet, weather.stet and estimate.stet.

## What's only tested
- That the packing time is the least possible, and not lower still. It's compared with trying every
  move, on small picnics. In a very tangled one the search stops early and the time may be too
  low, as it was for about 1 in 200 randomly tangled positions.
- Scores, the order of turns, reading commands, and the text that players are sent.
- The server: joining, leaving, dozing off, players who act at once, slow and flooding clients, and
  50 full picnics at a time.

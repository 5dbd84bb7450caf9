# Before the Rain

Before the Rain is a push-your-luck game for one to six friends. This program is its server, and
players reach it over TCP with any line-by-line client.

You're at a picnic, and a storm is coming. Everything that you lay out earns points each minute, but
it can't be packed while anything rests on it or needs it, and your friends will put their cake on
your plate. The storm's hour is fixed before the first move, and the barometer is only roughly
right. Whatever isn't packed by then loses all that it earned, and 5 points more.

## A whole picnic
Build the server and start it. With `--seed 2`, your weather will be the same as it is here.

    stet build
    tmp/main --listen 127.0.0.1:9000 --seed 2

It prints `listening on 127.0.0.1:9000`. Now run `nc 127.0.0.1 9000` in two more terminals, one for
ann and one for bob. Where a line below begins with `ann>` or `bob>`, type the rest of it in that
player's terminal, within two minutes of their turn's start. The other lines are all that ann sees.

    Before the Rain. Type: join PICNIC NAME (or: help)
    ann> join hill ann
    Welcome, ann. Here now: ann.
    When everyone's here, type: start
    bob> join hill bob
    bob arrives.
    ann> start
    The picnic begins, with ann, bob.
    14:00  Barometer: 1007 hPa, Fair. Rain at about 14:27, give or take 8 minutes.
    14:00  Your turn, ann. You have 0 points. You have nothing to pack.
    ann> lay blanket
    14:00  ann lays the blanket on the grass.
    14:00  It's bob's turn.
    bob> lay chess on ann
    14:00  bob lays the chess on ann's blanket.
    14:01  It's bob's turn.
    bob> lay flask on ann
    14:01  bob lays the flask on ann's blanket.
    14:01  Your turn, ann. You have 2 points. Packing takes at least 8 min, to 14:09. If all pack up: 14:09. On your own: 14:11.
    ann> lay chess
    14:01  ann lays the chess on ann's blanket.
    14:02  Your turn, ann. You have 9 points. Packing takes at least 10 min, to 14:12. If all pack up: 14:14. On your own: 14:16.
    ann> plan
    If all pack up now:
      14:02  ann packs bob's chess, until 14:06.
      14:02  bob packs bob's flask, until 14:04.
      14:06  ann packs ann's chess, until 14:10.
      14:10  ann packs ann's blanket, until 14:14.
    Packing takes at least 10 min, to 14:12. If all pack up: 14:14. On your own: 14:16.
    ann> pack blanket
    Sorry. You can't pack ann's blanket yet. In the way: bob's chess, bob's flask, ann's chess.
    ann> relax 16
    14:02  ann relaxes until 14:18.
    14:02  It's bob's turn.
    bob> relax 20
    14:02  bob relaxes until 14:22.
    14:05  Barometer: 1007 hPa, Fair. Rain at about 14:32, give or take 8 minutes.
    14:10  Barometer: 1002 hPa, Fair. Rain at about 14:32, give or take 8 minutes.
    14:15  Barometer: 993 hPa, Change. Rain at about 14:28, give or take 8 minutes.
    14:18  Your turn, ann. You have 121 points. Packing takes at least 10 min, to 14:28. If all pack up: 14:30. On your own: 14:32.
    ann> pack up
    14:18  ann starts packing up.
    14:18  ann packs bob's chess, until 14:22.
    14:20  Barometer: 991 hPa, Rain. Rain at about 14:31, give or take 8 minutes.
    14:22  ann packs ann's chess, until 14:26.
    14:22  It's bob's turn.
    bob> pack
    14:22  bob packs bob's flask, until 14:24.
    14:24  It's bob's turn.
    bob> relax 60
    14:24  bob relaxes until 15:24.
    14:25  Barometer: 982 hPa, Stormy. Rain at about 14:27, give or take 8 minutes.
    14:26  ann packs ann's blanket, until 14:30.
    14:28  The storm breaks!
    Soaked:
      ann's blanket, which loses its 65 points and 5 more
    Scores:
      1. bob, 132 points
      2. ann, 79 points
    For another picnic, type: start

ann relaxed for too long. At 14:18 she could only count on being packed by 14:32, and the storm came
at 14:28.

## Running the server
Leave out `--seed` for a real game, and each picnic gets its own weather. The *turn time* is how
long a player may keep the others waiting. It's two minutes, unless you give an option such as
`--turn-time 30s`. One server holds many picnics at once, and it saves nothing.

The server is meant for people who trust each other. There are no passwords, so anyone who knows a
picnic's name can join it, start it, or take the place of a player who has left by using their name.

## Playing
Friends join the same picnic, and any of them types `start`. Everyone who's there is a *guest*, and
a picnic has places for six. A guest who arrives after the start is a *watcher* until the rain.
After that, anyone can start another picnic with those who are present.

| Type | To |
|-|-|
| `join hill ann` | join the picnic called hill, as ann |
| `lay plate`, `lay cake on bob with ann` | lay a thing out, which takes a minute. You may say whose things it uses |
| `pack cake`, `pack bob's cake`, `pack` | pack a thing of yours, one that's in your way, or the most urgent |
| `pack up` | pack on every turn, until all of your things are away |
| `plan` | see who would pack your things, and those in their way, if all packed up now |
| `relax`, `relax 10` | let one minute pass, or several |
| `get up` | cut your relax short, during a friend's turn |
| `look` | see what depends on what, the scores and your packing times |
| `wake` | play on, after you've dozed off |
| `hamper`, `help` | see what each thing earns and takes, or the rules |
| `say Is that a cloud?`, `leave`, `quit` | talk, leave the picnic, or hang up |

You can also use the words of the news, as in `lay the cake on bob's plate, with ann's knife`,
`lay the kite on the grass` or `pack the kite`.

The picnic's clock starts at 14:00, and moves only as people play. In each minute, everyone whose
hands are free gets a turn. The players sit in a circle in the order that they joined, and each
minute's turns begin one seat further around it. The storm comes at some minute from 14:25 to 15:00,
and everyone gets the same reading of the barometer every five minutes.

A thing earns from the minute that it's laid until someone starts to pack it. It stays in the way,
and can be soaked, until that packing ends. When a thing rests directly on a friend's, each of the
two earns an extra point a minute. A packed thing keeps its points, and may be laid out again.

## Getting up
`get up` ends your relax at the end of the current minute, and everyone is told. Type it during
someone else's turn, which goes on undisturbed. Your next turn is then in the next minute, in your
usual place. It can't be taken back, and no other move can be cut short. The clock never waits for
it, so a player who's alone has no chance to get up.

## Packing up
With friends, there are three times by which all of your things could be away. Your prompt and `look`
give the last two only if either is later than the first.

    Packing takes at least 10 min, to 14:12. If all pack up: 14:14. On your own: 14:16.

| Time | What it assumes |
|-|-|
| At least | Everyone helps as well as the rules allow, and gets up if they're relaxing. This is the least packing time |
| If all pack up | Every player, present or not, packs up from their next turn, and nothing more is laid |
| On your own | You pack up from your next turn, and nobody else begins anything |

In the last two, nobody gets up, so whatever anyone has begun runs its course. No time stops at the
storm. **"On your own" is the one to count on.** If you type `pack up` at your prompt, your things
are all away by then, whatever anyone does, unless the rain comes sooner.

After `pack up`, each of your turns is played for you. You pack what plain `pack` would choose, or
wait a minute if nothing's ready. Once your things are all away, you play on as usual. It can't be
taken back, even by leaving. Meanwhile you're never timed, and your things and all that's in their
way are closed: friends can still pack them, but can't lay anything on or with them. A `look` names
whoever is packing up, and says `closed` in place of any room by each such thing that nobody has
begun to pack.

`plan` shows whom you'd be relying on. It lists the moves of "if all pack up" that pack your things
or those in their way, apart from packing that has begun. So it tells what would happen if nobody
got up. Only you see it, and it costs no turn. It works out of turn, while you doze and in a pause.

## Stepping away
If you let a whole turn time go by while anyone else is there, even a watcher, you doze off. You
then pack in your sleep until you type `wake`. If you leave, you pack in the same way, and get your
place back by joining under the same name before the rain. Neither closes your things, as `pack up`
does.

A *drop* is your connection's ending without `leave` or `quit`. Unless you were dozing or packing
up, your next turn waits for you, or the current one if it's yours. The others are told
`Waiting for ann to reconnect.` Join under the same name within one turn time of that turn's start,
and it's yours to play. Dropping and rejoining buy no more time. If you're too late, that move and
your later ones are made for you, as if you'd left.

Your name stays taken until the server notices that your old connection has ended. That can take a
while if your network has changed or gone down. Until then, you're told
`Someone at that picnic is already called ann.`, and your turns are timed as if you were there.

When no player is both present and awake, the picnic pauses at once. The clock stands still, and
nobody packs, earns or gets a reading, though guests can still join, leave, talk and look. It goes
on when a player wakes or comes back. A player who's packing up counts as awake if they're present.

A pause with guests but no watcher has no limit. Once a picnic has been both paused and watched for
five turn times without a break (ten minutes by default), it plays out to the rain, so that the
watcher can play in the next. No turn then waits for anyone who has dropped.

If the last guest of a picnic that has started drops, it stays paused for five turn times, and then
ends. Whoever joins meanwhile finds an ordinary pause, and that count stops. At most 1,000 empty
picnics are kept, and while that many are, any other ends at once. So does one whose last guest
types `leave` or `quit`, paused or not.

## What's proved
`stet prove` shows that each of these holds for every input, in any call that doesn't panic. They're
about the rules of play and the numbers that those give. The code that connects the rules to the
players is in the next section.

**Laying and packing** (src/lawn.stet)
- Nobody starts to pack a thing until all that rested on it or needed it is fully away.
- Unless you're packing up, the rules let you pack a thing exactly when your hands are free, it's
  yours or in your way, nothing rests on it or needs it, and nobody has begun to pack it.
- No thing holds more than it has room for, each has the base and the need that its kind calls for,
  and no player has two of a kind out. A thing that's being packed still counts as out.
- Nothing is laid on or with a thing that's closed or being packed. If your hands are free and you
  aren't packing up, the rules allow any other lay that keeps to the limits above.

**The least packing time** (src/estimate.stet, schedule.stet and dead_ends.stet)
- However everyone plays from here, and whoever gets up, your things can't all be away sooner than
  that time.
- The server searches for that time, and gives up if the search is too long. Unless it gives up, some
  timetable meets the time and keeps the rules of packing. That timetable may need every friend's
  help, and may have them get up at once.
- The search keeps at most 4 MB of dead ends by its own count, which adds 64 bytes for each.

**Packing up** (src/promise.stet, rehearsal.stet and picnic.stet)
- Once you're packing up, your things are all away when the clock reaches the "on your own" time of
  the turn on which you began, whatever anyone does. Packing up doesn't end until they're away.
- Neither "if all pack up" nor "on your own" is ever sooner than the least time.

**Turns and scores** (src/picnic.stet)
- A move is refused out of turn or with busy hands, and until it rains, it's always someone's turn.
  The turn goes to the first free player around the circle, starting one seat further each minute.
- A thing counts as soaked exactly when the storm has come and its packing hadn't ended by then.
- Your score is what your dry things earned, with the extra points for sharing, less 5 for each
  soaked thing. It's never below 0 unless something of yours is soaked.

**Getting up** (src/picnic.stet and lawn.stet)
- The rules of play let a player get up exactly when they aren't packing, and their next turn is
  more than a minute off. That turn is then in the next minute. Nobody else's is moved, and the
  current turn stays with its player.
- Laying and packing are never cut short. A player who has laid, packed or relaxed in a minute can't
  move again in it.
- Getting up changes nobody's things or points, and doesn't move the clock.

**Pauses** (src/party.stet and party/timers.stet)
- While a picnic has guests but no player who's present and awake, its clock, things, scores and
  weather don't change. Nor does the leaving or dozing off that begins the pause change them.
- The one exception is a watched pause whose timer has reached five turn times. If the server checks
  the time then, that game ends.

**Drops** (src/party.stet and party/timers.stet)
- If you drop while awake and not packing up, the game doesn't change. If you have a turn to come
  before the rain, no command, arrival, leaving or drop then makes a move for you while you're away,
  and nor does your own return. Only the server's check of the time does, once the timer of your
  turn or of a watched pause has run out.

**The storm** (src/weather.stet, picnic.stet, party.stet, park.stet and secrecy.stet)
- While a picnic is on, no command, disconnection or timeout changes its storm's hour or its
  forecasts. The clock never passes the storm, and no forecast is out by more than 8 minutes.
- Until the rain, the text of a look, a plan or a prompt tells you no more about the storm's hour
  than the barometer's readings so far. Nor does the news or refusal of getting up or of any move.

## What's only tested
The proofs say nothing of the following, which tests check on chosen and random cases.

**From the keyboard to the rules, and back**
- Tests check how commands are read, and that a typed command reaches the right rule, for the right
  player and thing, and isn't refused on the way. The news of any lay or pack, typed as a command,
  has to make that same move.
- They check the numbers in the hamper, whose base is chosen and which thing is packed next.
- They check the text that players are sent, and that each time and score is in the right place. The
  points and the soaked list are compared with a minute-by-minute ledger, and the room that a look
  offers is compared with the lays that are accepted. The picnic above is played line by line.

**The least packing time**
- The search seldom gives up, and real moves can meet its time. On small picnics it's compared with
  trying every move. On 200 full ones, of two to six players, and on twelve chosen ones, the friends
  have to pack in just the time that they were told. On 1,000 in which friends relax, it's compared
  with a search that never gives up.
- How far too low the time is when the search does give up was measured by hand. In 600,000 times on
  full picnics of four to six players, about 1 in 7,000 was lower than a search with 80 times the
  effort found, each by one minute. When six friends all pile on one host, the host's time was a
  minute low in 34 of 600 picnics.
- The search's count of its dead ends is close to their real size, and the whole search fits in a
  connection's 8 MB, so no move, look or plan costs anyone their connection. A tangled picnic is
  played on the whole server, and the search is run on random ones with half of that memory.

**Packing up and getting up**
- Typing `pack up` starts your packing up, and the server then makes your moves for you.
- `plan` is just what happens if all pack up and nobody gets up, and "on your own" is just when you
  finish if nobody helps. Both are compared with what players are then told, on random picnics of
  one to six.
- A watcher or a dozing player can't get up. When a player does, nobody is called again, and the
  turn's timer runs on.

**Pauses, drops and timers**
- A pause is announced, and ends when a player wakes or comes back.
- A connection's ending counts as a drop.
- Each timer starts at the right moment, and the server does check it. So a friend who leaves, drops
  or falls silent holds up an awake player for one turn time at most, and a pause holds up a watcher
  for five. Both limits are checked on random comings and goings, and on the whole server.
- A picnic ends only when its storm breaks or it has no guests, and an empty one is kept for the
  right time. Random comings, goings and drops on the whole server are compared with a model.

**The storm**
- The readings are noisy enough to hide the storm's hour.
- The other replies, and which messages go to whom, don't depend on that hour before the rain.
  Random parties, and one scene on the whole server, are run twice with different storms and the
  same readings. Nothing checks whether the time that a reply takes depends on it.
- No forecast is read before its minute. The server checks that on every call, and would panic.

**The server**
- Tests cover joining, leaving, dozing off, players who act at once, slow and flooding clients, and
  50 full picnics at a time.

## How the code fits together
Five types hold the state, and each is inside the one before it. Each is in the file of its name in
src/.

1. The `Park` is the whole server. It has every connection's outbox, and a `Party` for each picnic
   that friends have joined.
2. A `Party` is the guests who have gathered under one name. It decides who's told what, calls the
   players in turn (party/turns.stet) and keeps the timers (party/timers.stet). From `start` until
   the rain, it has a `Game`.
3. A `Game` gives the seats their players' names. It turns a typed order into a move for its
   `Picnic`, and the move into news.
4. A `Picnic` has the rules of turns and scores, and knows players only by their seats. It keeps the
   `Weather` to itself, and runs the clock of its `Lawn` on to the storm.
5. A `Lawn` has the things that are laid out, what depends on what, and whose hands are busy. It
   knows nothing of the weather, so the packing times that come from it can't give the storm away.

So what players call a picnic is a `Party` when they join it, and a `Picnic` when they play it.

A typed line is received in talk.stet, is read in commands.stet, and then goes down that list as far
as it needs to. views.stet words the looks, prompts and results. The least packing time comes from
estimate.stet, which has schedule.stet search for a *timetable*. The other two times, and `plan`,
come from rehearsal.stet. The longer proofs keep their terms and lemmas in src/proofs/.

Each module's tests are beside it. Those that go through the network are in src/scenes/, with a file
for each subject, and src/main.tests has the helpers that drive them. Before you commit, run
`stet prove --thorough` and `stet test --thorough --scripts`.

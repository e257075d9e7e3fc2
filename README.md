# The Family Sled

A dice game for three to five families, served over TCP. The computer can play all but one of them.
Each player guides a family through four generations of winter races, and mends, swaps and bequeaths
sleds that remember every owner. Wills are secret, and a rival who guesses your heir can marry the
sled away. The game ends with the life story of every sled.

## Running it

    stet build
    tmp/main --listen 127.0.0.1:7000 --data data

Games are saved in the `--data` folder, and carry on after a restart. Players connect with any
line-by-line client, such as `nc 127.0.0.1 7000`. Nothing is encrypted, so play on a network that
you trust, or through a tunnel. Players behind a tunnel share an address, and so share the limits on
`new` and `join`. A `resume` with the right key counts only against its own seat.

## Playing

One player types `new Alder`, and is given a table's code. The others type `join CODE Birch` and
so on, and then anyone types `start`. Each player is also given a secret `resume` line, which gets
their seat back on a new connection, and shows the news since their last `race`, `rest`, `roll` or
`seal`. A table is removed after 30 days in which nobody moves, talks or resumes, or after one day
if it never started. `rules` explains the whole game, and `help` lists the commands.

To play alone, or with one friend, type `invite Birch` before the start to seat a computer family.
`dismiss Birch` frees its seat again. Nobody waits for the computer, which moves once the last
person has chosen. NOTES.md says how it plays.

Everyone chooses at the same time. A line that starts with `>` asks for your choice:

| When | Type, for example | To |
|-|-|-|
| Before a race | `mend Comet left`, `swap Comet Gale back` | spend coins on your sleds |
| | `undo` | take back your last job, and get its price back |
| | `race` | take your least worn sled to the hill |
| On each of its three stretches | `roll 3` | throw three dice, and spill if they beat the hill's limit |
| After every third winter but the last | `will Comet Finn Greta` | name the sled's heirs, in order |
| | `court Ada 2` | propose to a rival's Ada, with a gift of two coins |
| | `seal` | make your plans final |

Until you `race` or `rest`, each `undo` goes one job further back, up to three a winter. No sled is
ever lost, so it can't take back a `build`, or reach past one. A sled's story keeps a job that you
took back, but scores nothing for it.

Races win ribbons. A sled scores for its owners. It also scores for the original parts that it ends
with, once for each generation in which it raced. If someone stops answering, `hurry` warns them. A
minute later, another `hurry` lets the game go on without them. The warning lapses after five
minutes. To have the computer play your family while you watch or step out, type `autoplay`. That
lasts until you type `back` or make a move. `court nobody` only withdraws a courtship, so the
computer may still court for you. To prevent that, `seal` first.

## What's proved

- **Inheritance.** When the wills are read, each owned sled follows the will last written for it in
  that generation, even if its owner has married. It ends up with the first heir who is small enough
  to ride, in that heir's family. If there's none, it goes to the nearest young relative: the elder
  in a tie, and then the first in the family tree. Failing that, it goes to its owner's attic. At
  other times a sled changes hands only by `fetch`, or by its `undo`. How closely two people are
  related is only tested, and so is that a sled follows a will that the computer wrote.
- **One place for each sled.** After any command, every sled has exactly one owner or sits in one
  attic. None is doubled, and none is lost until its table is abandoned. Whoever has a sled is in
  its story, and nothing there is ever changed or dropped.
- **Parts.** `swap` trades the named part of the two named sleds, with its wear and its origin.
  `mend` takes one wear off the named part, and `replace` fits a new one. None of them changes any
  other part of any sled. An inherited sled keeps its parts as they were. A ride down one stretch
  wears only the racer's sled, by the fives and sixes of one throw. It's only tested that this is
  the throw you chose and were shown, and that nothing else in a race wears a sled.
- **Taking back a job.** An accepted `undo` refunds just the price of your latest job that hasn't
  been taken back, and crosses that job off. If your family is as that job left it, you end up with
  the coins, ribbons and sleds that you had before it, each with the same keeper, parts and points.
  Nothing of a rival's changes, including what they can take back. Each `undo` is counted, and none
  is accepted once the count is three, or after you `race` or `rest`. The computer never uses it.
  These proofs cover one job and its `undo` at a time. Whole runs of them are only tested, and so is
  that the count survives your going away and coming back.
- **Secrecy.** Until the wills are read, nothing that you're told at your table depends on a rival's
  will or courtship. That covers `look`, `families`, `scores` and `story`, the reply or refusal to
  each of your commands, the news, and the recap on `resume`. You can tell only who has sealed, and
  that an absent family has come back. Nothing checks how long a reply takes. That your number of
  dice stays secret is only tested.
- **Playing your own family.** It takes a seat's key, which is in its `resume` line, to resume, to
  give a command at a table, to look at it or to hear its news. Each seat has a different family,
  and your move is played for yours. You can race only your own family's sled. Your move changes no
  rival's coins, ribbons, sleds, race entry, dice, will or courtship, though it may be the last that
  the table was waiting for, and so set off the computer's moves, a race or the weddings. The proofs
  see only a key's hash. It's only tested that a wrong key doesn't pass for yours, and that a
  connection holds only its own key.
- **The move that you typed.** Once your line has been read as a move, that's the move that the game
  is given. If it's accepted, it has just the sleds, part, people, dice and gift that you named,
  with heirs in your order. Reading the line is only tested, and so are the sled and rider that
  `race` picks when you name none. It's also only tested that the race and the proposal, which come
  later, go by what you chose.
- **Being away.** Only your own `leave` or `autoplay`, or a `hurry`, makes you away. A `hurry` does
  so only if a warning named you for this same choice, at least one minute and less than five
  minutes ago, and you still haven't chosen. No other command starts or restarts a warning. A
  `hurry` that warns names just the families that the table is waiting for, and makes no move for
  them. It's only tested that the times come from the server's clock, and that `hurry` does warn or
  go on when it should. A warning counts even if you weren't connected to see it.
- **Whom the computer plays.** It starts with just the invited families. It takes yours over only at
  your own `autoplay`, and keeps it until you type `back` or a move of yours is accepted. It leaves
  alone your sealed plans, any will of yours that names an heir, and any courtship. The table never
  waits for a family that the computer plays, and `dismiss` never frees a person's seat. If you're
  away without `autoplay`, nobody spends your coins, does jobs on your sleds, or changes your wills
  or courtship. But a sled of yours is still raced, so it can wear and break.
- **The computer doesn't peek.** Given the same random draws, it chooses the same moves for a family
  whatever the rivals have willed, whomever they court, and whatever dice they've picked up. Its
  draws for one family don't depend on the dice, or on its draws for another. Draws and dice come
  from one fresh seed for each command, so this trusts the random generator to keep them unrelated.
  The computer's moves are checked on every call by the code that checks a person's, and its wills
  and courtships make no news until they're read. It's only tested that none of its moves is
  refused, and that it plays as NOTES.md says.
- **Keeping a game.** A started game is removed only when its saved time of use is over 30 days ago.
  Each accepted move or `say` sets that time. So does the change that `resume` saves, which makes no
  news and changes nothing else at that table. It's only tested that an accepted `resume` saves that
  change and a refused one doesn't, that the times come from the server's clock, and that unused
  tables do go.
- **Scoring.** A throw is a spill exactly when it's over the limit, and a spill is worth no yards. A
  finish gives each racer the ribbons for their place, a job costs its price, and weddings neither
  make nor lose coins. The standings give each family its ribbons and its own sleds' points, and
  just the highest totals win. Working out a rider's limit, odds and total yards is only tested, and
  so are each sled's points, and who pays and gets a gift.

All of these proofs say what a move does if it finishes. It's only tested that a fair move is
accepted, that a refused one changes nothing, and that no command panics. It's also only tested
that an accepted move is then saved, and that the news, scores and stories say what happened and
reach you.

The proofs trust the store to give back what was saved, and follow each game from its start, which
leaves out games that an earlier version began. So the rules on where sleds are, and on their
stories, are also checked on every save.

## What's tested

The rest is only tested, including who marries whom, and that an answered move survives a crash or a
power cut. The tests play 195 whole games at random, 105 of them with families who come and go and
move out of turn. After every move, a referee (src/referee.tests) checks each family's coins and
ribbons, and each sled's keeper and parts, against books of their own. They also check the scores
and the winner. The computer plays in 75 of the games, where each of its choices is checked too.
The referee also follows long runs of jobs in one workshop, and says which undos must be accepted.
test/play.py plays 24 games at once against the built server, and then 24 with one person in each.

Each form of each command is written out, with random names, and has to be read back as the same
request. A short line of sample words has to be refused, or else read with nothing dropped or added.
Ten more random games try `hurry` on each side of its two time limits, and six check every family's
recap after every command. Random bursts of `new`, `join` and `resume` are checked against their
limits, and random stops and runs of the server against which tables should be left.

## The code

Everything is in src/. The game's rules never wait, and are given their dice.

| Files | What's there |
|-|-|
| sleds, people, inheritance, hills | one sled, the family tree, who inherits, and one throw |
| game, with its parts workshop, undo, racing, wills and weddings | a game's state, and each move |
| computer | the moves that the computer chooses |
| custody, lookalikes and reversal (parts of game), and secrecy (a part of rooms) | the terms that claims use, and the proofs of secrecy, of no peeking and of an exact `undo` |
| scoring, stories, views, help | points, and what players read |
| rooms, state, audit | seats, the saved tables, and the rules on every save |
| protocol, sessions, talk, main | parsing, connections and startup |

# The Family Sled

A dice game for three to five families, served over TCP. The computer can play all but one of them.
Each player guides a family through four generations of winter races, and mends, swaps and bequeaths
sleds that remember every owner. Wills are secret, and a rival who guesses your heir can marry the
sled away. The game ends with the life story of every sled.

## Running it

    stet build
    tmp/main --listen 127.0.0.1:7000 --data data

Games are saved in the `--data` folder, and carry on after a restart. Players connect with any
line-by-line client, such as `nc 127.0.0.1 7000`. Nothing is encrypted, so play on a network that
you trust, or through a tunnel.

## Playing

One player types `new Alder`, and is given a table's code. The others type `join CODE Birch` and
so on, and then anyone types `start`. Each player is also given a secret `resume` line, which gets
their seat back on a new connection. `rules` explains the whole game, and `help` lists the commands.

To play alone, or with one friend, type `invite Birch` before the start to seat a computer family.
`dismiss Birch` frees its seat again. Nobody waits for the computer, which moves once the last
person has chosen. NOTES.md says how it plays.

Everyone chooses at the same time. A line that starts with `>` asks for your choice:

| When | Type, for example | To |
|-|-|-|
| Before a race | `mend Comet left`, `swap Comet Gale back` | spend coins on your sleds |
| | `undo` | take back your last job, and get its price back |
| | `race` | take your least worn sled to the hill |
| On each of its three stretches | `roll 3` | throw three dice, and spill if they beat the hill's limit |
| After every third winter but the last | `will Comet Finn Greta` | name the sled's heirs, in order |
| | `court Ada 2` | propose to a rival's Ada, with a gift of two coins |
| | `seal` | make your plans final |

Until you `race` or `rest`, each `undo` goes one job further back, up to three a winter. No sled is
ever lost, so it can't take back a `build`, or reach past one. A sled's story keeps a job that you
took back, but scores nothing for it.

Races win ribbons. A sled scores for its owners. It also scores for the original parts that it ends
with, once for each generation in which it raced. If someone stops answering, `hurry` warns them. A
minute later, another `hurry` lets the game go on without them. The warning lapses after five
minutes. To have the computer play your family while you watch or step out, type `autoplay`. That
lasts until you type `back` or make a move. `court nobody` only withdraws a courtship, so the
computer may still court for you. To prevent that, `seal` first.

## What's proved

- **Inheritance.** When the wills are read, each owned sled follows the will last written for it in
  that generation, even if its owner has married. It ends up with the first heir who is small enough
  to ride, in that heir's family. If there's none, it goes to the nearest young relative: the elder
  in a tie, and then the first in the family tree. Failing that, it goes to its owner's attic. At
  other times a sled changes hands only by `fetch`, or by its `undo`. How closely two people are
  related is only tested, and so is that a sled follows a will that the computer wrote.
- **One place for each sled.** After any command, every sled has exactly one owner or sits in one
  attic. None is lost or doubled, until its table is abandoned. Whoever has a sled is in its story,
  and nothing there is ever changed or dropped. Printing the story is only tested.
- **Parts.** `swap` trades the named part of the two named sleds, with its wear and its origin.
  `mend` takes one wear off the named part, and `replace` fits a new one. None of them changes any
  other part of any sled. An inherited sled keeps its parts as they were. A ride wears only the
  racer's sled, by the fives and sixes of one throw. That it's the throw you chose and were shown,
  and that a race is just those rides, is only tested.
- **Taking back a job.** An accepted `undo` gives back just the price of your latest job that still
  stands, and that job then no longer stands. If your family is as that job left it, you end up with
  the coins, ribbons and sleds that you had before it, each with the same keeper, parts and points.
  Nothing of a rival's changes, including what they can take back. You get three at most in each
  workshop, and none once you've left it. The computer never uses it. These proofs cover one job and
  its `undo` at a time. Whole runs of them are only tested, and so is what you're told.
- **Secrecy.** Until the wills are read, nothing that a room tells you depends on a rival's will or
  courtship. That covers `look`, `families`, `scores` and `story`, the reply or refusal to each of a
  seated player's commands, the news, and the recap on `resume`. You can tell only who has sealed,
  and that an absent family has come back. The proofs stop at the lines that are made: saving and
  sending them is only tested, and nothing checks how long a reply takes. That your number of dice
  stays secret is only tested.
- **Playing your own family.** It takes a seat's key to resume, to give a command at a table, to
  look at it or to hear its news. No two seats have the same family, and a move is played for that
  seat's. You can race only your own family's sled. Your move changes no rival's coins, ribbons,
  sleds, race entry, dice, will or courtship, though it may be the last that the table was waiting
  for, and so set off the computer's moves, a race or the weddings. That a connection holds only its
  own key is only tested.
- **The move that you typed.** Once a line has been read as a move, no other is given to the game in
  its place. If the game accepts it, the job or the choice is made with just the sleds, part,
  people, dice and gift that it named, with heirs in their order. Reading the line is only tested,
  and so are the sled and rider that `race` picks when you name none, and that the race and the
  proposal later go by what you chose.
- **Being away.** A command makes you away only if it's your own `leave` or `autoplay`, or a `hurry`
  when you were warned about this same choice at least one minute and less than five minutes ago,
  and still haven't made it. Only an accepted `hurry` changes a warning, and then it names whoever
  is awaited and plays for nobody. It's only tested that you're shown the warning, that the times
  come from the server's clock, and that `hurry` does warn or go on when it should.
- **Whom the computer plays.** It starts with just the invited families. It takes yours over only at
  your own `autoplay`, and hands it back at just your `back` or your accepted move. The moves that
  are made for any other absent family leave its coins, sleds, wills and courtship as they were.
  Under `autoplay` they keep sealed plans, any will that names an heir, and any courtship. A family
  that the computer plays is never awaited. `dismiss` never frees a person's seat.
- **The computer doesn't peek.** With the same lots, it chooses the same moves for a family whatever
  the rivals have willed, whomever they court, and whatever dice they've picked up. A seat's lots
  don't depend on the dice, or on what was drawn for another seat. Lots and dice come from one fresh
  seed for each command, so this trusts the random generator to keep them unrelated. The computer's
  moves are checked on every call by the code that checks a person's, and its wills and courtships
  make no news until they're read. That none is ever refused is only tested, and so is that it plays
  as NOTES.md says.
- **Scoring.** A throw is a spill exactly when it's over the limit, and a spill is worth no yards. A
  finish gives each racer the ribbons for their place, a job costs its price, and weddings neither
  make nor lose coins. The standings give each family its ribbons and its own sleds' points, and
  just the highest totals win. Working out a rider's limit, odds and total yards, and each sled's
  points, is only tested.

The proofs say what a move does if it finishes. It's only tested that a fair move is accepted, and
that no command panics.

They also take the store's word for what it saves, and follow each game from its start. So the rules
on where sleds are, and on their stories, are checked on every save too, which covers games that an
earlier version began.

## What's tested

The rest is only tested, including who marries whom, and that an answered move survives a crash or a
power cut. The tests play 195 whole games at random, 105 of them with families who come and go and
move out of turn. After every move, a referee (src/referee.tests) checks each family's coins and
ribbons, and each sled's keeper and parts, against books of their own. They also check the scores
and the winner. The computer plays in 75 of the games, where each of its choices is checked too.
The referee also follows long runs of jobs in one workshop, and says which undos must be accepted.
test/play.py plays 24 games at once against the built server, and then 24 with one person in each.

Each form of each command is written out, with random names, and has to be read back as the same
request. A short line of sample words has to be refused, or else read with nothing dropped or added.
Ten more random games try `hurry` on each side of its two time limits.

## The code

Everything is in src/. The game's rules never wait, and are given their dice.

| Files | What's there |
|-|-|
| sleds, people, inheritance, hills | one sled, the family tree, who inherits, and one throw |
| game, with its parts workshop, undo, racing, wills and weddings | a game's state, and each move |
| computer | the moves that the computer chooses |
| custody, lookalikes and reversal (parts of game), and secrecy (a part of rooms) | the terms that claims use, and the proofs of secrecy, of no peeking and of an exact `undo` |
| scoring, stories, views, help | points, and what players read |
| rooms, state, audit | seats, the saved tables, and the rules on every save |
| protocol, sessions, talk, main | parsing, connections and startup |

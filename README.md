# The Family Sled

The Family Sled is a dice game for three to five families, served over TCP. The computer can play
all but one of them. Each player guides a family through four generations of winter races, and
mends, swaps and bequeaths sleds that remember every owner. Wills are secret, and a rival who
guesses your heir can marry the sled away. The game ends with the life story of every sled.

## Your first throw

Build the server, and start it:

    stet build
    tmp/main --listen 127.0.0.1:7000 --data data

In another terminal, connect with any line-by-line client:

    nc 127.0.0.1 7000

Then type these lines, one at a time:

    new Alder
    invite Birch
    invite Cedar
    start
    race
    roll 2

They open a table, seat two computer families, start the game, take your least worn sled to the hill
and throw two dice. Names and dice are drawn at random, so your throw will be something like "Ada
Alder throws 3+4 against 14 and gains 8: 8 yards." From there, a line that starts with `>` asks for
your next choice. `rules` explains the whole game, and `help` lists the commands.

## Playing

`new` gives you a table's code, and friends sit down with `join CODE FAMILY`. `invite FAMILY` seats
a computer family, and `dismiss FAMILY` frees its seat again. Once three are seated, anyone can type
`start`. Everyone chooses at the same time, and the computer moves once the last person has chosen.

In this table, a word in capitals stands for a number, or for a name that `look` shows.

| When | Type | To |
|-|-|-|
| Before a race | `mend SLED left`, `swap SLED SLED back` | spend coins on your sleds |
| | `undo` | take back your last job, and get its price back |
| | `race` or `rest` | go to the hill, or sit the winter out |
| On each of its three stretches | `roll COUNT` | throw 1 to 4 dice, and spill if they beat the hill's limit |
| After every third winter but the last | `will SLED HEIR HEIR` | name the sled's heirs, in order |
| | `court PARENT COINS` | propose to someone in a rival family, with a gift |
| | `seal` | make your plans final |

- **Scoring.** Races win ribbons. A sled scores for its owners. It also scores for the original
  parts that it ends with, once for each generation in which it raced.
- **Taking back a job.** Until you `race` or `rest`, each `undo` goes one job further back, up to
  three a winter. No sled is ever lost, so it can't take back a `build`, or reach past one. A sled's
  story keeps a job that you took back, but scores nothing for it.
- **Slow players.** If someone stops answering, `hurry` warns them. A minute later, another `hurry`
  lets the game go on without them. The warning lapses after five minutes, and counts even if they
  weren't connected to see it.
- **Stepping out.** `autoplay` has the computer play your family while you watch, until you type
  `back` or make a move. `court nobody` only withdraws a courtship, so `seal` first if the computer
  mustn't court for you. NOTES.md says how it plays.
- **Coming back.** Each player is given a secret `resume` line. It gets your seat back on a new
  connection, and shows the news since your last `race`, `rest`, `roll` or `seal`. A table is
  removed after 30 days in which nobody moves, talks or resumes, or one day if it never started.

## Hosting

- Games are saved in the `--data` folder, and carry on after a restart.
- Nothing is encrypted, so play on a network that you trust, or through a tunnel.
- Players behind a tunnel share an address, and so share the limits on `new` and `join`. A `resume`
  with the right key counts only against its own seat.
- A seated connection has no time limit, so one key can hold every connection.
- Tables full of talk can use up a small machine's memory.
- Setting the clock back stretches a `hurry` warning.

## What's proved

Each proof says what a command does if it finishes. The next section says where each one stops.

- **Inheritance.** An owned sled follows the last will written for it, even if its owner marries. It
  goes to the first heir who can ride, or else to the nearest young relative (the elder in a tie),
  or else to its owner's attic. Between wills, only `fetch` and its `undo` change who has it.
- **One place for each sled.** Every sled has exactly one owner or sits in one attic. None is
  doubled, or lost before its table is abandoned. Whoever has it is in its story, which only grows.
- **Parts.** `mend`, `replace` and `swap` change just the parts that they name, and a part that's
  swapped or inherited keeps its wear. A ride wears only its own sled, by a throw's fives and sixes.
- **Undo.** It refunds just your latest standing job, and changes nothing of a rival's. If your
  family is as that job left it, you get back the coins, sleds and points that you had before. Each
  `undo` is counted, and none is accepted once the count is three, or after you `race` or `rest`.
- **Secrecy.** Until the wills are read, nothing that you're told at your table depends on a rival's
  will or courtship. You can tell only who has sealed, and that an absent family has come back.
- **Your own family.** It takes a seat's key to act, look or listen at a table. Your move is played
  for your family, with just the sleds, part, people, dice and gift that it names. It changes no
  rival's coins, ribbons, sleds or choices, unless it's the last that the table was waiting for.
- **Being away.** Only your own `leave` or `autoplay` makes you away, or a `hurry` one to five
  minutes after you were warned of a choice that you still haven't made. Without `autoplay`, nobody
  then spends your coins, does jobs on your sleds or changes your plans, though a sled still races.
- **The computer.** It plays just the invited families and those on `autoplay`, and nobody waits for
  it. It keeps your sealed plans, any will that names an heir, and any courtship. Given the same
  draws, it chooses the same moves whatever its rivals' wills, courtships and unthrown dice are.
- **Keeping a game.** A started game is removed only when its saved time of use is over 30 days ago.
  Each accepted move or `say` sets that time, and so does the change that `resume` saves.
- **Scoring.** A throw spills exactly when it's over the limit, and then gains nothing. Each place
  wins its ribbons, each job costs its price, and weddings neither make nor lose coins. A family's
  total is its ribbons and its own sleds' points, and just the highest totals win.

The proofs trust the store to give back what was saved, and the random generator to keep the
computer's draws apart from the dice. They leave out games that an earlier version began, so where
sleds are and what their stories hold is also checked on every save. The computer's moves are
checked on every call, by the code that checks a person's. Nothing checks how long a reply takes.

## What's only tested

Take whatever isn't listed above as only tested. These parts lie closest to the proofs:

| Subject | It's only tested that |
|-|-|
| Every command | a fair move is accepted, a refused one changes nothing, and none panics |
| | an answered move is saved, and survives a crash or a power cut |
| | the news, scores and stories say what happened, and reach you |
| Inheritance | kinship is counted rightly, a sled follows a will that the computer wrote, and the right people marry |
| Parts | the throw that wears a sled is the one you chose and saw, and nothing else in a race wears it |
| Undo | whole runs of jobs and undos gain nothing, and the count survives your going away |
| Secrecy | your number of dice stays secret |
| Your own family | a wrong key doesn't pass for yours, and a connection holds only its own key |
| | your line is read as you typed it, and `race` picks the right sled and rider if you name none |
| | the race and the proposal, which come later, go by what you chose |
| Being away | `hurry` does warn or go on when it should, by the server's clock |
| The computer | none of its moves is refused, and it plays as NOTES.md says |
| Keeping a game | only an accepted `resume` saves its change, times come from the server's clock, and unused tables do go |
| Scoring | a rider's limit, odds and yards are right, and so are each sled's points and who pays and gets a gift |

The tests play 195 whole games at random, and a referee checks every move against books of its own.
Scenes run the real server on a simulated network, disk and clock, and test/play.py plays 48 games
against the built one. Run the proofs with `stet prove --thorough`, and the tests with
`stet test --thorough --scripts`.

## The code

The code is in src/. The game's rules never wait, and are given their dice.

| Files | What's there |
|-|-|
| sleds, people, inheritance, hills | one sled, the family tree, who inherits, and one throw |
| names, turn, refusal | names, one command's dice and news, and why a command is turned down |
| game | a game's state and its start |
| moves, steps, absence (parts of game) | a person's move, settling a step, and families that are away or on autoplay |
| workshop, undo, racing, wills, weddings (parts of game) | the rules of each phase |
| custody, lookalikes, reversal (parts of game), secrecy (a part of rooms) | what it means to keep sleds safe, and the proofs of no peeking, an exact `undo` and secrecy |
| computer | the moves that the computer chooses |
| scoring, stories, views, help | points, and what players read |
| rooms, state, audit | one table's seats, the saved tables, and the rules on every save |
| protocol, sessions, talk, main | parsing, resuming, connections and startup |
| X.tests | the tests of X.stet |
| random_games.tests, referee.tests | whole games played at random, and the judging of them |
| scenes/ | the scenes, by subject, with what they share in helpers.tests |

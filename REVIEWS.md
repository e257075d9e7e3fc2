# Reviews

## 2027-01-08, at 3eca2b7: no bug found

### What was tried
All of it was over TCP, against the built server.
- 732 random whole games, with three to five families, people and computers, moves out of turn,
  `leave`, `autoplay`, 6,754 undos and 642 kills of the server. A separate model checked coins,
  parts, yards, ribbons, weddings, kinship, heirs and scores, and which undos had to be accepted.
- Odd lines: control characters, Unicode spaces, bad UTF-8, huge numbers, names that are commands,
  400 and 401 bytes, half a line with news in between, and a whole game piped in at once.
- A stranger's commands and wrong keys, eight undos at once on one seat, and ten joins for four
  seats.
- `hurry` after 58, 61 and 302 seconds, and ten silent minutes with and without a seat.
- Games saved by the version before `undo`, two servers on one folder, a linked folder, and each
  data file cut short. Each time the server either refused to start or had the latest change.
- 5,000 tables of five in their last winter. They took 480 MB and restarted in 2.3 s, and one more
  was refused. A flood of `look` from eight connections held another table up for 20 ms at most.

### For the owner to decide
These follow README.md and NOTES.md, but each could hurt a player. Each was seen, worst first.
1. **The dearest slip can't be undone.** With 6 coins, `build Rosebdu Paula` and then `undo` is
   refused, and leaves 0 coins. The ticket makes no exception for `build`. NOTES.md already asks.
2. **A player who is back in time may never see the warning.** Birch hangs up. Alder types `race`,
   `hurry` and 20 lines of `say`. Birch resumes within the minute, but neither the recap nor `look`
   mentions the warning, and Alder's next `hurry` makes Birch away. The minute also runs while the
   server is stopped: after a stop of 61 s, the first to resume made both the others away at once.
3. **One player can finish the game while the others are away.** After two `leave`s, the third
   played all twelve winters in 0.03 s. An absent family keeps racing and never mends: in 20 such
   games of 20, Birch ended with a broken sled.
4. **`autoplay` overwrites a will that was left blank on purpose.** `will Badger` is answered
   "Badger is left to the nearest young relative." After `autoplay`, the will that's read names
   three heirs. README.md says to `seal` first only for `court nobody`.
5. **A line sent twice is played twice.** Alone with computers, `rest` twice sits out two winters,
   and `roll 4` twice also decides the next stretch before its odds have been read.
6. **A story can tell of things that don't score, and score for things that didn't happen.** After
   `fetch Icicle Tyra` and `undo`, it says "It remembers Knut, Tyra." and then "1 owner", which
   NOTES.md already asks about. A sled that raced only on another's four parts scores Parts 4 once
   its own are swapped back.

## 2027-01-08, at 7b1c8ce: two small bugs

### Bugs
Neither changes a coin, a part or a score.
1. **A story denies a repair that still stands.**
   - Input: in the first workshop, with Gale in the attic at 2, 1, 1, 1, type `mend Gale left`
     twice, `undo` once, and then `story Gale`.
   - Right answer: a story in which the runner ends up mended. One mend stands, and `look` shows 1
     wear and 3 coins. NOTES.md says that a job that's taken back stays in the story, followed by a
     line that puts it right.
   - What it did: it said "Its left runner was mended. On second thoughts, its left runner was put
     back as it had been." That's word for word the story of one mend and its `undo`, where no
     repair stands. With two `undo`s, it tells of one mend that was put back twice.
2. **An unused table is never removed if the server runs for under an hour at a time,** as it might
   for a host who starts it for each game. This was seen with the real `main` on a simulated clock.
   - Input: `new Dahl`, and no `start`. Five times over, stop the server for ten days, and then run
     it for 55 minutes. Then send Dahl's `resume` line.
   - Right answer: "Sorry, there's no table with that code.", which runs of 61 minutes do give.
     NOTES.md says that a table that never started is removed after one day.
   - What it did: "Welcome back, Dahl family.", after 50 days.

### What was tried
This looked where the review above didn't. All but the clock's cases used the built server.
- 200 tables saved by five earlier versions, from the first release on, in every phase. Each showed
  the same families, plans, scores and stories, and was played to its end. Each old version then
  refused the newer data, which this one could still open.
- 4,348 stories from 300 random games, against the news of races, breaks, new parts, fetches,
  weddings and bequests. They agreed, but for the order of two parts that break in one throw.
- Writes that fail and then work again, and a data folder that's deleted, replaced or moved while in
  use. Players were told when a change couldn't be saved. With one of 150 flipped bits, or any one
  data file missing, the server either refused to start or showed the same game.
- 8,000 connected players entering races at once, and then SIGTERM among 1,599 rolls. Every player
  was prompted, and every roll was answered and kept.
- A client that stopped reading for 750 lines, which held nobody up and was told what it missed. A
  move cut short by hanging up, which wasn't played. Emoji, telnet's bytes, and moves after the end.
- 4,999 tables with 500 lines of the longest talk each. They took 1.2 GB, and restarted in 3.3 s.

### For the owner to decide
README.md and NOTES.md allow these, but each could hurt a player. Each was seen, worst first.
1. **Behind a tunnel, one visitor can lock the others out.** README.md suggests a tunnel, where all
   share an address. While a stranger there kept sending wrong `join`s, Birch's right `resume` was
   refused 13 times of 13, and `hurry` made Birch away. `new Zed` and `leave`, 30 times over, use up
   everyone's tables for the day.
2. **One key can take every connection.** With 1,024 open files allowed, 445 `resume`s of one seat,
   from several addresses, filled the server. A player who had been cut off got "The server is
   full." A seated connection has no time limit.
3. **A game can be removed just after its player returns.** On the simulated clock, Alder resumed
   after 30 days, was welcomed and asked to race, and read `scores`. Three minutes later the game
   was gone for good. Resuming doesn't keep a table, and neither `help` nor `rules` gives the limit.
4. **A player who seals and hangs up can miss their own will being read.** At a table of five, the
   20 lines on `resume` left out Alder's bequest, all the births and the wedding, and didn't say
   that anything was missing. `story` gives the heir, but nothing shows that news again.
5. **The earlier seat always proposes first in a tie on ribbons,** which no page says. Alder and
   Birch courted the same person with 3 coins each in 60 games. Alder won 53, and Birch 5.
6. **On a small machine, talk can stop every game.** With `STET_MEMORY=256M`, about 800 tables full
   of long `say`s left an unrelated table's `race` with "Sorry, that couldn't be saved."
7. **Setting the server's clock back stretches a warning.** With the simulated clock put back an
   hour, `hurry` still got "their minute isn't up yet" after 12 minutes. After 62 it made both
   families away, with no fresh warning.

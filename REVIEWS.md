# Reviews

## 2027-01-08, at 3eca2b7: no bug found

### What was tried
All of it was over TCP, against the built server.
- 732 random whole games, with three to five families, people and computers, moves out of turn,
  `leave`, `autoplay`, 6,754 undos and 642 kills of the server. A separate model checked coins,
  parts, yards, ribbons, weddings, kinship, heirs and scores, and which undos had to be accepted.
- Odd lines: control characters, Unicode spaces, bad UTF-8, huge numbers, names that are commands,
  400 and 401 bytes, half a line with news in between, and a whole game piped in at once.
- A stranger's commands and wrong keys, eight undos at once on one seat, and ten joins for four
  seats.
- `hurry` after 58, 61 and 302 seconds, and ten silent minutes with and without a seat.
- Games saved by the version before `undo`, two servers on one folder, a linked folder, and each
  data file cut short. Each time the server either refused to start or had the latest change.
- 5,000 tables of five in their last winter. They took 480 MB and restarted in 2.3 s, and one more
  was refused. A flood of `look` from eight connections held another table up for 20 ms at most.

### For the owner to decide
These follow README.md and NOTES.md, but each could hurt a player. Each was seen, worst first.
1. **The dearest slip can't be undone.** With 6 coins, `build Rosebdu Paula` and then `undo` is
   refused, and leaves 0 coins. The ticket makes no exception for `build`. NOTES.md already asks.
2. **A player who is back in time may never see the warning.** Birch hangs up. Alder types `race`,
   `hurry` and 20 lines of `say`. Birch resumes within the minute, but neither the recap nor `look`
   mentions the warning, and Alder's next `hurry` makes Birch away. The minute also runs while the
   server is stopped: after a stop of 61 s, the first to resume made both the others away at once.
3. **One player can finish the game while the others are away.** After two `leave`s, the third
   played all twelve winters in 0.03 s. An absent family keeps racing and never mends: in 20 such
   games of 20, Birch ended with a broken sled.
4. **`autoplay` overwrites a will that was left blank on purpose.** `will Badger` is answered
   "Badger is left to the nearest young relative." After `autoplay`, the will that's read names
   three heirs. README.md says to `seal` first only for `court nobody`.
5. **A line sent twice is played twice.** Alone with computers, `rest` twice sits out two winters,
   and `roll 4` twice also decides the next stretch before its odds have been read.
6. **A story can tell of things that don't score, and score for things that didn't happen.** After
   `fetch Icicle Tyra` and `undo`, it says "It remembers Knut, Tyra." and then "1 owner", which
   NOTES.md already asks about. A sled that raced only on another's four parts scores Parts 4 once
   its own are swapped back.

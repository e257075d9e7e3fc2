# Notes

## Rules that must always hold
1. My sled goes to the first eligible heir in my will. If there's none, it goes to the nearest
   young relative, the elder in a tie. It never goes to someone who is too big to ride it.
2. Every sled has exactly one owner or sits in one attic. No sled is ever lost or doubled.
3. A part keeps its wear when it's moved between sleds.
4. A sled remembers every owner. Nothing in its story is ever changed or dropped.
5. Nobody else sees my will, or whom I'm courting, until the wills are read.
6. Only I can play my family, spend its coins or touch its sleds. The computer spends my coins, or
   writes my will or courtship, only between my own `autoplay` and my coming back.
7. A move that the server has answered is never lost, even if the server crashes.
8. `hurry` makes me away only if I was warned about this same choice at least one minute and less
   than five minutes ago, and still haven't made it.
9. The move that's played has exactly the sleds, part, people, dice and gift that I typed, with
   heirs in my order.
10. The computer never peeks. Nothing that it chooses depends on a rival's unread will or courtship,
    on a rival's unthrown dice, or on a throw still to come.
11. The computer makes only moves that a person in its seat could make, and its own plans stay as
    secret as a person's.
12. `undo` gives back exactly what the job cost, and only once, and changes nothing of a rival's. No
    run of jobs and undos gains me a coin, a point or a free repair.
13. While saving works, a started game is never removed within 30 days of a move, talk or an
    accepted `resume`.
14. Nobody else's requests for a seat get my right `resume` refused as too many. It shows me every
    line of news since my last final choice, or says how many are missing.

## Other rules that a player would notice
These add to SPEC.md, README.md and what the `rules` command prints (src/help.stet).

### Racing and the workshop
- Each family starts with children of 11, 9 and 7, a new sled, and a worn one in the attic.
- Any of a family's children who fits may ride any of its sleds that isn't in the attic. By default
  it's the owner, or else the eldest who fits.
- Entering a race, resting, picking up dice and sealing are final. A will or a courtship can be
  changed until it's sealed.
- A move that's typed ahead counts. If the last to roll sends `roll 3` twice, the second is their
  final choice for the next stretch.
- Rivals can tell that I've picked up my dice, but not how many until they're thrown.
- The chance of a spill is shown to the nearest percent, but as 0% or 100% only when that's certain.
- Riders who go equally far share a place and its ribbons. A rider whose sled breaks keeps the
  yards so far.
- A part swaps only with the same part of another sled. It's original again if it's swapped back.
- `undo` reaches only this winter's jobs, and none that a version without `undo` saved. A refused
  one isn't one of my three. After an accepted one, `families` and `scores` show my family as before
  the job, and the story has a line that puts it right: the last repair to the part is taken back,
  the parts are traded again, or the sled goes back in the attic, and still remembers that child.

### Wills and weddings
- Three children are foretold for each family, and the owners of sleds are the first to be parents.
- An eligible heir is anyone who is still small enough to ride (12 or under) when the will is read.
  A will may name any family's children to come, and a child may inherit several sleds.
- The nearest relative is counted in steps between parent and child, through a shared ancestor: a
  child is 1, a niece 3, a cousin's child 5. In-laws aren't relatives. Of two who are as near and as
  old, the one who was entered in the family tree first inherits.
- A sled in an attic has no will and stays there until it's fetched. It still scores for its family.
- In a tie on ribbons, the earlier seat proposes first.
- A gift isn't paid if the proposal can't be made, as when the beloved has just married another.
- A family with fewer than three children, or none who fits all three winters, fosters children of
  7, who are nobody's relatives. A family with no sled at all is given a new one.

### Scores and stories
- An original part scores even for races that it sat out. A family may swap a sled's originals onto
  another sled, race on that one's parts, and swap them back for full points.
- Only an inheritance scores as passing from parent to child. Fetching a parent's sled from the
  attic scores 1 point, and not 2.
- Families that tie for the highest score share the win.
- In a story, a run of mending gets one sentence, which counts any part that was mended more than
  once: "twice", and then "3 times" and so on.

### Being away
- Hanging up doesn't make a family away. `leave` does, and before the game starts it frees the seat.
- A family that's away without `autoplay` races its least worn sled with two dice, spends nothing,
  and seals whatever it had written. Any move brings it back.
- The game goes on while even one family is present, and stands still if every person is away.
- A table keeps one `hurry` warning, whose time runs even while the server is stopped. Once it has
  lapsed, the table has moved on, or none of the families that it named is awaited, the next `hurry`
  warns whoever is awaited in its place, and plays for nobody. Nothing else restarts a warning.
- `autoplay` makes me away, or keeps me so. It lasts through `leave`, `quit`, restarts and refused
  moves, and a choice that I'd made final stands. It's refused before the start, after the end, and
  when it's already on.
- `autoplay` keeps any will of mine that names an heir, and any courtship. It fills in the rest,
  even a will that was left blank on purpose, unless I've sealed.

### The computer
- Before the start, any seated player may `invite` a computer family wherever `join` could seat that
  name, or `dismiss` one. It has no `resume` line. The table closes if its last person leaves.
- Lists of who's at the table, and `families`, mark an invited family "(computer)". A person's
  family isn't marked, even under `autoplay`.
- It moves for its families in seat order, at a person's prices and with the same news. It never
  uses `undo`, and `hurry` never names a family that it plays.
- In the workshop it fetches each attic sled for its last listed rider. Of the sleds whose broken
  parts it can afford to replace, it picks one that hasn't raced in this generation, then the least
  total wear (a broken part counts 5), then the first listed. With none, it rests.
- It replaces that sled's broken parts, and mends its most worn part while that has 2 wear or more
  and a coin is left: left, right, front, back in a tie. It races the sled with the usual rider.
- On the hill it throws the most dice whose chance of a spill is 20% or less, or else one.
- It leaves each owned sled to its family's three children to come, in an order drawn afresh for
  each sled.
- Of the parents-to-be whom it may court, it takes those whose families have the highest total in
  `scores`, and draws one, each as likely as the next. The gift is all its coins, up to 3, even if
  that's none. If it may court nobody, it doesn't.

### Tables and connections
- A name is 2 to 16 letters from A to Z. Capitals don't matter in any command.
- Anyone with a table's code can take a free seat. A lost `resume` line can't be replaced.
- The news on resuming includes my last final choice's own. Only an accepted one that I typed
  counts, and with none the news starts where I sat down. I get the last 20 lines if that's more, or
  if an earlier version saved my seat and I've made no such choice since. Resuming makes no news,
  and changes nothing in the game. On a failing disk it still seats me, but may not keep the table.
- A table keeps 500 lines of news. Whoever is further behind is told how many they missed.
- A refused line doesn't keep a table, and nor does staying connected or looking. Unused tables are
  removed once an hour. One that never started, and is past its day, also goes within a minute of
  the server starting. A started game is spared for the first hour of each run, so that its players
  can return.
- The server holds 5,000 tables. An address may try to open 30 a day, and ask for 120 seats a minute
  by `new`, `join` or a wrong `resume`. Over that limit they all get the same refusal, so that codes
  can't be guessed.
- A seat may be resumed 120 times a minute. It may send 200 commands at once, and then 5 a second.
  Those that only read, such as `look` and `rules`, aren't counted.
- A line over 400 bytes ends the connection, and so do ten silent minutes without a seat.

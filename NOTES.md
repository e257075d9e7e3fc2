# Notes

## Open questions about the spec
None.

## Rules that must always hold
1. My sled goes to the first eligible heir in my will. If there's none, it goes to the nearest
   young relative, the elder in a tie. It never goes to someone who is too big to ride it.
2. Every sled has exactly one owner or sits in one attic. No sled is ever lost or doubled.
3. A part keeps its wear when it's moved between sleds.
4. A sled remembers every owner. Nothing in its story is ever changed or dropped.
5. Nobody else sees my will, or whom I'm courting, until the wills are read.
6. Only I can play my family, spend its coins or touch its sleds. The computer spends my coins, or
   writes my will or courtship, only between my own `autoplay` and my coming back.
7. A move that the server has answered is never lost, even if the server crashes.
8. `hurry` makes me away only if I was warned about this same choice at least one minute and less
   than five minutes ago, and still haven't made it.
9. The move that's played has exactly the sleds, part, people, dice and gift that I typed, with
   heirs in my order.
10. The computer never peeks. Nothing that it chooses depends on a rival's unread will or courtship,
    on a rival's unthrown dice, or on a throw still to come.
11. The computer makes only moves that a person in its seat could make, and its own plans stay as
    secret as a person's.
12. `undo` gives back exactly what the job cost, and only once. No run of jobs and undos gains me a
    coin, a point or a free repair.
13. My `undo` changes nothing of a rival's.
14. While saving works, a started game is never removed within 30 days of a move, talk or an
    accepted `resume`.
15. Nobody else's requests for a seat get my right `resume` refused as too many.
16. `resume` shows me every line of news since my last final choice, or says how many are missing.

## Other rules that a player would notice
The game's own rules, with their numbers, are what the `rules` command prints (src/help.stet).
Beyond those:
- A name is 2 to 16 letters from A to Z. Capitals don't matter in any command.
- Each family starts with children of 11, 9 and 7, a new sled, and a worn one in the attic.
- Any of a family's children who fits may ride any of its sleds that isn't in the attic. By default
  it's the owner, or else the eldest who fits.
- Entering a race, resting, picking up dice and sealing are final. A will or a courtship can be
  changed until it's sealed.
- A move that's typed ahead counts. If the last to roll sends `roll 3` twice, the second is their
  final choice for the next stretch.
- Rivals can tell that you've picked up your dice, but not how many until they're thrown.
- The chance of a spill is shown to the nearest percent, but as 0% or 100% only when that's certain.
- Riders who go equally far share a place and its ribbons. A rider whose sled breaks keeps the
  yards so far. Families that tie for the highest score share the win.
- A part swaps only with the same part of another sled. It's original again if it's swapped back.
- An original part scores even for races that it sat out. A family may swap a sled's originals onto
  another sled, race on that one's parts, and swap them back for full points.
- Three children are foretold for each family, and the owners of sleds are the first to be parents.
  A will may name any family's. A will still holds if its sled's owner marries into another family.
- An eligible heir is anyone who is still small enough to ride (12 or under) when the will is read,
  in any family. A child may inherit several sleds.
- The nearest relative is counted in steps between parent and child, through a shared ancestor: a
  child is 1, a niece 3, a cousin's child 5. In-laws aren't relatives.
- Of two equally near relatives, the elder inherits. Between two of the same age, it's the one who
  was entered in the family tree first.
- With no eligible heir and no young relative, a sled goes to the attic of its owner's family.
- A gift isn't paid if the proposal can't be made, as when the beloved has just married another.
- A family with fewer than three children, or none who fits all three winters, fosters children of
  7, who are nobody's relatives. A family with no sled at all is given a new one.
- A sled in an attic has no will and stays there until it's fetched. It still scores for its family.
- Only an inheritance scores as passing from parent to child. Fetching a parent's sled from the
  attic scores 1 point, and not 2.
- In a story, a run of mending gets one sentence, which counts any part that was mended more than
  once: "twice", and then "3 times" and so on.
- The last generation writes no wills: the game ends after the twelfth winter.
- A family that's away without `autoplay` races its least worn sled with two dice, spends nothing,
  and seals whatever it had written. Any move brings it back. If every person is away, the game
  stands still.
- A game goes on with just one family present, which can then play it to the end in moments.
- A `hurry` warning lapses five minutes after it was given, or when the table moves on. The next
  `hurry` then warns whoever is awaited, and plays for nobody. Time counts while the server is
  stopped. A refused `hurry`, talking, leaving, resuming and coming back don't restart a warning.
- A table keeps one warning. If none of the families that it named is awaited, `hurry` warns whoever
  is, and the first is forgotten.
- Hanging up doesn't make a family away. `leave` does, and before the game starts it frees the seat.
- Anyone with a table's code can take a free seat. A lost `resume` line can't be replaced.
- A table is removed after 30 days in which nobody moves, talks or resumes, or one day if it never
  started. A refused line doesn't keep it, and nor does staying connected or looking.
- Tables are removed once an hour. One that never started, and is past its day, also goes within a
  minute of the server starting. A started game that's past its 30 days is spared for the first hour
  of each run, so that its players can return.
- Resuming makes no news, and changes nothing in the game. If the disk is failing, I still get my
  seat, but that `resume` may not keep the table.
- The server holds 5,000 tables. An address may try to open 30 a day, and ask for 120 seats a
  minute. A seat may send 200 commands at once, and then 5 a second. Those that only read, such as
  `look` and `rules`, aren't counted.
- A `resume` with the right key counts only against its own seat, which may be resumed 120 times a
  minute. Every other `new`, `join` or `resume` counts against the address. Once that's over its
  limit, they all get the same refusal, so that codes can't be guessed.
- A line over 400 bytes ends the connection, and so do ten silent minutes without a seat.
- Resuming shows the news from my last accepted `race`, `rest`, `roll` or `seal` on, including that
  move's own. Only one that I typed counts, and with none it starts where I sat down. It shows the
  last 20 lines if that's more, or if an earlier version saved my seat and I've made no such move
  since.
- A table keeps 500 lines of news. Whoever is further behind is told how many they missed.

### Taking back a job
- Until I `race` or `rest`, `undo` takes back my latest job of this winter that still stands, and
  `families` and `scores` show my family as before that job. A refused `undo` isn't one of my three.
- A job that's taken back stays in the sled's story, followed by a line that puts it right: the last
  repair to the part is taken back, the parts are traded again, or the sled goes back in the attic.
- `undo` doesn't take back a `build`, or reach past one, since that would lose a sled and its story.
- A sled remembers a child whose `fetch` was taken back, and scores nothing for them.
- A job that was saved by a version without `undo` can't be taken back.

### The computer
- Before the start, any seated player may `invite` a computer family wherever `join` could seat that
  name, or `dismiss` one. It has no `resume` line. The table closes if its last person leaves.
- Lists of who's at the table, and `families`, mark an invited family "(computer)". A person's
  family isn't marked, even under `autoplay`.
- `autoplay` makes me away, or keeps me so, and I stay to watch. It lasts through `leave`, `quit`
  and restarts, until `back` or an accepted move of mine. A choice that I'd made final stands. It's
  refused before the start, after the end, and when it's already on.
- Nobody waits for the computer, and `hurry` never names a family that it plays. It moves once the
  last awaited person has chosen, in seat order, at a person's prices and with the same news. It
  never uses `undo`.
- In the workshop it fetches each attic sled for its last listed rider. Of the sleds whose broken
  parts it can afford to replace, it picks one that hasn't raced in this generation, then the least
  total wear (a broken part counts 5), then the first listed. With none, it rests.
- It replaces that sled's broken parts, and mends its most worn part while that has 2 wear or more
  and a coin is left: left, right, front, back in a tie. It races the sled with the usual rider.
- On the hill it throws the most dice whose chance of a spill is 20% or less, or else one.
- It leaves each owned sled to its family's three children to come, in an order drawn afresh for
  each sled. Under `autoplay` it keeps any will of mine that names an heir, and any courtship.
  `court nobody` only withdraws a courtship, so the computer may still court unless I've sealed.
- Of the parents-to-be whom it may court, it takes those whose families have the highest total in
  `scores`, and draws one, each as likely as the next. The gift is all its coins, up to 3, even if
  that's none. If it may court nobody, it doesn't.

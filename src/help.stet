// What the server tells players about the game and its commands.

pub const welcome = """
     __
    (  \\_______________     THE FAMILY SLED
     \\__|___|___|___|__     a dice game across generations
      \\_|_______|______
  Type `new FAMILY` to open a table, or `join CODE FAMILY` to sit at a friend's.
  `rules` explains the game, and `help` lists the commands.
  """

// `usage` reads this too, so each command's line begins with two spaces and its name.
pub const commands = """
  Getting a seat:
    new FAMILY            open a table
    join CODE FAMILY      sit at a friend's table
    resume CODE KEY       get your seat back
    invite FAMILY         seat a computer family, so that you can even play alone
    dismiss FAMILY        free a computer family's seat
    start                 begin, with three to five families
  In the workshop, where PART is left, right, front or back:
    mend SLED PART        take off one wear (1 coin)
    replace SLED PART     fit a new part, and burn the old one (2 coins)
    swap SLED SLED PART   trade a part between your sleds (1 coin)
    fetch SLED CHILD      give a child a sled from your attic
    build NAME CHILD      give a child a new sled (6 coins)
    undo                  take back your last job, but not a build (3 a winter)
    race [SLED [CHILD]]   go to the hill, by default with your least worn sled
    rest                  sit this winter out
  On the hill:
    roll COUNT            throw 1 to 4 dice
  When the children have grown:
    will SLED [HEIR ...]  name a sled's heirs, in order
    court PARENT [COINS]  propose to a rival, with 0 to 3 coins (or: court nobody)
    seal                  make your plans final
  At any time:
    look                  see what you're being asked
    families              see everyone's coins, children and sleds
    scores                see who is ahead
    story SLED            read a sled's life story
    say MESSAGE           talk to the table
    hurry                 warn slow players, and a minute later go on without them
    leave                 leave the table, and let the game go on without you
    autoplay              let the computer play your family, while you watch
    back                  play again, after being away or on autoplay
    rules                 read the rules
    help                  read this list
    quit                  hang up, and keep your seat
  A `hurry` warning lapses after five minutes.
  A table is removed after 30 days in which nobody moves, talks or resumes,
  or after one day if its game hasn't started.
  """

// Returns the line about a command, if there's one of that name.
pub fn usage(command: Str) -> Text? {
  line = try commands.lines().first_where(line => line.starts_with("  {command} "))
  (form, _) = line.trim().cut_text("  ")
  form
}

pub const rules = """
  You guide a family through four generations, each of which races for three
  winters. The highest total of ribbons, history and original parts wins.

  RACES  A course has three stretches, each with a limit. You throw 1 to 4 dice
  and gain that many yards, but a throw over the limit is a spill and gains none.
  The first four places win 5, 3, 2 and 1 ribbons. A child of 11 or 12 gains a
  yard more on each stretch, with a limit that's one lower. At 13 they're too big.

  WEAR  A sled has left and right runners, and front and back slats. Each 5 that
  you throw wears the left or the front, and each 6 the right or the back. Every
  two wear on the runners cost a yard a stretch, and every two on the slats lower
  the limit by one. At 5 wear a part breaks, which ends your race, and it can't
  be mended. `left*##...` is a left runner that's original (*), with 2 wear.
  You get 2 coins a winter to spend in the workshop.

  WILLS  When the children have grown, you write a secret will for each sled,
  naming children to come. Their ages, 7 to 14, are thrown after you seal it.
  The sled goes to the first heir who can ride. Failing that, it goes to the
  owner's nearest young relative, the elder in a tie, or else to the attic.

  WEDDINGS  You may also secretly court a rival's parent-to-be, with a gift that
  their family keeps either way. If one die and the gift make 5 or more, they
  join your family, and so do their children and whatever those inherit. So guess
  whom your rivals will name, and don't be easy to guess. The family with the
  fewest ribbons proposes first, none loses more than one member in a generation,
  and first cousins don't marry.

  SCORING  Each sled that you have at the end scores 1 for every owner it's had,
  and 1 more each time it passed from parent to child. Each of its original,
  unbroken parts scores 1 for every generation in which the sled raced. A
  `fetch` that you `undo` scores nothing.

  THE COMPUTER  A game takes three to five families. If you're alone, or short of
  players, `invite FAMILY` seats one that the computer plays. It follows the same
  rules, moves after the last person has chosen, and never sees your secrets.
  """

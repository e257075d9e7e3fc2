// Examples of each rule of a game. random_games.tests plays whole games.
import random
import ./protocol
import ./scoring
import ./stories
import ./views

pub const three_families: List<Name> = ["Alder", "Birch", "Cedar"]

// A game, with the dice that it's played with and all of its news so far.
pub data Table { game: Game, turn: Turn }

pub fn Table.new(
  seed: Int = 1,
  families: [Name] = three_families,
  computers: [Name] = [],
) -> Table {
  require Set.of(families).size == families.size  // A room refuses a name that's taken.

  var turn = Turn(seed)
  game = Game(families, computers, edit turn)
  Table { game, turn }
}

// Returns the reason if the move is refused, and then discards what it did, as the server does.
pub fn Table.refusal(edit self, family: Name, move: Move) -> Text? {
  var draft = copy self
  _ = draft.game.play(family, move, edit draft.turn) catch refusal { return refusal.reason }
  self = draft
  none
}

fn Table.play(edit self, family: Name, move: Move) { expect @refusal(family, move) is none }

pub fn Table.everyone_plays(edit self, move: Move) {
  for family in @game.awaited() { @play(family, move) }
}

fn Table.types(edit self, family: Name, line: Str) {
  some(:command(:play(move))) = protocol.parse(line) else panic("that isn't a move")
  @play(family, move)
}

pub fn Table.autoplay(edit self, family: Name) { @game.start_autoplay(family, edit @turn) }

pub fn court(beloved: Name, gift: Gift) -> Move { :court(Courtship { beloved, gift }) }

// ## Setting a table up

fn table_at_wills(seed: Int = 1, computers: [Name] = []) -> Table {
  var table = Table(seed, computers: computers)
  for _ in 0..3 { table.everyone_plays(:rest) }

  table
}

// Puts a sled with this wear, for the family's eldest, in place of one that it has.
fn Table.plant(edit self, family: Name, name: Name, in_place_of: Name, wear: [Int] = [0, 0, 0, 0]) {
  var sled = Sled(name, :owner(@game.youngsters_of(family)[0].name, family), 1905)
  for slot in Slot.all {
    for _ in 0..wear[Int(slot)] { sled.knock(slot, 1905) }
  }

  @game.sled(in_place_of) = sled
}

fn Table.edit_cradle(edit self, at: Int, change: fn(edit Cradle)) {
  change(edit @game.succession().cradles[at])
}

// ## Looking at a table

fn Table.has_news(self, words: Str) -> Bool { @turn.news.any(line => line.contains(words)) }

fn Table.heirloom(self, family: Name) -> Name { @game.sleds_of(family)[0].name }
fn Table.new_sled(self, family: Name) -> Name { @game.sleds_of(family)[1].name }

fn Table.youngest(self, family: Name) -> Name {
  @game.riders_of(family).last()?.name else panic("no riders")
}

fn Table.wear(self, sled: Name) -> List<Int> { @game.sled(sled).parts.map(part => Int(part.wear)) }

fn Table.age_of(self, name: Name) -> Int { @game.tree.person(name).age(@game.year) }

fn Game.succession(self) -> edit Succession {
  :wills(succession) = edit @phase else panic("it isn't time for wills")
  succession
}

// The children to come whose parent is now in this family.
fn Table.cradles(self, family: Name) -> List<Cradle> {
  @game.succession().cradles.filter(cradle => @game.tree.person(cradle.parents[0]).family == family)
}

fn Table.parents(self, family: Name) -> Set<Name> {
  Set.of(@cradles(family).map(cradle => cradle.parents[0]))
}

// ## Racing

test "each family starts with three children, a sled for the eldest and another in the attic" {
  game = Table().game
  for family in three_families {
    children = game.riders_of(family)
    expect children.map(child => child.age(game.year)) == [11, 9, 7]
    expect game.sleds_of(family).map(sled => sled.keeper)
      == [:attic(family), :owner(children[0].name, family)]
    expect game.family(family).coins == 4
  }
}

test "a family races only its own sound sled, with its own child" {
  var table = Table()
  (mine, attic, theirs) =
    (table.new_sled("Alder"), table.heirloom("Alder"), table.new_sled("Birch"))
  their_child = table.game.riders_of("Birch")[0].name

  expect table.refusal("Alder", :enter(theirs, none)) == "{theirs} belongs to the Birch family."
  expect table.refusal("Alder", :enter(attic, none)) == "{attic} is in the attic. Fetch it first."
  expect table.refusal("Alder", :enter(mine, their_child)) is not none
  expect table.refusal("Alder", :roll(2)) == "no race is being run."

  for _ in 0..5 { table.game.sled(mine).knock(:front, 1905) }
  expect table.refusal("Alder", :enter(mine, none)) == "{mine} has a broken front slat."
  expect table.refusal("Alder", :enter(none, none)) == "none of your sleds is fit to race."
}

test "a stretch is run when the last racer has chosen, and each chooses once" {
  var table = Table()
  table.play("Cedar", :rest)
  expect table.refusal("Cedar", :enter(none, none)) == "you've already left the workshop."
  table.everyone_plays(:enter(none, none))

  table.play("Alder", :roll(1))
  expect table.refusal("Alder", :roll(4)) == "you've already picked up your dice."
  expect table.refusal("Cedar", :roll(1)) == "you aren't in this race."
  expect table.game.awaited() == ["Birch"] and not table.has_news("throws")

  table.play("Birch", :roll(1))
  expect table.game.phase is :race(race) and race.stretch == 1
}

test "each racer is shown their own limit, speed and odds, and a family that rests is shown none" {
  var table = Table()
  :workshop(workshop) = edit table.game.phase else panic("the game starts in the workshop")
  workshop.hill[0] = :bumps
  (ada, bo) = (table.game.riders_of("Alder")[0].name, table.youngest("Birch"))
  table.types("Alder", "race {table.new_sled("Alder")} {ada}")
  table.types("Birch", "fetch {table.heirloom("Birch")} {bo}")
  table.types("Birch", "race {table.heirloom("Birch")}")
  table.types("Cedar", "rest")

  odds = "  Chance of a spill: 1 die 0%, 2 dice 0%, 3 dice 26%, 4 dice 66%."
  expect views.prompt(table.game, "Alder")[3..5]
    == ["  {ada} spills above 12. Weight adds 1 to the yards.", odds]
  expect views.prompt(table.game, "Birch")[3..5]
    == ["  {bo} spills above 12. Drag takes 1 off the yards.", odds]
  expect views.prompt(table.game, "Cedar") == [
    "",
    "Stretch 1 of 3: Molehills, where fives and sixes wear the slats.",
    "Waiting for Alder, Birch.",
  ]
}

test "a race gives ribbons by place, and each sled remembers it" (seed: Int) {
  var table = Table(seed)
  table.everyone_plays(:enter(none, none))
  while table.game.phase is :race(_) { table.everyone_plays(:roll(3)) }

  expect table.game.year == 1906 and table.has_news("5 ribbons")
  for family in table.game.families {
    memory = table.game.sled(table.new_sled(family.name)).story.last()
    expect memory?.event is some(:raced(_, place)) and family.ribbons == [5, 3, 2][place - 1]
  }
}

test "a five or a six breaks a part that's nearly worn out, which ends the sled's race" (
  seed: Int,
) {
  var table = Table(seed)
  sled = table.new_sled("Alder")
  for slot in Slot.all {
    for _ in 0..4 { table.game.sled(sled).knock(slot, 1905) }
  }

  table.everyone_plays(:enter(none, none))
  table.everyone_plays(:roll(4))
  report = table.turn.news.first_where(line => line.contains("Alder throws")) else panic("no throw")
  throw = report.words().get(3) else panic("no throw")
  has_broken = throw.has('5') or throw.has('6')

  expect table.has_news("CRACK! {sled}") == has_broken
  expect table.game.must_choose("Alder") == not has_broken
  if has_broken {
    expect table.refusal("Alder", :roll(1)) == "your sled is out of this race."
  }
}

test "an owner who has grown too big lends the sled to the next eldest" {
  var table = Table()
  children = table.game.riders_of("Alder")
  for _ in 0..2 { table.everyone_plays(:rest) }

  expect table.has_news("{children[0].name} Alder has grown too big to ride.")
  expect table.refusal("Alder", :enter(table.new_sled("Alder"), children[0].name)) is not none
  table.play("Alder", :enter(none, none))
  expect table.has_news("{children[1].name} Alder, aged 11, drags")
}

// ## The workshop

test "mending takes off one wear for a coin, and replacing gives up the original for two" {
  var table = Table()
  sled = table.heirloom("Alder")
  table.play("Alder", :job(:mend(sled, :left)))
  expect table.game.sled(sled).part(:left) == sleds.Part { original_of: sled, wear: 1 }

  table.play("Alder", :job(:replace(sled, :left)))
  expect table.game.sled(sled).part(:left) == sleds.Part { original_of: none, wear: 0 }
  expect table.refusal("Alder", :job(:mend(sled, :left))) == "{sled}'s left runner isn't worn."
  expect table.refusal("Alder", :job(:replace(sled, :back)))
    == "that costs 2 coins, and you have 1."

  for _ in 0..4 { table.game.sled(sled).knock(:back, 1905) }
  expect table.refusal("Alder", :job(:mend(sled, :back)))
    == "a broken part can't be mended. Replace it, or swap it."
}

test "a part from the attic brings its wear with it" {
  var table = Table()
  (old_sled, new_sled) = (table.heirloom("Alder"), table.new_sled("Alder"))
  table.play("Alder", :job(:swap(new_sled, old_sled, :left)))

  expect table.game.sled(new_sled).part(:left) == sleds.Part { original_of: old_sled, wear: 2 }
  expect table.game.sled(old_sled).part(:left) == sleds.Part { original_of: new_sled, wear: 0 }
  expect table.game.family("Alder").coins == 3
  expect table.refusal("Alder", :job(:swap(new_sled, new_sled, :left))) is not none
}

test "no job touches a rival's sled or child, or comes after the race is entered" {
  var table = Table()
  table.everyone_plays(:rest)
  (mine, theirs) = (table.heirloom("Alder"), table.heirloom("Birch"))
  job: Job = each(
    :mend(theirs, :left),
    :replace(theirs, :left),
    :swap(mine, theirs, :left),
    :swap(theirs, mine, :left),
    :fetch(theirs, table.youngest("Alder")),
    :fetch(mine, table.youngest("Birch")),
    :build("Zephyr", table.youngest("Birch")),
  )
  expect table.refusal("Alder", :job(job)) is not none

  table.play("Alder", :enter(none, none))
  expect table.refusal("Alder", :job(:mend(mine, :left))) == "you've already left the workshop."
}

test "a sled is fetched or built for a child, who then rides it" {
  var table = Table()
  table.everyone_plays(:rest)
  (heirloom, child) = (table.heirloom("Alder"), table.youngest("Alder"))
  table.play("Alder", :job(:fetch(heirloom, child)))
  expect table.refusal("Alder", :job(:fetch(heirloom, child))) is not none
  expect table.refusal("Alder", :job(:build(table.heirloom("Birch"), child))) is not none
  table.play("Alder", :job(:build("Zephyr", child)))

  expect table.game.sled(each(heirloom, "Zephyr")).keeper == :owner(child, "Alder")
  expect table.game.family("Alder").coins == 0
  table.play("Alder", :enter("Zephyr", none))
  expect table.has_news("{child} Alder, aged 8, drags Zephyr")
}

// ## Wills

test "a sled goes to the first heir in its will who isn't too big, even in a rival family" (
  seed: Int,
) {
  var table = table_at_wills(seed)
  sled = table.new_sled("Alder")
  (ours, theirs) = (table.cradles("Alder")[2].name, table.cradles("Birch")[0].name)
  table.play("Alder", :will(sled, [ours]))
  table.play("Alder", :will(sled, [theirs, ours]))
  table.everyone_plays(:seal)

  expect table.game.year == 1935
  keeper = table.game.sled(sled).keeper
  if table.age_of(theirs) <= 12 {
    expect keeper == :owner(theirs, "Birch") and table.has_news("{sled} leaves the Alder family!")
  } else if table.age_of(ours) <= 12 {
    expect keeper == :owner(ours, "Alder") and table.has_news("Too big to ride it: {theirs}.")
  } else {
    expect keeper.family() == "Alder" and keeper != :owner(ours, "Alder")
  }
}

test "with no will, a sled goes to its owner's child, or a niece or nephew, or the attic" (
  seed: Int,
) {
  var table = table_at_wills(seed)
  sled = table.game.sled(table.new_sled("Alder"))
  cradles = table.cradles("Alder")
  table.everyone_plays(:seal)

  young = cradles.filter(cradle => table.age_of(cradle.name) <= 12)
  own = young.filter(cradle => sled.owner() == cradle.parents[0])
  nearest = if own.is_empty() { young } else { own }
  expected: sleds.Keeper = match nearest.min_by(cradle => -table.age_of(cradle.name)) {
    some(eldest) => :owner(eldest.name, "Alder")
    none => :attic("Alder")
  }

  expect table.game.sled(sled.name).keeper == expected
  expect table.game.sled(table.heirloom("Alder")).keeper == :attic("Alder")
}

// Reads the wills with one seed after another, until Comet goes to this heir. Returns its story.
fn Table.story_once_inherited(self, heir: Name) -> List<Text> {
  for seed in 0..1_000 {
    var future = Table { game: @game, turn: Turn(seed) }
    future.everyone_plays(:seal)
    sled = future.game.sled("Comet")
    if sled.owner() == heir { return stories.tell(sled) }
  }

  panic("no seed gave it to {heir}")
}

test "a story says how its sled was inherited, and only a parent's counts as handed down" {
  var table = table_at_wills()
  table.plant("Alder", "Comet", in_place_of: table.new_sled("Alder"))
  (finn, greta) = (table.cradles("Alder")[0].name, table.cradles("Alder")[1].name)
  not_handed_down = "History 2: 2 owners, and 0 from parent to child."

  to_child = table.story_once_inherited(finn)
  expect to_child.has("1935  Handed down from parent to child, to {finn} Alder.")
  expect to_child.has("History 3: 2 owners, and 1 from parent to child.")

  to_niece = table.story_once_inherited(greta)
  expect to_niece.has("1935  Passed to {greta} Alder, the nearest young relative.")
  expect to_niece.has(not_handed_down)

  table.types("Alder", "will Comet {greta}")
  by_will = table.story_once_inherited(greta)
  expect by_will.has("1935  Left to {greta} Alder in a will.") and by_will.has(not_handed_down)
}

test "when every relative is too big, the sled goes to the attic, and a foster child can fetch it" {
  for seed in 0..1_000 {
    var table = table_at_wills(seed)
    (sled, cradles) = (table.new_sled("Alder"), table.cradles("Alder"))
    table.everyone_plays(:seal)
    if cradles.any(cradle => table.age_of(cradle.name) <= 12) { continue }

    expect table.game.sled(sled).keeper == :attic("Alder")
    table.play("Alder", :job(:fetch(sled, table.youngest("Alder"))))
    return
  }

  panic("no seed made all three children too big")
}

test "a will is for a sled that the family owns, names children to come, and is final once sealed" {
  var table = table_at_wills()
  (sled, heir) = (table.new_sled("Alder"), table.cradles("Alder")[0].name)
  move: Move = each(
    :will(table.new_sled("Birch"), [heir]),
    :will(table.heirloom("Alder"), [heir]),
    :will(sled, [heir, heir]),
    :will(sled, [table.game.youngsters_of("Alder")[1].name]),
  )
  expect table.refusal("Alder", move) is not none

  table.play("Alder", :seal)
  expect table.refusal("Alder", :will(sled, [heir])) == "your plans are already sealed."
}

test "a will and a courtship change nothing that a rival sees, until the wills are read" {
  var plain = table_at_wills(), secretive = table_at_wills()
  secretive.play("Alder", :will(plain.new_sled("Alder"), [plain.cradles("Birch")[0].name]))
  secretive.play("Alder", court(plain.cradles("Birch")[0].parents[0], 2))
  plain.play("Alder", :seal)
  secretive.play("Alder", :seal)

  expect secretive.turn.news == plain.turn.news
  expect views.all_families(secretive.game, []) == views.all_families(plain.game, [])
  expect views.prompt(secretive.game, "Birch") == views.prompt(plain.game, "Birch")
  expect views.prompt(secretive.game, "Alder") != views.prompt(plain.game, "Alder")
}

test "a family that has given away every sled gets one from the joiner" (seed: Int) {
  var table = Table(seed)
  table.play("Alder", :job(:fetch(table.heirloom("Alder"), table.youngest("Alder"))))
  for _ in 0..3 { table.everyone_plays(:rest) }

  strangers = (table.cradles("Birch") + table.cradles("Cedar")).map(cradle => cradle.name)
  for sled in table.game.sleds_of("Alder") { table.play("Alder", :will(sled.name, strangers)) }
  table.everyone_plays(:seal)

  if strangers.any(name => table.age_of(name) <= 12) {
    expect table.game.sleds_of("Alder").map(sled => sled.story[0].year) == [1935]
  }
}

test "a foster child isn't given the name of a child to come" {
  var table = table_at_wills(each(43, 1548))
  table.everyone_plays(:seal)
  expect table.has_news("fostered")
}

// ## Weddings

test "a wedding carries a sled to the rival, unless its will brings it home" (
  seed: Int,
  has_will: Bool,
) {
  var table = table_at_wills(seed)
  sled = table.new_sled("Alder")
  owner = table.game.sled(sled).owner() else panic("it has an owner")
  (child, niece) = (table.cradles("Alder")[0].name, table.cradles("Alder")[1].name)
  table.play("Alder", :will(sled, if has_will { [niece] } else { [child] }))
  table.play("Birch", court(owner, 2))
  table.everyone_plays(:seal)

  // The gift is paid whatever the answer. Each family had 8 coins, and gets 2 for the new winter.
  expect table.game.families.map(family => Int(family.coins)) == [12, 8, 10]
  is_married = ["3", "4", "5", "6"].any(throw => table.has_news("and throws {throw}:"))
  home: Name = if is_married { "Birch" } else { "Alder" }
  expect table.game.tree.person(each(owner, child)).family == home
  expect table.game.sled(sled).story.any(memory => memory.event is :passed(_, :by_marriage(_)))
    == is_married

  keeper = table.game.sled(sled).keeper
  if has_will and table.age_of(niece) <= 12 { expect keeper == :owner(niece, "Alder") }
  if not has_will and table.age_of(child) <= 12 { expect keeper == :owner(child, home) }
  expect scoring.appraise(table.game.sled(sled)).from_parents
    == if keeper is :owner(heir, _) and table.game.tree.person(heir).parents.has(owner) {
      1
    } else {
      0
    }
}

test "a family loses one child at most, and whoever has fewer ribbons asks first" (
  seed: Int,
  is_same_beloved: Bool,
) {
  var table = table_at_wills(seed)
  parents = table.cradles("Alder").map(cradle => cradle.parents[0])
  table.game.family("Birch").ribbons = 1
  table.play("Cedar", court(parents[0], 3))
  table.play("Birch", court(parents[if is_same_beloved { 0 } else { 1 }], 3))
  table.everyone_plays(:seal)

  proposals = table.turn.news.filter(line => line.contains(" proposes to "))
  expect proposals[0].contains(" Cedar proposes")
  was_first_accepted = proposals[0].ends_with("YES!")
  expect proposals.size == if was_first_accepted { 1 } else { 2 }
  expect table.game.family("Birch").coins == if was_first_accepted { 10 } else { 7 }
}

test "in a tie on ribbons the earlier seat asks first, and the later asks only after a no" {
  is_same_beloved = each(true, false)
  var answers = Set<Bool>()
  for seed in 0..30 {
    var table = table_at_wills(seed)
    (cora, dag) = (table.cradles("Cedar")[0].parents[0], table.cradles("Cedar")[1].parents[0])
    table.play("Birch", court(if is_same_beloved { cora } else { dag }, 3))
    table.play("Alder", court(cora, 3))
    for family in reverse three_families { table.play(family, :seal) }

    proposals = table.turn.news.filter(line => line.contains(" proposes to "))
    expect proposals[0].contains(" Alder proposes to {cora} Cedar")
    is_accepted = proposals[0].ends_with("YES!")
    answers.add(is_accepted)
    coins = table.game.families.map(family => Int(family.coins))
    expect table.game.year == 1935
    if is_accepted {
      expect coins == [7, 10, 13]
        and table.turn.news.has(
          if is_same_beloved {
            "The Birch family calls on {cora}, who is already married."
          } else {
            "The Birch family calls on {dag}, but the Cedar family won't lose another."
          }
        )
    } else {
      expect coins == [7, 7, 16] and proposals[1].contains(" Birch proposes to ")
    }
  }

  expect answers.size == 2
}

test "a courtship needs a rival's parent-to-be and the coins, and can be called off" {
  var table = table_at_wills()
  (ours, theirs) = (table.cradles("Alder")[0], table.cradles("Birch")[0])
  table.game.family("Alder").coins = 1
  expect table.refusal("Alder", court(ours.parents[0], 0))
    == "{ours.parents[0]} is in your own family."
  expect table.refusal("Alder", court(theirs.name, 0)) is not none
  expect table.refusal("Alder", court(theirs.parents[0], 2)) == "you have only 1 coin."

  table.play("Alder", court(theirs.parents[0], 1))
  table.play("Alder", :court(none))
  table.everyone_plays(:seal)
  expect not table.has_news("proposes")
}

test "first cousins don't marry" (seed: Int) {
  var table = table_at_wills(seed)
  cradle = table.cradles("Alder")[0]
  table.play("Birch", court(cradle.parents[0], 3))
  table.everyone_plays(:seal)

  if table.has_news("YES!") {
    fostered = table.game.youngsters_of("Alder").filter(child => child.parents.is_empty())
    expect table.game.suitors("Alder", cradle.name) == fostered.map(child => child.name)
  }
}

// ## Absent families

test "a family that's away spends nothing, and the will that it had written stands" {
  var table = table_at_wills()
  (sled, heir) = (table.new_sled("Alder"), table.cradles("Alder")[1].name)
  table.play("Alder", :will(sled, [heir]))
  table.game.make_away(["Alder"], edit table.turn)
  table.everyone_plays(:seal)
  expect table.has_news("{sled} is left to {heir}.")

  table.everyone_plays(:rest)
  expect table.game.year == 1936 and table.game.family("Alder").coins == 12
}

// ## Typed lines

test "a will's third heir inherits when the first two are too big, ahead of a nearer relative" {
  var table = table_at_wills()
  table.plant("Alder", "Comet", in_place_of: table.new_sled("Alder"))
  for at, name in ["Finn", "Bo", "Ada"] {
    table.edit_cradle(at + 1, cradle => cradle.name = names.parse(name))
  }

  nearer = table.cradles("Alder")[0]
  expect table.game.sled("Comet").owner() == nearer.parents[0]
  table.types("Alder", "will Comet Ada Bo Finn")

  for seed in 0..10_000 {
    var future = Table { game: table.game, turn: Turn(seed) }
    future.everyone_plays(:seal)
    ages = (future.age_of("Ada"), future.age_of("Bo"), future.age_of("Finn"))
    if ages != (13, 14, 8) or future.age_of(nearer.name) > 12 { continue }

    expect future.game.sled("Comet").keeper == :owner("Finn", "Alder")
    return
  }

  panic("no seed gave those ages")
}

test "`race` with a sled enters it though it's the more worn, and `roll 4` throws four dice" {
  var table = Table()
  table.plant("Alder", "Comet", in_place_of: table.new_sled("Alder"))
  table.plant("Alder", "Gale", in_place_of: table.heirloom("Alder"))
  table.game.sled("Comet").knock(:left, 1905)
  table.types("Alder", "race Comet")
  expect table.has_news("Alder, aged 11, drags Comet up the hill.")

  table.everyone_plays(:rest)
  table.types("Alder", "roll 4")
  report = table.turn.news.first_where(line => line.contains("Alder throws")) else panic("no throw")
  expect report.split('+').count() == 4
}

test "`court` with no gift needs no coins, and moves none" {
  var table = table_at_wills()
  table.game.tree.add(Person { name: "Ada", family: "Birch", born: 1897 })
  table.edit_cradle(3, cradle => cradle.parents = ["Ada"])
  table.game.family("Alder").coins = 0
  table.types("Alder", "court Ada")
  table.everyone_plays(:seal)

  // The others had 8 coins, and each family gets 2 for the new winter.
  expect table.has_news("Alder proposes to Ada Birch, and throws")
  expect table.game.families.map(family => Int(family.coins)) == [2, 10, 10]
}

// ## The computer

// The news of what a family did in the workshop.
fn Table.deeds(self, family: Name) -> List<Text> {
  @turn.news.filter(line => line.contains(" {family} family ") or line.contains(" {family}, aged"))
}

test "the computer waits for the last person, and then fetches and races in seat order" {
  var table = Table(families: ["Birch", "Alder", "Dahl", "Cedar"], computers: ["Dahl", "Birch"])
  (heirloom, sled) = (table.heirloom("Birch"), table.new_sled("Birch"))
  children = table.game.riders_of("Birch").map(child => child.name)
  expect table.game.awaited() == ["Alder", "Cedar"]
  table.play("Cedar", :rest)
  expect table.deeds("Birch").is_empty() and table.game.sled(heirloom).keeper == :attic("Birch")

  table.types("Alder", "race")
  expect table.deeds("Birch") == [
    "The Birch family brings {heirloom} down from the attic for {children[2]}.",
    "{children[0]} Birch, aged 11, drags {sled} up the hill.",
  ]
  expect table.game.family("Birch").coins == 4
  expect table.game.phase is :race(race)
    and race.racers.map(racer => racer.family) == ["Alder", "Birch", "Dahl"]
    and race.racers.all(racer => racer.dice is none)
}

// The computer's Birch has Comet and then Gale, in the first workshop.
fn birch_with(coins: Size, comet: [Int], gale: [Int]) -> Table {
  var table = Table(computers: ["Birch"])
  table.plant("Birch", "Comet", in_place_of: table.heirloom("Birch"), wear: comet)
  table.plant("Birch", "Gale", in_place_of: table.new_sled("Birch"), wear: gale)
  table.game.family("Birch").coins = coins
  table
}

// Has the others enter the race, and returns the sled that Birch then enters.
fn Table.birch_enters(edit self) -> Name? {
  @everyone_plays(:enter(none, none))
  :race(race) = @game.phase else panic("the race hasn't begun")
  race.racer_of("Birch")?.sled
}

test "the computer repairs and races a sled that hasn't raced yet, if it can afford to" {
  coins: Size = each(4, 1)
  var table = birch_with(coins, comet: [0, 0, 1, 0], gale: [3, 5, 3, 2])
  table.game.sled("Comet").record_race("Ada", 1, 1905)

  if coins == 1 {
    expect table.birch_enters() == "Comet" and table.game.family("Birch").coins == 1
    expect table.wear("Comet") == [0, 0, 1, 0] and table.wear("Gale") == [3, 5, 3, 2]
    return
  }

  expect table.birch_enters() == "Gale" and table.game.family("Birch").coins == 0
  expect table.wear("Gale") == [2, 0, 2, 2]
  expect table.deeds("Birch")[..3] == [
    "The Birch family gives Gale a new right runner, and burns the old one.",
    "The Birch family mends Gale's left runner, leaving 2 wear.",
    "The Birch family mends Gale's front slat, leaving 2 wear.",
  ]
}

test "with no sled that it can afford to repair, the computer rests and keeps its coin" {
  var table = birch_with(1, comet: [0, 0, 1, 0], gale: [3, 5, 3, 2])
  table.game.sled("Comet").pass_to(:attic("Cedar"), :put_away, 1905)

  expect table.birch_enters() is none and table.game.family("Birch").coins == 1
  expect table.deeds("Birch") == ["The Birch family stays by the stove this winter."]
}

test "the computer picks the least worn sled, counting a broken part as 5, and then the first" {
  expect birch_with(9, comet: [1, 1, 1, 1], gale: [0, 0, 0, 3]).birch_enters() == "Gale"
  expect birch_with(9, comet: [5, 0, 0, 0], gale: [1, 1, 1, 1]).birch_enters() == "Gale"
  expect birch_with(2, comet: [5, 0, 0, 0], gale: [2, 1, 1, 1]).birch_enters() == "Comet"
  expect birch_with(3, comet: [5, 5, 0, 0], gale: [4, 4, 4, 4]).birch_enters() == "Gale"
}

test "the computer mends no part below 1 wear, and keeps the rest of its coins" {
  var table = birch_with(20, comet: [4, 1, 2, 0], gale: [4, 4, 4, 4])
  expect table.birch_enters() == "Comet" and table.wear("Comet") == [1, 1, 1, 0]
  expect table.game.family("Birch").coins == 16
}

// Gives each family the ribbons that bring it to this total.
fn Table.set_totals(edit self, totals: [Int]) {
  for score in scoring.standings(@game) {
    seat = @game.family_names().find(score.family) else panic("it has a seat")
    @game.family(score.family).ribbons += totals[seat] - score.total()
  }
}

// Has everyone seal in a copy of the table, with this seed. Returns the plans that are then made
// for a family that's away.
fn Table.plans_made(self, family: Name, seed: Int) -> Plans {
  var game = copy @game, turn = Turn(seed)
  for person in game.awaited() { _ = game.seal(person, edit turn) }
  game.play_for_absent(edit turn)
  game.succession().plans_of(family)
}

fn beloved_in(plans: Plans) -> Name { plans.courtship?.beloved else panic("nobody is courted") }

// Alder is at 30, the computer's Birch at 35 with 5 coins, and Cedar at 22.
fn birch_ahead_at_wills(seed: Int) -> Table {
  var table = table_at_wills(seed, computers: ["Birch"])
  table.set_totals([30, 35, 22])
  table.game.family("Birch").coins = 5
  table
}

test "the computer courts the best of its rivals with 3 coins, whatever they've planned" (
  seed: Int,
) {
  var table = birch_ahead_at_wills(seed)
  plans = table.plans_made("Birch", seed)
  expect table.parents("Alder").has(beloved_in(plans)) and plans.courtship?.gift == 3

  table.play("Alder", :will(table.new_sled("Alder"), [table.cradles("Alder")[each(0..3)].name]))
  table.play("Alder", court(table.cradles(each("Birch", "Cedar"))[0].parents[0], 2))
  expect table.plans_made("Birch", seed) == plans

  table.turn = Turn(seed)
  table.everyone_plays(:seal)
  for sled, heirs in plans.wills { expect table.has_news(will_text(sled, heirs)) }
  expect table.has_news("Birch proposes to {beloved_in(plans)} Alder with 3 coins")
    or table.has_news("The Birch family calls on {beloved_in(plans)},")
}

test "over many games, the computer draws each parent-to-be alike, and each order of heirs" {
  table = birch_ahead_at_wills(each(0..4))
  children = table.cradles("Birch").map(cradle => cradle.name)
  (first, second) = (table.heirloom("Birch"), table.new_sled("Birch"))
  var courted = Map<Name, Int>(), orders = Set<(List<Name>, List<Name>)>()
  for seed in 0..600 {
    plans = table.plans_made("Birch", seed)
    expect plans.wills.size == 2
      and plans.wills.all((_, heirs) => heirs.sorted() == children.sorted())
    courted.increment(beloved_in(plans))
    orders.add((plans.wills[first], plans.wills[second]))
  }

  // Each sled's order is drawn afresh, so every pair of the six orders comes up.
  expect orders.size == 36 and Set.of(courted.keys()) == table.parents("Alder")
  expect courted.all((_, times) => (times - 600 / courted.size).abs() < 50)
}

test "the computer draws from all the rivals who tie, and gives what coins it has" {
  var table = table_at_wills(computers: ["Birch"])
  table.set_totals([30, 12, 30])
  coins: Size = each(0, 2)
  table.game.family("Birch").coins = coins

  drawn = List.filled_by(100, seed => table.plans_made("Birch", seed))
  expect Set.of(drawn.map(beloved_in)) == table.parents("Alder").union(table.parents("Cedar"))
  expect drawn.all(plans => plans.courtship?.gift == coins)
}

// Makes the family's children to come those of a sibling of Birch's parents-to-be.
fn Table.make_kin_of_birch(edit self, family: Name, sibling: Name) {
  parents = @game.youngsters_of("Birch")[0].parents
  @game.tree.add(Person { name: sibling, family, born: 1897, parents })
  seat = @game.family_names().find(family) else panic("it has a seat")
  for at in 0..3 {
    @edit_cradle(3 * seat + at, cradle => cradle.parents = [sibling])
  }
}

test "the computer passes over a leader who is too close a relative, and may court nobody" {
  var table = birch_ahead_at_wills(1)
  table.make_kin_of_birch("Alder", "Zoe")
  expect table.parents("Cedar").has(beloved_in(table.plans_made("Birch", 1)))

  table.make_kin_of_birch("Cedar", "Zack")
  plans = table.plans_made("Birch", 1)
  expect plans.courtship is none and plans.wills.size == 2 and plans.is_sealed
}

// ## Autoplay

// Cedar has Comet and Gale, and 2 coins, at the first wills. One of Alder's children will be Ada.
fn cedar_at_wills() -> Table {
  var table = table_at_wills()
  table.plant("Cedar", "Comet", in_place_of: table.heirloom("Cedar"))
  table.plant("Cedar", "Gale", in_place_of: table.new_sled("Cedar"))
  table.edit_cradle(0, cradle => cradle.name = "Ada")
  table.game.family("Cedar").coins = 2
  table
}

test "autoplay keeps a will that names an heir, and fills in the rest" {
  var table = cedar_at_wills()
  table.types("Cedar", "will Comet Ada")
  for line in each("", "will Gale", "court nobody").lines() { table.types("Cedar", line) }
  table.autoplay("Cedar")

  plans = table.plans_made("Cedar", 1)
  expect plans.wills["Comet"] == ["Ada"] and plans.courtship?.gift == 2
  expect plans.wills["Gale"].sorted() == table.cradles("Cedar").map(it => it.name).sorted()
}

test "autoplay keeps a courtship, and adds nothing to plans that are sealed" {
  var table = cedar_at_wills()
  table.set_totals([30, 12, 12])
  courtship = Courtship { beloved: table.cradles("Birch")[0].parents[0], gift: 0 }
  table.play("Cedar", :court(courtship))
  is_sealed = each(true, false)
  if is_sealed { table.play("Cedar", :seal) }
  table.autoplay("Cedar")

  plans = table.plans_made("Cedar", 1)
  expect plans.courtship == courtship and plans.wills.size == if is_sealed { 0 } else { 2 }
}

test "the plans of a rival on autoplay don't change the lots of a later seat" (seed: Int) {
  var blank = birch_ahead_at_wills(seed), planned = copy blank
  planned.play("Alder", :will(planned.new_sled("Alder"), [planned.cradles("Alder")[0].name]))
  planned.play("Alder", court(planned.cradles("Cedar")[0].parents[0], 1))
  blank.autoplay("Alder")
  planned.autoplay("Alder")
  expect planned.plans_made("Birch", seed) == blank.plans_made("Birch", seed)
}

test "the computer's plans don't change with the dice that are still to be thrown" (seed: Int) {
  var table = birch_ahead_at_wills(seed)
  plans = table.plans_made("Birch", seed)
  table.turn = Turn(seed)
  table.turn.dice = random.stream(seed, 99)
  table.everyone_plays(:seal)

  for sled, heirs in plans.wills { expect table.has_news(will_text(sled, heirs)) }
  expect table.has_news("Birch proposes to {beloved_in(plans)} ")
}

// ## Taking back a job

const no_job = "you have no job to take back this winter."

// What `families` and `scores` show.
fn Table.shown(self) -> List<Text> { views.all_families(@game, []) + views.scores(@game) }

fn Table.coins(self, family: Name) -> Int { @game.family(family).coins }

fn Table.score(self, family: Name) -> scoring.Score {
  scoring.standings(@game).first_where(score => score.family == family) else panic("no score")
}

test "each `undo` goes one job further back" {
  var table = Table()
  (comet, gale, at_first) = (table.new_sled("Alder"), table.heirloom("Alder"), table.shown())
  table.types("Alder", "swap {comet} {gale} left")
  table.types("Alder", "mend {comet} left")
  expect table.coins("Alder") == 2

  table.types("Alder", "undo")
  expect table.coins("Alder") == 3
  expect table.game.sled(comet).part(:left) == Part { original_of: gale, wear: 2 }

  table.types("Alder", "undo")
  expect table.coins("Alder") == 4 and table.shown() == at_first
  expect table.wear(comet) == [0, 0, 0, 0] and table.wear(gale) == [2, 1, 1, 1]
  expect table.game.sleds.all(sled => Slot.all.all(slot => sled.is_original(slot)))
  expect table.refusal("Alder", :undo) == no_job
}

test "taking back a `replace` brings back the original with its wear, even if it's broken" {
  var table = Table()
  comet = table.new_sled("Alder")
  (wear, points) = each((1, 4), (5, 3))
  for _ in 0..wear { table.game.sled(comet).knock(:left, 1905) }
  table.game.sled(comet).record_race("Ada", 1, 1905)
  table.everyone_plays(:rest)
  expect table.coins("Alder") == 6 and table.score("Alder").parts == points

  table.types("Alder", "replace {comet} left")
  expect table.coins("Alder") == 4 and table.score("Alder").parts == 3

  table.types("Alder", "undo")
  expect table.coins("Alder") == 6 and table.score("Alder").parts == points
  expect table.game.sled(comet).part(:left) == Part { original_of: comet, wear }
  expect table.game.sled(comet).story.last_items(2).map(memory => memory.event)
    == [:replaced(:left), :restored(:left)]
}

test "taking back a `fetch` takes back its point, and the sled can be fetched again" {
  var table = Table()
  (gale, at_first) = (table.heirloom("Alder"), table.shown())
  children = table.game.riders_of("Alder").map(child => child.name)
  for line in ["fetch {gale} {children[0]}", "mend {gale} left"] { table.types("Alder", line) }
  for _ in 0..2 { table.types("Alder", "undo") }
  expect table.shown() == at_first and table.score("Alder").history == 2

  table.types("Alder", "fetch {gale} {children[each(0, 1)]}")
  expect table.score("Alder").history == 3
  table.types("Alder", "undo")
  expect table.shown() == at_first
}

test "each family may take back three jobs a winter, and none from an earlier winter" {
  var table = Table()
  gale = table.heirloom("Alder")
  expect table.refusal("Alder", :undo) == no_job
  for _ in 0..3 {
    table.types("Alder", "mend {gale} left")
    table.types("Alder", "undo")
  }

  table.types("Alder", "mend {gale} left")
  expect table.refusal("Alder", :undo) == "you've already taken back 3 jobs this winter."
  expect table.coins("Alder") == 3
  table.types("Birch", "mend {table.heirloom("Birch")} left")
  table.types("Birch", "undo")

  table.everyone_plays(:rest)
  expect table.refusal("Alder", :undo) == no_job
  table.types("Alder", "mend {gale} right")
  table.types("Alder", "undo")
  expect table.coins("Alder") == 5 and table.wear(gale) == [1, 1, 1, 1]
}

test "a `build` is final, with the jobs before it, but a later job can be taken back" {
  var table = Table()
  for _ in 0..2 { table.everyone_plays(:rest) }
  gale = table.heirloom("Alder")
  table.types("Alder", "mend {gale} left")
  table.types("Alder", "build Zephyr {table.youngest("Alder")}")
  once_built = table.shown()
  table.types("Alder", "swap Zephyr {gale} back")
  table.types("Alder", "undo")

  expect table.refusal("Alder", :undo) == "your last job built Zephyr, and a sled can't be unbuilt."
  expect table.shown() == once_built
}

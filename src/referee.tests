// A referee for the random games, who keeps the books by the words of `rules` and `help`. They hear
// the moves and the news, and work out every coin, ribbon, part and point without the game's code.
// They also work out who should inherit, and what the computer should do.
import ./audit
import ./game { court, Courtship, Cradle, Game, Job, Move, Succession }
import ./hills { Terrain }
import ./names { Name }
import ./scoring
import ./sleds { Keeper, Part, Slot }
import ./turn { Turn }
import ./views

type Entry {
  keeper: Keeper,
  parts: List<Part>,  // Left, right, front and back.
  remembered_owners: List<Name>,
  scoring_owners: List<Name>,  // Leaves out a child whose fetch was taken back.
  from_parents: Int = 0,
  generations_raced: Set<Int> = Set(),
}

fn Entry.new(name: Name, owner: Name, family: Name) -> Entry {
  parts = List.filled(4, Part { original_of: name })
  Entry {
    keeper: :owner(owner, family),
    parts,
    remembered_owners: [owner],
    scoring_owners: [owner],
  }
}

fn Entry.add_owner(edit self, owner: Name) {
  @remembered_owners.push_unique(owner)
  @scoring_owners.push_unique(owner)
}

// The books as they were before one of a family's jobs.
type Page { coins: Int, sleds: Map<Name, Entry> }

// What a family can still go back to this winter.
type Undoable { pages: List<Page> = [], undos_left: Int = 3 }

type Rider { sled: Name, age: Int, yards: Int = 0, dice: Int? = none }

pub type Referee {
  coins: Map<Name, Int> = Map(),
  ribbons: Map<Name, Int> = Map(),
  sleds: Map<Name, Entry> = Map(),
  winters: Int = 1,
  terrain: Terrain = :meadow,
  riders: Map<Name, Rider> = Map(),          // By family.
  courtships: Map<Name, Courtship> = Map(),  // By family.
  wills: Map<Name, List<Name>> = Map(),      // By sled.
  undoable: Map<Name, Undoable> = Map(),     // By family.
  autoplayed: Set<Name>,
}

pub fn Referee.new(game: Game, computers: [Name]) -> Referee {
  var referee = Referee { autoplayed: Set.of(computers) }
  for family in game.family_names() {
    referee.coins[family] = 4
    referee.ribbons[family] = 0

    [heirloom, newer] = game.sleds_of(family)[..] else panic("a family starts with two sleds")
    eldest = game.riders_of(family)[0]
    referee.sleds[heirloom.name] = Entry {
      keeper: :attic(family),
      parts: [2, 1, 1, 1].map(wear => Part { original_of: heirloom.name, wear }),
      remembered_owners: eldest.parents,
      scoring_owners: eldest.parents,
    }

    referee.sleds[newer.name] = Entry(newer.name, eldest.name, family)
  }

  referee
}

// ## Judging

// A family, and a move of theirs that the game has accepted.
pub type Played = (Name, Move)

// Follows one command, which took the game from `before` to `after` and made this news.
pub fn Referee.judge(edit self, before: Game, played: Played?, after: Game, news: [Text]) {
  has_moved_on = after.step != before.step
  if played is some((family, move)) {
    @note(family, move)
    if has_moved_on {
      expect move is not :job(_) | :undo | :will(..) | :court(_)
    } else {
      expect_rivals_untouched(before, after, family)
      expect_rivals_told_nothing(before, (family, move), after, news)
    }
  }

  for family in after.families.filter(family => family.is_on_autoplay).map(it => it.name) {
    expect not after.awaited().has(family)
    if has_moved_on and before.phase is :wills(succession) and before.must_choose(family) {
      for move in expect_computer_plans(before, succession, family, news) { @note(family, move) }
    }
  }

  expect audit.has_each_sled_in_one_place(after) and audit.keeps_every_story(before, after)
  for line in news { @hear(line, after) }
  @expect_same_books(after)
  if not has_moved_on { return }

  @expect_same_scores(after)
  if before.phase is :wills(_) {
    @expect_fair_inheritance(before, after)
    @wills.clear()
  }
}

pub fn Referee.judge_ending(self, game: Game) {
  expect @winters == 12 and game.year == 1997
  ending = views.prompt(game, "Alder")
  for sled in game.sleds { expect ending.has("~~~ The story of {sled.name} ~~~") }
  expect ending.filter(line => line.starts_with("It remembers"))
    == @sleds.map((_, entry) => "It remembers {entry.remembered_owners.join(", ")}.")

  best = @ribbons.keys().map(family => @score(family)[3]).max()
  winners = @ribbons.keys().filter(family => @score(family)[3] == best)
  verdict = if winners.size == 1 { "family wins!" } else { "families share the win!" }
  expect ending.last() == "The {winners.join(" and ")} {verdict}"
}

// ## Following the game

// Notes a move that the game has accepted.
fn Referee.note(edit self, family: Name, move: Move) {
  match move {
    :job(job) => {
      page = Page { coins: @coins[family], sleds: @sleds }
      edit pages = @undoable.get_or_insert(family, Undoable {}).pages
      if job is :build(..) { pages.clear() } else { pages.push(page) }
      @note_job(family, job)
    }
    :undo => @turn_back(family)
    :roll(count) => @riders[family].dice = count
    :will(sled, heirs) => @wills[sled] = heirs
    :court(some(courtship)) => @courtships[family] = courtship
    :court(none) => _ = @courtships.swap_remove(family)
    :enter(..) | :rest | :seal => {}
  }
}

pub fn Referee.has_undo(self, family: Name) -> Bool {
  @undoable.get(family) is some(own) and own.undos_left > 0 and not own.pages.is_empty()
}

fn Referee.turn_back(edit self, family: Name) {
  expect @has_undo(family)
  @undoable[family].undos_left -= 1
  page = @undoable[family].pages.pop() else panic("it has a page")
  @coins[family] = page.coins
  for name, edit entry in @sleds {
    if entry.keeper.family() == family {
      entry = Entry { ..page.sleds[name], remembered_owners: entry.remembered_owners }
    }
  }
}

fn Referee.note_job(edit self, family: Name, job: Job) {
  match job {
    :mend(sled, slot) => {
      @coins[family] -= 1
      @sleds[sled].parts[Int(slot)].wear -= 1
    }
    :replace(sled, slot) => {
      @coins[family] -= 2
      @sleds[sled].parts[Int(slot)] = Part { original_of: none }
    }
    :swap(first, second, slot) => {
      @coins[family] -= 1
      part = copy @sleds[first].parts[Int(slot)]
      @sleds[first].parts[Int(slot)] = @sleds[second].parts[Int(slot)]
      @sleds[second].parts[Int(slot)] = part
    }
    :build(sled, child) => {
      @coins[family] -= 6
      @sleds[sled] = Entry(sled, child, family)
    }
    :fetch(sled, child) => {
      @sleds[sled].keeper = :owner(child, family)
      @sleds[sled].add_owner(child)
    }
  }
}

// `game` is as it stands after the news.
fn Referee.hear(edit self, line: Str, game: Game) {
  if Terrain.all.first_where(terrain => line == "--- {terrain.title} ---") is some(terrain) {
    @terrain = terrain
  }

  match line.replace(",", "").replace(":", "").replace(".", "").words().list()[..] {
    ["===", "Winter", ..] => {
      @winters += 1
      @undoable.clear()
      for family in game.family_names() { @coins[family] += 2 }
    }
    ["The", "computer", "plays", "for", "the", family, _] =>
      _ = @autoplayed.add(names.parse(family))
    ["The", family, "family", "is", "back"] => _ = @autoplayed.swap_remove(names.parse(family))
    ["The", family, "family", "stays", ..] if @autoplayed.has(names.parse(family)) => {
      expect @work_as_computer(names.parse(family), game) is none
    }
    [child, family, "aged", _, "drags", sled, ..] =>
      @enter(names.parse(family), names.parse(sled), names.parse(child), game)
    [_, family, "throws", faces, ..] =>
      @ride(names.parse(family), faces.split('+').map(face => number(face)))
    ["---", "The", "finish", ..] => @finish_race()
    [_, family, "proposes", "to", beloved, home, .., throw, answer] => {
      is_accepted =
        @propose(names.parse(family), names.parse(beloved), names.parse(home), number(throw))
      expect is_accepted == (answer == "YES!")
      if is_accepted {
        expect game.tree.person(names.parse(beloved)).family == family
      }
    }
    ["---", "The", "wills", "are", "read", ..] => @note_heirs(game)
    ["The", family, .., "joiner", "builds", sled, "for", child] => {
      expect @sleds.all((_, entry) => entry.keeper.family() != family)
      @sleds[names.parse(sled)] = Entry(names.parse(sled), names.parse(child), names.parse(family))
    }
    else => {}
  }
}

fn number(word: Str) -> Int { word.to_int() else panic("{word} isn't a number") }

fn Referee.generation(self) -> Int { (@winters - 1) / 3 }

fn Referee.year(self) -> Int { 1905 + 30 * @generation() + (@winters - 1) % 3 }

// Eldest first.
fn Referee.children(self, family: Name, game: Game) -> List<Name> {
  game.tree.everyone()
    .filter(person => person.family == family and @year() - person.born <= 12)
    .sorted_by(person => person.born)
    .map(person => person.name)
}

// Books the jobs that the computer should have had done, and returns the sled that it should race.
fn Referee.work_as_computer(edit self, family: Name, game: Game) -> Name? {
  children = @children(family, game)
  var best: (Bool, Int, Name)? = none
  for name in @sleds.keys() {
    if @sleds[name].keeper == :attic(family) {
      @note_job(family, :fetch(name, children[children.size - 1]))
    }

    entry = @sleds[name]
    if entry.keeper.family() != family { continue }
    if 2 * entry.parts.count(part => part.wear == 5) > @coins[family] { continue }
    has_raced = entry.generations_raced.has(@generation())
    wear = entry.parts.sum(part => Int(part.wear))
    if best is some(leader) and (leader.0, leader.1) <= (has_raced, wear) { continue }
    best = (has_raced, wear, name)
  }

  (_, _, sled) = try best
  for slot in Slot.all {
    if @sleds[sled].parts[Int(slot)].wear == 5 { @note_job(family, :replace(sled, slot)) }
  }

  for wear in [4, 3, 2] {
    for slot in Slot.all {
      if @sleds[sled].parts[Int(slot)].wear == wear and @coins[family] > 0 {
        @note_job(family, :mend(sled, slot))
      }
    }
  }

  sled
}

table computer_dice(limit: Int) -> Int {
  0..=8   => 1
  9..=12  => 2
  13..=16 => 3
  else    => 4
}

fn Referee.enter(edit self, family: Name, sled: Name, child: Name, game: Game) {
  if @autoplayed.has(family) {
    expect @work_as_computer(family, game) == sled
    children = @children(family, game)
    owner = children.first_where(name => @sleds[sled].keeper == :owner(name, family))
    expect child == (owner else children[0])
  }

  rider = game.tree.person(child)
  age = @year() - rider.born
  expect rider.family == family and age <= 12 and not @riders.has(family)
  expect @sleds[sled].keeper is :owner(_, holder) and holder == family
  @riders[family] = Rider { sled, age }
}

fn Referee.ride(edit self, family: Name, throw: [Int]) {
  edit rider = @riders[family]
  edit parts = @sleds[rider.sled].parts
  weight = if rider.age >= 11 { 1 } else { 0 }
  limit = @terrain.limit - weight - (parts[2].wear + parts[3].wear) / 2

  // A family that's away throws two, unless the computer plays it.
  chosen = rider.dice.take() else if @autoplayed.has(family) { computer_dice(limit) } else { 2 }
  expect throw.size == chosen and parts.all(part => part.wear < 5)

  if throw.sum() <= limit {
    rider.yards += max(throw.sum() + weight - (parts[0].wear + parts[1].wear) / 2, 0)
  }

  for face in throw.filter(face => face >= 5) {
    edit part = parts[face - 5 + if @terrain.wears_slats { 2 } else { 0 }]
    part.wear = min(part.wear + 1, 5)
  }
}

fn Referee.finish_race(edit self) {
  generation = @generation()
  for family, rider in @riders {
    @ribbons[family] += [5, 3, 2, 1, 0][@riders.count((_, other) => other.yards > rider.yards)]
    @sleds[rider.sled].generations_raced.add(generation)
  }

  @riders.clear()
}

// Returns true if the answer has to be yes.
fn Referee.propose(edit self, family: Name, beloved: Name, home: Name, throw: Int) -> Bool {
  courtship = @courtships.swap_remove(family) else panic("{family} is courting nobody")
  expect courtship.beloved == beloved
  @coins[family] -= courtship.gift
  @coins[home] += courtship.gift
  throw + courtship.gift >= 5
}

// This takes the game's word for who inherits, which `expect_fair_inheritance` checks.
fn Referee.note_heirs(edit self, game: Game) {
  for name, edit entry in @sleds {
    keeper = game.sled(name).keeper
    if entry.keeper is :owner(owner, _) and keeper is :owner(heir, _) {
      if game.tree.person(heir).parents.has(owner) { entry.from_parents += 1 }
      entry.add_owner(heir)
    }

    entry.keeper = keeper
  }

  @courtships.clear()
}

// ## Checking the books

fn Referee.expect_same_books(self, game: Game) {
  for family in game.families {
    expect family.coins == @coins[family.name] and family.ribbons == @ribbons[family.name]
    expect family.is_on_autoplay == @autoplayed.has(family.name)
  }

  expect game.sleds.map(sled => sled.name) == @sleds.keys()
  for sled in game.sleds {
    expect sled.keeper == @sleds[sled.name].keeper
    expect Slot.all.map(slot => sled.part(slot)) == @sleds[sled.name].parts
  }
}

// Returns the family's ribbons, history, parts and total.
fn Referee.score(self, family: Name) -> List<Int> {
  var history = 0, parts = 0
  for name, entry in @sleds {
    if entry.keeper.family() != family { continue }
    history += entry.scoring_owners.size + entry.from_parents
    for part in entry.parts {
      if part.original_of == name and part.wear < 5 { parts += entry.generations_raced.size }
    }
  }

  [@ribbons[family], history, parts, @ribbons[family] + history + parts]
}

// Checks the table that `scores` prints.
pub fn Referee.expect_same_scores(self, game: Game) {
  expected = @ribbons.keys()
    .sorted_by(family => -@score(family)[3])
    .map(family => "{family} {@score(family).map(points => "{points}").join(" ")}")
  expect views.scores(game)[1..].map(row => row.words().list().join(" ")) == expected
}

// Checks where each sled went by the spec's words, given the wills as the players wrote them.
fn Referee.expect_fair_inheritance(self, before: Game, after: Game) {
  young = after.tree.everyone().filter(person => after.year - person.born <= 12)
  for sled in before.sleds {
    keeper = after.sled(sled.name).keeper
    owner = sled.owner() else {
      expect keeper == sled.keeper
      continue
    }

    will = @wills.get(sled.name) else []
    named = will.filter_map(name => young.filter(person => person.name == name).first())
    relatives = young
      .filter(person => after.tree.kinship(owner, person.name) is not none)
      .sorted_by(person => (after.tree.kinship(owner, person.name) else 0, person.born))
    expect keeper == match (named + relatives).first() {
      some(heir) => :owner(heir.name, heir.family)
      none => :attic(after.tree.person(owner).family)
    }
  }
}

// ## Checking what a move does to rivals

// Within a step, a move touches nothing of a rival's, and doesn't make their choice for them.
fn expect_rivals_untouched(before: Game, after: Game, family: Name) {
  for rival in before.family_names().filter(name => name != family) {
    expect after.family(rival) == before.family(rival)
    expect after.sleds_of(rival) == before.sleds_of(rival)
    expect after.must_choose(rival) == before.must_choose(rival)
  }
}

// Within a step, a rival is told nothing of a will or a courtship. They may learn that dice have
// been picked up, but not how many.
fn expect_rivals_told_nothing(before: Game, played: Played, after: Game, news: [Text]) {
  (family, move) = played
  var decoy = copy before, turn = Turn(0)
  match move {
    :will(..) | :court(_) => if before.family(family).is_away {
      decoy.return_control(family, edit turn)
    }
    :roll(count) => _ = decoy.play(family, :roll(count % 4 + 1), edit turn)
    :job(_) | :undo | :enter(..) | :rest | :seal => return
  }

  expect news == turn.news
  for rival in before.family_names().filter(name => name != family) {
    expect views.prompt(after, rival) == views.prompt(decoy, rival)
  }
}

// ## Checking the computer's plans

// Returns what the news shows that the computer added to a family's plans, having checked it by
// "The computer" in NOTES.md. `game` is as it stood before the wills were read.
fn expect_computer_plans(
  game: Game,
  succession: Succession,
  family: Name,
  news: [Text],
) -> List<Move> {
  own = succession.plans_of(family)
  var added = List<Move>()
  for sled in game.sleds_of(family) {
    if sled.keeper is :attic(_) or not own.will_for(sled).is_empty() { continue }
    some([first, "or", "else", second, "or", "else", third]) =
      words_after(news, "\"{sled.name} is left to ") else panic("it doesn't name three heirs")
    heirs = [names.parse(first), names.parse(second), names.parse(third)]
    expect heirs.sorted()
      == cradles_of(family, succession, game).map(cradle => cradle.name).sorted()
    added.push(:will(sled.name, heirs))
  }

  if own.courtship is not none { return added }
  choices = scoring.standings(game)
    .filter(score => score.family != family)
    .flat_map(
      score => cradles_of(score.family, succession, game)
        .map(cradle => (score.total(), cradle.parents[0]))
    )
    .filter(((_, parent)) => has_suitor(game, family, parent))
  asked = words_after(news, " {family} proposes to ")
    else words_after(news, " {family} family calls on ")
    else words_after(news, " {family} family has nobody left who could marry ")
  expect (asked is none) == choices.is_empty()

  beloved = names.parse((asked else return added)[0])
  expect choices.has((choices[0].0, beloved))
  added + [court(beloved, min(game.family(family).coins, 3))]
}

fn cradles_of(family: Name, succession: Succession, game: Game) -> List<Cradle> {
  succession.cradles.filter(cradle => game.tree.person(cradle.parents[0]).family == family)
}

// First cousins are four steps apart, and don't marry.
fn has_suitor(game: Game, family: Name, beloved: Name) -> Bool {
  game.youngsters_of(family).any(person => {
    steps = game.tree.kinship(person.name, beloved) else return true
    steps > 4
  })
}

// Returns the words that follow these in the first line that has them, without punctuation.
fn words_after(news: [Text], words: Str) -> List<Text>? {
  rest = try news.filter_map(line => line.cut_text(words).1).first()
  rest.words().map(word => "{word.trim_chars(ascii_set(",.\""))}")
}

// How the computer plays a family. It can only read the game, and the moves that it returns are
// made just as a person's are.
import random
import ./game { Courtship, Cradle, Game, generation_of, Job, max_gift, Move, Plans, Race }
import ./hills { DiceCount, Handling }
import ./names { Name }
import ./scoring
import ./sleds { Sled, Slot }

const wear_worth_mending = 2
const max_spill_percent = 20

// All of the family's moves in this step, in order. The last is its final choice.
pub fn moves(game: Game, family: Name, lots: random.Rng) -> List<Move> {
  claim every move in result { move is not :job(:build(..)) | :undo }
  claim every move in result { fills_a_blank(move, game.plans_of(family)) }

  match game.phase {
    :workshop(_) => workshop_moves(game, family)
    :race(race) => [roll(game, family, race)]
    :wills(succession) =>
      planning_moves(game, family, succession.cradles, succession.plans_of(family), lots)
    :over => panic("nobody has to choose once the game is over")
  }
}

// Says that the move doesn't replace a will that names an heir, or a courtship.
spec fn fills_a_blank(move: Move, own: Plans) -> Bool {
  match move {
    :will(sled, _) => own.heirs_to(sled).is_empty()
    :court(_) => own.courtship is none
    :job(_) | :undo | :enter(..) | :rest | :roll(_) | :seal => true
  }
}

// ## In the workshop

fn workshop_moves(game: Game, family: Name) -> List<Move> {
  claim every move in result {
    move is :job(:fetch(..) | :replace(..) | :mend(..)) | :enter(..) | :rest
  }

  (own_sleds, coins) = (game.sleds_of(family), game.family(family).coins)
  child = game.riders_of(family).last()?.name
    else panic("each family has a child who fits for the whole generation")
  fetches = own_sleds
    .filter(sled => sled.keeper is :attic(_))
    .map(sled => Move.job(:fetch(sled.name, child)))

  chosen = own_sleds
      .filter(sled => replacements(sled).sum(job => job.price()) <= coins)
      .min_by(sled => (has_raced_in(sled, generation_of(game.year)), sled.total_wear()))
    else return fetches + [:rest]
  fetches + repairs(chosen, coins).map(job => Move.job(job)) + [:enter(chosen.name, none)]
}

fn has_raced_in(sled: Sled, generation: Int) -> Bool {
  sled.story.any(memory => memory.event is :raced(..) and generation_of(memory.year) == generation)
}

fn replacements(sled: Sled) -> List<Job> {
  sled.broken_slots().map(slot => Job.replace(sled.name, slot))
}

// Replaces what's broken, and then mends the most worn part for as long as that's worth a coin.
fn repairs(sled: Sled, coins: Int) -> List<Job> {
  claim every job in result { job is :replace(..) | :mend(..) }

  var jobs = replacements(sled)
  var wear = sled.parts.map(part => if part.is_broken() { 0 } else { Int(part.wear) })
  loop {
    slot = Slot.all.max_by(slot => wear[Int(slot)]) else panic("a sled has parts")
    mend = Job.mend(sled.name, slot)
    coins_left = coins - jobs.sum(job => job.price())
    if wear[Int(slot)] < wear_worth_mending or coins_left < mend.price() { return jobs }
    jobs.push(mend)
    wear[Int(slot)] -= 1
  }
}

// ## On the hill

fn roll(game: Game, family: Name, race: Race) -> Move {
  racer = race.racer_of(family) else panic("only a racer has to choose")
  :roll(dice_for(game.handling(race, racer)))
}

fn dice_for(handling: Handling) -> DiceCount {
  for count in reverse 2..=hills.max_dice {
    if hills.spill_percent(handling, count) <= max_spill_percent { return count }
  }

  1
}

// ## At the wills

// `own` is what the family's person had planned before `autoplay`.
fn planning_moves(
  game: Game,
  family: Name,
  cradles: [Cradle],
  own: Plans,
  lots: random.Rng,
) -> List<Move> {
  claim every move in result { fills_a_blank(move, own) }

  var planned = List<Move>(), draws = copy lots
  var heirs = cradles
    .filter(cradle => game.tree.person(cradle.parents[0]).family == family)
    .map(cradle => cradle.name)
  for sled in game.sleds_of(family) {
    if sled.owner() is none or not own.will_for(sled).is_empty() { continue }
    draws.shuffle(edit heirs)
    planned.push(:will(sled.name, heirs))
  }

  if own.courtship is none
      and draws.choice(best_courtships(game, family, cradles)) is some(courtship) {
    planned.push(:court(courtship))
  }

  planned + [:seal]
}

// Has one for each parent-to-be, however many children they'll have.
fn best_courtships(game: Game, family: Name, cradles: [Cradle]) -> List<Courtship> {
  gift = min(game.family(family).coins, max_gift)
  allowed = game.tree.everyone()
    .map(person => Courtship { beloved: person.name, gift })
    .filter(courtship => game.may_court(family, courtship, cradles))

  scores = scoring.standings(game)
  best = allowed.map(courtship => family_total(game, scores, courtship.beloved)).max()
  allowed.filter(courtship => family_total(game, scores, courtship.beloved) == best)
}

fn family_total(game: Game, scores: [scoring.Score], person: Name) -> Int {
  home = game.tree.person(person).family
  scores.first_where(score => score.family == home)?.total() else panic("each family has a score")
}

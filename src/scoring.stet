// What sleds and families are worth. A sled counts for whichever family has it, even in the attic.
import ./game { Game, generation_of }
import ./names { Name }
import ./sleds { Memory, Sled, Slot }

// Everyone who has owned the sled, in order, even by a fetch that was taken back. Marrying doesn't
// make someone a new owner.
pub fn remembered_owners(sled: Sled) -> List<Name> {
  claim names.are_distinct(result)
  claim every name: Name {
    result.has(name) == any memory in sled.story {
      memory.event is :passed(:owner(owner, _), _) and owner == name
    }
  }

  var found = List<Name>()
  for memory in sled.story {
    if memory.event is :passed(:owner(name, _), _) { found.push_unique(name) }
  }

  found
}

// Who was given the sled each time, in order, but for any fetch that was taken back. The sled
// remembers that child too, but they don't score.
fn scoring_owners(sled: Sled) -> List<Name> {
  claim result == scoring_owners_in(sled.story)

  var found = List<Name>()
  for memory in sled.story {
    match memory.event {
      :passed(:owner(name, _), _) => found.push(name)
      :passed(_, :put_back) => _ = found.pop()
      else => {}
    }
  }

  found
}

spec fn scoring_owners_in(story: [Memory]) -> [Name] {
  latest = story.last() else return []
  earlier = scoring_owners_in(story[..story.size - 1])
  match latest.event {
    :passed(:owner(name, _), _) => earlier + [name]
    :passed(_, :put_back) => earlier[..max(earlier.size - 1, 0)]
    else => earlier
  }
}

pub data Appraisal {
  scoring_owners: Int,
  from_parents: Int,
  originals: Int,
  generations_raced: Int,
}

pub fn appraise(sled: Sled) -> Appraisal {
  // A sled that has never raced scores nothing for its parts.
  claim if not sled.story.any(memory => memory.event is :raced(..)) { result.part_points() == 0 }

  races = sled.story.filter(memory => memory.event is :raced(..))
  Appraisal {
    scoring_owners: Set.of(scoring_owners(sled)).size,
    from_parents: sled.story.count(memory => {
      memory.event is :passed(_, :by_will(true) | :by_kinship(true))
    }),
    originals: Slot.all.count(slot => sled.is_original(slot) and not sled.part(slot).is_broken()),
    generations_raced: Set.of(races.map(memory => generation_of(memory.year))).size,
  }
}

// All that scores in a sled's story.
pub spec data Merits { scoring_owners: [Name], races: [Memory], from_parents: Int }

pub spec fn merits(sled: Sled) -> Merits {
  Merits {
    scoring_owners: scoring_owners_in(sled.story),
    races: sled.story.filter(memory => memory.event is :raced(..)),
    from_parents: sled.story.count(memory => {
      memory.event is :passed(_, :by_will(true) | :by_kinship(true))
    }),
  }
}

pub proof fn same_merits_score_the_same(first: Sled, second: Sled) {
  require first.name == second.name, sleds.has_same_parts(first, second)
  require merits(first) == merits(second)

  claim appraise(first) == appraise(second)
}

pub fn Appraisal.history_points(self) -> Int { @scoring_owners + @from_parents }

// Original parts count only as far as their sled has raced, or the best would be one never ridden.
pub fn Appraisal.part_points(self) -> Int { @originals * @generations_raced }

pub data Score { family: Name, ribbons: Int, history: Int, parts: Int }

pub fn Score.total(self) -> Int { @ribbons + @history + @parts }

spec fn points(score: Score) -> Int { score.ribbons + score.history + score.parts }

// The highest score is first.
pub fn standings(game: Game) -> List<Score> {
  claim is_permutation(result.map(score => score.family), game.family_names())
  claim every at in 1..result.size { points(result[at - 1]) >= points(result[at]) }

  // Each family is given its own ribbons, and the points of just the sleds that it has.
  claim every score in result {
    appraisals =
      game.sleds.filter(sled => sled.keeper.family() == score.family).map(sled => appraise(sled))
    game.families.any(family => family.name == score.family and family.ribbons == score.ribbons)
      and score.history == appraisals.sum(worth => worth.scoring_owners + worth.from_parents)
      and score.parts == appraisals.sum(worth => worth.originals * worth.generations_raced)
  }

  scores = game.families.map(family => {
    appraisals = game.sleds_of(family.name).map(sled => appraise(sled))
    Score {
      family: family.name,
      ribbons: family.ribbons,
      history: appraisals.sum(appraisal => appraisal.history_points()),
      parts: appraisals.sum(appraisal => appraisal.part_points()),
    }
  })

  scores.sorted_by(score => -score.total())
}

// Families that tie for the lead all win.
pub fn winners(scores: [Score]) -> List<Name> {
  claim every family: Name {
    result.has(family) == any score in scores {
      score.family == family and every other in scores { points(other) <= points(score) }
    }
  }

  // Somebody always wins.
  claim scores.is_empty() or not result.is_empty() by {
    if scores.max_by(score => points(score)) is some(best) { prove result.has(best.family) }
  }

  scores
    .filter(score => scores.all(other => other.total() <= score.total()))
    .map(score => score.family)
}

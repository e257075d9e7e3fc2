// What sleds and families are worth. A sled counts for whichever family has it, even in the attic.
import ./game { Game, generation_of }
import ./names { Name }
import ./sleds { Sled, Slot }

// Everyone who has owned the sled, in order. Marrying doesn't make someone a new owner.
pub fn owners(sled: Sled) -> List<Name> {
  var found = List<Name>()
  for memory in sled.story {
    if memory.event is :passed(:owner(name, _), _) { found.push_unique(name) }
  }

  found
}

pub data Appraisal { owners: Int, from_parents: Int, originals: Int, generations_raced: Int }

pub fn appraise(sled: Sled) -> Appraisal {
  races = sled.story.filter(memory => memory.event is :raced(..))
  Appraisal {
    owners: owners(sled).size,
    from_parents: sled.story.count(memory => {
      memory.event is :passed(_, :by_will(true) | :by_kinship(true))
    }),
    originals: Slot.all.count(slot => sled.is_original(slot) and not sled.part(slot).is_broken()),
    generations_raced: Set.of(races.map(memory => generation_of(memory.year))).size,
  }
}

pub fn Appraisal.history_points(self) -> Int { @owners + @from_parents }

// Original parts count only as far as they were risked, or the best sled would be one never ridden.
pub fn Appraisal.part_points(self) -> Int { @originals * @generations_raced }

pub data Score { family: Name, ribbons: Int, history: Int, parts: Int }

pub fn Score.total(self) -> Int { @ribbons + @history + @parts }

// The highest score is first.
pub fn standings(game: Game) -> List<Score> {
  scores = game.families.map(family => {
    appraisals = game.sleds_of(family.name).map(sled => appraise(sled))
    Score {
      family: family.name,
      ribbons: family.ribbons,
      history: appraisals.sum(appraisal => appraisal.history_points()),
      parts: appraisals.sum(appraisal => appraisal.part_points()),
    }
  })

  scores.sorted_by(score => -score.total())
}

// Families that tie for the lead all win.
pub fn winners(scores: [Score]) -> List<Name> {
  scores
    .filter(score => scores.all(other => other.total() <= score.total()))
    .map(score => score.family)
}

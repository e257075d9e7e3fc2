// What it means for a game to keep its sleds safe. The claims in the other files use these terms.
// audit.stet checks the same rules on every save, and shares no code with them but `continues`.
part of game

// Every sled has exactly one owner or sits in one attic. Everyone lives in one of the families, so
// that there's an attic for whatever they leave.
pub spec fn Game.is_in_order(self) -> Bool {
  @has_distinct_sleds()
    and every sled in @sleds { @is_real_keeper(sled.keeper) }
    and every name: Name {
      if @tree.find(name) is some(person) { @has_family(person.family) }
    }
}

spec fn Game.has_distinct_sleds(self) -> Bool {
  every at, sled in @sleds {
    every earlier in 0..at { @sleds[earlier].name != sled.name }
  }
}

spec fn Game.is_real_keeper(self, keeper: Keeper) -> Bool {
  match keeper {
    :owner(name, family) => @tree.find(name) is some(person) and person.family == family
    :attic(family) => @has_family(family)
  }
}

spec fn Game.has_family(self, name: Name) -> Bool { @family_names().has(name) }

// Every sled is still there, with all of its story.
pub spec fn keeps_sleds(earlier: Game, later: Game) -> Bool {
  later.sleds.size >= earlier.sleds.size
    and every at, was in earlier.sleds { sleds.continues(was, later.sleds[at]) }
}

// What every change to a game has to do.
pub spec fn carries_on(earlier: Game, later: Game) -> Bool {
  later.family_names() == earlier.family_names()
    and keeps_sleds(earlier, later)
    and if earlier.is_in_order() { later.is_in_order() }
}

// What it means for a game to keep its sleds safe. The claims in the other files use these terms.
// audit.stet has the versions that are checked on every save.
part of game

// Every sled has exactly one owner or sits in one attic. Everyone lives in one of the families, so
// that there's an attic for whatever they leave.
pub spec fn Game.is_in_order(self) -> Bool {
  @has_distinct_sleds()
    and names.are_distinct(@family_names())
    and every sled in @sleds { @is_real_keeper(sled.keeper) }
    and every name: Name {
      if @tree.find(name) is some(person) { @has_family(person.family) }
    }
}

spec fn Game.has_distinct_sleds(self) -> Bool {
  every at, sled in @sleds {
    every earlier in 0..at { @sleds[earlier].name != sled.name }
  }
}

spec fn Game.is_real_keeper(self, keeper: Keeper) -> Bool {
  match keeper {
    :owner(name, family) => @tree.find(name) is some(person) and person.family == family
    :attic(family) => @has_family(family)
  }
}

spec fn Game.has_family(self, name: Name) -> Bool { @family_names().has(name) }

// Every sled is still there, with all of its story.
pub spec fn keeps_sleds(earlier: Game, later: Game) -> Bool {
  later.sleds.size >= earlier.sleds.size
    and every at, was in earlier.sleds { sleds.continues(was, later.sleds[at]) }
}

// What every change to a game has to do.
pub spec fn carries_on(earlier: Game, later: Game) -> Bool {
  later.family_names() == earlier.family_names()
    and keeps_sleds(earlier, later)
    and if earlier.is_in_order() { later.is_in_order() }
}

// ## Sleds changing hands

// The will that stands for a sled. The claims on `play` say that it's the one last written.
spec fn Game.will_for(self, sled: Sled) -> [Name] {
  if @phase is :wills(succession) { succession.will_for(sled) } else { [] }
}

// Says that `now` is what became of a sled when its will was read. One in an attic stays there.
spec fn Game.has_passed_on(self, was: Sled, now: Sled, will: [Name]) -> Bool {
  now.parts == was.parts and match was.keeper {
    :owner(owner, _) => inheritance.is_rightful(now.keeper, owner, will, @tree, @year)
    :attic(_) => now.keeper == was.keeper
  }
}

// If the wills have been read, each sled has followed its own. That's the one that stood, unless it
// was blank and unsealed, and so left to the computer. Otherwise no sled has changed hands, but for
// those that the computer fetched.
spec fn follows_wills(earlier: Game, later: Game) -> Bool {
  later.sleds.size >= earlier.sleds.size and every at, was in earlier.sleds {
    (now, family) = (later.sleds[at], was.keeper.family())
    if earlier.phase is not :wills(_) or later.step == earlier.step {
      now.keeper == was.keeper or (later.autoplays(family) and is_fetched(was, now))
    } else if later.autoplays(family)
        and earlier.will_for(was).is_empty()
        and not earlier.plans_of(family).is_sealed {
      any will: List<Name> { later.has_passed_on(was, now, will) }
    } else {
      later.has_passed_on(was, now, earlier.will_for(was))
    }
  }
}

spec fn is_fetched(was: Sled, now: Sled) -> Bool {
  was.keeper is :attic(family) and now.keeper.family() == family
}

// Says that the move is a fetch, or takes one back.
spec fn Game.uses_attic(self, family: Name, move: Move) -> Bool {
  move is :job(:fetch(..))
    or (move is :undo and @ledger_of(family).receipts.last()?.job is some(:fetch(..)))
}

spec fn has_written_will(earlier: Game, later: Game, name: Name, heirs: [Name]) -> Bool {
  later.step == earlier.step and every sled in later.sleds {
    later.will_for(sled) == if sled.name == name { heirs } else { earlier.will_for(sled) }
  }
}

// A will stands until its step ends, and the next step begins with none.
spec fn keeps_wills(earlier: Game, later: Game) -> Bool {
  every sled in later.sleds {
    if later.step == earlier.step {
      later.will_for(sled) == earlier.will_for(sled)
    } else {
      later.will_for(sled).is_empty()
    }
  }
}

spec fn Game.has_no_plans(self) -> Bool {
  if @phase is :wills(succession) { succession.plans.is_empty() }
}

spec fn has_same_keepers(earlier: Game, later: Game) -> Bool {
  later.sleds.size >= earlier.sleds.size
    and every at, was in earlier.sleds { later.sleds[at].keeper == was.keeper }
}

// A wedding may move an owner to another family, but it changes nothing else about a sled.
spec fn has_same_owners(earlier: Game, later: Game) -> Bool {
  later.sleds.size == earlier.sleds.size and every at, was in earlier.sleds {
    now = later.sleds[at]
    now.parts == was.parts
      and now.owner() == was.owner()
      and (was.keeper is :owner(..) or now.keeper == was.keeper)
  }
}

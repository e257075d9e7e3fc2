// Whom a step is waiting for, and how it's settled once they have all chosen.
part of game

// The families that this step is waiting for.
pub fn Game.awaited(self) -> List<Name> {
  // Nobody waits for the computer, so `hurry` never names a family that it plays.
  claim every name in result { not @family(name).is_on_autoplay }

  @family_names().filter(family => @must_choose(family) and not @family(family).is_away)
}

pub fn Game.must_choose(self, family: Name) -> Bool {
  match @phase {
    :workshop(workshop) => not workshop.ready.has(family)
    :race(race) => race.racer_of(family) is some(racer) and racer.must_choose()
    :wills(succession) => not succession.plans_of(family).is_sealed
    :over => false
  }
}

spec fn Game.is_held_up(self) -> Bool {
  opaque

  not @awaited().is_empty() or every family in @families { family.is_away }
}

// Settles every step that isn't waiting for anyone. If everyone is away, the game stands still.
fn Game.advance(edit self, edit turn: Turn) {
  claim @step >= old @step
    and if @step == old @step { identical(self, old self) } else { @has_no_plans() }
  claim if (old self).is_in_order() { follows_wills(old self, self) }
  claim carries_on(old self, self)
  claim if (old self).is_held_up() {
    identical(self, old self) and identical(turn, old turn)
  } else {
    @step > old @step or old @phase is :over
  }

  while @awaited().is_empty() and @families.any(family => not family.is_away) {
    invariant carries_on(old self, self) and @step >= old @step
    invariant if @step == old @step { identical(self, old self) } else { @has_no_plans() }
    invariant if (old self).is_in_order() and @step != old @step and old @phase is :wills(_) {
      @phase is :workshop(workshop) and workshop.ready.is_empty()
    }

    invariant if (old self).is_in_order() { follows_wills(old self, self) }

    // The wills are never opened and read in one go, since whoever is here has yet to seal.
    prove if (old self).is_in_order() and (@phase is :wills(_) or old @phase is :wills(_)) {
      @step == old @step
    }

    @play_for_absent(edit turn)
    match @phase {
      :workshop(workshop) => @start_race(copy workshop, edit turn)
      :race(race) => @run_stretch(race, edit turn)
      :wills(succession) => @begin_next_generation(succession, edit turn)
      :over => return
    }

    @step += 1
  }
}

fn Game.end_winter(edit self, edit turn: Turn) {
  claim @has_no_plans()
  claim carries_on(old self, self)

  if @winter() == winters_per_generation {
    if @generation() < generation_count { return @open_wills(edit turn) }
    @phase = :over
    turn.announce("")
    turn.announce("=== The last snow melts, and the sleds tell their stories. ===")
    return
  }

  @year += 1
  for person in @tree.everyone() {
    if person.can_ride(@year - 1) and not person.can_ride(@year) {
      turn.announce("{person.name} {person.family} has grown too big to ride.")
    }
  }

  @open_workshop(edit turn)
}

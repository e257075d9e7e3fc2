// The moves that a family can make, and how a person's is played.
part of game

pub type Move =
  | job(Job)
  | undo
  | enter(sled: Name?, rider: Name?)
  | rest
  | roll(count: DiceCount)
  | will(sled: Name, heirs: List<Name>)
  | court(Courtship?)
  | seal

// A final move is the family's last word in its step.
pub fn Move.is_final(self) -> Bool {
  match self {
    :enter(..) | :rest | :roll(_) | :seal => true
    :job(_) | :undo | :will(..) | :court(_) => false
  }
}

// Returns the lines that only this family is told. A family that was away is back once it moves.
pub fn Game.play(edit self, family: Name, move: Move, edit turn: Turn) -> List<Text> {
  // The move is made as it was given, even if it's the last that the step was waiting for.
  claim if succeeds { Game.make_move(_, family, move) returned _ }

  // Apart from a fetch and its undoing, a sled changes hands only as its will is read.
  claim if succeeds and (old self).is_in_order() and not (old self).uses_attic(family, move) {
    follows_wills(old self, self)
  }

  // The will that stands for a sled is the one that was last written for it.
  claim if succeeds and (old self).is_in_order() and move is :will(name, heirs) {
    has_written_will(old self, self, name, heirs)
  }

  claim if succeeds and move is not :will(..) { keeps_wills(old self, self) }

  // A will or a courtship never ends a step, and its only news is that an absent family is back.
  claim if succeeds and move is :will(..) | :court(_) {
    @step == old @step
      and if (old self).family(family).is_away {
        turn.news == (old turn).news + ["The {family} family is back."]
      } else {
        turn.news == (old turn).news
      }
  }

  // Nothing of a rival's changes until a step is settled.
  claim if succeeds and @step == old @step { leaves_rivals_alone(old self, self, family) }

  // A job changes just the parts that it names, and a swapped part keeps its wear.
  claim if succeeds and (old self).has_distinct_sleds() and move is :job(job) {
    has_done_job(old self, self, job)
  }

  // An undo changes just what its job did, and never ends a step.
  claim if succeeds and move is :undo {
    @step == old @step and has_undone_job(old self, self, family)
  }

  // A move ends its own family's autoplay, and no other's.
  claim if succeeds and (old self).is_in_order() {
    every at, was in old @families {
      @families[at].is_on_autoplay == (was.is_on_autoplay and was.name != family)
    }
  }

  @family(family).regain_control(edit turn)
  reply = @make_move(family, move, edit turn)
  prove carries_on(old self, self) and @step == old @step
  prove if not (old self).uses_attic(family, move) { has_same_keepers(old self, self) }
  prove if move is not :job(_) | :undo { @sleds == old @sleds }
  prove (@phase is :wills(_)) == (old @phase is :wills(_))
  prove if move is not :will(..) { keeps_wills(old self, self) }
  prove if move is :will(..) | :job(_) | :undo { @awaited().has(family) }
  @advance(edit turn)
  reply
}

fn Game.make_move(edit self, family: Name, move: Move, edit turn: Turn) -> List<Text> {
  claim if succeeds { leaves_rivals_alone(old self, self, family) }

  claim if succeeds { @has_chosen(family, move) }

  // Nobody enters a race for a rival, takes them out of one, picks up their dice, or changes what
  // they can take back.
  claim if succeeds {
    every rival: Name {
      rival == family
        or (@entry_of(rival) == (old self).entry_of(rival)
          and @ledger_of(rival) == (old self).ledger_of(rival)
          and @must_choose(rival) == (old self).must_choose(rival))
    }
  }

  // A will or a courtship makes no news, and leaves the family still to seal its plans.
  claim if succeeds and move is :will(..) | :court(_) {
    has_replanned(old self, self, family)
      and identical(turn, old turn)
      and (old self).must_choose(family)
      and @must_choose(family)
  }

  if @phase is :over { fail Refusal("the game is over.") }
  match move {
    :job(job) => @do_job(family, job, edit turn)
    :undo => @undo(family, edit turn)
    :enter(sled, rider) => @enter_race(family, sled, rider, edit turn)
    :rest => @rest(family, edit turn)
    :roll(count) => @choose_dice(family, count)
    :will(sled, heirs) => @write_will(family, sled, heirs)
    :court(courtship) => @court(family, courtship)
    :seal => @seal(family, edit turn)
  }
}

// ## Terms for the claims above

// The sled, rider and dice that a family has chosen for this winter's race.
spec fn Game.entry_of(self, family: Name) -> Racer? {
  match @phase {
    :workshop(workshop) => workshop.racers.first_where(racer => racer.family == family)
    :race(race) => race.racer_of(family)
    :wills(_) | :over => none
  }
}

// Says that the game has just the sled, people, dice and gift that the family's move named. What a
// job does to the sleds that were already there is in `has_done_job`.
spec fn Game.has_chosen(self, family: Name, move: Move) -> Bool {
  match move {
    :job(:build(name, child)) =>
      @sleds.last() is some(sled) and sled.name == name and sled.keeper == :owner(child, family)
    :job(_) | :undo => true
    :enter(sled, rider) => @phase is :workshop(workshop)
      and workshop.racers.last() is some(racer)
      and racer.family == family
      and (sled is none or sled == racer.sled)
      and (rider is none or rider == racer.rider)
    :roll(count) => @entry_of(family)?.dice == count
    :will(sled, heirs) => @plans_of(family).wills.get(sled) == heirs
    :court(courtship) => @plans_of(family).courtship == courtship
    :rest | :seal => not @must_choose(family)
  }
}

// Every other family has the same coins, ribbons, sleds and plans.
spec fn leaves_rivals_alone(earlier: Game, later: Game, family: Name) -> Bool {
  later.families.size == earlier.families.size
    and later.sleds.size >= earlier.sleds.size
    and every at, was in earlier.families { was.name == family or later.families[at] == was }
    and every at, was in earlier.sleds { was.keeper.family() == family or later.sleds[at] == was }
    and every at, now in later.sleds {
      now.keeper.family() == family or earlier.sleds.get(at) == now
    }
    and every rival: Name {
      rival == family or identical(later.plans_of(rival), earlier.plans_of(rival))
    }
}

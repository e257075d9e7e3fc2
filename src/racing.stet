// Entering the winter's race, and running it one stretch at a time.
part of game

pub data Race { hill: Hill, stretch: Size = 0, racers: List<Racer> }

pub data Racer {
  family: Name,
  sled: Name,
  rider: Name,
  yards: Int = 0,
  dice: DiceCount? = none,  // What they've chosen for this stretch.
  is_out: Bool = false,     // A part has broken.
}

fn Racer.must_choose(self) -> Bool { not @is_out and @dice is none }

pub fn Race.racer_of(self, family: Name) -> edit Racer? {
  @racers.first_where(racer => racer.family == family)
}

fn Game.enter_race(
  edit self,
  family: Name,
  sled_name: Name?,
  rider_name: Name?,
  edit turn: Turn,
) -> List<Text> {
  // A race wears a sled, so a family can enter only its own.
  claim if succeeds {
    @phase is :workshop(entered)
      and entered.racers.last() is some(racer)
      and racer.family == family
      and any own in @sleds { own.name == racer.sled and own.keeper.family() == family }
  }

  var workshop = @workshop_for(family)
  sled = if sled_name is some(name) {
    @sleds[@own_sled(family, name)]
  } else {
    @soundest_sled(family) else fail Refusal("none of your sleds is fit to race.")
  }

  if why_unfit(sled) is some(reason) { fail Refusal(reason) }
  rider = if rider_name is some(name) { @own_rider(family, name) } else { @usual_rider(sled) }

  workshop.ready.push(family)
  workshop.racers.push(Racer { family, sled: sled.name, rider: rider.name })
  @phase = :workshop(workshop)
  turn.announce("{rider.name} {family}, aged {rider.age(@year)}, drags {sled.name} up the hill.")
  []
}

fn Game.rest(edit self, family: Name, edit turn: Turn) -> List<Text> {
  var workshop = @workshop_for(family)
  workshop.ready.push(family)
  @phase = :workshop(workshop)
  turn.announce("The {family} family stays by the stove this winter.")
  []
}

fn why_unfit(sled: Sled) -> Text? {
  if sled.keeper is :attic(_) { return "{sled.name} is in the attic. Fetch it first." }
  slot = try sled.broken_slots().first()
  "{sled.name} has a broken {slot.title}."
}

fn Game.soundest_sled(self, family: Name) -> Sled? {
  @sleds_of(family).filter(sled => why_unfit(sled) is none).min_by(sled => sled.total_wear())
}

// The owner, or else the family's eldest child who still fits.
fn Game.usual_rider(self, sled: Sled) -> Person {
  riders = @riders_of(sled.keeper.family())
  riders.first_where(child => sled.owner() == child.name)
    else riders.first()
    else panic("each family has a child who fits for the whole generation")
}

fn Game.start_race(edit self, workshop: Workshop, edit turn: Turn) {
  if workshop.racers.is_empty() {
    turn.announce("Nobody races this winter.")
    return @end_winter(edit turn)
  }

  @phase = :race(Race { hill: workshop.hill, racers: workshop.racers })
  turn.announce("Ready, steady, GO!")
}

fn Game.choose_dice(edit self, family: Name, count: DiceCount) -> List<Text> {
  :race(race) = edit @phase else fail Refusal("no race is being run.")
  edit racer = race.racer_of(family) else fail Refusal("you aren't in this race.")
  if racer.is_out { fail Refusal("your sled is out of this race.") }
  if racer.dice is not none { fail Refusal("you've already picked up your dice.") }
  racer.dice = count
  ["{racer.rider} picks up {Int(count).with_noun("die", "dice")}."]
}

pub fn Game.handling(self, race: Race, racer: Racer) -> hills.Handling {
  age = @tree.person(racer.rider).age(@year)
  hills.handling(race.hill[race.stretch], @sled(racer.sled), age)
}

fn Game.run_stretch(edit self, take race: Race, edit turn: Turn) {
  claim has_same_keepers(old self, self) and @has_no_plans()
  claim carries_on(old self, self)

  turn.announce("")
  turn.announce("--- {race.hill[race.stretch].title} ---")
  for at in 0..race.racers.size {
    if not race.racers[at].is_out { race.racers[at] = @ride(race, race.racers[at], edit turn) }
  }

  race.stretch += 1
  if race.stretch < hills.stretch_count and race.racers.any(racer => not racer.is_out) {
    @phase = :race(race)
    return
  }

  @award_ribbons(race.racers, edit turn)
  @end_winter(edit turn)
}

spec fn shows_knocks(was: Sled, now: Sled, knocks: [Slot]) -> Bool {
  now.name == was.name and now.keeper == was.keeper and every slot: Slot {
    now.part(slot).original_of == was.part(slot).original_of
      and now.part(slot).wear == min(was.part(slot).wear + knocks.count_of(slot), 5)
  }
}

fn take_knocks(edit sled: Sled, knocks: [Slot], year: Int) {
  claim shows_knocks(old sled, sled, knocks) and sleds.continues(old sled, sled)

  for slot in knocks { sled.knock(slot, year) }
}

// Takes one racer down the stretch, and returns them as they are at the bottom.
fn Game.ride(edit self, race: Race, racer: Racer, edit turn: Turn) -> Racer {
  claim has_same_keepers(old self, self)
  claim carries_on(old self, self)

  // Only the racer's own sled is worn, and each of its parts only by the knocks that it took.
  claim @sleds.size == (old @sleds).size
  claim if (old self).has_distinct_sleds() {
    any hills.run(_, _, _) returned run {
      every at, was in old @sleds {
        if was.name == racer.sled {
          shows_knocks(was, @sleds[at], run.knocks)
        } else {
          @sleds[at] == was
        }
      }
    }
  }

  handling = @handling(race, racer)
  throw = List.filled_by(racer.dice else panic("every racer has chosen"), _ => turn.roll())
  run = hills.run(race.hill[race.stretch], handling, throw)
  yards = racer.yards + run.yards

  outcome = if run.has_spilled { "SPILLS into the snow" } else { "gains {run.yards}" }
  faces = throw.map(die => "{die}").join("+")
  turn.announce(
    "{racer.rider} {racer.family} throws {faces} against {handling.limit} and {outcome}: "
      + "{yards.with_noun("yard", "yards")}."
  )

  year = @year
  take_knocks(edit @sled(racer.sled), run.knocks, year)
  sled = @sled(racer.sled)
  for slot in Slot.all.filter(slot => run.knocks.has(slot)) {
    part = sled.part(slot)
    turn.announce(
      if part.is_broken() {
        "    CRACK! {sled.name}'s {slot.title} breaks, and {racer.rider} walks home."
      } else {
        "    {sled.name}'s {slot.title} wears to {part.wear} of {sleds.broken_wear}."
      }
    )
  }

  Racer { ..racer, yards, dice: none, is_out: not sled.broken_slots().is_empty() }
}

spec fn prize(racer: Racer, racers: [Racer]) -> Int {
  [5, 3, 2, 1].get(racers.count(other => other.yards > racer.yards)) else 0
}

spec fn prizes(family: Name, finishers: [Racer], racers: [Racer]) -> Int {
  finishers.sum(racer => if racer.family == family { prize(racer, racers) } else { 0 })
}

fn Game.award_ribbons(edit self, racers: [Racer], edit turn: Turn) {
  // Each family gets the prize for its own racer's place, and nobody's coins change.
  claim if (old self).is_in_order() {
    every at, was in old @families {
      @families[at].coins == was.coins
        and @families[at].ribbons == was.ribbons + prizes(was.name, racers, racers)
    }
  }

  claim has_same_keepers(old self, self)
  claim carries_on(old self, self)

  turn.announce("")
  turn.announce("--- The finish, {@year} ---")
  finishers = racers.sorted_by(racer => -racer.yards)
  for done, racer in finishers {
    invariant carries_on(old self, self)
    invariant if (old self).is_in_order() {
      every at, was in old @families {
        @families[at].ribbons == was.ribbons + prizes(was.name, finishers[..done], racers)
      }
    }

    place = hills.place_of(racer.yards, racers.map(other => other.yards))
    ribbons = hills.ribbons_for(place)
    prove ribbons == prize(racer, racers)
    @family(racer.family).ribbons += ribbons
    @sled(racer.sled).record_race(racer.rider, place, @year)
    turn.announce(
      "{place}. {racer.rider} {racer.family} on {racer.sled}, "
        + "{racer.yards.with_noun("yard", "yards")}: {ribbons.with_noun("ribbon", "ribbons")}"
    )
  }
}

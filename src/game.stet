// One game, from the first winter to the last. Nothing here waits or uses a port.
//
// A game moves in steps. In each, the families choose at the same time, and the step is settled
// when the last of them has chosen. A move that's refused may leave the game half changed, so the
// caller has to discard it.
part absence, custody, lookalikes, racing, reversal, undo, weddings, wills, workshop

import random
import server/store
import ./computer
import ./hills { DiceCount, Hill }
import ./inheritance
import ./names { Name }
import ./people { Person, Tree }
import ./refusal { Refusal }
import ./scoring { merits, Merits }
import ./sleds { changes_one_part, has_same_parts, Keeper, Part, Passage, Sled, Slot }
import ./turn { Turn }

pub const min_families = 3
pub const max_families = 5
pub const generation_count = 4
pub const winters_per_generation = 3

const first_year = 1905
const years_per_generation = 30
const starting_coins = 2
const coins_per_winter = 2

pub data Family {
  name: Name,
  coins: Size = starting_coins,
  ribbons: Int = 0,
  is_away: Bool = false,
  is_on_autoplay: Bool = false,  // The computer plays it.
} where is_away or not is_on_autoplay

pub type Phase = workshop(Workshop) | race(Race) | wills(Succession) | over

pub type Move =
  | job(Job)
  | undo
  | enter(sled: Name?, rider: Name?)
  | rest
  | roll(count: DiceCount)
  | will(sled: Name, heirs: List<Name>)
  | court(Courtship?)
  | seal

// A final move is the family's last word in its step.
pub fn Move.is_final(self) -> Bool {
  match self {
    :enter(..) | :rest | :roll(_) | :seal => true
    :job(_) | :undo | :will(..) | :court(_) => false
  }
}

pub type Game {
  pub readonly families: List<Family>,
  pub readonly tree: Tree = Tree(),
  pub readonly sleds: List<Sled> = [],
  pub readonly year: Int = first_year,
  pub readonly phase: Phase = :over,
  pub readonly step: Int = 0,  // How many steps have been settled.
} where min_families <= families.size <= max_families
  claim every pub method except [family, sled] { carries_on(old self, self) }

pub Game is store.Row

// `computers` are the families that have no person. They're on autoplay for the whole game.
pub fn Game.new(family_names: [Name], computers: [Name], edit turn: Turn) -> Game {
  proved require names.are_distinct(family_names)
  claim result.is_in_order()
  claim result.families.size == family_names.size
    and every at, name in family_names { result.families[at].is_on_autoplay == computers.has(name) }

  var game = Game {
    families: family_names.map(name => {
      Family { name, is_away: computers.has(name), is_on_autoplay: computers.has(name) }
    }),
  }

  for name in family_names { game.found_family(name, edit turn) }

  game.open_workshop(edit turn)
  game
}

// Every family starts alike: three children, a new sled, and their parent's old one in the attic.
fn Game.found_family(edit self, family: Name, edit turn: Turn) {
  proved require @has_family(family)
  claim carries_on(old self, self)

  founder = @new_person_name(edit turn)
  @tree.add(Person { name: founder, family, born: first_year - 37 })
  for age in [11, 9, 7] {
    invariant carries_on(old self, self)

    name = @new_person_name(edit turn)
    @tree.add(Person { name, family, born: first_year - age, parents: [founder] })
  }

  var heirloom = Sled(@new_sled_name(edit turn), :owner(founder, family), first_year - 30)
  take_knocks(edit heirloom, [:left, :left, :right, :front, :back], first_year - 25)
  heirloom.pass_to(:attic(family), :put_away, first_year - 24)
  @sleds.push(heirloom)
  prove carries_on(old self, self)

  eldest = @riders_of(family)[0]
  @sleds.push(Sled(@new_sled_name(edit turn), :owner(eldest.name, family), first_year))
}

fn Game.new_person_name(self, edit turn: Turn) -> Name {
  names.pick(names.for_people, name => @tree.find(name) is not none, edit turn.dice)
}

fn Game.new_sled_name(self, edit turn: Turn) -> Name {
  names.pick(names.for_sleds, name => @find_sled(name) is not none, edit turn.dice)
}

// ## Playing

// Returns the lines that only this family is told. A family that was away is back once it moves.
pub fn Game.play(edit self, family: Name, move: Move, edit turn: Turn) -> List<Text> {
  // The move is made as it was given, even if it's the last that the step was waiting for.
  claim if succeeds { Game.make_move(_, family, move) returned _ }

  // Apart from a fetch and its undoing, a sled changes hands only as its will is read.
  claim if succeeds and (old self).is_in_order() and not (old self).uses_attic(family, move) {
    follows_wills(old self, self)
  }

  // The will that stands for a sled is the one that was last written for it.
  claim if succeeds and (old self).is_in_order() and move is :will(name, heirs) {
    has_written_will(old self, self, name, heirs)
  }

  claim if succeeds and move is not :will(..) { keeps_wills(old self, self) }

  // A will or a courtship never ends a step, and its only news is that an absent family is back.
  claim if succeeds and move is :will(..) | :court(_) {
    @step == old @step
      and if (old self).family(family).is_away {
        turn.news == (old turn).news + ["The {family} family is back."]
      } else {
        turn.news == (old turn).news
      }
  }

  // Nothing of a rival's changes until a step is settled.
  claim if succeeds and @step == old @step { leaves_rivals_alone(old self, self, family) }

  // A job changes just the parts that it names, and a swapped part keeps its wear.
  claim if succeeds and (old self).has_distinct_sleds() and move is :job(job) {
    has_done_job(old self, self, job)
  }

  // An undo changes just what its job did, and never ends a step.
  claim if succeeds and move is :undo {
    @step == old @step and has_undone_job(old self, self, family)
  }

  // A move ends its own family's autoplay, and no other's.
  claim if succeeds and (old self).is_in_order() {
    every at, was in old @families {
      @families[at].is_on_autoplay == (was.is_on_autoplay and was.name != family)
    }
  }

  @family(family).mark_away(false, edit turn)
  reply = @make_move(family, move, edit turn)
  prove carries_on(old self, self) and @step == old @step
  prove if not (old self).uses_attic(family, move) { has_same_keepers(old self, self) }
  prove if move is not :job(_) | :undo { @sleds == old @sleds }
  prove (@phase is :wills(_)) == (old @phase is :wills(_))
  prove if move is not :will(..) { keeps_wills(old self, self) }
  prove if move is :will(..) | :job(_) | :undo { @awaited().has(family) }
  @advance(edit turn)
  reply
}

fn Game.make_move(edit self, family: Name, move: Move, edit turn: Turn) -> List<Text> {
  claim if succeeds { leaves_rivals_alone(old self, self, family) }

  claim if succeeds { @has_chosen(family, move) }

  // Nobody enters a race for a rival, takes them out of one, picks up their dice, or changes what
  // they can take back.
  claim if succeeds {
    every rival: Name {
      rival == family
        or (@entry_of(rival) == (old self).entry_of(rival)
          and @ledger_of(rival) == (old self).ledger_of(rival)
          and @must_choose(rival) == (old self).must_choose(rival))
    }
  }

  // A will or a courtship makes no news, and leaves the family still to seal its plans.
  claim if succeeds and move is :will(..) | :court(_) {
    has_replanned(old self, self, family)
      and identical(turn, old turn)
      and (old self).must_choose(family)
      and @must_choose(family)
  }

  if @phase is :over { fail Refusal("the game is over.") }
  match move {
    :job(job) => @do_job(family, job, edit turn)
    :undo => @undo(family, edit turn)
    :enter(sled, rider) => @enter_race(family, sled, rider, edit turn)
    :rest => @rest(family, edit turn)
    :roll(count) => @choose_dice(family, count)
    :will(sled, heirs) => @write_will(family, sled, heirs)
    :court(courtship) => @court(family, courtship)
    :seal => @seal(family, edit turn)
  }
}

// The families that this step is waiting for.
pub fn Game.awaited(self) -> List<Name> {
  // Nobody waits for the computer, so `hurry` never names a family that it plays.
  claim every name in result { not @family(name).is_on_autoplay }

  @family_names().filter(family => @must_choose(family) and not @family(family).is_away)
}

pub fn Game.must_choose(self, family: Name) -> Bool {
  match @phase {
    :workshop(workshop) => not workshop.ready.has(family)
    :race(race) => race.racer_of(family) is some(racer) and racer.must_choose()
    :wills(succession) => not succession.plans_of(family).is_sealed
    :over => false
  }
}

spec fn Game.is_held_up(self) -> Bool {
  opaque

  not @awaited().is_empty() or every family in @families { family.is_away }
}

// Settles every step that isn't waiting for anyone. If everyone is away, the game stands still.
fn Game.advance(edit self, edit turn: Turn) {
  claim @step >= old @step
    and if @step == old @step { identical(self, old self) } else { @has_no_plans() }
  claim if (old self).is_in_order() { follows_wills(old self, self) }
  claim carries_on(old self, self)
  claim if (old self).is_held_up() {
    identical(self, old self) and identical(turn, old turn)
  } else {
    @step > old @step or old @phase is :over
  }

  while @awaited().is_empty() and @families.any(family => not family.is_away) {
    invariant carries_on(old self, self) and @step >= old @step
    invariant if @step == old @step { identical(self, old self) } else { @has_no_plans() }
    invariant if (old self).is_in_order() and @step != old @step and old @phase is :wills(_) {
      @phase is :workshop(workshop) and workshop.ready.is_empty()
    }

    invariant if (old self).is_in_order() { follows_wills(old self, self) }

    // The wills are never opened and read in one go, since whoever is here has yet to seal.
    prove if (old self).is_in_order() and (@phase is :wills(_) or old @phase is :wills(_)) {
      @step == old @step
    }

    @play_for_absent(edit turn)
    match @phase {
      :workshop(workshop) => @start_race(copy workshop, edit turn)
      :race(race) => @run_stretch(race, edit turn)
      :wills(succession) => @begin_next_generation(succession, edit turn)
      :over => return
    }

    @step += 1
  }
}

fn Game.end_winter(edit self, edit turn: Turn) {
  claim @has_no_plans()
  claim carries_on(old self, self)

  if @winter() == winters_per_generation {
    if @generation() < generation_count { return @open_wills(edit turn) }
    @phase = :over
    turn.announce("")
    turn.announce("=== The last snow melts, and the sleds tell their stories. ===")
    return
  }

  @year += 1
  for person in @tree.everyone() {
    if person.can_ride(@year - 1) and not person.can_ride(@year) {
      turn.announce("{person.name} {person.family} has grown too big to ride.")
    }
  }

  @open_workshop(edit turn)
}

// ## Looking things up

// Generations count from 1, and so do the winters in each.
pub fn generation_of(year: Int) -> Int { (year - first_year) / years_per_generation + 1 }

fn Game.generation(self) -> Int { generation_of(@year) }
fn Game.generation_began(self) -> Int { first_year + (@generation() - 1) * years_per_generation }
fn Game.winter(self) -> Int { @year - @generation_began() + 1 }

pub fn Game.family_names(self) -> List<Name> { @families.map(family => family.name) }

pub fn Game.family(self, name: Name) -> edit Family {
  @families.first_where(family => family.name == name) else panic("each seat has a family")
}

// The family's children who are small enough to ride, eldest first.
pub fn Game.riders_of(self, family: Name) -> List<Person> {
  @tree.everyone()
    .filter(person => person.family == family and person.can_ride(@year))
    .sorted_by(person => person.born)
}

// This includes the sleds in the family's attic.
pub fn Game.sleds_of(self, family: Name) -> List<Sled> {
  @sleds.filter(sled => sled.keeper.family() == family)
}

fn Game.find_sled(self, name: Name) -> Int? { @sleds.find_where(sled => sled.name == name) }

pub fn Game.sled(self, name: Name) -> edit Sled {
  @sleds.first_where(sled => sled.name == name) else panic("a sled never leaves the game")
}

// Finds a sled that a player has named. Returns its position in `sleds`.
pub fn Game.named_sled(self, name: Name) -> Int {
  @find_sled(name) else fail Refusal("there's no sled called {name}.")
}

// Every move that names a sled finds it here.
fn Game.own_sled(self, family: Name, name: Name) -> Int {
  claim if succeeds {
    @sleds[result].name == name and @sleds[result].keeper.family() == family
  }

  at = @named_sled(name)
  holder = @sleds[at].keeper.family()
  if holder != family { fail Refusal("{name} belongs to the {holder} family.") }
  at
}

fn Game.own_rider(self, family: Name, name: Name) -> Person {
  @riders_of(family).first_where(child => child.name == name)
    else fail Refusal("you have no child called {name} who is small enough to ride.")
}

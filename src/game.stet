// One game, from the first winter to the last. This file has its state, its start and its lookups,
// and the parts have the rules. Nothing in them waits or uses a port.
//
// A game moves in steps. In each, the families choose at the same time, and the step is settled
// when the last of them has chosen. A move that's refused may leave the game half changed, so the
// caller has to discard it.
part absence, custody, lookalikes, moves, racing, reversal, steps, undo, weddings, wills, workshop

import random
import server/store
import ./computer
import ./hills { DiceCount, Hill }
import ./inheritance
import ./names { Name }
import ./people { Person, Tree }
import ./refusal { Refusal }
import ./scoring { merits, Merits }
import ./sleds { changes_one_part, has_same_parts, Keeper, Part, Passage, Sled, Slot }
import ./turn { Turn }

pub const min_families = 3
pub const max_families = 5
pub const generation_count = 4
pub const winters_per_generation = 3

const first_year = 1905
const years_per_generation = 30
const starting_coins = 2
const coins_per_winter = 2

pub data Family {
  name: Name,
  coins: Size = starting_coins,
  ribbons: Int = 0,
  is_away: Bool = false,
  is_on_autoplay: Bool = false,  // The computer plays it.
} where is_away or not is_on_autoplay

pub type Phase = workshop(Workshop) | race(Race) | wills(Succession) | over

pub type Game {
  pub readonly families: List<Family>,
  pub readonly tree: Tree = Tree(),
  pub readonly sleds: List<Sled> = [],
  pub readonly year: Int = first_year,
  pub readonly phase: Phase = :over,
  pub readonly step: Int = 0,  // How many steps have been settled.
} where min_families <= families.size <= max_families
  claim every pub method except [family, sled] { carries_on(old self, self) }

pub Game is store.Row

// `computers` are the families that have no person. They're on autoplay for the whole game.
pub fn Game.new(family_names: [Name], computers: [Name], edit turn: Turn) -> Game {
  proved require names.are_distinct(family_names)
  claim result.is_in_order()
  claim result.families.size == family_names.size
    and every at, name in family_names { result.families[at].is_on_autoplay == computers.has(name) }

  var game = Game {
    families: family_names.map(name => {
      Family { name, is_away: computers.has(name), is_on_autoplay: computers.has(name) }
    }),
  }

  for name in family_names { game.found_family(name, edit turn) }

  game.open_workshop(edit turn)
  game
}

// Every family starts alike: three children, a new sled, and their parent's old one in the attic.
fn Game.found_family(edit self, family: Name, edit turn: Turn) {
  proved require @has_family(family)
  claim carries_on(old self, self)

  founder = @new_person_name(edit turn)
  @tree.add(Person { name: founder, family, born: first_year - 37 })
  for age in [11, 9, 7] {
    invariant carries_on(old self, self)

    name = @new_person_name(edit turn)
    @tree.add(Person { name, family, born: first_year - age, parents: [founder] })
  }

  var heirloom = Sled(@new_sled_name(edit turn), :owner(founder, family), first_year - 30)
  take_knocks(edit heirloom, [:left, :left, :right, :front, :back], first_year - 25)
  heirloom.pass_to(:attic(family), :put_away, first_year - 24)
  @sleds.push(heirloom)
  prove carries_on(old self, self)

  eldest = @riders_of(family)[0]
  @sleds.push(Sled(@new_sled_name(edit turn), :owner(eldest.name, family), first_year))
}

fn Game.new_person_name(self, edit turn: Turn) -> Name {
  names.pick(names.for_people, name => @tree.find(name) is not none, edit turn.dice)
}

fn Game.new_sled_name(self, edit turn: Turn) -> Name {
  names.pick(names.for_sleds, name => @find_sled(name) is not none, edit turn.dice)
}

// ## Looking things up

// Generations count from 1, and so do the winters in each.
pub fn generation_of(year: Int) -> Int { (year - first_year) / years_per_generation + 1 }

fn Game.generation(self) -> Int { generation_of(@year) }
fn Game.generation_began(self) -> Int { first_year + (@generation() - 1) * years_per_generation }
fn Game.winter(self) -> Int { @year - @generation_began() + 1 }

pub fn Game.family_names(self) -> List<Name> { @families.map(family => family.name) }

pub fn Game.family(self, name: Name) -> edit Family {
  @families.first_where(family => family.name == name) else panic("each seat has a family")
}

// The family's children who are small enough to ride, eldest first.
pub fn Game.riders_of(self, family: Name) -> List<Person> {
  @tree.everyone()
    .filter(person => person.family == family and person.can_ride(@year))
    .sorted_by(person => person.born)
}

// This includes the sleds in the family's attic.
pub fn Game.sleds_of(self, family: Name) -> List<Sled> {
  @sleds.filter(sled => sled.keeper.family() == family)
}

fn Game.find_sled(self, name: Name) -> Int? { @sleds.find_where(sled => sled.name == name) }

pub fn Game.sled(self, name: Name) -> edit Sled {
  @sleds.first_where(sled => sled.name == name) else panic("a sled never leaves the game")
}

// Finds a sled that a player has named. Returns its position in `sleds`.
pub fn Game.named_sled(self, name: Name) -> Int {
  @find_sled(name) else fail Refusal("there's no sled called {name}.")
}

// Every move that names a sled finds it here.
fn Game.own_sled(self, family: Name, name: Name) -> Int {
  claim if succeeds {
    @sleds[result].name == name and @sleds[result].keeper.family() == family
  }

  at = @named_sled(name)
  holder = @sleds[at].keeper.family()
  if holder != family { fail Refusal("{name} belongs to the {holder} family.") }
  at
}

fn Game.own_rider(self, family: Name, name: Name) -> Person {
  @riders_of(family).first_where(child => child.name == name)
    else fail Refusal("you have no child called {name} who is small enough to ride.")
}

// The change of generations: secret wills are written, children are born, and the wills are read.
part of game

const children_per_family = 3
const foster_age = 7

// A child who is yet to be born. Their age isn't known until the wills are read.
pub data Cradle { name: Name, parents: List<Name> }

// What one family has decided in secret. `wills` has each sled's heirs, in order.
pub data Plans {
  wills: Map<Name, List<Name>> = Map(),
  courtship: Courtship? = none,
  is_sealed: Bool = false,
}

pub fn Plans.will_for(self, sled: Sled) -> List<Name> { @wills.get(sled.name) else [] }

pub spec fn Plans.heirs_to(self, sled: Name) -> [Name] {
  if @wills.get(sled) is some(heirs) { heirs } else { [] }
}

pub type Succession { pub readonly cradles: List<Cradle>, plans: Map<Name, Plans> = Map() }

pub Succession is store.Row

pub fn Succession.plans_of(self, family: Name) -> Plans { @plans.get(family) else Plans {} }

fn Succession.will_for(self, sled: Sled) -> List<Name> {
  @plans_of(sled.keeper.family()).will_for(sled)
}

// The family's share of the generation that's racing, or that has just grown up.
pub fn Game.youngsters_of(self, family: Name) -> List<Person> {
  @tree.everyone().filter(person => {
    person.family == family and person.age(@generation_began()) < years_per_generation
  })
}

fn Game.open_wills(edit self, edit turn: Turn) {
  @year = @generation_began() + years_per_generation / 2
  var cradles = List<Cradle>()
  for family in @families {
    for parent in @choose_parents(family.name, edit turn) {
      name = names.pick(
        names.for_people,
        name => @tree.find(name) is not none or cradles.any(cradle => cradle.name == name),
        edit turn.dice,
      )
      cradles.push(Cradle { name, parents: [parent] })
    }
  }

  @phase = :wills(Succession { cradles })
  turn.announce("")
  turn.announce("=== {@year}: everyone has grown too big to ride. Time to write the wills. ===")
}

// Returns a parent for each child to come. Those who own a sled are chosen first.
fn Game.choose_parents(self, family: Name, edit turn: Turn) -> [Name; children_per_family] {
  var grown = @youngsters_of(family).map(person => person.name)
  turn.dice.shuffle(edit grown)
  grown.sort_by(name => not @sleds.any(sled => sled.owner() == name))
  [grown[0], grown[1], if turn.roll() <= 2 { grown[0] } else { grown[2] }]
}

pub spec fn Game.plans_of(self, family: Name) -> Plans {
  if @phase is :wills(succession) { succession.plans_of(family) } else { Plans {} }
}

// Says that nothing has changed but this family's plans.
spec fn has_replanned(earlier: Game, later: Game, family: Name) -> Bool {
  identical(later, Game { ..earlier, phase: later.phase })
    and earlier.phase is :wills(was)
    and later.phase is :wills(now)
    and now.cradles == was.cradles
    and every other: Name {
      other == family or identical(now.plans_of(other), was.plans_of(other))
    }
}

// Returns the succession if this family may still change its plans.
fn Game.succession_for(self, family: Name) -> Succession {
  :wills(succession) = @phase else fail Refusal("that's for when the children have grown up.")
  if succession.plans_of(family).is_sealed { fail Refusal("your plans are already sealed.") }
  succession
}

fn Game.write_will(edit self, family: Name, sled: Name, heirs: [Name]) -> List<Text> {
  claim if succeeds { has_replanned(old self, self, family) } else { identical(self, old self) }
  claim @plans_of(family).courtship == (old self).plans_of(family).courtship
  claim if succeeds and (old self).is_in_order() { has_written_will(old self, self, sled, heirs) }
  claim if succeeds { @must_choose(family) }

  var succession = @succession_for(family)
  @check_will(family, sled, heirs, succession.cradles)
  succession.plans.get_or_insert(family, Plans {}).wills[sled] = copy heirs
  @phase = :wills(succession)
  [will_text(sled, heirs)]
}

fn Game.check_will(self, family: Name, sled: Name, heirs: [Name], cradles: [Cradle]) {
  if @sleds[@own_sled(family, sled)].owner() is none {
    fail Refusal("{sled} is in the attic, and has no owner to bequeath it.")
  }

  for at, heir in heirs {
    if not cradles.any(cradle => cradle.name == heir) {
      fail Refusal("{heir} isn't one of the children to come.")
    }

    if heirs[..at].has(heir) { fail Refusal("{heir} is named twice.") }
  }
}

pub fn will_text(sled: Name, heirs: [Name]) -> Text {
  if heirs.is_empty() { return "{sled} is left to the nearest young relative." }
  "{sled} is left to {heirs.join(", or else ")}."
}

fn Game.seal(edit self, family: Name, edit turn: Turn) -> List<Text> {
  claim if succeeds { has_replanned(old self, self, family) } else { identical(self, old self) }
  claim if succeeds {
    identical(@plans_of(family), Plans { ..(old self).plans_of(family), is_sealed: true })
  }

  var succession = @succession_for(family)
  succession.plans.get_or_insert(family, Plans {}).is_sealed = true
  @phase = :wills(succession)
  turn.announce("The {family} family seals its plans.")
  []
}

fn Game.begin_next_generation(edit self, take succession: Succession, edit turn: Turn) {
  claim @phase is :workshop(workshop) and workshop.ready.is_empty()
  claim if (old self).is_in_order() {
    @sleds.size >= (old @sleds).size
      and every at, was in old @sleds { @has_passed_on(was, @sleds[at], succession.will_for(was)) }
  }

  claim carries_on(old self, self)

  // A sled that marries into another family still follows the will that was written for it.
  wills = @sleds.map(sled => succession.will_for(sled))
  @hold_weddings(edit succession, edit turn)

  @year = @generation_began() + years_per_generation
  turn.announce("")
  turn.announce("=== {@year}: generation {@generation()} of {generation_count} ===")

  // The births come first, so that no foster child is given a name that's been promised.
  @add_births(succession.cradles, edit turn)
  for family in @family_names() { @complete_family(family, edit turn) }

  prove carries_on(old self, self)
  @read_wills(wills, edit turn)
  prove if (old self).is_in_order() {
    every at, was in old @sleds { @has_passed_on(was, @sleds[at], wills[at]) }
  }

  @give_sleds(edit turn)
  @open_workshop(edit turn)
}

fn Game.add_births(edit self, cradles: [Cradle], edit turn: Turn) {
  claim carries_on(old self, self)

  for cradle in cradles {
    family = @tree.person(cradle.parents[0]).family
    born = @year - turn.dice.between(7, 14)
    @tree.add(Person { name: cradle.name, family, born, parents: cradle.parents })
  }
}

fn Game.complete_family(edit self, family: Name, edit turn: Turn) {
  proved require @has_family(family)
  claim carries_on(old self, self)

  while @needs_foster_child(family) {
    @tree.add(Person { name: @new_person_name(edit turn), family, born: @year - foster_age })
  }

  children = @youngsters_of(family).map(child => introduce(child, @year))
  turn.announce("The {family} children: {children.join(", ")}.")
}

fn introduce(child: Person, year: Int) -> Text {
  if child.parents.is_empty() { return "{child.name} ({child.age(year)}, fostered)" }
  "{child.name} ({child.age(year)}{if child.can_ride(year) { "" } else { ", too big" }})"
}

// Whatever the dice did, a family has a rider for every winter, and parents for the next
// generation.
fn Game.needs_foster_child(self, family: Name) -> Bool {
  children = @youngsters_of(family)
  last_winter = @year + winters_per_generation - 1
  children.size < children_per_family or not children.any(child => child.can_ride(last_winter))
}

// `wills` has one for each sled, in the same order.
fn Game.read_wills(edit self, wills: [List<Name>], edit turn: Turn) {
  require wills.size == @sleds.size
  claim @sleds.size == wills.size
  claim carries_on(old self, self) and identical(self, Game { ..old self, sleds: @sleds })
  claim if (old self).is_in_order() {
    every at, was in old @sleds { @has_passed_on(was, @sleds[at], wills[at]) }
  }

  turn.announce("")
  turn.announce("--- The wills are read ---")
  for done, will in wills {
    invariant carries_on(old self, self) and identical(self, Game { ..old self, sleds: @sleds })
    invariant every at, was in old @sleds {
      if at >= done {
        @sleds[at] == was
      } else if (old self).is_in_order() {
        @has_passed_on(was, @sleds[at], wills[at])
      }
    }

    @bequeath(done, will, edit turn)
  }
}

fn Game.bequeath(edit self, at: Int, will: [Name], edit turn: Turn) {
  claim identical(self, Game { ..old self, sleds: @sleds }) and @sleds.size == (old @sleds).size
  claim every other, was in old @sleds {
    if other == at and was.keeper is :owner(owner, _) {
      if (old self).is_in_order() {
        inheritance.is_rightful(@sleds[at].keeper, owner, will, @tree, @year)
      }
    } else {
      @sleds[other] == was
    }
  }

  claim carries_on(old self, self)

  :owner(owner, family) = copy @sleds[at].keeper else return
  sled = @sleds[at].name
  turn.announce("{owner} {family}: \"{will_text(sled, will)}\"")
  bequest = inheritance.read_will(will, owner, @tree, @year)
  :by_will(chosen) | :by_kinship(chosen) = bequest else {
    @sleds[at].pass_to(:attic(family), :put_away, @year)
    return turn.announce("    There's no young relative, so {sled} goes to the {family} attic.")
  }

  heir = @tree.person(chosen.name)
  from_parent = heir.parents.has(owner)
  how: Passage = if bequest is :by_will(_) {
    :by_will(from_parent)
  } else {
    :by_kinship(from_parent)
  }

  @sleds[at].pass_to(:owner(heir.name, heir.family), how, @year)

  if not will.is_empty() and will[0] != heir.name {
    passed_over = will[..will.find(heir.name) else will.size]
    turn.announce("    Too big to ride it: {passed_over.join(", ")}.")
  }

  why = if bequest is :by_will(_) { "" } else { ", as the nearest young relative" }
  turn.announce("    {heir.name} {heir.family} inherits {sled}{why}.")
  if heir.family != family { turn.announce("    {sled} leaves the {family} family!") }
}

fn Game.give_sleds(edit self, edit turn: Turn) {
  claim carries_on(old self, self) and identical(self, Game { ..old self, sleds: @sleds })
  claim (old @sleds).is_prefix_of(@sleds)

  for family in @family_names() {
    if @sleds_of(family).is_empty() { @give_sled(family, edit turn) }
  }
}

fn Game.give_sled(edit self, family: Name, edit turn: Turn) {
  claim carries_on(old self, self)

  (sled, child) = (@new_sled_name(edit turn), @riders_of(family)[0].name)
  @sleds.push(Sled(sled, :owner(child, family), @year))
  turn.announce("The {family} family has no sled, so the village joiner builds {sled} for {child}.")
}

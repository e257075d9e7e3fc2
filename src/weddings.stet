// Courtships, which are as secret as wills. Whoever accepts one moves to the suitor's family, with
// their sleds and their children to come.
part of game

pub const max_gift = 3
pub const accepting_throw = 5  // One die and the gift have to add up to this.
const first_cousins = 4        // Nobody marries a relative who is this near, or nearer.

pub type Gift = Int where 0 <= it <= max_gift

pub data Courtship { beloved: Name, gift: Gift }

fn Game.court(edit self, family: Name, courtship: Courtship?) -> List<Text> {
  claim if succeeds { has_replanned(old self, self, family) } else { identical(self, old self) }
  claim if succeeds {
    identical(@plans_of(family), Plans { ..(old self).plans_of(family), courtship })
  }

  var succession = @succession_for(family)
  if courtship is some(wish) { @check_courtship(family, wish, succession.cradles) }
  succession.plans.get_or_insert(family, Plans {}).courtship = courtship
  @phase = :wills(succession)
  [courtship_text(courtship)]
}

fn Game.check_courtship(self, family: Name, courtship: Courtship, cradles: [Cradle]) {
  beloved = courtship.beloved
  if not cradles.any(cradle => cradle.parents.has(beloved)) {
    fail Refusal("{beloved} isn't one of the parents of the children to come.")
  }

  if @tree.person(beloved).family == family { fail Refusal("{beloved} is in your own family.") }
  if @suitors(family, beloved).is_empty() { fail Refusal("{beloved} is too close a relative.") }

  coins = @family(family).coins
  if courtship.gift > coins { fail Refusal("you have only {coins_text(coins)}.") }
}

pub fn Game.may_court(self, family: Name, courtship: Courtship, cradles: [Cradle]) -> Bool {
  @check_courtship(family, courtship, cradles) catch _ { return false }
  true
}

pub fn courtship_text(courtship: Courtship?) -> Text {
  wish = courtship else return "You are courting nobody."
  gift = if wish.gift == 0 { "no gift" } else { "a gift of {coins_text(wish.gift)}" }
  "You are courting {wish.beloved} with {gift}, and need to throw {accepting_throw - wish.gift} or more."
}

fn Game.suitors(self, family: Name, beloved: Name) -> List<Name> {
  @youngsters_of(family)
    .map(person => person.name)
    .filter(name => not (@tree.kinship(name, beloved) is some(steps) and steps <= first_cousins))
}

data Wedding { suitor: Name, beloved: Name, left_family: Name }

// The family with the fewest ribbons proposes first.
fn Game.hold_weddings(edit self, edit succession: Succession, edit turn: Turn) {
  // Gifts only move coins between families.
  claim @families.sum(family => family.coins) == (old @families).sum(family => family.coins)
  claim has_same_owners(old self, self)
  claim carries_on(old self, self)

  courted = succession.plans.values().filter_map(plans => plans.courtship?.beloved)
  if courted.is_empty() { return }

  turn.announce("")
  turn.announce("--- The summer of {@year} ---")
  var weddings = List<Wedding>()
  for family in @families.sorted_by(family => family.ribbons).map(family => family.name) {
    courtship = succession.plans_of(family).courtship else continue
    wedding = @propose(family, courtship, weddings, courted, edit turn) else continue
    @marry(wedding, family, edit succession.cradles, edit turn)
    weddings.push(wedding)
  }
}

// Returns the wedding if the answer is yes. The gift is paid only if the question is asked.
fn Game.propose(
  edit self,
  family: Name,
  courtship: Courtship,
  weddings: [Wedding],
  courted: [Name],
  edit turn: Turn,
) -> Wedding? {
  // A gift only moves coins between families.
  claim @families.sum(it => it.coins) == (old @families).sum(it => it.coins)
  claim carries_on(old self, self)

  Courtship { beloved, gift } = courtship
  home = copy @tree.person(beloved).family
  married = weddings.map(wedding => wedding.suitor) + weddings.map(wedding => wedding.beloved)
  if married.has(beloved) {
    turn.announce("The {family} family calls on {beloved}, who is already married.")
    return none
  }

  if weddings.any(wedding => wedding.left_family == home) {
    turn.announce(
      "The {family} family calls on {beloved}, but the {home} family won't lose another."
    )
    return none
  }

  // A suitor who is courted in turn is the last choice, since marrying would spoil that courtship.
  free = @suitors(family, beloved).filter(name => not married.has(name))
  suitor = free.min_by(name => courted.has(name)) else {
    turn.announce("The {family} family has nobody left who could marry {beloved}.")
    return none
  }

  @family(family).coins -= gift
  @family(home).coins += gift
  throw = turn.roll()
  is_accepted = throw + gift >= accepting_throw
  with_gift: Text = if gift == 0 { "" } else { " with {coins_text(gift)}" }
  turn.announce(
    "{suitor} {family} proposes to {beloved} {home}{with_gift}, and throws {throw}: "
      + if is_accepted { "YES!" } else { "no." }
  )
  if is_accepted { Wedding { suitor, beloved, left_family: home } } else { none }
}

fn Game.marry(edit self, wedding: Wedding, family: Name, edit cradles: [Cradle], edit turn: Turn) {
  proved require @has_family(family)
  claim has_same_owners(old self, self)
  claim carries_on(old self, self)

  Wedding { suitor, beloved, .. } = wedding
  @tree.move_to(beloved, family)
  for edit cradle in cradles {
    if cradle.parents.has(suitor) or cradle.parents.has(beloved) {
      cradle.parents = [suitor, beloved]
    }
  }

  for edit sled in @sleds {
    if sled.owner() != beloved { continue }
    sled.pass_to(:owner(beloved, family), :by_marriage(suitor), @year)
    turn.announce("    {beloved} takes {sled.name} along to the {family} house.")
  }
}

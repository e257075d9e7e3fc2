// Who gets a sled when its will is read.
import ./names { Name }
import ./people { oldest_rider, Person, Tree }
import ./sleds { Keeper }

// Someone who might inherit. `kinship` is their distance from the sled's owner, or none if they
// aren't related.
pub data Candidate { name: Name, age: Int, kinship: Int? }

pub type Bequest = by_will(heir: Candidate) | by_kinship(heir: Candidate) | to_attic

spec fn is_eligible(name: Name, candidates: [Candidate]) -> Bool {
  any candidate in candidates { candidate.name == name and candidate.age <= 12 }
}

spec fn is_young_relative(candidate: Candidate) -> Bool {
  candidate.age <= 12 and candidate.kinship is not none
}

// Says that `heir` is nearer than `other`, or as near and no younger.
spec fn comes_first(heir: Candidate, other: Candidate) -> Bool {
  heir.kinship is some(near)
    and other.kinship is some(far)
    and (near < far or (near == far and heir.age >= other.age))
}

fn settle(will: [Name], candidates: [Candidate]) -> Bequest {
  // The will decides exactly when it names someone eligible, and then the first of them inherits.
  claim (result is :by_will(_)) == any name in will { is_eligible(name, candidates) }
  claim if result is :by_will(heir) {
    any at in 0..will.size {
      will[at] == heir.name
        and every earlier in 0..at { not is_eligible(will[earlier], candidates) }
    }
  }

  // Otherwise it's the nearest young relative, and the elder in a tie.
  claim if result is :by_kinship(heir) {
    is_young_relative(heir) and every other in candidates {
      if is_young_relative(other) { comes_first(heir, other) }
    }
  }

  // Of those who are as near and as old, it's the one who is listed first.
  claim if result is :by_kinship(heir) {
    candidates.first_where(other => other.kinship == heir.kinship and other.age == heir.age) == heir
  }

  // No sled gathers dust while a young relative could ride it.
  claim if result is :to_attic {
    every other in candidates { not is_young_relative(other) }
  }

  // No sled goes to someone who doesn't exist, or who is too big for it.
  claim if result is :by_will(heir) | :by_kinship(heir) { candidates.has(heir) and heir.age <= 12 }

  for name in will {
    heir = candidates.first_where(it => it.name == name and it.age <= oldest_rider) else continue
    return :by_will(heir)
  }

  if nearest_young_relative(candidates) is some(heir) { :by_kinship(heir) } else { :to_attic }
}

// Of two who are as near and as old, this returns the one that's listed first.
fn nearest_young_relative(candidates: [Candidate]) -> Candidate? {
  var best: Candidate? = none
  for candidate in candidates {
    if candidate.age > oldest_rider or candidate.kinship is none { continue }
    if best is some(leader) and not outranks(candidate, leader) { continue }
    best = candidate
  }

  best
}

fn outranks(candidate: Candidate, leader: Candidate) -> Bool {
  near = candidate.kinship else return false
  far = leader.kinship else return true
  near < far or (near == far and candidate.age > leader.age)
}

// ## The same rule, for the people in a family tree

// Says that `keeper` is where a sled belongs, once its owner's will has been read in this year.
pub spec fn is_rightful(keeper: Keeper, owner: Name, will: [Name], tree: Tree, year: Int) -> Bool {
  opaque

  is_void = every name in will { not is_young(name, tree, year) }
  match keeper {
    :owner(heir, family) => tree.find(heir)?.family == family
      and if is_void {
        is_next_of_kin(heir, owner, tree, year)
      } else {
        is_first_heir(heir, will, tree, year)
      }
    :attic(family) =>
      tree.find(owner)?.family == family and is_void and has_no_young_kin(owner, tree, year)
  }
}

spec fn is_young(name: Name, tree: Tree, year: Int) -> Bool {
  tree.find(name) is some(person) and year - person.born <= 12
}

spec fn is_first_heir(heir: Name, will: [Name], tree: Tree, year: Int) -> Bool {
  is_young(heir, tree, year) and any at in 0..will.size {
    will[at] == heir and every earlier in 0..at { not is_young(will[earlier], tree, year) }
  }
}

// The nearest young relative, then the eldest of those, and then the first in the tree.
spec fn is_next_of_kin(name: Name, owner: Name, tree: Tree, year: Int) -> Bool {
  opaque

  any heir_at, heir in tree.everyone() {
    heir.name == name
      and year - heir.born <= 12
      and tree.kinship(owner, name) is some(near)
      and every at, other in tree.everyone() {
        if year - other.born <= 12 and tree.kinship(owner, other.name) is some(far) {
          near < far
            or (near == far
              and (heir.born < other.born or (heir.born == other.born and heir_at <= at)))
        }
      }
  }
}

spec fn has_no_young_kin(owner: Name, tree: Tree, year: Int) -> Bool {
  opaque

  every person in tree.everyone() {
    year - person.born > 12 or tree.kinship(owner, person.name) is none
  }
}

pub fn read_will(will: [Name], owner: Name, tree: Tree, year: Int) -> Bequest {
  claim (result is :by_will(_)) == any name in will { is_young(name, tree, year) }
  claim if result is :by_will(heir) { is_first_heir(heir.name, will, tree, year) }
  claim if result is :by_kinship(heir) { is_next_of_kin(heir.name, owner, tree, year) }
  claim if result is :to_attic { has_no_young_kin(owner, tree, year) }

  everyone = tree.everyone()
  candidates = everyone.map(person => Candidate {
    name: person.name,
    age: person.age(year),
    kinship: tree.kinship(owner, person.name),
  })

  prove every at, person in everyone {
    candidates[at].name == person.name
      and candidates[at].age == year - person.born
      and tree.find(person.name) == person
  }

  prove every name in will {
    if is_eligible(name, candidates) { is_young(name, tree, year) }
  }

  prove every name in will {
    if is_young(name, tree, year) { is_eligible(name, candidates) }
  }

  settle(will, candidates)
}

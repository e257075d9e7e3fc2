// Who gets a sled when its will is read.
import ./names { Name }
import ./people { oldest_rider }

// Someone who might inherit. `kinship` is their distance from the sled's owner, or none if they
// aren't related.
pub data Candidate { name: Name, age: Int, kinship: Int? }

pub type Bequest = by_will(heir: Candidate) | by_kinship(heir: Candidate) | to_attic

spec fn is_eligible(name: Name, candidates: [Candidate]) -> Bool {
  any candidate in candidates { candidate.name == name and candidate.age <= 12 }
}

spec fn is_young_relative(candidate: Candidate) -> Bool {
  candidate.age <= 12 and candidate.kinship is not none
}

// Says that `heir` is nearer than `other`, or as near and no younger.
spec fn comes_first(heir: Candidate, other: Candidate) -> Bool {
  heir.kinship is some(near)
    and other.kinship is some(far)
    and (near < far or (near == far and heir.age >= other.age))
}

pub fn settle(will: [Name], candidates: [Candidate]) -> Bequest {
  // The will decides exactly when it names someone eligible, and then the first of them inherits.
  claim (result is :by_will(_)) == any name in will { is_eligible(name, candidates) }
  claim if result is :by_will(heir) {
    any at in 0..will.size {
      will[at] == heir.name
        and every earlier in 0..at { not is_eligible(will[earlier], candidates) }
    }
  }

  // Otherwise it's the nearest young relative, and the elder in a tie.
  claim if result is :by_kinship(heir) {
    is_young_relative(heir) and every other in candidates {
      if is_young_relative(other) { comes_first(heir, other) }
    }
  }

  // Of those who are as near and as old, it's the one who is listed first.
  claim if result is :by_kinship(heir) {
    candidates.first_where(other => other.kinship == heir.kinship and other.age == heir.age) == heir
  }

  // No sled gathers dust while a young relative could ride it.
  claim if result is :to_attic {
    every other in candidates { not is_young_relative(other) }
  }

  // No sled goes to someone who doesn't exist, or who is too big for it.
  claim if result is :by_will(heir) | :by_kinship(heir) { candidates.has(heir) and heir.age <= 12 }

  for name in will {
    heir = candidates.first_where(it => it.name == name and it.age <= oldest_rider) else continue
    return :by_will(heir)
  }

  if nearest_young_relative(candidates) is some(heir) { :by_kinship(heir) } else { :to_attic }
}

// Of two who are as near and as old, this returns the one that's listed first.
fn nearest_young_relative(candidates: [Candidate]) -> Candidate? {
  var best: Candidate? = none
  for candidate in candidates {
    if candidate.age > oldest_rider or candidate.kinship is none { continue }
    if best is some(leader) and not outranks(candidate, leader) { continue }
    best = candidate
  }

  best
}

fn outranks(candidate: Candidate, leader: Candidate) -> Bool {
  near = candidate.kinship else return false
  far = leader.kinship else return true
  near < far or (near == far and candidate.age > leader.age)
}

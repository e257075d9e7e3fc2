// Proves that an undo leaves a family just as it stood before the job. Nothing here runs.
part of game

spec fn has_same_merits(before: Game, after: Game) -> Bool {
  after.sleds.size == before.sleds.size
    and every at, was in before.sleds { merits(after.sleds[at]) == merits(was) }
}

spec fn merits_after_job(sled: Sled, job: Job) -> Merits {
  was = merits(sled)
  match job {
    :fetch(name, child) if sled.name == name => Merits {
      ..was,
      scoring_owners: was.scoring_owners + [child],
    }
    else => was
  }
}

spec fn merits_after_undo(sled: Sled, job: Job) -> Merits {
  was = merits(sled)
  match job {
    :fetch(name, _) if sled.name == name => Merits {
      ..was,
      scoring_owners: was.scoring_owners[..max(was.scoring_owners.size - 1, 0)],
    }
    else => was
  }
}

// `do_job` claims this of every job.
spec fn is_after_job(before: Game, after: Game, family: Name, job: Job) -> Bool {
  after.ledger_of(family).receipts.last() is some(receipt)
    and after.ledger_of(family).receipts == before.ledger_of(family).receipts + [receipt]
    and receipt.job == job
    and after.family(family).coins == before.family(family).coins - listed_price(job)
    and after.family(family).ribbons == before.family(family).ribbons
    and has_done_job(before, after, job)
    and every sled in before.sleds { fits_receipt(sled, family, receipt) }
    and every at, was in before.sleds { merits(after.sleds[at]) == merits_after_job(was, job) }
}

spec fn fits_receipt(sled: Sled, family: Name, receipt: Receipt) -> Bool {
  match receipt.job {
    :mend(name, slot) | :replace(name, slot) if sled.name == name =>
      receipt.old_part == sled.part(slot)
    :swap(first, second, _) if sled.name == first or sled.name == second =>
      sled.keeper.family() == family
    :fetch(name, _) if sled.name == name => sled.keeper == :attic(family)
    else => true
  }
}

// `undo` claims this.
spec fn is_after_undo(before: Game, after: Game, family: Name) -> Bool {
  before.ledger_of(family).receipts.last() is some(receipt)
    and before.ledger_of(family).receipts == after.ledger_of(family).receipts + [receipt]
    and receipt.job is not :build(..)
    and after.family(family).coins == before.family(family).coins + listed_price(receipt.job)
    and after.family(family).ribbons == before.family(family).ribbons
    and has_undone_job(before, after, family)
    and every at, was in before.sleds {
      merits(after.sleds[at]) == merits_after_undo(was, receipt.job)
    }
}

// Says that the family has the same coins, ribbons, receipts and sleds in both games. Its sleds'
// stories may have grown in ways that don't score, and its rivals may have done any jobs.
spec fn stands_as_before(earlier: Game, later: Game, family: Name) -> Bool {
  later.family(family).coins == earlier.family(family).coins
    and later.family(family).ribbons == earlier.family(family).ribbons
    and later.ledger_of(family).receipts == earlier.ledger_of(family).receipts
    and later.sleds.size >= earlier.sleds.size
    and every at, now in later.sleds {
      if earlier.sleds.get(at) is some(was) and was.keeper.family() == family {
        now.name == was.name
          and now.keeper == was.keeper
          and has_same_parts(was, now)
          and merits(now) == merits(was)
      } else {
        now.keeper.family() != family
      }
    }
}

// If a family stands as a job left it, an undo leaves it as it stood before that job. So this holds
// for one undo after another, whatever the rivals do in between.
pub proof fn undo_reverses_job(
  before: Game,
  done: Game,
  later: Game,
  undone: Game,
  family: Name,
  job: Job,
) {
  require before.has_family(family), done.has_family(family)
  require later.has_family(family), undone.has_family(family)
  require before.has_distinct_sleds(), is_after_job(before, done, family, job)
  require stands_as_before(done, later, family)
  require later.has_distinct_sleds(), is_after_undo(later, undone, family)

  claim stands_as_before(before, undone, family)

  prove later.ledger_of(family).receipts.last() == done.ledger_of(family).receipts.last()
  prove undone.ledger_of(family).receipts == before.ledger_of(family).receipts

  if job is :swap(first, second, slot)
      and before.find_sled(first) is some(a)
      and before.find_sled(second) is some(b) {
    prove changes_one_part(before.sleds[a], done.sleds[a], slot, before.sleds[b].part(slot))
    prove changes_one_part(before.sleds[b], done.sleds[b], slot, before.sleds[a].part(slot))
    prove changes_one_part(later.sleds[a], undone.sleds[a], slot, later.sleds[b].part(slot))
    prove changes_one_part(later.sleds[b], undone.sleds[b], slot, later.sleds[a].part(slot))
  }

  prove every at, was in before.sleds {
    if was.keeper.family() == family { undone.sleds[at].keeper == was.keeper }
  }

  prove every at, was in before.sleds {
    if was.keeper.family() == family { merits(undone.sleds[at]) == merits(was) }
  }

  prove every at, was in before.sleds {
    if was.keeper.family() == family { has_same_parts(was, undone.sleds[at]) }
  }
}

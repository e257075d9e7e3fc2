// Taking back a job. A sled's story only grows, so it keeps the job, and then tells of its undoing.
part of game

const max_undos = 3  // For each family, in one winter.

// A job that was done. `old_part` is what a `mend` or a `replace` found in its slot.
pub data Receipt { job: Job, old_part: Part? = none }

// One family's work this winter. `receipts` has the jobs that still stand, with the latest last.
pub data Ledger { receipts: List<Receipt> = [], undo_count: Size = 0 }

// This has to be called before the job is done.
fn Game.receipt_for(self, family: Name, job: Job) -> Receipt {
  :mend(sled, slot) | :replace(sled, slot) = job else return Receipt { job }
  Receipt { job, old_part: @sleds[@own_sled(family, sled)].part(slot) }
}

spec fn Game.ledger_of(self, family: Name) -> Ledger {
  :workshop(workshop) = @phase else return Ledger {}
  workshop.ledgers.get(family) else Ledger {}
}

// Says what an undo does to one sled. A sled that its job didn't name stays exactly as it was.
spec fn shows_undo(was: Sled, now: Sled, receipt: Receipt, before: Game) -> Bool {
  match receipt.job {
    :mend(name, slot) | :replace(name, slot) if was.name == name =>
      receipt.old_part is some(part) and changes_one_part(was, now, slot, part)
    :swap(..) => shows_job(was, now, receipt.job, before)
    :fetch(name, _) if was.name == name =>
      now.name == name and now.parts == was.parts and now.keeper == :attic(was.keeper.family())
    else => now == was
  }
}

spec fn has_undone_job(before: Game, after: Game, family: Name) -> Bool {
  before.ledger_of(family).receipts.last() is some(receipt)
    and after.sleds.size == before.sleds.size
    and if before.has_distinct_sleds() {
      every at, was in before.sleds { shows_undo(was, after.sleds[at], receipt, before) }
    }
}

fn Game.undo(edit self, family: Name, edit turn: Turn) -> List<Text> {
  claim carries_on(old self, self)
  claim if succeeds { has_undone_job(old self, self, family) }
  claim if succeeds and (old self).has_distinct_sleds() { is_after_undo(old self, self, family) }

  // The latest receipt is used up, and the family gets just its price.
  claim if succeeds {
    (old self).ledger_of(family).receipts.last() is some(receipt)
      and (old self).ledger_of(family).receipts == @ledger_of(family).receipts + [receipt]
      and @family(family).coins == (old self).family(family).coins + listed_price(receipt.job)
  }

  // It's one of the family's three, and they have yet to say whether they will race.
  claim if succeeds {
    @ledger_of(family).undo_count == (old self).ledger_of(family).undo_count + 1
      and @ledger_of(family).undo_count <= 3
      and (old self).must_choose(family)
      and @must_choose(family)
  }

  var workshop = @workshop_for(family)
  receipt = workshop.ledgers.get_or_insert(family, Ledger {}).take_latest()
  match receipt.job {
    :mend(sled, slot) | :replace(sled, slot) =>
      @restore(family, sled, slot, receipt.old_part else panic("a repair's receipt has a part"))
    :swap(first, second, slot) => _ = @swap(family, first, second, slot)
    :fetch(sled, _) => @put_back(family, sled)
    // No sled is ever lost, and nor is its story.
    :build(sled, _) => fail Refusal("your last job built {sled}, and a sled can't be unbuilt.")
  }

  @family(family).coins += receipt.job.price()
  @phase = :workshop(workshop)
  turn.announce("The {family} family takes back its last job.")
  [@family(family).coins_left_text()]
}

fn Game.restore(edit self, family: Name, name: Name, slot: Slot, part: Part) {
  claim has_same_merits(old self, self)

  at = @own_sled(family, name)
  @sleds[at].restore_part(slot, part, @year)
}

fn Game.put_back(edit self, family: Name, name: Name) {
  at = @own_sled(family, name)
  @sleds[at].pass_to(:attic(family), :put_back, @year)
}

fn Ledger.take_latest(edit self) -> Receipt {
  if @undo_count >= max_undos {
    fail Refusal("you've already taken back {max_undos} jobs this winter.")
  }

  receipt = @receipts.pop() else fail Refusal("you have no job to take back this winter.")
  @undo_count += 1
  receipt
}

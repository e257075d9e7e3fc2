// Taking back a job. A sled's story only grows, so it keeps the job, and then tells of its undoing.
part of game

const max_undos = 3  // For each family, in one winter.

// A job that was done. `old_part` is what a `mend` or a `replace` found in its slot.
pub data Receipt { job: Job, old_part: Part? = none }

// One family's work this winter. `receipts` has the jobs that still stand, with the latest last.
pub data Ledger { receipts: List<Receipt> = [], undo_count: Size = 0 }

// This has to be called before the job is done.
fn Game.receipt_for(self, family: Name, job: Job) -> Receipt {
  :mend(sled, slot) | :replace(sled, slot) = job else return Receipt { job }
  Receipt { job, old_part: @sleds[@own_sled(family, sled)].part(slot) }
}

fn Game.undo(edit self, family: Name, edit turn: Turn) -> List<Text> {
  var workshop = @workshop_for(family)
  receipt = workshop.ledgers.get_or_insert(family, Ledger {}).take_latest()
  match receipt.job {
    :mend(sled, slot) | :replace(sled, slot) => {
      part = receipt.old_part else panic("a repair's receipt has the old part")
      at = @own_sled(family, sled)
      @sleds[at].restore_part(slot, part, @year)
    }
    :swap(first, second, slot) => _ = @swap(family, first, second, slot)
    :fetch(sled, _) => {
      at = @own_sled(family, sled)
      @sleds[at].pass_to(:attic(family), :put_back, @year)
    }
    // No sled is ever lost, and nor is its story.
    :build(sled, _) => fail Refusal("your last job built {sled}, and a sled can't be unbuilt.")
  }

  @family(family).coins += receipt.job.price()
  @phase = :workshop(workshop)
  turn.announce("The {family} family takes back its last job.")
  [@family(family).coins_left_text()]
}

fn Ledger.take_latest(edit self) -> Receipt {
  if @undo_count >= max_undos {
    fail Refusal("you've already taken back {max_undos} jobs this winter.")
  }

  receipt = @receipts.pop() else fail Refusal("you have no job to take back this winter.")
  @undo_count += 1
  receipt
}

// The workshop, and the jobs that a family can have done there before a race.
part of game

// The time before a race. `ready` has the families that have entered, or chosen to rest.
pub data Workshop {
  hill: Hill,
  ready: List<Name> = [],
  racers: List<Racer> = [],
  ledgers: Map<Name, Ledger> = Map(),  // By family.
}

fn Game.open_workshop(edit self, edit turn: Turn) {
  claim @phase is :workshop(workshop) and workshop.ready.is_empty() and workshop.ledgers.is_empty()
  claim carries_on(old self, self)

  for edit family in @families { family.coins += coins_per_winter }

  hill = hills.random_hill(edit turn.dice)
  @phase = :workshop(Workshop { hill })
  turn.announce("")
  turn.announce(
    "=== Winter of {@year}: race {@winter()} of {winters_per_generation} "
      + "for generation {@generation()} of {generation_count} ==="
  )
}

// Returns the workshop if this family may still use it.
fn Game.workshop_for(self, family: Name) -> Workshop {
  :workshop(workshop) = @phase else fail Refusal("that's for the workshop, before a race.")
  if workshop.ready.has(family) { fail Refusal("you've already left the workshop.") }
  workshop
}

// ## Jobs

pub type Job =
  | mend(sled: Name, slot: Slot)
  | replace(sled: Name, slot: Slot)
  | swap(first: Name, second: Name, slot: Slot)
  | build(sled: Name, child: Name)
  | fetch(sled: Name, child: Name)

// A job that can be repeated has a price. That and `max_undos` limit the length of a sled's story.
pub fn Job.price(self) -> Size {
  match self {
    :mend(..) | :swap(..) => 1
    :replace(..) => 2
    :build(..) => 6
    :fetch(..) => 0
  }
}

// The price that `help` gives.
spec fn listed_price(job: Job) -> Int {
  match job {
    :fetch(..) => 0
    :mend(..) | :swap(..) => 1
    :replace(..) => 2
    :build(..) => 6
  }
}

// Says what a job does to one sled. A sled that it doesn't name stays exactly as it was.
spec fn shows_job(was: Sled, now: Sled, job: Job, before: Game) -> Bool {
  match job {
    :mend(name, slot) if was.name == name => changes_one_part(was, now, slot, Part {
      ..was.part(slot),
      wear: max(was.part(slot).wear - 1, 0),
    })
    :replace(name, slot) if was.name == name =>
      changes_one_part(was, now, slot, Part { original_of: none, wear: 0 })
    :swap(first, second, slot)
      if was.name == first or was.name == second => any other in before.sleds {
        other.name == (if was.name == first { second } else { first })
          and changes_one_part(was, now, slot, other.part(slot))
      }
    :fetch(name, child) if was.name == name => now.name == name
      and now.parts == was.parts
      and now.keeper == :owner(child, was.keeper.family())
    else => now == was
  }
}

spec fn has_done_job(before: Game, after: Game, job: Job) -> Bool {
  after.sleds.size == before.sleds.size + (if job is :build(..) { 1 } else { 0 })
    and every at, was in before.sleds { shows_job(was, after.sleds[at], job, before) }
}

fn Game.do_job(edit self, family: Name, job: Job, edit turn: Turn) -> List<Text> {
  claim carries_on(old self, self)
  claim if succeeds and (old self).has_distinct_sleds() { has_done_job(old self, self, job) } by {
    cases job
  }

  claim if job is not :fetch(..) { has_same_keepers(old self, self) }

  claim if succeeds {
    @family(family).coins == (old self).family(family).coins - listed_price(job)
  }

  claim if succeeds and (old self).has_distinct_sleds() {
    is_after_job(old self, self, family, job)
  }

  // The family gets one receipt, and no more undos.
  claim if succeeds {
    (was, now) = ((old self).ledger_of(family), @ledger_of(family))
    now.receipts == was.receipts + [(old self).receipt_for(family, job)]
      and now.undo_count == was.undo_count
  }

  // A job never ends a step, since the family has yet to say whether it will race.
  claim if succeeds { @must_choose(family) }

  var workshop = @workshop_for(family)
  receipt = @receipt_for(family, job)
  deed = match job {
    :mend(sled, slot) => @mend(family, sled, slot)
    :replace(sled, slot) => @replace(family, sled, slot)
    :swap(first, second, slot) => @swap(family, first, second, slot)
    :build(sled, child) => @build(family, sled, child)
    :fetch(sled, child) => @fetch(family, sled, child)
  }

  @family(family).pay(job.price())
  workshop.ledgers.get_or_insert(family, Ledger {}).receipts.push(receipt)
  @phase = :workshop(workshop)
  turn.announce("The {family} family {deed}.")
  [@family(family).coins_left_text()]
}

fn Family.coins_left_text(self) -> Text { "You have {coins_text(@coins)} left." }

fn Family.pay(edit self, price: Size) {
  claim succeeds == (price <= old @coins)
  claim if succeeds { @coins == old @coins - price }

  if price > @coins {
    fail Refusal("that costs {coins_text(price)}, and you have {@coins}.")
  }

  @coins -= price
}

pub fn coins_text(coins: Int) -> Text { coins.with_noun("coin", "coins") }

// Each of these returns what was done, for the news.

fn Game.mend(edit self, family: Name, name: Name, slot: Slot) -> Text {
  claim has_same_merits(old self, self)

  at = @own_sled(family, name)
  part = @sleds[at].part(slot)
  if part.wear == 0 { fail Refusal("{name}'s {slot.title} isn't worn.") }
  if part.is_broken() {
    fail Refusal("a broken part can't be mended. Replace it, or swap it.")
  }

  @sleds[at].mend(slot, @year)
  "mends {name}'s {slot.title}, leaving {part.wear - 1} wear"
}

fn Game.replace(edit self, family: Name, name: Name, slot: Slot) -> Text {
  claim has_same_merits(old self, self)

  at = @own_sled(family, name)
  if @sleds[at].part(slot).wear == 0 { fail Refusal("{name}'s {slot.title} isn't worn.") }
  @sleds[at].replace_part(slot, @year)
  "gives {name} a new {slot.title}, and burns the old one"
}

fn Game.swap(edit self, family: Name, first: Name, second: Name, slot: Slot) -> Text {
  claim has_same_merits(old self, self)
  claim if succeeds and (old self).has_distinct_sleds() {
    has_done_job(old self, self, :swap(first, second, slot))
  }

  (first_at, second_at) = (@own_sled(family, first), @own_sled(family, second))
  if first_at == second_at { fail Refusal("a swap takes two different sleds.") }
  year = @year
  @sleds.edit_two(first_at, second_at, (a, b) => sleds.swap_parts(edit a, edit b, slot, year))
  "swaps the {slot.title}s of {first} and {second}"
}

fn Game.build(edit self, family: Name, name: Name, child: Name) -> Text {
  if @find_sled(name) is not none { fail Refusal("there's already a sled called {name}.") }
  owner = @own_rider(family, child)
  @sleds.push(Sled(name, :owner(owner.name, family), @year))
  "builds a new sled, {name}, for {child}"
}

fn Game.fetch(edit self, family: Name, name: Name, child: Name) -> Text {
  claim if succeeds and (old self).has_distinct_sleds() {
    every at, was in old @sleds {
      merits(@sleds[at]) == merits_after_job(was, :fetch(name, child))
    }
  }

  at = @own_sled(family, name)
  if @sleds[at].owner() is some(owner) {
    fail Refusal("{name} isn't in the attic. It's {owner}'s.")
  }

  owner = @own_rider(family, child)
  @sleds[at].pass_to(:owner(owner.name, family), :fetched, @year)
  "brings {name} down from the attic for {child}"
}

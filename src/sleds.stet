// One sled: its parts, who has it, and everything that has happened to it. Other modules can't
// write its fields, so they can't change it without its story saying so.
import server/store
import ./names { Name }

pub const broken_wear = 5

pub type Wear = Int where 0 <= it <= broken_wear

pub table Slot | title: Str {
  left         | "left runner"
  right        | "right runner"
  front        | "front slat"
  back         | "back slat"
}

// `original_of` is the sled that was built with this part. It's none for a replacement.
pub data Part { original_of: Name?, wear: Wear = 0 }

pub fn Part.is_broken(self) -> Bool { @wear == broken_wear }

// A sled has exactly one owner, or sits in one attic.
pub type Keeper = owner(name: Name, family: Name) | attic(family: Name)

pub fn Keeper.family(self) -> Name {
  match self {
    :owner(_, family) | :attic(family) => family
  }
}

// How a sled came to its keeper.
pub type Passage =
  | built
  | by_will(from_parent: Bool)
  | by_kinship(from_parent: Bool)
  | by_marriage(spouse: Name)
  | put_away
  | fetched
  | put_back  // A fetch was taken back.

pub type Event =
  | passed(to: Keeper, how: Passage)
  | raced(rider: Name, place: Int)
  | broke(slot: Slot)
  | mended(slot: Slot)
  | replaced(slot: Slot)
  | swapped(slot: Slot, other: Name)
  | restored(slot: Slot)  // A mend or a replacement was taken back.

pub data Memory { year: Int, event: Event }

pub type Sled {
  pub readonly name: Name,
  pub readonly keeper: Keeper,
  pub readonly parts: [Part; 4],  // In the order of Slot's cases.
  pub readonly story: List<Memory>,
}
  // Whoever has the sled is in its story, and the story only grows. So it remembers every owner.
  claim @story.any(memory => memory.event is :passed(to, _) and to == @keeper)
  claim every method { continues(old self, self) }

pub Sled is store.Row

// Returns true if `later` is the same sled, with nothing in its story changed or dropped.
pub fn continues(earlier: Sled, later: Sled) -> Bool {
  later.name == earlier.name
    and later.story.size >= earlier.story.size
    and later.story[..earlier.story.size] == earlier.story
}

// Says that the sled now has `part` in this slot, and the same keeper and other parts as before.
pub spec fn changes_one_part(earlier: Sled, later: Sled, slot: Slot, part: Part) -> Bool {
  later.name == earlier.name and later.keeper == earlier.keeper and every other: Slot {
    later.part(other) == if other == slot { part } else { earlier.part(other) }
  }
}

pub spec fn has_same_parts(first: Sled, second: Sled) -> Bool {
  every slot: Slot { first.part(slot) == second.part(slot) }
}

pub fn Sled.new(name: Name, keeper: Keeper, year: Int) -> Sled {
  claim result.name == name and result.keeper == keeper
  claim every slot: Slot { result.part(slot) == Part { original_of: name, wear: 0 } }

  part = Part { original_of: name }
  Sled {
    name,
    keeper,
    parts: [part, part, part, part],
    story: [Memory { year, event: :passed(keeper, :built) }],
  }
}

pub fn Sled.part(self, slot: Slot) -> Part { @parts[Int(slot)] }

pub fn Sled.is_original(self, slot: Slot) -> Bool { @part(slot).original_of == @name }

pub fn Sled.total_wear(self) -> Int { @parts.sum(part => part.wear) }

pub fn Sled.broken_slots(self) -> List<Slot> { Slot.all.filter(slot => @part(slot).is_broken()) }

pub fn Sled.owner(self) -> Name? {
  if @keeper is :owner(name, _) { name } else { none }
}

pub fn Sled.pass_to(edit self, keeper: Keeper, how: Passage, year: Int) {
  claim @keeper == keeper and @parts == old @parts

  @keeper = keeper
  @story.push(Memory { year, event: :passed(keeper, how) })
}

pub fn Sled.record_race(edit self, rider: Name, place: Int, year: Int) {
  claim @keeper == old @keeper and @parts == old @parts

  @story.push(Memory { year, event: :raced(rider, place) })
}

// Adds one wear to a part. A part that has broken can't get any worse.
pub fn Sled.knock(edit self, slot: Slot, year: Int) {
  spec was = (old self).part(slot)
  claim changes_one_part(old self, self, slot, Part { ..was, wear: min(was.wear + 1, 5) })

  if @part(slot).is_broken() { return }
  @parts[Int(slot)].wear += 1
  if @part(slot).is_broken() { @story.push(Memory { year, event: :broke(slot) }) }
}

pub fn Sled.mend(edit self, slot: Slot, year: Int) {
  require 0 < @part(slot).wear < broken_wear
  spec was = (old self).part(slot)
  claim changes_one_part(old self, self, slot, Part { ..was, wear: was.wear - 1 })

  @parts[Int(slot)].wear -= 1
  @story.push(Memory { year, event: :mended(slot) })
}

// The old part is gone for good, unless the job is taken back.
pub fn Sled.replace_part(edit self, slot: Slot, year: Int) {
  claim changes_one_part(old self, self, slot, Part { original_of: none, wear: 0 })

  @parts[Int(slot)] = Part { original_of: none }
  @story.push(Memory { year, event: :replaced(slot) })
}

// Takes back a mend or a replacement. `part` is what was in the slot before it.
pub fn Sled.restore_part(edit self, slot: Slot, part: Part, year: Int) {
  claim changes_one_part(old self, self, slot, part)

  @parts[Int(slot)] = part
  @story.push(Memory { year, event: :restored(slot) })
}

pub fn swap_parts(edit first: Sled, edit second: Sled, slot: Slot, year: Int) {
  // Each part arrives exactly as it left, with its wear and its origin, and no other part changes.
  claim first.part(slot) == (old second).part(slot) and second.part(slot) == (old first).part(slot)
  claim every other: Slot {
    if other != slot {
      first.part(other) == (old first).part(other)
        and second.part(other) == (old second).part(other)
    }
  }

  // Swapping is no way to get rid of wear.
  claim first.parts.sum(part => part.wear) + second.parts.sum(part => part.wear)
    == (old first).parts.sum(part => part.wear) + (old second).parts.sum(part => part.wear)
  claim continues(old first, first) and continues(old second, second)

  swap(edit first.parts[Int(slot)], edit second.parts[Int(slot)])
  first.story.push(Memory { year, event: :swapped(slot, second.name) })
  second.story.push(Memory { year, event: :swapped(slot, first.name) })
}

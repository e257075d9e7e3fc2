// What a throw of the dice does on one stretch of a hill.
import random
import ./sleds { Sled, Slot }

pub const max_dice = 4
const big_rider_age = 11

pub type Die = Int where 1 <= it <= 6
pub type DiceCount = Int where 1 <= it <= max_dice

// A throw that adds up to more than `limit` is a spill.
pub table Terrain | title: Str      | limit: Int | wears_slats: Bool {
  meadow          | "Open Meadow"   | 18         | false
  jump            | "Woodpile Jump" | 16         | true
  gravel          | "Gravel Lane"   | 15         | false
  ice             | "Frozen Pond"   | 14         | false
  bumps           | "Molehills"     | 13         | true
  bend            | "Church Bend"   | 11         | true
}

pub const stretch_count = 3

pub type Hill = [Terrain; stretch_count]

pub fn random_hill(edit dice: random.Rng) -> Hill {
  stretches = dice.sample(Terrain.all, stretch_count)
  [stretches[0], stretches[1], stretches[2]]
}

// How a sled and its rider take one stretch. `speed` is added to the throw to give the yards.
pub data Handling { limit: Int, speed: Int }

// Worn slats spill sooner, and worn runners drag. A big child is faster, and tips more easily.
pub fn handling(terrain: Terrain, sled: Sled, rider_age: Int) -> Handling {
  weight = if rider_age >= big_rider_age { 1 } else { 0 }
  wobble = (sled.part(:front).wear + sled.part(:back).wear) / 2
  drag = (sled.part(:left).wear + sled.part(:right).wear) / 2
  Handling { limit: terrain.limit - wobble - weight, speed: weight - drag }
}

// Each of `knocks` adds one wear to that part.
pub data Run { yards: Int, has_spilled: Bool, knocks: List<Slot> }

pub fn run(terrain: Terrain, handling: Handling, throw: [Die]) -> Run {
  claim result.has_spilled == (throw.sum() > handling.limit)
  claim result.yards >= 0 and (not result.has_spilled or result.yards == 0)

  // Each five knocks the left or the front, and each six the right or the back.
  claim every slot: Slot {
    face = if slot is :left | :front { 5 } else { 6 }
    is_exposed = terrain.wears_slats == (slot is :front | :back)
    result.knocks.count_of(slot) == if is_exposed { throw.count(die => die == face) } else { 0 }
  }

  (on_five, on_six): (Slot, Slot) = if terrain.wears_slats {
    (:front, :back)
  } else {
    (:left, :right)
  }

  var knocks = List<Slot>()
  for die in throw {
    if die == 5 { knocks.push(on_five) }
    if die == 6 { knocks.push(on_six) }
  }

  total = throw.sum()
  if total > handling.limit { return Run { yards: 0, has_spilled: true, knocks } }
  Run { yards: max(total + handling.speed, 0), has_spilled: false, knocks }
}

// The chance of a spill with this many dice, to the nearest percent. Players take 0 and 100 at
// their word, so nothing is rounded to those.
pub fn spill_percent(handling: Handling, count: DiceCount) -> Int {
  var totals: List<Int> = [0]
  for _ in 0..count {
    totals = totals.flat_map(total => List.filled_by(6, face => total + face + 1))
  }

  spills = totals.count(total => total > handling.limit)
  nearest = (200 * spills + totals.size) / (2 * totals.size)
  if 0 < spills < totals.size { nearest.clamp(1, 99) } else { nearest }
}

// Riders who go equally far share a place.
pub fn place_of(yards: Int, everyones_yards: [Int]) -> Int {
  1 + everyones_yards.count(other => other > yards)
}

pub table ribbons_for(place: Int) -> Int {
  1    => 5
  2    => 3
  3    => 2
  4    => 1
  else => 0
}

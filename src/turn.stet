// What one command works with besides the game: its dice, and the news that it makes. Everything
// in `news` is shown to the whole table.
import random
import ./hills { Die }

pub type Turn { seed: i128, pub dice: random.Rng, pub readonly news: List<Text> = [] }

pub fn Turn.new(seed: i128) -> Turn { Turn { seed, dice: random.new(seed) } }

// What the computer draws from, for the family in this seat. Each seat has its own, apart from the
// dice, since the number of lots that a family draws depends on its secret plans.
pub fn Turn.lots(self, seat: Size) -> random.Rng { random.stream(@seed, 1 + seat) }

pub proof fn lots_ignore_the_dice(turn: Turn, dice: random.Rng, seat: Size) {
  claim Turn { ..turn, dice }.lots(seat) == turn.lots(seat)
}

pub fn Turn.roll(edit self) -> Die { @dice.between(1, 6) }

pub fn Turn.announce(edit self, line: Str) { @news.push(line) }

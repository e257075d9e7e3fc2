// What one command works with besides the game: its dice, and the news that it makes. Everything
// in `news` is shown to the whole table.
import random
import ./hills { Die }

pub type Turn { pub dice: random.Rng, pub readonly news: List<Text> = [] }

pub fn Turn.new(seed: i128) -> Turn { Turn { dice: random.new(seed) } }

pub fn Turn.roll(edit self) -> Die { @dice.between(1, 6) }

pub fn Turn.announce(edit self, line: Str) { @news.push(line) }

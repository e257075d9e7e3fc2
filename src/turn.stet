// What one command produces besides its reply. Everything in `news` is shown to the whole table.
pub type Turn { pub readonly news: List<Text> = [] }

pub fn Turn.new() -> Turn { Turn {} }

pub fn Turn.announce(edit self, line: Str) { @news.push(line) }

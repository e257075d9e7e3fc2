// Parses a player's line into a request.
import ./game { Courtship, Gift, max_gift, Move }
import ./help
import ./hills { DiceCount }
import ./names { Name }
import ./refusal { Refusal }
import ./sleds { Slot }

pub type Request = sit(SeatRequest) | command(Command) | query(Query) | help | rules | quit

// The ways to get a seat.
pub type SeatRequest =
  | new_room(family: Name)
  | join(code: Text, family: Name)
  | resume(code: Text, key: Text)

// What a seated player can change.
pub type Command =
  | say(message: Text)
  | invite(family: Name)
  | dismiss(family: Name)
  | leave
  | autoplay
  | back
  | hurry
  | start
  | play(Move)

// What a seated player can ask to see.
pub type Query = look | families | scores | story(sled: Name)

// Returns none for a blank line.
pub fn parse(line: [u8]) -> Request? {
  text = line.utf8() else fail Refusal("that isn't UTF-8 text.")
  match text.lower_ascii().words().list()[..] {
    [] => none
    ["new", family] => :sit(:new_room(names.parse(family)))
    ["join", code, family] => :sit(:join(code.upper_ascii(), names.parse(family)))
    ["resume", code, key] => :sit(:resume(code.upper_ascii(), key))
    ["say", _, ..] => :command(:say(parse_message(text.trim()["say".size..].trim())))
    ["invite", family] => :command(:invite(names.parse(family)))
    ["dismiss", family] => :command(:dismiss(names.parse(family)))
    ["leave"] => :command(:leave)
    ["autoplay"] => :command(:autoplay)
    ["back"] => :command(:back)
    ["hurry"] => :command(:hurry)
    ["start"] => :command(:start)
    ["look"] => :query(:look)
    ["families"] => :query(:families)
    ["scores"] => :query(:scores)
    ["story", sled] => :query(:story(names.parse(sled)))
    ["help"] => :help
    ["rules"] => :rules
    ["quit"] => :quit
    words => :command(:play(parse_move(words)))
  }
}

fn parse_move(words: [Str]) -> Move {
  match words {
    ["mend", sled, slot] => :job(:mend(names.parse(sled), parse_slot(slot)))
    ["replace", sled, slot] => :job(:replace(names.parse(sled), parse_slot(slot)))
    ["swap", first, second, slot] =>
      :job(:swap(names.parse(first), names.parse(second), parse_slot(slot)))
    ["build", sled, child] => :job(:build(names.parse(sled), names.parse(child)))
    ["fetch", sled, child] => :job(:fetch(names.parse(sled), names.parse(child)))
    ["undo"] => :undo
    ["race"] => :enter(none, none)
    ["race", sled] => :enter(names.parse(sled), none)
    ["race", sled, child] => :enter(names.parse(sled), names.parse(child))
    ["rest"] => :rest
    ["roll", count] => :roll(parse_dice_count(count))
    ["will", sled, ..] => :will(names.parse(sled), words[2..].map(heir => names.parse(heir)))
    ["court", "nobody"] => :court(none)
    ["court", beloved] => :court(Courtship { beloved: names.parse(beloved), gift: 0 })
    ["court", beloved, gift] =>
      :court(Courtship { beloved: names.parse(beloved), gift: parse_gift(gift) })
    ["seal"] => :seal
    [command, ..] if help.usage(command) is some(form) => fail Refusal("that one goes: {form}")
    else => fail Refusal("I don't know that command. Type `help`.")
  }
}

fn parse_slot(word: Str) -> Slot {
  Slot.from_name(word) else fail Refusal("a part is left, right, front or back.")
}

fn parse_gift(word: Str) -> Gift {
  if word.parse_digits(10) is some(number) and Gift.of(number) is some(gift) { return gift }
  fail Refusal("a gift is 0 to {max_gift} coins.")
}

fn parse_dice_count(word: Str) -> DiceCount {
  if word.parse_digits(10) is some(number) and DiceCount.of(number) is some(count) { return count }
  fail Refusal("you can roll 1, 2, 3 or 4 dice.")
}

// With a control character, a message could pass for the server's own words.
fn parse_message(text: Str) -> Text {
  if text.char_list().any(char => char.is_unsafe_to_print()) {
    fail Refusal("a message can't have control characters.")
  }

  text
}

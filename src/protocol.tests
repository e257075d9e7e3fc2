import random

expect parse(each("", " \t")) is none
expect parse("  JOIN bcdfgh alder ") == :sit(:join("BCDFGH", "Alder"))
expect parse(" Say  Hej då, Alder! ") == :command(:say("Hej då, Alder!"))
expect parse(each("say a\rb", "say \u{1b}[2J", "say", "new", "new a b")) fails Refusal { .. }

test "any line is parsed or refused" (line: List<u8>) {
  _ = parse(line) catch _ { none }
}

expect parse("race comet ADA") == :command(:play(:enter("Comet", "Ada")))
expect parse("roll {each("0", "5", "-1", "two", "99999999999999999999")}") fails Refusal { .. }
expect parse("swap comet gale Back") == :command(:play(:job(:swap("Comet", "Gale", :back))))
expect parse("mend comet rope") fails Refusal { .. }
expect parse("will comet ada bo") == :command(:play(:will("Comet", ["Ada", "Bo"])))
expect parse("court nobody") == :command(:play(:court(none)))
expect parse("court ada 3") == :command(:play(:court(Courtship { beloved: "Ada", gift: 3 })))
expect parse("court ada {each("4", "-1")}") fails Refusal { .. }

expect parse("mend comet") fails Refusal { reason: "that one goes: mend SLED PART" }
expect parse("will") fails Refusal { reason: "that one goes: will SLED [HEIR ...]" }
expect parse("getting") fails Refusal { reason: "I don't know that command. Type `help`." }

test "each command in the help can be typed as it's shown" {
  for line in help.commands.lines().filter(line => line.starts_with("  ")) {
    form = help.usage(line.words().first() else panic("it's blank")) else panic("it has no usage")
    example = form
      .replace("[", "")
      .replace("]", "")
      .replace("...", "")
      .replace("PART", "left")
      .replace("COUNT", "2")
      .replace("COINS", "2")
    expect parse(example) is not none
  }
}

// ## The line that's typed is the request that's made

// Every way to type a request, as `help` gives them.
fn lines_for(request: Request) -> List<Text> {
  match request {
    :sit(:new_room(family)) => ["new {family}"]
    :sit(:join(code, family)) => ["join {code} {family}"]
    :sit(:resume(code, key)) => ["resume {code} {key}"]
    :command(:say(message)) => ["say {message}"]
    :command(:invite(family)) => ["invite {family}"]
    :command(:dismiss(family)) => ["dismiss {family}"]
    :command(:leave) => ["leave"]
    :command(:autoplay) => ["autoplay"]
    :command(:back) => ["back"]
    :command(:hurry) => ["hurry"]
    :command(:start) => ["start"]
    :command(:play(move)) => lines_for_move(move)
    :query(:look) => ["look"]
    :query(:families) => ["families"]
    :query(:scores) => ["scores"]
    :query(:story(sled)) => ["story {sled}"]
    :help => ["help"]
    :rules => ["rules"]
    :quit => ["quit"]
  }
}

fn lines_for_move(move: Move) -> List<Text> {
  match move {
    :job(:mend(sled, slot)) => ["mend {sled} {slot.name}"]
    :job(:replace(sled, slot)) => ["replace {sled} {slot.name}"]
    :job(:swap(first, second, slot)) => ["swap {first} {second} {slot.name}"]
    :job(:build(sled, child)) => ["build {sled} {child}"]
    :job(:fetch(sled, child)) => ["fetch {sled} {child}"]
    :undo => ["undo"]
    :enter(none, none) => ["race"]
    :enter(some(sled), none) => ["race {sled}"]
    :enter(some(sled), some(child)) => ["race {sled} {child}"]
    :enter(none, some(_)) => []
    :rest => ["rest"]
    :roll(count) => ["roll {count}"]
    :will(sled, heirs) => ["will {sled}{heirs.map(heir => " {heir}").join("")}"]
    :court(none) => ["court nobody"]
    :court(some(wish)) if wish.gift == 0 and wish.beloved != "Nobody" => [
      "court {wish.beloved} 0",
      "court {wish.beloved}",
    ]
    :court(some(wish)) => ["court {wish.beloved} {wish.gift}"]
    :seal => ["seal"]
  }
}

// Every move that has these names, with each part, count of dice, gift and number of heirs.
fn moves_naming(first: Name, second: Name, heirs: [Name]) -> List<Move> {
  var moves: List<Move> = [
    :job(:build(first, second)),
    :job(:fetch(first, second)),
    :undo,
    :enter(none, none),
    :enter(first, none),
    :enter(first, second),
    :rest,
    :court(none),
    :seal,
  ]
  for slot in Slot.all {
    moves.push(:job(:mend(first, slot)))
    moves.push(:job(:replace(first, slot)))
    moves.push(:job(:swap(first, second, slot)))
  }

  for count in 1..=4 { moves.push(:roll(count)) }
  for gift in 0..=3 { moves.push(:court(Courtship { beloved: first, gift })) }
  for count in 0..=heirs.size { moves.push(:will(first, heirs[..count])) }

  moves
}

fn random_word(letters: Str, size: Size, edit luck: random.Rng) -> Text {
  var word = ""
  for _ in 0..size { word.push_char(Char(letters[luck.below(letters.size)])) }

  word
}

// A player may call a sled or a family by one of the protocol's own words.
fn random_name(edit luck: random.Rng) -> Name {
  alphabet = "abcdefghijklmnopqrstuvwxyz"
  match luck.below(3) {
    0 => names.pick("Nobody Left Back Race Will Say Quit", _ => false, edit luck)
    1 => names.pick("{names.for_people} {names.for_sleds}", _ => false, edit luck)
    else => random_word(alphabet.upper_ascii(), 1, edit luck)
      + random_word(alphabet, luck.between(1, 15), edit luck)
  }
}

test "each form of each command is read as typed, whatever its capitals and spaces" (seed: Int) {
  var luck = random.new(seed)
  (first, second) = (random_name(edit luck), random_name(edit luck))

  // Five families have 15 children to come.
  heirs = List.filled_by(15, _ => random_name(edit luck))
  code = random_word("BCDFGHJKLMNPQRSTVWXZ", 6, edit luck)
  key = random_word("0123456789abcdef", 32, edit luck)
  var requests: List<Request> = [
    :sit(:new_room(first)),
    :sit(:join(code, first)),
    :sit(:resume(code, key)),
    :command(:invite(first)),
    :command(:dismiss(first)),
    :command(:leave),
    :command(:autoplay),
    :command(:back),
    :command(:hurry),
    :command(:start),
    :query(:look),
    :query(:families),
    :query(:scores),
    :query(:story(first)),
    :help,
    :rules,
    :quit,
  ]
  for move in moves_naming(first, second, heirs) { requests.push(:command(:play(move))) }

  for request in requests {
    for line in lines_for(request) {
      for typed in [line, line.lower_ascii(), " {line.upper_ascii().replace(" ", " \t ")} "] {
        expect parse(typed) == request
      }
    }
  }
}

test "a message keeps its capitals and its inner spaces" (seed: Int) {
  var luck = random.new(seed)
  message = "say{random_word("saySAY 4!", luck.between(0, 390), edit luck)}é"
  expect parse("{each("say", " SAY ")} {message}") == :command(:say(message))
}

// Checks this line, and each that has up to `extra_words` more.
fn expect_exact_or_refused(line: Str, extra_words: Size) {
  parsed = parse(line) catch _ { none }
  if parsed is some(request) {
    expect lines_for(request).map(form => form.lower_ascii()).has(line)
  }

  if extra_words == 0 { return }
  for word in "comet ada nobody left 0 3 4 5".words() {
    expect_exact_or_refused("{line} {word}", extra_words - 1)
  }
}

test "no line is accepted with a word dropped, added, moved or changed" {
  for line in help.commands.lines().filter(line => line.starts_with("  ")) {
    expect_exact_or_refused(line.words().first() else panic("it's blank"), extra_words: 4)
  }
}

expect parse(each("", " \t")) is none
expect parse("  JOIN bcdfgh alder ") == :sit(:join("BCDFGH", "Alder"))
expect parse(" Say  Hej då, Alder! ") == :command(:say("Hej då, Alder!"))
expect parse(each("say a\rb", "say \u{1b}[2J", "say", "new", "new a b")) fails Refusal { .. }

test "any line is parsed or refused" (line: List<u8>) {
  _ = parse(line) catch _ { none }
}

expect parse("race comet ADA") == :command(:play(:enter("Comet", "Ada")))
expect parse("roll {each("0", "5", "-1", "two", "99999999999999999999")}") fails Refusal { .. }
expect parse("swap comet gale Back") == :command(:play(:job(:swap("Comet", "Gale", :back))))
expect parse("mend comet rope") fails Refusal { .. }
expect parse("will comet ada bo") == :command(:play(:will("Comet", ["Ada", "Bo"])))
expect parse("court nobody") == :command(:play(:court(none)))
expect parse("court ada 3") == :command(:play(:court(Courtship { beloved: "Ada", gift: 3 })))
expect parse("court ada {each("4", "-1")}") fails Refusal { .. }

expect parse("mend comet") fails Refusal { reason: "that one goes: mend SLED PART" }
expect parse("will") fails Refusal { reason: "that one goes: will SLED [HEIR ...]" }
expect parse("getting") fails Refusal { reason: "I don't know that command. Type `help`." }

test "each command in the help can be typed as it's shown" {
  for line in help.commands.lines().filter(line => line.starts_with("  ")) {
    form = help.usage(line.words().first() else panic("it's blank")) else panic("it has no usage")
    example = form
      .replace("[", "")
      .replace("]", "")
      .replace("...", "")
      .replace("PART", "left")
      .replace("COUNT", "2")
      .replace("COINS", "2")
    expect parse(example) is not none
  }
}

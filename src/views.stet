// What one family is shown of a game. Another family's choices in this step never appear here.
import ./game { coins_text, courtship_text, Cradle, Game, Plans, Race, will_text, Workshop }
import ./hills { DiceCount }
import ./names { Name }
import ./scoring
import ./sleds { Sled, Slot }
import ./stories

// What the family needs for this step. If they have a choice to make, the last line starts with
// ">".
pub fn prompt(game: Game, family: Name) -> List<Text> {
  situation: List<Text> = match game.phase {
    :workshop(workshop) => workshop_lines(game, family, workshop)
    :race(race) => race_lines(game, family, race)
    :wills(succession) =>
      succession_lines(game, family, succession.cradles, succession.plans_of(family))
    :over => return ending(game)
  }

  [""] + situation + [next_action(game, family)]
}

fn next_action(game: Game, family: Name) -> Text {
  if game.family(family).is_on_autoplay {
    return "You're away, and the computer plays for you. Type `back`."
  }

  if game.family(family).is_away { return "You're away, so nobody waits for you. Type `back`." }
  if game.must_choose(family) { question(game) } else { waiting_line(game) }
}

pub fn waiting_line(game: Game) -> Text { "Waiting for {game.awaited().join(", ")}." }

fn question(game: Game) -> Text {
  match game.phase {
    :workshop(_) =>
      "> race [SLED [CHILD]], or rest. First you may mend, replace, swap, fetch, build or undo."
    :race(_) => "> roll 1, 2, 3 or 4."
    :wills(_) => "> will SLED HEIR [HEIR ...], and court PARENT [COINS]. Then seal."
    :over => panic("nobody has to choose once the game is over")
  }
}

fn workshop_lines(game: Game, family: Name, workshop: Workshop) -> List<Text> {
  course = workshop.hill.map(terrain => {
    "  {terrain.title.pad_end(14)} limit {terrain.limit}, wears the {worn_parts(terrain)}"
  })

  ["The course in {game.year}:"] + course + household(game, family)
}

fn worn_parts(terrain: hills.Terrain) -> Str {
  if terrain.wears_slats { "slats" } else { "runners" }
}

fn race_lines(game: Game, family: Name, race: Race) -> List<Text> {
  terrain = race.hill[race.stretch]
  heading = "Stretch {race.stretch + 1} of {hills.stretch_count}: {terrain.title}, "
    + "where fives and sixes wear the {worn_parts(terrain)}."
  racer = race.racer_of(family) else return [heading]
  if racer.is_out { return [heading] }

  handling = game.handling(race, racer)
  odds = List.filled_by(hills.max_dice, at => {
    count = at + 1
    "{count.with_noun("die", "dice")} {hills.spill_percent(handling, count)}%"
  })

  [
    heading,
    "  {racer.sled}: {wear_line(game.sled(racer.sled))}",
    "  {racer.rider} spills above {handling.limit}.{speed_note(handling.speed)}",
    "  Chance of a spill: {odds.join(", ")}.",
  ]
}

fn speed_note(speed: Int) -> Text {
  if speed == 0 { return "" }
  if speed > 0 {
    " Weight adds {speed} to the yards."
  } else {
    " Drag takes {-speed} off the yards."
  }
}

fn succession_lines(game: Game, family: Name, cradles: [Cradle], plans: Plans) -> List<Text> {
  var lines: List<Text> = ["The children to come. One in four will be too big to inherit."]
  for name in game.family_names() {
    for parent in game.youngsters_of(name) {
      children = cradles.filter(cradle => cradle.parents.has(parent.name))
      if children.is_empty() { continue }
      owned = game.sleds.filter(sled => sled.owner() == parent.name).map(sled => sled.name)
      lines.push(
        "  {"{parent.name} {name}".pad_end(18)} will have "
          + children.map(cradle => cradle.name).join(" and ")
          + if owned.is_empty() { "" } else { ", and owns {owned.join(" and ")}" }
      )
    }
  }

  lines.append(household(game, family))
  lines.push("Your secret plans:")
  for sled in game.sleds_of(family) {
    if sled.owner() is none { continue }
    lines.push("  {will_text(sled.name, plans.will_for(sled))}")
  }

  lines.push("  {courtship_text(plans.courtship)}")
  lines
}

// A family's coins, children and sleds, all of which are public.
fn household(game: Game, name: Name, is_computer: Bool = false) -> List<Text> {
  family = game.family(name)
  riders = game.riders_of(name).map(child => "{child.name} ({child.age(game.year)})")
  var lines: List<Text> = [
    "The {name} family{computer_mark(is_computer)}: {coins_text(family.coins)}, "
      + "{family.ribbons.with_noun("ribbon", "ribbons")}.",
  ]
  if not riders.is_empty() { lines.push("  Riders: {riders.join(", ")}") }
  for sled in game.sleds_of(name) {
    keeper: Text = if sled.owner() is some(owner) { "{owner}'s" } else { "in the attic" }
    lines.push("  {"{sled.name} ({keeper})".pad_end(26)} {wear_line(sled)}")
  }

  lines
}

// For example, "left* ##...  right  BROKE", where the star marks an original part.
fn wear_line(sled: Sled) -> Text {
  Slot.all
    .map(slot => {
      part = sled.part(slot)
      bar: Text = if part.is_broken() {
        "BROKE"
      } else {
        "#".repeat(part.wear).pad_end(sleds.broken_wear, '.')
      }

      "{slot.name}{if sled.is_original(slot) { "*" } else { " " }}{bar}"
    })
    .join(" ")
}

pub fn computer_mark(is_computer: Bool) -> Str {
  if is_computer { " (computer)" } else { "" }
}

pub fn all_families(game: Game, computers: [Name]) -> List<Text> {
  game.families.flat_map(family => household(game, family.name, computers.has(family.name)))
}

pub fn scores(game: Game) -> List<Text> {
  rows = scoring.standings(game).map(score => {
    cells = [score.ribbons, score.history, score.parts, score.total()].map(n => "{n}".pad_start(9))
    "{score.family.pad_end(16)}{cells.join("")}"
  })

  ["Family            Ribbons  History    Parts    Total"] + rows
}

fn ending(game: Game) -> List<Text> {
  winners = scoring.winners(scoring.standings(game))
  verdict: Text = match winners[..] {
    [winner] => "The {winner} family wins!"
    else => "The {winners.join(" and ")} families share the win!"
  }

  game.sleds.flat_map(sled => stories.tell(sled)) + [""] + scores(game) + ["", verdict]
}

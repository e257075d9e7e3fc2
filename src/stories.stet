// Tells the life story of a sled.
import ./scoring
import ./sleds { Event, Keeper, Passage, Sled }

pub fn tell(sled: Sled) -> List<Text> {
  var lines: List<Text> = ["", "~~~ The story of {sled.name} ~~~"]
  var last_year: Int? = none

  // A part that was mended several times running gets one line.
  for repeats in sled.story.chunks_by(memory => memory) {
    memory = repeats[0]
    year: Text = if last_year == memory.year { "" } else { "{memory.year}" }
    times: Text = if repeats.size == 1 { "" } else { ", {repeats.size} times" }
    lines.push("{year.pad_end(5)} {describe(memory.event)}{times}.")
    last_year = memory.year
  }

  worth = scoring.appraise(sled)
  lines + [
    "It remembers {scoring.owners(sled).join(", ")}.",
    "History {worth.history_points()}: {worth.owners.with_noun("owner", "owners")}, "
      + "and {worth.from_parents} from parent to child.",
    "Parts {worth.part_points()}: {worth.originals} original and whole, "
      + "times {worth.generations_raced.with_noun("generation", "generations")} of racing.",
  ]
}

fn describe(event: Event) -> Text {
  match event {
    :passed(keeper, how) => describe_passage(keeper, how)
    :raced(rider, 1) => "{rider} rode it to victory"
    :raced(rider, place) => "{rider} brought it in {ordinal(place)}"
    :broke(slot) => "Its {slot.title} broke on the hill"
    :mended(slot) => "Its {slot.title} was mended"
    :replaced(slot) => "It was given a new {slot.title}"
    :swapped(slot, other) => "It traded {slot.title}s with {other}"
  }
}

fn describe_passage(keeper: Keeper, how: Passage) -> Text {
  who: Text = match keeper {
    :owner(name, family) => "{name} {family}"
    :attic(family) => "the {family} attic"
  }

  match how {
    :built => "Built for {who}"
    :by_will(true) => "Left to {who} in a parent's will"
    :by_will(false) => "Left to {who} in a will"
    :by_kinship(true) => "Handed down from parent to child, to {who}"
    :by_kinship(false) => "Passed to {who}, the nearest young relative"
    :by_marriage(spouse) => "Carried off by its owner, who married {spouse} and became {who}"
    :put_away => "Put away in {who}"
    :fetched => "Found under the dust by {who}"
  }
}

fn ordinal(place: Int) -> Str { ["first", "second", "third", "fourth", "fifth"][place - 1] }

// Tells the life story of a sled.
import ./scoring
import ./sleds { Event, Keeper, Passage, Sled, Slot }

pub fn tell(sled: Sled) -> List<Text> {
  var lines: List<Text> = ["", "~~~ The story of {sled.name} ~~~"]
  for year_of_life in sled.story.chunks_by(memory => memory.year) {
    for at, sentence in describe_year(year_of_life.map(memory => memory.event)) {
      margin: Text = if at == 0 { "{year_of_life[0].year}" } else { "" }
      lines.push("{margin.pad_end(5)} {sentence}.")
    }
  }

  worth = scoring.appraise(sled)
  lines + [
    "It remembers {scoring.remembered_owners(sled).join(", ")}.",
    "History {worth.history_points()}: {worth.scoring_owners.with_noun("owner", "owners")}, "
      + "and {worth.from_parents} from parent to child.",
    "Parts {worth.part_points()}: {worth.originals} original and whole, "
      + "times {worth.generations_raced.with_noun("generation", "generations")} of racing.",
  ]
}

// Mending is so common that a run of it gets one sentence.
fn describe_year(events: [Event]) -> List<Text> {
  var sentences = List<Text>()
  for run in events.chunks_by(event => event is :mended(_)) {
    if run[0] is :mended(_) {
      sentences.push(describe_mending(run))
    } else {
      sentences.append(run.map(event => describe(event)))
    }
  }

  sentences
}

fn describe_mending(mends: [Event]) -> Text {
  slots = Slot.all.filter(slot => mends.has(:mended(slot)))
  if slots[..] is [slot] {
    how_often: Text = if mends.size == 1 { "" } else { " {times(mends.size)}" }
    return "Its {slot.title} was mended{how_often}"
  }

  parts = slots.map(slot => listed_part(slot, mends.count(mend => mend == :mended(slot))))
  "Its {parts[..parts.size - 1].join(", ")} and {parts[parts.size - 1]} were mended"
}

fn listed_part(slot: Slot, mend_count: Int) -> Text {
  if mend_count == 1 { slot.title } else { "{slot.title} ({times(mend_count)})" }
}

fn times(count: Int) -> Text {
  if count == 2 { "twice" } else { "{count} times" }
}

fn describe(event: Event) -> Text {
  match event {
    :passed(keeper, how) => describe_passage(keeper, how)
    :raced(rider, 1) => "{rider} rode it to victory"
    :raced(rider, place) => "{rider} brought it in {ordinal(place)}"
    :broke(slot) => "Its {slot.title} broke on the hill"
    :mended(_) => describe_mending([event])
    :replaced(slot) => "It was given a new {slot.title}"
    :swapped(slot, other) => "It traded {slot.title}s with {other}"
    :restored(slot) => "On second thoughts, the last repair to its {slot.title} was taken back"
  }
}

fn describe_passage(keeper: Keeper, how: Passage) -> Text {
  who: Text = match keeper {
    :owner(name, family) => "{name} {family}"
    :attic(family) => "the {family} attic"
  }

  match how {
    :built => "Built for {who}"
    :by_will(true) => "Left to {who} in a parent's will"
    :by_will(false) => "Left to {who} in a will"
    :by_kinship(true) => "Handed down from parent to child, to {who}"
    :by_kinship(false) => "Passed to {who}, the nearest young relative"
    :by_marriage(spouse) => "Carried off by its owner, who married {spouse} and became {who}"
    :put_away => "Put away in {who}"
    :fetched => "Found under the dust by {who}"
    :put_back => "Put straight back in {who}, so finding it scores nothing"
  }
}

fn ordinal(place: Int) -> Str { ["first", "second", "third", "fourth", "fifth"][place - 1] }

test "a sled's story has every owner, and adds up its points" {
  var sled = Sled("Comet", :owner("Ada", "Alder"), 1905)
  var spare = Sled("Gale", :attic("Birch"), 1905)
  for slot in [Slot.left, :left, :front, :right] { sled.knock(slot, 1905) }
  sled.record_race("Ada", 1, 1905)
  for slot in [Slot.left, :front, :left] { sled.mend(slot, 1906) }
  sled.record_race("Bo", 3, 1906)
  sled.mend(:right, 1907)
  sled.pass_to(:owner("Ada", "Birch"), :by_marriage("Carl"), 1920)
  sled.pass_to(:owner("Dag", "Birch"), :by_will(true), 1935)
  sleds.swap_parts(edit sled, edit spare, :front, 1935)
  for _ in 0..5 { sled.knock(:back, 1935) }
  sled.record_race("Dag", 2, 1935)
  sled.pass_to(:attic("Birch"), :put_away, 1965)
  sled.pass_to(:owner("Elsa", "Birch"), :fetched, 1966)

  expect tell(sled)[1..].join("\n") == """
    ~~~ The story of Comet ~~~
    1905  Built for Ada Alder.
          Ada rode it to victory.
    1906  Its left runner (twice) and front slat were mended.
          Bo brought it in third.
    1907  Its right runner was mended.
    1920  Carried off by its owner, who married Carl and became Ada Birch.
    1935  Left to Dag Birch in a parent's will.
          It traded front slats with Gale.
          Its back slat broke on the hill.
          Dag brought it in second.
    1965  Put away in the Birch attic.
    1966  Found under the dust by Elsa Birch.
    It remembers Ada, Dag, Elsa.
    History 4: 3 owners, and 1 from parent to child.
    Parts 4: 2 original and whole, times 2 generations of racing.
    """
}

test "a story keeps the jobs that were taken back, and an owner who doesn't score" {
  var sled = Sled("Gale", :owner("Ada", "Alder"), 1875)
  sled.knock(:left, 1880)
  sled.pass_to(:attic("Alder"), :put_away, 1881)
  worn = sled.part(:left)
  sled.pass_to(:owner("Bo", "Alder"), :fetched, 1905)
  sled.mend(:left, 1905)
  sled.restore_part(:left, worn, 1905)
  sled.pass_to(:attic("Alder"), :put_back, 1905)
  sled.pass_to(:owner("Carl", "Alder"), :fetched, 1905)

  expect tell(sled)[2..].join("\n") == """
    1875  Built for Ada Alder.
    1881  Put away in the Alder attic.
    1905  Found under the dust by Bo Alder.
          Its left runner was mended.
          On second thoughts, the last repair to its left runner was taken back.
          Put straight back in the Alder attic, so finding it scores nothing.
          Found under the dust by Carl Alder.
    It remembers Ada, Bo, Carl.
    History 2: 2 owners, and 0 from parent to child.
    Parts 0: 4 original and whole, times 0 generations of racing.
    """
}

test "three mends of a part are counted in figures" {
  (back, left) = (Event.mended(:back), Event.mended(:left))
  expect describe_year([back, back, back]) == ["Its back slat was mended 3 times"]
  expect describe_year([back, left, back, :mended(:front), back, left])
    == ["Its left runner (twice), front slat and back slat (3 times) were mended"]
}

// How many mends of this part a reader would take the sentence to tell of.
fn mends_in(sentence: Str, slot: Slot) -> Int {
  if not sentence.contains(" mended") { return 0 }
  after = sentence.cut_text(slot.title).1 else return 0
  count = after.trim_prefix(" was mended").trim_prefix(" ").trim_prefix("(")
  if count.starts_with("twice") { 2 } else { count.cut(' ').0.to_int() else 1 }
}

type Repair = mend(Slot) | replace(Slot) | take_back(Slot)

test "a reader can count each part's repairs, and those taken back" (repairs: List<Repair>) {
  sentences = describe_year(repairs.map(repair => match repair {
    :mend(slot) => Event.mended(slot)
    :replace(slot) => Event.replaced(slot)
    :take_back(slot) => Event.restored(slot)
  }))

  for slot in Slot.all {
    about_part = sentences.filter(sentence => sentence.contains(slot.title))
    expect about_part.sum(sentence => mends_in(sentence, slot))
      == repairs.count(repair => repair == :mend(slot))
    expect about_part.count(sentence => sentence.contains(" new "))
      == repairs.count(repair => repair == :replace(slot))
    expect about_part.count(sentence => sentence.starts_with("On second thoughts"))
      == repairs.count(repair => repair == :take_back(slot))
  }
}

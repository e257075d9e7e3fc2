test "a sled's story has every owner, and adds up its points" {
  var sled = Sled("Comet", :owner("Ada", "Alder"), 1905)
  var spare = Sled("Gale", :attic("Birch"), 1905)
  for slot in [Slot.left, :left, :front, :right] { sled.knock(slot, 1905) }
  sled.record_race("Ada", 1, 1905)
  for slot in [Slot.left, :front, :left] { sled.mend(slot, 1906) }
  sled.record_race("Bo", 3, 1906)
  sled.mend(:right, 1907)
  sled.pass_to(:owner("Ada", "Birch"), :by_marriage("Carl"), 1920)
  sled.pass_to(:owner("Dag", "Birch"), :by_will(true), 1935)
  sleds.swap_parts(edit sled, edit spare, :front, 1935)
  for _ in 0..5 { sled.knock(:back, 1935) }
  sled.record_race("Dag", 2, 1935)
  sled.pass_to(:attic("Birch"), :put_away, 1965)
  sled.pass_to(:owner("Elsa", "Birch"), :fetched, 1966)

  expect tell(sled)[1..].join("\n") == """
    ~~~ The story of Comet ~~~
    1905  Built for Ada Alder.
          Ada rode it to victory.
    1906  Its left runner and front slat were mended.
          Bo brought it in third.
    1907  Its right runner was mended.
    1920  Carried off by its owner, who married Carl and became Ada Birch.
    1935  Left to Dag Birch in a parent's will.
          It traded front slats with Gale.
          Its back slat broke on the hill.
          Dag brought it in second.
    1965  Put away in the Birch attic.
    1966  Found under the dust by Elsa Birch.
    It remembers Ada, Dag, Elsa.
    History 4: 3 owners, and 1 from parent to child.
    Parts 4: 2 original and whole, times 2 generations of racing.
    """
}

test "a story keeps the jobs that were taken back, and an owner who doesn't score" {
  var sled = Sled("Gale", :owner("Ada", "Alder"), 1875)
  sled.knock(:left, 1880)
  sled.pass_to(:attic("Alder"), :put_away, 1881)
  worn = sled.part(:left)
  sled.pass_to(:owner("Bo", "Alder"), :fetched, 1905)
  sled.mend(:left, 1905)
  sled.restore_part(:left, worn, 1905)
  sled.pass_to(:attic("Alder"), :put_back, 1905)
  sled.pass_to(:owner("Carl", "Alder"), :fetched, 1905)

  expect tell(sled)[2..].join("\n") == """
    1875  Built for Ada Alder.
    1881  Put away in the Alder attic.
    1905  Found under the dust by Bo Alder.
          Its left runner was mended.
          On second thoughts, its left runner was put back as it had been.
          Put straight back in the Alder attic, so finding it scores nothing.
          Found under the dust by Carl Alder.
    It remembers Ada, Bo, Carl.
    History 2: 2 owners, and 0 from parent to child.
    Parts 0: 4 original and whole, times 0 generations of racing.
    """
}

test "three mends of a part are counted in figures" {
  (back, left) = (Event.mended(:back), Event.mended(:left))
  expect describe_year([back, back, back]) == ["Its back slat was mended 3 times"]
  expect describe_year([back, left, back, :mended(:front), back, left])
    == ["Its left runner (twice), front slat and back slat (3 times) were mended"]
}

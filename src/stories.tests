test "a sled's story has every owner, and adds up its points" {
  var sled = Sled("Comet", :owner("Ada", "Alder"), 1905)
  var spare = Sled("Gale", :attic("Birch"), 1905)
  for slot in [Slot.left, :left, :front, :right] { sled.knock(slot, 1905) }
  sled.record_race("Ada", 1, 1905)
  for slot in [Slot.left, :front, :left] { sled.mend(slot, 1906) }
  sled.record_race("Bo", 3, 1906)
  sled.mend(:right, 1907)
  sled.pass_to(:owner("Ada", "Birch"), :by_marriage("Carl"), 1920)
  sled.pass_to(:owner("Dag", "Birch"), :by_will(true), 1935)
  sleds.swap_parts(edit sled, edit spare, :front, 1935)
  for _ in 0..5 { sled.knock(:back, 1935) }
  sled.record_race("Dag", 2, 1935)
  sled.pass_to(:attic("Birch"), :put_away, 1965)
  sled.pass_to(:owner("Elsa", "Birch"), :fetched, 1966)

  expect tell(sled)[1..].join("\n") == """
    ~~~ The story of Comet ~~~
    1905  Built for Ada Alder.
          Ada rode it to victory.
    1906  Its left runner and front slat were mended.
          Bo brought it in third.
    1907  Its right runner was mended.
    1920  Carried off by its owner, who married Carl and became Ada Birch.
    1935  Left to Dag Birch in a parent's will.
          It traded front slats with Gale.
          Its back slat broke on the hill.
          Dag brought it in second.
    1965  Put away in the Birch attic.
    1966  Found under the dust by Elsa Birch.
    It remembers Ada, Dag, Elsa.
    History 4: 3 owners, and 1 from parent to child.
    Parts 4: 2 original and whole, times 2 generations of racing.
    """
}

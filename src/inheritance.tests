const big_son = Candidate { name: "Anders", age: 13, kinship: 1 }
const daughter = Candidate { name: "Berit", age: 7, kinship: 1 }
const niece = Candidate { name: "Cora", age: 12, kinship: 3 }
const nephew = Candidate { name: "Dag", age: 9, kinship: 3 }
const twin_nephew = Candidate { name: "Einar", age: 9, kinship: 3 }
const stranger = Candidate { name: "Frida", age: 12, kinship: none }

test "the will passes over those who are too big or unknown, and may name a stranger" {
  everyone = [big_son, daughter, niece, stranger]
  expect settle(["Cora", "Berit"], everyone) == :by_will(niece)
  expect settle(["Anders", "Nobody", "Frida", "Berit"], everyone) == :by_will(stranger)
}

test "with no eligible heir, nearness counts before age, and age before the order of the tree" {
  expect settle(["Anders"], [big_son, niece, daughter]) == :by_kinship(daughter)
  expect settle([], [big_son, stranger, nephew, niece]) == :by_kinship(niece)
  expect settle([], [nephew, twin_nephew]) == :by_kinship(nephew)
}

expect settle(["Anders"], [big_son, stranger]) == :to_attic
expect settle([], []) == :to_attic

fn tree_of(rows: [(Name, List<Name>)]) -> Tree {
  var tree = Tree()
  for (name, parents) in rows {
    tree.add(Person { name, family: "Alder", born: 1900, parents })
  }

  tree
}

test "kinship follows blood through both parents, and doesn't cross a marriage" {
  tree = tree_of([
    ("Gran", []),
    ("Ada", ["Gran"]),
    ("Bo", ["Gran"]),
    ("Inlaw", []),
    ("Cy", ["Ada", "Inlaw"]),
    ("Di", ["Bo"]),
    ("Eli", ["Di"]),
    ("Foster", []),
  ])
  expect tree.kinship("Ada", "Cy") == 1 and tree.kinship("Inlaw", "Cy") == 1
  expect tree.kinship("Ada", "Bo") == 2
  expect tree.kinship("Ada", "Di") == 3
  expect tree.kinship("Cy", "Di") == 4
  expect tree.kinship("Cy", "Eli") == 5
  expect tree.kinship("Inlaw", each("Ada", "Bo", "Di")) is none
  expect tree.kinship("Cy", "Foster") is none
}

// Tries every way: up from either person, until they meet.
fn slow_kinship(tree: Tree, first: Name, second: Name) -> Int? {
  if first == second { return 0 }
  above_first = tree.person(first).parents.filter_map(up => slow_kinship(tree, up, second))
  above_second = tree.person(second).parents.filter_map(up => slow_kinship(tree, first, up))
  1 + try (above_first + above_second).min()
}

// Each number's bits choose that person's parents from those who came before.
test "kinship matches a plain search in any tree" (parent_bits: [u8; 6]) {
  all_names: List<Name> = ["Ada", "Bo", "Cy", "Di", "Eli", "Fay"]
  var tree = Tree()
  for at, name in all_names {
    var parents = List<Name>()
    for earlier in 0..at {
      if ((parent_bits[at] >> earlier) & 1) == 1 { parents.push(all_names[earlier]) }
    }

    tree.add(Person { name, family: "Alder", born: 1900, parents })
  }

  for first in all_names {
    for second in all_names {
      expect tree.kinship(first, second) == slow_kinship(tree, first, second)
    }
  }
}

test "a child rides at twelve, and is too big at thirteen" {
  ada = Person { name: "Ada", family: "Alder", born: 1900 }
  expect ada.can_ride(1912) and not ada.can_ride(1913)
}

// The family tree of everyone in one game.
import server/store
import ./names { Name }

pub const oldest_rider = 12

// `family` is where the person lives now, which a wedding can change.
pub data Person { name: Name, family: Name, born: Int, parents: List<Name> = [] }

pub fn Person.age(self, year: Int) -> Int { year - @born }

pub fn Person.can_ride(self, year: Int) -> Bool { @age(year) <= oldest_rider }

pub type Tree { people: Map<Name, Person> = Map() }
  claim every name, person in @people { person.name == name }

pub Tree is store.Row

pub fn Tree.new() -> Tree { Tree {} }

pub fn Tree.add(edit self, take person: Person) {
  require not @people.has(person.name)

  name = person.name
  @people[name] = person
}

pub fn Tree.find(self, name: Name) -> Person? { @people.get(name) }

pub fn Tree.person(self, name: Name) -> Person {
  @find(name) else panic("everyone that a game names is in its tree")
}

// In the order that they were added.
pub fn Tree.everyone(self) -> List<Person> { @people.values() }

pub fn Tree.move_to(edit self, name: Name, family: Name) {
  edit person = @people.get(name) else panic("everyone that a game names is in its tree")
  person.family = family
}

// Counts the steps between parent and child on the shortest way from one person up to a shared
// ancestor and down to the other. Returns none if they aren't related by blood.
pub fn Tree.kinship(self, first: Name, second: Name) -> Int? {
  above_second = @ancestors(second)
  @ancestors(first).filter_map((name, steps) => steps + try above_second.get(name)).min()
}

// Returns the fewest steps up to each ancestor. The person is included, at no steps.
fn Tree.ancestors(self, name: Name) -> Map<Name, Int> {
  var found = Map<Name, Int>(), layer: List<Name> = [name], steps = 0
  while not layer.is_empty() {
    for ancestor in layer { found[ancestor] = steps }

    layer = layer.flat_map(child => @person(child).parents).filter(parent => not found.has(parent))
    steps += 1
  }

  found
}

// Families, people and sleds are known by their names, so that players can type them.
import random
import ./refusal { Refusal }

pub type Name = Text where is_name(it)

// A name has only one spelling, so two names can't differ just by their capitals.
fn is_name(text: Str) -> Bool {
  2 <= text.size <= 16
    and text.bytes[0] is 'A'..='Z'
    and text.bytes[1..].all(letter => letter is 'a'..='z')
}

pub spec fn are_distinct(names: [Name]) -> Bool {
  every at, name in names {
    every earlier in 0..at { names[earlier] != name }
  }
}

// Accepts any mix of capitals.
pub fn parse(word: Str) -> Name {
  first = word.first_bytes(1)
  Name.of("{first.upper_ascii()}{word[first.size..].lower_ascii()}")
    else fail Refusal("a name is 2 to 16 letters, from A to Z.")
}

expect parse("aLDER") == "Alder"
expect parse(each("", "a", "é", "ab1", "o'neil", "abcdefghijklmnopq")) fails Refusal { .. }

// Each list is longer than the most names that five families can use in a game.
pub const for_people = """
  Ada Agnes Aksel Alma Anders Anton Arne Astrid Berit Bjorn Bodil Bruno Carl Cecil Clara Cora
  Dag Dagny Dora Ebba Edith Edvin Einar Elias Elsa Emil Erik Esther Felix Finn Freja Frida Fritz
  Gerda Greta Gunnar Gustav Hanna Hans Harald Hedda Helga Henrik Hilda Hugo Ida Inga Ingrid Iris
  Isak Ivar Jakob Jens Johan Jonas Josef Judit Kai Karin Kasper Kirsten Klaus Knut Lars Leif
  Lena Linus Lisa Liv Lotte Ludvig Magnus Maja Marta Mats Mina Moritz Nanna Nils Nora Odin Olaf
  Olga Oskar Otto Paula Peter Petra Pia Ragna Rasmus Rita Rolf Rosa Runa Ruth Saga Selma Signe
  Sigrid Simon Sonja Stig Sven Tekla Theo Tilda Tor Tove Tyra Ulf Ulla Uno Vera Viggo Viktor
  Vilma Walter Ylva Yngve
  """

pub const for_sleds = """
  Arrow Aurora Badger Biscuit Blizzard Bramble Bullet Cinder Clipper Comet Cricket Dasher
  Drifter Ember Falcon Firefly Flurry Foxtail Gale Hare Holly Hornet Icicle Juniper Kestrel
  Lantern Lightning Magpie Marten Meteor Minnow Nutmeg Otter Pepper Pinecone Polaris Robin
  Rocket Rosebud Skylark Snowdrop Sparrow Swift Teacup Thistle Thunder Walnut Whisper
  """

pub fn pick(choices: Str, is_taken: fn(Name) -> Bool, edit dice: random.Rng) -> Name {
  claim not is_taken(result)

  free = choices.words().filter_map(word => Name.of(word)).filter(name => not is_taken(name))
  dice.choice(free) else panic("there are enough names for a game")
}

expect each(for_people, for_sleds).words().all(word => is_name(word))

// Running out of names would stop a game for good. Each of five families has four founders, and
// then three births and at most two foster children in each of three generations.
expect Set.of(for_people.words().map(word => parse(word))).size >= 5 * (4 + 3 * 5)

// They start with two sleds each, and spend 26 coins each at 6 a sled. The joiner may help four of
// them in each of three generations.
expect Set.of(for_sleds.words().map(word => parse(word))).size >= 5 * 2 + 5 * 26 / 6 + 4 * 3

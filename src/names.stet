// Families, people and sleds are known by their names, so that players can type them.
import ./refusal { Refusal }

pub type Name = Text where is_name(it)

// A name has only one spelling, so two names can't differ just by their capitals.
fn is_name(text: Str) -> Bool {
  2 <= text.size <= 16
    and text.bytes[0] is 'A'..='Z'
    and text.bytes[1..].all(letter => letter is 'a'..='z')
}

// Accepts any mix of capitals.
pub fn parse(word: Str) -> Name {
  first = word.first_bytes(1)
  Name.of("{first.upper_ascii()}{word[first.size..].lower_ascii()}")
    else fail Refusal("a name is 2 to 16 letters, from A to Z.")
}

expect parse("aLDER") == "Alder"
expect parse(each("", "a", "é", "ab1", "o'neil", "abcdefghijklmnopq")) fails Refusal { .. }

// Tells whether people would take two names for the same one.
import unicode

// Two names are alike just when they have the same key. It leaves out whatever draws nothing, and
// has the capitals A to Z in lower case.
pub fn of(name: Str) -> Text {
  var key = ""
  for letter in name.chars {
    if not draws_nothing(letter) { key.push_char(letter) }
  }

  key.lower_ascii()
}

// An accent takes no width either, but it can be seen. Unicode doesn't count the last few as
// ignorable: they're the blank in Braille, and marks for annotations and embedded objects.
fn draws_nothing(letter: Char) -> Bool {
  letter.is_space()
    or letter.is_unsafe_to_print()
    or unicode.is_default_ignorable(letter)
    or letter is '\u{2800}' | '\u{FFF9}'..='\u{FFFC}'
}

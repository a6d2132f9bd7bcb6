expect of(each("Sam", "sAM", " S a m ", "Sam\u{200B}", "\u{202E}Sam")) == "sam"

// Only the capitals A to Z are the same as their small letters.
expect of(each("Sam K", "Samé", "Same\u{301}", "Sam.", "S\u{430}m")) != of(each("Sam", "Same"))
expect of("É") != of("é")

const spaces = " \t\n\u{A0}\u{2003}\u{202F}\u{2800}\u{3000}\u{3164}"
const not_shown = "\u{0}\u{7F}\u{85}\u{61C}\u{200E}\u{200F}\u{2028}\u{202E}\u{2066}\u{2069}"

const zero_width =
  "\u{AD}\u{34F}\u{180E}\u{200B}\u{200C}\u{200D}\u{2060}\u{FE0F}\u{FEFF}\u{FFFC}\u{E0041}"

test "nothing that can't be seen makes a name different, wherever it is" (start: Text, end: Text) {
  for unseen in "{spaces}{not_shown}{zero_width}".chars {
    expect of("{start}{unseen}{end.upper_ascii()}") == of("{start}{end}")
  }
}

test "anything that can be seen makes a name different" (start: Text, end: Text) {
  for seen in "k7.-_é\u{301}山م🐻".chars { expect of("{start}{seen}{end}") != of("{start}{end}") }
}

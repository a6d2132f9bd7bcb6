test "a code is read from a link as the address bar would, or with a dash or a no-break space" {
  typed = each(
    "https://moss.example/races/WH9J22Z8/",
    "https://moss.example/races/WH9J22Z8?fbclid=abc",
    "https://moss.example/races/WH9J22Z8/?from=/races/ABCDEFGH#top",
    "wh9j\u{2013}22z8",
    "WH9J\u{A0}22Z8",
  )

  expect read(typed) == "WH9J22Z8"
}

test "a code in a link's query, or with any other mark in it, is refused" {
  typed = each(
    "https://moss.example/races/?code=WH9J22Z8",
    "https://moss.example/#/races/WH9J22Z8",
    "WH9J_22Z8",
    "WH9J\u{2212}22Z8",
    "WH9J/22Z8",
    "///",
  )

  expect read(typed) is none
}

type Letter = Int where 0 <= it < alphabet.size
type Few = Int where 0 <= it <= 3

table Gap        | text: Str {
  nothing        | ""
  space          | " "
  no_break_space | "\u{A0}"
  hyphen         | "-"
  en_dash        | "\u{2013}"
  em_dash        | "\u{2014}"
}

data Key { letter: Letter, is_small: Bool, gap: Gap }

test "a code is read back, however it's spaced and whatever its link has gained" (
  keys: [Key; 8],
  slash_count: Few,
  tail: Text,
) {
  var code = "", typed = Text(each("", "/", "https://moss.example/races/"))
  for key in keys {
    letter = alphabet[key.letter..key.letter + 1]
    code.add(letter)
    typed.add("{if key.is_small { letter.lower_ascii() } else { Text(letter) }}{key.gap.text}")
  }

  typed.add("/".repeat(slash_count))
  ending = each("", "?{tail}", "#{tail}", "?{tail}#/races/ABCDEFGH", "#{tail}?/races/ABCDEFGH")
  expect read("{typed}{ending}") == code
}

test "a code is read from a link as the address bar would, or with a dash or a no-break space" {
  typed = each(
    "https://moss.example/races/WH9J22Z8/",
    "https://moss.example/races/WH9J22Z8?fbclid=abc",
    "https://moss.example/races/WH9J22Z8/?from=/races/ABCDEFGH#top",
    "wh9j\u{2013}22z8",
    "WH9J\u{A0}22Z8",
  )

  expect read(typed) == "WH9J22Z8"
}

test "a code in a link's query, or with any other mark in it, is refused" {
  typed = each(
    "https://moss.example/races/?code=WH9J22Z8",
    "https://moss.example/#/races/WH9J22Z8",
    "WH9J_22Z8",
    "WH9J\u{2212}22Z8",
    "WH9J/22Z8",
    "///",
  )

  expect read(typed) is none
}

// A race's code is its id and its invitation, so it has to be hard to guess and easy to read out.

// This leaves out the letters and digits that look alike.
pub const alphabet = "ABCDEFGHJKMNPQRSTUVWXYZ23456789"
pub const length = 8

// Splits a code in two, as in "WH9J-22Z8".
pub fn spelled(code: Str) -> Text {
  first_half = code.first_bytes(length / 2)
  "{first_half}-{code.strip_prefix(first_half) else ""}"
}

// Reads a code as someone might type it, or from the end of a race's link.
pub fn read(typed: Str) -> Text? {
  (whole, after_slash) = typed.cut_last('/')
  code = (after_slash else whole).replace("-", "").replace(" ", "").upper_ascii()
  if code.size == length and code.bytes.all(it => alphabet.has(it)) { code } else { none }
}

expect spelled("WH9J22Z8") == "WH9J-22Z8"
expect read(each("WH9J22Z8", " wh9j-22z8 ", "https://moss.example/races/WH9J22Z8")) == "WH9J22Z8"
expect read(each("", "WH9J22Z", "WH9J22Z88", "WH9J22Z0", "WH9J22é")) is none

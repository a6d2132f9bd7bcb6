// A race's code is its id and its invitation, so it has to be hard to guess and easy to read out.

// This leaves out the letters and digits that look alike.
pub const alphabet = "ABCDEFGHJKMNPQRSTUVWXYZ23456789"
pub const length = 8

// Splits a code in two, as in "WH9J-22Z8".
pub fn spelled(code: Str) -> Text {
  first_half = code.first_bytes(length / 2)
  "{first_half}-{code.strip_prefix(first_half) else ""}"
}

// A space, a no-break space, a hyphen, an en dash and an em dash.
const gaps: List<Text> = [" ", "\u{A0}", "-", "\u{2013}", "\u{2014}"]

// Reads a code as someone might type it, or from the end of the path in a race's link.
pub fn read(typed: Str) -> Text? {
  path = typed.cut('?').0.cut('#').0
  var code = (try path.split('/').list().last_where(it => not it.is_empty())).upper_ascii()
  for gap in gaps { code = code.replace(gap, "") }
  if code.size == length and code.bytes.all(it => alphabet.has(it)) { code } else { none }
}

expect spelled("WH9J22Z8") == "WH9J-22Z8"
expect read(each("WH9J22Z8", " wh9j-22z8 ", "https://moss.example/races/WH9J22Z8")) == "WH9J22Z8"
expect read(each("", "WH9J22Z", "WH9J22Z88", "WH9J22Z0", "WH9J22é")) is none

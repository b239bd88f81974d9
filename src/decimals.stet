// Numbers with a decimal point, kept as whole counts of their smallest unit.

must not panic

// Reads a number such as 1.5, and returns it times 10 to the power of `places`. Returns none if it
// has a sign or more places than that, or if the result doesn't fit in an Int.
pub fn parse(text: [u8], places: Int) -> Int? {
  require 0 <= places <= 9

  (whole, fraction) = text.cut('.')
  scaled = try (try whole.parse_digits(10)).checked_mul(10.pow(places))
  digits = fraction else return scaled
  if digits.size > places { return none }
  scaled.checked_add(try (try digits.parse_digits(10)).checked_mul(10.pow(places - digits.size)))
}

// Reads a whole number such as 64000, 64k, 1.5M or 100G.
pub fn parse_with_suffix(text: [u8]) -> Int? {
  match text {
    [.., 'k'] => parse(text[..text.size - 1], 3)
    [.., 'M'] => parse(text[..text.size - 1], 6)
    [.., 'G'] => parse(text[..text.size - 1], 9)
    else => parse(text, 0)
  }
}

// Writes a number of microseconds as seconds, with all six places.
pub fn seconds(micros: i128) -> Text {
  require micros >= 0

  "{micros / 1_000_000}.{Int(micros % 1_000_000).zero_pad(6)}"
}

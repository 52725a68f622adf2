// Puts postcodes and prefixes in the one form that they're compared in: capitals, with a single
// space wherever a gap was written inside them.
import unicode

// A whole postcode, or the beginning of one.
pub type Code = Text where it.is_ascii()

fn is_allowed(byte: u8) -> Bool { byte is 'A'..='Z' | '0'..='9' | '-' | ' ' }

// Returns none if the text is blank, or has anything but letters, digits, hyphens and spaces.
pub fn parse(written: Str) -> Code? {
  code = unicode.words(written).join(" ").upper_ascii()
  if code.is_empty() or not code.bytes.all(is_allowed) { return none }
  Code.of(code)
}

// Reads the beginning of a code, as `parse` does, except that a space at its end counts.
pub fn parse_beginning(written: Str) -> Code? {
  code = try parse(written)
  (_, trailing_space) = unicode.split_suffix_where(written, c => c.is_space())
  if trailing_space.is_empty() { code } else { Code.of("{code} ") }
}

// Quotes let a prefix end in a space, so that "E1 " leaves out E11, or be empty and match anything.
pub fn parse_prefix(written: Str) -> Code? {
  quoted = unicode.trim(written).strip_prefix("\"") else return parse(written)
  inside = try quoted.strip_suffix("\"")
  if inside.is_empty() { "" } else { parse_beginning(inside) }
}

// Writes a prefix as a plan would have it.
pub fn show_prefix(prefix: Str) -> Text {
  if prefix.is_empty() or prefix.ends_with(" ") { "\"{prefix}\"" } else { prefix }
}

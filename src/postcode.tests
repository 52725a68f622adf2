test "case and the width of a gap don't matter" {
  expect parse(each("SW1A 1AA", "sw1a 1aa", " Sw1A \t 1aA ", "SW1A\u{a0}1AA")) == "SW1A 1AA"
}

expect parse("sw1a1aa") == "SW1A1AA"
expect parse("00-950") == "00-950"

test "anything else isn't a postcode" {
  expect parse(each("", "  ", "E1,E2", "E1*", "É1", "E\u{1b}1", "\"E1\"")) is none
}

test "quotes keep a space at the end of a prefix" {
  expect parse_prefix(" e1 ") == "E1"
  expect parse_prefix(`"e1"`) == "E1"
  expect parse_prefix(each(`"e1 "`, ` " E1  " `, "\"E1\u{a0}\"")) == "E1 "
}

test "a prefix is only empty if it's written in quotes" {
  expect parse_prefix(`""`) == ""
  expect parse_prefix(each("", " ", `" "`, `"`, `"E1`, `E1"`)) is none
}

test "a prefix that's shown reads back the same" (written: Text, is_quoted: Bool) {
  prefix = parse_prefix(if is_quoted { "\"{written}\"" } else { written }) else return
  expect parse_prefix(show_prefix(prefix)) == prefix
}

test "of all ASCII characters, a code can only have letters, digits, hyphens and spaces" {
  written = "E{Char(u8(each(0..128)))}1"
  middle = written[1..2]
  expected: Text? = if "ABCDEFGHIJKLMNOPQRSTUVWXYZ0123456789-".contains(middle.upper_ascii()) {
    written.upper_ascii()
  } else if " \t\n\u{b}\u{c}\r".contains(middle) {
    "E 1"
  } else {
    none
  }

  expect parse(written) == expected
  expect parse_prefix(written) == expected and parse_prefix("\"{written}\"") == expected
}

test "case and the width of a gap don't matter" {
  expect parse(each("SW1A 1AA", "sw1a 1aa", " Sw1A \t 1aA ", "SW1A\u{a0}1AA")) == "SW1A 1AA"
}

expect parse("sw1a1aa") == "SW1A1AA"
expect parse("00-950") == "00-950"

test "anything else isn't a postcode" {
  expect parse(each("", "  ", "E1,E2", "E1*", "É1", "E\u{1b}1", "\"E1\"")) is none
}

test "quotes keep a space at the end of a prefix" {
  expect parse_prefix(" e1 ") == "E1"
  expect parse_prefix(`"e1"`) == "E1"
  expect parse_prefix(each(`"e1 "`, ` " E1  " `, "\"E1\u{a0}\"")) == "E1 "
}

test "a prefix is only empty if it's written in quotes" {
  expect parse_prefix(`""`) == ""
  expect parse_prefix(each("", " ", `" "`, `"`, `"E1`, `E1"`)) is none
}

test "a prefix that's shown reads back the same" (written: Text, is_quoted: Bool) {
  prefix = parse_prefix(if is_quoted { "\"{written}\"" } else { written }) else return
  expect parse_prefix(show_prefix(prefix)) == prefix
}

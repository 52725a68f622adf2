const depot: List<Code> = ["E11 1AA", "E1 1AA", "E1", "SE1 7PB", "00-950"]

fn chosen(arguments: [Text]) -> List<Code> {
  area = select(arguments, depot)
  depot.filter(code => area.has(code))
}

test "a prefix takes the codes that begin with it, and not those that merely hold it" {
  expect chosen([each("E1", "e1", " \te1")]) == ["E11 1AA", "E1 1AA", "E1"]
  expect chosen(["00-"]) == ["00-950"]
}

test "a space inside a prefix or at its end counts, and several count as one" {
  typed: Text = each("E1 ", " e1  ", "E1\t", "E1\u{a0}", "e1   1", "E1 1AA")
  expect chosen([typed]) == ["E1 1AA"]
}

test "prefixes may overlap or repeat, in any order" {
  expect chosen(["S", "E1 ", "se1 7", "S"]) == ["E1 1AA", "SE1 7PB"]
  expect chosen(["E1 1AA", "E"]) == ["E11 1AA", "E1 1AA", "E1"]
}

fn expect_refused(typed: Text, why: Str) {
  expect select(["E", typed], depot) fails BadPrefixes {
    messages: ["the prefix \"{typed}\" {why}"],
  }
}

test "a blank prefix is refused" { expect_refused(each("", " ", "\t\u{a0}"), "is blank") }

test "a prefix with a character that no postcode has is refused, even a quote" {
  typed: Text = each("e1*", "E1,SE1", `"E1 "`, `""`, "É1", "\u{feff}E1")
  expect_refused(typed, "can only have the letters A to Z, digits, hyphens and spaces")
}

test "a prefix that begins no served code is refused, even if a shorter one does" {
  expect_refused(each(" e2 ", "1AA", "E1 1AA ", "E1 1AAA", "E11AA"), "begins no served code")
}

test "every refused prefix is reported, in the order they were typed" {
  expect select(["n", "E", "", "m"], depot) fails BadPrefixes {
    messages: [
      `the prefix "n" begins no served code`,
      `the prefix "" is blank`,
      `the prefix "m" begins no served code`,
    ],
  }
}

test "each line gives a batch, even of 0 parcels or for a repeated code" {
  expect parse("\u{feff}# early, 5\r\nN1 9GU,380\n\nE1,0\u{2028}\u{feff} n1  9gu,1000000000") == [
    Batch { code: "N1 9GU", count: 380 },
    Batch { code: "E1", count: 0 },
    Batch { code: "N1 9GU", count: 1_000_000_000 },
  ]
}

test "spaces and tabs around the comma are ignored, and aren't a second gap" {
  gaps = ["", " ", "\t", " \t ", "\u{a0}"]
  expect parse("E1 6AN{each(gaps)},{each(gaps)}030") == [Batch { code: "E1 6AN", count: 30 }]
}

test "a line needs a code and a comma" {
  expect parse_batch(each("N1 9GU", "N1 9GU 40", "N1;40", ",40", ",")) fails Malformed {
    message: bad_shape,
  }
}

test "a count is from 0 to 1000000000, in digits alone" {
  count = each("", "-1", "-0", "+1", "1000000001", "18446744073709551617", "1,200", "1 200", "5,")
  expect parse_batch("N1 9GU,{count}") fails Malformed { message: bad_count }
}

test "codes and comments are refused just as they are in CODES" {
  text = each("N1?", "N1\t9GU", "N1 9GU M1", "N1 ? M1", "N1\u{feff}", `"N1"`, "# end\u{feff}N1")
  _ = served.parse("{text}\nE1\n{text}") catch e {
    expect e.all.size == 2
    expect parse("{text},5\nE1,5\n{text},5") fails Mistakes { all: e.all }
    return
  }

  panic("CODES accepted the line")
}

// Reads the list of postcodes that the depot serves, which has one on each line.
import ./postcode { Code }
import ./source { Mistake, Mistakes }

const bad_code = "a postcode can only have the letters A to Z, digits, hyphens and spaces"

// Whether a trimmed line has a tab or a second gap, and so may hold more than one code.
spec fn is_crowded(chars: [Char]) -> Bool {
  chars.has('\t') or any middle in 0..chars.size {
    not chars[middle].is_space()
      and (any c in chars[..middle] { c.is_space() })
      and (any c in chars[middle..] { c.is_space() })
  }
}

// Returns each code once, in the order that they first appear.
pub fn parse(file: Str) -> List<Code> {
  claim fails == any line in source.lines(file) {
    is_crowded(line.text.char_list()) or postcode.parse(line.text) is none
  }

  claim if succeeds { result.all_distinct(code => code) }
  claim if succeeds {
    every line in source.lines(file) {
      postcode.parse(line.text) is some(code) and result.has(code)
    }
  }

  claim if succeeds {
    every code in result {
      any line in source.lines(file) { postcode.parse(line.text) == code }
    }
  }

  var codes = Set<Code>(), mistakes = List<Mistake>()
  lines = source.lines(file)
  for at, line in lines {
    invariant every done in lines[..at] {
      if postcode.parse(done.text) is some(code) { codes.has(code) }
    }

    invariant every code in codes {
      any done in lines[..at] { postcode.parse(done.text) == code }
    }

    match postcode.parse(line.text) {
      some(code) => codes.add(code)
      none => mistakes.push(Mistake { line: line.number, message: bad_code })
    }
  }

  if not mistakes.is_empty() { fail Mistakes { all: mistakes } }
  codes.keys()
}

expect parse("").is_empty()
expect parse("# served\nn1 9gu\nE1 6AN\n\nN1  9GU\n") == ["N1 9GU", "E1 6AN"]

test "every bad line is reported" {
  expect parse("E1?\nE2\nE3,E4") fails Mistakes {
    all: [Mistake { line: 1, message: bad_code }, Mistake { line: 3, message: bad_code }],
  }
}

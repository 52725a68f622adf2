// Reads the list of postcodes that the depot serves, which has one on each line.
import ./postcode { Code }
import ./source { Line, Malformed, Mistake, Mistakes }

const bad_code = "a postcode can only have the letters A to Z, digits, hyphens and spaces"
const several_codes = "put one postcode on each line, with one space in it at most"

// Whether a trimmed line has a tab or a second gap, and so may hold more than one code.
pub spec fn is_crowded(chars: [Char]) -> Bool {
  chars.has('\t') or any middle in 0..chars.size {
    not chars[middle].is_space()
      and (any c in chars[..middle] { c.is_space() })
      and (any c in chars[middle..] { c.is_space() })
  }
}

// From a line's first space to its last, there can only be more spaces, and none can be a tab.
fn may_hold_several(text: Str) -> Bool {
  claim result == is_crowded(text.char_list())

  chars = text.char_list()
  first = chars.find_where(c => c.is_space()) else return false
  last = chars.find_last_where(c => c.is_space()) else return false
  chars[first..=last].any(c => c == '\t' or not c.is_space())
}

// Reads a trimmed text that should hold just one code.
pub fn parse_code(text: Str) -> Code {
  claim fails == (is_crowded(text.char_list()) or postcode.parse(text) is none)
  claim if succeeds { postcode.parse(text) == result }

  if may_hold_several(text) { fail Malformed { message: several_codes } }
  postcode.parse(text) else fail Malformed { message: bad_code }
}

// The line's postcode, or none if the line is malformed.
spec fn code_on(line: Line) -> Code? {
  :entry(text) = line.content else return none
  if is_crowded(text.char_list()) { none } else { postcode.parse(text) }
}

// Returns each code once, in the order that they first appear.
pub fn parse(file: Str) -> List<Code> {
  claim fails == any line in source.lines(file) { code_on(line) is none }
  claim if succeeds { result.all_distinct(code => code) }
  claim if succeeds {
    every line in source.lines(file) { code_on(line) is some(code) and result.has(code) }
  }

  claim if succeeds {
    every code in result {
      any line in source.lines(file) { code_on(line) == code }
    }
  }

  var codes = Set<Code>(), mistakes = List<Mistake>()
  lines = source.lines(file)
  for at, line in lines {
    invariant mistakes.is_empty() == every done in lines[..at] { code_on(done) is not none }
    invariant if mistakes.is_empty() {
      every done in lines[..at] {
        if code_on(done) is some(code) { codes.has(code) }
      }
    }

    invariant every code in codes {
      any done in lines[..at] { code_on(done) == code }
    }

    code = parse_code(line.entry()) catch e {
      mistakes.push(Mistake { line: line.number, message: e.message })
      continue
    }

    codes.add(code)
  }

  if not mistakes.is_empty() { fail Mistakes { all: mistakes } }
  codes.keys()
}

expect parse("").is_empty()
expect parse("# served\nn1 9gu\nE1 6AN\n\nN1  9GU\n") == ["N1 9GU", "E1 6AN"]

test "every bad line is reported" {
  expect parse("E1?\nE2\nE3,E4") fails Mistakes {
    all: [Mistake { line: 1, message: bad_code }, Mistake { line: 3, message: bad_code }],
  }
}

test "a list on one line is reported once, as several codes, whatever else is in it" {
  expect parse("E1, E2, E3") fails Mistakes { all: [Mistake { line: 1, message: several_codes }] }
}

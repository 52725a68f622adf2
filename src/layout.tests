// Tests that a file says the same however it's laid out. The claims about the parsers can't, since
// they begin once a file has been split into lines.
import unicode
import ./plan
import ./served

// These come from Unicode's tables, and not from the parser's list. Whitespace either leaves a gap
// in a line or ends it.
const whitespace: List<Char> = {
  ranges = unicode.property_ranges("White_Space") else panic("Unicode has this property")
  var all = List<Char>()
  for i in 0..ranges.size by 2 {
    for code in ranges[i]..=ranges[i + 1] { all.push(Char.of(u32(code)) else panic("it's a Char")) }
  }

  all
}

fn is_gap(c: Char) -> Bool { c == '\t' or unicode.category(c) == :space_separator }

const gaps: List<Char> = whitespace.filter(c => is_gap(c))
const line_breaks: List<Char> = whitespace.filter(c => not is_gap(c))

expect gaps.size == 18 and line_breaks.size == 7

type Kind = entry | comment | blank
data Written { kind: Kind, gap: u8, end: u8 }

// Writes a file in which line i is entry(i), that entry as a comment, or blank.
fn file_of(lines: [Written], entry: fn(Int) -> Text) -> Text {
  var file = ""
  for i, line in lines {
    text: Text = match line.kind {
      :entry => " {entry(i)} "
      :comment => " # {entry(i)}"
      :blank => ""
    }

    file.add(text.replace(" ", "{gaps[Int(line.gap) % gaps.size]}"))
    file.push_char(line_breaks[Int(line.end) % line_breaks.size])
  }

  file
}

fn expect_just_the_entries(lines: [Written]) {
  var codes = List<Text>(), names = List<Text>()
  for i, line in lines {
    if line.kind == :entry {
      codes.push("N{i} 9GU")
      names.push("C{i}")
    }
  }

  expect served.parse(file_of(lines, i => "N{i} 9GU")).map(code => "{code}") == codes
  expect plan.parse(file_of(lines, i => "chute C{i}")).chutes.keys() == names
  expect plan.parse(file_of(lines, i => "rule N{i} 9GU -> A")).rules.map(rule => "{rule.prefix}")
    == codes
}

test "a file gives just its entries, whatever its gaps and line breaks" (lines: List<Written>) {
  expect_just_the_entries(lines)
}

test "every line break ends every kind of line, and no gap does" {
  gap = u8(each(0..gaps.size))
  end = u8(each(0..line_breaks.size))
  expect_just_the_entries([
    Written { kind: each(Kind.all), gap, end },
    Written { kind: :entry, gap, end },
  ])
}

// Tests that a file says the same however it's laid out. The claims about the parsers can't, since
// they begin once a file has been split into lines.
import unicode
import server/scenarios { run_command, write_file }
import ./forecast
import ./helpers { with_tool }
import ./messages
import ./plan
import ./served
import ./source { Mistake, Mistakes }

// These come from Unicode's tables, and not from the parser's list. Whitespace either leaves a gap
// in a line or ends it.
const whitespace: List<Char> = {
  ranges = unicode.property_ranges("White_Space") else panic("Unicode has this property")
  var all = List<Char>()
  for i in 0..ranges.size by 2 {
    for code in ranges[i]..=ranges[i + 1] { all.push(Char.of(u32(code)) else panic("it's a Char")) }
  }

  all
}

fn is_gap(c: Char) -> Bool { c == '\t' or unicode.category(c) == :space_separator }

const gaps: List<Char> = whitespace.filter(c => is_gap(c))
const line_breaks: List<Char> = whitespace.filter(c => not is_gap(c))

expect gaps.size == 18 and line_breaks.size == 7

type Kind = entry | comment | blank
data Written { kind: Kind, gap: u8, end: u8 }

// Writes a file in which line i is entry(i), that entry as a comment, or blank.
fn file_of(lines: [Written], entry: fn(Int) -> Text) -> Text {
  var file = ""
  for i, line in lines {
    text: Text = match line.kind {
      :entry => " {entry(i)} "
      :comment => " # {entry(i)}"
      :blank => ""
    }

    file.add(text.replace(" ", "{gaps[Int(line.gap) % gaps.size]}"))
    file.push_char(line_breaks[Int(line.end) % line_breaks.size])
  }

  file
}

fn expect_just_the_entries(lines: [Written]) {
  var codes = List<Text>(), names = List<Text>()
  for i, line in lines {
    if line.kind == :entry {
      codes.push("N{i} 9GU")
      names.push("C{i}")
    }
  }

  // A tab can go around a code, but not inside it.
  codes_file = file_of(lines, i => "N{i} 9GU").replace("\t9GU", " 9GU")
  expect served.parse(codes_file).map(code => "{code}") == codes
  expect plan.parse(file_of(lines, i => "chute C{i}")).chutes.keys() == names
  expect plan.parse(file_of(lines, i => "rule N{i} 9GU -> A")).rules.map(rule => "{rule.prefix}")
    == codes
}

test "a file gives just its entries, whatever its gaps and line breaks" (lines: List<Written>) {
  expect_just_the_entries(lines)
}

test "every line break ends every kind of line, and no gap does" {
  gap = u8(each(0..gaps.size))
  end = u8(each(0..line_breaks.size))
  expect_just_the_entries([
    Written { kind: each(Kind.all), gap, end },
    Written { kind: :entry, gap, end },
  ])
}

// Puts "#{rest}" on the second line of each kind of file. PLAN skips it. CODES and the forecast
// only do if a person plainly meant a comment, and otherwise say that an entry may have been lost.
fn expect_comment_or_mistake(before: Str, rest: Str) {
  line = "{before}#{rest}"
  is_marked = rest.contains("\u{feff}")
  if not is_marked {
    expect plan.parse("chute A\n{line}\nchute B").chutes.keys() == ["A", "B"]
  }

  codes = "N1\n{line}\nN2"
  batches = "N1,5\n{line}\nN2,5"
  if not is_marked and (rest.is_empty() or gaps.has(rest.char_list()[0])) {
    expect served.parse(codes) == ["N1", "N2"]
    expect forecast.parse(batches) == forecast.parse("N1,5\nN2,5")
    return
  }

  message = if is_marked { messages.joined_files } else { messages.error_cell }
  expect served.parse(codes) fails Mistakes { all: [Mistake { line: 2, message }] }
  expect forecast.parse(batches) fails Mistakes { all: [Mistake { line: 2, message }] }
}

test "a list only skips a line whose # stands apart" (before: List<u8>, rest: List<Char>) {
  on_one_line = rest.filter(c => not line_breaks.has(c)).map(c => "{c}").join("")
  expect_comment_or_mistake(spaces(before), on_one_line)
}

test "every kind of space sets a # apart, and nothing else does" {
  others: List<Text> = ["", "#", ",", "?", "N", "1", "\u{200b}", "\u{feff}"]
  next = each(gaps.map(c => "{c}") + others)
  rest = each("", "N/A,500", "DIV/0!", "N1 9GU", " a note", "REF!\u{feff}N1")
  expect_comment_or_mistake(each("", " ", "\u{feff}"), next + rest)
}

// A run of spaces, as positions in `gaps`.
type Run = List<u8> where it.size > 0

// A line of CODES that has one word more than it has runs inside it.
data Spaced { before: List<u8>, inside: List<Run>, after: List<u8> }

fn spaces(run: [u8]) -> Text { run.map(gap => "{gaps[Int(gap) % gaps.size]}").join("") }

fn expect_one_code_on_each_line(lines: [Spaced]) {
  var file = "", codes = List<Text>(), mistakes = List<Mistake>()
  for i, line in lines {
    rest = line.inside.map(run => "{spaces(run)}9GU").join("")
    file.add("{spaces(line.before)}N{i}{rest}{spaces(line.after)}\n")
    match line.inside {
      [] => codes.push("N{i}")
      [run] if not spaces(run).contains("\t") => codes.push("N{i} 9GU")
      else => mistakes.push(Mistake { line: i + 1, message: messages.several_codes })
    }
  }

  if mistakes.is_empty() {
    expect served.parse(file).map(code => "{code}") == codes
  } else {
    expect served.parse(file) fails Mistakes { all: mistakes }
  }
}

test "just the lines with a tab or a second gap inside are refused" (lines: List<Spaced>) {
  expect_one_code_on_each_line(lines)
}

test "any two spaces make one gap if they touch, and two if they don't" {
  first = u8(each(0..gaps.size))
  second = u8(each(0..gaps.size))
  expect_one_code_on_each_line([
    Spaced { before: [first], inside: [[first, second]], after: [second] },
  ])

  expect_one_code_on_each_line([Spaced { before: [], inside: [[first], [second]], after: [] }])
}

// Begins each line with up to three byte order marks, and takes their numbers from `counts` in
// turn.
fn with_marks(file: Str, counts: [u8; 3]) -> Text {
  chars = file.char_list()
  var marked = "\u{feff}".repeat(Int(counts[0]) % 4), line = 0
  for i, c in chars {
    marked.push_char(c)
    if line_breaks.has(c) and not (c == '\r' and chars.get(i + 1) == '\n') {
      line += 1
      marked.add("\u{feff}".repeat(Int(counts[line % 3]) % 4))
    }
  }

  marked
}

test "marks at the start of a line never change the report or the exit code" (
  rules: List<Written>,
  codes: List<Written>,
  counts: [u8; 3],
) with scenarios {
  plan_file = "chute A\n" + file_of(rules, i => "rule N{i} -> A")
  codes_file = file_of(codes, i => "N{i}")
  with_tool(() => {
    write_file("plan", plan_file)
    plain = run_command("plan -", input: codes_file)
    write_file("plan", with_marks(plan_file, counts))
    expect run_command("plan -", input: with_marks(codes_file, counts)) == plain
  })
}

test "marks are ignored after every line break, whatever the line holds" {
  end = each(line_breaks.map(c => "{c}") + ["\r\n"])
  line = each("N1", " N1", "# note", " # note", "", " ", "?")
  file = "{line}{end}".repeat(3) + "last{end}"
  count = u8(each(1..=3))
  expect source.lines(with_marks(file, [count; 3])) == source.lines(file)
}

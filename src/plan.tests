import ./messages

test "a plan's lines can come in any order" {
  plan = parse("""
    # The early shift
    rule sw1a  1 -> Süd
    CHUTE Süd Overflow Bay#2
    chute Bay#2
    Rule "e1 "->Nowhere
    """)

  expect plan.chutes == Map.of_pairs([
    ("Süd", Chute { line: 3, overflow: "Bay#2" }),
    ("Bay#2", Chute { line: 4, overflow: none }),
  ])

  expect plan.rules == [
    Rule { line: 2, prefix: "SW1A 1", chute: "Süd" },
    Rule { line: 5, prefix: "E1 ", chute: "Nowhere" },
  ]
}

fn expect_malformed(line: Str, message: Text) {
  expect parse_statement(line) fails Malformed { message }
}

test "malformed lines are refused" {
  expect_malformed(each("E1 -> A", "chutes A", "ruleE1 -> A"), messages.bad_keyword)
  expect_malformed(
    each("chute", "chute A B", "chute A overflow", "chute A to B"),
    messages.bad_chute,
  )
  expect_malformed(
    each("rule", "rule E1 A", "rule E1 ->", "rule E1 -> A # city"),
    messages.bad_rule,
  )
  expect_malformed(
    each("chute A,B", "chute A overflow B,C", "rule E1 -> \u{1b}"),
    messages.bad_name,
  )
  expect_malformed("chute A,B overflow C", messages.bad_name)
  expect_malformed(each("rule -> A", "rule E* -> A", "rule \"E1 -> A"), messages.bad_prefix)
}

test "every mistake is reported, and declaring a chute twice is one" {
  expect parse("chute A\nrule\nchute A overflow B") fails Mistakes {
    all: [
      Mistake { line: 2, message: messages.bad_rule },
      Mistake { line: 3, message: "chute A is already declared on line 1" },
    ],
  }
}

test "a damaged line is read or refused, and never dropped" (position: u8, damage: Char) {
  var chars = "chute A overflow B\nchute B\nrule \"E1 \" -> A\nrule N -> B".char_list()
  chars[Int(position) % chars.size] = damage
  file = chars.map(c => "{c}").join("")
  plan = parse(file) catch _ { return }
  expect plan.chutes.size + plan.rules.size == source.lines(file, :spaced_or_not).size
}

test "a chute can't be declared twice, even in the same words" {
  line = each("chute A\n", "chute A overflow B\n")
  expect parse(line.repeat(2)) fails Mistakes {
    all: [Mistake { line: 2, message: "chute A is already declared on line 1" }],
  }
}

test "a name in another case doesn't name the chute, and isn't malformed" {
  plan = parse("chute North overflow NORTH\nrule N -> north")
  expect plan.chutes["North"].overflow == "NORTH" and not plan.is_valid(plan.rules[0])
}

// Each line that has the name in one of its three places.
fn lines_naming(name: Str) -> List<Text> {
  ["chute {name}", "chute A capacity 5 overflow {name}", "rule N -> {name}", "rule N->{name}"]
}

test "no name can have an arrow, but it can have either half of one" {
  for line in lines_naming(each("West->East", "->", "->A", "A->", "A-->B")) {
    expect_malformed(line, messages.arrow_in_name)
  }

  for line in lines_naming(each("Süd-Ost", "A>B", ">-", "A-", "A<-B")) { _ = parse(line) }
}

// The first and last number of each run of characters in Unicode's category Cf.
const format_runs: List<(Int, Int)> = [
  (0xad, 0xad),
  (0x600, 0x605),
  (0x61c, 0x61c),
  (0x6dd, 0x6dd),
  (0x70f, 0x70f),
  (0x890, 0x891),
  (0x8e2, 0x8e2),
  (0x180e, 0x180e),
  (0x200b, 0x200f),
  (0x202a, 0x202e),
  (0x2060, 0x2064),
  (0x2066, 0x206f),
  (0xfeff, 0xfeff),
  (0xfff9, 0xfffb),
  (0x110bd, 0x110bd),
  (0x110cd, 0x110cd),
  (0x13430, 0x1343f),
  (0x1bca0, 0x1bca3),
  (0x1d173, 0x1d17a),
  (0xe0001, 0xe0001),
  (0xe0020, 0xe007f),
]

test "every format character is refused by its number, anywhere in any name" {
  (first, last) = each(format_runs)
  for number in first..=last {
    c = Char.of(u32(number)) else panic("no run has a surrogate")
    message = messages.format_char(number.hex(4).upper_ascii())
    for line in ["{c}", "{c}Süd", "Sü{c}d", "Süd{c}"].flat_map(name => lines_naming(name)) {
      expect parse(line) fails Mistakes { all: [Mistake { line: 1, message }] }
    }
  }
}

test "a name's first format character is reported before its other faults" {
  expect parse("chute A,\u{1b}->\u{ad}\u{200b}") fails Mistakes {
    all: [Mistake { line: 1, message: messages.format_char("00AD") }],
  }
}

test "a name can have any other character but a space, a comma or a control" (c: Char) {
  is_format = format_runs.any(((first, last)) => first <= Int(c) <= last)
  if is_format or c.is_space() or c == ',' or c.is_unsafe_to_print() { return }
  expect parse("chute A{c}B").chutes.keys() == ["A{c}B"]
}

test "a letter that's encoded in two ways makes two names" {
  expect parse("chute S\u{fc}d\nchute Su\u{308}d").chutes.size == 2
}

test "any kind of space can come before, between or after the words of a line" {
  gap = each("  ", "\t", "\u{a0}")
  file = " # note\n \n chute A overflow B \n rule \"E1 \" -> A \n rule N1 9 -> B "
  expect parse(file.replace(" ", gap)) == Plan {
    chutes: Map.of_pairs([("A", Chute { line: 3, overflow: "B" })]),
    rules: [
      Rule { line: 4, prefix: "E1 ", chute: "A" },
      Rule { line: 5, prefix: "N1 9", chute: "B" },
    ],
  }
}

test "a capacity can come before or after the overflow, in any case" {
  line = each("chute A capacity 400 overflow Bay", "chute A\tOverflow Bay\u{a0}CAPACITY  400")
  expect parse_statement(line) == :chute("A", "Bay", 400)
}

test "a capacity is from 1 to 1000000000, in digits alone" {
  expect parse_statement("chute A capacity 1") == :chute("A", none, 1)
  expect parse_statement("chute A capacity 1000000000") == :chute("A", none, 1_000_000_000)
  expect parse_statement("chute A capacity {"0".repeat(40)}7") == :chute("A", none, 7)
  for number in [
    "0", "1000000001", "18446744073709551617", "-1", "+1", "1,000", "1_0", "1.0", "٣",
  ] {
    expect_malformed("chute A capacity {number}", messages.bad_capacity)
  }
}

test "each part of a chute's line comes once at most, and has its value" {
  expect_malformed("chute A overflow B overflow B", messages.bad_chute)
  parts = each(
    "capacity",
    "capacity 1 000",
    "capacity 5 capacity 5",
    "capacity 5 overflow",
    "overflow B capacity",
    "overflow B capacity 5 overflow B",
  )
  expect_malformed("chute A {parts}", messages.bad_parts)
}

test "a keyword can be a chute's name" {
  expect parse_statement("chute capacity") == :chute("capacity", none, none)
  expect parse_statement("chute overflow overflow capacity capacity 007")
    == :chute("overflow", "capacity", 7)
}

// Names with the same `letters` differ only in the case of A to Z.
table Spelling | written: Str | letters: Int {
  title        | "North"      | 1
  lower        | "north"      | 1
  mixed        | "nORTh"      | 1
  longer       | "North2"     | 2
  umlaut       | "Süd"        | 3
  partly_upper | "SüD"        | 3
  upper_umlaut | "SÜD"        | 4
  bracket      | "A["         | 5
  brace        | "a\{"        | 6
}

test "just the names that repeat an earlier one's letters are refused" (names: List<Spelling>) {
  var mistakes = List<Mistake>()
  for i, name in names {
    at = names[..i].find_where(earlier => earlier.letters == name.letters) else continue
    fault: Text = if names[at] == name {
      "is already declared"
    } else {
      "differs only in case from {names[at].written},"
    }

    mistakes.push(Mistake { line: i + 1, message: "chute {name.written} {fault} on line {at + 1}" })
  }

  file = names.map(name => "chute {name.written}\n").join("")
  if mistakes.is_empty() {
    expect parse(file).chutes.keys() == names.map(name => "{name.written}")
  } else {
    expect parse(file) fails Mistakes { all: mistakes }
  }
}

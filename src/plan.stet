// A sort plan, and the parser for its file:
//
//     chute North capacity 400 overflow Spare
//     chute Spare
//     rule N1 -> North
//
// A plan may name chutes that it doesn't declare. Reporting that is the checker's job.
import unicode
import ./postcode { Code }
import ./source { Malformed, Mistake, Mistakes }

pub type Capacity = Int where 1 <= it <= 1_000_000_000

pub data Rule { line: Int, prefix: Code, chute: Text }
pub data Chute { line: Int, overflow: Text?, capacity: Capacity? = none }
pub type Chutes = Map<Text, Chute>
pub data Plan { chutes: Chutes, rules: List<Rule> }

pub fn Plan.is_valid(self, rule: Rule) -> Bool { @chutes.has(rule.chute) }

// Whether the plan has this name anywhere: declared, as an overflow or as a rule's chute.
spec fn Plan.mentions(self, name: Text) -> Bool {
  @chutes.has(name)
    or (any _, chute in @chutes { chute.overflow == name })
    or any rule in @rules { rule.chute == name }
}

const bad_keyword = "a line has to begin with chute, rule or #"
const bad_chute = "expected chute NAME, then capacity NUMBER, overflow NAME, both or neither"
const bad_parts = "expected chute NAME capacity NUMBER, with one overflow NAME at most"
const bad_capacity = "a capacity has to be from 1 to 1000000000, in the digits 0 to 9 alone"
const bad_rule = "expected rule PREFIX -> CHUTE"
const bad_name = "a chute's name can't have a comma or a control character"
const arrow_in_name = "a chute's name can't have -> in it"
const bad_prefix = "expected a prefix of the letters A to Z, digits, hyphens and spaces"

// Most characters of Unicode's category Cf can't be seen, so one is shown by its number.
fn format_char_in_name(found: Char) -> Text {
  "a chute's name can't have the format character U+{Int(found).hex(4).upper_ascii()}"
}

type Statement =
  | chute(name: Text, overflow: Text?, capacity: Capacity?)
  | rule(prefix: Code, chute: Text)

spec fn has_format_char(name: Str) -> Bool {
  any c in name.char_list() { unicode.category(c) == :format }
}

// Commas are kept for separating names on the command line.
fn parse_name(word: Str) -> Text {
  claim if succeeds { not has_format_char(result) }

  if word.char_list().first_where(c => unicode.category(c) == :format) is some(found) {
    fail Malformed { message: format_char_in_name(found) }
  }

  if word.chars.any(c => c == ',' or c.is_unsafe_to_print()) {
    fail Malformed { message: bad_name }
  }

  if word.contains("->") { fail Malformed { message: arrow_in_name } }
  word
}

fn parse_capacity(word: Str) -> Capacity {
  number = word.parse_digits(10) else fail Malformed { message: bad_capacity }
  Capacity.of(number) else fail Malformed { message: bad_capacity }
}

// A keyword is known by its position, so a chute may be named capacity or overflow.
fn parse_chute(text: Str) -> Statement {
  words = unicode.words(text)
  lowered = text.lower_ascii()
  (overflow, capacity): (Str?, Str?) = match unicode.words(lowered) {
    [_] => (none, none)
    [_, "overflow", _] => (words[2], none)
    [_, "capacity", _] => (none, words[2])
    [_, "overflow", _, "capacity", _] => (words[2], words[4])
    [_, "capacity", _, "overflow", _] => (words[4], words[2])
    [_, "capacity", ..] | [_, "overflow", _, "capacity", ..] => fail Malformed {
      message: bad_parts,
    }
    else => fail Malformed { message: bad_chute }
  }

  :chute(parse_name(words[0]), overflow.map(parse_name), capacity.map(parse_capacity))
}

fn parse_rule(text: Str) -> Statement {
  (written, some(target)) = text.cut_text("->") else fail Malformed { message: bad_rule }
  [chute] = unicode.words(target) else fail Malformed { message: bad_rule }
  prefix = postcode.parse_prefix(written) else fail Malformed { message: bad_prefix }
  :rule(prefix, parse_name(chute))
}

fn parse_statement(text: Str) -> Statement {
  (keyword, rest) = unicode.split_prefix_where(text, c => not c.is_space())
  match keyword.lower_ascii() {
    "chute" => parse_chute(rest)
    "rule" => parse_rule(rest)
    else => fail Malformed { message: bad_keyword }
  }
}

// Says why a name can't be declared after `first`, which is the same apart from any case.
fn clash(name: Str, first: Str, first_line: Int) -> Text {
  if name == first {
    return "chute {name} is already declared on line {first_line}"
  }

  "chute {name} differs only in case from {first}, on line {first_line}"
}

pub fn parse(file: Str) -> Plan {
  // No line is dropped, and none replaces another.
  claim if succeeds {
    result.chutes.size + result.rules.size == source.lines(file, :spaced_or_not).size
  }

  // No name has swallowed an arrow that was meant to link two chutes.
  claim if succeeds {
    every name: Text {
      if result.mentions(name) { not name.contains("->") }
    }
  }

  // No name hides a format character, which would set it apart from one that looks the same.
  claim if succeeds {
    every name: Text {
      if result.mentions(name) { not has_format_char(name) }
    }
  }

  // A name that's typed in the wrong case can't be taken for another chute.
  claim if succeeds {
    every a: Text, b: Text {
      if result.chutes.has(a) and result.chutes.has(b) and a.lower_ascii() == b.lower_ascii() {
        a == b
      }
    }
  }

  var plan = Plan { chutes: Map(), rules: [] }, mistakes = List<Mistake>()
  var spellings = Map<Text, Text>()  // Each declared name, by its lower case.
  for line in source.lines(file, :spaced_or_not) {
    invariant every name, _ in plan.chutes { spellings.get(name.lower_ascii()) == name }
    invariant every _, name in spellings { plan.chutes.has(name) }
    invariant every name: Text {
      if plan.mentions(name) { not name.contains("->") }
    }

    invariant every name: Text {
      if plan.mentions(name) { not has_format_char(name) }
    }

    statement = parse_statement(line.entry()) catch e {
      mistakes.push(Mistake { line: line.number, message: e.message })
      continue
    }

    match statement {
      :rule(prefix, chute) => plan.rules.push(Rule { line: line.number, prefix, chute })
      :chute(name, overflow, capacity) => if spellings.get(name.lower_ascii()) is some(first) {
        message = clash(name, first, plan.chutes[first].line)
        mistakes.push(Mistake { line: line.number, message })
      } else {
        spellings[name.lower_ascii()] = name
        plan.chutes[name] = Chute { line: line.number, overflow, capacity }
      }
    }
  }

  if not mistakes.is_empty() { fail Mistakes { all: mistakes } }
  plan
}

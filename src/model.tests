// Compares the whole command with a slow model of the spec, which shares no code with it.
import server/scenarios { run_command }
import ./main

// There are few prefixes, codes and chutes, so that they often overlap.
table Prefix | written: Str | meant: Str | shown: Str {
  e          | "e"          | "E"        | "E"
  e1         | "E1"         | "E1"       | "E1"
  district   | `"e1 "`      | "E1 "      | `"E1 "`
  sector     | "E1  1"      | "E1 1"     | "E1 1"
  e11        | "e11"        | "E11"      | "E11"
  anything   | `""`         | ""         | `""`
}

table Served | written: Str | meant: Str {
  first      | "e1 1aa"     | "E1 1AA"
  second     | " E1  2AA"   | "E1 2AA"
  neighbour  | "E11 1AA"    | "E11 1AA"
  short      | "e"          | "E"
  other      | "N1"         | "N1"
}

type Name = a | b | c | undeclared
data ModelRule { prefix: Prefix, chute: Name }

// The overflows and the full flags are those of a, b and c.
data Depot {
  rules: List<ModelRule>,
  overflows: [Name?; 3],
  is_full: [Bool; 3],
  served: List<Served>,
}

fn ModelRule.is_valid(self) -> Bool { @chute != :undeclared }

fn ModelRule.takes(self, code: Served) -> Bool {
  @is_valid() and code.meant.starts_with(@prefix.meant)
}

fn Depot.winners(self, code: Served) -> List<ModelRule> {
  matching = @rules.filter(rule => rule.takes(code))
  matching.filter(rule => matching.all(other => other.prefix.meant.size <= rule.prefix.meant.size))
}

fn Depot.ride(self, at: Name, passed: List<Name>) -> Text {
  if at == :undeclared { return "STUCK, undeclared isn't a chute" }
  if not @is_full[Int(at)] { return at.name }
  if passed.has(at) { return "LOOP, back to {at.name}" }
  next = @overflows[Int(at)] else return "{at.name} (full) -> STUCK, no overflow"
  "{at.name} (full) -> {@ride(next, passed + [at])}"
}

fn Depot.row(self, code: Served) -> Text {
  winners = @winners(code)
  first = winners.first() else return "{code.meant} NO RULE"
  is_conflict = winners.any(rule => rule.chute != first.chute)
  chute: Text = if is_conflict { "IN CONFLICT" } else { @ride(first.chute, []) }
  "{code.meant} {first.prefix.shown} {chute}"
}

fn Depot.is_on_loop(self, start: Name) -> Bool {
  var at = start
  for _ in 0..3 {
    if at == :undeclared { return false }
    at = @overflows[Int(at)] else return false
    if at == start { return true }
  }

  false
}

// The rules come first, so that a rule's line is its index plus 1.
fn Depot.plan_file(self) -> Text {
  var file = @rules.map(rule => "rule {rule.prefix.written} -> {rule.chute.name}\n").join("")
  for i, overflow in @overflows {
    file.add("chute {Name.all[i].name}")
    if overflow is some(next) { file.add(" overflow {next.name}") }
    file.add("\n")
  }

  file
}

// Returns the lines below a heading of the report, with single spaces between their words.
fn entries(report: Str, heading: Str) -> List<Text> {
  block = report.split_text("\n\n").first_where(text => text.starts_with(heading)) else return []
  block.lines()[1..].map(line => line.words().list().join(" "))
}

fn expect_rules(depot: Depot, report: Str) -> Bool {
  var invalid = List<Text>(), unused = List<Text>(), conflicts = Map<Text, List<Text>>()
  for i, rule in depot.rules {
    shown = "line {i + 1}: {rule.prefix.shown} -> {rule.chute.name}"
    if not rule.is_valid() { invalid.push(shown) }
    if not depot.served.any(code => depot.winners(code).has(rule)) {
      reason = if not rule.is_valid() {
        "its chute is unknown)"
      } else if depot.served.any(code => rule.takes(code)) {
        "always beaten by a longer prefix"
      } else {
        "matches no served code)"
      }

      unused.push("{shown} ({reason}")
    }

    rivals = depot.rules.filter(other => other.is_valid() and other.prefix == rule.prefix)
    if rule.is_valid() and rivals.any(other => other.chute != rule.chute) {
      conflicts.get_or_insert(rule.prefix.shown, []).push("{rule.chute.name} on line {i + 1}")
    }
  }

  expect entries(report, "Invalid rules") == invalid
  expect entries(report, "Rules that never win").map(entry => "{entry.cut(',').0}") == unused
  expect entries(report, "Prefixes in conflict")
    == conflicts.map((prefix, sides) => "{prefix} goes to {sides.join(", ")}")
  invalid.is_empty() and unused.is_empty() and conflicts.is_empty()
}

fn expect_codes(depot: Depot, report: Str) -> Bool {
  codes = Set.of(depot.served).keys()
  uncovered = codes.filter(code => depot.winners(code).is_empty())
  stranded = codes.filter(code => ["STUCK", "LOOP"].any(word => depot.row(code).contains(word)))
  expect entries(report, "Postcode") == codes.map(code => depot.row(code))
  expect entries(report, "Codes with no rule") == uncovered.map(code => "{code.meant}")
  expect entries(report, "Codes that only reach full") == stranded.map(code => "{code.meant}")
  uncovered.is_empty() and stranded.is_empty()
}

fn expect_overflows(depot: Depot, report: Str) -> Bool {
  // Each loop is shown with its first chute repeated at the end.
  shown = entries(report, "Overflow loops")
    .flat_map(entry => entry.split_text(" -> ").list()[1..].map(name => "{name}"))
  on_loops = Name.all.filter(name => depot.is_on_loop(name))
  expect shown.sorted() == on_loops.map(name => "{name.name}")

  unknown_count = depot.overflows.count(next => next == :undeclared)
  expect entries(report, "Overflows to an unknown").size == unknown_count
  on_loops.is_empty() and unknown_count == 0
}

test "the command agrees with the model" (depot: Depot) with scenarios {
  var arguments = "plan -"
  for i, is_full in depot.is_full {
    if is_full { arguments.add(" --full {Name.all[i].name}") }
  }

  scenarios.run(main.main, autostart: false, files: [("plan", depot.plan_file())], () => {
    run = run_command(arguments, input: depot.served.map(code => code.written).join("\n"))
    are_fine = [
      expect_rules(depot, run.stdout),
      expect_codes(depot, run.stdout),
      expect_overflows(depot, run.stdout),
    ]
    expect run.exit_code == if are_fine.has(false) { 1 } else { 0 }
  })
}

// Compares the whole command with a slow model of the spec, which shares no code with it.
import server/scenarios { CommandResult, run_command, write_file }
import ./area
import ./checker
import ./forecast
import ./main
import ./plan
import ./report
import ./served

// There are few prefixes, codes and chutes, so that they often overlap.
table Prefix | written: Str | meant: Str | shown: Str {
  e          | "e"          | "E"        | "E"
  e1         | "E1"         | "E1"       | "E1"
  district   | `"e1 "`      | "E1 "      | `"E1 "`
  sector     | "E1  1"      | "E1 1"     | "E1 1"
  e11        | "e11"        | "E11"      | "E11"
  anything   | `""`         | ""         | `""`
}

table Served | written: Str | meant: Str {
  first      | "e1 1aa"     | "E1 1AA"
  second     | " E1  2AA"   | "E1 2AA"
  neighbour  | "E11 1AA"    | "E11 1AA"
  short      | "e"          | "E"
  other      | "N1"         | "N1"
}

type Name = a | b | c | undeclared
data ModelRule { prefix: Prefix, chute: Name }

type Room = Int where 1 <= it <= 5
type Few = Int where 0 <= it <= 8
data ModelBatch { code: Served, count: Few }

// The overflows, full flags and capacities are those of a, b and c.
data Depot {
  rules: List<ModelRule>,
  overflows: [Name?; 3],
  is_full: [Bool; 3],
  served: List<Served>,
  capacities: [Room?; 3] = [none; 3],
  batches: List<ModelBatch>? = none,
}

fn ModelRule.is_valid(self) -> Bool { @chute != :undeclared }

fn ModelRule.takes(self, code: Served) -> Bool {
  @is_valid() and code.meant.starts_with(@prefix.meant)
}

fn Depot.winners(self, code: Served) -> List<ModelRule> {
  matching = @rules.filter(rule => rule.takes(code))
  longest = matching.map(rule => rule.prefix.meant.size).max()
  matching.filter(rule => rule.prefix.meant.size == longest)
}

fn Depot.ride(self, at: Name, passed: List<Name>) -> Text {
  if at == :undeclared { return "STUCK, undeclared isn't a chute" }
  if not @is_full[Int(at)] { return at.name }
  if passed.has(at) { return "LOOP, back to {at.name}" }
  next = @overflows[Int(at)] else return "{at.name} (full) -> STUCK, no overflow"
  "{at.name} (full) -> {@ride(next, passed + [at])}"
}

fn Depot.row(self, code: Served) -> Text {
  winners = @winners(code)
  first = winners.first() else return "{code.meant.pad_end(18)}NO RULE"
  is_conflict = winners.any(rule => rule.chute != first.chute)
  chute: Text = if is_conflict { "IN CONFLICT" } else { @ride(first.chute, []) }
  "{code.meant.pad_end(10)}{first.prefix.shown.pad_end(8)}{chute}"
}

fn Depot.is_on_loop(self, start: Name) -> Bool {
  var at = start
  for _ in 0..3 {
    if at == :undeclared { return false }
    at = @overflows[Int(at)] else return false
    if at == start { return true }
  }

  false
}

// The rules come first, so that a rule's line is its index plus 1.
fn Depot.plan_file(self) -> Text {
  var file = @rules.map(rule => "rule {rule.prefix.written} -> {rule.chute.name}\n").join("")
  for i, overflow in @overflows {
    file.add("chute {Name.all[i].name}")
    if overflow is some(next) { file.add(" overflow {next.name}") }
    if @capacities[i] is some(room) { file.add(" capacity {room}") }
    file.add("\n")
  }

  file
}

fn Depot.codes_file(self) -> Text { @served.map(code => code.written).join("\n") }

fn Depot.forecast_file(self) -> Text? {
  (try @batches).map(batch => "{batch.code.written},{batch.count}\n").join("")
}

fn Depot.full_names(self) -> List<Text> {
  Name.all[..3].filter(name => @is_full[Int(name)]).map(name => "{name.name}")
}

// Follows the chutes in the order they're declared, and shows each loop from where it's entered.
fn Depot.loops(self) -> List<Text> {
  var loops = List<List<Name>>()
  for start in Name.all {
    var way: List<Name> = [start]
    for i in 0..3 {
      way.push((@overflows.get(Int(way[i])) else break) else break)
    }

    names = Set.of(way.filter(name => @is_on_loop(name))).keys()
    if names.size > 0 and not loops.any(shown => shown.has(names[0])) { loops.push(names) }
  }

  loops.map(names => (names + [names[0]]).map(name => name.name).join(" -> "))
}

// Returns why the rule never wins, or none if it does.
fn Depot.why_unused(self, rule: ModelRule) -> Text? {
  if not rule.is_valid() { return "its chute is unknown" }
  codes = Set.of(@served).keys()
  winners = codes.filter(code => rule.takes(code)).flat_map(code => @winners(code))
  if winners.has(rule) { return none }
  first = winners.min_by(winner => winner.prefix.meant) else return "matches no served code"
  "always beaten by a longer prefix, such as {first.prefix.shown}"
}

fn Depot.problems(self) -> Text {
  var invalid = List<Text>(), unused = List<Text>(), conflicts = Map<Text, List<Text>>()
  for i, rule in @rules {
    shown = "line {i + 1}: {rule.prefix.shown} -> {rule.chute.name}"
    if not rule.is_valid() { invalid.push(shown) }
    if @why_unused(rule) is some(why) { unused.push("{shown} ({why})") }

    rivals = @rules.filter(other => other.is_valid() and other.prefix == rule.prefix)
    if rule.is_valid() and rivals.any(other => other.chute != rule.chute) {
      conflicts.get_or_insert(rule.prefix.shown, []).push("{rule.chute.name} on line {i + 1}")
    }
  }

  var unknown = List<Text>()
  for i, overflow in @overflows {
    if overflow == :undeclared {
      unknown.push("line {@rules.size + i + 1}: {Name.all[i].name} overflows to undeclared")
    }
  }

  codes = Set.of(@served).keys()
  uncovered = codes.filter(code => @winners(code).is_empty())
  stranded = codes.filter(code => ["STUCK", "LOOP"].any(word => @row(code).contains(word)))
  disputes = conflicts.map((prefix, sides) => "{prefix} goes to {sides.join(", ")}")
  listing("Overflow loops", @loops())
    + listing("Overflows to an unknown chute", unknown)
    + listing("Invalid rules, which name an unknown chute", invalid)
    + listing("Prefixes in conflict", disputes)
    + listing("Codes with no rule", uncovered.map(code => "{code.meant}"))
    + listing("Codes that only reach full chutes", stranded.map(code => "{code.meant}"))
    + listing("Rules that never win", unused)
    + listing("Forecast codes that aren't served", @unserved())
}

fn Depot.unserved(self) -> List<Text> {
  batches = @batches else return []
  Set.of(batches.map(batch => batch.code)).keys().filter_map(code => {
    total = batches.filter(batch => batch.code == code).sum(batch => batch.count)
    if total > 0 and not @served.has(code) { "{total} for {code.meant}" } else { none }
  })
}

fn listing(heading: Str, entries: [Text]) -> Text {
  if entries.is_empty() { "" } else { "\n{heading} ({entries.size}):\n  {entries.join("\n  ")}\n" }
}

fn Depot.has_room(self, holds: [Int; 3], at: Name) -> Bool {
  not @is_full[Int(at)] and @capacities[Int(at)] != holds[Int(at)]
}

// Rides one parcel until it lands, or returns where it's left.
fn Depot.drop_parcel(self, edit holds: [Int; 3], start: Name) -> Text? {
  var at = start
  for _ in 0..3 {
    if @has_room(holds, at) {
      holds[Int(at)] += 1
      return none
    }

    next = @overflows[Int(at)] else return "at {at.name}: no overflow"
    if next == :undeclared { return "at {at.name}: undeclared isn't a chute" }
    at = next
  }

  shown = @loops().filter(names => names.contains(at.name))
  "in the loop {shown[0]}"
}

// Every place where a parcel could be left, in the report's order.
fn Depot.places(self, batches: [ModelBatch]) -> List<Text> {
  var places = List<Text>()
  for batch in batches {
    for why in ["no rule", "in conflict"] { places.push_unique("for {batch.code.meant}: {why}") }
  }

  for name in Name.all {
    for why in ["no overflow", "undeclared isn't a chute"] { places.push("at {name.name}: {why}") }
  }

  places + @loops().map(names => "in the loop {names}")
}

// Sorts the parcels one at a time. Returns the table of chutes, and the section for those left.
fn Depot.shift(self) -> (Text, Text) {
  batches = @batches else return ("", "")
  var sent = [0; 3], holds = [0; 3], left = List<Text>()
  for batch in batches {
    chutes = Set.of(@winners(batch.code).map(rule => rule.chute)).keys()
    for _ in 0..batch.count {
      match chutes {
        [] => left.push("for {batch.code.meant}: no rule")
        [chute] => {
          sent[Int(chute)] += 1
          if @drop_parcel(edit holds, chute) is some(place) { left.push(place) }
        }
        else => left.push("for {batch.code.meant}: in conflict")
      }
    }
  }

  var rows = "\nChute  Sent  Holds  Capacity\n"
  for i in 0..3 {
    var limit = @capacities[i].map(room => "{room}") else "no limit"
    if @capacities[i] == holds[i] { limit.add(" (fills)") }
    if @is_full[i] { limit = "already full" }
    numbers = "{sent[i]}".pad_end(6) + "{holds[i]}".pad_end(7)
    rows.add("{Name.all[i].name.pad_end(7)}{numbers}{limit}\n")
  }

  if left.is_empty() { return (rows, "") }
  entries = @places(batches)
    .filter(place => left.has(place))
    .map(place => { "  {left.count(other => other == place)} {place}\n" })

  (rows, "\nParcels with nowhere to go ({left.size}):\n{entries.join("")}")
}

// How --only would be given this prefix, which is as it's written inside a rule's quotes.
fn Prefix.typed(self) -> Text { @written.replace("\"", "") }

fn Depot.rows(self, only: [Prefix]) -> Text {
  codes = Set.of(@served).keys()
  if only.is_empty() { return codes.map(code => "{@row(code)}\n").join("") }
  shown = codes.filter(code => only.any(prefix => code.meant.starts_with(prefix.meant)))
  shown.map(code => "{@row(code)}\n").join("") + "Showing {shown.size} of {codes.size} codes.\n"
}

// Returns why --only refuses the prefix, or none if it doesn't.
fn Depot.refusal(self, prefix: Prefix) -> Text? {
  if prefix == :anything { return "is blank" }
  if @served.any(code => code.meant.starts_with(prefix.meant)) { return none }
  "begins no served code"
}

fn Depot.checked(self, only: List<Prefix> = []) -> CommandResult {
  refusals = only.filter_map(prefix => {
    "chutecheck: --only: the prefix \"{prefix.typed()}\" {try @refusal(prefix)}\n"
  })

  if not refusals.is_empty() {
    return CommandResult { exit_code: 2, stderr: refusals.join("") }
  }

  rows = @rows(only)
  (chutes, unplaced) = @shift()
  problems = @problems() + unplaced
  verdict = if problems.is_empty() { "No problems found." } else { "The plan has problems." }
  CommandResult {
    exit_code: if problems.is_empty() { 0 } else { 1 },
    stdout: "Postcode  Prefix  Chute\n{rows}{chutes}{problems}\n{verdict}\n",
  }
}

fn Depot.expected(self, only: List<Prefix>) -> CommandResult {
  if not @served.is_empty() and @forecast_file() != "" { return @checked(only) }
  file = if @served.is_empty() { "-" } else { "forecast" }
  CommandResult { exit_code: 2, stderr: "chutecheck: {file}: the list has no postcodes\n" }
}

fn expect_command(depot: Depot, only: List<Prefix> = []) {
  var arguments = "plan -" + depot.full_names().map(name => " --full {name}").join("")
  for prefix in only { arguments.add(" --only '{prefix.typed()}'") }
  scenarios.run(main.main, autostart: false, files: [("plan", depot.plan_file())], () => {
    if depot.forecast_file() is some(file) {
      write_file("forecast", file)
      arguments.add(" --parcels forecast")
    }

    expect run_command(arguments, input: depot.codes_file()) == depot.expected(only)
  })
}

test "the command agrees with the model" (depot: Depot) with scenarios { expect_command(depot) }

test "the command agrees with the model on --only" (depot: Depot, only: List<Prefix>)
    with scenarios {
  expect_command(depot, only)
}

// This needs no simulated machine, so even a quick run tries many depots.
fn expect_report(depot: Depot, only: List<Prefix> = []) {
  codes = served.parse(depot.codes_file())
  findings = checker.check(
    plan.parse(depot.plan_file()),
    codes,
    Set.of(depot.full_names()),
    depot.forecast_file().map(file => forecast.parse(file)),
  )

  typed = only.map(prefix => prefix.typed())
  chosen: area.Area? = if only.is_empty() { none } else { area.select(typed, codes) }
  expect report.render(findings, chosen) == depot.checked(only).stdout
}

test "the report agrees with the model" (depot: Depot) { expect_report(depot) }

// Most generated lists have a prefix that's refused. This keeps the others, so there's a report.
test "the report on an area agrees with the model" (depot: Depot, only: List<Prefix>) {
  expect_report(depot, only.filter(prefix => depot.refusal(prefix) is none))
}

// Generated depots are seldom sound, or have just one fault. The next two tests have plenty.
test "every plan of two rules agrees with the model, for any two codes" {
  expect_report(Depot {
    rules: [
      ModelRule { prefix: each(Prefix.all), chute: :a },
      ModelRule { prefix: each(Prefix.all), chute: each(Name.a, :b, :undeclared) },
    ],
    overflows: [none; 3],
    is_full: [false; 3],
    served: [each(Served.all), each(Served.all)],
  })
}

test "every way to link and fill three chutes agrees with the model" {
  choices: [Name?; 5] = [none, :a, :b, :c, :undeclared]
  expect_report(Depot {
    rules: [ModelRule { prefix: :e, chute: :b }],
    overflows: [each(choices), each(choices), each(choices)],
    is_full: [each(false, true), each(false, true), each(false, true)],
    served: [:first],
  })
}

test "every way to link and limit three chutes agrees with the model on a forecast" {
  choices: [Name?; 5] = [none, :a, :b, :c, :undeclared]
  rooms: [Room?; 3] = [none, 1, 5]
  expect_report(Depot {
    rules: [
      ModelRule { prefix: :sector, chute: :a },
      ModelRule { prefix: :district, chute: :b },
      ModelRule { prefix: :e11, chute: :c },
    ],
    overflows: [each(choices), each(choices), each(choices)],
    is_full: [false; 3],
    served: [:first, :second, :neighbour],
    capacities: [each(rooms), each(rooms), each(rooms)],
    batches: [
      ModelBatch { code: :first, count: 2 },
      ModelBatch { code: :second, count: 3 },
      ModelBatch { code: :neighbour, count: 4 },
    ],
  })
}

test "every forecast of three lines agrees with the model, on a plan that's otherwise sound" {
  codes: [Served; 3] = [:first, :second, :other]
  counts: [Few; 2] = [0, 3]
  expect_report(Depot {
    rules: [ModelRule { prefix: :anything, chute: :a }],
    overflows: [none; 3],
    is_full: [false; 3],
    served: [:first],
    batches: List.filled_by(3, _ => ModelBatch { code: each(codes), count: each(counts) }),
  })
}

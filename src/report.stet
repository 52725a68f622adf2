// Words the findings for the supervisor: tables of routes and chutes, and then each kind of
// problem.
import ./area { Area }
import ./checker { Findings, Route }
import ./columns
import ./overflow { Journey, Loop }
import ./plan { Rule }
import ./postcode { show_prefix }
import ./reason { Reason }
import ./tally { Load, Place, Tally }

fn show_journey(journey: Journey) -> Text {
  end: Text = match journey.end {
    :lands(name) => name
    :no_overflow => "STUCK, no overflow"
    :unknown(name) => "STUCK, {name} isn't a chute"
    :circles(name) => "LOOP, back to {name}"
  }

  journey.passed.map(name => "{name} (full) -> ").join("") + end
}

fn prefix_cell(route: Route) -> Text { route.prefix().map(show_prefix) else "" }

fn chute_cell(route: Route) -> Text {
  match route.outcome {
    :no_rule => "NO RULE"
    :conflict(_) => "IN CONFLICT"
    :sent(_, _, journey) => show_journey(journey)
  }
}

fn route_table(routes: [read Route]) -> Text {
  headings: [Str; 2] = ["Postcode", "Prefix"]
  var layout = columns.for_headings(headings), text = ""
  for route in routes { layout.fit([route.code, prefix_cell(route)]) }

  layout.add_row(edit text, headings, "Chute")
  for route in routes {
    layout.add_row(edit text, [route.code, prefix_cell(route)], chute_cell(route))
  }

  text
}

pub spec fn is_shown(route: Route, only: Area?) -> Bool {
  if only is some(area) { area.covers(route.code) } else { true }
}

// The routes are borrowed, since an area may have millions of them.
fn shown_routes(routes: [Route], only: Area?) -> List<read Route> {
  claim result == routes.filter(route => is_shown(route, only))

  var shown = List<read Route>()
  for route in routes {
    if only is some(area) and not area.has(route.code) { continue }
    shown.push(route)
  }

  shown
}

fn postcode_table(routes: [Route], only: Area?) -> Text {
  shown = shown_routes(routes, only)
  var text = route_table(shown)
  if only is not none { text.add("Showing {shown.size} of {routes.size} codes.\n") }
  text
}

fn show_limit(load: Load) -> Text {
  match load.limit {
    :no_limit => "no limit"
    :capacity(capacity) if load.holds == capacity => "{capacity} (fills)"
    :capacity(capacity) => "{capacity}"
    :already_full => "already full"
  }
}

fn chute_table(tally: Tally) -> Text {
  headings: [Str; 3] = ["Chute", "Sent", "Holds"]
  var layout = columns.for_headings(headings), text = "\n"
  for name, load in tally.loads { layout.fit([name, "{load.sent}", "{load.holds}"]) }

  layout.add_row(edit text, headings, "Capacity")
  for name, load in tally.loads {
    layout.add_row(edit text, [name, "{load.sent}", "{load.holds}"], show_limit(load))
  }

  text
}

fn show_loop(names: Loop) -> Text { "{names.join(" -> ")} -> {names[0]}" }

fn show_rule(rule: Rule) -> Text {
  "line {rule.line}: {show_prefix(rule.prefix)} -> {rule.chute}"
}

fn show_conflicts(findings: Findings) -> List<Text> {
  findings.conflicting_rules.group_by(rule => copy rule.prefix).map((prefix, rules) => {
    sides = rules.map(rule => "{rule.chute} on line {rule.line}")
    "{show_prefix(prefix)} goes to {sides.join(", ")}"
  })
}

fn show_reason(why: Reason) -> Text {
  match why {
    :unknown_chute => "its chute is unknown"
    :beaten_by(winner) => "always beaten by a longer prefix, such as {show_prefix(winner)}"
    :no_match => "matches no served code"
  }
}

// Gives each rule that never wins, and why.
fn show_unused_rules(findings: Findings) -> List<Text> {
  reasons = reason.for_unused_rules(findings)
  List.filled_by(reasons.size, i => {
    "{show_rule(findings.unused_rules[i])} ({show_reason(reasons[i])})"
  })
}

// The heading gives the number of entries, unless there's another `count`.
fn section<T: Shown>(title: Str, entries: [T], count: i128? = none) -> Text {
  if entries.is_empty() { return "" }
  "\n{title} ({count else entries.size}):\n" + entries.map(entry => "  {entry}\n").join("")
}

fn show_place(place: Place) -> Text {
  match place {
    :no_rule(code) => "for {code}: no rule"
    :conflict(code) => "for {code}: in conflict"
    :no_overflow(chute) => "at {chute}: no overflow"
    :unknown_overflow(chute, name) => "at {chute}: {name} isn't a chute"
    :in_loop(names) => "in the loop {show_loop(names)}"
  }
}

fn unplaced_section(tally: Tally) -> Text {
  entries = tally.unplaced.map(left => "{left.count} {show_place(left.place)}")
  section("Parcels with nowhere to go", entries, count: tally.unplaced.sum(left => left.count))
}

// An area only narrows the postcode table. The problems and the verdict are the whole plan's.
pub fn render(findings: Findings, only: Area? = none) -> Text {
  proved require findings.can_be_shown()

  claim terminates
  claim never panics
  claim if findings.is_fine() {
    result.ends_with("\nNo problems found.\n")
  } else {
    result.ends_with("\nThe plan has problems.\n")
  }

  // The table is given the area's routes and no others, each as it is and in its order.
  claim route_table called
  claim before route_table(rows) {
    rows == findings.routes.filter(route => is_shown(route, only))
  }

  unknown_overflows = findings.unknown_overflows.map(found => {
    "line {found.line}: {found.chute} overflows to {found.overflow}"
  })

  unserved = findings.unserved.map((code, total) => "{total} for {code}")

  postcode_table(findings.routes, only)
    + (findings.tally.map(chute_table) else "")
    + section("Overflow loops", findings.loops.map(show_loop))
    + section("Overflows to an unknown chute", unknown_overflows)
    + section("Invalid rules, which name an unknown chute", findings.invalid_rules.map(show_rule))
    + section("Prefixes in conflict", show_conflicts(findings))
    + section("Codes with no rule", findings.uncovered)
    + section("Codes that only reach full chutes", findings.stranded)
    + section("Rules that never win", show_unused_rules(findings))
    + section("Forecast codes that aren't served", unserved)
    + (findings.tally.map(unplaced_section) else "")
    + if findings.is_fine() { "\nNo problems found.\n" } else { "\nThe plan has problems.\n" }
}

import random
import ./checker

// Each chute is named by one letter, and takes the codes that begin with it.
fn tally_of(entries: [Str], batches: Str, full: List<Text> = []) -> Tally {
  file = entries.map(entry => "chute {entry}\nrule {entry[..1]} -> {entry[..1]}\n").join("")
  router = Router(plan.parse("{file}rule Q -> A\nrule Q -> B"))
  loops = overflow.find_loops(router.plan.chutes)
  tally(router, Set.of(full), loops, forecast.parse(batches.replace(" ", "\n")))
}

fn Tally.held(self) -> List<Total> { @loads.map((_, load) => load.holds) }

test "a chute takes parcels up to its capacity, and the rest ride on" {
  found = tally_of(["C", "B capacity 5 overflow C", "A capacity 10 overflow B"], "A1,9 B1,2 A2,8")
  expect found.loads.map((_, load) => load.sent) == [0, 2, 17]
  expect found.held() == [4, 5, 10] and found.unplaced.is_empty()
}

test "a chute that's already full takes none, with or without a capacity" {
  found = tally_of([each("A overflow B", "A overflow B capacity 9"), "B"], "A1,5", ["A"])
  expect found.held() == [0, 5] and found.loads["A"].limit == :already_full
}

test "parcels take any room in a loop, even behind where they enter it" {
  entries = ["A capacity 1 overflow B", "B capacity 9 overflow C", "C capacity 1 overflow A"]
  found = tally_of(entries, "C1,11")
  expect found.held() == [1, 9, 1] and found.unplaced.is_empty()
}

test "a loop's parcels are listed once, wherever they entered it" {
  entries = ["A capacity 1 overflow B", "B capacity 1 overflow A", "C capacity 1 overflow B"]
  expect tally_of(entries, "A1,10 B1,20 C1,30").unplaced
    == [Unplaced { count: 57, place: :in_loop(["A", "B"]) }]
}

test "codes come first, then the ends of chains, then loops, and entries of 0 are left out" {
  entries = ["L overflow L", "C overflow B", "A overflow X", "B", "D"]
  found = tally_of(entries, "Q1,0 Y1,0 L1,5 C1,4 A1,3 Z1,1 Q1,1 Z1,1", ["L", "A", "B", "C", "D"])
  expect found.unplaced == [
    Unplaced { count: 1, place: :conflict("Q1") },
    Unplaced { count: 2, place: :no_rule("Z1") },
    Unplaced { count: 3, place: :unknown_overflow("A", "X") },
    Unplaced { count: 4, place: :no_overflow("B") },
    Unplaced { count: 5, place: :in_loop(["L"]) },
  ]
}

type Digit = Int where 0 <= it <= 7

// A capacity of 0 stands for none, and the overflows 6 and 7 aren't chutes.
data Drawn { capacity: Digit, overflow: Digit?, is_full: Bool }

// Lists each number with what it counts. A loop goes by its chutes, wherever it's shown from.
fn Tally.numbers(self) -> List<Text> {
  left = @unplaced.map(entry => match entry.place {
    :in_loop(names) => "{names.sorted()} {entry.count}"
    else => "{entry}"
  })

  (@loads.map((name, load) => "{name} {load.sent} {load.holds}") + left).sorted()
}

test "the numbers don't depend on the order of the lines in any file" (
  chutes: [Drawn; 6],
  counts: [(Digit, Digit); 12],
  seed: u64,
) {
  // Code 6 is in conflict, and code 7 has no rule.
  var lines: List<Text> = ["rule 6 -> 0", "rule 6 -> 1"], full = Set<Text>()
  for i, chute in chutes {
    var line = "chute {i}"
    if chute.capacity > 0 { line.add(" capacity {chute.capacity}") }
    if chute.overflow is some(next) { line.add(" overflow {next}") }
    if chute.is_full { full.add("{i}") }
    lines.extend([line, "rule {i} -> {i}"])
  }

  var batches = counts.map(((code, count)) => "{code},{count}")
  var rng = random.new(seed), answers = Set<List<Text>>()
  for _ in 0..5 {
    rng.shuffle(edit lines)
    rng.shuffle(edit batches)
    parsed = forecast.parse(batches.join("\n"))
    codes = Set.of(parsed.map(batch => copy batch.code)).keys()
    findings = checker.check(plan.parse(lines.join("\n")), codes, full, parsed)
    answers.add(findings.tally?.numbers() else panic("there's a forecast"))
  }

  expect answers.size == 1
}

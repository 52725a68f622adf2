// Each chute is named by one letter, and takes the codes that begin with it.
fn tally_of(entries: [Str], batches: Str, full: List<Text> = []) -> Tally {
  file = entries.map(entry => "chute {entry}\nrule {entry[..1]} -> {entry[..1]}\n").join("")
  router = Router(plan.parse("{file}rule Q -> A\nrule Q -> B"))
  loops = overflow.find_loops(router.plan.chutes)
  tally(router, Set.of(full), loops, forecast.parse(batches.replace(" ", "\n")))
}

fn Tally.held(self) -> List<Total> { @loads.map((_, load) => load.holds) }

test "a chute takes parcels up to its capacity, and the rest ride on" {
  found = tally_of(["C", "B capacity 5 overflow C", "A capacity 10 overflow B"], "A1,9 B1,2 A2,8")
  expect found.loads.map((_, load) => load.sent) == [0, 2, 17]
  expect found.held() == [4, 5, 10] and found.unplaced.is_empty()
}

test "a chute that's already full takes none, with or without a capacity" {
  found = tally_of([each("A overflow B", "A overflow B capacity 9"), "B"], "A1,5", ["A"])
  expect found.held() == [0, 5] and found.loads["A"].limit == :already_full
}

test "parcels take any room in a loop, even behind where they enter it" {
  entries = ["A capacity 1 overflow B", "B capacity 9 overflow C", "C capacity 1 overflow A"]
  found = tally_of(entries, "C1,11")
  expect found.held() == [1, 9, 1] and found.unplaced.is_empty()
}

test "a loop's parcels are listed once, wherever they entered it" {
  entries = ["A capacity 1 overflow B", "B capacity 1 overflow A", "C capacity 1 overflow B"]
  expect tally_of(entries, "A1,10 B1,20 C1,30").unplaced
    == [Unplaced { count: 57, place: :in_loop(["A", "B"]) }]
}

test "codes come first, then the ends of chains, then loops, and entries of 0 are left out" {
  entries = ["L overflow L", "C overflow B", "A overflow X", "B", "D"]
  found = tally_of(entries, "Q1,0 Y1,0 L1,5 C1,4 A1,3 Z1,1 Q1,1 Z1,1", ["L", "A", "B", "C", "D"])
  expect found.unplaced == [
    Unplaced { count: 1, place: :conflict("Q1") },
    Unplaced { count: 2, place: :no_rule("Z1") },
    Unplaced { count: 3, place: :unknown_overflow("A", "X") },
    Unplaced { count: 4, place: :no_overflow("B") },
    Unplaced { count: 5, place: :in_loop(["L"]) },
  ]
}

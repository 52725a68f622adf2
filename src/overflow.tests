// Declares a chute for each entry, such as "A" or "A overflow B".
fn chutes_of(entries: [Str]) -> Chutes {
  plan.parse(entries.map(entry => "chute {entry}\n").join("")).chutes
}

fn journey(entries: [Str], full: List<Text>) -> Journey {
  follow(chutes_of(entries), Set.of(full), "A")
}

test "a parcel lands in the first chute that has room" {
  chain = ["A overflow B", "B overflow C", "C overflow A"]
  expect journey(chain, ["B", "C"]) == Journey { passed: [], end: :lands("A") }
  expect journey(chain, ["A", "C"]) == Journey { passed: ["A"], end: :lands("B") }
  expect journey(chain, ["B", "A"]) == Journey { passed: ["A", "B"], end: :lands("C") }
}

test "a parcel may have nowhere to land" {
  expect journey(["A"], ["A"]) == Journey { passed: ["A"], end: :no_overflow }
  expect journey(["A overflow X"], ["A"]) == Journey { passed: ["A"], end: :unknown("X") }
  expect journey(["A overflow A"], ["A"]) == Journey { passed: ["A"], end: :circles("A") }
  expect journey(["A overflow B", "B overflow C", "C overflow B"], ["A", "B", "C"])
    == Journey { passed: ["A", "B", "C"], end: :circles("B") }
}

fn loops_in(entries: [Str]) -> List<Text> {
  find_loops(chutes_of(entries)).map(found => found.join(" "))
}

expect loops_in(["A overflow A"]) == ["A"]

test "chains that merge or end aren't loops" {
  expect loops_in(["A overflow C", "B overflow C", "C", "D overflow X", "E overflow X"]).is_empty()
}

test "each loop is found once, without the chutes that lead into it" {
  entries = ["In overflow A", "A overflow B", "B overflow A", "Late overflow B", "C overflow C"]
  expect loops_in(entries) == ["A B", "C"]
}

test "in every plan of four chutes, the loops have just the chutes that lead back to themselves" {
  // Chute 4 has no overflow, and chute 5 is unknown.
  next = [each(0..6), each(0..6), each(0..6), each(0..6)]
  var chutes = chutes_of(["4"]), expected = List<Text>()
  for start in 0..4 {
    chutes["{start}"] = plan.Chute { line: 1, overflow: "{next[start]}" }
    var at = start
    for _ in 0..4 {
      at = next.get(at) else break
      if at == start { expected.push_unique("{start}") }
    }
  }

  expect find_loops(chutes).flat_map(found => copy found).sorted() == expected
}

test "chutes are listed after their overflows, and loops are left out" {
  chutes = chutes_of([
    "B overflow C",
    "A overflow B",
    "C overflow X",
    "In overflow L",
    "L overflow L",
    "Side overflow C",
  ])

  expect downstream_first(chutes, find_loops(chutes)) == ["C", "B", "A", "In", "Side"]
}

// Declares a chute for each entry, such as "A" or "A overflow B".
fn chutes_of(entries: [Str]) -> Chutes {
  plan.parse(entries.map(entry => "chute {entry}\n").join("")).chutes
}

fn journey(entries: [Str], full: List<Text>) -> Journey {
  follow(chutes_of(entries), Set.of(full), "A")
}

test "a parcel lands in the first chute that has room" {
  chain = ["A overflow B", "B overflow C", "C overflow A"]
  expect journey(chain, ["B", "C"]) == Journey { passed: [], end: :lands("A") }
  expect journey(chain, ["A", "C"]) == Journey { passed: ["A"], end: :lands("B") }
  expect journey(chain, ["B", "A"]) == Journey { passed: ["A", "B"], end: :lands("C") }
}

test "a parcel may have nowhere to land" {
  expect journey(["A"], ["A"]) == Journey { passed: ["A"], end: :no_overflow }
  expect journey(["A overflow X"], ["A"]) == Journey { passed: ["A"], end: :unknown("X") }
  expect journey(["A overflow A"], ["A"]) == Journey { passed: ["A"], end: :circles("A") }
  expect journey(["A overflow B", "B overflow C", "C overflow B"], ["A", "B", "C"])
    == Journey { passed: ["A", "B", "C"], end: :circles("B") }
}

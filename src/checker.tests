fn findings_for(rules: [Str], served: List<Code>, full: List<Text> = []) -> Findings {
  chutes = "chute A overflow B\nchute B\n"
  check(plan.parse(rules.map(rule => "rule {rule}\n").join("") + chutes), served, Set.of(full))
}

fn lines_of(rules: [Rule]) -> List<Int> { rules.map(rule => rule.line) }

test "each served code gets a route" {
  findings = findings_for(["N -> A", "N1 -> A", "N1 -> B", "E -> X"], ["N2", "N1", "E1"], ["A"])
  expect findings.routes == [
    Route { code: "N2", outcome: :sent("N", "A", Journey { passed: ["A"], end: :lands("B") }) },
    Route { code: "N1", outcome: :conflict("N1") },
    Route { code: "E1", outcome: :no_rule },
  ]

  expect findings.uncovered == ["E1"]
  expect lines_of(findings.invalid_rules) == [4]
}

test "a conflict is found even if no served code meets it" {
  findings = findings_for(["N -> A", "E -> A", "N -> X", "N -> B", "E -> A"], [])
  expect lines_of(findings.conflicting_rules) == [1, 4]
}

test "a rule never wins if it matches nothing, is always beaten or is invalid" {
  findings = findings_for(["W -> A", "N -> A", "N1 -> B", "N1 -> X"], ["N1 9GU"])
  expect lines_of(findings.unused_rules) == [1, 2, 4]
}

test "rules that tie for a code all win it" {
  expect findings_for(["N -> A", each("N -> A", "N -> B")], ["N1"]).unused_rules.is_empty()
}

test "full chutes only spoil a plan if a code has nowhere to land" {
  rules = ["N -> A", "E -> B"]
  expect findings_for(rules, ["N1", "E1"], ["A"]).is_fine()
  findings = findings_for(rules, ["N1", "E1"], ["B"])
  expect findings.stranded == ["E1"] and not findings.is_fine()
}

test "a loop is a problem even if no chute is full and no rule leads there" {
  findings = check(plan.parse("chute A overflow B\nchute B overflow A"), [], Set())
  expect findings.loops == [["A", "B"]] and not findings.is_fine()
}

test "an overflow to an unknown chute is a problem" {
  findings = check(plan.parse("chute A overflow B\nchute B overflow X"), [], Set())
  expect findings.unknown_overflows == [UnknownOverflow { line: 2, chute: "B", overflow: "X" }]
  expect not findings.is_fine()
}

test "any one problem is enough to spoil a sound plan" {
  sound = "chute A overflow B\nchute B\nrule N1 -> A\n"
  expect check(plan.parse(sound), ["N1"], Set()).is_fine()
  expect not check(plan.parse(sound), ["N1", "E1"], Set()).is_fine()

  fault = each(
    "rule E -> A",
    "rule N -> A",
    "rule N1 -> B",
    "rule N1 -> X",
    "chute C overflow C",
    "chute C overflow X",
  )
  expect not check(plan.parse(sound + fault), ["N1"], Set()).is_fine()
}

test "a repeated rule, a spare chute and a full one that nothing reaches aren't problems" {
  expect findings_for(["N -> A", "n -> A"], ["N1"], ["B"]).is_fine()
}

import ./forecast

fn report_on(plan_file: Str, served: List<postcode.Code>, full: List<Text> = []) -> Text {
  render(checker.check(plan.parse(plan_file), served, Set.of(full)))
}

test "a sound plan only has routes" {
  plan_file = "chute A overflow B\nchute B\nrule \"E1 \" -> A\nrule \"\" -> B"
  expect report_on(plan_file, ["E1 6AN", "E11 1AA"], ["A"]) == """
    Postcode  Prefix  Chute
    E1 6AN    "E1 "   A (full) -> B
    E11 1AA   ""      B

    No problems found.

    """
}

test "every kind of problem is shown" {
  plan_file = """
    chute A overflow B
    chute B overflow A
    chute C overflow X
    chute D
    rule N -> A
    rule N1 -> A
    rule N2 -> C
    rule N3 -> D
    rule S -> A
    rule S -> B
    rule E -> Y
    rule M -> A
    """

  expect report_on(plan_file, ["N1", "N2", "N3", "S1", "E1"], ["A", "B", "C", "D"]) == """
    Postcode  Prefix  Chute
    N1        N1      A (full) -> B (full) -> LOOP, back to A
    N2        N2      C (full) -> STUCK, X isn't a chute
    N3        N3      D (full) -> STUCK, no overflow
    S1        S       IN CONFLICT
    E1                NO RULE

    Overflow loops (1):
      A -> B -> A

    Overflows to an unknown chute (1):
      line 3: C overflows to X

    Invalid rules, which name an unknown chute (1):
      line 11: E -> Y

    Prefixes in conflict (1):
      S goes to A on line 9, B on line 10

    Codes with no rule (1):
      E1

    Codes that only reach full chutes (3):
      N1
      N2
      N3

    Rules that never win (3):
      line 5: N -> A (always beaten by a longer prefix, such as N1)
      line 11: E -> Y (its chute is unknown)
      line 12: M -> A (matches no served code)

    The plan has problems.

    """
}

test "a very long code is shown whole, and doesn't make the other rows long" {
  long = "N".repeat(5000)
  rows = report_on("chute A\nrule N -> A", ["N1", long]).lines().map(row => "{row}")
  expect rows[1] == "N1                    N       A"
  expect rows[2] == "{long}  N       A"
}

test "a beaten rule names a prefix that beats it, whatever order the codes are in" {
  prefixes = ["E", "M", "N", "W", "Z", `""`, `"E1 "`, "N2", "N1", "W1"]
  plan_file = prefixes.map(prefix => "rule {prefix} -> A\n").join("") + "chute A"
  var served = List<postcode.Code>()
  for code in ["E1 6AN", "N1 9GU", "N2 0AA", "W1 1AA"] {
    served.insert(each(0..served.size + 1), code)
  }

  expect report_on(plan_file, served).cut_text("\n\n").1 == """
    Rules that never win (6):
      line 1: E -> A (always beaten by a longer prefix, such as "E1 ")
      line 2: M -> A (matches no served code)
      line 3: N -> A (always beaten by a longer prefix, such as N1)
      line 4: W -> A (always beaten by a longer prefix, such as W1)
      line 5: Z -> A (matches no served code)
      line 6: "" -> A (always beaten by a longer prefix, such as "E1 ")

    The plan has problems.

    """
}

test "the prefix column fits a prefix and its quotes, unless that's very long" {
  plan_file = "chute A\nrule N -> A\nrule \"00-950 \" -> A\nrule {"W".repeat(30)} -> A"
  expect report_on(plan_file, ["N1", "00-950 1"]).lines()[1] == "N1        N          A"
  expect report_on(plan_file, ["N1", "W".repeat(30)]).lines()[1]
    == "N1                    N                     A"
}

fn chute_rows(plan_file: Str) -> List<Text> {
  report = render(checker.check(plan.parse(plan_file), ["N1"], Set(), forecast.parse("N1,5")))
  report.split_text("\n\n").list()[1].lines().map(row => "{row}")
}

test "a very long chute name is shown whole, and doesn't make the other rows long" {
  long = "ü".repeat(each(20, 21, 5000))
  expect chute_rows("chute A\nchute {long}\nrule N -> A") == [
    "Chute                 Sent  Holds  Capacity",
    "A                     5     5      no limit",
    "{long}  0     0      no limit",
  ]
}

test "a chute's name is measured in characters" {
  expect chute_rows("chute Süd-Öst")
    == ["Chute    Sent  Holds  Capacity", "Süd-Öst  0     0      no limit"]
}

test "a plan with no chutes has just the table's heading" {
  expect chute_rows("") == ["Chute  Sent  Holds  Capacity"]
}

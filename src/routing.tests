fn router_for(rules: [Str]) -> Router {
  Router(plan.parse("chute A\nchute B\n" + rules.map(rule => "rule {rule}\n").join("")))
}

test "the longest prefix wins, in either order" {
  rules = ["S -> A", "SW1A 1AA -> A", "SW1 -> B"]
  router = router_for(if each(true, false) { rules.reversed() } else { copy rules[..] })
  expect router.winning_prefix("SE1 7PB") == "S"
  expect router.winning_prefix("SW1A 2AA") == "SW1"
  expect router.winning_prefix("SW1A 1AA") == "SW1A 1AA"
  expect router.winning_prefix("SW") == "S"
  expect router.winning_prefix("N1 9GU") is none
}

test "a space keeps neighbouring districts apart" {
  router = router_for([`"E1 " -> A`, "E11 -> B"])
  expect router.winning_prefix("E1 1AA") == "E1 "
  expect router.winning_prefix("E11 1AA") == "E11"
  expect router.winning_prefix("E12 1AA") is none
}

test "the empty prefix takes whatever is left" {
  router = router_for([`"" -> A`, "N -> B"])
  expect router.winning_prefix("E1") == "" and router.winning_prefix("N1") == "N"
}

test "an invalid rule neither wins nor conflicts" {
  router = router_for(["N1 -> Typo", "N -> Typo", "N -> A"])
  expect router.winning_prefix("N1 9GU") == "N"
  expect router.targets["N"] == :chute("A")
}

test "equal prefixes only conflict if they disagree" {
  router = router_for(["N -> A", "n -> A", "E -> A", "e -> B", "E -> A"])
  expect router.targets["N"] == :chute("A")
  expect router.targets["E"] == :conflict
}

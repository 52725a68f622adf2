test "an unserved code's total can pass a billion" {
  batches = forecast.parse("N1,5\n" + "M1,1000000000\n".repeat(5))
  expect find(["N1"], batches).map((code, total) => "{total} {code}") == ["5000000000 M1"]
}

// These tests run the real main with --only, on a simulated machine.
import server/scenarios { CommandResult }
import ./helpers { expect_run, fine, refused }

const leeds = "chute North\nrule LS -> North\n"

test "only the area's codes get a row, and a code that's served twice counts once" with scenarios {
  plan = "chute East\nchute Spare\nrule E -> East\nrule E11 -> Spare\n"
  codes = "E11 1AA\nE2 7DG\nE1 6AN\nEC1A 1BB\ne2 7dg\nE3 2AA\n"
  tables = """
    Postcode  Prefix  Chute
    E11 1AA   E11     Spare
    E1 6AN    E       East
    Showing 2 of 5 codes.
    """

  expect_run(plan, codes, "--only e1", fine(tables))
}

test "a space at the end counts, and a code that's left out pads no column" with scenarios {
  codes = "E1 1AA\nE11 1AA\nE1234-56789 1AA\n"
  plan = "chute East\nrule E -> East\n" + each("", "rule E1234-56789 -> East\n")
  tables = "Postcode  Prefix  Chute\nE1 1AA    E       East\nShowing 1 of 3 codes."
  expect_run(plan, codes, "--only ' e1  '", fine(tables))
}

test "a code is shown once, in the order of CODES, and passes full chutes" with scenarios {
  plan = "chute North overflow Spare\nchute Spare\nrule LS -> North\nrule \"LS2 \" -> Spare\n"
  codes = "LS2 9JT\nLS7 3QB\nLS6 1AN\nLS6 2UE\n"
  tables = """
    Postcode  Prefix  Chute
    LS2 9JT   "LS2 "  Spare
    LS6 1AN   LS      North (full) -> Spare
    LS6 2UE   LS      North (full) -> Spare
    Showing 3 of 4 codes.
    """

  expect_run(plan, codes, "--only LS6 --only 'LS6 1' --only LS2 --full North", fine(tables))
}

test "the chute table counts the whole forecast" with scenarios {
  plan = "chute North capacity 400 overflow Spare\nchute Spare capacity 200\nrule LS -> North\n"
  forecast = "LS6 1AN,150\nLS7 3QB,300\n"
  tables = """
    Postcode  Prefix  Chute
    LS6 1AN   LS      North
    Showing 1 of 2 codes.

    Chute  Sent  Holds  Capacity
    North  450   400    400 (fills)
    Spare  0     50     200
    """

  expect_run(plan, "LS6 1AN\nLS7 3QB\n", "--only LS6 --parcels forecast", fine(tables), forecast)
}

test "the count is there even if no code is left out" with scenarios {
  stdout = """
    Postcode  Prefix  Chute
    LS6 1AN   LS6 1   North
    LS6 2UE           NO RULE
    Showing 2 of 2 codes.

    Codes with no rule (1):
      LS6 2UE

    The plan has problems.

    """

  plan = "chute North\nrule LS6 1 -> North\n"
  expect_run(plan, "LS6 1AN\nLS6 2UE\n", "--only LS6", CommandResult { exit_code: 1, stdout })
}

test "the count says codes even of one, and a prefix may begin with a hyphen" with scenarios {
  tables = "Postcode  Prefix  Chute\n-A1       -       North\nShowing 1 of 1 codes."
  expect_run("chute North\nrule - -> North", "-A1", each("--only -a", "--only=-a"), fine(tables))
}

test "problems outside the area are still listed, and still spoil the plan" with scenarios {
  stdout = """
    Postcode  Prefix  Chute
    LS6 1AN   LS      North
    Showing 1 of 3 codes.

    Codes with no rule (1):
      M1 1AE

    Codes that only reach full chutes (1):
      E1 6AN

    The plan has problems.

    """

  plan = "{leeds}chute East\nrule E -> East\n"
  expected = CommandResult { exit_code: 1, stdout }
  expect_run(plan, "M1 1AE\nLS6 1AN\nE1 6AN\n", "--only LS6 --full East", expected)
}

test "a prefix is refused if its codes are only in the forecast" with scenarios {
  expected = refused([`--only: the prefix "ls9" begins no served code`])
  flags = "--only LS6 --only ls9 --parcels forecast"
  expect_run(leeds, "LS6 1AN\n", flags, expected, "LS6 1AN,1\nLS9 8AA,5\n")
}

test "each refused prefix is given as it was typed" with scenarios {
  expected = refused([
    `--only: the prefix " ls9  1" begins no served code`,
    `--only: the prefix "" is blank`,
    `--only: the prefix "  " is blank`,
    `--only: the prefix "ls*" can only have the letters A to Z, digits, hyphens and spaces`,
  ])

  expect_run(leeds, "LS6 1AN\n", "--only ' ls9  1' --only '' --only '  ' --only 'ls*'", expected)
}

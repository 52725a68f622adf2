// These tests run the real main with --parcels, on a simulated machine.
import server/scenarios { CommandResult }
import ./helpers { expect_run, fine }

test "a chute that merely fills isn't a problem" with scenarios {
  plan = """
    chute North capacity 400 overflow Spare
    chute East overflow Spare CAPACITY 90
    chute Spare capacity 200
    chute West
    rule N -> North
    rule E -> East
    rule E11 -> Spare
    rule W -> West
    """

  codes = "N1 9GU\nE1 6AN\nE11 1AA\nW1 2AB\n"
  forecast = "# early shift\nN1 9GU,380\nE1 6AN , 30\ne11  1aa,\t20\nn1 9gu,120\n"
  stdout = """
    Postcode  Prefix  Chute
    N1 9GU    N       North
    E1 6AN    E       East (full) -> Spare
    E11 1AA   E11     Spare
    W1 2AB    W       West

    Chute  Sent  Holds  Capacity
    North  500   400    400 (fills)
    East   30    0      already full
    Spare  20    150    200
    West   0     0      no limit

    No problems found.

    """

  expected = CommandResult { exit_code: 0, stdout }
  expect_run(plan, codes, "--parcels forecast --full East", expected, forecast)
}

test "each kind of parcel with nowhere to go is listed" with scenarios {
  plan = """
    chute South capacity 3 overflow Sprae
    chute North capacity 100 overflow Spare
    chute Spare capacity 20
    chute East capacity 10 overflow West
    chute West capacity 10 overflow East
    rule N -> North
    rule N1 -> Nroth
    rule SE -> South
    rule E -> East
    rule SW1 -> West
    rule SW1 -> East
    """

  codes = "M1 1AE\nN1 9GU\nSE1 7PB\nE1 6AN\nSW1A 1AA\n"
  forecast = "N1 9GU,150\nSW1A 1AA,0\nE1 6AN,60\nM1 1AE,12\nSE1 7PB,10\nSW1A 1AA,5\n"
  stdout = """
    Postcode  Prefix  Chute
    M1 1AE            NO RULE
    N1 9GU    N       North
    SE1 7PB   SE      South
    E1 6AN    E       East
    SW1A 1AA  SW1     IN CONFLICT

    Chute  Sent  Holds  Capacity
    South  10    3      3 (fills)
    North  150   100    100 (fills)
    Spare  0     20     20 (fills)
    East   60    10     10 (fills)
    West   0     10     10 (fills)

    Overflow loops (1):
      East -> West -> East

    Overflows to an unknown chute (1):
      line 1: South overflows to Sprae

    Invalid rules, which name an unknown chute (1):
      line 7: N1 -> Nroth

    Prefixes in conflict (1):
      SW1 goes to West on line 10, East on line 11

    Codes with no rule (1):
      M1 1AE

    Rules that never win (1):
      line 7: N1 -> Nroth (its chute is unknown)

    Parcels with nowhere to go (94):
      5 for SW1A 1AA: in conflict
      12 for M1 1AE: no rule
      7 at South: Sprae isn't a chute
      30 at Spare: no overflow
      40 in the loop East -> West -> East

    The plan has problems.

    """

  expect_run(plan, codes, "--parcels forecast", CommandResult { exit_code: 1, stdout }, forecast)
}

test "parcels take any room that a loop has" with scenarios {
  plan = """
    chute Feed capacity 5 overflow B
    chute A capacity 50 overflow B
    chute B capacity 10 overflow C
    chute C capacity 10 overflow A
    rule 1 -> Feed
    rule 2 -> A
    rule 3 -> C
    """

  codes = "10115\n20095\n30159\n"
  forecast = "20095,45\n30159,22\n10115,7\n"
  stdout = """
    Postcode  Prefix  Chute
    10115     1       Feed
    20095     2       A
    30159     3       C

    Chute  Sent  Holds  Capacity
    Feed   7     5      5 (fills)
    A      45    50     50 (fills)
    B      0     9      10
    C      22    10     10 (fills)

    Overflow loops (1):
      B -> C -> A -> B

    The plan has problems.

    """

  expect_run(plan, codes, "--parcels forecast", CommandResult { exit_code: 1, stdout }, forecast)
}

test "parcels left in a loop are listed once" with scenarios {
  plan = """
    chute Feed capacity 5 overflow B
    chute A capacity 50 overflow B
    chute B capacity 10 overflow C
    chute C capacity 10 overflow A
    rule 1 -> Feed
    rule 2 -> A
    rule 3 -> C
    """

  codes = "10115\n20095\n30159\n"
  forecast = "20095,60\n30159,22\n10115,7\n"
  stdout = """
    Postcode  Prefix  Chute
    10115     1       Feed
    20095     2       A
    30159     3       C

    Chute  Sent  Holds  Capacity
    Feed   7     5      5 (fills)
    A      60    50     50 (fills)
    B      0     0      already full
    C      22    10     10 (fills)

    Overflow loops (1):
      B -> C -> A -> B

    Parcels with nowhere to go (24):
      24 in the loop B -> C -> A -> B

    The plan has problems.

    """

  expected = CommandResult { exit_code: 1, stdout }
  expect_run(plan, codes, "--parcels forecast --full B", expected, forecast)
}

test "a forecast code that isn't served is listed, and still routed" with scenarios {
  plan = """
    chute North capacity 10
    chute Late
    rule N -> North
    rule N2 -> Late
    """

  codes = "N1 9GU\n"
  forecast = "N2 0AA,4\nZ1 1ZZ,0\nM1 1AE,2\nN3 1AA,5\nN1 9GU,6\n"
  stdout = """
    Postcode  Prefix  Chute
    N1 9GU    N       North

    Chute  Sent  Holds  Capacity
    North  11    10     10 (fills)
    Late   4     4      no limit

    Rules that never win (1):
      line 4: N2 -> Late (matches no served code)

    Forecast codes that aren't served (3):
      4 for N2 0AA
      2 for M1 1AE
      5 for N3 1AA

    Parcels with nowhere to go (3):
      2 for M1 1AE: no rule
      1 at North: no overflow

    The plan has problems.

    """

  expect_run(plan, codes, "--parcels forecast", CommandResult { exit_code: 1, stdout }, forecast)
}

test "totals can pass a billion, and columns count characters" with scenarios {
  plan = """
    chute Süd-Ost capacity 1000000000
    chute capacity capacity 007
    rule 8 -> Süd-Ost
    rule 1 -> capacity
    """

  codes = "80331\n10115\n"
  forecast = "\u{feff}80331,1000000000\r\n".repeat(6) + "10115,7\r\n"
  stdout = """
    Postcode  Prefix  Chute
    80331     8       Süd-Ost
    10115     1       capacity

    Chute     Sent        Holds       Capacity
    Süd-Ost   6000000000  1000000000  1000000000 (fills)
    capacity  7           7           7 (fills)

    Parcels with nowhere to go (5000000000):
      5000000000 at Süd-Ost: no overflow

    The plan has problems.

    """

  expect_run(plan, codes, "--parcels forecast", CommandResult { exit_code: 1, stdout }, forecast)
}

test "a long cell sticks out of its column in both tables" with scenarios {
  plan = """
    chute Süd capacity 9
    chute Oversize-and-fragile-bay
    rule 8 -> Süd
    rule 1 -> Oversize-and-fragile-bay
    """

  codes = "80331\n12345-67890-12345-67890\n"
  forecast = "80331,4\n12345-67890-12345-67890,3\n"
  tables = """
    Postcode              Prefix  Chute
    80331                 8       Süd
    12345-67890-12345-67890  1       Oversize-and-fragile-bay

    Chute                 Sent  Holds  Capacity
    Süd                   4     4      9
    Oversize-and-fragile-bay  3     3      no limit
    """

  expect_run(plan, codes, "--parcels forecast", fine(tables), forecast)
}

test "a code that a spreadsheet has mangled is listed, and spoils the plan" with scenarios {
  plan = """
    #early shift
    chute Dresden capacity 100
    chute Berlin capacity 1000
    rule 01 -> Dresden
    rule 10 -> Berlin
    """

  codes = "#\n#\tserved\n01067\n10115\n"
  forecast = "# N/A,7\n1067,500\n10115,20\n10117,0\n"
  stdout = """
    Postcode  Prefix  Chute
    01067     01      Dresden
    10115     10      Berlin

    Chute    Sent  Holds  Capacity
    Dresden  0     0      100
    Berlin   520   520    1000

    Forecast codes that aren't served (1):
      500 for 1067

    The plan has problems.

    """

  expect_run(plan, codes, "--parcels forecast", CommandResult { exit_code: 1, stdout }, forecast)
}

test "each unserved code comes once, with its total, where it first appears" with scenarios {
  plan = """
    chute North capacity 10
    chute East
    rule N -> North
    rule E -> East
    rule W -> north
    """

  codes = "N1 9GU\nE1 6AN\n"
  forecast = "N3 1AA,0\ne1  6an,4\nM1 1AE,2\nZ1 1ZZ,0\nE16AN,9\nn3 1aa,3\nN1 9GU,6\nN3 1AA,2\n"
  stdout = """
    Postcode  Prefix  Chute
    N1 9GU    N       North
    Showing 1 of 2 codes.

    Chute  Sent  Holds  Capacity
    North  11    10     10 (fills)
    East   13    13     no limit

    Invalid rules, which name an unknown chute (1):
      line 5: W -> north

    Rules that never win (1):
      line 5: W -> north (its chute is unknown)

    Forecast codes that aren't served (3):
      5 for N3 1AA
      2 for M1 1AE
      9 for E16AN

    Parcels with nowhere to go (3):
      2 for M1 1AE: no rule
      1 at North: no overflow

    The plan has problems.

    """

  expected = CommandResult { exit_code: 1, stdout }
  expect_run(plan, codes, "--parcels forecast --only N1", expected, forecast)
}

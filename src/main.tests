// These tests run the real main on a simulated machine, to try its exit codes and its command line.
// What it makes of the files is in files.tests, its forecasts in shift.tests and --only in
// only.tests.
import server/scenarios { CommandResult, run_command, start_command, write_file }
import ./helpers { expect_run, lands, north, refused, with_tool }
import ./messages

// ---- Exit codes ----

test "a sound plan exits with 0" with scenarios {
  with_tool(() => {
    expect run_command("plan codes") == lands("A")
    expect run_command("plan -", input: "N1 9GU") == lands("A")
    expect run_command("plan codes --full A,B") == lands("A (full) -> B (full) -> C")
    expect run_command("-f B plan codes -f A") == lands("A (full) -> B (full) -> C")
  })
}

test "a plan with problems exits with 1" with scenarios {
  with_tool(() => {
    write_file("loop", "chute A overflow A\nrule N -> A")
    expect run_command("loop codes") == CommandResult {
      exit_code: 1,
      stdout: "Postcode  Prefix  Chute\nN1 9GU    N       A\n\n"
        + "Overflow loops (1):\n  A -> A\n\nThe plan has problems.\n",
    }
  })
}

test "a repeated rule isn't a problem, but a conflict that no code meets is" with scenarios {
  plan = """
    chute A overflow A
    chute B
    rule N -> A
    rule N2 -> B
    rule N1 -> A
    rule n1 -> A
    rule "" -> B
    rule W -> A
    rule W -> B
    """

  stdout = """
    Postcode  Prefix  Chute
    N2 0AA    N2      B
    N1 9GU    N1      A
    M1 1AE    ""      B

    Overflow loops (1):
      A -> A

    Prefixes in conflict (1):
      W goes to A on line 8, B on line 9

    Rules that never win (3):
      line 3: N -> A (always beaten by a longer prefix, such as N1)
      line 8: W -> A (matches no served code)
      line 9: W -> B (matches no served code)

    The plan has problems.

    """

  with_tool(() => {
    write_file("plan", plan)
    expect run_command("plan -", input: "N2 0AA\nN1 9GU\nM1 1AE\n")
      == CommandResult { exit_code: 1, stdout }
  })
}

test "input that can't be checked exits with 2, and prints no report" with scenarios {
  with_tool(() => {
    write_file("bad", "chute\n\nrule N")
    write_file("binary", [u8(0xff), 0xfe])
    expect run_command("bad codes")
      == refused(["bad:1: {messages.bad_chute}", "bad:3: {messages.bad_rule}"])

    expect run_command("plan -", input: "N1\nN2;N3") == refused(["-:2: {messages.bad_code}"])
    expect run_command("plan binary") == refused(["binary: the text isn't UTF-8"])
    expect run_command("plan missing") == refused(["missing: no such file or folder"])
    expect run_command("plan codes --full A,b") == refused([messages.unknown_full("b")])
    expect run_command("plan").exit_code == 2
  })
}

test "a reader that goes away ends the tool with 141" with scenarios {
  with_tool(() => {
    process = start_command("plan codes")
    process.close_output()
    expect process.wait_for_exit(1m) == 141
  })
}

// ---- --full ----

test "spaces around the names in --full are ignored, and so are repeats" with scenarios {
  with_tool(() => {
    for names in ["A, B", " A ,B ", "B,\tA", "A,\u{a0}B", "A,B,A"] {
      expect run_command("plan codes --full '{names}'") == lands("A (full) -> B (full) -> C")
    }
  })
}

test "--full refuses each name that isn't a chute, even an empty one" with scenarios {
  with_tool(() => {
    expect run_command("plan codes --full 'A B, X ,' -f C -f Y") == refused([
      messages.unknown_full("A B"),
      messages.unknown_full("X"),
      messages.unknown_full(""),
      messages.unknown_full("Y"),
    ])
  })
}

test "a code's row says why it can't leave the full chutes" with scenarios {
  plan = """
    chute North
    chute South overflow Sprae
    chute Feed overflow West
    chute East overflow West
    chute West overflow East
    rule N -> North
    rule S -> South
    rule E -> Feed
    """

  stdout = """
    Postcode  Prefix  Chute
    E1 6AN    E       Feed (full) -> West (full) -> East (full) -> LOOP, back to West
    N1 9GU    N       North (full) -> STUCK, no overflow
    SE1 7PB   S       South (full) -> STUCK, Sprae isn't a chute

    Overflow loops (1):
      West -> East -> West

    Overflows to an unknown chute (1):
      line 2: South overflows to Sprae

    Codes that only reach full chutes (3):
      E1 6AN
      N1 9GU
      SE1 7PB

    The plan has problems.

    """

  flags = "--full 'North, East' --full West,South,Feed"
  expect_run(plan, "E1 6AN\nN1 9GU\nSE1 7PB\n", flags, CommandResult { exit_code: 1, stdout })
}

// ---- A repeated --parcels ----

test "a second forecast is refused, and doesn't replace the first" with scenarios {
  with_tool(() => {
    write_file("north", "chute North capacity 400\nrule N -> North\n")
    write_file("a", "N1 9GU,500\n")
    write_file("b", "N1 9GU,10\n")
    expect run_command("north codes --parcels a --parcels b") == refused([messages.second_forecast])
  })
}

// None of these files exists, so reading one would give another message.
test "a repeated --parcels is refused before any file is read, however it's written"
    with scenarios {
  var words: List<Text> = ["no-plan", "-f A", "no-codes", "--only N"]
  words.insert(each(0..=4), each("--parcels a", "--parcels=a"))
  words.insert(each(0, 3, 5), each("--parcels a", "--parcels=b"))
  with_tool(() => {
    expect run_command(words.join(" ")) == refused([messages.second_forecast])
  })
}

// ---- Which mistake comes first ----

test "CODES isn't read until PLAN is well formed" with scenarios {
  with_tool(() => {
    write_file("bad", "rule N")
    expect run_command("bad missing") == refused(["bad:1: {messages.bad_rule}"])
  })
}

test "mistakes in --full come before those in CODES" with scenarios {
  expect_run(north, "N1?\n", "--full North,Nroth", refused([messages.unknown_full("Nroth")]))
}

test "a list is only called empty if nothing else is wrong with the input" with scenarios {
  with_tool(() => {
    write_file("bad", "rule N")
    expect run_command("bad -", input: "") == refused(["bad:1: {messages.bad_rule}"])
    expect run_command("plan - --full X", input: "") == refused([messages.unknown_full("X")])
    expect run_command("plan -", input: "N1?") == refused(["-:1: {messages.bad_code}"])
  })
}

test "the forecast isn't read until the rest of the input is accepted" with scenarios {
  with_tool(() => {
    command = "plan - --parcels missing"
    expect run_command(command, input: "N1?") == refused(["-:1: {messages.bad_code}"])
    expect run_command(command, input: "") == refused(["-: {messages.no_codes}"])
    expect run_command(command, input: "N1") == refused(["missing: no such file or folder"])
  })
}

test "mistakes in --only come after those in the forecast" with scenarios {
  flags = "--only '{each("LS*", "", "M1")}' --parcels forecast"
  expected = refused(["forecast:1: {messages.bad_count}"])
  expect_run("chute North\nrule LS -> North\n", "LS6 1AN\n", flags, expected, "LS6 1AN,many\n")
}

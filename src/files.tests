// These tests run the real main on a simulated machine, to try what it accepts and refuses in its
// files.
import server/scenarios { CommandResult, run_command, write_file }
import ./helpers { expect_run, lands, north, plan_file, refused, with_tool }
import ./messages

const mark = "\u{feff}"  // A byte order mark.

// ---- Line breaks ----

// Word processors write these two for a line break that's typed with Shift and Return.
test "a code after a soft line break is checked on its own" with scenarios {
  soft = each("\u{2028}", "\u{b}")
  with_tool(() => {
    expect run_command("plan -", input: "N1 9GU{soft}M1 1AE\n") == CommandResult {
      exit_code: 1,
      stdout: "Postcode  Prefix  Chute\nN1 9GU    N       A\nM1 1AE            NO RULE\n\n"
        + "Codes with no rule (1):\n  M1 1AE\n\nThe plan has problems.\n",
    }
  })
}

test "a comment doesn't hide the chute after a soft line break" with scenarios {
  soft = each("\u{2028}", "\u{b}")
  with_tool(() => {
    write_file("late", "{plan_file}# Late shift{soft}chute L overflow L\n")
    expect run_command("late codes") == CommandResult {
      exit_code: 1,
      stdout: "Postcode  Prefix  Chute\nN1 9GU    N       A\n\n"
        + "Overflow loops (1):\n  L -> L\n\nThe plan has problems.\n",
    }
  })
}

test "a line's number only counts LF, CR LF and CR" with scenarios {
  plan = "chute North\r# late shift\u{b}rule N -> North\u{2028}rule E -> North\r\nrule W -> North\n"
  stdout = """
    Postcode  Prefix  Chute
    N1 9GU    N       North
    N2 0AA    N       North

    Rules that never win (2):
      line 2: E -> North (matches no served code)
      line 3: W -> North (matches no served code)

    The plan has problems.

    """

  expect_run(plan, "N1 9GU\u{2028}N2 0AA\n", "", CommandResult { exit_code: 1, stdout })
}

// ---- Byte order marks ----

test "a byte order mark, as some editors write, is ignored" with scenarios {
  with_tool(() => {
    write_file("marked", "\u{feff}{plan_file}")
    expect run_command("marked -", input: "\u{feff}N1 9GU") == lands("A")
  })
}

test "files that each began with a byte order mark are checked once they're joined" with scenarios {
  with_tool(() => {
    write_file(
      "plans",
      "{mark}chute North\r\n{mark}# rules\r\nrule N -> North\r\n"
        + "{mark}{mark}rule SW -> North\r\n",
    )
    write_file("lists", "{mark}N1 9GU\r\n{mark}N2 9GU\r\n{mark}\r\n{mark}M1 1AE\r\n")
    expect run_command("plans lists") == CommandResult {
      exit_code: 1,
      stdout: "Postcode  Prefix  Chute\nN1 9GU    N       North\nN2 9GU    N       North\n"
        + "M1 1AE            NO RULE\n\nCodes with no rule (1):\n  M1 1AE\n\n"
        + "Rules that never win (1):\n  line 4: SW -> North (matches no served code)\n\n"
        + "The plan has problems.\n",
    }
  })
}

test "joined lists that were all empty have no postcodes" with scenarios {
  with_tool(() => {
    expect run_command("plan -", input: "{mark}{mark}\r\n{mark}# none\r\n{mark}")
      == refused(["-: {messages.no_codes}"])
  })
}

test "a byte order mark anywhere else in a postcode's line is malformed" with scenarios {
  line = each("N2{mark}M1", "N2{mark}", " {mark}N2", "{mark} {mark}N2")
  with_tool(() => {
    expect run_command("plan -", input: "{mark}N1\r\n{line}\r\n")
      == refused(["-:2: {messages.bad_code}"])
  })
}

// ---- Comments ----

test "a comment that has swallowed another file's first line is refused" with scenarios {
  with_tool(() => {
    write_file("lists", "N1 9GU\n# end of the north list{mark}M1 1AE\n")
    write_file("plans", "{north}# end{mark}chute L overflow L\n")
    expect run_command("plan lists") == refused(["lists:2: {messages.joined_files}"])
    expect run_command("plans codes") == refused(["plans:3: {messages.joined_files}"])
  })
}

test "a mark anywhere after a comment's # is reported with the other mistakes" with scenarios {
  comment = each("#{mark}", "{mark} # a {mark} ", "# a{mark}# b{mark}", "#\ta b{mark}N1,5")
  with_tool(() => {
    write_file("bad", "?\n{comment}\r\n?")
    expect run_command("bad codes") == refused([
      "bad:1: {messages.bad_keyword}",
      "bad:2: {messages.joined_files}",
      "bad:3: {messages.bad_keyword}",
    ])
    expect run_command("plan bad") == refused([
      "bad:1: {messages.bad_code}",
      "bad:2: {messages.joined_files}",
      "bad:3: {messages.bad_code}",
    ])
  })
}

test "a comment with a mark and no space is reported for the mark" with scenarios {
  plan = "{north}#end{mark}chute Late overflow Late\n"
  expect_run(plan, "N1 9GU\n", "", refused(["plan:3: {messages.joined_files}"]))

  expected = refused(["forecast:2: {messages.joined_files}"])
  expect_run(north, "N1 9GU\n", "--parcels forecast", expected, "N1 9GU,10\n#N/A{mark}N1 9GU,500\n")
}

test "a spreadsheet's error in CODES doesn't pass as a comment" with scenarios {
  with_tool(() => {
    write_file("north", "chute North capacity 400\nrule N -> North\n")
    write_file("export", "# served\nN1 9GU\n  #REF!\n")
    expect run_command("north export") == refused(["export:3: {messages.error_cell}"])
  })
}

test "a spreadsheet's error in the forecast doesn't pass as a comment" with scenarios {
  with_tool(() => {
    write_file("north", "chute North capacity 400\nrule N -> North\n")
    write_file("export", "N1 9GU,10\n#N/A,500\n")
    expect run_command("north codes --parcels export")
      == refused(["export:2: {messages.error_cell}"])
  })
}

// ---- PLAN ----

test "an empty plan is checked, and leaves every code with no rule" with scenarios {
  with_tool(() => {
    write_file("empty", "")
    expect run_command("empty codes") == CommandResult {
      exit_code: 1,
      stdout: "Postcode  Prefix  Chute\nN1 9GU            NO RULE\n\n"
        + "Codes with no rule (1):\n  N1 9GU\n\nThe plan has problems.\n",
    }
  })
}

test "without a forecast, capacities are only checked for their form" with scenarios {
  with_tool(() => {
    write_file("small", "chute A capacity 1\nrule N -> A")
    write_file("bad", "chute A capacity 0\nrule N -> A")
    expect run_command("small codes") == lands("A")
    expect run_command("bad codes") == refused(["bad:1: {messages.bad_capacity}"])
  })
}

test "a misspelled part of a chute's line gets a message that shows both parts" with scenarios {
  with_tool(() => {
    for part in ["capcity 400", "overflw Spare", "overflow Spare capcity 400"] {
      write_file("bad", "chute North {part}\nrule LS -> North\n")
      expect run_command("bad codes") == refused(["bad:1: {messages.bad_chute}"])
    }
  })
}

test "an arrow in a chute's line doesn't declare a stray chute" with scenarios {
  with_tool(() => {
    write_file("slip", "chute East overflow West\nchute West\nchute West->East\nrule N -> East\n")
    expect run_command("slip codes") == refused(["slip:3: {messages.arrow_in_name}"])
  })
}

test "a name in another case doesn't declare a stray chute" with scenarios {
  with_tool(() => {
    write_file("slip", "{north}chute north\n")
    expect run_command("slip codes --full north")
      == refused(["slip:3: chute north differs only in case from North, on line 1"])
  })
}

test "an invisible character in a name is refused, by its number" with scenarios {
  with_tool(() => {
    write_file("pasted", "chute A\u{200b}\nrule N -> A\n")
    expect run_command("pasted codes") == refused(["pasted:1: {messages.format_char("200B")}"])
  })
}

test "an overflow with several faults is reported for its first format character" with scenarios {
  plan = "chute North overflow A,B->C\u{ad}\u{200b}\nrule N -> North\n"
  expect_run(plan, "N1 9GU\n", "", refused(["plan:1: {messages.format_char("00AD")}"]))
}

// ---- CODES ----

test "a line with a second code on it is refused" with scenarios {
  gap = each(" ", "\t")
  with_tool(() => {
    write_file("north", north)
    write_file("pasted", "N2 0AA\nN1 9GU{gap}M1 1AE\n")
    expect run_command("north pasted") == refused(["pasted:2: {messages.several_codes}"])
  })
}

test "a tab inside a code is reported with the file's other malformed lines" with scenarios {
  with_tool(() => {
    write_file("berlin", "chute Berlin\nrule 10 -> Berlin\n")
    write_file("pasted", "1011?\n# pasted\n10115\t20095\n")
    expect run_command("berlin pasted")
      == refused(["pasted:1: {messages.bad_code}", "pasted:3: {messages.several_codes}"])
  })
}

test "a code may have one wide gap and tabs around it, and a prefix a tab inside" with scenarios {
  with_tool(() => {
    write_file("wide", "{north}chute East\nrule E1\t6 -> East\nrule 114 -> East\n")
    expect run_command("wide -", input: "\tn1   9gu\t\nE1 6AN \n114 55\n") == CommandResult {
      stdout: "Postcode  Prefix  Chute\nN1 9GU    N       North\nE1 6AN    E1 6    East\n"
        + "114 55    114     East\n\nNo problems found.\n",
    }
  })
}

test "a code that lacks its space goes by the prefix that it spells, with no warning"
    with scenarios {
  with_tool(() => {
    write_file("east", "chute A\nchute B\nrule \"E1 \" -> A\nrule E11 -> B\n")
    expect run_command("east -", input: "E1 1AA\nE11AA\n") == CommandResult {
      stdout: "Postcode  Prefix  Chute\nE1 1AA    \"E1 \"   A\nE11AA     E11     B\n\n"
        + "No problems found.\n",
    }
  })
}

test "a list with no postcodes is refused, whatever the plan holds" with scenarios {
  sort_plan = each("chute North\n", north, "")
  list = each("", "# served codes\n\n  \n")
  with_tool(() => {
    write_file("north", sort_plan)
    write_file("export", list)
    expect run_command("north export") == refused(["export: {messages.no_codes}"])
    expect run_command("north -", input: list) == refused(["-: {messages.no_codes}"])
  })
}

// ---- The forecast ----

test "every malformed line of the forecast is reported" with scenarios {
  with_tool(() => {
    write_file("bad", "N1 9GU 40\nN1 9GU,-1\nN1 9GU,1000000001\nN1 9GU,5\nN1 9GU,1,200\n")
    expect run_command("plan codes --parcels bad") == refused([
      "bad:1: expected POSTCODE,COUNT",
      "bad:2: {messages.bad_count}",
      "bad:3: {messages.bad_count}",
      "bad:5: {messages.bad_count}",
    ])
  })
}

test "a forecast with no postcodes is refused, but one with no parcels isn't" with scenarios {
  with_tool(() => {
    for text in ["", "{mark}# early shift\n\n"] {
      write_file("export", text)
      expect run_command("plan codes --parcels export") == refused(["export: {messages.no_codes}"])
    }

    write_file("quiet", "M1 1AE,0")
    expect run_command("plan codes --parcels quiet").exit_code == 0
  })
}

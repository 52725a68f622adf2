# chutecheck

Checks a parcel depot's sort plan before a shift. It shows where each served postcode would land,
and what's wrong with the plan. Given the shift's forecast, it also shows which chutes will fill.

    chutecheck PLAN CODES [--full CHUTE,...] [--parcels FILE] [--only PREFIX]...

Build it with `stet release -o out/chutecheck`, and try it on a plan that has a few mistakes:

    $ out/chutecheck examples/plan.txt examples/codes.txt --full North
    Postcode  Prefix  Chute
    N1 9GU    N       North (full) -> Spare
    E1 6AN    "E1 "   East
    E11 1AA   E11     Spare
    SW1A 1AA  SW1     IN CONFLICT
    M1 1AE            NO RULE

    Overflow loops (1):
      East -> West -> East

    Invalid rules, which name an unknown chute (1):
      line 8: N1 -> Nroth

    Prefixes in conflict (1):
      SW1 goes to West on line 12, East on line 13

    Codes with no rule (1):
      M1 1AE

    Rules that never win (2):
      line 8: N1 -> Nroth (its chute is unknown)
      line 11: SW -> West (always beaten by a longer prefix, such as SW1)

    The plan has problems.

It also reports overflows to an unknown chute, and codes that only reach full chutes.

With `--parcels examples/parcels.txt` in place of `--full North`, the report gains a second table
and a last section:

    Chute  Sent  Holds  Capacity
    North  610   400    400 (fills)
    East   30    30     no limit
    West   0     0      no limit
    Spare  20    200    200 (fills)

    ...

    Parcels with nowhere to go (42):
      12 for M1 1AE: no rule
      30 at Spare: no overflow

Sent counts the parcels that rules send straight to a chute, and Holds those that end there. A chute
takes parcels up to its capacity, or none if it's in `--full`, and the rest ride on along its
overflow chain. In a loop they take any room that it has, and the rest are left there. Parcels with
nowhere to go are a problem, but a chute that merely fills isn't. A second `--parcels` is refused, so
join two forecasts into one file.

Parcels for a code that isn't served are a problem too, since the code may have been mangled, as when
a spreadsheet turns `01067` into `1067`. They're still routed and counted, and each such code is
listed with its total, whether or not a rule matches it:

    Forecast codes that aren't served (1):
      500 for 1067

The forecast changes neither the postcode table nor the other sections.

To look at one area, add `--only PREFIX`, as often as you like. The postcode table then has just the
served codes that begin with one of the prefixes:

    $ out/chutecheck examples/plan.txt examples/codes.txt --only e1
    Postcode  Prefix  Chute
    E1 6AN    "E1 "   East
    E11 1AA   E11     Spare
    Showing 2 of 5 codes.

    ...

**The chute table, the lists of problems and the verdict are still those of the whole depot.** A
prefix is read like the text between a rule's quotes, so at a shell `--only "E1 "` leaves out
`E11 1AA`. It's refused if it's blank, has a character that no postcode can have, or begins no served
code.

| Exit code | Meaning |
|-|-|
| 0 | No problems were found. |
| 1 | The report lists problems. |
| 2 | Nothing was checked, because of a wrong argument, an unreadable file, a malformed line or a list or forecast with no postcodes. |
| 3 | The report couldn't be written. |

## The files
All are UTF-8 text. Blank lines are skipped, and so are comments, which begin with `#`. Byte order
marks at the very start of any line are ignored, so files that were saved on Windows can be joined. A
mark anywhere else in a postcode's line is malformed. Each joined file has to end in a line break: if
it ends in a comment without one, the next file's first line becomes part of that comment. A comment
with a mark after its `#` is malformed for that reason, but **nothing warns if the next file has no
mark.**

In CODES and the forecast, a comment's `#` has to be alone, or followed by a tab or any kind of space.
Any other line that begins with `#` is malformed, since it may be a spreadsheet's error, such as
`#N/A` or `#REF!`. PLAN's comments need no space.

**CODES** has one postcode on each line. Pass `-` to read it from standard input. A list with no
postcodes is refused, since that means that an export failed.

A gap is a run of spaces of any kind inside a line. A line of CODES is malformed if it has more than
one gap, or a tab in its gap, so `N1 9GU M1 1AE` is refused. **Two codes with only one gap between
them are still read as one,** since `10115 20095` can't be told from a code such as `114 55`. The
second of them isn't checked.

**PLAN** has these lines, in any order:

| Line | Meaning |
|-|-|
| `chute Spare` | There's a chute named Spare. |
| `chute North overflow Spare` | There's a chute named North, and Spare takes its parcels when it's full. |
| `chute North capacity 400 overflow Spare` | The same, and North holds 400 parcels. The two parts come in either order, or alone. |
| `rule N1 -> North` | Codes that begin with N1 go to North, unless a longer prefix matches. |

A chute's name is one word with no comma or `->`. Its case matters, so `rule N -> north` is invalid if
only North is declared, but declaring two names that differ only in the case of A to Z is malformed.
So is a name with one of Unicode's format characters (category Cf), such as a zero-width space. Most
of them can't be seen, so the message gives the character's number, as in `U+200B`.

An empty plan is checked, and leaves every code with no rule. A capacity is from 1 to 1000000000, in
the digits 0 to 9 alone, and a chute without one has no limit. Without `--parcels`, capacities are
only checked for their form.

**The forecast** has lines such as `N1 9GU,120`. The code follows the rules of CODES, and spaces and
tabs around the comma are ignored. The count is written like a capacity, but may be 0. A repeated
code's counts add up. A forecast with no postcodes is refused.

Postcodes and prefixes are made of the letters A to Z, digits, hyphens and spaces. Case is ignored,
spaces at either end are dropped, and several spaces count as one. **A space inside a code counts,**
so write codes as they're printed on the label. Quotes let a prefix end in a space, or be empty:

| Prefix | `E1 1AA` | `E11 1AA` | `N1 9GU` |
|-|-|-|-|
| `E1` | matches | matches | |
| `E11` | | matches | |
| `"E1 "` or `E1 1` | matches | | |
| `""` | matches | matches | matches |

**Nothing warns about a missing space in CODES.** `E11AA`, meant as `E1 1AA`, goes by the rule for
`E11`, and the plan can still be called fine.

Nor does anything warn about these:
- **A heading in CODES is read as a postcode.** `Postcode` gets a row, and a rule for `PO` that matches
  nothing else is then not listed as never winning.
- **A file that was cut short can pass.** `N1 9GU,500`, cut to `N1 9GU,50`, counts as 50 parcels.
- **A vertical tab ends a comment,** though most editors don't show a new line there. What follows it
  is read as a line of its own.
- **`ü` encoded in two ways makes two names.** `Süd` with one character for its `ü` isn't the same
  chute as `Süd` with a `u` and a combining mark.

## What's proved, and what's tested
The proofs cover what the command works out. Reading your files and wording the report are mostly
only tested, as the last list says.

These are proved for any plan, served codes, full chutes and forecast, once they've been read:
- A code goes by the longest valid prefix that it begins with, whatever order the rules are in.
- A rule that names an unknown chute is listed as invalid, and never routes a parcel.
- The rules listed as conflicting are exactly the valid ones whose equal prefixes disagree, and a
  code that such a prefix wins is given no chute.
- The codes listed as having no rule, and the rules listed as never winning, are exactly those.
- The reason found for a rule that never wins is true. A prefix that's said to beat it is longer,
  and wins a served code that the rule matches.
- Every overflow loop is listed once, with each of its chutes once, and nothing else is called a
  loop. Wherever parcels could ride forever, a loop is listed.
- The overflows listed as unknown are exactly those that name no chute, each once and with its line.
- In the postcode table, a code lands in the first chute along its overflow chain that isn't in
  `--full`. The codes listed as only reaching full chutes are exactly those whose chain has no such
  chute. Neither looks at capacities, so a code's row may name a chute that the forecast fills.
- Each chute's Sent is the number of parcels whose codes the rules send there.
- The Holds and the parcels with nowhere to go add up to the forecast. Each parcel that reaches a
  chute is held, passed to its overflow or listed as left there.
- No chute holds more than its capacity, one that's already full holds nothing, and no parcel passes
  a chute that ends with room.
- Each entry for parcels with nowhere to go is above 0, and its reason is true. If it's for a code,
  it has all of that code's parcels. If it's for a chute or a loop, there's no room left there.
- The forecast codes listed as not served are exactly those that have parcels and aren't served,
  each once and with all of its parcels.
- Sent and Holds don't depend on the order of the lines in any file. So nor does the total with
  nowhere to go.
- A plan is judged fine exactly when every served code lands, every rule is valid and wins some
  served code, no prefixes conflict, every overflow names a chute, there's no loop, and no forecast
  parcel is for a code that isn't served or has nowhere to go.
- Checking the plan and wording the report always end, and can't crash unless memory runs out.

These are proved of the rest of the command:
- Once a file has been split into lines, without its comments and blanks, no line is dropped. PLAN
  gives as many chutes and rules as it has lines, and a forecast gives a code and a count for each
  line. CODES gives each of its codes once, and no others.
- In a plan that's accepted, no two declared chutes differ only in the case of A to Z, and no chute's
  name has `->` or a format character, whether it's declared, an overflow or a rule's chute.
- CODES is malformed exactly when a line has a tab or a second gap inside it, or isn't a postcode.
- The full chutes are exactly those that `--full` names, ignoring spaces around a name. The names
  are refused exactly when one of them isn't a chute.
- There's no report unless at least one postcode was checked. With `--parcels`, there's none unless
  a forecast with a postcode was checked too.
- The codes picked for the postcode table are exactly the served ones that begin with a prefix from
  `--only`, or all of them without it. They keep their order, and where they land.
- The prefixes of `--only` are refused exactly when one isn't well formed or begins no served code.
- Once a plan has been checked, the report is printed and ends with the verdict, and the exit code
  is 0 if the whole plan is fine and 1 if it isn't, with or without `--only`. If writing the report
  fails, it's 3. (A closed pipe, as after `| head`, ends the command with 141 instead, which is only
  tested.)

These are only tested:
- Reading the command line and the files, splitting them into lines, telling which are comments,
  ignoring byte order marks, and what each line means. That includes refusing a second `--parcels`.
- What counts as a well-formed postcode or prefix, and how its case and spaces are treated.
- That good input always gets a report, and what the messages for bad input say.
- That each place where parcels are left is listed once, with a number that doesn't depend on the
  order of the lines.
- The text of the report above its last line: that each row, number and problem is printed, under the
  right heading and in the right order. That includes the line `Showing 2 of 5 codes.`, and that
  `--only` leaves each row's words, the chute table and the lists of problems as they were.

The tests compare the whole report with a separate model's, on generated plans, forecasts and areas, on
pairs of rules with overlapping prefixes, and on every way to link and fill three chutes. The model
sorts parcels one at a time. The tests also read generated files with every kind of space and line
break, with and without byte order marks.

test/large.sh runs 1.8 million codes against 149,000 rules, which takes about 3 seconds and 500 MB.
Each full chute that a code passes adds to that: if every code passes 20, it takes nearly 4 GB.
A forecast for every code adds under 2 seconds and 200 MB, even along a chain of 100,000 chutes, or
350 MB if none of its codes is served.
`--only` adds under a second and 30 MB, even with 80,000 prefixes.

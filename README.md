# chutecheck

chutecheck checks a parcel depot's sort plan before a shift. A sort plan sends each parcel down a chute
according to how its postcode begins, and may give a chute an overflow, which takes its parcels when
it's full. The command shows where each postcode that the depot serves would land, and what's wrong
with the plan. Given a forecast of the shift's parcels, it also shows which chutes will fill.

    chutecheck PLAN CODES [--full CHUTE,...] [--parcels FILE] [--only PREFIX]...

## Checking a plan
Build the command in this folder:

    stet release -o out/chutecheck

It needs two files. PLAN declares the chutes, and has rules that each send a prefix to a chute. A
postcode goes by the longest valid prefix that it begins with. This plan has a few mistakes:

    $ cat examples/plan.txt
    # The early shift, with a few mistakes
    chute North capacity 400 overflow Spare
    chute East overflow West
    chute West overflow East
    chute Spare capacity 200

    rule N -> North
    rule N1 -> Nroth
    rule "E1 " -> East
    rule E11 -> Spare
    rule SW -> West
    rule SW1 -> West
    rule sw1 -> East

CODES lists the postcodes that the depot serves:

    $ cat examples/codes.txt
    N1 9GU
    e1 6an
    E11 1AA
    SW1A 1AA
    M1 1AE

This checks the plan for a shift in which North is already full:

    $ out/chutecheck examples/plan.txt examples/codes.txt --full North
    Postcode  Prefix  Chute
    N1 9GU    N       North (full) -> Spare
    E1 6AN    "E1 "   East
    E11 1AA   E11     Spare
    SW1A 1AA  SW1     IN CONFLICT
    M1 1AE            NO RULE

    Overflow loops (1):
      East -> West -> East

    Invalid rules, which name an unknown chute (1):
      line 8: N1 -> Nroth

    Prefixes in conflict (1):
      SW1 goes to West on line 12, East on line 13

    Codes with no rule (1):
      M1 1AE

    Rules that never win (2):
      line 8: N1 -> Nroth (its chute is unknown)
      line 11: SW -> West (always beaten by a longer prefix, such as SW1)

    The plan has problems.

The report begins with the postcode table, which has one row for each code, even if CODES repeats it.
Then it lists the problems. Besides those above, it finds overflows to an unknown chute, and codes
that only reach full chutes.

An invalid rule never wins and conflicts with no other, so the codes that it matches go by the valid
rules. A conflict is reported even if no served code meets it.

`--full` takes names with commas between them, and ignores spaces around each. It refuses a name that
isn't a chute, even an empty one.

| Exit code | Meaning |
|-|-|
| 0 | No problems were found. |
| 1 | The report lists problems. |
| 2 | Nothing was checked, because of a wrong argument, an unreadable file, a malformed line or a list or forecast with no postcodes. |
| 3 | The report couldn't be written. |

### Seeing which chutes will fill
Give `--parcels` a forecast of the number of parcels for each postcode. The report gains a chute table,
and lists the forecast's problems. The postcode table and the other lists stay as they were, and `...`
stands for what's left out here.

    $ cat examples/parcels.txt
    # The early shift's forecast
    N1 9GU,610
    E1 6AN,30
    E11 1AA,20
    M1 1AE,12

    $ out/chutecheck examples/plan.txt examples/codes.txt --parcels examples/parcels.txt
    ...

    Chute  Sent  Holds  Capacity
    North  610   400    400 (fills)
    East   30    30     no limit
    West   0     0      no limit
    Spare  20    200    200 (fills)

    ...

    Parcels with nowhere to go (42):
      12 for M1 1AE: no rule
      30 at Spare: no overflow

    ...

Sent counts the parcels that rules send straight to a chute, and Holds counts those that end there. A
chute takes parcels up to its capacity, or none if it's in `--full`, and the rest ride on along its
overflow chain. In a loop they take any room that it has, and the rest are left there. Parcels with
nowhere to go are a problem, but a chute that merely fills isn't.

Parcels for a code that isn't served are a problem too, since the code may have been mangled, as when
a spreadsheet turns `01067` into `1067`. They're still routed and counted, and each such code is
listed with its total, whether or not a rule matches it:

    Forecast codes that aren't served (1):
      500 for 1067

### Looking at one area
Add `--only PREFIX`, as often as you like. The postcode table then has just the served codes that
begin with one of the prefixes:

    $ out/chutecheck examples/plan.txt examples/codes.txt --only e1
    Postcode  Prefix  Chute
    E1 6AN    "E1 "   East
    E11 1AA   E11     Spare
    Showing 2 of 5 codes.

    ...

**The chute table, the lists of problems and the verdict are still those of the whole depot.** A
prefix is read like the text between a rule's quotes, so at a shell `--only "E1 "` leaves out
`E11 1AA`. It's refused if it's blank, has a character that no postcode can have, or begins no served
code.

## Writing the files
### PLAN
A plan has these lines, in any order:

| Line | Meaning |
|-|-|
| `chute Spare` | There's a chute named Spare. |
| `chute North overflow Spare` | There's a chute named North, and Spare takes its parcels when it's full. |
| `chute North capacity 400 overflow Spare` | The same, and North holds 400 parcels. The two parts come in either order, or alone. |
| `rule N1 -> North` | Codes that begin with N1 go to North, unless a longer prefix matches. |

A chute's name is one word. Its case matters, so `rule N -> north` is invalid if only North is
declared. A chute without a capacity has no limit, and without `--parcels`, capacities are only checked
for their form. An empty plan is checked, and leaves every code with no rule.

### CODES
CODES has one postcode on each line. Pass `-` to read it from standard input.

In postcodes and prefixes, case is ignored, spaces at either end are dropped, and several spaces count
as one. **A space inside a code counts,** so write codes as they're printed on the label. Quotes let a
prefix end in a space, or be empty:

| Prefix | `E1` | `E1 1AA` | `E11 1AA` | `N1 9GU` |
|-|-|-|-|-|
| `E1` | matches | matches | matches | |
| `E11` | | | matches | |
| `"E1 "` or `E1 1` | | matches | | |
| `""` | matches | matches | matches | matches |

### The forecast
The forecast has lines such as `N1 9GU,120`. The code follows the rules of CODES, and spaces and tabs
around the comma are ignored. A repeated code's counts add up.

### Comments and joined files
Every file may have blank lines, and comments, which begin with `#`. In CODES and the forecast, the `#`
has to be alone, or followed by a tab or any kind of space. Any other line there that begins with `#`
is malformed, since it may be a spreadsheet's error, such as `#N/A` or `#REF!`. PLAN's comments need no
space.

Files that were saved on Windows often begin with an invisible byte order mark. Marks at the very
start of any line are ignored, so such files can be joined, as long as each ends in a line break. A
comment with a mark after its `#` is malformed, since it may have swallowed the next file's first line.
A mark anywhere else in a postcode's line is malformed too.

## Limits
### What it accepts
- Every file has to be UTF-8 text.
- Postcodes and prefixes can only have the letters A to Z, digits, hyphens and spaces.
- A code in CODES or the forecast can have one gap at most, which is a run of spaces of any kind but a
  tab. So the line `N1 9GU M1 1AE` is refused.
- CODES and the forecast each need at least one postcode, since an empty one means that an export
  failed.
- A chute's name can't have a comma, `->` or a control character. Nor can it have one of Unicode's
  format characters (category Cf), such as a zero-width space. Most of those can't be seen, so the
  message gives the character's number, as in `U+200B`.
- Two declared chutes can't differ only in the case of A to Z.
- A capacity is from 1 to 1000000000, and a count is from 0 to 1000000000. Both are written in the
  digits 0 to 9 alone. There's no limit on what the counts add up to.
- A second `--parcels` is refused, so join two forecasts into one file.

### What it doesn't warn about
- **A missing space changes a code.** `E11AA`, meant as `E1 1AA`, goes by the rule for `E11`, and the
  plan can still be called fine. Nothing checks that PLAN and CODES space their codes alike.
- **Two codes with only one gap between them are read as one,** since `10115 20095` can't be told from
  a code such as `114 55`. The second of them isn't checked.
- **A heading in CODES is read as a postcode.** `Postcode` gets a row, and a rule for `PO` that matches
  nothing else is then not listed as never winning.
- **A file that was cut short can pass.** `N1 9GU,500`, cut to `N1 9GU,50`, counts as 50 parcels.
- **Joining files can hide a line.** If one ends in a comment with no line break, the next one's first
  line becomes part of that comment. That's only noticed if the next file has a byte order mark.
- **A vertical tab ends a comment,** though most editors don't show a new line there. What follows it
  is read as a line of its own.
- **`ü` encoded in two ways makes two names.** `Süd` with one character for its `ü` isn't the same
  chute as `Süd` with a `u` and a combining mark.

### Time and memory
test/large.sh runs 1.8 million codes against 149,000 rules, which takes about 3 seconds and 500 MB.
- Each full chute that a code passes adds to that. If every code passes 20, it takes nearly 4 GB.
- A forecast for every code adds under 2 seconds and 200 MB, even along a chain of 100,000 chutes, or
  350 MB if none of its codes is served.
- `--only` adds under a second and 30 MB, even with 80,000 prefixes.

## What's proved, and what's tested
The proofs cover what the command works out. Reading your files and wording the report are mostly
only tested, as the last list says.

### Proved of the check
These hold for any plan, served codes, full chutes and forecast, once they've been read.

For the routes and the rules:
- A code goes by the longest valid prefix that it begins with, whatever order the rules are in.
- A rule that names an unknown chute is listed as invalid, and never routes a parcel.
- The rules listed as conflicting are exactly the valid ones whose equal prefixes disagree, and a
  code that such a prefix wins is given no chute.
- The codes listed as having no rule, and the rules listed as never winning, are exactly those.
- The reason found for a rule that never wins is true. A prefix that's said to beat it is longer,
  and wins a served code that the rule matches.

For the overflows:
- Every overflow loop is listed once, with each of its chutes once, and nothing else is called a
  loop. Wherever parcels could ride forever, a loop is listed.
- The overflows listed as unknown are exactly those that name no chute, each once and with its line.
- In the postcode table, a code lands in the first chute along its overflow chain that isn't in
  `--full`. The codes listed as only reaching full chutes are exactly those whose chain has no such
  chute. Neither looks at capacities, so a code's row may name a chute that the forecast fills.

For the forecast:
- Each chute's Sent is the number of parcels whose codes the rules send there.
- The Holds and the parcels with nowhere to go add up to the forecast. Each parcel that reaches a
  chute is held, passed to its overflow or listed as left there.
- No chute holds more than its capacity, one that's already full holds nothing, and no parcel passes
  a chute that ends with room.
- Each entry for parcels with nowhere to go is above 0, and its reason is true. If it's for a code,
  it has all of that code's parcels. If it's for a chute or a loop, there's no room left there.
- The forecast codes listed as not served are exactly those that have parcels and aren't served,
  each once and with all of its parcels.
- Sent and Holds don't depend on the order of the lines in any file. So nor does the total with
  nowhere to go.

For the verdict:
- A plan is judged fine exactly when every served code lands, every rule is valid and wins some
  served code, no prefixes conflict, every overflow names a chute, there's no loop, and no forecast
  parcel is for a code that isn't served or has nowhere to go.
- Checking the plan and wording the report always end, and can't crash unless memory runs out.

### Proved of the rest of the command
- Once a file has been split into lines, without its comments and blanks, no line is dropped. PLAN
  gives as many chutes and rules as it has lines, and a forecast gives a code and a count for each
  line. CODES gives each of its codes once, and no others.
- In a plan that's accepted, no two declared chutes differ only in the case of A to Z, and no chute's
  name has `->` or a format character, whether it's declared, an overflow or a rule's chute.
- CODES is malformed exactly when a line has a tab or a second gap inside it, isn't a postcode, or
  was found to be a malformed comment.
- The full chutes are exactly those that `--full` names, ignoring spaces around a name. The names
  are refused exactly when one of them isn't a chute.
- There's no report unless at least one postcode was checked. With `--parcels`, there's none unless
  a forecast with a postcode was checked too.
- The codes picked for the postcode table are exactly the served ones that begin with a prefix from
  `--only`, or all of them without it. They keep their order, and where they land.
- The prefixes of `--only` are refused exactly when one isn't well formed or begins no served code.
- Once a plan has been checked, the report is printed and ends with the verdict, and the exit code
  is 0 if the whole plan is fine and 1 if it isn't, with or without `--only`. If writing the report
  fails, it's 3. (A closed pipe, as after `| head`, ends the command with 141 instead, which is only
  tested.)

### Only tested
These have tests, but no proof:
- Reading the command line and the files, splitting them into lines, telling which are comments and
  which of those are malformed, ignoring byte order marks, and what each line means. That includes
  refusing a second `--parcels`.
- What counts as a well-formed postcode or prefix, and how its case and spaces are treated.
- That good input always gets a report, and what the messages for bad input say.
- That each place where parcels are left is listed once, with a number that doesn't depend on the
  order of the lines.
- The text of the report above its last line: that each row, number and problem is printed, under the
  right heading and in the right order. That includes the line `Showing 2 of 5 codes.`, and that
  `--only` leaves each row's words, the chute table and the lists of problems as they were.

The tests compare the whole report with a separate model's, on generated plans, forecasts and areas, on
pairs of rules with overlapping prefixes, and on every way to link and fill three chutes. The model
sorts parcels one at a time. The tests also read generated files with every kind of space and line
break, with and without byte order marks.

# Notes

## Open questions about the spec
None.

## Rules that must always hold
1. A code goes by the longest valid prefix that it begins with, whatever order the rules are in.
2. A rule that names an unknown chute is reported, and never routes a parcel.
3. Equal prefixes that disagree are reported, and neither is quietly picked. A code that they win
   goes nowhere, and doesn't fall to a shorter prefix.
4. These lists are exact: codes with no rule, codes that only reach full chutes, unknown overflows,
   rules that never win, and forecast codes that aren't served. The reason given for a rule that
   never wins is true. A code that isn't in CODES is listed if its counts add up to more than 0, once
   and with all of its parcels.
5. Every overflow loop is shown once, with each of its chutes once, even if no chute is full. Nothing
   else is called a loop.
6. A parcel lands in the first chute with room along its overflow chain. So no chute holds more than
   its capacity, one in `--full` holds nothing, and no parcel passes a chute that ends with room.
7. Every forecast parcel is counted exactly once: in one chute's Holds, or as having nowhere to go.
   The numbers don't depend on the order of the lines in any file.
8. A plan is called fine, with exit code 0, exactly when it has none of the problems in rules 2 to 5
   and every forecast parcel lands. So it's never called fine while a served code has nowhere to
   land, or while a forecast that the command line names went unread.
9. Capacities and the forecast never change the postcode table, or any list of problems but
   "Forecast codes that aren't served" and "Parcels with nowhere to go".
10. Prefixes that `--only` accepts change nothing but the postcode table. It has a row for each served
    code that begins with one of them, once and in the order of CODES, and for no other. A row says
    the same as without `--only`, apart from its padding.
11. A report is only printed if CODES has at least one postcode, and no line with a tab or a second
    gap inside its code. The same goes for the forecast, if there is one.
12. Byte order marks at the start of a line never change the report or the exit code.
13. A line that begins with `#` is malformed if it has a byte order mark after the `#`. In CODES and
    the forecast, it's also malformed unless the `#` is alone, or followed by a tab or any kind of
    space.
14. No two declared chutes differ only in the case of A to Z. No chute's name has `->` or one of
    Unicode's format characters (category Cf), whether it's declared, an overflow or a rule's chute.

## Other rules that a user would notice
### In the report
- Codes are shown in the order of CODES. Forecast codes that aren't served are listed in the order of
  their first lines, even if such a line's count is 0.
- Rules that share a code's longest valid prefix all count as winning it, whether they agree or
  conflict. So repeating a rule isn't a problem.
- If several prefixes beat a rule, the one named after "such as" is the first in ASCII order.
- Loops are found by following the chutes in the order they're declared. Each is shown from the chute
  where it's first entered, and without the chutes that only lead into it. A chute that overflows to
  itself is a loop.
- In both tables, a cell of more than 20 characters sticks out of its column.

### In the input
- Lines may end in LF, CR LF or CR, or in any other Unicode line break (VT, FF, NEL, LS or PS). Line
  numbers only count the first three, as most text editors do. A CR and an LF with a byte order mark
  between them end two lines, as an editor shows them.
- A comment needs a line of its own, since `#` may be part of a chute's name. A zero-width space
  doesn't count as the space after a `#`.
- The words `chute`, `capacity`, `overflow` and `rule` may be in any case, and may be chutes' names.
- Declaring a chute twice is a malformed line, even if the two agree. If they differ in case, the
  message gives the first one's name and line. A line that's malformed declares nothing.
- A capacity or a count may have leading zeros.
- A forecast's line is split at its first comma, so `N1 9GU,1,200` has a bad count. Spaces of any
  kind may surround that comma.
- The argument after `--only` is always its prefix, even if it begins with a hyphen, as a code may.
  An empty one is refused as blank, although a rule's `""` matches every code.

### Which mistake is reported
- A repeated `--parcels` is refused before any file is read, even if it names the same file.
- Mistakes in PLAN come next, then those in `--full`, then those in CODES, then those in the forecast,
  then those in `--only`. Only the first of these that has any is reported, and later files aren't
  read.
- All the malformed lines of a file are reported together. So are all the refused prefixes of
  `--only`, in the order they were typed.
- A list or a forecast that only has malformed lines is refused for those, and not for having no
  postcodes.
- A line that begins with `#` is reported for a byte order mark before a missing space.
- A chute's name is reported for its first format character, or else for a comma or a control
  character, or else for `->`.
- A code is reported for a forbidden gap before a forbidden character, and a forecast's line for its
  code before its count.

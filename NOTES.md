# Notes

## Open questions about the spec
None.

## Rules that must always hold
1. A code goes by the longest valid prefix that it begins with, whatever order the rules are in.
2. A rule that names an unknown chute is reported, and never routes a parcel.
3. Equal prefixes that disagree are reported, and neither is quietly picked.
4. The lists of codes with no rule, codes that only reach full chutes, unknown overflows and rules
   that never win are exact, and the reason given for a rule that never wins is true.
5. Every overflow loop is shown once, with each of its chutes once, even if no chute is full. Nothing
   else is called a loop.
6. A parcel lands in the first chute with room along its overflow chain, and never in a full one.
7. A plan is called fine, with exit code 0, exactly when it has none of these problems and every
   forecast parcel is for a served code and lands. So it's never called fine while a served code has
   nowhere to land.
8. A report is only printed if CODES has at least one postcode, and no line with a tab or a second
   gap inside its code. The same goes for the forecast, if there is one.
9. Byte order marks at the start of a line never change the report or the exit code.
10. In every file, a comment with a byte order mark after its `#` is a malformed line.
11. Every forecast parcel is counted exactly once: in one chute's Holds, or as having nowhere to go.
12. No chute holds more than its capacity, one in `--full` holds nothing, and no parcel passes a
    chute that ends with room.
13. The numbers of parcels don't depend on the order of the lines in any file.
14. Capacities and the forecast never change the postcode table, or any list of problems but
    "Forecast codes that aren't served" and "Parcels with nowhere to go".
15. With `--only`, the postcode table has a row for each served code that begins with one of the
    prefixes, once and in the order of CODES, and for no other.
16. A row says the same with `--only` as without it, apart from its padding.
17. Prefixes that `--only` accepts never change the chute table, a list of problems, the verdict or
    the exit code.
18. A plan is never called fine while a forecast that the command line names went unread.
19. "Forecast codes that aren't served" has exactly the codes that aren't in CODES and whose counts
    add up to more than 0, each once and with all of its parcels.
20. In CODES and the forecast, a line that begins with `#` is malformed unless the `#` is alone, or
    followed by a tab or any kind of space.
21. No two declared chutes differ only in the case of A to Z.
22. No chute's name has `->` or one of Unicode's format characters (category Cf), whether it's
    declared, an overflow or a rule's chute.

## Other rules that a user would notice
- The space inside a code counts, so `E11AA` isn't `E1 1AA`, and a bare `E1` doesn't match `"E1 "`.
  Nothing warns if PLAN and CODES space codes differently.
- A code whose longest valid prefix is in conflict goes nowhere, and is shown as a conflict. It
  doesn't fall to a shorter prefix.
- An invalid rule doesn't conflict with a valid one that has the same prefix. The valid one routes
  the code.
- Rules that share a code's longest valid prefix all count as winning it, whether they agree or
  conflict.
- Codes are shown in the order of their file. One that's served twice is shown once.
- An invalid rule is also listed as never winning, and its codes fall to a shorter valid prefix.
- If several prefixes beat a rule, the one named after "such as" is the first in ASCII order.
- A conflict is reported even if no served code meets it. Repeating a rule isn't a problem.
- A loop is shown without the chutes that only lead into it. A chute that overflows to itself is one.
- Loops are found by following the chutes in the order they're declared, and each is shown from the
  chute where it's first entered.
- Declaring a chute twice is a malformed line, even if the two agree. If they differ in case, the
  message gives the first one's name and line. A line that's malformed declares nothing.
- A name with several faults is reported for its first format character, or else for a comma or a
  control character, or else for `->`.
- All the malformed lines of a file are reported together. CODES isn't read until PLAN is well formed.
- A repeated `--parcels` is refused before any file is read, even if it names the same file.
- Mistakes in PLAN come first, then those in `--full`, then those in CODES, then those in the
  forecast, then those in `--only`. Only the first of these that has any is reported. A list or a
  forecast that only has malformed lines is refused for those, and not for having no postcodes.
- A line of CODES that has both a forbidden gap and a forbidden character is reported for the gap.
- A forecast's line is split at its first comma, so `N1 9GU,1,200` has a bad count. Spaces of any
  kind may surround that comma. If both the code and the count are bad, the code is reported.
- Forecast codes that aren't served are listed in the order of their first lines, even if such a
  line's count is 0.
- A capacity or a count may have leading zeros. The limit of 1000000000 is on each line's count, and
  there's none on what they add up to.
- In both tables, a cell of more than 20 characters sticks out of its column.
- Spaces around a name in `--full` are ignored. An unknown or empty name is refused, with exit code 2.
- An empty `--only ""` is blank, and is refused, although a rule's `""` matches every code.
- All the refused prefixes of `--only` are reported together, in the order they were typed.
- The argument after `--only` is always its prefix, even if it begins with a hyphen, as a code may.
- A line that begins with `#` and has a byte order mark after it is reported for the mark, even if it
  also lacks its space. A zero-width space doesn't count as a space.
- A comment needs a line of its own, since `#` may be part of a chute's name.
- The words `chute`, `capacity`, `overflow` and `rule` may be in any case, and may be chutes' names.
- Lines may end in LF, CR LF or CR, or in any other Unicode line break (VT, FF, NEL, LS or PS). Line
  numbers only count the first three, as most text editors do.
- A CR and an LF with a byte order mark between them end two lines, as an editor shows them.

# Notes

## Open questions about the spec
1. **Does the space inside a postcode count?** The spec leaves it to the builder. Here it does,
   because without it `E1 1AA` would begin with `E11` and go down another district's chute. The
   price is that `E11AA` isn't the same code as `E1 1AA`, so both files have to space codes alike.
   Nothing warns if they don't: `E11AA` goes down E11's chute, and the plan can still be called fine.
   Likewise a bare district `E1` doesn't match `"E1 "`. A warning would need the codes' format.
2. **Where does a code go if its longest prefix is in conflict?** Here, nowhere: it's shown as a
   conflict. Picking one rule would depend on their order, and a shorter prefix mustn't win.
3. **Does an invalid rule conflict with a valid one that has the same prefix?** Here it doesn't. It's
   reported as invalid, and the valid one routes the code.
4. **Do rules that tie "never win"?** Here, rules that share a code's longest valid prefix all count
   as winning it, whether they agree or conflict. So nobody is told to delete a rule that's needed.

## Rules that must always hold
1. A code goes by the longest valid prefix that it begins with, whatever order the rules are in.
2. A rule that names an unknown chute is reported, and never routes a parcel.
3. Equal prefixes that disagree are reported, and neither is quietly picked.
4. The lists of codes with no rule, codes that only reach full chutes, unknown overflows and rules
   that never win are exact, and the reason given for a rule that never wins is true.
5. Every overflow loop is shown once, with each of its chutes once, even if no chute is full. Nothing
   else is called a loop.
6. A parcel lands in the first chute with room along its overflow chain, and never in a full one.
7. A plan is called fine, with exit code 0, exactly when it has none of these problems. So it's never
   called fine while a served code has nowhere to land.
8. A report is only printed if CODES has at least one postcode, and no line with a tab or a second
   gap inside its code.
9. Byte order marks at the start of a line never change the report or the exit code.

## Other rules that a user would notice
- Codes are shown in the order of their file. One that's served twice is shown once.
- An invalid rule is also listed as never winning, and its codes fall to a shorter valid prefix.
- If several prefixes beat a rule, the one named after "such as" is the first in ASCII order.
- A conflict is reported even if no served code meets it. Repeating a rule isn't a problem.
- A loop is shown without the chutes that only lead into it. A chute that overflows to itself is one.
- Loops are found by following the chutes in the order they're declared, and each is shown from the
  chute where it's first entered.
- Declaring a chute twice is a malformed line, even if the two agree.
- All the malformed lines of a file are reported together. CODES isn't read until PLAN is well formed.
- Mistakes in PLAN come first, then those in `--full`, then those in CODES. A list that only has
  malformed lines is refused for those, and not for having no postcodes.
- A line of CODES that has both a forbidden gap and a forbidden character is reported for the gap.
- Spaces around a name in `--full` are ignored. An unknown or empty name is refused, with exit code 2.
- A comment needs a line of its own, since `#` may be part of a chute's name.
- The words `chute`, `overflow` and `rule` may be in any case.
- Lines may end in LF, CR LF or CR, or in any other Unicode line break (VT, FF, NEL, LS or PS). Line
  numbers only count the first three, as most text editors do.
- A CR and an LF with a byte order mark between them end two lines, as an editor shows them.

# chutecheck

Checks a parcel depot's sort plan before a shift. It shows where each served postcode would land,
and what's wrong with the plan.

    chutecheck PLAN CODES [--full CHUTE,...]

Build it with `stet release -o out/chutecheck`, and try it on a plan that has a few mistakes:

    $ out/chutecheck examples/plan.txt examples/codes.txt --full North
    Postcode  Prefix  Chute
    N1 9GU    N       North (full) -> Spare
    E1 6AN    "E1 "   East
    E11 1AA   E11     Spare
    SW1A 1AA  SW1     IN CONFLICT
    M1 1AE            NO RULE

    Overflow loops (1):
      East -> West -> East

    Invalid rules, which name an unknown chute (1):
      line 8: N1 -> Nroth

    Prefixes in conflict (1):
      SW1 goes to West on line 12, East on line 13

    Codes with no rule (1):
      M1 1AE

    Rules that never win (2):
      line 8: N1 -> Nroth (its chute is unknown)
      line 11: SW -> West (always beaten by a longer prefix, such as SW1)

    The plan has problems.

It also reports overflows to an unknown chute, and codes that only reach full chutes.

| Exit code | Meaning |
|-|-|
| 0 | No problems were found. |
| 1 | The report lists problems. |
| 2 | Nothing was checked, because of a wrong argument, an unreadable file or a malformed line. |
| 3 | The report couldn't be written. |

## The files
Both are UTF-8 text. Blank lines are skipped, and so are lines that begin with `#`.

**CODES** has one postcode on each line. Pass `-` to read it from standard input.

**PLAN** has these lines, in any order:

| Line | Meaning |
|-|-|
| `chute Spare` | There's a chute named Spare. |
| `chute North overflow Spare` | There's a chute named North, and Spare takes its parcels when it's full. |
| `rule N1 -> North` | Codes that begin with N1 go to North, unless a longer prefix matches. |

A chute's name is one word with no comma, and its case matters.

Postcodes and prefixes are made of the letters A to Z, digits, hyphens and spaces. Case is ignored,
spaces at either end are dropped, and several spaces count as one. **A space inside a code counts,**
so write codes as they're printed on the label. Quotes let a prefix end in a space, or be empty:

| Prefix | `E1 1AA` | `E11 1AA` | `N1 9GU` |
|-|-|-|-|
| `E1` | matches | matches | |
| `E11` | | matches | |
| `"E1 "` or `E1 1` | matches | | |
| `""` | matches | matches | matches |

## What's proved, and what's tested
These are proved of the findings, for any plan, served codes and full chutes, once they've been read:
- A code goes by the longest valid prefix that it begins with, whatever order the rules are in.
- A rule that names an unknown chute is listed as invalid, and never routes a parcel.
- The rules listed as conflicting are exactly the valid ones whose equal prefixes disagree, and a
  code that such a prefix wins is given no chute.
- The codes listed as having no rule, and the rules listed as never winning, are exactly those.
- Every loop that's listed is real, and wherever parcels could ride forever, a loop is listed.
- A parcel lands in the first chute with room along its overflow chain, if there is one. Following
  the chain always ends.
- A plan isn't judged fine while a served code has nowhere to land.

These are only tested: reading the files and the command line, the handling of case and spaces,
turning the findings into the printed report and the exit code, the reason given for a rule that
never wins, that each loop is listed only once, and the lists of unknown overflows and of codes that
only reach full chutes. One test compares the whole command with a separate model on generated plans.

test/large.sh runs 1.8 million codes against 149,000 rules, which takes about 3 seconds and 500 MB.

# Reviews

## 2027-01-06, at f84fdad
One bug was found.

### Bug: a second `--parcels` drops the first forecast, and the plan is called fine
| File | Lines |
|-|-|
| plan.txt | `chute North capacity 400` and `rule N -> North` |
| codes.txt | `N1 9GU` |
| a.txt | `N1 9GU,500` |
| b.txt | `N1 9GU,10` |

    chutecheck plan.txt codes.txt --parcels a.txt --parcels b.txt

**The right answer** is to refuse the second `--parcels` with exit code 2, since the usage line allows
one, or else to count both files: North is sent 510, 110 have nowhere to go, and the exit code is 1.
NOTES.md says that every forecast parcel is counted (rule 11), and that a plan is only fine if they
all land (rule 7). A supervisor with two forecasts may well type this, since the other two options
add up when they're repeated. No document says that the last one wins.

**The program** prints `North  10    10     400` and `No problems found.`, and exits with 0. Nothing
mentions a.txt or its 500 parcels. With the two options swapped, it exits with 1. If the first file
doesn't exist, it still exits with 0, where README.md gives 2 for an unreadable file.

### For the owner to decide
These follow README.md and NOTES.md, but could hurt a user. Each was tried.

1. **Should the report mention forecast codes that aren't served?** If a rule matches one, it's shown
   nowhere, so a mistake in the forecast can't be seen. With rules for `"E1 "` and `E11`, the line
   `E11AA,500`, meant as `E1 1AA`, is counted on E11's chute. The plan is called fine, though E1's
   chute only holds 100. With a rule for `""`, a spreadsheet's `Total,5` row is counted as parcels.
2. **Should a spreadsheet's error cell pass as a comment?** `#N/A,500` in the forecast drops 500
   parcels, and `#N/A` or `#REF!` in CODES drops a code. The plan is called fine.
3. **Should a list or forecast with no last line break get a warning?** `N1 9GU,500`, cut short to
   `N1 9GU,50`, is called fine for a chute of 400. Joining files in that state can hide a line too:
   `10115` and `20095` become the one code `1011520095`, and a closing `# end` swallows the next
   forecast's `N1 9GU,500`. Both are called fine. A ticket has accepted the comment's case, as it has
   `10115 20095` on one line, which still passes as one code.
4. **Should chutes' names that look the same be told apart?** `chute A` with a zero-width space or a
   byte order mark after the A makes `rule 0 -> A` invalid, for no reason that can be seen. So does
   `Süd` with its `ü` encoded in two ways. The plan isn't called fine.
5. **Should `--only` shorten the lists of problems?** This is the open question in NOTES.md.
   `--only LS6` lists an `M1 1AE` that has no rule, and exits with 1. That's the safer reading.
6. **Is the memory for long chains of full chutes acceptable?** `--only` doesn't avoid it. To show 18
   of 1.8 million codes that each pass 20 full chutes took 6 seconds and 1.9 GB. A depot of 23,000
   codes that each pass 200 took under a second and 320 MB.

### What else was tried, with no bug found
- The 24 given cases, and 12,000 random depots against a model written for this review. The whole
  report and the exit code matched, with conflicts, loops, capacities, `--full`, `--parcels` and
  `--only` together, and with mixed case, spaces, line ends and byte order marks.
- `--only` with blanks, quotes, commas, hyphens, tabs, control characters and bytes that aren't UTF-8.
- Chutes named like keywords or with `->` or `#`, prefixes that end in a hyphen, odd numbers, header
  rows, UTF-16, swapped files, the same content twice, a link, a folder, the report piped back in, and
  closed or full output.
- 1.8 million codes that were all malformed, all in conflict or all on one line, 200,000 loops, and
  40,000 refused prefixes. None took over 10 seconds.

## 2027-01-06, a second review, at 2283f7c
No new bug was found. The bug above, with a second `--parcels`, is still there.

### For the owner to decide
These follow README.md and NOTES.md, but could hurt a user. Each was tried, and each plan got
`No problems found.` and exit code 0. The numbers go on from the first review's.

7. **Should a chute that no rule or overflow names be mentioned?** A spare chute is harmless, but a
   slip in a `chute` line also makes one, and what the line meant is lost.
   - With `chute East overflow West` and `chute West`, the line `chute West->East` declares a chute of
     that name, so the loop that was meant isn't shown.
   - With `chute North` and `chute north`, `--full north` is accepted, and codes still land in North.
     So they do if the two names differ only by a zero-width space, which adds to question 4.
8. **Should a heading in CODES pass as a postcode?** It does if a rule matches it, and it can then hide
   a rule that never wins. With `N1 9GU` as the only code, `rule PO -> North` is listed as never
   winning. Put a spreadsheet's `Postcode` heading above that code, and it isn't. The only sign is a
   row for `POSTCODE`.
9. **Should a vertical tab end a comment?** NOTES.md says that it ends a line, though most editors
   don't count it as one. `# switched off:`, a vertical tab and `rule N -> A` look like one comment
   there, but the rule routes codes.

Question 1 matters more than its examples suggest, since it needs no typing mistake. A spreadsheet
drops leading zeros, and turns `01067,500` into `1067,500`. With rules for `01` and `10`, all 500
parcels are counted on the chute for `10`, and the plan is called fine, though the chute for `01` only
holds 100. Likewise, a forecast by district, `E1,500`, misses the rule for `"E1 "` and goes by `E`.

### What else was tried, with no bug found
- The command line: empty, missing, joined and mistyped options, extra files, `--full A, B` without
  quotes, a chute that begins with a hyphen, and `-h`, `--help`, `--` or `--full` as a prefix.
- Files and streams: named and non-blocking pipes, input that comes a byte at a time, a terminal,
  closed input, standard input as both files, odd file names, and CODES replaced during 200 runs.
  Also a reader that waits a minute, a limit on the report's size, and signals while reading and
  writing. No run that was cut short exited with 0 or 1.
- Every Unicode character but the line breaks, inside a code, a prefix, a count and a chute's name.
- Slips such as `-->`, `N1-N5`, curly quotes and a comment after a capacity, as well as quoted
  CSV, numbers past 32 and 64 bits, and a forecast of 200 trillion parcels.
- 5,000 randomly damaged copies of the example files. None crashed, and the programs from `stet build`
  and `stet release` gave the same answers.
- Large plans: 1.8 million rules that were all different, all invalid or all on one prefix, and 300,000
  chutes feeding a chain of 300,000. None took 9 seconds. For question 6, a depot of 23,000 codes that
  each circle 1,000 full chutes took 5 seconds and 1.8 GB.
- README.md's examples, and its figures for test/large.sh's plan, with a forecast and with `--only`.

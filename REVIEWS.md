# Reviews

## 2027-01-06, at ada6294
**No bug found.** Some gaps could hurt a user, and are listed below for the owner.

### What I tried
All of it was on the built program.
- 48,000 cards against a model written for this review, with and without `--until`. They had doses
  near both ends of their protection, ties, month ends, leap years, and the years 0001 and 9999.
  All 140,307 report lines agreed, and the option changed no other column, message or exit code.
- 300,000 cards and 5,000 rules files, damaged with stray line breaks, invisible characters and
  bytes that aren't UTF-8. Nothing crashed, and tidying the tidy output changed no byte of it.
- Odd numbers and comments in the rules, wrong options, UTF-16, CR-only files and joined files.
- A card cut off at every byte, a file replaced or emptied while it's read, the output as an input
  through links, a full disk, closed streams, and piping the program into itself.
- A million cards, doses, faults or requirements, and a line of 100 MB. None took over 3 seconds.

### Gaps for the owner to decide, worst first
README.md or NOTES.md allows each of these. The cards below have an intake date of 2026-03-14.

1. **A stray line break after a comma in the rules can report an unvaccinated animal as covered.**
   The rules are `rabies, 36, 21,` then a lone CR and `lepto, 12, 0`, which an editor may show as
   two lines. For a card whose only dose is `lepto, 2025-06-01, day`, the whole report is one line,
   `rabies` `covered`, and the exit code is 0. NOTES.md asks about this, but the harm is more than
   the lost requirement: its doses count for the one before. Should the line be bad, as a comment is?
2. **A late vaccination can pass in silence.** A card with `vacination: rabies, 2027-01-01` comes
   out with no warning, and exits with 0. So does one with `x-a: b`, a lone CR and
   `vacination: rabies, 2027-01-01, day`, or with `animal: Rex vaccination: rabies, 2027-01-01, day`,
   where two lines ran together. Should these get a warning?
3. **A card file can be emptied with no message.** `cards < a.txt > a.txt` and
   `cards a.txt 2> a.txt` both exit with 0, though the shell has wiped the cards.
   `cards < a.txt >> a.txt` doubles them, and exits with 0. Should standard input and standard error
   be checked as a named input and standard output are?
4. **A vaccinated animal can be `missing`, with no hint why.** With the rule
   `distemper, 12, 7, DHPP # the combined shot`, the comment is part of the name, so a DHPP dose
   doesn't count. Nor does a dose whose name has a zero-width space, or any dose if the VACCINE
   follows a byte-order mark, as when two rules files are joined. Should such names be refused?
5. **`--until` can give no date for a covered animal.** With `rabies, 18, 21`, a dose of `2025` is
   `covered` until `-`. That's so even if the card goes on to give a dose of `2025-01-01`, since the
   first of a tie decides. NOTES.md asks what to show.
6. **`--until` ignores a booster that's still in its wait.** With `rabies, 12, 21` and doses on
   2025-03-20 and 2026-03-10, the line is `covered` until 2026-03-20. Staff who book from the report
   could repeat a booster that was given four days before intake.

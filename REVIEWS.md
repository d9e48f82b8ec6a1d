# Reviews

## 2027-01-06, at ada6294
**No bug found.** Some gaps could hurt a user, and are listed below for the owner.

### What I tried
All of it was on the built program.
- 48,000 cards against a model written for this review, with and without `--until`. They had doses
  near both ends of their protection, ties, month ends, leap years, and the years 0001 and 9999.
  All 140,307 report lines agreed, and the option changed no other column, message or exit code.
- 300,000 cards and 5,000 rules files, damaged with stray line breaks, invisible characters and
  bytes that aren't UTF-8. Nothing crashed, and tidying the tidy output changed no byte of it.
- Odd numbers and comments in the rules, wrong options, UTF-16, CR-only files and joined files.
- A card cut off at every byte, a file replaced or emptied while it's read, the output as an input
  through links, a full disk, closed streams, and piping the program into itself.
- A million cards, doses, faults or requirements, and a line of 100 MB. None took over 3 seconds.

### Gaps for the owner to decide, worst first
README.md or NOTES.md allows each of these. The cards below have an intake date of 2026-03-14.

1. **A stray line break after a comma in the rules can report an unvaccinated animal as covered.**
   The rules are `rabies, 36, 21,` then a lone CR and `lepto, 12, 0`, which an editor may show as
   two lines. For a card whose only dose is `lepto, 2025-06-01, day`, the whole report is one line,
   `rabies` `covered`, and the exit code is 0. NOTES.md asks about this, but the harm is more than
   the lost requirement: its doses count for the one before. Should the line be bad, as a comment is?
2. **A late vaccination can pass in silence.** A card with `vacination: rabies, 2027-01-01` comes
   out with no warning, and exits with 0. So does one with `x-a: b`, a lone CR and
   `vacination: rabies, 2027-01-01, day`, or with `animal: Rex vaccination: rabies, 2027-01-01, day`,
   where two lines ran together. Should these get a warning?
3. **A card file can be emptied with no message.** `cards < a.txt > a.txt` and
   `cards a.txt 2> a.txt` both exit with 0, though the shell has wiped the cards.
   `cards < a.txt >> a.txt` doubles them, and exits with 0. Should standard input and standard error
   be checked as a named input and standard output are?
4. **A vaccinated animal can be `missing`, with no hint why.** With the rule
   `distemper, 12, 7, DHPP # the combined shot`, the comment is part of the name, so a DHPP dose
   doesn't count. Nor does a dose whose name has a zero-width space, or any dose if the VACCINE
   follows a byte-order mark, as when two rules files are joined. Should such names be refused?
5. **`--until` can give no date for a covered animal.** With `rabies, 18, 21`, a dose of `2025` is
   `covered` until `-`. That's so even if the card goes on to give a dose of `2025-01-01`, since the
   first of a tie decides. NOTES.md asks what to show.
6. **`--until` ignores a booster that's still in its wait.** With `rabies, 12, 21` and doses on
   2025-03-20 and 2026-03-10, the line is `covered` until 2026-03-20. Staff who book from the report
   could repeat a booster that was given four days before intake.

## 2027-01-06, second review, at ac18272
**No bug found.** There are more gaps for the owner, numbered on from those above.

### What I tried
I looked where the first review didn't, all on the built program.
- Cards typed at a terminal, or sent through a socket, a named pipe or a non-blocking pipe. Readers
  and writers that stall for 70 seconds, signals in the middle of a card, a limit on the output's
  size, and four runs that add to one file at once.
- 60,000 files in one run under a limit of 32 open files, odd file names, and a loop of links.
- Every Unicode character in an extension, a field's name, a vaccine's name and a date. Extensions
  kept every byte, and each altered `vaccination` got a rejection or a warning. One quibble: the 128
  private-use characters from U+10FE80 are refused in a name, as control characters.
- Text between cards, one record inside another, and files joined with no LF between them.
- Many doses and many requirements together. 100,000 cards with 20 of each took 2.4 seconds. The
  time goes by their product, so one card with 30,000 of each took 5.6 seconds.

### Gaps for the owner to decide, worst first
Each follows from the rules in README.md. Intake is on 2026-03-14, and unless others are given, the
rules are `rabies, 12, 21`.

7. **A line added below a card's `end` goes to the next animal.** Put
   `vaccination: rabies, 2026-01-10, day` just under Rex's `end`, then a blank line, then the card
   of Tib, who has no doses. Tib is `covered`, with no warning, and the exit code is 0 if Rex is
   covered too. A line such as `meds: insulin` moves in the same way, and the tidy form puts it
   under Tib's name, which hides the mistake. Should a field above a blank line and `animal` get a
   warning?
8. **Joining files can lose an animal or a requirement, if the first has no final LF.**
   - Rex's file is cut off after `animal: Rex` and `diet: no chi`, before its intake line. Tib's
     card has a rabies dose of 2025-06-01. Joined by `cat`, the report says that Rex is `covered`,
     has no line for Tib, and exits with 0. Named as two files, they're handled correctly.
   - If Rex's card is whole, its `end` runs into `animal: Tib`. Both are rejected as one card, with
     exit code 1, but the message only names Rex and a repeated intake.
   - The rules `rabies, 36, 21, Rabisin` and `lepto, 12, 0` join into one requirement, so an animal
     with just a rabies dose exits with 0. This is like gap 1, but has no stray line break to find.
     Should another name that's all digits be refused? That would catch both.
9. **Indented lines in an extension are read as the card's own.** `mother:` with an indented
   `vaccination: rabies, 2025-06-01, day` below it makes the puppy `covered`, with exit code 0. A
   note that wraps onto an indented `end` closes the card, so its top half comes out as valid though
   a late vaccination follows. The rest is rejected as a card with no name. Should indented fields
   get a warning?
10. **A report on no cards exits with 0, as if all were covered.** That's so for an empty file, and
    for `cat rules.txt | cards --require /dev/stdin`. Should an input with no cards get a message?
11. **The output can still be read back in two more ways,** beside those of gap 3. If checked.txt
    exists, `cards *.txt | tee checked.txt` can repeat cards in silence: 100 came out as 200, with
    exit code 0. And `cards - - < a.txt >> a.txt` goes on until a write fails: one card grew to the
    20 MB limit that I'd set. Should README.md warn of `tee`, and a second `-` be refused?

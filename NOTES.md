# Notes

## Open questions about the spec
None.

## Rules that must always hold
1. In a tidy card, my kennel's own fields come out exactly as they went in, and in the same order.
2. No card passes with a date that doesn't exist, or has more or less detail than it claims.
3. No card passes with a vaccination that must have happened after intake, but a vague date isn't
   held against an animal if any day that it covers is on or before intake.
4. A vague date is never turned into an exact day.
5. No card goes missing: it comes out whole, or in a report has a line for every requirement, or I'm
   told which lines got it rejected.
6. No card passes with a misplaced line. That is, none has a blank line after its first line and
   before its first `animal` line, or an `animal`, `intake`, `vaccination` or `end` line that begins
   with more spaces than an extension line above it.
7. No card passes in silence with an extension line that looks like a vaccination, by the rule in
   README.md.
8. A warning never changes a card's verdict, or a byte of what comes out.
9. An animal is reported as `covered` exactly when one of its doses protects it at intake for all
   of that dose's possible days.
10. A requirement never changes whether a card is valid.
11. No requirement is hidden in another line, either behind a stray line break in a comment or by
    being swallowed by another requirement's line.
12. On a report, `--until` never changes the first five columns, which lines there are, or the exit
    code that the cards earn.
13. No ordinary file is read while output or messages go to it.

## Other rules
- Dates are in the Gregorian calendar, in the years 0001 to 9999. There's no year 0000.
- No date is compared with today's, so a card gets the same verdict whenever it's read.
- A card that has no `animal` line is rejected for that, and never for its blank lines.
- In the rule for warnings and in a rules file, as in an indent, a space is any of Unicode's white
  space, in UTF-8. An invisible character, such as a zero-width space, isn't one. So it ends an
  indent, as does a byte-order mark that isn't at the very start of the input.
- A line that's indented too far is said to be under the least indented extension above it, or the
  nearest of those if they tie.
- In a rules file, only LF ends a line, and a comment needn't be UTF-8. A line that begins with a
  byte-order mark, other than at the file's very start, is neither blank nor a comment, and is bad.
- A bad line in a rules file gets one message, even if it has several mistakes. If the line is
  UTF-8, a byte-order mark is named before any other, and then a `#`.
- A line that repeats an earlier line's VACCINE is bad even if that line has a mistake of its own.
- What follows a comment's stray line break isn't read, so a later line can't repeat it.
- If looking up /dev/stdin, /dev/stdout or /dev/stderr fails, the input that needed it is reported
  as unreadable. On a system that lacks one of those names, that stream is never taken for an
  ordinary file.

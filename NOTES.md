# Notes

## Open questions about the spec
None.

## Rules that must always hold
1. My kennel's own fields come out exactly as they went in, and in the same order.
2. No card passes with a date that doesn't exist, or has more or less detail than it claims.
3. No card passes with a vaccination that must have happened after intake.
4. A vague date isn't held against an animal if any day that it covers is on or before intake.
5. A vague date is never turned into an exact day.
6. No card goes missing: it comes out whole, or I'm told which lines got it rejected.
7. A named input is never read while it's also the file that the cards are written to.
8. No card passes in silence with an extension line that looks like a vaccination, by the rule in
   README.md.
9. A warning never changes a card's verdict, or a byte of what comes out.

## Other rules
- Dates are in the Gregorian calendar, in the years 0001 to 9999. There's no year 0000.
- No date is compared with today's, so a card gets the same verdict whenever it's read.
- The output's file is found through /dev/stdout. If looking that up fails, an ordinary file is
  reported as unreadable. On a system that has no /dev/stdout, no input is taken for the output.
- A card's warnings are written before the card.
- In the rule for warnings, a space is any of Unicode's white space, in UTF-8. An invisible
  character, such as a zero-width space, isn't one, either beside the precision or before `x-`.

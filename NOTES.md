# Notes

## Open questions about the spec
- **Is a misspelled field name a mistake or an extension?** The spec says that unfamiliar fields are
  preserved, so `vacination: …` is copied as an extension field, and its date isn't checked. Making
  extensions start with a prefix such as `x-` would catch that, but would reject unfamiliar fields.
  The same goes for `vaccination rabies: …`, whose colon is out of place, and for a name with a
  letter from another alphabet that looks the same, such as a Cyrillic `а`.
- **Should an extension that looks like a familiar field get its card rejected?** It does, even if
  the hidden field would pass, and even if it's just a note with `intake:` after a lone CR. Copying
  it would let a late vaccination through, and reading it as a field would change an extension.
- **Should the output's own file be refused as an input?** It isn't. The second time that
  `cards *.txt > checked.txt` is run, it reads back what it has just written, and repeats those
  cards. With `cards a.txt > a.txt`, the shell empties the file first, and the run ends with 0,
  since an input may have no cards.
- **May the intake date be vague?** The spec gives a precision only to vaccination dates, so the
  intake date has to be an exact day.

## Rules that must always hold
1. My kennel's own fields come out exactly as they went in, and in the same order.
2. No card passes with a date that doesn't exist, or has more or less detail than it claims.
3. No card passes with a vaccination that must have happened after intake.
4. A vague date isn't held against an animal if any day that it covers is on or before intake.
5. A vague date is never turned into an exact day.
6. No card goes missing: it comes out whole, or I'm told which lines got it rejected.

## Other rules
- Dates are in the Gregorian calendar, in the years 0001 to 9999. There's no year 0000.
- No date is compared with today's, so a card gets the same verdict whenever it's read.

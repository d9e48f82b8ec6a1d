#!/bin/sh
# Runs the built program on odd bytes, the whole calendar, a very large card, and rules that are
# very large or aren't in an ordinary file.
set -eu
. "$(dirname "$0")/helpers.sh"

trial='extensions keep every byte, whether they come from a file or a pipe'
odd_card > odd
expect_exit 0 'cards odd > out 2> err'
expect_same out odd
expect_exit 0 'cat odd | cards > out 2> err'
expect_same out odd

# Of all the days 00 to 32 in the months 00 to 13, a 400-year cycle has 146,097 real ones.
trial='just the days in the calendar are accepted'
awk 'BEGIN {
  for (y = 1801; y <= 2200; y++) for (m = 0; m <= 13; m++) for (d = 0; d <= 32; d++)
    printf "animal: K-1\nintake: %04d-%02d-%02d\nend\n", y, m, d
}' > calendar
expect_exit 1 'cards calendar > out 2> err'
expect_count 146097 '^intake' out
expect_count $((400 * 14 * 33 - 146097)) "doesn't exist" err

# One card has 400,000 fields and a 20 MB line.
{
  start_card
  awk 'BEGIN {
    for (i = 0; i < 200000; i++) print "vaccination: v" i ", 2026-03, month"
    for (i = 0; i < 200000; i++) print "note " i % 7 ": " i
  }'
  printf 'photo: '
  head -c 20000000 /dev/zero | tr '\0' x
  printf '\nend\n\n'
} > large

trial='the large card comes out whole'
expect_exit 0 'cards large > out 2> err'
expect_same out large

trial='with an earlier intake, each vaccination is reported'
sed 's/2026-03-14/2026-02-28/' large > late
expect_exit 1 'cards late > out 2> err'
expect_count 200000 'after intake' err
expect_empty out

trial='each vaccination that is indented under an extension is reported'
{ echo 'mother:'; sed 's/^vaccination/ &/' large; } > nested
expect_exit 1 'cards nested > out 2> err'
expect_count 200000 'part of the extension on line 1,' err

trial='a blank line is found however far above the animal it is'
{
  printf 'meds: insulin\n\n'
  sed -e 1d -e '/^end$/,$d' large
  printf 'animal: K-1\nend\n'
} > apart
expect_exit 1 'cards apart > out 2> err'
expect_count 1 '^apart:1: .*another card' err

trial='each late vaccination that is misspelled gets a warning'
sed 's/^vaccination/vacination/' late > misspelled
expect_exit 0 'cards misspelled > out 2> err'
expect_count 200000 ': warning: ' err
expect_same out misspelled

trial='the large card is reported on, by rules that come from a pipe'
printf 'V199999, 1, 0\nrabies, 1, 7, v7\n' > two_rules
expect_exit 1 'cat two_rules | cards --require /dev/stdin large > out 2> err'
printf 'K-1\t2026-03-14\t%s\t%s\t2026-03\n' V199999 covered rabies unsure > expected
expect_same out expected

many_rules > rules
covered_card > covered

trial='each of 200,000 requirements has a line, with or without --until'
expect_exit 0 'cards --require rules covered > out 2> err'
expect_count 200000 'covered' out
mv out five_columns
expect_exit 0 'cards --require rules --until covered > out 2> err'
expect_count 200000 '2026.2027$' out
cut -f 1-5 out > first_five
expect_same first_five five_columns

trial='each of 200,000 repeated requirements is reported'
cat rules rules > twice
expect_exit 2 'cards --require twice covered > out 2> err'
expect_count 200000 '^twice:[0-9]*: .*already required' err
expect_empty out

trial='with lone CRs for line endings, the requirements are all one bad line'
sed 's/$/,/' rules | tr '\n' '\r' > joined
expect_exit 2 'cards --require joined covered > out 2> err'
expect_count 1 '^joined:1: .*run together' err

trial='a line break in a comment is found however many spaces follow it'
{ printf 'all, 12, 0\n#\r'; head -c 20000000 /dev/zero | tr '\0' '\r'; } > spaced
expect_exit 0 'cards --require spaced covered > out 2> err'
printf 'lepto, 12, 0' >> spaced
expect_exit 2 'cards --require spaced covered > out 2> err'
expect_count 1 '^spaced:2: a stray line break' err

trial='a folder is not a rules file'
expect_exit 2 'cards --require . covered > out 2> err'
expect_count 1 "^\.: can't be read" err

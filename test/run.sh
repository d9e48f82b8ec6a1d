#!/bin/sh
# Runs the built program, $PROGRAM, on odd bytes, on the whole calendar and on large inputs.
set -eu

# Saves what the program prints in the files out and err, and checks its exit code.
expect_exit() {
  expected=$1
  shift
  code=0
  "$PROGRAM" "$@" > out 2> err || code=$?
  [ "$code" = "$expected" ] || { echo "$*: exit $code, not $expected: $(head -5 err)"; exit 1; }
}

expect_count() {
  found=$(grep -c -- "$2" "$3" || true)
  [ "$found" = "$1" ] || { echo "$3 has $found lines that match '$2', not $1"; exit 1; }
}

start_card() { printf 'animal: K-1\nintake: 2026-03-14\n'; }

# Extensions keep every byte, whether they come from a file or a pipe.
{ start_card; printf '\t\351t\351 : \000\377\033[0m \r\r\nx:\nx:\nend\n\n'; } > odd
expect_exit 0 odd
cmp odd out
cat odd | expect_exit 0
cmp odd out

# A message that can't be written is lost output, and the valid cards still come out.
{ printf 'animal: K-2\nend\n'; cat odd; } > mixed
for files in mixed 'nowhere odd' 'out odd'; do
  code=0
  "$PROGRAM" $files > out 2> /dev/full || code=$?
  [ "$code" = 3 ] || { echo "$files, with its message lost: exit $code, not 3"; exit 1; }
  cmp odd out
done

# So is help, and the message about a wrong option.
code=0
"$PROGRAM" --help > /dev/full 2> err || code=$?
[ "$code" = 3 ] || { echo "lost help: exit $code, not 3"; exit 1; }
code=0
"$PROGRAM" --fast 2> /dev/full || code=$?
[ "$code" = 3 ] || { echo "a wrong option, with its message lost: exit $code, not 3"; exit 1; }

# So is a warning, and both its card and the next still come out.
{ start_card; printf 'vaccine: rabies, 2027, year\nend\n\n'; cat odd; } > doubtful
code=0
"$PROGRAM" doubtful > out 2> /dev/full || code=$?
[ "$code" = 3 ] || { echo "a lost warning: exit $code, not 3"; exit 1; }
cmp doubtful out

# Of all the days 00 to 32 in the months 00 to 13, a 400-year cycle has 146,097 real ones.
awk 'BEGIN {
  for (y = 1801; y <= 2200; y++) for (m = 0; m <= 13; m++) for (d = 0; d <= 32; d++)
    printf "animal: K-1\nintake: %04d-%02d-%02d\nend\n", y, m, d
}' > calendar
expect_exit 1 calendar
expect_count 146097 '^intake' out
expect_count $((400 * 14 * 33 - 146097)) "doesn't exist" err

# One card has 400,000 fields and a 20 MB line.
{
  start_card
  awk 'BEGIN {
    for (i = 0; i < 200000; i++) print "vaccination: v" i ", 2026-03, month"
    for (i = 0; i < 200000; i++) print "note " i % 7 ": " i
  }'
  printf 'photo: '
  head -c 20000000 /dev/zero | tr '\0' x
  printf '\nend\n\n'
} > large
expect_exit 0 large
cmp large out

# With an earlier intake, each of its vaccinations is reported.
sed 's/2026-03-14/2026-02-28/' large > late
expect_exit 1 late
expect_count 200000 'after intake' err
[ ! -s out ]

# So is each one that's indented under an extension.
{ echo 'mother:'; sed 's/^vaccination/ &/' large; } > nested
expect_exit 1 nested
expect_count 200000 'part of the extension on line 1,' err

# A blank line is found however far above the animal it is.
{
  printf 'meds: insulin\n\n'
  sed -e 1d -e '/^end$/,$d' large
  printf 'animal: K-1\nend\n'
} > apart
expect_exit 1 apart
expect_count 1 '^apart:1: .*another card' err

# With their names misspelled, each gets a warning instead.
sed 's/^vaccination/vacination/' late > misspelled
expect_exit 0 misspelled
expect_count 200000 ': warning: ' err
cmp misspelled out

# The large card is reported on, and the rules may come from a pipe.
printf 'V199999, 1, 0\nrabies, 1, 7, v7\n' | expect_exit 1 --require /dev/stdin large
printf 'K-1\t2026-03-14\t%s\t%s\t2026-03\n' V199999 covered rabies unsure | cmp - out

# A rules file has 200,000 requirements, and then each of them again.
awk 'BEGIN { for (i = 0; i < 200000; i++) print "v" i ", 12, 0, all" }' > rules
{ start_card; printf 'vaccination: ALL, 2026, year\nend\n'; } > covered
expect_exit 0 --require rules covered
expect_count 200000 'covered' out
mv out five_columns
expect_exit 0 --require rules --until covered
expect_count 200000 '2026.2027$' out
cut -f 1-5 out | cmp - five_columns
cat rules rules > twice
expect_exit 2 --require twice covered
expect_count 200000 '^twice:[0-9]*: .*already required' err
[ ! -s out ]

# With lone CRs for line endings, they're all one bad line.
sed 's/$/,/' rules | tr '\n' '\r' > joined
expect_exit 2 --require joined covered
expect_count 1 '^joined:1: .*run together' err

# A comment's line break is found however many spaces follow it.
{ printf 'all, 12, 0\n#\r'; head -c 20000000 /dev/zero | tr '\0' '\r'; } > spaced
expect_exit 0 --require spaced covered
printf 'lepto, 12, 0' >> spaced
expect_exit 2 --require spaced covered
expect_count 1 '^spaced:2: a stray line break' err

# A folder isn't a rules file.
expect_exit 2 --require . covered
expect_count 1 "^\.: can't be read" err

# A lost message about the rules is lost output, and so is a lost report.
for name in twice nowhere /dev/null out; do
  code=0
  "$PROGRAM" --require $name covered > out 2> /dev/full || code=$?
  [ "$code" = 3 ] || { echo "rules in $name, with the message lost: exit $code, not 3"; exit 1; }
done
code=0
"$PROGRAM" --require rules odd > /dev/full 2> err || code=$?
[ "$code" = 3 ] || { echo "a lost report: exit $code, not 3"; exit 1; }

# A lost warning outranks a verdict, and the report still comes out.
code=0
"$PROGRAM" --require rules doubtful > out 2> /dev/full || code=$?
[ "$code" = 3 ] || { echo "a report's lost warning: exit $code, not 3"; exit 1; }
expect_count 400000 'missing' out

#!/bin/sh
# The built program exits with 3 if anything that it writes is lost, as all is on /dev/full. If
# that's just a message, the valid cards or their report still come out.
set -eu
. "$(dirname "$0")/helpers.sh"

odd_card > odd
covered_card > covered
{ printf 'animal: K-2\nend\n'; cat odd; } > mixed
{ start_card; printf 'vaccine: rabies, 2027, year\nend\n\n'; cat odd; } > doubtful
many_rules > rules
cat rules rules > twice

trial='lost help'
expect_exit 3 'cards --help > /dev/full 2> err'

trial='a lost report'
expect_exit 3 'cards --require rules odd > /dev/full 2> err'

trial='a lost message about a wrong option'
expect_exit 3 'cards --fast 2> /dev/full'

for name in twice nowhere /dev/null out; do
  trial="a lost message about the rules in $name"
  expect_exit 3 "cards --require $name covered > out 2> /dev/full"
done

for files in mixed 'nowhere odd' 'out odd'; do
  trial="a lost message about a card or an input, with $files"
  expect_exit 3 "cards $files > out 2> /dev/full"
  expect_same out odd
done

trial='a lost warning, with another card after it'
expect_exit 3 'cards doubtful > out 2> /dev/full'
expect_same out doubtful

trial='a lost warning, which outranks a verdict'
expect_exit 3 'cards --require rules doubtful > out 2> /dev/full'
expect_count 400000 'missing' out

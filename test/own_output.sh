#!/bin/sh
# An input is refused exactly when it's the ordinary file that output or messages go to. This
# takes the built program, since a simulated one can't have its output sent to a file.
set -eu
. "$(dirname "$0")/helpers.sh"

top=$PWD

card() { printf 'animal: %s\nintake: 2026-03-14\nend\n\n' "$@"; }

# Starts a trial in a fresh folder. There, out has Old's card, and hard and soft are links to it.
begin() {
  trial=$1
  cd "$top"
  rm -rf trial
  mkdir -p trial/folder
  cd trial
  card Rex > rex
  card Tib > tib
  card Old > out
  echo 'rabies, 36, 21' > rules
  ln out hard
  ln -s out soft
  ln -s .. folder/up
}

# The file out has just these animals' cards.
expect_animals() { card "$@" | cmp -s - out || fail "out has '$(head -20 out)', not just $*"; }

also_output="can't be read: it's also the output"
also_messages="can't be read: it's also where messages go"

# A refused input doesn't stop the others from being read.

for name in out ./out "$top/trial/out" folder/../out folder/up/out hard soft \
  /dev/stdout /dev/fd/1 /dev/stdin /dev/fd/3; do
  for files in '"$name" rex tib' 'rex "$name" tib' 'rex tib "$name"'; do
    begin "an input that the output replaces, as $name"
    expect_exit 2 "cards $files > out < out 3< out 2> err"
    expect_text err "$name: $also_output"
    expect_animals Rex Tib

    begin "an input that the output is added to, as $name"
    expect_exit 2 "cards $files >> out < out 3< out 2> err"
    expect_text err "$name: $also_output"
    expect_animals Old Rex Tib
  done
done

begin 'standard input twice, among other inputs'
expect_exit 2 'cards - rex - tib < out >> out 2> err'
expect_text err "(stdin): $also_output" "(stdin): $also_output"
expect_animals Old Rex Tib

begin 'an input that is also the report'
expect_exit 2 'cards --require rules out rex >> out 2> err'
expect_text err "out: $also_output"
{ card Old; printf 'Rex\t2026-03-14\trabies\tmissing\t-\n'; } > expected
expect_same out expected

begin 'a rejection that could be read back as a card'
{ printf 'animal: Bo\nend\n'; card Rex; } > mixed
expect_exit 2 'cards mixed err > out 2> err'
expect_count 1 'rejected' err
expect_animals Rex

# If there's nothing else to read, all that's written is the one message.

# expect_refusals SOURCE COMMAND. The command reads out, and messages call that SOURCE. It's run
# with each way of writing to out too.
expect_refusals() {
  for redirect in '> out 2> err' '>> out 2> err' '2> out > err' '2>> out > err' \
    '> out 2>&1' '>> out 2>&1'; do
    begin "$2 $redirect"
    case $redirect in *'>>'*) card Old ;; esac > expected
    case $redirect in 2*) reason=$also_messages ;; *) reason=$also_output ;; esac
    echo "$1: $reason" >> expected
    : > err
    expect_exit 2 "$2 $redirect"
    cat out err > written
    expect_same written expected
  done
}

for name in out hard soft; do
  expect_refusals "$name" "cards $name"
  expect_refusals "$name" "cards --require $name rex"
  expect_refusals '(stdin)' "cards < $name"
  expect_refusals '(stdin)' "cards --require rules - < $name"
  expect_refusals '(stdin)' "cards <> $name"
  expect_refusals '(stdin)' "{ read -r skipped || true; cards; } < $name"
done

for name in out hard soft /dev/stdout; do
  begin "good rules that are also the output, as $name"
  cat rules > out
  expect_exit 2 "cards --require $name rex >> out 2> err"
  expect_text err "$name: $also_output"
  expect_same out rules
done

begin 'standard input by a name that has been removed'
expect_exit 2 '{ rm hard; cards; } < hard >> hard 2> err'
expect_text err "(stdin): $also_output"
expect_animals Old

# No other input is refused.

begin 'another file with the same name, contents and time'
cp -p out folder/out
expect_exit 0 'cards folder/out >> out 2> err'
expect_empty err
expect_animals Old Old

begin 'standard input from another file, with the output and messages in one'
expect_exit 0 'cards - - tib < rex > out 2>&1'
expect_animals Rex Tib

begin 'standard input that is also the output, but is never asked for'
expect_exit 0 'cards rex < out > out 2> err'
expect_empty err
expect_animals Rex

# A pipeline hides the failure of expect_exit, but its complaint would be found in out.
begin 'a named input that is a pipe, with the output in another'
card Rex | expect_exit 0 'cards /dev/stdin 2> err' | cat > out
expect_empty err
expect_animals Rex

begin 'a device that is also the output'
expect_exit 0 'cards /dev/null > /dev/null 2> err'
expect_empty err

begin 'a device that is all three streams'
expect_exit 0 'cards - /dev/null < /dev/null > /dev/null 2>&1'

#!/bin/sh
# An input is refused exactly when it's the ordinary file that output or messages go to. This
# takes the built program, $PROGRAM, since a simulated one can't have its output sent to a file.
set -eu

card() { printf 'animal: %s\nintake: 2026-03-14\nend\n\n' "$@"; }

# Checks the exit code in $code, the whole of standard error, and the animals in the file out.
expect_run() {
  [ "$code" = "$1" ] || { echo "$trial: exit $code, not $1"; exit 1; }
  [ "$(cat err)" = "$2" ] || { echo "$trial: it said '$(cat err)', not '$2'"; exit 1; }
  shift 2
  card "$@" | cmp - out || { echo "$trial: the output isn't just $*"; exit 1; }
}

card Rex > rex
card Tib > tib
card Old > out
mkdir folder
ln out hard
ln -s out soft
ln -s .. folder/up

for name in out ./out "$PWD/out" folder/../out folder/up/out hard soft \
  /dev/stdout /dev/fd/1 /dev/stdin /dev/fd/3; do
  for redirect in '>' '>>'; do
    for files in '"$name" rex tib' 'rex "$name" tib' 'rex tib "$name"'; do
      trial="$files $redirect out, with $name"
      card Old > out
      kept=$([ "$redirect" = '>' ] || echo Old)
      code=0
      eval "\"\$PROGRAM\" $files $redirect out < out 3< out 2> err" || code=$?
      expect_run 2 "$name: can't be read: it's also the output" $kept Rex Tib
    done
  done
done

trial='another file with the same name, contents and time'
card Old > out
cp -p out folder/out
code=0
"$PROGRAM" folder/out >> out 2> err || code=$?
expect_run 0 '' Old Old

trial='standard input from another file, with the output and messages in one'
"$PROGRAM" - - tib < rex > out 2>&1 || code=$?
expect_run 0 '' Rex Tib

trial='standard input that is also the output, but is never asked for'
"$PROGRAM" rex < out > out 2> err || code=$?
expect_run 0 '' Rex

trial='a device that is all three streams'
"$PROGRAM" - /dev/null < /dev/null > /dev/null 2>&1 || code=$?
expect_run 0 '' Rex

trial='a named input that is a pipe, with the output in another'
card Rex | { "$PROGRAM" /dev/stdin 2> err || echo failed; } | cat > out
expect_run 0 '' Rex

trial='a device that is also the output'
"$PROGRAM" /dev/null > /dev/null 2> err || code=$?
expect_run 0 '' Rex

for name in out hard soft /dev/stdout; do
  trial="rules that are also the output, as $name"
  echo 'rabies, 36, 21' > out
  code=0
  "$PROGRAM" --require "$name" rex >> out 2> err || code=$?
  [ "$code" = 2 ] || { echo "$trial: exit $code, not 2"; exit 1; }
  echo "$name: can't be read: it's also the output" | cmp - err
  echo 'rabies, 36, 21' | cmp - out
done

trial='an input that is also the report'
echo 'rabies, 36, 21' > rules
card Old > out
code=0
"$PROGRAM" --require rules out rex >> out 2> err || code=$?
[ "$code" = 2 ] || { echo "$trial: exit $code, not 2"; exit 1; }
echo "out: can't be read: it's also the output" | cmp - err
{ card Old; printf 'Rex\t2026-03-14\trabies\tmissing\t-\n'; } | cmp - out

# Runs a command that reads the file out as $source, with each way of writing to that file too.
# All that's ever written is the one message.
expect_refusals() {
  source=$1
  command=$2
  for redirect in '> out 2> err' '>> out 2> err' '2> out > err' '2>> out > err' \
    '> out 2>&1' '>> out 2>&1'; do
    trial="$command $redirect"
    case $redirect in 2*) also='where messages go' ;; *) also='the output' ;; esac
    case $redirect in *'>>'*) card Old ;; esac > expected
    echo "$source: can't be read: it's also $also" >> expected
    card Old > out
    : > err
    code=0
    eval "$trial" || code=$?
    [ "$code" = 2 ] || { echo "$trial: exit $code, not 2"; exit 1; }
    cat out err | cmp - expected || { echo "$trial: it wrote $(cat out err)"; exit 1; }
  done
}

for name in out hard soft; do
  expect_refusals "$name" '"$PROGRAM" $name'
  expect_refusals "$name" '"$PROGRAM" --require $name rex'
  expect_refusals '(stdin)' '"$PROGRAM" < $name'
  expect_refusals '(stdin)' '"$PROGRAM" --require rules - < $name'
  expect_refusals '(stdin)' '"$PROGRAM" <> $name'
  expect_refusals '(stdin)' '{ read -r skipped || true; "$PROGRAM"; } < $name'
done

trial='standard input twice, among other inputs'
card Old > out
code=0
"$PROGRAM" - rex - tib < out >> out 2> err || code=$?
expect_run 2 "$(printf "%s: can't be read: it's also the output\n" '(stdin)' '(stdin)')" Old Rex Tib

trial='standard input by a name that has been removed'
card Old > out
code=0
{ rm hard; "$PROGRAM"; } < hard >> hard 2> err || code=$?
expect_run 2 "(stdin): can't be read: it's also the output" Old

#!/bin/sh
# An input is refused exactly when it's the ordinary file that the cards go to. This takes the
# built program, $PROGRAM, since a simulated one can't have its output sent to a file.
set -eu

card() { printf 'animal: %s\nintake: 2026-03-14\nend\n\n' "$@"; }

# Checks the exit code in $code, the whole of standard error, and the animals in the file out.
expect_run() {
  [ "$code" = "$1" ] || { echo "$trial: exit $code, not $1"; exit 1; }
  [ "$(cat err)" = "$2" ] || { echo "$trial: it said '$(cat err)', not '$2'"; exit 1; }
  shift 2
  card "$@" | cmp - out || { echo "$trial: the output isn't just $*"; exit 1; }
}

card Rex > rex
card Tib > tib
card Old > out
mkdir folder
ln out hard
ln -s out soft
ln -s .. folder/up

for name in out ./out "$PWD/out" folder/../out folder/up/out hard soft \
  /dev/stdout /dev/fd/1 /dev/stdin /dev/fd/3; do
  for redirect in '>' '>>'; do
    for files in '"$name" rex tib' 'rex "$name" tib' 'rex tib "$name"'; do
      trial="$files $redirect out, with $name"
      card Old > out
      kept=$([ "$redirect" = '>' ] || echo Old)
      code=0
      eval "\"\$PROGRAM\" $files $redirect out < out 3< out 2> err" || code=$?
      expect_run 2 "$name: can't be read: it's also the output" $kept Rex Tib
    done
  done
done

trial='another file with the same name, contents and time'
card Old > out
cp -p out folder/out
code=0
"$PROGRAM" folder/out >> out 2> err || code=$?
expect_run 0 '' Old Old

for files in '' -; do
  trial="standard input, as '$files'"
  card Old > out
  "$PROGRAM" $files < out >> out 2> err || code=$?
  expect_run 0 '' Old Old
done

trial='a named input that is a pipe, with the output in another'
card Rex | { "$PROGRAM" /dev/stdin 2> err || echo failed; } | cat > out
expect_run 0 '' Rex

trial='a device that is also the output'
"$PROGRAM" /dev/null > /dev/null 2> err || code=$?
expect_run 0 '' Rex

for name in out hard soft /dev/stdout; do
  trial="rules that are also the output, as $name"
  echo 'rabies, 36, 21' > out
  code=0
  "$PROGRAM" --require "$name" rex >> out 2> err || code=$?
  [ "$code" = 2 ] || { echo "$trial: exit $code, not 2"; exit 1; }
  echo "$name: can't be read: it's also the output" | cmp - err
  echo 'rabies, 36, 21' | cmp - out
done

trial='an input that is also the report'
echo 'rabies, 36, 21' > rules
card Old > out
code=0
"$PROGRAM" --require rules out rex >> out 2> err || code=$?
[ "$code" = 2 ] || { echo "$trial: exit $code, not 2"; exit 1; }
echo "out: can't be read: it's also the output" | cmp - err
{ card Old; printf 'Rex\t2026-03-14\trabies\tmissing\t-\n'; } | cmp - out

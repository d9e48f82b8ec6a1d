# What the scripts share. They each start in an empty folder, with the built program in $PROGRAM.

cards() { "$PROGRAM" "$@"; }

# Each script names what it's trying in $trial.
fail() {
  echo "$trial: $*"
  exit 1
}

# expect_exit CODE COMMAND. The command is quoted, so that its redirections apply to it alone.
expect_exit() {
  code=0
  eval "$2" || code=$?
  [ "$code" = "$1" ] || fail "$2: exit $code, not $1"
}

# expect_text FILE LINE... The file has just these lines.
expect_text() {
  file=$1
  shift
  printf '%s\n' "$@" | cmp -s - "$file" || fail "$file has '$(head -20 "$file")', not '$*'"
}

expect_empty() { [ -f "$1" ] && [ ! -s "$1" ] || fail "$1 should be empty: $(head -5 "$1")"; }

expect_same() { cmp "$1" "$2" || fail "$1 isn't the same as $2"; }

# expect_count NUMBER PATTERN FILE
expect_count() {
  found=$(grep -c -- "$2" "$3" || true)
  [ "$found" = "$1" ] || fail "$3 has $found lines that match '$2', not $1"
}

start_card() { printf 'animal: K-1\nintake: 2026-03-14\n'; }

# A tidy card, whose extensions have control characters and bytes that aren't UTF-8.
odd_card() {
  start_card
  printf '\t\351t\351 : \000\377\033[0m \r\r\nx:\nx:\nend\n\n'
}

# 200,000 requirements, and a card that meets them all.
many_rules() { awk 'BEGIN { for (i = 0; i < 200000; i++) print "v" i ", 12, 0, all" }'; }

covered_card() {
  start_card
  printf 'vaccination: ALL, 2026, year\nend\n'
}

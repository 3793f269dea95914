#!/bin/sh
# Tests the output and exit codes of the built program, $PROGRAM. It runs in an empty folder.
set -eu

# Runs a command, saves what it prints in the files out and err, and checks its exit code.
expect_exit() {
  expected_code=$1
  shift
  code=0
  "$PROGRAM" "$@" > out 2> err || code=$?
  if [ "$code" != "$expected_code" ]; then
    echo "$*: expected exit code $expected_code, but got $code: $(cat err)"
    exit 1
  fi
}

expect_exit 0 --help
expect_exit 1 store list
expect_exit 0 store init
expect_exit 1 store init
expect_exit 0 store list
expect_exit 2 store rewind

# Reading a named pipe, to see whether it's blank, would never end.
mkdir piped
mkfifo piped/confirmed
expect_exit 1 piped init

echo jingle > jingle
expect_exit 0 store import jingle jingle
expect_exit 3 store import other missing
expect_exit 0 store export jingle
cmp jingle out

# A folder is no feed, as standard input either.
mkdir tapes
for feed in tapes - /dev/stdin; do
  expect_exit 3 store record show "$feed" < tapes
  [ ! -s out ]
  grep -q folder err
done
expect_exit 1 store export show

printf 'J' | dd of=store/pages bs=4096 seek=1 conv=notrunc 2> /dev/null
expect_exit 4 store check

# Damage to the journal's last two pages isn't taken for a crash.
expect_exit 0 store import promo jingle
last_page=$(($(wc -c < store/journal) - 4096))
printf 'XX' | dd of=store/journal bs=1 seek=$((last_page - 1)) conv=notrunc 2> /dev/null
expect_exit 4 store list

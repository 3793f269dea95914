#!/bin/sh
# Runs a long, scattered recording through the built program, and then several writers at once.
set -eu

"$PROGRAM" store init

# Deleting every other recording leaves 250 small gaps, which is more than a pointer page can list.
for number in $(seq 500); do echo "$number" | "$PROGRAM" store import "take$number" -; done
for number in $(seq 1 2 500); do "$PROGRAM" store delete "take$number"; done

# About 250 MB, in which no two pages are alike.
seq 30000000 > concert
"$PROGRAM" store import concert concert
echo encore | tee -a concert | "$PROGRAM" store extend concert -

# The journal hasn't grown with the sound, or with the number of changes.
[ "$(wc -c < store/journal)" -lt 1500000 ]

"$PROGRAM" store recover > report
[ "$(sed -n '/^import concert/,/^extend/p' report | grep -c 'replayed pointer page')" = 2 ]
"$PROGRAM" store export concert | cmp - concert

# A rename leaves the file of pages just as it was.
cksum < store/pages > before
"$PROGRAM" store rename concert gala
cksum < store/pages | cmp - before
"$PROGRAM" store export gala | cmp - concert

writers=""
for writer in a b c d; do
  for _ in $(seq 25); do echo "$writer" | "$PROGRAM" store --wait 10m extend take2 -; done &
  writers="$writers $!"
done
for writer in $writers; do wait "$writer"; done
[ "$("$PROGRAM" store export take2 | wc -l)" = 101 ]

"$PROGRAM" store check > found
[ "$(grep -c '^ok' found)" = 251 ]

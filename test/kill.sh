#!/bin/sh
# Kills the built program in the middle of imports, and checks what recovery reports and leaves.
set -eu

head -c 8192 /dev/urandom > interview
head -c 4194304 /dev/urandom > concert
"$PROGRAM" store init

# The interview's sound takes the jingle's pointer page, and the concert's takes the promo's.
echo jingle | "$PROGRAM" store import jingle -
"$PROGRAM" store delete jingle
"$PROGRAM" store import interview interview
echo promo | "$PROGRAM" store import promo -
"$PROGRAM" store delete promo

# The pipe stays open, so the import has written sound, and is waiting for more.
mkfifo feed
"$PROGRAM" store import concert - < feed &
exec 3> feed
cat concert >&3
kill -9 $!
wait $! 2> /dev/null || true
exec 3>&-

"$PROGRAM" store recover > report
diff - report <<END
import jingle (committed)
  entry 2: skipped pointer page 2, cancelled by entry 11
  entry 3: replayed directory page 0
delete jingle (committed)
  entry 7: replayed directory page 0
import interview (committed)
  entry 11: honored the cancellation of page 2
  entry 12: replayed pointer page 3
  entry 13: replayed directory page 0
import promo (committed)
  entry 17: replayed pointer page 5
  entry 18: replayed directory page 0
delete promo (committed)
  entry 22: replayed directory page 0
import concert (never committed)
  entry 26: skipped the cancellation of page 5, never committed
7 replayed, 2 skipped
END
"$PROGRAM" store export interview | cmp - interview

# Now the kills come at any moment. The concert is whole or missing, and whole if it was confirmed.
for delay in $(seq 0.001 0.001 0.040); do
  code=0
  timeout -s KILL "$delay" "$PROGRAM" store import concert concert 2> /dev/null || code=$?
  [ "$code" = 0 ] || [ "$code" = 137 ]
  "$PROGRAM" store check > found
  if [ "$code" = 0 ] || grep -q concert found; then
    "$PROGRAM" store export concert | cmp - concert
    "$PROGRAM" store delete concert 2> /dev/null
  fi
done

"$PROGRAM" store export interview | cmp - interview

# A rename that's killed leaves one of the two names, and the new one if it was confirmed.
name=interview
for delay in $(seq 0.0005 0.0005 0.020); do
  code=0
  timeout -s KILL "$delay" "$PROGRAM" store rename "$name" "take$delay" 2> /dev/null || code=$?
  [ "$code" = 0 ] || [ "$code" = 137 ]
  found=$("$PROGRAM" store list | cut -f 2)
  [ "$found" = "take$delay" ] || [ "$code $found" = "137 $name" ]
  name=$found
  "$PROGRAM" store export "$name" | cmp - interview
done

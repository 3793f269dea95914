#!/bin/sh
# Records through real pipes with the built program, while it's signalled, killed and held up.
set -eu

reel() { "$PROGRAM" store "$@"; }

# Waits for up to a minute until the last size that the recorder printed is this one.
await_size() {
  for _ in $(seq 1200); do
    if [ "$(tail -n 1 sizes)" = "$1" ]; then return; fi
    sleep 0.05
  done
  echo "the size is $(tail -n 1 sizes), and not $1"
  exit 1
}

# Starts a record whose feed is written to descriptor 3.
start_recorder() {
  : > sizes
  exec 3>&-
  "$PROGRAM" store record "$@" < feed > sizes &
  recorder=$!
  exec 3> feed
}

# Checks the most memory that the recorder has used, in MiB, where the system tells.
expect_memory_under() {
  if [ -r "/proc/$recorder/status" ]; then
    [ "$(awk '/VmHWM/ { print $2 }' "/proc/$recorder/status")" -lt $(($1 << 10)) ]
  fi
}

mib=1048576
seq 30000000 | head -c $((200 * mib)) > concert
mkfifo feed playout
reel init

# Memory doesn't grow with the sound, and a signal saves the odd bytes at the end.
start_recorder show -
cat concert >&3
await_size $((200 * mib))
expect_memory_under 30
printf encore >&3
sleep 2
kill -INT $recorder
wait $recorder
await_size $((200 * mib + 6))
printf encore | cat concert - | cksum > expected
reel export show | cksum | cmp - expected

# Each of these stops it as SIGTERM does.
for signal in HUP QUIT USR1 USR2 ALRM; do
  # The tests themselves may be running under nohup.
  if [ $signal = HUP ] && sh -c 'kill -HUP $$' 2> /dev/null; then continue; fi
  start_recorder stopped - --every 2
  printf abc >&3
  await_size 2
  kill -$signal $recorder
  wait $recorder
  [ "$(reel export stopped)" = abc ]
  reel delete stopped
done

# Under nohup, a hangup does nothing.
exec 3>&-
: > sizes
nohup "$PROGRAM" store record kept - --every 2 < feed > sizes 2> /dev/null &
recorder=$!
exec 3> feed
await_size 0
kill -HUP $recorder
sleep 0.2
printf abc >&3
exec 3>&-
wait $recorder
[ "$(reel export kept)" = abc ]
reel delete kept

# An export that nobody reads holds up no save, and only the deletion of its own recording.
"$PROGRAM" store export show > playout &
player=$!
exec 4< playout
dd bs=1 count=1 <&4 > played 2> /dev/null
[ "$(echo more | reel --wait 0s record show - --resume | tail -n 1)" = $((200 * mib + 11)) ]
echo jingle | reel --wait 0s import jingle -
reel --wait 0s delete jingle
reel --wait 200ms delete show 2>&1 | grep -q busy

# Nor does it hold up a rename, and the deletion has to wait by any name.
reel --wait 0s rename show filed
reel --wait 200ms delete filed 2>&1 | grep -q busy
"$PROGRAM" store delete filed 4<&- &
deleter=$!
cat played - <&4 | cksum | cmp - expected
wait $player
wait $deleter

# While a copy has the store, the feed keeps flowing for the largest piece and 64 MiB more.
start_recorder show - --every $((64 * mib))
await_size 0
reel rename show filed 2>&1 | grep -q 'being recorded'
exec 5< store
flock -s 5
timeout 60 head -c $((128 * mib)) concert >&3
if timeout 1 tail -c +$((128 * mib + 1)) concert >&3; then exit 1; fi
cp -a store backup
expect_memory_under 150
kill -TERM $recorder
exec 5<&-
wait $recorder
size=$(tail -n 1 sizes)
[ "$size" -ge $((128 * mib)) ]
[ "$size" -le $((128 * mib + 65536)) ]
head -c "$size" concert | cksum > expected
reel export show | cksum | cmp - expected
[ "$("$PROGRAM" backup list)" = "$(printf '0\tshow')" ]
reel delete show

# A copy that's restored over the files ends the feed, and leaves no hole.
start_recorder show - --every 4 2> errors
printf aaaa >&3
await_size 4
flock -s store cp -a store earlier
printf bbbb >&3
await_size 8
flock store cp earlier/* store
printf cccc >&3
if wait $recorder; then exit 1; else [ $? = 1 ]; fi
grep -q replaced errors
[ "$(reel export show)" = aaaa ]
reel delete show

# A link is switched while the saves follow each other closely. The other store keeps every byte.
for delay in $(seq 0.010 0.003 0.040); do
  rm -rf monday tuesday
  "$PROGRAM" monday init
  ln -sfn monday current
  : > sizes
  "$PROGRAM" current record show /dev/zero --every 1000 > sizes 2> errors &
  recorder=$!
  until [ -s sizes ]; do sleep 0.01; done
  flock -s monday cp -a monday tuesday
  cksum tuesday/* > before
  sleep "$delay"
  ln -sfn tuesday current
  if wait $recorder; then exit 1; else [ $? = 1 ]; fi
  grep -q replaced errors
  cksum tuesday/* | cmp - before
  [ "$("$PROGRAM" monday export show | wc -c)" = "$(tail -n 1 sizes)" ]
done

# Sizes that can't be printed stop nothing.
head -c $((3 * mib)) concert > interview
if [ -w /dev/full ]; then reel record unheard interview --every 100000 > /dev/full; fi
reel record cut-off interview --every 10000 | true
reel export cut-off | cmp - interview

# Two feeds are killed at any moment, and resumed, beside a store that's in use.
record_with_kills() {
  for delay in $(seq 0.001 0.001 0.030); do
    size=$(reel list | awk -v name="$1" '$2 == name { print $1 }')
    tail -c +$((${size:-0} + 1)) "$2" |
      timeout --foreground -s KILL "$delay" "$PROGRAM" store record "$1" - --every 5000 --resume \
        > "$1.sizes" 2> /dev/null || [ $? = 137 ]
    if [ -s "$1.sizes" ]; then
      reel export "$1" > "$1.saved"
      [ "$(wc -c < "$1.saved")" -ge "$(tail -n 1 "$1.sizes")" ]
      head -c "$(wc -c < "$1.saved")" "$2" | cmp - "$1.saved"
    fi
  done
}

tail -c $((3 * mib)) concert > encore
record_with_kills first interview &
first=$!
record_with_kills second encore &
second=$!
for _ in $(seq 20); do
  head -c 20000 /dev/urandom | reel import jingle - 2> /dev/null
  reel check > /dev/null
  reel delete jingle 2> /dev/null
done
wait $first
wait $second
reel check > /dev/null
[ "$(reel list | grep -c live)" = 0 ]

#!/bin/sh
# Records two feeds at once with the built program, and checks that they don't cut each other up.
# With SAVES=10800 each is a show of three hours, which takes over a minute and 8 GB of disk.
set -eu

reel() { "$PROGRAM" store "$@"; }

# Adds a page to both shows, and prints the last pointer page of each.
last_pointer_pages() {
  reel recover > /dev/null
  for name in one two; do
    head -c 4096 /dev/urandom | tee -a $name | reel record $name - --resume > /dev/null
  done
  reel recover | grep -o 'pointer page [0-9]*'
}

mkfifo one.in one.out two.in two.out
for every in 16000 176400; do
  rm -rf store one two
  reel init
  last_pointer_pages > pointers

  "$PROGRAM" store record one - --every $every --resume < one.in > one.out &
  first=$!
  "$PROGRAM" store record two - --every $every --resume < two.in > two.out &
  second=$!
  exec 3> one.in 4< one.out 5> two.in 6< two.out
  read -r size <&4
  read -r size <&6

  # As with live sound, neither gets a piece ahead of the other.
  for _ in $(seq "${SAVES:-400}"); do
    head -c $every /dev/urandom | tee -a one >&3
    head -c $every /dev/urandom | tee -a two >&5
    read -r size <&4
    read -r size <&6
  done
  exec 3>&- 5>&-
  wait $first
  wait $second
  exec 4<&- 6<&-

  # One pointer page, which lists 200 extents at most, is still enough for each.
  last_pointer_pages | cmp - pointers
  for name in one two; do reel export $name | cmp - $name; done

  # All that's unused is what's left of one room.
  size=$(wc -c < one)
  unused=$(($(wc -c < store/pages) - 2 * size - 5 * 4096))
  [ $unused -le $((size / 8)) ]
  [ $unused -le $((16 << 20)) ]
done

#!/bin/sh
# Runs the built program, $PROGRAM, on input far larger than anyone would type.
set -e

"$PROGRAM" --help | grep -q usage

# A line of a million belts is still just two readings.
{
  printf 'read'
  yes ' 4 6' | head -n 500000 | tr -d '\n'
  printf '\nboundary '
  yes d | head -n 1000000 | tr -d '\n'
  printf '\naccuse d all\n'
} | "$PROGRAM" --case 7 > out
grep -q '^PROVED' out
grep -q 'You used 2 of your 8 readings' out

# A long game doesn't use anything up.
yes 'boundary a b c
read 4
nonsense' | head -n 30000 | "$PROGRAM" --case 7 > out
test "$(grep -c 'Readings left: 7 of 8' out)" = 19999

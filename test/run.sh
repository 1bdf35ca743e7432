#!/bin/sh
# Runs the built program, $PROGRAM, on input far larger than anyone would type.
set -e

"$PROGRAM" --help | grep -q usage

# A line of a million belts is still just two readings.
{
  printf 'read'
  yes ' 4 6' | head -n 500000 | tr -d '\n'
  printf '\nboundary '
  yes d | head -n 1000000 | tr -d '\n'
  yes ' and d' | head -n 500000 | tr -d '\n'
  printf '\naccuse d all\n'
} | "$PROGRAM" --case 7 > out
grep -q 'Only D is left' out
grep -q '^PROVED' out
grep -q 'You used 2 of your 8 readings' out

# A long game doesn't use anything up.
yes 'boundary a b c
read 4
nonsense' | head -n 30000 | "$PROGRAM" --case 7 > out
test "$(grep -c 'Readings left: 7 of 8' out)" = 19999

# Nor does a long wait in a tour, and a hint that's repeated is only paid for once.
{
  yes hint | head -n 10000
  printf 'read 5 7 8\naccuse e all\n'
  yes 'accuse e all' | head -n 30000
} | "$PROGRAM" --tour --case 6 > out
test "$(grep -c 'This case is closed' out)" = 30000
grep -q '^Tour total: 80$' out

# A whole allowance on hard gives the most sets of readings to choose the fewest from.
printf 'read 2 3 8 9 12 13 14 16 17 19\naccuse m all\n' | "$PROGRAM" --level hard --case 594 > out
grep -q '^Citing 13 19 would have been enough' out
grep -q '^Score: 10$' out

# A rehearsal can cite a million belts, and no amount of asking gets a second.
{
  printf 'read 13 19\nrehearse m'
  yes ' 13 19' | head -n 500000 | tr -d '\n'
  printf '\n'
  yes 'rehearse m all' | head -n 30000
} | "$PROGRAM" --level hard --case 594 > out
test "$(grep '^Rehearsal' out)" = 'Rehearsal: PROVED.'
test "$(grep -c 'had your rehearsal' out)" = 30000

# This hint has to weigh every belt that's left on the largest map.
{
  printf 'read 3 10 14 15 18 19 20 21\nboundary a b e f\n'
  yes hint | head -n 100
} | "$PROGRAM" --level hard --case 28 > out
test "$(grep -c "^This case can't be proved now" out)" = 100

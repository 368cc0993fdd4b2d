#!/bin/sh
# A straight route beside 50,000 points of cable that wander in and out of its spacing.
set -e

printf 'cable-spacing 500\nanchorage-spacing 500\nexempt 800\nmax-bend 1/2\nmin-crossing 1/1\ncable A\n' > site
awk 'BEGIN {
  for (i = 0; i <= 50000; i++) print i * 20, 500 + int(60 * cos(i * 6.283185307 / 50))
}' >> site
printf '0 0\n1000000 0\n' > route

timeout 20 "$PROGRAM" site route > out || test $? = 1
test "$(grep -c 'too close to cable A, down to 440 m' out)" = 1000

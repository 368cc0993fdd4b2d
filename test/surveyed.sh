#!/bin/sh
# 50,000 crossings are quick to review, though each has 200 of the cable's points within 100 m.
set -e

{
  printf 'cable-spacing 0\nanchorage-spacing 0\nexempt 0\nmax-bend 1/2\nmin-crossing 1/1\n'
  echo 'cable Zigzag'
  awk 'BEGIN { for (i = 0; i <= 50000; i++) print i, i % 2 ? 5 : -5 }'
} > site

# Each leg is steep, but the cable runs along the route.
printf '0 0\n50000 0\n' > route
timeout 30 "$PROGRAM" site route > out || test $? = 1
test "$(grep -c '^  FAIL  .*shallow crossing' out)" = 50000
test "$(tail -n 1 out)" = 'The route FAILS, with 50,000 failing findings.'

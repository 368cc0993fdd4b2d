#!/bin/sh
# 2,000 crossings of a cable that has 50,000 repeaters are quick to review.
set -e

{
  printf 'cable-spacing 0\nanchorage-spacing 0\nexempt 0\nmax-bend 1/2\nmin-crossing 1/1\n'
  awk 'BEGIN {
    print "cable Zigzag"
    for (i = 0; i <= 2000; i++) print i * 1000, i % 2 ? 1000 : -1000
    for (i = 0; i < 50000; i++) print "repeater", i * 20, 300, 590
  }'
} > site

# The repeaters are along the first half of the route.
printf '0 0\n2000000 0\n' > route
timeout 30 "$PROGRAM" site route > out || test $? = 1
test "$(grep -c '^  FAIL  .*only 300 m from a repeater' out)" = 1000
test "$(grep -c '^  ok  .*steep crossing' out)" = 1000
test "$(tail -n 1 out)" = 'The route FAILS, with 1,000 failing findings.'

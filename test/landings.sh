#!/bin/sh
# Shore ends of 10,000 points, in 200 landings that lie inside each other, are quick to review.
set -e

{
  printf 'cable-spacing 500\nanchorage-spacing 500\nexempt 800\nmax-bend 1/0\nmin-crossing 1/1\n'
  awk 'BEGIN {
    for (n = 1; n <= 200; n++) {
      print "landing Approach " n
      print "own cable-spacing " 200 + n
      print -1000, -1000; print n * 5000, -1000; print n * 5000, 1000; print -1000, 1000
    }
    print "cable Alongside"
    for (i = 0; i < 50000; i++) print i * 20, 300
  }'
} > site

# The first 100 landings allow 300 m.
awk 'BEGIN { for (i = 0; i < 10000; i++) print i * 100, 0 }' > route
timeout 60 "$PROGRAM" site route > out || test $? = 1
test "$(grep -c '^Own: ' out)" = 200
test "$(grep -c '^Read: ' out)" = 201
grep -qx 'Read:    cable Alongside: 50000 points from (0, 300) to (999980, 300)' out
grep -q '^  ok    km 0.000 to 500.000: shore end beside cable Alongside, down to 300 m' out
grep -q '^  FAIL  km 500.000 to 999.900: too close to cable Alongside, down to 300 m' out
test "$(tail -n 1 out)" = 'The route FAILS, with 1 failing finding.'

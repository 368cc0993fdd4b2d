#!/bin/sh
# Reviews and compares routes of 10,000 points, against 50,000 points of cable.
set -e

{
  printf 'cable-spacing 500\nanchorage-spacing 500\nexempt 800\nmax-bend 1/2\nmin-crossing 1/1\n'
  awk 'BEGIN {
    for (cable = 1; cable <= 19; cable++) {
      print "cable Across " cable
      for (i = -1250; i < 1250; i++) print cable * 50000, i * 100
    }
    print "cable Alongside"
    for (i = 0; i < 2500; i++) print 1000 + i * 100, 300
  }'
} > site
awk 'BEGIN { for (i = 0; i < 10000; i++) print i * 100, 0 }' > before
awk 'BEGIN { for (i = 0; i < 10000; i++) print i * 100, -200 }' > route

"$PROGRAM" site route --previous before > out
test "$(grep -c '^  ok  .*steep crossing' out)" = 19
test "$(grep -c '^  changed ' out)" = 19
grep -q '^  gone  .*too close to cable Alongside, down to 300 m, for 250700 m' out
test "$(tail -n 1 out)" = 'The route passes.'

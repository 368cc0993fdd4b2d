#!/bin/sh
# A line of 50,000 points wanders in and out of a straight line's spacing 1,000 times. That's quick
# to review at any heading, whichever of the two is the route.
set -e

# Takes the cable's points, the route's, and the least distance between them.
check() {
  printf 'cable-spacing 500\nanchorage-spacing 500\nexempt 800\nmax-bend 1/0\nmin-crossing 1/1\n' > site
  echo 'cable A' | cat - "$1" >> site
  timeout 20 "$PROGRAM" site "$2" > out || test $? = 1
  test "$(grep -c "too close to cable A, down to $3 m" out)" = 1000
}

# Each heading is 5 m long.
for heading in '5 0' '0 -5' '-3 4'; do
  echo "$heading" | awk '{ print 0, 0; print $1 * 400000, $2 * 400000 }' > straight
  for least in 440 0; do
    echo "$heading" | awk -v least="$least" '{
      for (i = 0; i <= 50000; i++) {
        aside = int((least + (560 - least) * cos(i * 3.141592654 / 50) ^ 2) / 5)
        print $1 * i * 8 - $2 * aside, $2 * i * 8 + $1 * aside
      }
    }' > wandering
    check wandering straight "$least"
    check straight wandering "$least"
  done
done

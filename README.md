# cable-review

Checks a proposed undersea cable route against existing cables and anchorages. It lists crossings,
sharp bends and stretches that run too close, in route order, and compares them with the previous
proposal's.

Build it with `stet build`, which writes `tmp/main`. Then:

    tmp/main example/site.txt example/second.txt --previous example/first.txt

```text
Route:   32.736 km
Spacing: 500 m from cables, 1000 m from anchorages, exempt for 750 m around a crossing that passes
Slopes:  bends at most 1/2, crossings at least 1/1

Findings, in route order:
  ok    km 6.000: steep crossing of cable Power Link, slope 28/17 (58.7°), at (6000, 0)
  ok    km 17.099: steep crossing of cable Old Telegraph, slope 554/481 (49.0°), at (16563, 1329)
  FAIL  km 19.673: sharp bend, slope 1030/1881 (28.7°), at (19000, 500)
  FAIL  km 24.122 to 29.475: too close to anchorage Outer Roads, down to 688 m, for 5353 m from (23389, 1191) to (28740, 1072)

Since the previous proposal (32.019 km, 3 failing findings):
  changed    ok    km 6.000: steep crossing of cable Power Link, slope 28/17 (58.7°), at (6000, 0)
    was      ok    km 6.000: steep crossing of cable Power Link, slope 155/32 (78.3°), at (6000, 0)
  changed    ok    km 17.099: steep crossing of cable Old Telegraph, slope 554/481 (49.0°), at (16563, 1329)
    was      FAIL  km 14.877: shallow crossing of cable Old Telegraph, slope 170/319 (28.1°), at (14871, 341)
  new        FAIL  km 19.673: sharp bend, slope 1030/1881 (28.7°), at (19000, 500)
  changed    FAIL  km 24.122 to 29.475: too close to anchorage Outer Roads, down to 688 m, for 5353 m from (23389, 1191) to (28740, 1072)
    was      FAIL  km 23.046 to 28.894: too close to anchorage Outer Roads, down to 292 m, for 5849 m from (23033, 655) to (28877, 880)
  gone       FAIL  km 13.814 to 15.940: too close to cable Old Telegraph, down to 0 m, for 2126 m from (13808, 300) to (15933, 382)

The route FAILS, with 2 failing findings.
```

`--previous` is optional. The exit code is 0 if the route passes, 1 if it fails, and 2 if it couldn't
be reviewed.

## The files

A **route** file has one point on each line, as `X Y` or `X,Y`, in whole meters on a flat grid such
as UTM. A **site** file has all five limits, and any number of cables and anchorages:

```text
cable-spacing      500   # meters
anchorage-spacing  1000
exempt             750   # on each side of a crossing that passes
max-bend           1/2   # rise/run, about 26.6°
min-crossing       1/1   # 45°

cable Power Link
  5000 -6000
  6000 0
  6500 7000

cable Old Telegraph
  10000 -2500
  22000 4500

anchorage Outer Roads
  24000 -3000
  28000 -3000
  28000 400
  24000 400
```

A slope is `RISE/RUN`, from `0/1` to a right angle, `1/0`. A bend is the change of heading at a
corner. An angle or a distance that's exactly at its limit passes.

A crossing that passes exempts the route from that one cable's spacing, both ways, until the route
first gets more than `exempt` meters from the crossing. A straight crossing at an angle θ is too close
for `cable-spacing / sin θ` on each side, so set `exempt` to at least that: 708 m for 500 m at 45°.

## What's proved, and what's only tested

Every verdict comes from exact arithmetic. Only what's printed is rounded.

Proved, for every input:
- The angle between two legs is tested exactly against its limit, as a bend or as a crossing.
- A review never passes a route that has a bend past the limit. No limit lets a route double back.
- If a leg of the route and a leg of a cable have a point in common, the test of that pair finds it.
  If a point is too close to any part of a leg, the test of that pair finds that too.
- Of the contacts that were found with a cable, each crossing that passes earns one exemption, and
  nothing else earns any. Those are just the contacts that the review accepts.
- In a comparison, each previous finding is either gone or paired with exactly one current finding.

Only tested, by worked examples and against an independent model on 2,000 small seabeds:
- Telling a crossing from a touch, choosing its angle at a corner, and reporting it once.
- Where close stretches and exempt stretches begin and end, that an exemption covers only its own
  cable, and what's inside an anchorage.
- That nothing is reported wrongly, and that findings are in route order.

Reading the files, choosing which findings to pair, the printed report and the exit code are tested by
examples. Two routes of 10,000 points, against 50,000 points of cable, took about six seconds.

# cable-review

Checks a proposed undersea cable route against existing cables and anchorages. It lists crossings,
sharp bends and stretches that run too close, in route order, and compares them with the previous
proposal's.

Build it with `stet build`, which writes `tmp/main`. Then:

    tmp/main example/site.txt example/second.txt --previous example/first.txt

```text
Route:   32.736 km
Spacing: 500 m from cables, 1000 m from anchorages, exempt for 750 m around a crossing that passes
Slopes:  bends at most 1/2, crossings at least 1/1
Read:    cable Power Link: 3 points from (5000, -6000) to (6500, 7000)
Read:    cable Old Telegraph: 2 points from (10000, -2500) to (22000, 4500)
Read:    anchorage Outer Roads: 4 points from (24000, -3000) to (24000, 400)

Findings, in route order:
  ok    km 6.000: steep crossing of cable Power Link, slope 28/17 (58.7°), at (6000, 0)
  ok    km 17.099: steep crossing of cable Old Telegraph, slope 554/481 (49.0°), at (16563, 1329)
  FAIL  km 19.673: sharp bend, slope 1030/1881 (28.7°), at (19000, 500)
  FAIL  km 24.122 to 29.475: too close to anchorage Outer Roads, down to 688 m, for 5353 m from (23389, 1191) to (28740, 1072)

Since the previous proposal (32.019 km, 3 failing findings):
  changed    ok    km 6.000: steep crossing of cable Power Link, slope 28/17 (58.7°), at (6000, 0)
    was      ok    km 6.000: steep crossing of cable Power Link, slope 155/32 (78.3°), at (6000, 0)
  changed    ok    km 17.099: steep crossing of cable Old Telegraph, slope 554/481 (49.0°), at (16563, 1329)
    was      FAIL  km 14.877: shallow crossing of cable Old Telegraph, slope 170/319 (28.1°), at (14871, 341)
  new        FAIL  km 19.673: sharp bend, slope 1030/1881 (28.7°), at (19000, 500)
  changed    FAIL  km 24.122 to 29.475: too close to anchorage Outer Roads, down to 688 m, for 5353 m from (23389, 1191) to (28740, 1072)
    was      FAIL  km 23.046 to 28.894: too close to anchorage Outer Roads, down to 292 m, for 5849 m from (23033, 655) to (28877, 880)
  gone       FAIL  km 13.814 to 15.940: too close to cable Old Telegraph, down to 0 m, for 2126 m from (13808, 300) to (15933, 382)

The route FAILS, with 2 failing findings.
```

`--previous` is optional. The exit code is 0 if the route passes, 1 if it fails, and 2 if it couldn't
be reviewed.

The `Read:` lines list the site's cables, then its anchorages, then its landings, each in the file's order.
**Check them against your chart:** if a name's line is lost or commented out, its points and own limits go
to the shape above. They leave out a point that repeats the one before it, and an outline's closing repeat
of its first corner.

**The comparison pairs findings by their middles,** halfway between their ends, so a long stretch may not be
paired with the one that it overlaps. **`gone` needn't mean mended:** if two failing stretches join, one of
them is `gone`.

## The files

A **route** file has one point on each line, as `X Y` or `X,Y`, in whole meters on a flat grid such
as UTM. A **site** file has all five limits, and any number of cables, anchorages and landings:

```text
cable-spacing      500   # meters
anchorage-spacing  1000
exempt             750   # on each side of a crossing that passes
max-bend           1/2   # rise/run, about 26.6°
min-crossing       1/1   # 45°

cable Power Link
  5000 -6000
  6000 0
  6500 7000

cable Old Telegraph
  10000 -2500
  22000 4500

anchorage Outer Roads
  24000 -3000
  28000 -3000
  28000 400
  24000 400
```

Points go on the lines below a name. A site is refused if a name ends in a point, which it does if its
last two words are whole numbers, of any size, with or without a sign. Words are split at spaces, tabs
and commas, and a comment isn't part of the name. So `SEA-ME-WE 3`, `Link 2 (1998)` and
`Roads #2 1998` are names, but `Link 2 1998` isn't. A site is also refused if a name has the word
`repeater`, or one of the five limits' names, in lowercase. `Repeater Spur` and `Roads exempted` are names.

A route, or a previous one, is refused if its every X is more than 100,000 m above every X of all the
shapes' points, or more than that below, since X and Y may be swapped. The same goes for Y. A site with no
shapes is still reviewed.

**Some mistakes aren't caught:** swapped coordinates that are still within 100 km of the site, truncated
files, and a route that crosses itself.

A slope is `RISE/RUN`, from `0/1` to a right angle, `1/0`. A bend is the change of heading at a
corner. An angle or a distance that's exactly at its limit passes.

**A tight turn passes if it's drawn with many small corners,** since each corner is judged alone
against `max-bend`. With `1/2`, eight corners can make a U-turn that's 9 m wide.

A crossing's angle is the shallowest of any pair of legs there, one of the route and one of the cable.
That includes *added legs*. Follow each line away from the crossing, each way. If its next point is less
than 100 m from the exact crossing point, a leg is added from that point straight to the first that's at
least 100 m from the crossing, if there is one. Added legs serve only for this angle.

**An angle only has to hold for 100 m,** so a wider weave along a cable can pass. **Very short legs can
fail a good crossing,** since whole meters give them only a rough heading, and every leg there counts.

A crossing that passes exempts the route from that one cable's spacing. On each side, the exemption
ends at whichever of these comes first:
- Where the route first gets more than `exempt` meters from the crossing, in a straight line.
- The first corner beyond which the heading differs by more than `max-bend` from that of the leg that
  reaches the crossing on that side. If the crossing is at a corner, each side has its own leg.

It doesn't start again if the route comes back or turns back, though another crossing that passes earns
its own. So one side is at most `exempt / cos(max-bend)` long, which is 839 m with the limits above.
`max-bend 1/0` sets no such bound.

A straight crossing at an angle θ is too close for `cable-spacing / sin θ` on each side, so set
`exempt` to at least that: 708 m for 500 m at 45°.

### Own limits

A line `own LIMIT VALUE`, before, among or after a shape's points, replaces that limit for that shape
alone. It may be stricter or looser. A cable may have its own `cable-spacing`, `exempt` and
`min-crossing`, and an anchorage its own `anchorage-spacing`. The report lists them below `Slopes:`.

```text
cable Power Link
  own cable-spacing 1000
  own exempt        1500   # a wider spacing needs a longer exemption
  5000 -6000
  6500 7000
```

### Repeaters

A cable may have any number of lines `repeater X Y METERS`, before, among or after its points. A repeater
isn't one of the cable's points, and needn't lie on it. But a site is refused if a repeater is more than its
METERS from every part of its cable.

```text
cable Old Link
  0 0
  repeater 4700 0 400
  20000 0
```

A steep crossing of that cable fails if it's less than METERS from the repeater, in a straight line from
the exact crossing point. The finding gives the distance to the nearest of the repeaters that it's too
near, rounded down. Like any crossing that fails, it earns no exemption. So with the site limits above, a
route from (5000, -3000) to (5000, 3000) has these findings:

```text
  FAIL  km 2.500 to 3.500: too close to cable Old Link, down to 0 m, for 1000 m from (5000, -500) to (5000, 500)
  FAIL  km 3.000: steep crossing of cable Old Link, slope 1/0 (90.0°), only 300 m from a repeater, at (5000, 0)
```

Shallow crossings, touches, shared landings and lying on a cable read the same at a repeater as anywhere
else. Merely passing near one is no finding.

### Landings

A `landing` is the area of a beach or its approach. It's drawn as an anchorage is, and its outline counts
as inside. It needs its own `cable-spacing`, and can have no other limit. Landings may overlap anything,
and being in or near one is no finding.

- A cable *lands* in a landing if either of its ends is in it.
- If an end of the route is in a landing, its *shore end* there runs until the route first leaves that
  landing. Coming back doesn't start it again.
- On a shore end, the spacing from a cable that lands in the same landing is the smaller of the
  landing's and the cable's usual one. Where several landings apply, the smallest counts.

What only passes because of a landing is still listed, as `ok`. So is a touch at an end of both the
route and a cable, in a landing, though that earns no exemption. Landings change nothing about other
touches, lying on a cable, crossings, bends or anchorages.

**A shore end has no length limit,** so a landing that's drawn too large eases the spacing all the way
until the route leaves it.

**A cable lands wherever its entered points stop in a landing,** even if the real cable goes on. Enter
one that only passes through with both its ends outside.

Two cables that start at one point are closer than any spacing but 0. So for a shared beach, put a
landing of spacing 0 inside a wider one:

```text
cable Old Link
  0 0
  20000 0

landing Corridor
  own cable-spacing 100
  -600 -600
  2400 -600
  2400 1500
  -600 1500

landing Beach
  own cable-spacing 0
  -240 -240
  240 -240
  240 240
  -240 240
```

With the site limits above, a route from (0, 0) to (12000, 5000) passes. It's 100 m from the cable as it
leaves the beach:

```text
Own:     landing Corridor: cable-spacing 100
Own:     landing Beach: cable-spacing 0
Read:    cable Old Link: 2 points from (0, 0) to (20000, 0)
Read:    landing Corridor: 4 points from (-600, -600) to (-600, 1500)
Read:    landing Beach: 4 points from (-240, -240) to (-240, 240)

Findings, in route order:
  ok    km 0.000: shares a landing with cable Old Link, at (0, 0)
  ok    km 0.000 to 1.300: shore end beside cable Old Link, down to 0 m, for 1300 m from (0, 0) to (1200, 500)
```

## What's proved, and what's only tested

Every verdict comes from exact arithmetic. The printed coordinates and meters are rounded, and the
comparison with the previous proposal goes by those.

The proofs hold for every route and site, once those are read, and for every run that finishes. For all
of the rules below, these are only tested:
- Reading the files, which includes refusing bad names, and two cables with one name.
- The wording of each finding, and the numbers that are printed in it.
- That a shape's own limits or repeaters change no finding about anything else.
- That the program never crashes.

A "leg" is the straight part between two corners, and a "point" may be anywhere along one. A limit is
the shape's own, if it has one. src/rules.stet states the rules of a review.

| Proved | Where the proof stops, and tests take over |
|-|-|
| **Refusals.** No route, or previous one, is reviewed if it's more than 100,000 m beyond all the shapes' points, in X or in Y. Nor is any site with a repeater that's more than its METERS from every part of its cable. | That all others are reviewed, and the message, with its file and line. |
| **Bends.** Each bend past the limit is reported once, and no other is. No limit lets one corner turn past a right angle. | Only what's listed above. |
| **Meetings.** Each point of the route that's on a cable is in exactly one crossing, touch, shared landing or overlap of that cable, even at a shared corner. No other point is in any. | Telling those four apart. |
| **Crossing angles.** A crossing only passes if each leg of the route there is steep enough to each leg of the cable there, including the added legs on both sides of both lines. | That a crossing does count as steep if they all are, and that its printed angle is the same from either end of either line. |
| **Repeaters.** A crossing that's too near a repeater of its cable is never `ok`, however slightly. One that's reported as too near is steep and is too near, and its distance is to the nearest such repeater, rounded down. A route that passes never meets a cable too near one of that cable's repeaters, except at a shared landing. | That other meetings read the same at a repeater. |
| **Exemptions.** Each crossing that passes earns one, and nothing else earns any. It ends by the time that the route first gets more than `exempt` from the crossing, or first heads more than `max-bend` away from that side's leg at the crossing. | That it doesn't end sooner, that it's the same from either end of the route, the bound on its length, and that what's exempt isn't reported. |
| **Cable spacing.** A point that's too close to a cable is reported under that cable's name, unless an `ok` crossing of the same cable exempts it, within the bounds above. No point further away than the cable's usual spacing is reported. | That running at exactly the spacing passes, that a close stretch is a single finding, and "down to N m". |
| **Landings.** A point that has to be reported without landings still is. It's reported as `FAIL` unless it's on a shore end, in a landing where that cable lands, and keeps that landing's spacing. No length of the route is listed as both too close to a cable and a shore end beside it. A shared landing is at an end of the route that's an end of that cable and is in a landing. | Finding what's in a landing, and so which cables land and where a shore end stops. That all that a landing allows does pass, that parts which join are one finding, and that a shared landing is a single point. |
| **Anchorages.** Every point that's on an outline, or too close to one, is reported, and no crossing exempts it. So is every stretch that was found to be inside. | Finding what's inside an anchorage, that this also counts as too close, and that nothing is reported wrongly. |
| **Order.** Findings are in route order, by their exact starts. | The order of those that start together. |
| **Comparison.** Each previous finding is either gone or paired with exactly one current finding. Unchanged ones are paired first. Of the rest, two are only paired if they're about the same thing and each is the other's nearest. Unless there's a tie, those always are. | The rounded coordinates and measures that decide what's unchanged and what's nearest. Nothing says which of two equally near findings is paired. |
| **Report.** It's of the route and the previous route that were named, against the site that was named. It lists each finding once, in order, as `ok` for a steep crossing, a shared landing or a shore end, and otherwise as `FAIL`. The comparison has one rightly marked row for each current finding and each one that's gone. The report says that the route passes if no finding fails, and never otherwise. A review exits with 0 only when the route passes and the whole report was printed. | The headings, the `Own:` lines, that each shape has one `Read:` line, the count of failures, and telling exit code 1 from 2. |

Besides worked examples, the tests compare the review with two independent models, on seabeds that have
own limits, repeaters and landings too:
- One uses floats, on 2,000 seabeds of 4 by 4 points, where shared corners and exact ties are common.
- One uses exact fractions, on 600 such seabeds that are turned and enlarged, up to the edges of the
  grid, and then nudged by a meter, or by one part in 10^18 of a slope. It looks at points within
  10^-38 m on each side of where a stretch ends. It also checks the cable spacing of 300 routes that
  wind by many gentle bends, and the added legs of 300 that cross finely surveyed cables.

Two routes of 10,000 points, against 50,000 points of cable, take six to ten seconds. The time grows
with the route's points times the site's. It also grows with the square of one anchorage's corners,
and of the findings: 50,000 corners or 10,000 crossings add about five seconds. Landings that
overlap don't multiply the time: 200 around all of such a route about double it. Each crossing is
measured against each repeater of its cable: 2,000 crossings and 50,000 repeaters take a second, or 15
if every crossing is too near every repeater. Checking that 50,000 repeaters are near a cable of 50,000
points takes two seconds. Each crossing also follows both lines until they're 100 m from it: 50,000
crossings of a cable with a point every meter take a second, but a tangle of 10,000 that all lie within
100 m takes seven, and that grows with their square.

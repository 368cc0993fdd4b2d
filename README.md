# cable-review

This command helps engineers to review a proposed route for an undersea cable. It checks the route against
the cables and anchorages that are already there, by the engineers' own limits for spacing, bends and
crossing angles. It lists what it finds in route order, says whether the route passes, and shows what has
changed since the previous proposal.

Read the [warnings](#warnings) before you rely on a route that passes.

## Reviewing a route

Build the program, and give it a site file and a route file. `--previous` is optional.

    stet build
    tmp/main example/site.txt example/second.txt --previous example/first.txt

```text
Route:   32.736 km
Spacing: 500 m from cables, 1000 m from anchorages, exempt for 750 m around a crossing that passes
Slopes:  bends at most 1/2, crossings at least 1/1
Read:    cable Power Link: 3 points from (5000, -6000) to (6500, 7000)
Read:    cable Old Telegraph: 2 points from (10000, -2500) to (22000, 4500)
Read:    anchorage Outer Roads: 4 points from (24000, -3000) to (24000, 400)

Findings, in route order:
  ok    km 6.000: steep crossing of cable Power Link, slope 28/17 (58.7°), at (6000, 0)
  ok    km 17.099: steep crossing of cable Old Telegraph, slope 554/481 (49.0°), at (16563, 1329)
  FAIL  km 19.673: sharp bend, slope 1030/1881 (28.7°), at (19000, 500)
  FAIL  km 24.122 to 29.475: too close to anchorage Outer Roads, down to 688 m, for 5353 m from (23389, 1191) to (28740, 1072)

Since the previous proposal (32.019 km, 3 failing findings):
  changed    ok    km 6.000: steep crossing of cable Power Link, slope 28/17 (58.7°), at (6000, 0)
    was      ok    km 6.000: steep crossing of cable Power Link, slope 155/32 (78.3°), at (6000, 0)
  changed    ok    km 17.099: steep crossing of cable Old Telegraph, slope 554/481 (49.0°), at (16563, 1329)
    was      FAIL  km 14.877: shallow crossing of cable Old Telegraph, slope 170/319 (28.1°), at (14871, 341)
  new        FAIL  km 19.673: sharp bend, slope 1030/1881 (28.7°), at (19000, 500)
  changed    FAIL  km 24.122 to 29.475: too close to anchorage Outer Roads, down to 688 m, for 5353 m from (23389, 1191) to (28740, 1072)
    was      FAIL  km 23.046 to 28.894: too close to anchorage Outer Roads, down to 292 m, for 5849 m from (23033, 655) to (28877, 880)
  gone       FAIL  km 13.814 to 15.940: too close to cable Old Telegraph, down to 0 m, for 2126 m from (13808, 300) to (15933, 382)

The route FAILS, with 2 failing findings.
```

The exit code is 0 if the route passes, 1 if it fails, as this one does, and 2 if it couldn't be reviewed.

The `Read:` lines list the site's cables, then its anchorages, then its landings, each in the file's order.
They leave out a point that repeats the one before it, and an outline's closing repeat of its first corner.

## The files

A **route** file has one point on each line, as `X Y` or `X,Y`, in whole meters on a flat grid such
as UTM. A **site** file has all five limits, and any number of cables, anchorages and landings:

```text
cable-spacing      500   # meters
anchorage-spacing  1000
exempt             750   # on each side of a crossing that passes
max-bend           1/2   # rise/run, about 26.6°
min-crossing       1/1   # 45°

cable Power Link
  5000 -6000
  6000 0
  6500 7000

cable Old Telegraph
  10000 -2500
  22000 4500

anchorage Outer Roads
  24000 -3000
  28000 -3000
  28000 400
  24000 400
```

Cables, anchorages and landings are all called *shapes*, and a shape's points go on the lines below its
name. A slope is `RISE/RUN`, from `0/1` to a right angle, `1/0`.

## What's checked

A route fails if it does any of these things:
- It bends by more than `max-bend`. A bend is the change of heading at a corner.
- It crosses a cable at less than `min-crossing`, or too near one of that cable's repeaters.
- It lies on a cable, or touches one without crossing it, unless the touch is at a shared landing.
- It comes nearer to a cable than `cable-spacing`, unless a crossing exempts it or a landing allows it.
- It enters or touches an anchorage, or comes nearer to one than `anchorage-spacing`.

An angle or a distance that's exactly at its limit passes.

### Crossings and exemptions

A *leg* is the straight part of a line between two of its points.
A crossing's angle is the shallowest of any pair of legs there, one of the route and one of the cable.
That includes *added legs*. Follow each line away from the crossing, each way. If its next point is less
than 100 m from the exact crossing point, a leg is added from that point straight to the first that's at
least 100 m from the crossing, if there is one. Added legs serve only for this angle.

A crossing that passes exempts the route from that one cable's spacing. On each side, the exemption
ends at whichever of these comes first:
- Where the route first gets more than `exempt` meters from the crossing, in a straight line.
- The first corner beyond which the heading differs by more than `max-bend` from that of the leg that
  reaches the crossing on that side. If the crossing is at a corner, each side has its own leg.

It doesn't start again if the route comes back or turns back, though another crossing that passes earns
its own. So one side is at most `exempt / cos(max-bend)` long, which is 839 m with the limits above.

A straight crossing at an angle θ is too close for `cable-spacing / sin θ` on each side, so set
`exempt` to at least that: 708 m for 500 m at 45°.

### Own limits

A line `own LIMIT VALUE`, before, among or after a shape's points, replaces that limit for that shape
alone. It may be stricter or looser. A cable may have its own `cable-spacing`, `exempt` and
`min-crossing`, and an anchorage its own `anchorage-spacing`. The report lists them below `Slopes:`.

```text
cable Power Link
  own cable-spacing 1000
  own exempt        1500   # a wider spacing needs a longer exemption
  5000 -6000
  6500 7000
```

### Repeaters

A cable may have any number of lines `repeater X Y METERS`, before, among or after its points. A repeater
isn't one of the cable's points, and needn't lie on it.

```text
cable Old Link
  0 0
  repeater 4700 0 400
  20000 0
```

A steep crossing of that cable fails if it's less than METERS from the repeater, in a straight line from
the exact crossing point. The finding gives the distance to the nearest of the repeaters that it's too
near, rounded down. Like any crossing that fails, it earns no exemption. So with the site limits above, a
route from (5000, -3000) to (5000, 3000) has these findings:

```text
  FAIL  km 2.500 to 3.500: too close to cable Old Link, down to 0 m, for 1000 m from (5000, -500) to (5000, 500)
  FAIL  km 3.000: steep crossing of cable Old Link, slope 1/0 (90.0°), only 300 m from a repeater, at (5000, 0)
```

Shallow crossings, touches, shared landings and lying on a cable read the same at a repeater as anywhere
else. Merely passing near one is no finding.

### Landings

A `landing` is the area of a beach or its approach. It's drawn as an anchorage is, and its outline counts
as inside. It needs its own `cable-spacing`, and can have no other limit. Landings may overlap anything,
and being in or near one is no finding.

- A cable *lands* in a landing if either of its ends is in it.
- If an end of the route is in a landing, its *shore end* there runs until the route first leaves that
  landing. Coming back doesn't start it again.
- On a shore end, the spacing from a cable that lands in the same landing is the smaller of the
  landing's and the cable's usual one. Where several landings apply, the smallest counts.

What only passes because of a landing is still listed, as `ok`. So is a touch at an end of both the
route and a cable, in a landing, though that earns no exemption. Landings change nothing about other
touches, lying on a cable, crossings, bends or anchorages.

Two cables that start at one point are closer than any spacing but 0. So for a shared beach, put a
landing of spacing 0 inside a wider one:

```text
cable Old Link
  0 0
  20000 0

landing Corridor
  own cable-spacing 100
  -600 -600
  2400 -600
  2400 1500
  -600 1500

landing Beach
  own cable-spacing 0
  -240 -240
  240 -240
  240 240
  -240 240
```

With the site limits above, a route from (0, 0) to (12000, 5000) passes. It's 100 m from the cable as it
leaves the beach:

```text
Own:     landing Corridor: cable-spacing 100
Own:     landing Beach: cable-spacing 0
Read:    cable Old Link: 2 points from (0, 0) to (20000, 0)
Read:    landing Corridor: 4 points from (-600, -600) to (-600, 1500)
Read:    landing Beach: 4 points from (-240, -240) to (-240, 240)

Findings, in route order:
  ok    km 0.000: shares a landing with cable Old Link, at (0, 0)
  ok    km 0.000 to 1.300: shore end beside cable Old Link, down to 0 m, for 1300 m from (0, 0) to (1200, 500)
```

## What's refused

A file that's malformed is refused, with a message that names the file, and the line if there is one. So
are these likely mistakes:
- **A name ends in a point.** It does if its last two words are whole numbers, of any size, with or without
  a sign. Words are split at spaces, tabs and commas, and a comment isn't part of the name. So
  `SEA-ME-WE 3`, `Link 2 (1998)` and `Roads #2 1998` are names, but `Link 2 1998` isn't.
- **A name has the word `repeater`, or one of the five limits' names,** in lowercase. `Repeater Spur` and
  `Roads exempted` are names.
- **A repeater is more than its METERS from every part of its cable.**
- **A route, or a previous one, is far from the site,** as it is when X and Y are swapped. That means that
  its every X is more than 100,000 m above every X of all the shapes' points, or more than that below. The
  same goes for Y.

## Warnings

### Mistakes in the files that aren't caught
- **Check the `Read:` lines against your chart.** If a name's line is lost or commented out, its points and
  own limits go to the shape above. A stray line that starts with `cable`, such as a mistyped
  `cable spacing 1000`, splits a cable in two and loses the leg between the parts.
- **A point on a name's line can become part of the name.** That happens if it's written as `(4000, -900)`
  or `4000.0 -900.0`, has a no-break space or a typographic minus, or is followed by a `#` with no space
  after it, as in `4000 -900 #south`.
- **A repeater's line just above a cable's name belongs to the cable before.** If it's near enough to that
  one, it isn't refused, and it doesn't protect the cable that you meant.
- **A file that's cut short is reviewed as if it were whole,** even if it stops within a number.
- **Swapped coordinates aren't caught if they're still within 100 km of the site.** A site with no shapes
  is reviewed wherever the route is.
- **A cable lands wherever its entered points stop in a landing,** even if the real cable goes on. Enter
  one that only passes through with both its ends outside.

### Routes that may be misjudged
- **A route that crosses itself can pass,** since it isn't checked against itself.
- **A tight turn passes if it's drawn with many small corners,** since each corner is judged alone
  against `max-bend`. With `1/2`, eight corners can make a U-turn that's 9 m wide.
- **An angle only has to hold for 100 m,** and each crossing earns its own exemption. So a route that
  weaves more widely than that can follow a cable for any length, and pass.
- **An exemption ends where the route turns, but not where the cable does.** So a cable that turns 100 m
  or more from a crossing can run beside the route until the exemption ends.
- **`max-bend 1/0` sets no bound on an exemption's length,** since the route may then wind to and fro near
  the crossing.
- **A shore end has no length limit,** so a landing that's drawn too large eases the spacing all the way
  until the route leaves it.
- **Very short legs can fail a good crossing,** since whole meters give them only a rough heading, and
  every leg there counts.

### Reading the comparison
- **Findings are paired by their middles,** halfway between their ends, so a long stretch may not be paired
  with the one that it overlaps.
- **`gone` needn't mean mended.** If two failing stretches join, one of them is `gone`.
- **A bend past a right angle can be `changed` though both lines read the same,** since its exact slope
  isn't printed.

## How long it takes

Two routes of 10,000 points, against 50,000 points of cable, take six to ten seconds. The time grows with
the route's points times the site's, and with the square of an outline's corners and of the findings.
Unusual sites can take a minute or more, such as one with 1,600 crossings of a finely surveyed cable, a
spacing of 15 km and an `exempt` of 20 m.

## What's proved, and what's only tested

Every verdict comes from exact arithmetic. The printed coordinates and meters are rounded, and the
comparison with the previous proposal goes by those.

The proofs hold for every route and site, once those are read, and for every run that finishes. They stop
short in four ways that apply to all of the rules below:
- Reading the files is only tested. That includes refusing bad names, and two cables with one name.
- The wording of each finding, and the numbers that are printed in it, are only tested.
- It's only tested that a shape's own limits or repeaters change no finding about anything else.
- It's only tested that the program never crashes.

In this table, a "point" may be anywhere along a leg, and a limit is the shape's own, if it has one.

| Proved | Only tested |
|-|-|
| **Refusals.** No route, or previous one, is reviewed if it's more than 100,000 m beyond all the shapes' points, in X or in Y. Nor is any site with a repeater that's more than its METERS from every part of its cable. | Tests check that other routes and sites are reviewed, and that a refusal has the right message, file and line. |
| **Bends.** Each bend past the limit is reported once, and no other is. No limit lets one corner turn past a right angle. | Only the four gaps above apply. |
| **Meetings.** Each point of the route that's on a cable is in exactly one crossing, touch, shared landing or overlap of that cable, even at a shared corner. No other point is in any. | Tests check that each meeting is reported as the right one of those four. |
| **Crossing angles.** A crossing only passes if each leg of the route there is steep enough to each leg of the cable there, including the added legs on both sides of both lines. | Tests check that a crossing does count as steep if all of those legs are, and that its printed angle is the same from either end of either line. |
| **Repeaters.** A crossing that's too near a repeater of its cable is never `ok`, however slightly. One that's reported as too near is steep and is too near, and its distance is to the nearest such repeater, rounded down. A route that passes never meets a cable too near one of that cable's repeaters, except at a shared landing. | Tests check that other meetings read the same at a repeater as anywhere else. |
| **Exemptions.** Each crossing that passes earns one, and nothing else earns any. It ends by the time that the route first gets more than `exempt` from the crossing, or first heads more than `max-bend` away from that side's leg at the crossing. | Tests check that an exemption doesn't end sooner, is the same from either end of the route and keeps to the bound on its length, and that what's exempt isn't reported. |
| **Cable spacing.** A point that's too close to a cable is reported under that cable's name, unless an `ok` crossing of the same cable exempts it, within the bounds above. No point further away than the cable's usual spacing is reported. | Tests check that running at exactly the spacing passes, that a close stretch is a single finding, and that "down to N m" is its least distance. |
| **Landings.** A point that has to be reported without landings still is. It's reported as `FAIL` unless it's on a shore end, in a landing where that cable lands, and keeps that landing's spacing. No length of the route is listed as both too close to a cable and a shore end beside it. A shared landing is at an end of the route that's an end of that cable and is in a landing. | Finding what's in a landing is only tested, and that decides which cables land and where a shore end stops. Tests also check that all that a landing allows does pass, that parts which join are one finding, and that a shared landing is a single point. |
| **Anchorages.** Every point that's on an outline, or too close to one, is reported, and no crossing exempts it. So is every stretch that was found to be inside. | Finding what's inside an anchorage is only tested. Tests also check that being inside counts as too close, and that nothing is reported wrongly. |
| **Order.** Findings are in route order, by their exact starts. | Tests check the order of findings that start together. |
| **Comparison.** Each previous finding is either gone or paired with exactly one current finding. Unchanged ones are paired first. Of the rest, two are only paired if they're about the same thing and each is the other's nearest. Unless there's a tie, those always are. | What's unchanged and what's nearest go by rounded coordinates and measures, which are only tested. Nothing says which of two equally near findings is paired. |
| **Report.** It's of the route and the previous route that were named, against the site that was named. It lists each finding once, in order, as `ok` for a steep crossing, a shared landing or a shore end, and otherwise as `FAIL`. The comparison has one rightly marked row for each current finding and each one that's gone. The report says that the route passes if no finding fails, and never otherwise. A review exits with 0 only when the route passes and the whole report was printed. | Tests check the heading and its `Own:` lines, the titles and the count of failures. They also check that each shape has one `Read:` line, and whether the exit code is 1 or 2. |

Besides worked examples, the tests compare the review with two independent models, on seabeds that have
own limits, repeaters and landings too:
- One uses floats, on 2,000 seabeds of 4 by 4 points, where shared corners and exact ties are common.
- One uses exact fractions, on 600 such seabeds that are turned and enlarged, up to the edges of the
  grid, and then nudged by a meter, or by one part in 10^18 of a slope. It looks at points within
  10^-38 m on each side of where a stretch ends. It also checks the cable spacing of 300 routes that
  wind by many gentle bends, and the added legs of 300 that cross finely surveyed cables.

src/rules.stet states the rules of a review, and src/worlds.tests makes the seabeds. To check it all, run
`stet prove --thorough`, and then `stet test --thorough --scripts`.

# Reviews

## 2027-01-08, at 4f35d06: no bug found

### What was tried
- About 76,000 random sites, against a model in Python that was written for this review. They had own
  limits, repeaters, landings, anchorages, shared corners and lines that double back, on grids from 4 m
  wide to the largest. All 800,000 findings agreed, in order, wording and numbers (degrees weren't
  compared), and so did the exit codes. Each route was also unchanged from its own reverse.
- About 70 odd files and arguments: malformed `own` and `repeater` lines, the largest slopes, comments
  in names, a byte order mark, text that isn't UTF-8, files cut short or swapped, a link, a pipe and a
  full disk. Nothing panicked.
- About 30 large sites, with up to 50,000 points or 5,000 cables. All took under 15 s, apart from those
  in item 6 below.

### For the owner to decide
None of these breaks a written rule. In the first five, the report says "The route passes". The limits
are those of README.md's first site, and `/` stands for a new line.

1. **A limit, a repeater or a point can still be lost in a name.** Should such names be refused too?
   - `cable Power Link own cable-spacing 1000 / 0 0 / 20000 0`, with the route `0 700 / 20000 700`, has
     no findings. With `own` on a line of its own, all 20 km fail.
   - `cable Old Link repeater 4700 0 400 #R1 / 0 0 / 20000 0`, with the route `5000 -3000 / 5000 3000`,
     has an `ok` crossing 300 m from the repeater. Without `#R1`, it's refused.
   - `cable Power Link 4000 -900 #south / 9000 900 / 9000 6000`, with the route `0 0 / 12000 0`, has no
     findings, though the lost leg is crossed at 19.8°. NOTES.md names this gap. It's the same if the `#`
     ends the line or has a tab after it, if the point is `(4000, -900)` or `4000.0 -900.0`, or if it's
     pasted with a no-break space or a typographic minus.
2. **Commenting out just a cable's name gives its own limits and points to the cable above.** Take
   `cable A / 0 0 / 20000 0 / # cable Dead / own cable-spacing 50 / 20000 -6000 / 30000 -6000`. The route
   `0 100 / 15000 100` fails for 15 km without the `#`, and has no findings with it. The only sign is that
   the `Own:` line names A. Should the report list the shapes that it read, each with its count of points?
3. **A misplaced repeater protects nothing, and nothing shows it.** In README.md's example, swap its
   coordinates to `repeater 0 4700 400`, and the crossing is `ok`. It's also lost if its line is just
   above the cable's name, where it belongs to the cable before. Should a repeater that's at least its
   METERS from all of its cable get a warning? No crossing can ever be too near one.
4. **A file that's cut short is reviewed as if it were whole,** even within a number. The route
   `0 -1000 / 20000 -1000` has a shallow crossing of `cable A / 0 5000 / 11000 -5000`, and no findings if
   the file stops at `11000 -5`.
5. **A route may cross itself,** as NOTES.md says. A full loop that's 2 km wide, drawn with gentle bends,
   has no findings.
6. **Many crossings are slow if the spacing is wide and `exempt` is short.** With `exempt 20`, the route
   `0 0 / 1000000 0` crosses the cable below 1,591 times. That takes 72 s at `cable-spacing 15000`. Turned
   to a diagonal, it takes 74 s, or 12 s at 3000 and 1 s at 500. No real site is likely to look like this.

       awk 'BEGIN { for (i = 0; i < 50000; i++) print 20 * i, 5 * int(85 * sin(i / 10)) }'

## 2027-01-08, at e500289: no bug found

### What was tried
This review went where the one above didn't.
- The comparison of two *different* routes. For about 27,000 random pairs, its 600,000 rows were worked
  out again from the two routes' own reports. All agreed, apart from item 7 below, taking "nearest" as in
  item 6. So did the counts of failures, and the previous route never changed the verdict.
- The printed degrees, about 360,000 of them, and those of bends past a right angle. All were right.
- 5,000 sites with winding lines of 80 legs, and outlines of up to 40 corners. Each was mirrored, turned by
  right angles and moved, with its shapes reordered and entered from other ends and corners. No verdict,
  kilometer mark or measure changed.
- About 30 more odd runs: spreadsheet exports, UTF-16, a file's content twice, a route inside a site, a
  repeated `--previous`, and the report piped back in. Nothing panicked.
- 21 large sites like real surveys: jagged outlines, 2,000 anchorages, noisy routes, and routes that hover
  at a spacing. All took 12 s or less but two. Those compared routes of 10,000 points that follow a cable
  of 50,000, with over 20,000 findings, and took 27 and 40 s.

### For the owner to decide
None of these breaks a written rule. In the first five, the report says "The route passes". The limits
are those of README.md's first site, and `/` stands for a new line.

1. **A few meters of line decide whether a crossing is steep.** Should the angle have to hold for some
   distance on each side?
   - Across `cable A / -20000 0 / 20000 0`, the route `-1101 -1001 / 1101 1001` fails at 42.3°. With a
     3 m kink, as `-1101 -1001 / -1 -1 / 1 1 / 1101 1001`, it's `ok` at 45.0°. If the cable has
     `own exempt 2000`, the same kink passes `-9001 -3001 / -1 -1 / 1 1 / 9001 3001`, which runs at 18.4°.
   - Rounding to whole meters does it by accident. The cable below is a straight one at 42.9°, with a
     point every 7 m. The route `-5000 Y / 5000 Y` passes for 63 of the values of Y from 0 to 99.

         awk 'BEGIN { for (i = -400; i <= 400; i++) printf "%d %.0f\n", i * 5, i * 5 * 0.93 }'
2. **A route can follow a cable for any length by weaving across it,** since each crossing earns its own
   exemption. Take `cable A / own min-crossing 1/2 / 0 0 / 20000 0`. The route below stays within 25 m of it
   for 21 km, and its only findings are 99 `ok` crossings. With 50 for 25, it also passes at
   `min-crossing 1/1`, if `max-bend` is `1/1`. Should crossings of one cable have to be some way apart?

       awk 'BEGIN { for (i = 0; i < 200; i++) print 100 * i, (i % 4 < 2 ? 25 : -25) }'
3. **An exemption ends where the route turns, but not where the cable does.** The route `0 -3000 / 0 3000`
   crosses `cable A / -5000 0 / 1 0 / 1 250 / 5000 250` squarely, and then runs 1 m from it for 250 m. The
   only finding is the `ok` crossing.
4. **A route that's nowhere near the site passes,** as when its easting and northing are swapped. Beside
   `cable A / 500000 6200000 / 520000 6200000`, the route `500000 6200100 / 520000 6200100` fails for 20 km.
   Entered as `6200100 500000 / 6200100 520000`, it has no findings. Nor has any straight route if the site
   has only limits. Should the report say how far away the nearest shape is?
5. **A stray line that starts with `cable` splits a cable, and loses the leg between the parts.** The route
   `7000 100 / 13000 100` has no findings beside `cable A / 0 0 / 5000 0 / cable joint 3 / 15000 0 / 20000 0`.
   It's the same if that line is `cable spacing 1000`, a mistyped limit. Listing the shapes that were read,
   as the review above suggests, would show it.
6. **The comparison's labels can mislead about long stretches,** though every finding is still listed. Take
   `cable A / 0 0 / 60000 0`.
   - "Nearest" goes by the point halfway between a finding's ends, which neither README.md nor NOTES.md says.
     Let the previous route be `10000 400 / 14000 400`, and the current one
     `5000 400 / 7000 800 / 9000 800 / 11000 400 / 40000 400`. The stretch that overlaps the old one is `new`,
     and one that's 4.5 km from it is `changed`. Should findings that overlap be paired first?
   - `gone` needn't mean mended. From `0 400 / 5000 400 / 6000 900 / 14000 900 / 15000 400 / 20000 400` to
     `0 400 / 20000 400`, two stretches join. The second is `gone`, though the route still fails all along it.
7. **A bend past a right angle can be `changed` with nothing to show for it.** From `0 0 / 5000 0 / 1000 4000`
   to `0 0 / 5000 0 / 1000 4001`, the `changed` and `was` lines are the same, with 135.0° in both. The angle did
   change, but its slope isn't printed.

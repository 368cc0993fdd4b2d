# Reviews

## 2027-01-08, at 4f35d06: no bug found

### What was tried
- About 76,000 random sites, against a model in Python that was written for this review. They had own
  limits, repeaters, landings, anchorages, shared corners and lines that double back, on grids from 4 m
  wide to the largest. All 800,000 findings agreed, in order, wording and numbers (degrees weren't
  compared), and so did the exit codes. Each route was also unchanged from its own reverse.
- About 70 odd files and arguments: malformed `own` and `repeater` lines, the largest slopes, comments
  in names, a byte order mark, text that isn't UTF-8, files cut short or swapped, a link, a pipe and a
  full disk. Nothing panicked.
- About 30 large sites, with up to 50,000 points or 5,000 cables. All took under 15 s, apart from those
  in item 6 below.

### For the owner to decide
None of these breaks a written rule. In the first five, the report says "The route passes". The limits
are those of README.md's first site, and `/` stands for a new line.

1. **A limit, a repeater or a point can still be lost in a name.** Should such names be refused too?
   - `cable Power Link own cable-spacing 1000 / 0 0 / 20000 0`, with the route `0 700 / 20000 700`, has
     no findings. With `own` on a line of its own, all 20 km fail.
   - `cable Old Link repeater 4700 0 400 #R1 / 0 0 / 20000 0`, with the route `5000 -3000 / 5000 3000`,
     has an `ok` crossing 300 m from the repeater. Without `#R1`, it's refused.
   - `cable Power Link 4000 -900 #south / 9000 900 / 9000 6000`, with the route `0 0 / 12000 0`, has no
     findings, though the lost leg is crossed at 19.8°. NOTES.md names this gap. It's the same if the `#`
     ends the line or has a tab after it, if the point is `(4000, -900)` or `4000.0 -900.0`, or if it's
     pasted with a no-break space or a typographic minus.
2. **Commenting out just a cable's name gives its own limits and points to the cable above.** Take
   `cable A / 0 0 / 20000 0 / # cable Dead / own cable-spacing 50 / 20000 -6000 / 30000 -6000`. The route
   `0 100 / 15000 100` fails for 15 km without the `#`, and has no findings with it. The only sign is that
   the `Own:` line names A. Should the report list the shapes that it read, each with its count of points?
3. **A misplaced repeater protects nothing, and nothing shows it.** In README.md's example, swap its
   coordinates to `repeater 0 4700 400`, and the crossing is `ok`. It's also lost if its line is just
   above the cable's name, where it belongs to the cable before. Should a repeater that's at least its
   METERS from all of its cable get a warning? No crossing can ever be too near one.
4. **A file that's cut short is reviewed as if it were whole,** even within a number. The route
   `0 -1000 / 20000 -1000` has a shallow crossing of `cable A / 0 5000 / 11000 -5000`, and no findings if
   the file stops at `11000 -5`.
5. **A route may cross itself,** as NOTES.md says. A full loop that's 2 km wide, drawn with gentle bends,
   has no findings.
6. **Many crossings are slow if the spacing is wide and `exempt` is short.** With `exempt 20`, the route
   `0 0 / 1000000 0` crosses the cable below 1,591 times. That takes 72 s at `cable-spacing 15000`. Turned
   to a diagonal, it takes 74 s, or 12 s at 3000 and 1 s at 500. No real site is likely to look like this.

       awk 'BEGIN { for (i = 0; i < 50000; i++) print 20 * i, 5 * int(85 * sin(i / 10)) }'

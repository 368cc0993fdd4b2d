# Notes

## Open questions
None.

## Rules that must always hold
1. Every place where the route meets a cable is reported, and only once, even at a shared corner.
2. An angle or a distance that's exactly at its limit passes, and one past it fails, however slightly.
3. A crossing is only `ok` if it isn't too near a repeater of its cable, and every pair of legs there,
   added ones included, is steep enough, whichever end either line is entered from.
4. Only an `ok` crossing earns an exemption from spacing, and only for the cable it crosses. It exempts
   nothing beyond where the route first leaves its circle, or first heads more than `max-bend` away from
   that side's leg at the crossing. The same parts are exempt whichever end the route is entered from.
5. Every other part of the route that's too close to a cable or an anchorage, or is in an anchorage,
   is reported, and no part that keeps its distance is.
6. A landing eases spacing only on the route's shore ends in it, and only from cables that land in it.
   Whatever would be too close without it is still listed, as `ok` or `FAIL`, never both.
7. A shape's own limit replaces the site's. Neither a cable's or an anchorage's own limits, nor a cable's
   repeaters, change a finding about anything else.
8. Findings come in route order, and a route with a failing finding never passes.
9. Every report lists each of the site's shapes exactly once, and a comparison accounts for each finding
   of both proposals exactly once.
10. These are refused, and never reviewed:
    - A site with a name that ends in a point, or has the word `repeater` or a limit's name.
    - A site with a repeater that's more than its own distance from every part of its cable.
    - A route, or a previous one, that's more than 100,000 m beyond all the shapes' points, in X or in Y.

## Other rules

### Files
- Coordinates are within ±1,000,000,000 m, and so are the limits on distance.
- A comment is a line that starts with `#`, or the rest of a line from `# `. So `Roads #2` is a name.
- Lines end with LF or CR LF. Any other line break within a line's text, such as a lone CR, is refused,
  even in a comment.
- No two cables have the same name, nor two anchorages, nor two landings. Names are case-sensitive.
- A site limit's line ends the shape above it, so a point, an `own` line or a `repeater` line just below
  it is refused.
- A repeater's numbers are split by spaces or tabs, and never by commas. It may be given twice.
- A point that repeats the one before it is ignored. An outline's first corner needn't be repeated.
- An anchorage or a landing whose edges cross or touch each other is refused. Its outline counts as
  inside it.
- A line's first and last points are its ends, even if they're the same point. A cable's `Read:` line
  counts both, and no added leg goes past either.

### Findings
- A close stretch of any length fails, unless a landing eases it.
- A shore end goes on where the route touches the landing's outline, or runs along it.
- Where an `ok` shore end and a failing stretch meet, that one point is an end of both. A lone point
  that keeps a landing's spacing doesn't split a failing stretch.
- For a crossing's angle, legs are taken as endless lines. So two that leave a corner 140° apart count
  as 40°.
- For an added leg, a corner that's exactly at the crossing isn't "the next point". Every other entered
  point counts, even in the middle of a straight run, so one more such point can change the angle.
- Meeting a cable without crossing it fails, at either one's end too, unless the two share a landing
  there. A route that loops back through its own end doesn't share the landing that time.
- Lying on a cable for any length is one failing finding, even if the route leaves on the other side.
- Shallow crossings, crossings too near a repeater, other touches, overlaps and entering an anchorage
  fail even with a spacing of 0, within an exempt stretch or on a shore end. The close stretch around
  one is a finding of its own.

### The report
- An own limit is printed even if it's the same as the site's, or changes nothing.
- Bends that pass aren't listed.
- Findings are ordered by where they start. Ties go bends first, then cables, then anchorages, each in
  the site file's order. A meeting with a cable comes before the spacing from it.
- In that order and in the comparison, any crossing, touch, shared landing or overlap is a meeting with
  its cable, and a shore end is about the spacing from it.
- "Down to N m" is a stretch's least distance, rounded down. Other meters are rounded to the nearest,
  and a half goes up. So does a length or a kilometer mark that's within about 0.1 mm of a half.
- The previous route is reviewed against today's site and limits, and doesn't affect the verdict.
- A finding is unchanged if its kind, coordinates and measures are, whatever its kilometer mark. The
  printed distance from a repeater is a measure. A point that becomes a stretch, however short, has changed.
- Of the rest, two are one changed finding if each is the other's nearest, at any distance, among those
  about the same thing: meeting one cable, entering one anchorage, the spacing from one of them, or the
  bend at one point. All others are new or gone.

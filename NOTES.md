# Notes

## Open questions
None.

## Rules that must always hold
1. Every place where the route meets a cable is reported, and only once, even at a shared corner.
2. An angle exactly at our limit passes, and one past it fails, however slightly.
3. Only a crossing that passes earns an exemption from spacing, and only for the cable it crosses.
4. Every other part of the route that's too close to a cable or an anchorage, or is in an anchorage,
   is reported, and no part that keeps its distance is. A shape's own limit replaces the site's.
5. Findings come in route order, and a route with a failing finding never passes.
6. The comparison accounts for each finding of both proposals exactly once.
7. A site with a name that ends in a point, or has the word `repeater` or a limit's name, is refused,
   never reviewed.
8. A crossing exempts nothing beyond where the route first leaves its circle, or first heads more than
   `max-bend` away from that side's leg at the crossing.
9. The same parts are exempt whichever end the route is entered from.
10. A landing eases spacing only on the route's shore ends in it, and only from cables that land in it.
11. A landing hides nothing: whatever would be too close without it is still listed, as `ok` or `FAIL`,
    never both.
12. A cable's or an anchorage's own limits change no finding about anything else.
13. A crossing that's too near a repeater of the cable it crosses is never `ok`, however slightly too
    near. It earns no exemption, so its close stretch is listed. Exactly the repeater's distance passes.
14. A cable's repeaters change no finding about another cable, an anchorage or a bend.
15. Every report lists each of the site's shapes exactly once.
16. A route or a previous one that's more than 100,000 m beyond all the shapes' points, in X or in Y, is
    refused, never reviewed.
17. So is a site with a repeater that's more than its own distance from every part of its cable.
18. A crossing is only `ok` if every pair of legs there, added ones included, is steep enough, whichever
    end either line is entered from.

## Other rules
- Coordinates are within ±1,000,000,000 m, and so are the limits on distance.
- A comment is a line that starts with `#`, or the rest of a line from `# `. So `Roads #2` is a name.
  So is all of `Roads 4000 -900 #south`, which doesn't end in a point.
- Lines end with LF or CR LF. Any other line break within a line's text, such as a lone CR, is refused,
  even in a comment.
- No two cables have the same name, nor two anchorages, nor two landings. Names are case-sensitive.
- A site limit's line ends the shape above it, so a point, an `own` line or a `repeater` line just below
  it is refused.
- A repeater's numbers are split by spaces or tabs, and never by commas. It may be given twice.
- An own limit is printed even if it's the same as the site's, or changes nothing.
- A point that repeats the one before it is ignored. An outline's first corner needn't be repeated.
- An anchorage or a landing whose edges cross or touch each other is refused. Its outline counts as
  inside it.
- A line's first and last points are its ends, even if they're the same point. A cable's `Read:` line
  counts both, and no added leg goes past either.
- Each corner is judged alone against `max-bend`, however close the next one is.
- A close stretch of any length fails, unless a landing eases it.
- A shore end goes on where the route touches the landing's outline, or runs along it.
- Where an `ok` shore end and a failing stretch meet, that one point is an end of both. A lone point
  that keeps a landing's spacing doesn't split a failing stretch.
- A crossing at a corner has the shallowest angle of any pair of legs, one of the route and one of the
  cable, taken as endless lines. So two legs that leave the corner 140° apart count as 40°.
- For an added leg, a corner that's exactly at the crossing isn't "the next point". Every other entered
  point counts, even in the middle of a straight run, so one more such point can change the angle.
- Meeting a cable without crossing it fails, at either one's end too, unless the two share a landing
  there. A route that loops back through its own end doesn't share the landing that time.
- Lying on a cable for any length is one failing finding, even if the route leaves on the other side.
- Shallow crossings, crossings too near a repeater, other touches, overlaps and entering an anchorage
  fail even with a spacing of 0, within an exempt stretch or on a shore end. The close stretch around
  one is a finding of its own.
- Bends that pass aren't listed. The route isn't checked against itself.
- Findings are ordered by where they start. Ties go bends first, then cables, then anchorages, each in
  the site file's order. A meeting with a cable comes before the spacing from it.
- "Down to N m" is a stretch's least distance, rounded down. Other meters are rounded to the nearest,
  and a half goes up. So does a length or a kilometer mark that's within about 0.1 mm of a half.
- The previous route is reviewed against today's site and limits, and doesn't affect the verdict.
- A finding is unchanged if its kind, coordinates and measures are, whatever its kilometer mark. Of the
  rest, two are one changed finding if each is the other's nearest, at any distance, among those about
  the same thing: meeting one cable, entering one anchorage, the spacing from one of them, or the bend
  at one point. All others are new or gone. A point that becomes a stretch, however short, has changed.
- In order and in the comparison, a shared landing is a meeting with its cable, and a shore end is about
  the spacing from it.
- In the comparison, a crossing that's too near a repeater is a meeting with its cable, and the printed
  distance from the repeater is one of its measures.

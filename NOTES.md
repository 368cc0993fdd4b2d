# Notes

## Open questions
None.

## Rules that must always hold
1. Every place where the route meets a cable is reported, and only once, even at a shared corner.
2. An angle exactly at our limit passes, and one past it fails, however slightly.
3. Only a crossing that passes earns an exemption from spacing, and only for the cable it crosses.
4. Every other part of the route that's too close to a cable or an anchorage, or is in an anchorage,
   is reported, and no part that keeps its distance is.
5. Findings come in route order, and a route with a failing finding never passes.
6. The comparison accounts for each finding of both proposals exactly once.
7. A site with a name that ends in a point is refused, never reviewed.
8. A crossing exempts nothing beyond where the route first leaves its circle, or first heads more than
   `max-bend` away from that side's leg at the crossing.
9. The same parts are exempt whichever end the route is entered from.

## Other rules
- Coordinates are within ±1,000,000,000 m, and so are the limits on distance.
- A comment is a line that starts with `#`, or the rest of a line from `# `. So `Roads #2` is a name.
  So is all of `Roads 4000 -900 #south`, which doesn't end in a point.
- Lines end with LF or CR LF. Any other line break within a line's text, such as a lone CR, is refused,
  even in a comment.
- No two cables have the same name, nor two anchorages. Names are case-sensitive.
- A point that repeats the one before it is ignored. An anchorage's first corner needn't be repeated.
- An anchorage whose edges cross or touch each other is refused. Its outline counts as inside it.
- A line's first and last points are its ends, even if they're the same point.
- Each corner is judged alone against `max-bend`, however close the next one is.
- A close stretch of any length fails.
- A crossing at a corner has the shallowest angle of any pair of legs, one of the route and one of the
  cable, taken as endless lines. So two legs that leave the corner 140° apart count as 40°.
- Meeting a cable without crossing it fails, at either one's end too.
- Lying on a cable for any length is one failing finding, even if the route leaves on the other side.
- Shallow crossings, touches, overlaps and entering an anchorage fail even with a spacing of 0, or
  within an exempt stretch. The close stretch around one is a finding of its own.
- Bends that pass aren't listed. The route isn't checked against itself.
- Findings are ordered by where they start. Ties go bends first, then cables, then anchorages, each in
  the site file's order.
- "Down to N m" is a stretch's least distance, rounded down. Other meters are rounded to the nearest,
  and a half goes up. So does a length or a kilometer mark that's within about 0.1 mm of a half.
- The previous route is reviewed against today's site and limits, and doesn't affect the verdict.
- A finding is unchanged if its kind, coordinates and measures are, whatever its kilometer mark. Of the
  rest, two are one changed finding if each is the other's nearest, at any distance, among those about
  the same thing: meeting one cable, entering one anchorage, the spacing from one of them, or the bend
  at one point. All others are new or gone. A point that becomes a stretch, however short, has changed.

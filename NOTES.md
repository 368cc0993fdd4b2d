# Notes

## Open questions
- **How is the exempt stretch measured?** It runs both ways from the crossing, until the route first
  gets more than `exempt` meters from it in a straight line. That can be decided exactly. Where the
  route bends within the stretch, it's a little more than `exempt` meters of cable.
- **How long must a close stretch be to count?** The brief speaks of "long stretches", but also tests
  the spacing "everywhere else". Any length fails, and the report gives the length.
- **What's the angle of a crossing at a corner?** The shallowest between any leg of the route and any
  leg of the cable that meet there.
- **May the route share a landing point with a cable?** No. Meeting a cable without passing to its
  other side fails and earns no exemption, at the end of either one too.

## Rules that must always hold
1. Every place where the route meets a cable is reported, and only once, even at a shared corner.
2. An angle exactly at our limit passes, and one past it fails, however slightly.
3. Only a crossing that passes earns an exemption from spacing, and only for the cable it crosses.
4. Every other part of the route that's too close to a cable or an anchorage, or is in an anchorage,
   is reported, and no part that keeps its distance is.
5. Findings come in route order, and a route with a failing finding never passes.
6. The comparison accounts for each finding of both proposals exactly once.

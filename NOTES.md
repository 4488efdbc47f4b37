# Notes

## Open questions about the spec
- **Where is she when an elevator is lost?** The spec flags a trip if losing one elevator "would
  leave her with no way back". That could mean only at the place. But she can also roll down to an
  elevator, find it broken, and be unable to climb out. So any point of either route counts.
- **What about a surface or a curb that isn't recorded?** The spec only speaks of slopes. A segment
  with any of these missing can't be shown to respect her limits, so it's never used.
- **Are her limits about steepness, or about total height?** They're taken as the steepest slope
  and the highest curb, each up and down, and the surfaces that she accepts. There's no limit on a
  trip's length or its total climb.

## Rules that must always hold
1. A place is on my list only if I can get there and get back within all my limits.
2. A place that I can get to and back from is never left off my list.
3. A segment with no recorded slope is never taken to be flat: no route of mine uses it.
4. No route of mine uses an elevator that I've marked as closed.
5. If losing any one elevator could leave me with no way back, the trip is flagged.
6. The routes that I'm shown really lead there and back, and every part is within my limits.
7. What I see always follows the limits, the start and the closures that I have now.

## Other rules

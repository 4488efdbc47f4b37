# Notes

## Open questions about the spec
None.

## Rules that must always hold
1. A place is on my list only if I can get there and get back within all my limits.
2. A place that I can get to and back from is never left off my list.
3. A segment with no recorded slope is never taken to be flat: no route of mine uses it.
4. No route of mine uses an elevator that I've marked as closed.
5. If losing any one elevator could leave me with no way back, the trip is flagged.
6. The routes that I'm shown really lead there and back, and every part is within my limits.
7. What I see always follows the limits, the start and the closures that I have now.
8. If my file gives one sidewalk two different descriptions, I'm never shown a place or a route from
   it, whatever the order or direction of its rows.
9. I'm never given a trip that climbs more than my limit, and no place that I could visit within it
   is left off.
10. On a trip with no flag, wherever one elevator fails, I can get home without the whole outing
    going over my limit.
11. When a trip says "Back the way you came", its way back is exactly its way there, reversed.
12. Pressing r twice gives me the routes that I had before.
13. If one failed elevator could leave me with no way back from some point of my routes, the opened
    trip says so.
14. Files that give an elevator the same linked stops at the same heights give me the same places,
    flags and distances, however its rows are paired, ordered, turned round or spaced.

## Other rules
- A trip begins and ends at the start that she picks. No place is listed until she has picked one,
  and the first page after that is her limits.
- The limits begin at slopes of 5%, curbs of 2 cm, and asphalt, concrete and paving. A figure that
  equals a limit is within it. Steps are never used.
- Her limits are on the steepest slope and the highest curb, each up and down, and on surfaces.
  There's none on a trip's length.
- She may also limit a trip's climbing, there and back together. That limit begins off, first comes
  on at 20 m, and keeps its figure while it's off. While it's on, it comes first in the heading,
  which takes a second row if it would be cut, on a screen of 70 columns or more.
- Climbing is length times slope, added up over the uphill sidewalks. Going down gives nothing back,
  and a ride counts for nothing. It's compared exactly, and each figure is rounded up to a tenth by
  itself, so there and back may seem to add up to more than the whole.
- A place has "no way there" if no route there is within her limits even by itself. Any other that's
  left out has "no way back".
- A segment whose surface or either curb isn't recorded is never used.
- Losing an elevator strands her at a junction if there's no way to the start without it, or if what
  she has climbed so far, plus the least climbing of any such way, is over her limit.
- A trip is safe if no one elevator could strand her at any point of either route, and not just at
  the place. That includes an elevator's stop that she only rides past. A place is flagged if no
  safe trip to it is within her limits.
- If an elevator's loss could leave her with no way back at all from a junction of her routes, its
  warning says "no way back" and names such a junction. Otherwise it names one at which the limit on
  climbing would strand her, and gives the least that the trip's climbing would come to. Either way,
  it's the place's own junction if that's one of them. If she passes the junction twice, the figure
  is for the first time that she'd be stranded there.
- Nothing is saved, so limits and closures last until she quits.
- A place opens with the shortest route on which no one elevator could strand her, even if a risky
  one is shorter. If a direction has no such route, she's given its shortest. Those two are chosen
  without the limit on climbing. She keeps them if together they fit it, and are safe or the place
  is flagged anyway. Otherwise she's given two that fit, and that are safe unless the place is
  flagged. Neither passes a junction twice.
- In an opened trip, r makes the way back retrace the way there, and all that the trip shows follows
  that, including its warnings. It lasts until she presses r again or the trip closes. At a place
  right at the start, r does nothing.
- Rules 6, 9 and 10 outrank r. It's refused if a sidewalk is outside her limits in the other
  direction, if the trip would climb more than her limit, or if the place has no flag and the trip
  wouldn't be safe. She keeps her routes, and the trip gives the first of those reasons above its
  warnings, and scrolls to it. Pressing r again takes the reason away.
- The list gives the routes that each place opens with, and has the shortest round trip first. A
  ride counts as the height that it covers.
- An opened trip shows its climbing there, back and in all, whether the limit is on or off. A place
  right at the start has no routes, and so no figures.
- Typing keeps the places whose name or kind has every typed word, whatever the case or accents.
  The list says how many matches were left out, and why. On the Start page, a name that's typed in
  full comes first. With nothing typed, the junctions that only elevators touch follow the other
  junctions, in the order of their names.
- Heights are measured from the start, by adding up slopes and rides. Both profiles share a scale of
  at least 10 m, and are yellow where a slope is over four fifths of her limit. A stretch that's too
  short for a column of its own colors the nearest ground after it, or else before it. Each ride has
  one column if there's room, however many stops it passes. A route that's only a ride may fill its
  profile's width.
- On a screen of 30x12 or more, every list has room for a row, and she can scroll through all of a
  trip. The notes under a list are cut short first. On a narrow screen, routes and panels go one
  above the other.
- Names wrap, except in the heading, in titles and in the lists of places and starts. In those lists
  the selected row wraps, as far as the list has room, but a place doesn't on a narrow screen. From
  80x24 up, that shows all of a name of up to 100 characters, and of a start's junction.
- If an opened place's title cuts its name, the whole name comes after the warnings.
- Losing an elevator means losing all its stops. Names that differ only in case, accents or spaces,
  like "Lift 1" and "lift1", are one elevator, which is shown by the name in its first row.
  Junctions' names have to match exactly.
- A sidewalk that's listed more than once counts once, and is shown by the name in its first row. A
  name with nothing visible in it counts as an empty one. If a sidewalk ends where it begins, its
  rows may agree in either direction.
- Figures are kept to a tenth. Further digits round away from zero, so nothing looks easier than it
  is. None may be over 1,000,000.
- A file may be separated by semicolons or tabs, and may then use a decimal comma. There, a length
  such as 1.200 or 1,200 is a mistake, unless the file's other figures have that decimal mark and no
  other.
- A mistake in a file, such as a place at an unknown junction, stops the program with the file and
  the line. Nothing is skipped.

# Notes

## Open questions about the spec
None.

## Rules that must always hold
1. A place is on my list exactly when I can get there and back within all my limits, including any
   on climbing. The routes that I'm shown really lead there and back within them.
2. No route of mine uses a segment with no recorded slope, or an elevator that I've marked as
   closed.
3. On a trip with no flag, wherever one elevator fails, I can get home, and without the whole outing
   going over my limit on climbing.
4. If one failed elevator could leave me with no way back from some point of my routes, the opened
   trip says so.
5. What I see always follows the limits, the start and the closures that I have now.
6. When a trip says "Back the way you came", its way back is exactly its way there, reversed.
   Pressing r twice gives me the routes that I had before.
7. If my file gives one sidewalk two different descriptions, I'm never shown a place or a route from
   it, whatever the order or direction of its rows.
8. Files that give an elevator the same linked stops at the same heights give me the same places,
   flags and distances, however its rows are paired, ordered, turned round or spaced.

## Other rules
These are the rules that neither SPEC.md nor README.md gives.

### Her start and her limits
- A trip begins and ends at the start that she picks. No place is listed until she has picked one,
  and the first page after that is her limits.
- The limits begin at slopes of 5% and curbs of 2 cm, each up and down, and at asphalt, concrete and
  paving. A figure that equals a limit is within it. There's no limit on a trip's length.
- Steps are never used.
- The limit on climbing begins off, first comes on at 20 m, and keeps its figure while it's off.
- Nothing is saved, so limits and closures last until she quits.

### Routes and warnings
- With the limit on climbing off, she gets the shortest route on which no one elevator could strand
  her, even if a risky one is shorter. If a direction has no such route, she gets its shortest.
- An elevator's stop that she only rides past counts as a junction at which she could be stranded.
- If she passes a warning's junction twice, its figure is for the first time that she'd be stranded
  there.
- If r is refused, the trip gives the first of README.md's three reasons that applies, above its
  warnings, and scrolls to it. Pressing r again takes the reason away.
- A place right at the start has no routes and no figures, and r does nothing there.

### What she's shown
- The list gives the routes that each place opens with, and has the shortest round trip first. A
  ride counts as the height that it covers.
- Typing keeps the places whose name or kind has every typed word, whatever the case or accents. The
  list says how many matches were left out, and why.
- On the Start page, a name that's typed in full comes first. With nothing typed, the junctions that
  only elevators touch follow the other junctions, in the order of their names.
- An opened trip shows its climbing there, back and in all, whether the limit is on or off. Climbing
  is compared exactly, and each figure is rounded up to a tenth by itself, so there and back may
  seem to add up to more than the whole.
- Heights are measured from the start, by adding up slopes and rides. Both profiles share a scale of
  at least 10 m, and are yellow where a slope is near her limit. A stretch that's too short for a
  column of its own colors the nearest ground after it, or else before it. Each ride has one column
  if there's room, however many stops it passes. A route that's only a ride may fill its profile's
  width.
- While the limit on climbing is on, it comes first in the heading, which takes a second row if it
  would be cut, on a screen of 70 columns or more.
- On a screen of 30x12 or more, every list has room for a row, and she can scroll through all of a
  trip. The notes under a list are cut short first. On a narrow screen, routes and panels go one
  above the other.
- Names wrap, except in the heading, in titles and in the lists of places and starts. A chosen row of
  those lists wraps as far as the list has room, along with a start's junction, but a place doesn't
  on a narrow screen. If an opened place's title cuts its name, the whole name follows the warnings.

### The files
- An elevator or a repeated sidewalk counts once, and is shown by the name in its first row. A
  sidewalk's name with nothing visible in it counts as an empty one. Junctions' names have to match
  exactly.
- If a sidewalk ends where it begins, its rows may agree in either direction.
- Figures are kept to a tenth. Further digits round away from zero, so nothing looks easier than it
  is. None may be over 1,000,000.
- A file may be separated by semicolons or tabs, and may then use a decimal comma. There, a length
  such as 1.200 or 1,200 is a mistake, unless the file's other figures have that decimal mark and no
  other.
- A mistake in a file, such as a place at an unknown junction, stops the program with the file and
  the line. Nothing is skipped.

# There and Back Again

A terminal program that filters a hilly city's cafes, shops and museums to those that a wheelchair
user can both reach and return from, within her own limits. It flags a trip on which one failed
elevator could leave her with no way back.

    stet build -o tmp/there-and-back
    tmp/there-and-back lisbon

The sample in lisbon/ has real street names, but its figures and places are made up. Don't travel
by it.

To try it, type `rossio` and press Enter to start there. Look over the limits and press Enter. Then
type `muralhas` and press Enter:

    ╭ Museu das Muralhas · museum ─────────────────────────────────────────────────╮
    │ ! If Elevador da Baixa fails, there's no way back from Castelo.            ┃ │
    │ ! If Elevador do Castelo fails, there's no way back from Castelo.          ┃ │
    │ ───────────────────────────────────────────────────────────────────────────┃ │
    │ There: 780 m                           Back: 780 m                         ┃ │
    │ Steepest ↑3.8% ↓1.7%, curbs 1 cm       Steepest ↑1.7% ↓3.8%, curbs 1 cm    ┃ │
    │ +59 m                     ↑▂▂▃▄▅▅▆▇█   +59 m █▇▆▅▅▄▃▂▂↓                    ┃ │
    │                           ↑█████████         █████████↓                    ┃ │
    │                           ↑█████████         █████████↓                    ┃ │
    │                           ↑█████████         █████████↓                    ┃ │
    │                      ↑▄▅▆▆↑█████████         █████████↓▆▆▅▄↓               ┃ │
    │  -3 m ▃▃▂▂▂▁▁▁▁▁▁▁▁▁▁↑████│█████████    -3 m █████████│████↓▁▁▁▁▁▁▁▁▁▁▂▂▂▃▃┃ │

## Keys
Tab and Shift-Tab go through the pages, ↑ and ↓ choose a row, and Ctrl-Q quits.

| Page | Keys |
|-|-|
| Places | Type to narrow the list, and Esc to clear it. Enter opens the routes, ↑ and ↓ scroll them, and Esc closes them. |
| Limits | ← and → change a figure by 0.5, and - and + by 0.1. Space accepts or refuses a surface. |
| Elevators | Space closes or reopens one. → moves to the places that dropped off, and ← back. |
| Start | Type to find a junction or a place, and Enter to start there. |

If a name is cut short in a list, choose its row, and on a screen of 80x24 or more it wraps to show
up to 100 characters. From 30x12 up, an opened place has its whole name, though you may have to
scroll.

## A city's files
A city is a folder of CSV files in UTF-8, each with a header. A junction is any name that's used in
`from` or `to`.

| File | Columns |
|-|-|
| segments.csv | `name, from, to, length_m, slope_percent, surface, curb_up_cm, curb_down_cm` |
| elevators.csv, if there are any | `name, from, to, rise_m` |
| places.csv | `name, kind, junction` |

A row serves both directions. Its figures are for going from `from` to `to`, so a slope or a rise is
negative if that's downhill. A surface is asphalt, concrete, paving, calcada, cobbles, gravel or
steps. Leave a slope, surface or curb empty if it isn't known, and that segment is never used. An
elevator with several stops has several rows with one name.

Two rows of segments.csv are the same sidewalk if they have the same name and join the same two
junctions, in either order. Case, accents and spacing in the name don't count, and an empty name is
"Unnamed sidewalk". Such rows have to agree, to a tenth, on length, slope, surface and both curbs
when they're read in the same direction. An empty cell agrees only with an empty cell. The first row
that disagrees stops the program, which gives both lines and a column. Correct one row, or give each
a name of its own if they're two sidewalks, like the two sides of a street. She may be routed along
either of those, so one sidewalk under two different names can't be caught.

## What's proved, and what isn't
Proved, for any city once it's loaded, and any limits, start and closed elevators:
- A place is listed only if there's a route to it and a route back, each within all her limits. With
  nothing typed, every such place is listed.
- A segment with no recorded slope is never within her limits, and nor is a closed elevator.
- "No way there" and "no way back" are never mixed up, and the counts of all the places that she can
  visit, and of those that are flagged, are right.
- The places that have dropped off her list are exactly those that she could visit if every elevator
  was open, and now can't. After a closure, those marked as just dropped are the ones that she could
  visit before it.
- A trip is flagged exactly when every way of making it passes a point from which the loss of one
  elevator would leave her no way back. With no flag, she could close any one more elevator and
  still get back from the place.
- An opened trip warns of just the elevators that could strand her on its routes, and each warning
  names a point of them where it would. A flagged trip always has a warning.
- An opened trip, with its warnings, is the one that she'd get by opening the place again. So it's
  never left over from other limits, closures or another start.
- Changing one limit, her start or one elevator leaves her other choices as they were. Narrowing the
  list or opening a place changes none of them.
- A slope counts as near her limit just when it's over four fifths of her limit for that direction.

Checked each time a place is opened: that its two routes are unbroken and within her limits, and
that no elevator could strand her on them if the trip isn't flagged. The program panics rather than
show others. That this check never fails is only tested, and the proofs about an opened trip assume
that it passed.

The proofs stop at the program's state. These are only tested:
- Reading the files, including which rows are one elevator. The flags rest on that: an elevator
  that's listed under two different names counts as its own spare.
- Refusing a sidewalk whose rows disagree. Random files of repeated rows are compared with a
  separate model.
- Matching what she types, and which junction a row of the Start page stands for.
- That the routes are the shortest, and the distances, the order of the list, the steps and the
  height profiles.
- Which change each key makes, and all that's drawn, including labels and colors.

For those, random towns are written to files and loaded, and her limits, start and closures are
changed by keys. After each change, the heading, the limits, the list, the dropped places and an
opened trip's warnings, figures and steps are compared with a separate model. Those towns have six
junctions and up to three elevators. The drawn profiles are only tested on examples, and small
screens on the sample city. That a long name can be read is tested on random names and sizes.

In a city of 100,000 junctions, 50,000 places and 100 elevators, a change of limits or a closure
takes about 0.3 s, and a typed letter about 10 ms.

# There and Back Again

In a hilly city, an easy roll down to lunch can mean an impossible trip home. This terminal program
lists the cafes, shops and museums that a wheelchair user can both reach and return from, within her
own limits on slopes, curbs and surfaces. It flags a trip on which one failed elevator could leave
her with no way back, or with more climbing than she can do.

## Try it
From this folder, build the program and run it on the sample city:

    stet build -o tmp/there-and-back
    tmp/there-and-back lisbon

The sample in lisbon/ has real street names, but its figures and places are made up. Don't travel
by it.

Type `rossio` and press Enter to start there. Look over the limits, and press Enter to see the
places that you can visit. Then type `muralhas` and press Enter to open that trip. Ctrl-Q quits. On
a screen of 80x24, the trip begins like this:

    ╭ Museu das Muralhas · museum ─────────────────────────────────────────────────╮
    │ ! If Elevador da Baixa fails, there's no way back from Castelo.            ┃ │
    │ ! If Elevador do Castelo fails, there's no way back from Castelo.          ┃ │
    │ ───────────────────────────────────────────────────────────────────────────┃ │
    │ Climbing: 12.1 m there, 3.1 m back, 15.2 m in all                          ┃ │
    │ There: 780 m                           Back: 780 m                         ┃ │
    │ Steepest ↑3.8% ↓1.7%, curbs 1 cm       Steepest ↑1.7% ↓3.8%, curbs 1 cm    ┃ │
    │ +59 m                     ↑▂▂▃▄▅▅▆▇█   +59 m █▇▆▅▅▄▃▂▂↓                    ┃ │
    │                           ↑█████████         █████████↓                    ┃ │
    │                           ↑█████████         █████████↓                    ┃ │
    │                           ↑█████████         █████████↓                    ┃ │
    │                      ↑▄▅▆▆↑█████████         █████████↓▆▆▅▄↓               ┃ │
    │  -3 m ▃▃▂▂▂▁▁▁▁▁▁▁▁▁▁↑████│█████████    -3 m █████████│████↓▁▁▁▁▁▁▁▁▁▁▂▂▂▃▃┃ │

## Load your own city
A city is a folder with a file of sidewalks, a file of places and perhaps a file of elevators. These
commands write a whole city and open it:

```sh
mkdir -p tmp/town
cat > tmp/town/segments.csv <<END
name,from,to,length_m,slope_percent,surface,curb_up_cm,curb_down_cm
High Street,Home,Square,100,2,paving,0,0
Steep Lane,Square,Quay,80,-9,paving,0,0
END
cat > tmp/town/elevators.csv <<END
name,from,to,rise_m
Castle Lift,Square,Castle,20
END
cat > tmp/town/places.csv <<END
name,kind,junction
Corner Books,shop,Square
Castle Museum,museum,Castle
Quay Cafe,cafe,Quay
END
tmp/there-and-back tmp/town
```

Press Enter to start at Home, and Enter again to accept the limits. The list then has two places:

    Place                          Kind        There     Back
    Corner Books                   shop        100 m    100 m
    Castle Museum                  museum      120 m    120 m  ! elevator risk

The museum is flagged because Castle Lift is the only way back from it. The cafe is left out because
Steep Lane's slope of 9% is over the limit of 5%.

## Keys
Tab and Shift-Tab go through the pages, ↑ and ↓ choose a row, and Ctrl-Q quits.

| Page | Keys |
|-|-|
| Places | Type to narrow the list, and Esc to clear it. Enter opens the routes, ↑ and ↓ scroll them, and Esc closes them. While they're open, r makes the way back retrace the way there, and r again brings back the usual one. |
| Limits | ← and → change a figure by 0.5, and - and + by 0.1. Space accepts or refuses a surface. It also switches the limit on a trip's climbing on and off, and ← and → change that one by 1. |
| Elevators | Space closes or reopens one. → moves to the places that dropped off, and ← back. |
| Start | Type to find a junction or a place, and Enter to start there. |

If a name is cut short in a list, choose its row, and on a screen of 80x24 or more it wraps to show
up to 100 characters. From 30x12 up, an opened place has its whole name, though you may have to
scroll. So does the chosen elevator. If its row shows `… ↓`, then ↓, Page Down and the wheel scroll
through the rest of its name before they move on.

## A city's files
Each file is CSV in UTF-8, and begins with a header. A junction is any name that's used in `from` or
`to`.

| File | Columns |
|-|-|
| segments.csv | `name, from, to, length_m, slope_percent, surface, curb_up_cm, curb_down_cm` |
| elevators.csv, if there are any | `name, from, to, rise_m` |
| places.csv | `name, kind, junction` |

A row serves both directions. Its figures are for going from `from` to `to`, so a slope or a rise is
negative if that's downhill. A surface is asphalt, concrete, paving, calcada, cobbles, gravel or
steps. Leave a slope, surface or curb empty if it isn't known, and that segment is never used.

Two rows of segments.csv are the same sidewalk if they have the same name and join the same two
junctions, in either order. Case, accents and spaces in the name don't count, and an empty name is
"Unnamed sidewalk". Such rows have to agree, to a tenth, on length, slope, surface and both curbs
when they're read in the same direction. An empty cell agrees only with an empty cell. The first row
that disagrees stops the program, which gives both lines and a column. Correct one row, or give each
a name of its own if they're two sidewalks, like the two sides of a street. She may be routed along
either of those, so one sidewalk under two different names can't be caught.

An elevator with several stops has several rows with one name. Case, accents and spaces don't
count there either. Its rows give the heights of the stops that they link, and have to agree to a
tenth. A row from a stop to itself agrees only if its rise is 0. The first row that disagrees stops
the program, which gives the rise that the earlier rows imply.

A ride covers the difference in height between its ends, and passes every linked stop between them,
whichever pairs the rows give. Stops at one height count as stacked 0 m apart, in the order of their
names, with the first name lowest. That order is Unicode's, so `Z` comes before `a`, and `a` before
`Á`. If East and West are level, a ride up to West passes East, and a ride down to East passes West.
Stops that no chain of rows links have no ride between them, but still close and fail together.

## A limit on climbing
"Most climbing in a trip" limits the height that she pushes herself up, there and back together.
That's length times slope over the uphill sidewalks. Going down gives nothing back, and a ride
counts for nothing. With the limit on, a way home after an elevator fails only counts if it keeps
the whole outing within the limit. A trip is *safe* if she'd have one at each of its junctions,
whichever one elevator failed, and a place is flagged if no safe trip to it is within her limits.

The routes that a place opens with are chosen like this:
1. She keeps the two that she'd have with the limit off, if together they fit, and are safe or the
   place is flagged anyway.
2. Otherwise, for a flagged place, she gets the route that climbs least in each direction, and the
   shortest of those if several tie.
3. For a place with no flag, she gets the way there that climbs least among those on which no
   elevator could strand her. The way back is the one that needs the least climbing in hand, from
   each of its junctions, to get home whether or not an elevator fails. Ties go to the shorter.

So once her usual routes won't do, she may be sent a long way round, even if a shorter one would
just fit.

## Coming back the way she went
In an opened trip, r makes the way back retrace the way there: the same sidewalks and rides, in the
opposite order. The trip then says "Back the way you came", and its figures, profile, steps and
warnings are for that way back. That lasts until she presses r again or the trip closes. The list
keeps its distances and its order.

Her limits come first. She keeps her usual way back, and is told why, if retracing would:
- use a sidewalk that's outside her limits in the other direction, such as a hill that she can only
  roll down
- take the trip over her limit on climbing
- let one failed elevator strand her, on a trip to a place that has no flag

## Known limits
A soft hyphen in a name can hide the last letter of a full line in a trip's steps and warnings.

In a city of 100,000 junctions, 50,000 places and 100 elevators, a change of limits or a closure
takes 0.2 to 0.3 s, and a typed letter about 10 ms. With the limit on climbing on, a change takes
about 0.5 s, and the program's memory peaks at about 560 MB, up from 230 MB. If nearly all of such a
city is within the limit, and every elevator eases the way home, a change takes about 1 s.

## What's proved, and what isn't
These rules are proved for any city once it's loaded, and for any limits, start and closed
elevators. "Her limits" include the one on climbing, if it's on. A failed elevator *strands* her if
it leaves no way home, or only ways that would take the whole outing over that limit.

These are about the list:
- A place is listed only if she can get there and back within all her limits. With nothing typed,
  every such place is listed.
- A segment with no recorded slope is never within her limits, and nor is a closed elevator.
- A place that she can't visit has "no way there" if no route there is within her limits, and "no
  way back" otherwise.
- A place is flagged exactly when one failed elevator could strand her on every trip to it that's
  within her limits. With no flag, she could close any one more elevator and still get back from the
  place.
- The count of all the places that she can visit is right, and so is the count of those with a flag.
- The places that have dropped off her list are exactly those that she could visit if every elevator
  was open, and now can't. After a closure, those marked as just dropped are the ones that she could
  visit before it.
- Changing a limit's figure, a surface, her start or one elevator leaves the rest of those as they
  were. Narrowing the list or opening a place changes none of them.

These are about an opened trip:
- It warns of exactly the elevators that could strand her on its routes. A flagged trip always has a
  warning.
- An elevator's warning says "no way back" exactly when its loss would leave none at all from some
  junction of the routes, and it names such a junction. Any other warning names one at which she'd
  be stranded, and gives what she'd have climbed by then, plus the least climbing of a way home.
  Either kind names the place itself, if it's true there.
- It's never left over from other limits, closures or another start. It's the trip that she'd get by
  opening the place again, or that trip retraced.
- A retraced way back is exactly the way there, reversed. Retracing is refused exactly when the trip
  would be outside her limits, or could strand her though the place has no flag.
- Asking twice to retrace gives her the routes that she had before. Retracing never changes the list.
- A slope counts as near her limit, for the profile's colors, exactly when it's over four fifths of
  her limit for that direction.

The routes that a place opens with are checked each time, rather than proved. They have to be
unbroken and within her limits, and no elevator may strand her on them unless the place is flagged.
The program panics rather than show others, and the proofs about an opened trip assume that this
check passed.

These are only tested:
- The check on those routes never fails, and nothing else panics.
- The files are read correctly. That includes reading an empty slope as not recorded, and telling
  which rows are one elevator. The flags rest on that: an elevator that's listed under two different
  names counts as its own spare.
- A ride passes the right stops, which the flags rest on too, and it makes no difference how an
  elevator's rows are written.
- A sidewalk or an elevator whose rows disagree is refused. Random files are compared with separate
  models.
- What she types matches the right names, and each row of the Start page stands for the right
  junction.
- Her usual routes are the shortest, she keeps them under a limit on climbing just when she should,
  and no route passes a junction twice. That other routes climb least is only tested on examples.
- The distances, the order of the list, the other counts, the steps, the height profiles, an opened
  trip's three figures of climbing, and the rounding of any figure that's shown are all right.
- She's given the right reason when retracing is refused.
- Each key makes the right change, including switching the limit on climbing on and off.
- All that's drawn is right, including labels and colors.

For those, random towns are written to files and loaded, and her limits, start and closures are
changed by keys. After each change, the heading, the limits, the list, the dropped places and an
opened trip's warnings, figures and steps are compared with a separate model, and so is the trip
after each press of r. Those towns have six junctions and up to three elevators. The drawn profiles
and small screens are only tested on examples. That a long name can be read is tested on random
names and sizes.

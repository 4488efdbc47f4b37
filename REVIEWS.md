# Reviews

## 2027-01-08, at 6596f5e
One bug was found. Below, rows follow their file's usual header, she starts at Home, and her limits
are the defaults unless they're given.

### Bug: a missing space makes one elevator, or one sidewalk, into two
**An elevator becomes its own spare.**

    segments.csv   Rua,Home,Foot,100,0,paving,0,0
    elevators.csv  Elevador S. Justa,Foot,Top,30
                   Elevador S.Justa,Top,Foot,-30
    places.csv     View,cafe,Top

- Right answer: View is flagged, and drops off when the elevator is closed. NOTES.md says "Names
  that differ only in case, accents or spacing are one elevator", so rules 4 and 5 apply.
- What it did: View has no flag, and opens with "You'd have a way back if any one elevator failed."
  The Elevators page lists two. With Elevador S. Justa closed, no place drops off, and she's sent up
  and down Elevador S.Justa.

**A sidewalk's rows may contradict each other.** Set the steepest slope down to 8%.

    segments.csv   Rua D. Pedro V,Home,Foot,100,-8,paving,0,0
                   Rua D.Pedro V,Foot,Home,100,-8,paving,0,0
    places.csv     Bica,cafe,Foot

- Right answer: the file is refused at line 3, naming line 2 and slope_percent. README.md says
  "Case, accents and spacing in the name don't count", so rule 8 applies.
- What it did: it loads, and lists Bica with ↓8% there and ↓8% back. She can only climb 5%, so she'd
  roll down and couldn't get home.

`Lift 1` and `Lift1` are taken for two as well, and so are `Baixa-Chiado` and `Baixa - Chiado`, in
either file. A doubled or non-breaking space is handled correctly.

### For the owner to decide
These break no written rule, but could hurt her. Each was seen in the program.

1. **A warning can leave out the worst danger.** Set the steepest slope down to 7%.

       segments.csv   Drop,Home,Pit,100,-7,paving,0,0
                      Exit,Mid,Home,100,-7,paving,0,0
                      Long,Top,Dip,500,-7,paving,0,0
                      Rise,Dip,Home,500,5,paving,0,0
       elevators.csv  Lift,Pit,Mid,14
                      Lift,Mid,Top,3
       places.csv     View,cafe,Top

   View warns "If Lift fails, there's no way back from Pit." Switch the limit on climbing on, at
   20 m. The routes are the same, but the only warning is now "If Lift fails, getting back from Top
   would bring the trip's climbing to 25.0 m, over your limit." She may accept 5 m more, and be
   trapped at Pit. The rule does say to name the place. Should "no way back" always be shown too?
2. **Two names for one thing aren't caught,** as README.md says. Call the bug's second elevator
   `Elevador de Santa Justa`, and there's still no flag. Leave its second sidewalk's name empty, and
   the trip is still downhill both ways. Should she be told when two elevators join the same
   junctions, or a round trip doesn't end at the height where it began?
3. **Nothing is saved.** She lowers her slope up to 3%, closes an elevator and quits. Next time it's
   5%, with every elevator open. She's shown the limits first, but not the elevators. Should they be
   kept?
4. **A detour can be far longer than it needs to be.** Give a cafe three routes: 600 m over a hill
   of 15 m, 620 m over a bump of 0.31 m, and 5,000 m on the flat. With a limit of 20 m, she's sent
   5,000 m each way, though the second climbs under 1 m in all. Should she get the shortest that
   fits?
5. **A file that's cut inside its last figure loads.** If a last curb of `15` is cut to `1`, the
   place beyond it is listed. The only sign is a missing final line break, which good files may lack
   too. Is that worth a warning?

### What was tried
All of it ran the built program on a terminal, and nothing else was found wrong.
- 1,600 random towns of 4 to 9 junctions and up to four elevators, with ties, lengths of zero, loops,
  one-way hills and curbs, closures and limits on climbing. The list, the flags and 6,810 opened
  trips agreed with a new brute-force model. That covered the three rules for choosing routes, the
  figures, which elevators are warned of, r, its three refusals, and r twice.
- Files with a byte-order mark, other line ends and separators, UTF-16, stray quotes, control
  characters, and odd or extreme figures, and files that were empty, cut short, repeated or linked.
  Names and searches in several alphabets.
- Reopening a trip, leaving its page and coming back, and changing a limit or the start with one
  open. A retraced trip at 30x12. 7,200 random keys and clicks, at sizes from 1x1 to 200x60, gave no
  panic.
- The large city, and a route of 100,000 segments, which opens or retraces in about 0.2 s. With 500
  elevators, switching on the limit on climbing took 1 s and 1.2 GB.

## 2027-01-08, a second review, at c031011
Two more bugs were found, and neither could strand her. The code hasn't changed since the review
above, and the cases are written in the same way.

### Bug: a ride goes by way of a stop that she never passes
This elevator has three stops, each measured from the bottom. Set the steepest slope up to 4.5%.

    segments.csv   Rua,Home,Mid,100,0,paving,0,0
                   Ramp,Mid,Top,60,5,paving,0,0
    elevators.csv  Lift,Foot,Mid,30
                   Lift,Foot,Top,33
    places.csv     View,cafe,Top

- Right answer: 103 m each way, with no flag. She rides 3 m from Mid to Top, and NOTES.md says "A
  ride counts as the height that it covers". If Lift fails, she can roll home from either of those
  stops. README.md only asks for "several rows with one name", and the program gives this answer if
  the second row is `Lift,Mid,Top,3`.
- What it did: it gives 163 m there, though the steps are "Rua 100 m" and "Lift up 3 m". The profile
  drops to -30 m. View is flagged, with "If Lift fails, there's no way back from Foot." She's sent
  home by Ramp, which is 160 m. With the default limits, she's sent up Ramp too, and not by Lift.

### Minor bug: at 30x12, she can't read which elevator she has closed
On the Elevators page, choose the second of these and press Space.

    segments.csv   R,Home,A,10,0,paving,0,0
    elevators.csv  Elevador da Estação Baixa-Chiado Norte,A,B,9
                   Elevador da Estação Baixa-Chiado Sul,A,C,9
    places.csv     P,cafe,B

- Right answer: she can read its name. NOTES.md says that from 30x12 up "every list has room for a
  row", and that names wrap, with no exception for this list.
- What it did: the row reads "Elevador da Estação" and CLOSED, with no ellipsis. Neither ↓, Page Down
  nor the wheel shows the rest. A longer name, such as `Elevador da Estação do Cais do Sodré Norte`,
  loses its "Norte" even while it's open.

### For the owner to decide
Each was seen in the program.

1. **A stop that she rides past only counts if the rows lead through it.** Set the steepest slope up
   to 4.5%.

       segments.csv   Rua,Home,Foot,100,0,paving,0,0
                      Ramp,Top,Home,400,-5,paving,0,0
       elevators.csv  Lift,Foot,Mid,10
                      Lift,Mid,Top,10
       places.csv     View,cafe,Top

   View is flagged, with no way back from Mid. Add `Lift,Foot,Top,20`, or put it in place of the
   second row. She still rides past Mid, but there's no flag, and it says "You'd have a way back if
   any one elevator failed." NOTES.md says that a stop that she rides past counts, with no exception.
   This isn't listed as a bug, because NOTES.md gave the exception at 162d68b, and the ticket at
   cbc056b kept things "as the program has them". But nothing says so now. Should such a stop always
   count, or should README.md ask that rows join only neighboring stops?
2. **A flagged trip takes risks that it needn't.** Set the steepest slope down to 7%.

       segments.csv   Drop,Home,Pit,100,-7,paving,0,0
                      Rua,Home,Foot,110,0,paving,0,0
       elevators.csv  Pit Lift,Pit,Foot,7
                      Tower Lift,Foot,Top,20
       places.csv     View,cafe,Top

   She has to rely on Tower Lift. But to save 3 m, she's also sent down Drop, where Pit Lift could
   strand her. She's warned of both, and isn't told that Rua avoids one. Should she get the route on
   which the fewest elevators could strand her?
3. **An elevator's rows may contradict each other.** `Lift,Home,Top,12` and `Lift,Top,Home,12` load,
   and the way to Top is "up 12 m" or "down 12 m", depending on which row is first. Given rises of 35
   and 3.5, it takes the smaller. Should these be refused, as a sidewalk's are?
4. **Holding a key down stalls a large city.** With 100,000 junctions and 100 elevators, 30 quick
   presses of → took 20 s to raise the limit on climbing from 20 m to 50 m. Each takes about what
   README.md says. Should she be able to type a figure?

### What was tried
All of it ran the built program on a terminal, and nothing else was found wrong.
- Elevators with several stops, with their rows in a chain, from the bottom and for every pair.
- The drawn profiles of 200 random trips, at widths from 30 to 140, against a model of the axis, the
  number of rides, and whether any ground is yellow. All agreed but the five that were only a ride.
  There the ride fills the width, where NOTES.md gives it one column, which does no harm.
- Clicking a row after the wheel, pasting, bursts of keys across pages, and editing a search after
  leaving its page. The scroll position on opening another place, the focus on the Elevators page,
  resizing while suspended by Ctrl-Z, Ctrl-C, and running with no terminal.
- Repeated and unnamed columns, short and long rows, a repeated header or place, and decimal commas
  in a file of commas. Searches for names with curly apostrophes, dashes and soft hyphens.
- A city of 100,000 junctions on rolling hills, with missing slopes, one-way curbs and elevators of
  four stops. Over 120 changes of a limit, its memory stayed at about 520 MB.

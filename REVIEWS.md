# Reviews

## 2027-01-08, at 6596f5e
One bug was found. Below, rows follow their file's usual header, she starts at Home, and her limits
are the defaults unless they're given.

### Bug: a missing space makes one elevator, or one sidewalk, into two
**An elevator becomes its own spare.**

    segments.csv   Rua,Home,Foot,100,0,paving,0,0
    elevators.csv  Elevador S. Justa,Foot,Top,30
                   Elevador S.Justa,Top,Foot,-30
    places.csv     View,cafe,Top

- Right answer: View is flagged, and drops off when the elevator is closed. NOTES.md says "Names
  that differ only in case, accents or spacing are one elevator", so rules 4 and 5 apply.
- What it did: View has no flag, and opens with "You'd have a way back if any one elevator failed."
  The Elevators page lists two. With Elevador S. Justa closed, no place drops off, and she's sent up
  and down Elevador S.Justa.

**A sidewalk's rows may contradict each other.** Set the steepest slope down to 8%.

    segments.csv   Rua D. Pedro V,Home,Foot,100,-8,paving,0,0
                   Rua D.Pedro V,Foot,Home,100,-8,paving,0,0
    places.csv     Bica,cafe,Foot

- Right answer: the file is refused at line 3, naming line 2 and slope_percent. README.md says
  "Case, accents and spacing in the name don't count", so rule 8 applies.
- What it did: it loads, and lists Bica with ↓8% there and ↓8% back. She can only climb 5%, so she'd
  roll down and couldn't get home.

`Lift 1` and `Lift1` are taken for two as well, and so are `Baixa-Chiado` and `Baixa - Chiado`, in
either file. A doubled or non-breaking space is handled correctly.

### For the owner to decide
These break no written rule, but could hurt her. Each was seen in the program.

1. **A warning can leave out the worst danger.** Set the steepest slope down to 7%.

       segments.csv   Drop,Home,Pit,100,-7,paving,0,0
                      Exit,Mid,Home,100,-7,paving,0,0
                      Long,Top,Dip,500,-7,paving,0,0
                      Rise,Dip,Home,500,5,paving,0,0
       elevators.csv  Lift,Pit,Mid,14
                      Lift,Mid,Top,3
       places.csv     View,cafe,Top

   View warns "If Lift fails, there's no way back from Pit." Switch the limit on climbing on, at
   20 m. The routes are the same, but the only warning is now "If Lift fails, getting back from Top
   would bring the trip's climbing to 25.0 m, over your limit." She may accept 5 m more, and be
   trapped at Pit. The rule does say to name the place. Should "no way back" always be shown too?
2. **Two names for one thing aren't caught,** as README.md says. Call the bug's second elevator
   `Elevador de Santa Justa`, and there's still no flag. Leave its second sidewalk's name empty, and
   the trip is still downhill both ways. Should she be told when two elevators join the same
   junctions, or a round trip doesn't end at the height where it began?
3. **Nothing is saved.** She lowers her slope up to 3%, closes an elevator and quits. Next time it's
   5%, with every elevator open. She's shown the limits first, but not the elevators. Should they be
   kept?
4. **A detour can be far longer than it needs to be.** Give a cafe three routes: 600 m over a hill
   of 15 m, 620 m over a bump of 0.31 m, and 5,000 m on the flat. With a limit of 20 m, she's sent
   5,000 m each way, though the second climbs under 1 m in all. Should she get the shortest that
   fits?
5. **A file that's cut inside its last figure loads.** If a last curb of `15` is cut to `1`, the
   place beyond it is listed. The only sign is a missing final line break, which good files may lack
   too. Is that worth a warning?

### What was tried
All of it ran the built program on a terminal, and nothing else was found wrong.
- 1,600 random towns of 4 to 9 junctions and up to four elevators, with ties, lengths of zero, loops,
  one-way hills and curbs, closures and limits on climbing. The list, the flags and 6,810 opened
  trips agreed with a new brute-force model. That covered the three rules for choosing routes, the
  figures, which elevators are warned of, r, its three refusals, and r twice.
- Files with a byte-order mark, other line ends and separators, UTF-16, stray quotes, control
  characters, and odd or extreme figures, and files that were empty, cut short, repeated or linked.
  Names and searches in several alphabets.
- Reopening a trip, leaving its page and coming back, and changing a limit or the start with one
  open. A retraced trip at 30x12. 7,200 random keys and clicks, at sizes from 1x1 to 200x60, gave no
  panic.
- The large city, and a route of 100,000 segments, which opens or retraces in about 0.2 s. With 500
  elevators, switching on the limit on climbing took 1 s and 1.2 GB.

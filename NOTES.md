# Notes

## Open questions
- **Is a distance measured between centers?** It is here, since the brief gives no diameters. An
  engineer who means the clear ground between two piles has to add the diameter in the table.
- **What ends an abandoned hole?** The brief names only pours. A hole that is backfilled has to be
  reported as poured, and its pile can't be claimed again.
- **Can the piles or the table change during the job?** Not here: they are fixed when the site is
  set up. A revision needs a new site, with the work so far reported to it.

## Rules that must always hold
1. Two claims are never closer than the engineer's spacing, even if they lie in different map
   squares or are asked for at the same instant.
2. Nobody is given a pile too near fresh concrete, and the wait runs from the recorded end of the
   pour.
3. A claim or a bored hole stays restricted until its crew reports on it. No crash, power cut,
   damaged file or passing of time frees it, and a bored hole ends only in a pour.
4. What a crew was told is recorded stays recorded, and a command that was cut short can be run
   again without taking a second pile.
5. A crew isn't turned away while a nearby pile is clear, and it gets the one that blocks the
   fewest remaining piles.
6. A crew that is turned away is told the earliest known opening, and the piles responsible.

# Notes

## Rules that must always hold
1. `claim` exits with 0 only if the pile that it names is saved for that rig, and is as far as the
   engineer's table asks from every other claim, hole and fresh pour. That holds across map squares,
   and for claims that are asked for at the same instant. A wait runs from the recorded end of the
   pour.
2. A crew isn't turned away while a nearby pile is clear, and it gets the one that blocks the fewest
   remaining piles. If none is clear, it's told the earliest known opening and the piles
   responsible.
3. A claim or a bored hole stays restricted until the crew that holds it reports on it, and a bored
   hole ends only in a pour. No crash, power cut or passing of time frees it, and nor does a file
   that's missing, can't be read or parsed, or lists the wrong piles.
4. What a crew was told is recorded stays recorded, and a command that was cut short can be run
   again without taking a second pile. A revision never loses, moves or alters a claim, hole or
   pour, even one that's saved while it runs, by this program or an older copy.
5. A crew can always record a hole that it drilled on a planned or claimed pile, and no other rig
   can then free that ground, even by a command that's running at the same moment. Like any report,
   it has to be sent again if it meets a damaged square (exit 3) or a busy lock (exit 4).
6. No report, with any flags, dates a pour before its pile's recorded start. A pour's end only moves
   earlier by `--correct`, from the rig that poured it. A correction leaves the pile poured by that
   rig, with the same start, and changes no other pile's record.
7. No `--ended` leaves a pile that had a zone with none, unless `--hardened` is given. No revision
   makes a zone smaller or ends it sooner, unless `--relax` is given.
8. A report warns of every other crew's claim or open hole that it puts in a zone, and a revision of
   every claim and open hole that's in a zone afterward.
9. A recorded pour warns of exactly the poured piles with which it breaks the table, in whichever
   map square they lie.
10. Every row in the engineer's files is used, or the file is refused.
11. `init` warns of every place that piles share, and a revision of every one to which it adds or
    moves a pile.
12. Every command, even one that overlaps a revision, acts wholly on the old design or wholly on the
    new. Once a revision has answered, nothing more is saved by the old design, and an older copy of
    the program that's started then never answers by it.
13. A revision that's killed or loses power leaves the old design or the new, whole and usable with
    no repair, and can be run again. One that's refused, or is a dry run, changes nothing. None of
    them, finished or not, takes away anyone's access to the site.
14. After a revision that goes through, every square has its lock. No other command makes a square's
    lock again, or the locks' folder.

## Other rules

### The engineer's files
- Distances are between centers. An engineer who means the clear ground between two piles has to add
  the diameter in the table.
- Exactly the table's distance is far enough, and exactly its age is old enough.
- A table's hours have to rise from row to row, and its distances can't.
- Lengths have up to six decimal places and hours up to two. More are refused, and never rounded.
- A line break in a field is a CR or an LF, in the header too, and is reported before any other
  mistake in that file. A blank line, or one with only commas, isn't a row.
- Names are case-sensitive. Two piles can't share a name, and a pile's can't begin or end with an
  invisible character, such as a no-break space.

### Claims
- A pile "blocks" each planned pile within the table's widest distance, even one that's blocked
  already. Ties go to the nearest pile, and then to the first in the engineer's list.
- A pile that's waiting for active work has no known opening. If every nearby pile is, the crew is
  told about the one that blocks the fewest.
- `--near` exits with 4 if the lock of its best pile stays busy, even if a worse pile within reach
  is clear. The crew can name that pile instead.
- A rig holds one unreported claim at a time, but may have several holes waiting for concrete. If it
  asks again it gets the same claim, or is told to stop if that pile is no longer clear.
- `status`, and the search for a nearby pile, read without locks, and start again if anyone saves
  meanwhile, with no limit. What they saw may be out of date by the time that they answer, so a
  claim is always checked again under the locks. If another crew got there first, `--near` chooses
  again.

### Reports
- Only the rig that's named on a pile can report on it, except that `bored --unclaimed` takes over
  another rig's claim. A hole or a pour is never taken over.
- A hole that's backfilled has to be reported as poured, and its pile can't be claimed again.
- A pile's start is the second in which it was claimed, or else reported as bored, and `status`
  shows it until the pour. A pour may end exactly then, but not in the future. Reporting it again
  keeps the recorded end, unless `--ended` gives a later one, or any other with `--correct`.
- `--correct` needs `--ended`, and ignores `--unclaimed`. It's refused for the first of these that
  applies: the pile isn't poured, it's another rig's, the time is in the future, or it's before the
  start.
- The want of `--hardened` is the last reason to refuse a pour or a correction. If the table has
  only a row of 0 hours, every `--ended` on a claim or a hole needs it, and a pour with no time
  doesn't.
- A correction to the recorded end is answered as a repeated pour. Ends are compared exactly but
  printed rounded up, so a correction of under a second may show the same time twice. The end that
  was replaced is printed once, and isn't kept.
- Work without a claim, and a later end to a pour, are recorded even if they put another crew in a
  zone. `status` then marks that crew's pile TOO NEAR.
- Two pours never break a row of 0 hours.

### Revisions
- Only two claims can be too near for a revision. A hole or a pour that's too near gets a warning.
- Claims and reports wait even for a dry run, and queue behind a revision that's waiting. So one
  that's waiting for a stuck command holds up every crew, for as long as its `--wait`.
- A revision moves the squares to `squares-revN`, and removes the earlier ones. If it can't remove
  them, it says so on standard error and still exits with 0.
- A revision's squares, and their new locks, allow whatever any old square did. It's refused (exit
  3) if the old ones are shared with different groups. The reasons for exit 1 come first.
- An account that owns a site's files, but not its folder, is taken to be in those files' group. So
  it isn't named in an ACL if the group may do as much.
- Unless the site is the reviser's own, a revision or a dry run first tries its permissions on a
  folder named `draft-N`, and removes it. A kill can leave a `draft-N` in the site or in `locks`,
  which nothing reads.

### Locks and damage
- If `locks/design` and `locks/queue` are missing from their folder, even a refused command or a dry
  run makes them. They get the permissions of `plan.json`, apart from the limit that README.md gives
  for a disk with no ACLs.
- A `locks` folder that's made again gets the permissions of the squares' folder.
- A damaged square stops every claim, revision and `status`, but only the reports in or next to that
  square. Files have no checksum, so that a damaged site can be repaired by hand.

### Answers
- The warning about a lost claim comes before any other, and a repeat of the report doesn't give it.
  A pour's warnings for the engineer come last, sorted by name. In `init` and `revise`, those of
  shared places come last, in order of their first names.
- Names sort by their bytes, so W10 comes before W2.
- Times are printed in UTC, rounded up to a second.
- Help exits with 0 only if it's all that was typed, and otherwise with 2, since 0 means that a crew
  may drill, or that its report is saved. A pile whose name starts with a dash goes after `--`.

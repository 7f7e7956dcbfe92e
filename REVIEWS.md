# Reviews

## 2027-01-09, of 3c090f9

**No bug found.** The gaps below are for the owner to decide.

### What I tried, on the built program
- About 168,000 random claims, reports, corrections, revisions and status calls, with many ties and
  exact distances. Every answer matched a model of my own.
- A kill, and a disk error, at each file call of a claim, a takeover, a correction and a first
  revision (1,570 runs). Each left the old site or the new, and worked when it was run again.
- 300 races of a correction, a revision, three claims, a pour and the status.
- A square cut short at every byte, and with each byte deleted. None opened the ground.
- Odd times, names, flags and CSV files, and the largest lengths and hours. Links, pipes, closed and
  full output, a site inside a site, a setgid folder, and sites made by three older builds.
- 20,000 piles. The slowest command took 8 s: `claim --near`, with a 10 km table that reaches all.

Not tried: real power cuts, separate accounts, and several machines.

### For the owner to decide
Each was seen on the site in example/, where W1 and W2 are 4 m apart. Those that can put a rig
beside another's work come first.

1. **A wrong date opens the ground around a pour that has no start.** After `poured W1 --rig red
   --unclaimed`, a `--correct` to a year ago exits with 0, and `claim W2` is granted at once. The
   same goes for every pour that an older version recorded, even one that was claimed. README.md
   warns of it. Should a correction of more than a few days need confirming?
2. **Replacing the site's folder under a running command defeats the locks.** I slowed one sync of
   `claim W1 --rig red` by a second, swapped the folder for a copy of itself, and ran `claim W2
   --rig blue`. Both exited with 0, and blue's claim was then gone from the site. A claim that was
   waiting for a lock during a swap was likewise granted by the old folder's table. Rules 1, 4 and 7
   make no exception for this, but I don't count it as a bug, since it takes a change by hand during
   a command. Is it enough to tell people to stop all commands before a restore or a move?
3. **A restored square frees a hole.** Copy a square's file, report `bored W1 --unclaimed`, and put
   the copy back: `claim W2` is granted, with no warning. Rule 3 allows it.
4. **The warning of a lost claim can itself be lost.** Red claims W1. Blue's `bored W1 --unclaimed`
   is saved, but its answer is lost (exit 3). Blue runs it again, as README.md says to, and gets
   only `recorded: W1 is bored by blue`. Nobody is told to stop red. NOTES.md says so.
5. **The engineer isn't told of all drilling near fresh concrete.** W1's pour ended 49 hours ago,
   and `poured W2 --unclaimed` gives no warning, though two hours of work would have begun in W1's
   zone. README.md warns of it. Nor does a stricter table name the pours that break it: with W1 and
   W6 just poured 8.9 m apart, a revision to 19 m says only `the table changed`.
6. **A report on the wrong pile is for good.** If blue types `bored W1 --unclaimed` by mistake while
   red holds W1, blue can't take it back, and red can't report its real pour. A mistaken `poured
   --unclaimed` likewise takes a pile out of the work. The only remedy is to edit the files.
7. **A hole that was reported late can't be given its pour's true end.** After `bored W1
   --unclaimed` and `poured W1` next morning, a `--correct` to 14 hours earlier is refused as being
   before the work began. So the neighbors stay shut 14 hours too long, which the ticket set out to
   cure. This is the cost of the refusal in NOTES.md's open question.
8. **A dry run can shut crews out of an older site.** Under `umask 077`, `revise --dry-run` makes
   the two missing lock files with mode 600, and every claim and report has to open them. I saw the
   modes, but didn't try another account. README.md does ask everyone to use `umask 002`.

# Reviews

## 2027-01-09, of ac0bf97

**One bug found.** This review looked where the one below didn't.

### Bug: a revision can take away every crew's write access, and still exit with 0
**Input.** The site is shared as README.md says: it's in a setgid folder of the crews' group, and
everyone uses `umask 002`. The engineer owns that folder, but isn't in the crews' group. `t.csv` is
the example's table with 72 hours in place of 48.

    engineer: pileclaim jobs/site init --piles example/piles.csv --spacing example/spacing.csv
    crew:     pileclaim jobs/site claim W1 --rig red
    crew:     pileclaim jobs/site bored W1 --rig red
    engineer: pileclaim jobs/site revise --spacing t.csv
    crew:     pileclaim jobs/site poured W1 --rig red
    crew:     pileclaim jobs/site bored E1 --rig blue --unclaimed

**Right answer.** Both reports are recorded, or else the revision is refused and changes nothing.
README.md says that `revise` can be run while crews work, and rule 10 that a crew can always record
a hole.

**What it did.** The first four commands exit with 0. Then both reports, and a claim, exit with 3:
`squares-rev1/0_0.json: access is denied`, or the same for their own square. So blue's hole goes
unrecorded, and `status` shows nothing amiss. Every square went from mode 664 in the crews' group to
644 in the engineer's. A second revision doesn't mend it, and it took `chgrp` and `chmod` by hand.
The dry run gives no warning. The real one prints `A saved file has fewer permissions or fewer
attributes than it had before` on standard error, and then `revised: 12 piles`.
- With `umask 007`, the crews lose `status` too.
- **Root does the same, with no message at all,** to a site that belongs to one ordinary account
  (`umask 022`), as with `sudo pileclaim site revise`. `squares-rev1` then belongs to root, with
  mode 755, and that account's claims and reports exit with 3.
- It doesn't happen if the engineer is in the crews' group, or if root revises a setgid site.

**To see it with one account,** as I did: as root, give `jobs` a group that root isn't in and mode
2775, and run each command under `setpriv --bounding-set=-all --inh-caps=-all`, so that modes apply.
Between the engineer's turns and the crews', swap the files' owner with another, and those two
groups with each other, keeping the modes. For the `sudo` case, run `revise` without `setpriv`.

### What else I tried, on the built program
- Colleagues' files, a read-only viewer, and a parent folder that can't be listed.
- A kill, and a full disk, at each file call of `init`, a second revision, `bored`, `poured` and
  `untouched` (1,192 runs). Each such revision was followed by another, with a kill at a random call.
- 200 races of three `init`s. `status` paused at each call while two revisions and a claim went by.
- A disk with no `flock` or no sync, and low limits on open files and file size. Each exits with 3.
- Times back to the year 0, names that aren't UTF-8, piles named `help` or `--`, more odd CSV, odd
  site paths, commands run from inside the site, and hard-linked copies.
- 300,000 piles (3 s at most), and a table of 672 rows.

Not tried: real power cuts, real separate accounts, ACLs, and several machines.

### More for the owner to decide
The earlier review's eight gaps are still open. For 1 and 3, I edited the claim's start by hand, in
place of waiting or changing the clock.

1. **A pour can be dated days before its hole was reported.** Red claims W1 on the 5th, reports it
   bored on the 9th, and then mistypes the pour's end as the 6th. That's accepted, and `claim W2`,
   4 m away, is granted at once. NOTES.md counts the start from the claim. Should it warn?
2. **A rig can be sent to drill a finished pile.** W1 has hardened, and a revision adds W1a at the
   same place, with no warning. `claim --near W1 --within 1` grants W1a. NOTES.md lets piles share
   a place. Should `init` and `revise` point them out?
3. **A clock that was ahead at a claim blocks its pour.** If the start is a year ahead and the hole
   is bored, `poured` is refused, even with `--unclaimed`, and so is `untouched`. The pile and its
   neighbors stay shut until that date, or until the file is edited.
4. **A slip in a rig's name leads to a takeover.** Red holds W1 and types `bored W1 --rig Red`. The
   refusal says to add `--unclaimed`. The hole is then Red's, and `--rig red` can't report its pour.
5. **Ditto marks drop piles.** In a hand-written list with a column of notes, `W2,4,0,"` followed by
   `W3,8,0,"` is valid CSV for one pile. `init` leaves out W3, and only its count shows that.
6. **Clearing out "stale" locks stops the site.** After `rm locks/*`, a report and a revision exit
   with 3, and no command makes the squares' locks again. README.md doesn't say how to mend that.
7. **Constant saves starve `claim` and `status`, whatever `--wait` says.** With 20,000 map squares
   and one report repeated with no pause, neither answered in 10 s. At five saves a second both did,
   within 2 s. README.md says that there's no limit, and real crews are unlikely to meet it.

## 2027-01-09, of 3c090f9

**No bug found.** The gaps below are for the owner to decide.

### What I tried, on the built program
- About 168,000 random claims, reports, corrections, revisions and status calls, with many ties and
  exact distances. Every answer matched a model of my own.
- A kill, and a disk error, at each file call of a claim, a takeover, a correction and a first
  revision (1,570 runs). Each left the old site or the new, and worked when it was run again.
- 300 races of a correction, a revision, three claims, a pour and the status.
- A square cut short at every byte, and with each byte deleted. None opened the ground.
- Odd times, names, flags and CSV files, and the largest lengths and hours. Links, pipes, closed and
  full output, a site inside a site, a setgid folder, and sites made by three older builds.
- 20,000 piles. The slowest command took 8 s: `claim --near`, with a 10 km table that reaches all.

Not tried: real power cuts, separate accounts, and several machines.

### For the owner to decide
Each was seen on the site in example/, where W1 and W2 are 4 m apart. Those that can put a rig
beside another's work come first.

1. **A wrong date opens the ground around a pour that has no start.** After `poured W1 --rig red
   --unclaimed`, a `--correct` to a year ago exits with 0, and `claim W2` is granted at once. The
   same goes for every pour that an older version recorded, even one that was claimed. README.md
   warns of it. Should a correction of more than a few days need confirming?
2. **Replacing the site's folder under a running command defeats the locks.** I slowed one sync of
   `claim W1 --rig red` by a second, swapped the folder for a copy of itself, and ran `claim W2
   --rig blue`. Both exited with 0, and blue's claim was then gone from the site. A claim that was
   waiting for a lock during a swap was likewise granted by the old folder's table. Rules 1, 4 and 7
   make no exception for this, but I don't count it as a bug, since it takes a change by hand during
   a command. Is it enough to tell people to stop all commands before a restore or a move?
3. **A restored square frees a hole.** Copy a square's file, report `bored W1 --unclaimed`, and put
   the copy back: `claim W2` is granted, with no warning. Rule 3 allows it.
4. **The warning of a lost claim can itself be lost.** Red claims W1. Blue's `bored W1 --unclaimed`
   is saved, but its answer is lost (exit 3). Blue runs it again, as README.md says to, and gets
   only `recorded: W1 is bored by blue`. Nobody is told to stop red. NOTES.md says so.
5. **The engineer isn't told of all drilling near fresh concrete.** W1's pour ended 49 hours ago,
   and `poured W2 --unclaimed` gives no warning, though two hours of work would have begun in W1's
   zone. README.md warns of it. Nor does a stricter table name the pours that break it: with W1 and
   W6 just poured 8.9 m apart, a revision to 19 m says only `the table changed`.
6. **A report on the wrong pile is for good.** If blue types `bored W1 --unclaimed` by mistake while
   red holds W1, blue can't take it back, and red can't report its real pour. A mistaken `poured
   --unclaimed` likewise takes a pile out of the work. The only remedy is to edit the files.
7. **A hole that was reported late can't be given its pour's true end.** After `bored W1
   --unclaimed` and `poured W1` next morning, a `--correct` to 14 hours earlier is refused as being
   before the work began. So the neighbors stay shut 14 hours too long, which the ticket set out to
   cure. This is the cost of the refusal in NOTES.md's open question.
8. **A dry run can shut crews out of an older site.** Under `umask 077`, `revise --dry-run` makes
   the two missing lock files with mode 600, and every claim and report has to open them. I saw the
   modes, but didn't try another account. README.md does ask everyone to use `umask 002`.

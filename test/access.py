#!/usr/bin/env python3
"""A revision takes away nobody's access, as the kernel judges it.

Every command runs as root. To play an ordinary account, it has no capabilities, and the files have
that account's ids swapped with root's for as long as it runs.
"""
import itertools
import os
import shutil
import struct
import subprocess
import sys
from collections import namedtuple
from concurrent.futures import ProcessPoolExecutor

CREWS = 3000
Account = namedtuple("Account", "name user group")
ROOT = Account("root", 0, 0)
OUTSIDE_OWNER = Account("an owner who isn't in the group", 2001, 2001)
INSIDE_OWNER = Account("an owner who is in the group", 2002, CREWS)
CREW = Account("a crew", 2003, CREWS)
OTHER_CREW = Account("another crew", 2004, CREWS)
VIEWER = Account("a viewer", 2005, 2005)
NO_CAPABILITIES = ["setpriv", "--bounding-set=-all", "--inh-caps=-all"]
ACL, DEFAULT_ACL = "system.posix_acl_access", "system.posix_acl_default"
NAMED_USER, NAMED_GROUP = 2, 8

SHEETS = {
    "piles.csv": "name,x,y\nA,0,0\nB,30,0\nC,60,0\n",
    "spacing.csv": "until_hours,distance_m\n48,8\n",
    "wider.csv": "until_hours,distance_m\n48,11\n",  # This needs new squares, and so new locks.
    "wide.csv": "until_hours,distance_m\n48,9\n",
    "widest.csv": "until_hours,distance_m\n48,13\n",
}


def tree(top):
    return [top] + [os.path.join(at, name) for at, a, b in os.walk(top) for name in a + b]


def swap_ids(top, account):
    users, groups = ({0: id, id: 0} for id in (account.user, account.group))
    for path in tree(top):
        was = os.stat(path)
        os.chown(path, users.get(was.st_uid, -1), groups.get(was.st_gid, -1))
        for name in {ACL, DEFAULT_ACL} & set(os.listxattr(path)):
            acl = os.getxattr(path, name)
            entries = [
                (tag, {NAMED_USER: users, NAMED_GROUP: groups}.get(tag, {}).get(id, id), rights)
                for tag, rights, id in struct.iter_unpack("<HHI", acl[4:])
            ]
            packed = (struct.pack("<HHI", tag, rights, id) for tag, id, rights in sorted(entries))
            os.setxattr(path, name, acl[:4] + b"".join(packed))


def run(account, jobs, command, umask=0o002):
    """Runs a command on the site that's in the folder `jobs`."""
    prefix = [] if account == ROOT else NO_CAPABILITIES
    words = prefix + [os.environ["PROGRAM"], f"{jobs}/site"] + command.split()
    swap_ids(jobs, account)
    reply = subprocess.run(words, umask=umask, capture_output=True, text=True)
    swap_ids(jobs, account)
    return reply


def succeed(account, jobs, command, umask=0o002):
    reply = run(account, jobs, command, umask)
    assert (reply.returncode, reply.stderr) == (0, ""), (jobs, account.name, command, reply.stderr)


def make_site(jobs, owner, group, mode, umask):
    os.mkdir(jobs)
    os.chown(jobs, owner.user, group)
    os.chmod(jobs, mode)
    succeed(owner, jobs, "init --piles piles.csv --spacing spacing.csv", umask)


def make_older(jobs):
    for name in ["design", "queue"]:
        os.remove(f"{jobs}/site/locks/{name}")


def can_play_accounts():
    if os.geteuid() != 0 or os.getegid() != 0 or not shutil.which("setpriv"):
        return False
    os.close(os.open("private", os.O_CREAT, 0))
    return subprocess.run(NO_CAPABILITIES + ["test", "!", "-r", "private"]).returncode == 0


def known_slips():
    make_site("shared", OUTSIDE_OWNER, CREWS, 0o2775, 0o002)
    succeed(CREW, "shared", "bored A --rig red --unclaimed")
    succeed(OUTSIDE_OWNER, "shared", "revise --spacing wider.csv")
    succeed(CREW, "shared", "poured A --rig red")

    make_site("own", CREW, CREWS, 0o755, 0o022)
    succeed(ROOT, "own", "revise --spacing wider.csv", 0o022)
    succeed(CREW, "own", "claim A --rig red")

    make_site("older", OUTSIDE_OWNER, CREWS, 0o2775, 0o002)
    make_older("older")
    succeed(OUTSIDE_OWNER, "older", "revise --spacing wider.csv --dry-run", 0o077)
    succeed(CREW, "older", "claim A --rig red")

    # A crew's command makes the same two locks.
    make_older("older")
    succeed(OTHER_CREW, "older", "claim B --rig blue", 0o077)
    succeed(CREW, "older", "bored A --rig red")


def share_by_hand(jobs):
    """Gives the site to the crews' group, with no setgid folder."""
    for path in tree(jobs):
        os.chown(path, -1, CREWS)


def add_viewer(jobs):
    """Lets one more account read the site, by an ACL."""
    for path in tree(jobs):
        mode, nobody = os.stat(path).st_mode, 0xFFFFFFFF
        owner, group, others = (mode >> 6 & 7, mode >> 3 & 7, mode & 7)
        entries = [(1, owner, nobody), (NAMED_USER, group & 5, VIEWER.user), (4, group, nobody)]
        entries += [(16, group, nobody), (32, others, nobody)]
        acl = struct.pack("<I", 2) + b"".join(struct.pack("<HHI", *entry) for entry in entries)
        for name in [ACL, DEFAULT_ACL] if os.path.isdir(path) else [ACL]:
            os.setxattr(path, name, acl)


def restore_first_square(jobs):
    """Leaves one square narrower than the rest, as a restore under umask 022 would."""
    os.chmod(f"{jobs}/site/squares/0_0.json", 0o644)


# The owner, the group and mode of the folder that holds the site, init's umask, and what's next.
SITES = [
    (OUTSIDE_OWNER, OUTSIDE_OWNER.group, 0o755, 0o022, None),
    (OUTSIDE_OWNER, OUTSIDE_OWNER.group, 0o700, 0o077, None),
    (OUTSIDE_OWNER, OUTSIDE_OWNER.group, 0o777, 0o000, None),
    (OUTSIDE_OWNER, CREWS, 0o2775, 0o002, None),
    (OUTSIDE_OWNER, CREWS, 0o2775, 0o007, None),
    (INSIDE_OWNER, CREWS, 0o2775, 0o002, None),
    (OUTSIDE_OWNER, OUTSIDE_OWNER.group, 0o775, 0o007, share_by_hand),
    (INSIDE_OWNER, CREWS, 0o775, 0o002, None),
    (OUTSIDE_OWNER, CREWS, 0o2770, 0o007, add_viewer),
    (INSIDE_OWNER, CREWS, 0o2775, 0o002, restore_first_square),
]


def leave_new(jobs):
    pass


def let_crew_work(jobs):
    run(CREW, jobs, "poured A --rig blue --unclaimed --ended 2020-01-01T00:00:00Z")


def let_crew_revise(jobs):
    run(CREW, jobs, "revise --spacing wide.csv")


HISTORIES = [leave_new, make_older, let_crew_work, let_crew_revise]
CLAIM = "claim C --rig green"
TRIALS = ["status", "bored B --rig red --unclaimed", CLAIM, "revise --spacing widest.csv"]


def abilities(jobs, accounts):
    """Returns which commands work for which account, by trying them on copies of the site."""
    found, copy = set(), f"{jobs}-copy"
    for account in accounts:
        subprocess.run(["cp", "-a", jobs, copy], check=True)
        found |= {(account, each) for each in TRIALS if run(account, copy, each).returncode == 0}
        shutil.rmtree(copy)
    return found


def names(jobs):
    return sorted(path for path in tree(jobs) if not path.endswith(("/design", "/queue")))


def try_revision(case):
    number, ((owner, group, mode, umask, change), history, reviser, own_umask) = case
    jobs, reviser = f"jobs{number}", reviser or owner
    what = f"{jobs}, of {owner.name}, after {history.__name__}, revised by {reviser.name}"
    make_site(jobs, owner, group, mode, umask)
    if change:
        change(jobs)
    history(jobs)

    accounts = [owner, OTHER_CREW, VIEWER]
    before, files = abilities(jobs, accounts), names(jobs)
    may_work = (reviser, CLAIM) in abilities(jobs, [reviser])
    codes = set()
    for flag in ["--dry-run", ""]:
        reply = run(reviser, jobs, f"revise --spacing wider.csv {flag}", own_umask)
        codes.add(reply.returncode)
        after = abilities(jobs, accounts)
        assert before <= after, f"{what}: lost {before - after}"
        assert all(each in before for each in after if each[0] == VIEWER), f"{what}: gave too much"
        if flag or reply.returncode != 0:
            assert names(jobs) == files, f"{what}: left files"
        if may_work:
            assert (reply.returncode, reply.stderr) == (0, ""), f"{what}: {reply.stderr}"
        elif reviser == owner and change == share_by_hand and (owner, "status") in before:
            assert reply.returncode == 3, f"{what}: wasn't refused"
            assert "Run revise from an account in that group" in reply.stderr, what
    assert codes in ({0}, {3}), f"{what}: the dry run and the revision exit with {codes}"


def try_lost_locks(case):
    number, ((owner, group, mode, umask, change), reviser, table) = case
    jobs, reviser = f"unlocked{number}", reviser or owner
    make_site(jobs, owner, group, mode, umask)
    if change:
        change(jobs)

    accounts = [owner, OTHER_CREW, VIEWER]
    before = abilities(jobs, accounts)
    if (reviser, CLAIM) in abilities(jobs, [reviser]):
        shutil.rmtree(f"{jobs}/site/locks")
        succeed(reviser, jobs, f"revise --spacing {table}", 0o077)
        after = abilities(jobs, accounts)
        assert before <= after, f"{jobs}, revised by {reviser.name}: lost {before - after}"


def any_revision():
    revisers = [None, CREW, ROOT]  # None is the site's owner.
    cases = itertools.product(SITES, HISTORIES, revisers, [0o002, 0o077])
    with ProcessPoolExecutor(4) as pool:
        list(pool.map(try_revision, enumerate(cases)))
        cases = itertools.product(SITES, revisers, ["spacing.csv", "wider.csv"])
        list(pool.map(try_lost_locks, enumerate(cases)))


if __name__ == "__main__":
    if not can_play_accounts():
        with open(os.environ["SKIP_FILE"], "w") as reason:
            reason.write("it needs root, and a setpriv that can drop root's capabilities\n")
        sys.exit()
    os.umask(0o022)
    for name, text in SHEETS.items():
        with open(name, "w") as sheet:
            sheet.write(text)
    any_revision()
    known_slips()

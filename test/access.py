#!/usr/bin/env python3
"""A revision takes away nobody's access, as the kernel judges it.

Every command runs as root. To play an ordinary account, it has no capabilities, and the files have
that account's ids swapped with root's for as long as it runs.
"""
import os
import shutil
import struct
import subprocess
import sys
from collections import namedtuple

CREWS = 3000
Account = namedtuple("Account", "name user group")
ROOT = Account("root", 0, 0)
OUTSIDE_OWNER = Account("an owner who isn't in the group", 2001, 2001)
CREW = Account("a crew", 2003, CREWS)
NO_CAPABILITIES = ["setpriv", "--bounding-set=-all", "--inh-caps=-all"]
ACL, DEFAULT_ACL = "system.posix_acl_access", "system.posix_acl_default"
NAMED_USER, NAMED_GROUP = 2, 8

SHEETS = {
    "piles.csv": "name,x,y\nA,0,0\nB,30,0\nC,60,0\n",
    "spacing.csv": "until_hours,distance_m\n48,8\n",
    "wider.csv": "until_hours,distance_m\n48,11\n",  # This needs new squares, and so new locks.
}


def tree(top):
    return [top] + [os.path.join(at, name) for at, a, b in os.walk(top) for name in a + b]


def swap_ids(top, account):
    users, groups = ({0: id, id: 0} for id in (account.user, account.group))
    for path in tree(top):
        was = os.stat(path)
        os.chown(path, users.get(was.st_uid, -1), groups.get(was.st_gid, -1))
        for name in {ACL, DEFAULT_ACL} & set(os.listxattr(path)):
            acl = os.getxattr(path, name)
            entries = [
                (tag, {NAMED_USER: users, NAMED_GROUP: groups}.get(tag, {}).get(id, id), rights)
                for tag, rights, id in struct.iter_unpack("<HHI", acl[4:])
            ]
            packed = (struct.pack("<HHI", tag, rights, id) for tag, id, rights in sorted(entries))
            os.setxattr(path, name, acl[:4] + b"".join(packed))


def run(account, jobs, command, umask=0o002):
    """Runs a command on the site that's in the folder `jobs`."""
    prefix = [] if account == ROOT else NO_CAPABILITIES
    words = prefix + [os.environ["PROGRAM"], f"{jobs}/site"] + command.split()
    swap_ids(jobs, account)
    reply = subprocess.run(words, umask=umask, capture_output=True, text=True)
    swap_ids(jobs, account)
    return reply


def succeed(account, jobs, command, umask=0o002):
    reply = run(account, jobs, command, umask)
    assert (reply.returncode, reply.stderr) == (0, ""), (jobs, account.name, command, reply.stderr)


def make_site(jobs, owner, group, mode, umask):
    os.mkdir(jobs)
    os.chown(jobs, owner.user, group)
    os.chmod(jobs, mode)
    succeed(owner, jobs, "init --piles piles.csv --spacing spacing.csv", umask)


def make_older(jobs):
    for name in ["design", "queue"]:
        os.remove(f"{jobs}/site/locks/{name}")


def can_play_accounts():
    if os.geteuid() != 0 or os.getegid() != 0 or not shutil.which("setpriv"):
        return False
    os.close(os.open("private", os.O_CREAT, 0))
    return subprocess.run(NO_CAPABILITIES + ["test", "!", "-r", "private"]).returncode == 0


def known_slips():
    make_site("shared", OUTSIDE_OWNER, CREWS, 0o2775, 0o002)
    succeed(CREW, "shared", "bored A --rig red --unclaimed")
    succeed(OUTSIDE_OWNER, "shared", "revise --spacing wider.csv")
    succeed(CREW, "shared", "poured A --rig red")

    make_site("own", CREW, CREWS, 0o755, 0o022)
    succeed(ROOT, "own", "revise --spacing wider.csv", 0o022)
    succeed(CREW, "own", "claim A --rig red")

    make_site("older", OUTSIDE_OWNER, CREWS, 0o2775, 0o002)
    make_older("older")
    succeed(OUTSIDE_OWNER, "older", "revise --spacing wider.csv --dry-run", 0o077)
    succeed(CREW, "older", "claim A --rig red")


if __name__ == "__main__":
    if not can_play_accounts():
        with open(os.environ["SKIP_FILE"], "w") as reason:
            reason.write("it needs root, and a setpriv that can drop root's capabilities\n")
        sys.exit()
    os.umask(0o022)
    for name, text in SHEETS.items():
        with open(name, "w") as sheet:
            sheet.write(text)
    known_slips()

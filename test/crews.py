#!/usr/bin/env python3
"""Eight real crews finish a site at once, while it's revised and commands are killed at random."""
import itertools
import math
import os
import random
import subprocess
import time
from concurrent.futures import ThreadPoolExecutor

SITE = [os.environ["PROGRAM"], "site", "--wait", "60s"]
SPACING = 8
PILES = {f"P{x}.{y}": (3 * x - 20, 3 * y - 7) for x in range(14) for y in range(6)}
deadline = time.monotonic() + 300


def run(*words):
    """Tries the command until one run of it isn't killed."""
    for attempt in itertools.count():
        assert time.monotonic() < deadline, "the crews are stuck"
        process = subprocess.Popen(SITE + list(words), stdout=subprocess.PIPE, text=True)
        if attempt < 3 and random.random() < 0.5:
            time.sleep(random.uniform(0, 0.01))
            process.kill()
        output = process.communicate()[0]
        if process.returncode != -9:
            assert process.returncode in (0, 1), (words, process.returncode)
            return process.returncode, output


def crew(rig):
    """Returns each pile that the rig bored, with times between which it certainly held it."""
    shifts, place = [], random.choice(list(PILES))
    while True:
        code, output = run("claim", "--rig", rig, "--near", place, "--within", "100")
        if output == "no claim: no pile is left on this site\n":
            return shifts
        if code == 1:
            assert "waiting for active work" in output, output
            time.sleep(0.01)
            continue
        place, start = output.split()[1], time.monotonic()
        assert run("bored", place, "--rig", rig) == (0, f"recorded: {place} is bored by {rig}\n")
        shifts.append((place, start, time.monotonic()))
        code, output = run("poured", place, "--rig", rig)
        assert code == 0 and "warning" not in output, output


def engineer(crews):
    """Keeps changing the map squares, without ever allowing less than SPACING."""
    revisions = 0
    for table in itertools.cycle(["wider.csv", "spacing.csv"]):
        if all(work.done() for work in crews):
            return revisions
        code, output = run("revise", "--spacing", table, "--relax")
        # No two piles are between 8 and 8.4 m apart, so both tables allow the same.
        assert code == 0 and "warning" not in output, output
        revisions += 1
        time.sleep(0.05)


with open("piles.csv", "w") as sheet:
    sheet.write("name,x,y\n" + "".join(f"{name},{x},{y}\n" for name, (x, y) in PILES.items()))
for table, distance in [("spacing.csv", SPACING), ("wider.csv", SPACING + 0.4)]:
    with open(table, "w") as sheet:
        sheet.write(f"until_hours,distance_m\n0,{distance}\n")
subprocess.run(SITE + ["init", "--piles", "piles.csv", "--spacing", "spacing.csv"], check=True)

with ThreadPoolExecutor(8) as pool:
    crews = [pool.submit(crew, f"rig{n}") for n in range(8)]
    assert engineer(crews) > 0
    shifts = sum((work.result() for work in crews), [])

assert sorted(pile for pile, _, _ in shifts) == sorted(PILES), "each pile is bored exactly once"
for (a, a_start, a_end), (b, b_start, b_end) in itertools.combinations(shifts, 2):
    if a_start < b_end and b_start < a_end:
        assert math.dist(PILES[a], PILES[b]) >= SPACING, f"{a} and {b} were open together"
assert run("status")[1].count("hardened") == len(PILES)

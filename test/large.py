#!/usr/bin/env python3
"""Runs the built program on large grids, and compares it with a flood fill of the whole state."""
import csv
import os
import random
import subprocess
import time

CHECKER = os.path.join(os.path.dirname(os.path.abspath(__file__)), "..", "example", "check.awk")


def run_tool(label, options, time_limit=None):
    """Runs it on the files adjacency and plan, with the example's checker, and prints the time."""
    command = [os.environ["PROGRAM"], "--adjacency", "adjacency", "--plan", "plan", *options]
    command += ["awk", "-f", CHECKER]
    began = time.monotonic()
    ran = subprocess.run(command, capture_output=True, text=True, timeout=time_limit)
    print(f"{label}: {time.monotonic() - began:.1f} s")
    return ran


def neighbors(n, side):
    row, column = divmod(n, side)
    steps = [(row > 0, -side), (column > 0, -1), (column < side - 1, 1), (row < side - 1, side)]
    return [n + step for is_inside, step in steps if is_inside]


def expected_output(districts, side):
    pieces = {district: [] for district in districts}
    seen = [False] * len(districts)
    for start, district in enumerate(districts):
        if seen[start]:
            continue
        seen[start] = True
        piece = [start]
        for n in piece:
            for other in neighbors(n, side):
                if not seen[other] and districts[other] == district:
                    seen[other] = True
                    piece.append(other)
        pieces[district].append(sorted(piece))

    lines = []
    for district, its_pieces in pieces.items():
        if len(its_pieces) == 1:
            lines.append(f"district {district}: contiguous\n")
            continue
        lines.append(f"district {district}: split into {len(its_pieces)} pieces\n")
        for number, piece in enumerate(its_pieces, 1):
            lines.append(f"  piece {number}: {' '.join(f'p{n}' for n in piece)}\n")
    return "".join(lines)


def check(side, county_side, options):
    """Districts are stripes across the counties, and a few stray precincts split some of them."""
    districts = [n // side // 20 for n in range(side * side)]
    rng = random.Random(side)
    for _ in range(8):
        districts[rng.randrange(len(districts))] = rng.choice(districts)

    with open("adjacency", "w") as adjacency, open("plan", "w") as plan:
        for n, district in enumerate(districts):
            county = f"{n // side // county_side}-{n % side // county_side}"
            adjacency.write(f"p{n} {county} {' '.join(f'p{m}' for m in neighbors(n, side))}\n")
            plan.write(f"p{n} {district}\n")

    if "--csv" in options:
        with open("plan", "w", encoding="utf-8-sig", newline="") as plan:
            writer = csv.writer(plan, quoting=csv.QUOTE_NONNUMERIC)
            writer.writerow(["Precinct ID", "District"])
            writer.writerows((f"p{n}", district) for n, district in enumerate(districts))

    ran = run_tool(f"{side * side} precincts, {county_side ** 2} to a county", options)
    assert ran.returncode == 1, (ran.returncode, ran.stderr[-1000:])
    assert ran.stdout == expected_output(districts, side)


def check_lake(counties, shore=400_000):
    """One precinct, in the west, touches all the others. The counties share those evenly."""
    with open("adjacency", "w") as adjacency, open("plan", "w") as plan:
        adjacency.write("lake west\n")
        plan.write("lake 1\n")
        for n in range(shore):
            adjacency.write(f"p{n} {counties[n * len(counties) // shore]} lake\n")
            plan.write(f"p{n} 1\n")

    ran = run_tool(f"a lake whose shore is in {len(counties)} counties", ["--timeout", "30s"])
    assert ran.stdout == "district 1: contiguous\n", ran.stdout


def check_islands(count, district_count):
    """Nothing touches. Ferries chain each district's islands, and district 0 is water."""
    with open("adjacency", "w") as adjacency, open("plan", "w") as plan:
        for n in range(count):
            adjacency.write(f"p{n} c{n % 50}\n")
            plan.write(f"p{n} {n % district_count}\n")

    ferries = [[] for _ in range(district_count)]
    with open("allow", "w") as allow:
        for n in reversed(range(count - district_count)):
            near, far = f"p{n}", f"p{n + district_count}"
            allow.write(f"{near} p{n + 1} to another district\n")
            allow.write(f"{far} {near} ferry {n}\n{near} {far} ferry back\n")
            ferries[n % district_count].append(f"  allowance {far} {near}: ferry {n}\n")

    expected = [f"district 0: water, {count // district_count} precincts\n"]
    for district in range(1, district_count):
        expected.append(f"district {district}: joined by {len(ferries[district])} allowances\n")
        expected += ferries[district]

    options = ["--allow", "allow", "--water", "0"]
    ran = run_tool(f"{count} islands in {district_count} districts", options, time_limit=60)
    assert ran.returncode == 0, (ran.returncode, ran.stderr[-1000:])
    assert ran.stdout == "".join(expected)


check_islands(300_000, district_count=2)
check_islands(300_000, district_count=100_000)
check_lake(["west", "east"])
check_lake(["west"])
check_lake([f"c{n}" for n in range(100)])
check(side=1000, county_side=63, options=[])  # More precincts than any state has census blocks.
check(side=1000, county_side=63, options=["--csv"])
check(side=320, county_side=320, options=[])  # One county, far larger than a pipe's buffer.
check(side=160, county_side=10, options=["--jobs", "100"])

#!/usr/bin/env python3
"""Leaves the log unread for a while, as `2>&1 | less` does. The results mustn't depend on that."""
import fcntl
import os
import subprocess
import time

CHECKER = os.path.join(os.path.dirname(os.path.abspath(__file__)), "..", "example", "check.awk")
COUNTIES = 200

with open("adjacency", "w") as adjacency, open("plan", "w") as plan:
    for n in range(COUNTIES):
        adjacency.write(f"p{n} c{n}\n")
        plan.write(f"p{n} d{n}\n")

# The log is stuck by the time that these two act. c0 is too slow, and c1 only needs to be read.
SCRIPT = """
case $COUNTY in
  c0) sleep 6; touch overran ;;
  c1) sleep 1; yes '' | head -n 1000000 ;;
esac
awk -f "$0"
"""

log, log_input = os.pipe()
if hasattr(fcntl, "F_SETPIPE_SZ"):
    fcntl.fcntl(log_input, fcntl.F_SETPIPE_SZ, 8192)

command = [os.environ["PROGRAM"], "--adjacency", "adjacency", "--plan", "plan"]
command += ["--jobs", "4", "--timeout", "5s", "sh", "-c", SCRIPT, CHECKER]
program = subprocess.Popen(command, stdout=subprocess.PIPE, stderr=log_input, text=True)
os.close(log_input)
time.sleep(8)
lines = open(log).read().splitlines()
output = program.communicate()[0]

expected = "district d0: unknown\n  county c0 timed out\n"
expected += "".join(f"district d{n}: contiguous\n" for n in range(1, COUNTIES))
assert output == expected, output[:100]
assert program.returncode == 3
assert not os.path.exists("overran")
assert len(lines) == 2 * COUNTIES, len(lines)

#!/usr/bin/env python3
"""Times some steps on a year's board in Chromium, and fails if any is too slow.

Run it from the project's top. Its verdict depends on the machine, so the gate leaves it out.
"""
import re
import subprocess
import sys

# In milliseconds.
LIMITS = {
    # Each is a third of what the owner measured when the page was too slow.
    "Approve #110": 333,
    "#title-301": 600,
    "Study #301": 966,
    # Showing a return day's cost, saving it and Approve again each have half a second.
    "Change return day": 500,
    "Return day (its last day out)": 500,
    "Save": 500,
    "Approve again": 500,
    # So has an early start, whether it's refused or taken.
    "Start early on 1 Mar – 27 Aug": 500,
    "Start early on 1 Mar – 26 Aug": 500,
}

profile = subprocess.run(
    ["stet", "profile", "site/src/app.tests", "--only", "a year's board can be"],
    stdout=subprocess.PIPE, text=True, check=True,
).stdout

is_too_slow = False
for step, limit in LIMITS.items():
    # The columns are scripts, layout and painting.
    row = re.search(rf'^([\d. ]+)(click|type)\("{re.escape(step)}"', profile, re.MULTILINE)
    taken = sum(float(part) for part in row[1].split())
    print(f"{step}: {taken:.0f} ms, of {limit} allowed")
    is_too_slow |= taken > limit

sys.exit(1 if is_too_slow else 0)

#!/usr/bin/env python3
# Runs a year for a large group through the built program, $PROGRAM, and checks that every map's
# rows divide the year.
import json
import os
import random
import subprocess

rng = random.Random(1)
year = {"from": "2027-01-01", "through": "2027-12-31"}
zones = ["America/Los_Angeles", "America/New_York", "Europe/London", "Asia/Kolkata", "Australia/Sydney"]
weekdays = ["mon", "tue", "wed", "thu", "fri", "sat", "sun"]
specialties = ["neuro", "chest", "body", "bone", "children"]
sites = [{"name": f"Site {n}", "zone": "America/New_York"} for n in range(20)]
urgencies = [
    {"name": name, "reading_minutes": 20, "target_minutes": target}
    for name, target in [("stat", 30), ("urgent", 240), ("routine", 2880)]
]
scans = [{"name": f"Scan {n}", "specialty": specialties[n % 5], "urgencies": urgencies} for n in range(10)]


def pattern(day_count):
    start = rng.randrange(24)
    days = rng.sample(weekdays, day_count)
    return {**year, "days": days, "start": f"{start:02}:00", "end": f"{(start + 9) % 24:02}:00"}


def reader(n):
    return {
        "name": f"Reader {n}",
        "zone": rng.choice(zones),
        "specialties": rng.sample(specialties, 2),
        "approvals": [
            {"site": site["name"], "from": "2026-01-01", "through": f"2027-{rng.randint(6, 12):02}-28"}
            for site in rng.sample(sites, 10)
        ],
        "shifts": [pattern(5)],
        "backup": [{**pattern(1), "call_out_minutes": 10}],
    }


with open("plan.json", "w") as file:
    json.dump({"period": year, "sites": sites, "scans": scans, "readers": [reader(n) for n in range(200)]}, file)

run = subprocess.run([os.environ["PROGRAM"], "map", "plan.json"], capture_output=True, text=True)
assert (run.returncode, run.stderr) == (1, ""), (run.returncode, run.stderr)
maps = run.stdout.split("\n\n")
assert len(maps) == len(sites) * len(scans) * len(urgencies)
for table in maps:
    reached = "2027-01-01T00:00:00-05:00"
    for row in table.splitlines()[3:]:
        start, end, _ = row.split(maxsplit=2)
        assert start == reached, row
        reached = end
    assert reached == "2028-01-01T00:00:00-05:00"

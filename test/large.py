#!/usr/bin/env python3
# Runs a year for a large group through the built program, $PROGRAM. It checks that every map's rows
# divide the year, and that `gaps` bears out the approvals, which have to take under a minute.
# Then it checks that leave gives the same map as typing its dates into every `except`, and that
# long shifts are checked for overlaps quickly, even if their patterns fill the calendar.
import datetime
import json
import os
import random
import re
import subprocess

rng = random.Random(1)
year = {"from": "2027-01-01", "through": "2027-12-31"}
zones = ["America/Los_Angeles", "America/New_York", "Europe/London", "Asia/Kolkata", "Australia/Sydney"]
weekdays = ["mon", "tue", "wed", "thu", "fri", "sat", "sun"]
specialties = ["neuro", "chest", "body", "bone", "children"]
sites = [{"name": f"Site {n}", "zone": "America/New_York"} for n in range(20)]
urgencies = [
    {"name": name, "reading_minutes": 20, "target_minutes": target}
    for name, target in [("stat", 30), ("urgent", 240), ("routine", 2880)]
]
scans = [{"name": f"Scan {n}", "specialty": specialties[n % 5], "urgencies": urgencies} for n in range(10)]


def pattern(day_count):
    start = rng.randrange(24)
    days = rng.sample(weekdays, day_count)
    return {**year, "days": days, "start": f"{start:02}:00", "end": f"{(start + 9) % 24:02}:00"}


def reader(n):
    return {
        "name": f"Reader {n}",
        "zone": rng.choice(zones),
        "specialties": rng.sample(specialties, 2),
        "approvals": [
            {"site": site["name"], "from": "2026-01-01", "through": f"2027-{rng.randint(6, 12):02}-28"}
            for site in rng.sample(sites, 10)
        ],
        "shifts": [pattern(5)],
        "backup": [{**pattern(1), "call_out_minutes": 10}],
    }


def blocks(command, plan, exit_code, timeout=None):
    with open("plan.json", "w") as file:
        json.dump(plan, file)
    run = subprocess.run([os.environ["PROGRAM"], command, "plan.json"], capture_output=True, text=True, timeout=timeout)
    assert (run.returncode, run.stderr) == (exit_code, ""), (run.returncode, run.stderr)
    return run.stdout.split("\n\n")


def seconds(length):
    return sum(int(part[:-1]) * {"h": 3600, "m": 60, "s": 1}[part[-1]] for part in length.split())


plan = {"period": year, "sites": sites, "scans": scans, "readers": [reader(n) for n in range(200)]}
maps = blocks("map", plan, 1)
assert len(maps) == len(sites) * len(scans) * len(urgencies)
for table in maps:
    reached = "2027-01-01T00:00:00-05:00"
    for row in table.splitlines()[3:]:
        start, end, _ = row.split(maxsplit=2)
        assert start == reached, row
        reached = end
    assert reached == "2028-01-01T00:00:00-05:00"

# Every row is added to the plan, and each site's last is compared with `gaps`.
readers = {person["name"]: person for person in plan["readers"]}
left = {}
for block in blocks("approvals", plan, 1, timeout=60):
    site, _, _, *rows = block.splitlines()
    for row in rows:
        name, _, start, end, uncovered, fragile = re.split("  +", row)
        readers[name]["approvals"].append({"site": site, "from": start, "through": end})
        left[site] = [seconds(uncovered), seconds(fragile)]
assert len(left) == len(sites)
for table in blocks("gaps", plan, 0):
    site, fragile, uncovered = re.match(r"(.*?),.*\n.*fragile (.*), uncovered (.*)", table).groups()
    left[site][0] -= seconds(uncovered)
    left[site][1] -= seconds(fragile)
assert all(rest == [0, 0] for rest in left.values()), left


def fortnight():
    first = datetime.date(2027, 1, 1) + datetime.timedelta(rng.randrange(352))
    return [str(first + datetime.timedelta(n)) for n in range(14)]


on_leave, typed_out = [], []
for person in plan["readers"]:
    away = [fortnight() for _ in range(4)]
    on_leave.append({**person, "leave": [{"from": dates[0], "through": dates[-1]} for dates in away]})
    duties = {role: [{**duty, "except": sum(away, [])} for duty in person[role]] for role in ["shifts", "backup"]}
    typed_out.append({**person, **duties})
assert blocks("map", {**plan, "readers": on_leave}, 1) == blocks("map", {**plan, "readers": typed_out}, 1)

# These 2,000 patterns have over seven billion dates, too many to try in the time.
endless = {"from": "0000-01-01", "through": "9999-12-31", "start": "17:00", "end": "08:00", "ends_days_later": 3}
weekends = {"shifts": [{**endless, "days": ["fri"]}] * 10}
away = {"shifts": [endless] * 10, "leave": [{"from": "0000-01-01", "through": "9999-12-30"}]}
long_shifts = [{**person, **rng.choice([weekends, away])} for person in plan["readers"]]
one_day = {"from": "2026-04-07", "through": "2026-04-07"}
blocks("gaps", {**plan, "period": one_day, "readers": long_shifts}, 1, timeout=10)

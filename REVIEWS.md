# Reviews

## 2027-01-08, of 4fd710c (after leave was added)

One small bug, in telling names apart. None was found in leave, the analysis or `approvals`.

### Bug: one person can still pass for two, by case or by an invisible character

Run `gaps` on this plan, where the second entry has the surname in capitals:

    {"period": {"from": "2027-04-05", "through": "2027-04-05"},
     "sites": [{"name": "Harbor", "zone": "UTC"}],
     "scans": [{"name": "CT", "specialty": "neuro",
       "urgencies": [{"name": "stat", "reading_minutes": 20, "target_minutes": 60}]}],
     "readers": [
      {"name": "Ayşe Yılmaz", "zone": "UTC", "specialties": ["neuro"],
       "approvals": [{"site": "Harbor", "from": "2027-01-01", "through": "2027-12-31"}],
       "shifts": [{"from": "2027-01-01", "through": "2027-12-31", "start": "08:00", "end": "20:00"}]},
      {"name": "Ayşe YILMAZ", "zone": "UTC", "specialties": ["neuro"],
       "approvals": [{"site": "Harbor", "from": "2027-01-01", "through": "2027-12-31"}],
       "shifts": [{"from": "2027-01-01", "through": "2027-12-31", "start": "08:00", "end": "20:00"}]}]}

**The right answer** is a refusal, with exit code 2, as for "Ana Ruiz" and "Ana RUIZ". NOTES.md says
that two readers can't have names that differ only in case, or in invisible characters.

**The program** accepts the plan, and prints `covered 12h 20m 1s, fragile 0m`. With her entered once,
those 12h 20m 1s are fragile. So hours that depend on one person vanish from the report.

These pairs give the same wrong answer:

- By case: `"Ali Demir"` and `"Ali DEMİR"`.
- By an invisible character: `"Ana Ruiz"` and any of `"Ana Ruiz\u007f"`, `"Ana Ruiz\u009d"` and
  `"Ana Ruiz\u0000"`. The first two can be in the file as they are, with no escape to see.

NOTES.md also rules out an invisible name. But `"\u2800"`, a blank Braille cell, is accepted, and
"depends on" then looks empty.

### For the owner to decide

These follow the rules as written, but could hurt a planner. Each has the scan above.

1. **Leave with the wrong year passes if it touches any pattern.** Ana works 08:00 to 20:00 all
   through 2027. Her leave from 2027-12-24 through 2028-01-03 is typed a year early. It's accepted,
   since three of its dates are in 2027, and she's counted on for 12h 20m 1s of 2027-12-27. If a
   pattern runs over both years, a wrong year passes in any month.
2. **A day's leave can cancel nothing.** Ana works from Friday 17:00 to Monday 20:00, and has leave on
   Monday 2027-04-05. She's counted on for 19h 40m 1s of that day, with no warning.
3. **Leave from the middle of a long shift is refused,** which is NOTES.md's open question. With a
   Friday to Monday shift, leave from Saturday 2027-04-03 stops even a report on July. The ticket says
   that a shift that began before the leave keeps its hours.
4. **True leave between two patterns is refused.** One pattern ends on 2027-04-04, and the next begins
   on 2027-04-19. Leave for the two weeks between them is taken for a wrong year.
5. **Names that only look alike are two people,** as "O'Neil" and "O’Neil" are. As in the bug, fragile
   time is then reported as covered.
6. **The library answers for a period that the plan didn't ask for.** With the example's readers and a
   day in April, `cover.analyze` calls all 24 hours uncovered, though Ana works that day. A comment in
   cover.stet warns of this, but the call doesn't.

### What was tried

- 3,000 drawn plans with leave, backups and long shifts, around clock changes, a skipped date, a leap
  day and the New Year. `gaps`, `map` and `approvals`, with and without `--extend-only`, agreed with a
  new model in Python, on ties, dates, exit codes and the 667 refusals too.
- Every zone's printed times from 2024 to 2028, against Python's older zone data (2025b, where the
  program has 2026f). They differ only from late 2026, in Morocco, Western Sahara, Cuba and parts of
  Canada. That looks like newer rules, which couldn't be checked here. So the drawn plans use
  Havana's spring of 2025, and not that of 2027.
- About 150 odd inputs: malformed dates, times, numbers and zones, repeated, null and misplaced
  fields, odd names and options, and files that were cut short, doubled or deeply nested. Also a link,
  a full disk, closed output, a report piped back in, and both ends of the calendar.
- The library, with the largest times, targets and call-outs that its types allow.
- The year for 200 readers, also with a pattern for every shift, approvals by the week or the day, and
  dates from year 0 to 9999. The slowest run took 24 s. The plain year took 5 to 7 s for each command
  on this machine, where README.md says about 2 s, and a few for `approvals`.

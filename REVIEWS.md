# Reviews

## 2027-01-08, of 4fd710c (after leave was added)

One small bug, in telling names apart. None was found in leave, the analysis or `approvals`.

### Bug: one person can still pass for two, by case or by an invisible character

Run `gaps` on this plan, where the second entry has the surname in capitals:

    {"period": {"from": "2027-04-05", "through": "2027-04-05"},
     "sites": [{"name": "Harbor", "zone": "UTC"}],
     "scans": [{"name": "CT", "specialty": "neuro",
       "urgencies": [{"name": "stat", "reading_minutes": 20, "target_minutes": 60}]}],
     "readers": [
      {"name": "Ayşe Yılmaz", "zone": "UTC", "specialties": ["neuro"],
       "approvals": [{"site": "Harbor", "from": "2027-01-01", "through": "2027-12-31"}],
       "shifts": [{"from": "2027-01-01", "through": "2027-12-31", "start": "08:00", "end": "20:00"}]},
      {"name": "Ayşe YILMAZ", "zone": "UTC", "specialties": ["neuro"],
       "approvals": [{"site": "Harbor", "from": "2027-01-01", "through": "2027-12-31"}],
       "shifts": [{"from": "2027-01-01", "through": "2027-12-31", "start": "08:00", "end": "20:00"}]}]}

**The right answer** is a refusal, with exit code 2, as for "Ana Ruiz" and "Ana RUIZ". NOTES.md says
that two readers can't have names that differ only in case, or in invisible characters.

**The program** accepts the plan, and prints `covered 12h 20m 1s, fragile 0m`. With her entered once,
those 12h 20m 1s are fragile. So hours that depend on one person vanish from the report.

These pairs give the same wrong answer:

- By case: `"Ali Demir"` and `"Ali DEMİR"`.
- By an invisible character: `"Ana Ruiz"` and any of `"Ana Ruiz\u007f"`, `"Ana Ruiz\u009d"` and
  `"Ana Ruiz\u0000"`. The first two can be in the file as they are, with no escape to see.

NOTES.md also rules out an invisible name. But `"\u2800"`, a blank Braille cell, is accepted, and
"depends on" then looks empty.

### For the owner to decide

These follow the rules as written, but could hurt a planner. Each has the scan above.

1. **Leave with the wrong year passes if it touches any pattern.** Ana works 08:00 to 20:00 all
   through 2027. Her leave from 2027-12-24 through 2028-01-03 is typed a year early. It's accepted,
   since three of its dates are in 2027, and she's counted on for 12h 20m 1s of 2027-12-27. If a
   pattern runs over both years, a wrong year passes in any month.
2. **A day's leave can cancel nothing.** Ana works from Friday 17:00 to Monday 20:00, and has leave on
   Monday 2027-04-05. She's counted on for 19h 40m 1s of that day, with no warning.
3. **Leave from the middle of a long shift is refused,** which is NOTES.md's open question. With a
   Friday to Monday shift, leave from Saturday 2027-04-03 stops even a report on July. The ticket says
   that a shift that began before the leave keeps its hours.
4. **True leave between two patterns is refused.** One pattern ends on 2027-04-04, and the next begins
   on 2027-04-19. Leave for the two weeks between them is taken for a wrong year.
5. **Names that only look alike are two people,** as "O'Neil" and "O’Neil" are. As in the bug, fragile
   time is then reported as covered.
6. **The library answers for a period that the plan didn't ask for.** With the example's readers and a
   day in April, `cover.analyze` calls all 24 hours uncovered, though Ana works that day. A comment in
   cover.stet warns of this, but the call doesn't.

### What was tried

- 3,000 drawn plans with leave, backups and long shifts, around clock changes, a skipped date, a leap
  day and the New Year. `gaps`, `map` and `approvals`, with and without `--extend-only`, agreed with a
  new model in Python, on ties, dates, exit codes and the 667 refusals too.
- Every zone's printed times from 2024 to 2028, against Python's older zone data (2025b, where the
  program has 2026f). They differ only from late 2026, in Morocco, Western Sahara, Cuba and parts of
  Canada. That looks like newer rules, which couldn't be checked here. So the drawn plans use
  Havana's spring of 2025, and not that of 2027.
- About 150 odd inputs: malformed dates, times, numbers and zones, repeated, null and misplaced
  fields, odd names and options, and files that were cut short, doubled or deeply nested. Also a link,
  a full disk, closed output, a report piped back in, and both ends of the calendar.
- The library, with the largest times, targets and call-outs that its types allow.
- The year for 200 readers, also with a pattern for every shift, approvals by the week or the day, and
  dates from year 0 to 9999. The slowest run took 24 s. The plain year took 5 to 7 s for each command
  on this machine, where README.md says about 2 s, and a few for `approvals`.

## 2027-01-08, of bc63802 (a second look at the same code)

No new bug was found. The bug in names, above, is still there. `"Νίκος"` and `"ΝΙΚΟΣ"` also pass for
two people, since Greek drops its accents in capitals. So do `"A. Ruiz"` and `"A.Ruiz"`, and
`"山田 太郎"` and `"山田太郎"`. NOTES.md doesn't clearly rule those out, so they belong with case 5.

### For the owner to decide

These follow the rules as written too, and have the scan above. Cases 7 to 11 can report cover that
isn't there, with no warning.

7. **One weekend, entered with its first and last dates, is four shifts.** Ana works from Friday 17:00
   to Monday 08:00, entered as `from` 2027-04-02, `through` 2027-04-05, `ends_days_later` 3, and no
   `days`. A shift starts on each date, and they overlap. So she's counted on for all 48 hours of
   Tuesday and Wednesday, with exit code 0. One night, entered with both its dates, is two nights.
8. **5 pm typed as `05:00` makes a 20-hour shift.** From `09:00` to `05:00`, 3h 39m 59s of a day are
   uncovered. To `17:00`, 15h 39m 59s are.
9. **An `except` date on the wrong pattern cancels nothing.** Ana has a pattern for each quarter, and
   2027-04-05 is excepted in the first quarter's. She's counted on for 12h 20m 1s of that day.
10. **`Etc/GMT-5` is five hours ahead of UTC, not behind.** Given to a New York reader in January, it
    moves her day shift by ten hours, so she's counted on through the night. README.md warns only
    that these zones have no summer time.
11. **Two people can cover any number of sites at once.** With two readers on 24-hour shifts, each of
    20 sites is `covered 24h`. Workload is settled as out of scope, but the reports don't say so.
12. **`approvals` can lead with a new approval that isn't needed.** Four readers with lapsed approvals
    work 06:00 to 14:00 or 13:00 to 21:00, two on each. A fifth, never approved, works 07:00 to 19:00.
    The fifth is the first row, though `--extend-only` reaches the same totals with just the four.
13. **Unbroken time on call has a gap every day.** Backup hours from 08:00 to 08:00 daily, with a
    30-minute call-out, leave 07:10:01 to 07:50 uncovered, since Ana hands over to herself.

### What was tried

- 1,500 drawn plans with periods of up to 44 days, in and just after 2028, 2037, 2038, 2099 and 2100.
  They had up to 16 readers, some identical, shifts and targets of up to 30 days, readings and
  call-outs of over a day, times with seconds, and look-aheads from 0 to 400 days. All 109,395 rows of
  `map` agreed with a new Python model, at both ends and at one drawn second.
- On those plans, options chose just the right blocks, and neither the readers' order nor the
  look-ahead changed `gaps`. It bore out all 4,334 rows of `approvals`, and none could lose a date at
  either end.
- 553 zones against Python's data, for 1970 to 2023, 2026 to 2045, and around 2100 and 2400. Besides
  the places above, only Tijuana, Tehran and Bogota differ, in past decades.
- 20,000 small corruptions of the example. None panicked, and each of the 1,726 that were accepted was
  valid JSON, with well-formed dates and times. Also a byte-order mark, UTF-16, and `--option=value`.
- Slow, named and non-blocking pipes, signals during a run, another `TZ` and locale, and output that
  ran out of room five bytes from its end, which gave exit code 3.
- The library from another project: adding its rows and asking again, 20,000 tied readers, and each
  second of the example as a period of its own.
- The large year, against builds from before leave and before `approvals`. The output is the same, and
  the time about the same, so neither change explains why it's slower here than README.md says.
- Larger plans, whose time grew in step with their size. `approvals` took 48 s for five years, 71 s for
  2,000 readers, 72 s for a quarter with 300 kinds of scan, and 20 s with a look-ahead of 9,999 days.

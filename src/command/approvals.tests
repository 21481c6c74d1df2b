// What `approvals` prints.
import server/scenarios { run_command }
import ../main { expect_report, refused, with_tool }
import ../report_model
import ../sample_plans {
  Approval, Pattern, Plan, Reader, Scan, Site, Urgency, daily, dates, day, day_plan, edited, once,
  stat, weekdays,
}

const routine = Urgency { name: "routine", reading_minutes: 30, target_minutes: 2880 }
const lapsed = Approval { through: "2027-01-11" }
const lakeside = Site { name: "Lakeside", zone: "America/Chicago" }
const at_lakeside = Approval { site: "Lakeside" }

test "approvals exits with 1 for the plan as written, though its rows close every gap"
    with scenarios {
  ana = Reader { name: "Ana", shifts: [daily("08:00", "20:00")] }
  ben = Reader {
    name: "Ben",
    zone: "Australia/Sydney",
    approvals: [lapsed],
    shifts: [daily("12:00", "00:00")],
  }

  plan = Plan { period: dates("2027-01-11", "2027-01-12"), readers: [ana, ben] }
  expected = """
    Harbor
    covered 40m 2s, fragile 35h 20m, uncovered 11h 59m 58s
    reader  approval  from        through     uncovered left  fragile left
    Ben     extend    2027-01-12  2027-01-13  0m              46h 39m 56s

    """
  expect_report("approvals", plan, 1, expected)
}

const four_candidates = day_plan("2027-01-12", [
  Reader { name: "Ana", approvals: [], shifts: [daily("08:00", "16:00")] },
  Reader { name: "Ben", approvals: [lapsed], shifts: [daily("08:00", "16:00")] },
  Reader { name: "Cleo", approvals: [lapsed], shifts: [daily("08:00", "16:00")] },
  Reader { name: "Dev", approvals: [], shifts: [daily("18:00", "22:00")] },
])

test "approvals closes gaps first, and then lists a second reader" with scenarios {
  expected = """
    Harbor
    covered 0m, fragile 0m, uncovered 24h
    reader  approval  from        through     uncovered left  fragile left
    Ben     extend    2027-01-12  2027-01-12  15h 39m 59s     8h 20m 1s
    Dev     new       2027-01-12  2027-01-12  11h 19m 58s     12h 40m 2s
    Cleo    extend    2027-01-12  2027-01-12  11h 19m 58s     4h 20m 1s
    still uncovered: CT head, stat, 11h 19m 58s

    """
  expect_report("approvals", four_candidates, 1, expected)
}

test "--extend-only leaves out readers who were never approved at the site" with scenarios {
  expected = """
    Harbor
    covered 0m, fragile 0m, uncovered 24h
    reader  approval  from        through     uncovered left  fragile left
    Ben     extend    2027-01-12  2027-01-12  15h 39m 59s     8h 20m 1s
    Cleo    extend    2027-01-12  2027-01-12  15h 39m 59s     0m
    still uncovered: CT head, stat, 15h 39m 59s

    """
  expect_report("approvals --extend-only", four_candidates, 1, expected)
}

test "an approval doesn't make up for a specialty, a shift's limits or a call-out" with scenarios {
  hours = daily("08:00", "20:00")
  readers: List<Reader> = [
    Reader { name: "Ana", specialties: ["chest"], approvals: [lapsed], shifts: [hours] },
    Reader { name: "Ben", approvals: [lapsed], shifts: [Pattern { ..hours, sites: ["Lakeside"] }] },
    Reader { name: "Cleo", approvals: [lapsed], backup: [hours.with_call_out(41)] },
    Reader { name: "Dev", approvals: [at_lakeside], backup: [hours.with_call_out(40)] },
  ]
  plan = Plan { period: day("2027-01-12"), sites: [Site {}, lakeside], readers }
  expected = """
    Harbor
    covered 0m, fragile 0m, uncovered 24h
    reader  approval  from        through     uncovered left  fragile left
    Dev     new       2027-01-12  2027-01-12  12h 59m 59s     11h 1s
    still uncovered: CT head, stat, 12h 59m 59s

    """
  expect_report("approvals --site Harbor", plan, 1, expected)
}

test "an approval's dates can lie after the period" with scenarios {
  hours = Pattern { start: "08:00", end: "16:00", days: weekdays }
  plan = Plan {
    period: day("2027-01-16"),
    scans: [Scan { urgencies: [stat, routine] }],
    readers: [Reader { name: "Ana", approvals: [lapsed], shifts: [hours] }],
  }

  expected = """
    Harbor
    covered 0m, fragile 0m, uncovered 48h
    reader  approval  from        through     uncovered left  fragile left
    Ana     extend    2027-01-18  2027-01-18  32h 30m         15h 30m
    still uncovered: CT head, stat, 24h
    still uncovered: CT head, routine, 8h 30m

    """
  expect_report("approvals", plan, 1, expected)
}

test "an approval that hasn't begun is extended, here to end fragile time" with scenarios {
  ana = Reader { name: "Ana", shifts: [daily("08:00", "16:00")] }
  ben = Reader { ..ana, name: "Ben", approvals: [Approval { from: "2027-02-01" }] }
  plan = Plan { ..day_plan("2027-01-12", [ana, ben]), scans: [Scan { urgencies: [routine] }] }
  expected = """
    Harbor
    covered 0m, fragile 24h, uncovered 0m
    reader  approval  from        through     uncovered left  fragile left
    Ben     extend    2027-01-13  2027-01-13  0m              0m

    """
  expect_report("approvals", plan, 0, expected)
}

const x_ray = Scan {
  name: "Chest X-ray",
  specialty: "chest",
  urgencies: [Urgency { name: "stat", reading_minutes: 10, target_minutes: 30 }],
}

const two_sites = Plan {
  period: day("2027-01-12"),
  sites: [Site {}, Site { ..lakeside, scans: [x_ray.name] }],
  scans: [Scan {}, x_ray],
  readers: [
    Reader { name: "Ana", approvals: [lapsed, at_lakeside], shifts: [daily("08:00", "18:00")] },
    Reader {
      name: "Ben",
      specialties: ["neuro", "chest"],
      approvals: [at_lakeside],
      shifts: [daily("08:00", "14:00")],
    },
  ],
}

test "each site has its own block, whose totals are sums over its scans" with scenarios {
  expected = """
    Harbor
    covered 0m, fragile 0m, uncovered 48h
    reader  approval  from        through     uncovered left  fragile left
    Ben     new       2027-01-12  2027-01-12  35h 29m 58s     12h 30m 2s
    Ana     extend    2027-01-12  2027-01-12  31h 29m 58s     10h 10m 1s
    still uncovered: CT head, stat, 13h 39m 59s
    still uncovered: Chest X-ray, stat, 17h 49m 59s

    Lakeside
    covered 0m, fragile 6h 10m 1s, uncovered 17h 49m 59s
    still uncovered: Chest X-ray, stat, 17h 49m 59s

    """
  expect_report("approvals", two_sites, 1, expected)
}

test "approvals refuses options that match no scan" with scenarios {
  with_tool(() => {
    expect run_command("approvals - --site Lakeside --scan 'CT head'", input: two_sites.source())
      == refused("no scan in the plan matches those options")
  })
}

test "a name can't put its own lines or escapes in the approvals" with scenarios {
  source = edited(two_sites.source(), each("Harbor", "CT head", "stat", "Ben"), `a\n\u001bz`)
  with_tool(() => {
    printed = run_command("approvals -", input: source).stdout
    expect printed.contains("a\u{fffd}\u{fffd}z") and not printed.contains("\u{1b}")
  })
}

// The rows for a reader who is always on shift, and whose only approval is on `approved`.
fn rows_near(date: Str, zone: Str, approved: Str) -> List<List<Text>> {
  ana = Reader {
    name: "Ana",
    approvals: [Approval { from: approved, through: approved }],
    shifts: [Pattern { from: "0000-01-01", through: "9999-12-31", start: "00:00", end: "00:00" }],
  }

  plan = Plan { ..day_plan(date, [ana], site_zone: zone), look_ahead_days: 0 }
  printed = run_command("approvals -", input: plan.source()).stdout
  report_model.cells(printed)[3..].map(row => copy row[..4])
}

test "approvals works at both ends of the calendar" with scenarios {
  zone = each("UTC", "Etc/GMT-14", "Etc/GMT+12")
  (date, next) = each(("0000-01-03", "0000-01-04"), ("9999-12-29", "9999-12-30"))
  with_tool(() => {
    expect rows_near(date, zone, approved: "2027-01-01") == [["Ana", "extend", date, next]]
  })
}

test "a date that the site skipped is never an end, but an approval on it is extended"
    with scenarios {
  with_tool(() => {
    expect rows_near("2011-12-29", "Pacific/Apia", approved: "2011-12-30")
      == [["Ana", "extend", "2011-12-29", "2011-12-31"]]
    expect rows_near("2011-12-29", "Pacific/Apia", approved: "2011-12-31")
      == [["Ana", "extend", "2011-12-29", "2011-12-29"]]
    expect rows_near("2011-12-29", "Pacific/Apia", approved: "2011-12-29")
      == [["Ana", "extend", "2011-12-31", "2011-12-31"]]
  })
}

test "--extend-only counts an approval whose only date the site skipped" with scenarios {
  zone = "Pacific/Apia"
  ana = Reader {
    name: "Ana",
    zone,
    approvals: [Approval { from: "2011-12-30", through: "2011-12-30" }],
    shifts: [once("2011-12-29", "08:00", "16:00")],
  }

  ben = Reader { name: "Ben", zone, approvals: [], shifts: [once("2011-12-29", "08:00", "20:00")] }
  plan = day_plan("2011-12-29", [ana, ben], site_zone: zone)
  expected = """
    Harbor
    covered 0m, fragile 0m, uncovered 24h
    reader  approval  from        through     uncovered left  fragile left
    Ana     extend    2011-12-29  2011-12-29  15h 39m 59s     8h 20m 1s
    still uncovered: CT head, stat, 15h 39m 59s

    """
  expect_report("approvals --extend-only", plan, 1, expected)
}

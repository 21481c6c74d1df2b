// What `gaps` and `map` print.
import server/scenarios
import ../main { expect_report }
import ../sample_plans { Approval, Pattern, Plan, Reader, Scan, Urgency, day_plan, once, stat }

test "a tie goes to the first who is on shift, and with no look-ahead nobody is found late"
    with scenarios {
  morning = once("2027-04-05", "00:00", "12:00")
  readers: List<Reader> = [
    Reader { name: "Ana", zone: "UTC", backup: [morning.with_call_out(0)] },
    Reader { name: "Cleo", zone: "UTC", shifts: [morning] },
    Reader { name: "Ben", zone: "UTC", shifts: [morning] },
    Reader { name: "Dev", zone: "UTC", shifts: [once("2027-04-06", "08:00", "16:00")] },
  ]
  plan = Plan { ..day_plan("2027-04-05", readers, site_zone: "UTC"), look_ahead_days: 0 }
  expected = """
    Harbor, CT head, stat (20m to read, target 1h)
    covered 11h 40m 1s, fragile 0m, uncovered 12h 19m 59s
    from                       before                     cover      first reader  turnaround
    2027-04-05T00:00:00+00:00  2027-04-05T11:40:01+00:00  covered    Cleo          20m
    2027-04-05T11:40:01+00:00  2027-04-06T00:00:00+00:00  uncovered  nobody        unread at 2027-04-06T01:00:00+00:00

    """
  expect_report("map", plan, 1, expected)
}

test "a reading may cross into a renewal, unless a day lies between" with scenarios {
  expiring = Approval { through: "2027-04-05" }
  ana = Reader {
    name: "Ana",
    zone: "UTC",
    approvals: [expiring, Approval { from: "2027-04-06" }],
    shifts: [once("2027-04-05", "20:00", "04:00")],
  }

  ben = Reader { ..ana, name: "Ben", approvals: [expiring, Approval { from: "2027-04-07" }] }
  expected = """
    Harbor, CT head, stat (20m to read, target 1h)
    covered 4h 20m 1s, fragile 19m 59s, uncovered 19h 20m
    from                       before                     length   cover      depends on
    2027-04-05T00:00:00+00:00  2027-04-05T19:20:00+00:00  19h 20m  uncovered
    2027-04-05T23:40:01+00:00  2027-04-06T00:00:00+00:00  19m 59s  fragile    Ana

    """
  expect_report("gaps", day_plan("2027-04-05", [ana, ben], site_zone: "UTC"), 1, expected)
}

test "a shift that's limited to one urgency doesn't count for another" with scenarios {
  stat_only = Pattern { ..once("2027-04-05", "00:00", "00:00"), urgencies: ["stat"] }
  ana = Reader { name: "Ana", zone: "UTC", shifts: [stat_only] }
  ben = Reader { name: "Ben", zone: "UTC", shifts: [once("2027-04-05", "08:00", "16:00")] }
  routine = Urgency { name: "routine", reading_minutes: 30, target_minutes: 240 }
  plan = Plan {
    ..day_plan("2027-04-05", [ana, ben], site_zone: "UTC"),
    scans: [Scan { urgencies: [stat, routine] }],
  }

  expected = """
    Harbor, CT head, routine (30m to read, target 4h)
    covered 0m, fragile 11h 1s, uncovered 12h 59m 59s
    from                       before                     length      cover      depends on
    2027-04-05T00:00:00+00:00  2027-04-05T04:30:00+00:00  4h 30m      uncovered
    2027-04-05T04:30:00+00:00  2027-04-05T15:30:01+00:00  11h 1s      fragile    Ben
    2027-04-05T15:30:01+00:00  2027-04-06T00:00:00+00:00  8h 29m 59s  uncovered

    """
  expect_report("gaps --urgency routine", plan, 1, expected)
}

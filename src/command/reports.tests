// What `gaps` and `map` print.
import server/scenarios { CommandResult, run_command }
import ../main { expect_report, with_tool }
import ../sample_plans {
  Approval, Pattern, Plan, Reader, Scan, Urgency, day_plan, edited, example, once, stat,
}

// On 15 March, Ben's approval has run out. Cleo is on call from 03:00 to 18:00 by Harbor's clock,
// and needs 50 minutes. Ana works from 08:00 to 18:00, and needs 20.
test "gaps lists the uncovered and the fragile spans" with scenarios {
  expected = """
    Harbor, CT head, stat (20m to read, target 1h)
    covered 9h 50m 1s, fragile 5h, uncovered 9h 9m 59s
    from                       before                     length      cover      depends on
    2027-03-15T00:00:00-04:00  2027-03-15T02:50:00-04:00  2h 50m      uncovered
    2027-03-15T02:50:00-04:00  2027-03-15T07:20:00-04:00  4h 30m      fragile    Cleo Shah
    2027-03-15T17:10:01-04:00  2027-03-15T17:40:01-04:00  30m         fragile    Ana Ruiz
    2027-03-15T17:40:01-04:00  2027-03-16T00:00:00-04:00  6h 19m 59s  uncovered

    """
  with_tool(() => {
    expect run_command("gaps - --urgency stat", input: edited(example, "2027-03-12", "2027-03-15"))
      == CommandResult { exit_code: 1, stdout: expected }
  })
}

test "map names the first reader, even one who is late" with scenarios {
  expected = """
    Harbor, CT head, stat (20m to read, target 1h)
    covered 9h 50m 1s, fragile 5h, uncovered 9h 9m 59s
    from                       before                     cover      first reader        turnaround
    2027-03-15T00:00:00-04:00  2027-03-15T02:50:00-04:00  uncovered  Cleo Shah (backup)  3h 50m down to 1h 1s
    2027-03-15T02:50:00-04:00  2027-03-15T07:20:00-04:00  fragile    Cleo Shah (backup)  1h down to 50m
    2027-03-15T07:20:00-04:00  2027-03-15T07:30:00-04:00  covered    Cleo Shah (backup)  50m
    2027-03-15T07:30:00-04:00  2027-03-15T17:10:01-04:00  covered    Ana Ruiz            50m down to 20m
    2027-03-15T17:10:01-04:00  2027-03-15T17:40:01-04:00  fragile    Ana Ruiz            20m
    2027-03-15T17:40:01-04:00  2027-03-16T00:00:00-04:00  uncovered  Ana Ruiz            14h 39m 59s down to 8h 20m 1s

    """
  with_tool(() => {
    expect run_command("map - --urgency stat", input: edited(example, "2027-03-12", "2027-03-15"))
      == CommandResult { exit_code: 1, stdout: expected }
  })
}

test "map says how far it looked when it finds nobody" with scenarios {
  with_tool(() => {
    result = run_command("map - --urgency stat", input: edited(example, `: "neuro"`, `: "heart"`))
    expect result.stdout.ends_with("uncovered  nobody        unread at 2027-03-31T00:00:00-04:00\n")
  })
}

test "a tie goes to the first who is on shift, and with no look-ahead nobody is found late"
    with scenarios {
  morning = once("2027-04-05", "00:00", "12:00")
  readers: List<Reader> = [
    Reader { name: "Ana", zone: "UTC", backup: [morning.with_call_out(0)] },
    Reader { name: "Cleo", zone: "UTC", shifts: [morning] },
    Reader { name: "Ben", zone: "UTC", shifts: [morning] },
    Reader { name: "Dev", zone: "UTC", shifts: [once("2027-04-06", "08:00", "16:00")] },
  ]
  plan = Plan { ..day_plan("2027-04-05", readers, site_zone: "UTC"), look_ahead_days: 0 }
  expected = """
    Harbor, CT head, stat (20m to read, target 1h)
    covered 11h 40m 1s, fragile 0m, uncovered 12h 19m 59s
    from                       before                     cover      first reader  turnaround
    2027-04-05T00:00:00+00:00  2027-04-05T11:40:01+00:00  covered    Cleo          20m
    2027-04-05T11:40:01+00:00  2027-04-06T00:00:00+00:00  uncovered  nobody        unread at 2027-04-06T01:00:00+00:00

    """
  expect_report("map", plan, 1, expected)
}

test "a reading may cross into a renewal, unless a day lies between" with scenarios {
  expiring = Approval { through: "2027-04-05" }
  ana = Reader {
    name: "Ana",
    zone: "UTC",
    approvals: [expiring, Approval { from: "2027-04-06" }],
    shifts: [once("2027-04-05", "20:00", "04:00")],
  }

  ben = Reader { ..ana, name: "Ben", approvals: [expiring, Approval { from: "2027-04-07" }] }
  expected = """
    Harbor, CT head, stat (20m to read, target 1h)
    covered 4h 20m 1s, fragile 19m 59s, uncovered 19h 20m
    from                       before                     length   cover      depends on
    2027-04-05T00:00:00+00:00  2027-04-05T19:20:00+00:00  19h 20m  uncovered
    2027-04-05T23:40:01+00:00  2027-04-06T00:00:00+00:00  19m 59s  fragile    Ana

    """
  expect_report("gaps", day_plan("2027-04-05", [ana, ben], site_zone: "UTC"), 1, expected)
}

test "a shift that's limited to one urgency doesn't count for another" with scenarios {
  stat_only = Pattern { ..once("2027-04-05", "00:00", "00:00"), urgencies: ["stat"] }
  ana = Reader { name: "Ana", zone: "UTC", shifts: [stat_only] }
  ben = Reader { name: "Ben", zone: "UTC", shifts: [once("2027-04-05", "08:00", "16:00")] }
  routine = Urgency { name: "routine", reading_minutes: 30, target_minutes: 240 }
  plan = Plan {
    ..day_plan("2027-04-05", [ana, ben], site_zone: "UTC"),
    scans: [Scan { urgencies: [stat, routine] }],
  }

  expected = """
    Harbor, CT head, routine (30m to read, target 4h)
    covered 0m, fragile 11h 1s, uncovered 12h 59m 59s
    from                       before                     length      cover      depends on
    2027-04-05T00:00:00+00:00  2027-04-05T04:30:00+00:00  4h 30m      uncovered
    2027-04-05T04:30:00+00:00  2027-04-05T15:30:01+00:00  11h 1s      fragile    Ben
    2027-04-05T15:30:01+00:00  2027-04-06T00:00:00+00:00  8h 29m 59s  uncovered

    """
  expect_report("gaps --urgency routine", plan, 1, expected)
}

test "a name can't put its own lines or escapes in a report" with scenarios {
  command = each("gaps", "map")
  name = each("Harbor", "CT head", "stat", "Ana Ruiz")
  with_tool(() => {
    printed = run_command("{command} -", input: edited(example, name, `a\n\u001bz`)).stdout
    expect printed.contains("a\u{fffd}\u{fffd}z") and not printed.contains("\u{1b}")
  })
}

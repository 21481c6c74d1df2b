// `except` dates and leave: what they cancel, and the slips in them that are refused.
import server/scenarios
import ../main { expect_refusal, expect_report }
import ../sample_plans {
  Pattern, Reader, daily, dates, day, day_plan, days, nights, period_plan, weekdays,
}

const weekends = Pattern { start: "17:00", end: "08:00", days: ["fri"], ends_days_later: 3 }

test "one list of `except` dates can go on all of a reader's patterns" with scenarios {
  hours = days.excepting(["2027-01-12", "2027-01-16", "2027-07-31"])
  ana = Reader {
    name: "Ana",
    zone: "US/Eastern",
    shifts: [Pattern { ..hours, through: "2027-06-30", days: weekdays }],
    backup: [Pattern { ..hours, from: "2027-07-01", through: "2027-07-31", call_out_minutes: 15 }],
  }

  ben = Reader { name: "Ben", zone: "UTC", shifts: [daily("01:00", "13:00")] }
  expected = """
    Harbor, CT head, stat (20m to read, target 1h)
    covered 0m, fragile 12h 20m 1s, uncovered 11h 39m 59s
    from                       before                     length       cover      depends on
    2027-01-12T00:00:00-05:00  2027-01-12T07:40:01-05:00  7h 40m 1s    fragile    Ben
    2027-01-12T07:40:01-05:00  2027-01-12T19:20:00-05:00  11h 39m 59s  uncovered
    2027-01-12T19:20:00-05:00  2027-01-13T00:00:00-05:00  4h 40m       fragile    Ben

    """
  expect_report("gaps", day_plan("2027-01-12", [ana, ben]), 1, expected)
}

test "a day off with the wrong year is refused" with scenarios {
  ana = Reader { name: "Ana", shifts: [days.excepting(["2026-01-12"])] }
  expect_refusal(
    day_plan("2027-01-12", [ana, Reader { name: "Ben", shifts: [nights] }]),
    "Ana: the `except` date 2026-01-12 is outside `from` to `through` of all their patterns",
  )
}

fn inside_shift(date: Str, start: Str) -> Text {
  "Ana: the `except` date {date} is in the middle of a shift, but `except` cancels only a shift "
    + "that starts on that date. This one starts on {start}"
}

test "a day off in the middle of a long shift is refused" with scenarios {
  date = each("2027-01-16", "2027-01-17")
  ana = Reader { name: "Ana", shifts: [weekends.excepting([date])] }
  expect_refusal(day_plan("2027-01-16", [ana]), inside_shift(date, "2027-01-15"))
}

test "a day off in the middle of backup hours is refused, even far from the period" with scenarios {
  on_call = weekends.excepting(["2027-06-13"]).with_call_out(15)
  ana = Reader { name: "Ana", shifts: [days], backup: [on_call] }
  expect_refusal(day_plan("2027-01-12", [ana]), inside_shift("2027-06-13", "2027-06-11"))
}

test "the middle of a long shift may be excepted if its start is too" with scenarios {
  ana = Reader {
    name: "Ana",
    shifts: [weekends.excepting(["2027-01-17", "2027-01-16", "2027-01-15"])],
  }

  expected = """
    Harbor, CT head, stat (20m to read, target 1h)
    covered 0m, fragile 0m, uncovered 24h
    from                       before                     length  cover      depends on
    2027-01-16T00:00:00-05:00  2027-01-17T00:00:00-05:00  24h     uncovered

    """
  expect_report("gaps", day_plan("2027-01-16", [ana]), 1, expected)
}

test "the date on which a long shift ends may be excepted, and cancels nothing" with scenarios {
  ana = Reader { name: "Ana", shifts: [weekends.excepting(["2027-01-18"])] }
  expected = """
    Harbor, CT head, stat (20m to read, target 1h)
    covered 0m, fragile 7h 40m 1s, uncovered 16h 19m 59s
    from                       before                     length       cover      depends on
    2027-01-18T00:00:00-05:00  2027-01-18T07:40:01-05:00  7h 40m 1s    fragile    Ana
    2027-01-18T07:40:01-05:00  2027-01-19T00:00:00-05:00  16h 19m 59s  uncovered

    """
  expect_report("gaps", day_plan("2027-01-18", [ana]), 1, expected)
}

test "leave cancels that reader's shifts from its first date through its last" with scenarios {
  ana = Reader { name: "Ana", shifts: [days], leave: [dates("2027-01-12", "2027-01-13")] }
  ben = Reader { name: "Ben", shifts: [days], leave: [] }
  expected = """
    Harbor, CT head, stat (20m to read, target 1h)
    covered 24h 40m 2s, fragile 24h 40m 2s, uncovered 46h 39m 56s
    from                       before                     length       cover      depends on
    2027-01-11T00:00:00-05:00  2027-01-11T07:20:00-05:00  7h 20m       uncovered
    2027-01-11T19:40:01-05:00  2027-01-12T07:20:00-05:00  11h 39m 59s  uncovered
    2027-01-12T07:20:00-05:00  2027-01-12T19:40:01-05:00  12h 20m 1s   fragile    Ben
    2027-01-12T19:40:01-05:00  2027-01-13T07:20:00-05:00  11h 39m 59s  uncovered
    2027-01-13T07:20:00-05:00  2027-01-13T19:40:01-05:00  12h 20m 1s   fragile    Ben
    2027-01-13T19:40:01-05:00  2027-01-14T07:20:00-05:00  11h 39m 59s  uncovered
    2027-01-14T19:40:01-05:00  2027-01-15T00:00:00-05:00  4h 19m 59s   uncovered

    """
  expect_report("gaps", period_plan("2027-01-11", "2027-01-14", [ana, ben]), 1, expected)
}

test "leave cancels hours on call too, but not the night that runs into it" with scenarios {
  ana = Reader {
    name: "Ana",
    shifts: [daily("08:00", "16:00")],
    backup: [daily("20:00", "06:00").with_call_out(15)],
    leave: [day("2027-01-12")],
  }

  expected = """
    Harbor, CT head, stat (20m to read, target 1h)
    covered 0m, fragile 18h 10m 2s, uncovered 29h 49m 58s
    from                       before                     cover      first reader  turnaround
    2027-01-12T00:00:00-05:00  2027-01-12T05:25:01-05:00  fragile    Ana (backup)  35m
    2027-01-12T05:25:01-05:00  2027-01-13T07:20:00-05:00  uncovered  Ana           26h 54m 59s down to 1h 1s
    2027-01-13T07:20:00-05:00  2027-01-13T15:40:01-05:00  fragile    Ana           1h down to 20m
    2027-01-13T15:40:01-05:00  2027-01-13T19:35:00-05:00  uncovered  Ana (backup)  4h 54m 59s down to 1h 1s
    2027-01-13T19:35:00-05:00  2027-01-14T00:00:00-05:00  fragile    Ana (backup)  1h down to 35m

    """
  expect_report("map", period_plan("2027-01-12", "2027-01-13", [ana]), 1, expected)
}

test "leave is on the reader's own calendar" with scenarios {
  ben = Reader {
    name: "Ben",
    zone: "Australia/Sydney",
    shifts: [daily("08:00", "14:00")],
    leave: [day("2027-01-12")],
  }

  expected = """
    Harbor, CT head, stat (20m to read, target 1h)
    covered 0m, fragile 6h 20m 1s, uncovered 41h 39m 59s
    from                       before                     length      cover      depends on
    2027-01-11T00:00:00-05:00  2027-01-12T15:20:00-05:00  39h 20m     uncovered
    2027-01-12T15:20:00-05:00  2027-01-12T21:40:01-05:00  6h 20m 1s   fragile    Ben
    2027-01-12T21:40:01-05:00  2027-01-13T00:00:00-05:00  2h 19m 59s  uncovered

    """
  expect_report("gaps", period_plan("2027-01-11", "2027-01-12", [ben]), 1, expected)
}

test "approvals asks for no dates on which a reader is on leave" with scenarios {
  ana = Reader {
    name: "Ana",
    approvals: [],
    shifts: [days],
    leave: [dates("2027-01-10", "2027-01-20")],
  }

  ben = Reader { ..ana, name: "Ben", leave: [dates("2027-01-11", "2027-01-12")] }
  expected = """
    Harbor
    covered 0m, fragile 0m, uncovered 96h
    reader  approval  from        through     uncovered left  fragile left
    Ben     new       2027-01-13  2027-01-14  71h 19m 58s     24h 40m 2s
    still uncovered: CT head, stat, 71h 19m 58s

    """
  expect_report("approvals", period_plan("2027-01-11", "2027-01-14", [ana, ben]), 1, expected)
}

test "leave may overlap, come in any order, and run beyond the patterns" with scenarios {
  ana = Reader {
    name: "Ana",
    shifts: [days.excepting(["2027-12-26", "2027-12-29"])],
    leave: [
      dates("2027-12-29", "2028-01-09"),
      dates("2027-12-28", "2027-12-30"),
      dates("2027-07-01", "2027-07-14"),
    ],
  }

  expected = """
    Harbor, CT head, stat (20m to read, target 1h)
    covered 0m, fragile 12h 20m 1s, uncovered 131h 39m 59s
    from                       before                     length        cover      depends on
    2027-12-26T00:00:00-05:00  2027-12-27T07:20:00-05:00  31h 20m       uncovered
    2027-12-27T07:20:00-05:00  2027-12-27T19:40:01-05:00  12h 20m 1s    fragile    Ana
    2027-12-27T19:40:01-05:00  2028-01-01T00:00:00-05:00  100h 19m 59s  uncovered

    """
  expect_report("gaps", period_plan("2027-12-26", "2027-12-31", [ana]), 1, expected)
}

test "leave may last to the end of the calendar" with scenarios {
  ana = Reader { name: "Ana", shifts: [days], leave: [dates("2027-01-12", "9999-12-31")] }
  expected = """
    Harbor, CT head, stat (20m to read, target 1h)
    covered 0m, fragile 12h 20m 1s, uncovered 35h 39m 59s
    from                       before                     length       cover      depends on
    2027-01-11T00:00:00-05:00  2027-01-11T07:20:00-05:00  7h 20m       uncovered
    2027-01-11T07:20:00-05:00  2027-01-11T19:40:01-05:00  12h 20m 1s   fragile    Ana
    2027-01-11T19:40:01-05:00  2027-01-13T00:00:00-05:00  28h 19m 59s  uncovered

    """
  expect_report("gaps", period_plan("2027-01-11", "2027-01-12", [ana]), 1, expected)
}

test "leave whose dates are backwards is refused" with scenarios {
  ana = Reader { name: "Ana", shifts: [days], leave: [dates("2027-01-13", "2027-01-12")] }
  expect_refusal(
    period_plan("2027-01-11", "2027-01-14", [ana]),
    "\"readers[0].leave[0]\": `through` is before `from`",
  )
}

test "leave with the wrong year is refused" with scenarios {
  ana = Reader {
    name: "Ana",
    shifts: [days],
    leave: [day("2027-01-11"), dates("2026-01-12", "2026-01-13")],
  }

  expect_refusal(
    period_plan("2027-01-11", "2027-01-14", [ana]),
    "Ana: the `leave` from 2026-01-12 is outside `from` to `through` of all their patterns",
  )
}

test "leave that begins in the middle of a long shift, or of backup hours, is refused"
    with scenarios {
  from = each("2027-01-16", "2027-01-17")
  working = each(
    Reader { name: "Ana", shifts: [weekends] },
    Reader { name: "Ana", shifts: [days], backup: [weekends.with_call_out(15)] },
  )
  ana = Reader { ..working, leave: [dates(from, "2027-01-31")] }
  message = "Ana: the `leave` from {from} begins in the middle of a shift, but leave cancels only "
    + "a shift that starts on one of its dates. This one starts on 2027-01-15"
  expect_refusal(day_plan(each("2027-01-17", "2027-07-06"), [ana]), message)
}

test "either leave or `except` may cancel the long shift that the other falls in" with scenarios {
  from_saturday = dates("2027-01-16", "2027-01-31")
  until_friday = dates("2027-01-11", "2027-01-15")
  ana = each(
    Reader { name: "Ana", shifts: [weekends.excepting(["2027-01-15"])], leave: [from_saturday] },
    Reader { name: "Ana", shifts: [weekends.excepting(["2027-01-16"])], leave: [until_friday] },
    Reader { name: "Ana", shifts: [weekends], leave: [from_saturday, day("2027-01-15")] },
  )
  expected = """
    Harbor, CT head, stat (20m to read, target 1h)
    covered 0m, fragile 0m, uncovered 24h
    from                       before                     length  cover      depends on
    2027-01-16T00:00:00-05:00  2027-01-17T00:00:00-05:00  24h     uncovered

    """
  expect_report("gaps", day_plan("2027-01-16", [ana]), 1, expected)
}

test "a long shift that ends on the first date of leave keeps its hours" with scenarios {
  ana = Reader { name: "Ana", shifts: [weekends], leave: [dates("2027-01-18", "2027-01-31")] }
  expected = """
    Harbor, CT head, stat (20m to read, target 1h)
    covered 0m, fragile 7h 40m 1s, uncovered 16h 19m 59s
    from                       before                     length       cover      depends on
    2027-01-18T00:00:00-05:00  2027-01-18T07:40:01-05:00  7h 40m 1s    fragile    Ana
    2027-01-18T07:40:01-05:00  2027-01-19T00:00:00-05:00  16h 19m 59s  uncovered

    """
  expect_report("gaps", day_plan("2027-01-18", [ana]), 1, expected)
}

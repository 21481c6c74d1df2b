// Time zones, and the changes of their clocks.
import server/scenarios { run_command }
import ../main { expect_refusal, expect_report, with_tool }
import ../sample_plans { Reader, day_plan, days, example, nights, once }

test "each site's times are printed on its own clock" with scenarios {
  command = each("gaps", "map")
  with_tool(() => {
    (harbor, rest) = run_command("{command} plan").stdout.cut_text("Lakeside")
    lakeside = rest else panic("Lakeside is reported")
    expect harbor.contains("-04:00") and not harbor.contains("-06:00")
    expect lakeside.contains("-06:00") and not lakeside.contains("-04:00")
  })
}

test "a handover in the hour that repeats leaves that hour with nobody" with scenarios {
  ana = Reader { name: "Ana", shifts: [once("2027-11-06", "17:00", "01:00")] }
  ben = Reader { name: "Ben", shifts: [once("2027-11-07", "01:00", "09:00")] }
  expected = """
    Harbor, CT head, stat (20m to read, target 1h)
    covered 0m, fragile 9h 2s, uncovered 15h 59m 58s
    from                       before                     length       cover      depends on
    2027-11-07T00:00:00-04:00  2027-11-07T00:40:01-04:00  40m 1s       fragile    Ana
    2027-11-07T00:40:01-04:00  2027-11-07T01:20:00-04:00  39m 59s      uncovered
    2027-11-07T01:20:00-04:00  2027-11-07T08:40:01-05:00  8h 20m 1s    fragile    Ben
    2027-11-07T08:40:01-05:00  2027-11-08T00:00:00-05:00  15h 19m 59s  uncovered

    """
  expect_report("gaps", day_plan("2027-11-07", [ana, ben]), 1, expected)
}

test "a shift whose start the clocks skip begins when they jump" with scenarios {
  ana = Reader { name: "Ana", shifts: [once("2027-03-14", "02:30", "10:00")] }
  expected = """
    Harbor, CT head, stat (20m to read, target 1h)
    covered 0m, fragile 7h 20m 1s, uncovered 15h 39m 59s
    from                       before                     length       cover      depends on
    2027-03-14T00:00:00-05:00  2027-03-14T01:20:00-05:00  1h 20m       uncovered
    2027-03-14T01:20:00-05:00  2027-03-14T09:40:01-04:00  7h 20m 1s    fragile    Ana
    2027-03-14T09:40:01-04:00  2027-03-15T00:00:00-04:00  14h 19m 59s  uncovered

    """
  expect_report("gaps", day_plan("2027-03-14", [ana]), 1, expected)
}

test "a zone that's given by its letters is refused" with scenarios {
  zone = each("EST", "GMT", "CET", "EST5EDT", "Japan")
  reason = "the time zone \"{zone}\" isn't accepted. Use a place, such as America/New_York"
  ana = Reader { name: "Ana", zone, shifts: [days] }
  ben = Reader { name: "Ben", shifts: [nights] }
  expect_refusal(day_plan("2027-07-06", [ana, ben]), "Ana: {reason}")

  cleo = Reader { name: "Cleo", zone: "Europe/London", shifts: [days] }
  expect_refusal(day_plan("2027-07-06", [cleo], site_zone: zone), "Harbor: {reason}")
}

// What `approvals` prints.
import server/scenarios
import ../main { expect_report }
import ../sample_plans { Approval, Reader, day_plan, once }

test "--extend-only counts an approval whose only date the site skipped" with scenarios {
  zone = "Pacific/Apia"
  ana = Reader {
    name: "Ana",
    zone,
    approvals: [Approval { from: "2011-12-30", through: "2011-12-30" }],
    shifts: [once("2011-12-29", "08:00", "16:00")],
  }

  ben = Reader { name: "Ben", zone, approvals: [], shifts: [once("2011-12-29", "08:00", "20:00")] }
  plan = day_plan("2011-12-29", [ana, ben], site_zone: zone)
  expected = """
    Harbor
    covered 0m, fragile 0m, uncovered 24h
    reader  approval  from        through     uncovered left  fragile left
    Ana     extend    2011-12-29  2011-12-29  15h 39m 59s     8h 20m 1s
    still uncovered: CT head, stat, 15h 39m 59s

    """
  expect_report("approvals --extend-only", plan, 1, expected)
}

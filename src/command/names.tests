// Names that are the same one, typed differently.
import server/scenarios { run_command }
import ../main { expect_refusal, expect_report, with_tool }
import ../sample_plans { Plan, Reader, Scan, daily, day_plan, days }

// They all work the same hours.
fn plan_with_names(names: [Str]) -> Plan {
  day_plan("2027-04-05", names.map(name => Reader { name, shifts: [days] }))
}

test "one person can't pass for two by a Turkish capital" with scenarios {
  (name, again) = each(("Ayşe Yılmaz", "Ayşe YILMAZ"), ("Ali Demir", "Ali DEMİR"))
  expect_refusal(plan_with_names([name, again]), "two readers are named \"{again}\"")
}

test "one person can't pass for two by a control character" with scenarios {
  command = each("gaps", "map", "approvals")
  plan = plan_with_names(["Ana Ruiz", each("Ana Ruiz\u{0}", "Ana Ruiz\u{7f}", "Ana Ruiz\u{9d}")])
  with_tool(() => {
    result = run_command("{command} -", input: plan.source())
    expect result.exit_code == 2 and result.stdout == ""
    expect result.stderr.starts_with(`cover: bad plan: two readers are named "Ana Ruiz`)
  })
}

test "one person can't pass for two by an accent, a space or punctuation" with scenarios {
  (name, again) = each(
    ("Seán O'Neil", "Sean O’Neil"),
    ("A. Ruiz", "A.Ruiz"),
    ("Νίκος", "ΝΙΚΟΣ"),
    ("山田 太郎", "山田太郎"),
  )
  expect_refusal(plan_with_names([name, again]), "two readers are named \"{again}\"")
}

test "a name that's only a blank Braille cell is refused" with scenarios {
  expect_refusal(plan_with_names(["\u{2800}"]), `"readers[0].name": can't be blank`)
}

test "a symbol tells scans apart, and a digit readers, and both are printed as typed"
    with scenarios {
  readers: List<Reader> = [
    Reader { name: "Seán O'Neil", zone: "UTC", shifts: [days] },
    Reader { name: "Seán O'Neil 2", zone: "UTC", shifts: [daily("08:00", "12:00")] },
  ]
  scans = ["CT C+", "CT C-"]
  plan = Plan {
    ..day_plan("2027-04-05", readers, site_zone: "UTC"),
    scans: scans.map(name => Scan { name }),
  }

  blocks = scans.map(scan => """
    Harbor, {scan}, stat (20m to read, target 1h)
    covered 4h 20m 1s, fragile 8h, uncovered 11h 39m 59s
    from                       before                     length      cover      depends on
    2027-04-05T00:00:00+00:00  2027-04-05T07:20:00+00:00  7h 20m      uncovered
    2027-04-05T11:40:01+00:00  2027-04-05T19:40:01+00:00  8h          fragile    Seán O'Neil
    2027-04-05T19:40:01+00:00  2027-04-06T00:00:00+00:00  4h 19m 59s  uncovered

    """)
  expect_report("gaps", plan, 1, blocks.join("\n"))
}

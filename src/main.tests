// These tests, and those in command/, run the real main on a simulated machine.
import json
import random { Rng }
import time { Date }
import server/scenarios { CommandResult, run_command, start_command, write_file }
import ./advice_model
import ./draw
import ./plan_model { Approval, Group, Section }
import ./report_model
import ./sample_plans

const example: Str = embed "../examples/group.json"

pub fn with_tool(scene: fn()) {
  scenarios.run(main, autostart: false, files: [("plan", example)], scene)
}

pub fn refused(message: Str) -> CommandResult {
  CommandResult { exit_code: 2, stderr: "cover: {message}\n" }
}

// `command` may have options after its name.
pub fn expect_report(command: Str, written: sample_plans.Plan, exit_code: u8, stdout: Str) {
  with_tool(() => {
    expect run_command("{command} -", input: written.source())
      == CommandResult { exit_code, stdout }
  })
}

// Every command has to refuse the plan, whatever its options.
pub fn expect_refusal(written: sample_plans.Plan, message: Str) {
  with_tool(() => {
    for command in ["gaps -", "map - --urgency stat", "approvals -"] {
      expect run_command(command, input: written.source()) == refused("bad plan: {message}")
    }
  })
}

// On 15 March, Ben's approval has run out. Cleo is on call from 03:00 to 18:00 by Harbor's clock,
// and needs 50 minutes. Ana works from 08:00 to 18:00, and needs 20.
test "gaps lists the uncovered and the fragile spans" with scenarios {
  expected = """
    Harbor, CT head, stat (20m to read, target 1h)
    covered 9h 50m 1s, fragile 5h, uncovered 9h 9m 59s
    from                       before                     length      cover      depends on
    2027-03-15T00:00:00-04:00  2027-03-15T02:50:00-04:00  2h 50m      uncovered
    2027-03-15T02:50:00-04:00  2027-03-15T07:20:00-04:00  4h 30m      fragile    Cleo Shah
    2027-03-15T17:10:01-04:00  2027-03-15T17:40:01-04:00  30m         fragile    Ana Ruiz
    2027-03-15T17:40:01-04:00  2027-03-16T00:00:00-04:00  6h 19m 59s  uncovered

    """
  with_tool(() => {
    expect run_command("gaps - --urgency stat", input: example.replace("2027-03-12", "2027-03-15"))
      == CommandResult { exit_code: 1, stdout: expected }
  })
}

test "map names the first reader, even one who is late" with scenarios {
  expected = """
    Harbor, CT head, stat (20m to read, target 1h)
    covered 9h 50m 1s, fragile 5h, uncovered 9h 9m 59s
    from                       before                     cover      first reader        turnaround
    2027-03-15T00:00:00-04:00  2027-03-15T02:50:00-04:00  uncovered  Cleo Shah (backup)  3h 50m down to 1h 1s
    2027-03-15T02:50:00-04:00  2027-03-15T07:20:00-04:00  fragile    Cleo Shah (backup)  1h down to 50m
    2027-03-15T07:20:00-04:00  2027-03-15T07:30:00-04:00  covered    Cleo Shah (backup)  50m
    2027-03-15T07:30:00-04:00  2027-03-15T17:10:01-04:00  covered    Ana Ruiz            50m down to 20m
    2027-03-15T17:10:01-04:00  2027-03-15T17:40:01-04:00  fragile    Ana Ruiz            20m
    2027-03-15T17:40:01-04:00  2027-03-16T00:00:00-04:00  uncovered  Ana Ruiz            14h 39m 59s down to 8h 20m 1s

    """
  with_tool(() => {
    expect run_command("map - --urgency stat", input: example.replace("2027-03-12", "2027-03-15"))
      == CommandResult { exit_code: 1, stdout: expected }
  })
}

test "map says how far it looked when it finds nobody" with scenarios {
  with_tool(() => {
    result = run_command("map - --urgency stat", input: example.replace(`: "neuro"`, `: "heart"`))
    expect result.stdout.ends_with("uncovered  nobody        unread at 2027-03-31T00:00:00-04:00\n")
  })
}

test "the exit code is 0 if no arrival is uncovered" with scenarios {
  expected =
    "Harbor, CT head, routine (30m to read, target 24h)\ncovered 95h, fragile 0m, uncovered 0m\n"
  with_tool(() => {
    expect run_command("gaps plan --urgency routine").exit_code == 0
    expect run_command(
      "gaps - --urgency routine",
      input: example.replace("2027-03-14", "9999-12-31"),
    ) == CommandResult { stdout: expected }
  })
}

test "the exit code is 1 if an earlier scan is uncovered, though the last isn't" with scenarios {
  with_tool(() => {
    expect run_command("gaps plan --scan 'CT head' --urgency routine").exit_code == 0
    expect run_command("gaps plan --scan 'CT head'").exit_code == 1
  })
}

test "each site's times are printed on its own clock" with scenarios {
  command = each("gaps", "map")
  with_tool(() => {
    (harbor, rest) = run_command("{command} plan").stdout.cut_text("Lakeside")
    lakeside = rest else panic("Lakeside is reported")
    expect harbor.contains("-04:00") and not harbor.contains("-06:00")
    expect lakeside.contains("-06:00") and not lakeside.contains("-04:00")
  })
}

test "a name can't put its own lines or escapes in a report" with scenarios {
  command = each("gaps", "map")
  name = each("Harbor", "CT head", "stat", "Ana Ruiz")
  with_tool(() => {
    printed = run_command("{command} -", input: example.replace(name, `a\n\u001bz`)).stdout
    expect printed.contains("a\u{fffd}\u{fffd}z") and not printed.contains("\u{1b}")
  })
}

test "options choose among the sites and scans" with scenarios {
  with_tool(() => {
    expect run_command("gaps plan").stdout.count("to read") == 4
    expect run_command("gaps plan --site Lakeside").stdout.count("to read") == 1
    expect run_command("gaps plan --scan 'CT head'").stdout.count("to read") == 2
    expect run_command("gaps plan --site Lakeside --urgency stat")
      == refused("no scan in the plan matches those options")
  })
}

test "an unknown option is refused" with scenarios {
  with_tool(() => {
    result = run_command("gaps plan --sight Harbor")
    expect result.exit_code == 2 and result.stdout == "" and result.stderr.contains("--sight")
  })
}

test "an option that's given twice is refused" with scenarios {
  command = each("gaps", "map", "approvals")
  (option, one, another) = each(
    ("--site", "Harbor", "Lakeside"),
    ("--scan", "'CT head'", "'Chest X-ray'"),
    ("--urgency", "stat", "routine"),
  )
  with_tool(() => {
    result = run_command("{command} plan {option} {one} {option} {another}")
    expect result.exit_code == 2 and result.stdout == ""
    expect result.stderr.contains("{option} was given twice")
  })
}

test "a flag that's given twice is refused" with scenarios {
  with_tool(() => {
    result = run_command("approvals plan --extend-only --extend-only")
    expect result.exit_code == 2 and result.stdout == ""
    expect result.stderr.contains("--extend-only was given twice")
  })
}

test "a plan that can't be read is refused" with scenarios {
  with_tool(() => {
    expect run_command("gaps x") == refused(`"x": no such file or folder`)
    expect run_command("gaps -", input: "\{")
      == refused("bad plan: must be JSON, but ends too soon")

    write_file("binary", [0xff])
    expect run_command("gaps binary") == refused("the plan isn't UTF-8")
  })
}

test "only approvals takes --extend-only, and only once" with scenarios {
  command = each("gaps plan", "map plan", "approvals plan --extend-only")
  with_tool(() => {
    result = run_command("{command} --extend-only")
    expect result.exit_code == 2 and result.stdout == "" and result.stderr.contains("--extend-only")
  })
}

test "lost output has its own exit code" with scenarios {
  command = each("gaps", "approvals")
  with_tool(() => {
    process = start_command("{command} plan")
    process.close_output()
    expect process.wait_for_exit(1m) == 3
  })
}

// Some options that match a scan, and the sections that they choose.
fn drawn_options(edit rng: Rng, group: Group) -> (Text, List<Section>) {
  var sections = group.sections(), options = ""
  chosen = draw.one_of(edit rng, sections)
  if rng.chance(0.3) {
    options.add(" --site {chosen.site.name}")
    sections.retain(section => section.site == chosen.site)
  }

  if rng.chance(0.5) {
    options.add(" --scan {chosen.kind.name}")
    sections.retain(section => section.kind == chosen.kind)
  }

  if rng.chance(0.5) {
    options.add(" --urgency {chosen.urgency.name}")
    sections.retain(section => section.urgency.name == chosen.urgency.name)
  }

  (options, sections)
}

test "both reports of a drawn plan, and their exit codes, agree with the model" (seed: Int)
    with scenarios {
  var rng = random.new(seed)
  group = draw.group(edit rng)
  (options, sections) = drawn_options(edit rng, group)
  with_tool(() => {
    gaps = run_command("gaps -{options}", input: json.encode(group))
    map = run_command("map -{options}", input: json.encode(group))
    gap_sections = gaps.stdout.split_text("\n\n").list()
    map_sections = map.stdout.split_text("\n\n").list()
    expect gap_sections.size == sections.size and map_sections.size == sections.size

    var exit_code = 0
    for at, section in sections {
      answers = group.answers(section)
      report_model.expect_gaps(gap_sections[at], section, answers)
      report_model.expect_map(map_sections[at], section, answers, group.horizon())
      if answers.any(answer => answer.in_time.is_empty()) { exit_code = 1 }
    }

    for result in [gaps, map] { expect result.exit_code == exit_code and result.stderr == "" }
  })
}

// Without some of their approvals, more readers are worth listing, and more are new.
fn group_with_lapses(edit rng: Rng) -> Group {
  var group = draw.group(edit rng)
  for edit person in group.readers { person.approvals.retain(_ => rng.chance(0.4)) }
  group
}

test "the approvals for a drawn plan agree with the model" (seed: Int, extend_only: Bool)
    with scenarios {
  set_time_limit(120s)
  var rng = random.new(seed)
  group = group_with_lapses(edit rng)
  (options, sections) = drawn_options(edit rng, group)
  flag = if extend_only { " --extend-only" } else { "" }
  with_tool(() => {
    result = run_command("approvals -{options}{flag}", input: json.encode(group))
    expect result.stdout.split_text("\n\n").map(block => report_model.cells(block))
      == sections
        .chunks_by(section => section.site.name)
        .map(chosen => advice_model.block(group, chosen, extend_only))
    expect result.exit_code == run_command("gaps -{options}", input: json.encode(group)).exit_code
    expect result.stderr == ""
  })
}

fn seconds_of(length: Str) -> Int {
  length.words().list().sum(part => {
    count = part[..part.size - 1].to_int() else panic("a number")
    count * if part.ends_with("h") { 3600 } else if part.ends_with("m") { 60 } else { 1 }
  })
}

// The uncovered and the fragile time at a site, added up from what `gaps` prints.
fn left_by_gaps(group: Group, site: Str) -> (Int, Int) {
  printed = run_command("gaps - --site {site}", input: json.encode(group)).stdout
  totals = printed.split_text("\n\n").map(section => section.lines()[1].split_text(", ").list())
  (
    totals.sum(parts => seconds_of(parts[2].trim_prefix("uncovered "))),
    totals.sum(parts => seconds_of(parts[1].trim_prefix("fragile "))),
  )
}

fn date_of(text: Str) -> Date { Date.parse(text) else panic("a valid date") }

test "gaps bears out each row that's added to the plan, and then no approval helps" (seed: Int)
    with scenarios {
  var rng = random.new(seed)
  written = group_with_lapses(edit rng)
  with_tool(() => {
    var group = copy written
    for block in run_command("approvals -", input: json.encode(group)).stdout.split_text("\n\n") {
      lines = report_model.cells(block)
      site = lines[0][0]
      var left = left_by_gaps(group, site)
      for row in lines.filter(cells => cells.size == 6 and cells[0] != "reader") {
        id = group.readers.find_where(person => person.name == row[0]) else panic("a reader")
        group.readers[id].approvals.push(Approval {
          site,
          from: date_of(row[2]),
          through: date_of(row[3]),
        })

        said = (seconds_of(row[4]), seconds_of(row[5]))
        expect said < left
        left = left_by_gaps(group, site)
        expect said == left
      }

      var everyone = copy group
      always = Approval { site, from: date_of("0000-01-01"), through: date_of("9999-12-31") }
      for edit person in everyone.readers { person.approvals.push(always) }
      expect left_by_gaps(everyone, site) == left
    }
  })
}

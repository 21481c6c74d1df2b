// Compares what the commands print for drawn plans with the slow models, and with each other.
import json
import random { Rng }
import time { Date }
import server/scenarios { run_command }
import ../advice_model
import ../draw
import ../main { with_tool }
import ../plan_model { Approval, Group, Section }
import ../report_model

// Some options that match a scan, and the sections that they choose.
fn drawn_options(edit rng: Rng, group: Group) -> (Text, List<Section>) {
  var sections = group.sections(), options = ""
  chosen = draw.one_of(edit rng, sections)
  if rng.chance(0.3) {
    options.add(" --site {chosen.site.name}")
    sections.retain(section => section.site == chosen.site)
  }

  if rng.chance(0.5) {
    options.add(" --scan {chosen.kind.name}")
    sections.retain(section => section.kind == chosen.kind)
  }

  if rng.chance(0.5) {
    options.add(" --urgency {chosen.urgency.name}")
    sections.retain(section => section.urgency.name == chosen.urgency.name)
  }

  (options, sections)
}

test "both reports of a drawn plan, and their exit codes, agree with the model" (seed: Int)
    with scenarios {
  var rng = random.new(seed)
  group = draw.group(edit rng)
  (options, sections) = drawn_options(edit rng, group)
  with_tool(() => {
    gaps = run_command("gaps -{options}", input: json.encode(group))
    map = run_command("map -{options}", input: json.encode(group))
    gap_sections = gaps.stdout.split_text("\n\n").list()
    map_sections = map.stdout.split_text("\n\n").list()
    expect gap_sections.size == sections.size and map_sections.size == sections.size

    var exit_code = 0
    for at, section in sections {
      answers = group.answers(section)
      report_model.expect_gaps(gap_sections[at], section, answers)
      report_model.expect_map(map_sections[at], section, answers, group.horizon())
      if answers.any(answer => answer.in_time.is_empty()) { exit_code = 1 }
    }

    for result in [gaps, map] { expect result.exit_code == exit_code and result.stderr == "" }
  })
}

// Without some of their approvals, more readers are worth listing, and more are new.
fn group_with_lapses(edit rng: Rng) -> Group {
  var group = draw.group(edit rng)
  for edit person in group.readers { person.approvals.retain(_ => rng.chance(0.4)) }
  group
}

test "the approvals for a drawn plan agree with the model" (seed: Int, extend_only: Bool)
    with scenarios {
  set_time_limit(120s)
  var rng = random.new(seed)
  group = group_with_lapses(edit rng)
  (options, sections) = drawn_options(edit rng, group)
  flag = if extend_only { " --extend-only" } else { "" }
  with_tool(() => {
    result = run_command("approvals -{options}{flag}", input: json.encode(group))
    expect result.stdout.split_text("\n\n").map(block => report_model.cells(block))
      == sections
        .chunks_by(section => section.site.name)
        .map(chosen => advice_model.block(group, chosen, extend_only))
    expect result.exit_code == run_command("gaps -{options}", input: json.encode(group)).exit_code
    expect result.stderr == ""
  })
}

fn seconds_of(length: Str) -> Int {
  length.words().list().sum(part => {
    count = part[..part.size - 1].to_int() else panic("a number")
    count * if part.ends_with("h") { 3600 } else if part.ends_with("m") { 60 } else { 1 }
  })
}

// The uncovered and the fragile time at a site, added up from what `gaps` prints.
fn left_by_gaps(group: Group, site: Str) -> (Int, Int) {
  printed = run_command("gaps - --site {site}", input: json.encode(group)).stdout
  totals = printed.split_text("\n\n").map(section => section.lines()[1].split_text(", ").list())
  (
    totals.sum(parts => seconds_of(parts[2].trim_prefix("uncovered "))),
    totals.sum(parts => seconds_of(parts[1].trim_prefix("fragile "))),
  )
}

fn date_of(text: Str) -> Date { Date.parse(text) else panic("a valid date") }

test "gaps bears out each row that's added to the plan, and then no approval helps" (seed: Int)
    with scenarios {
  var rng = random.new(seed)
  written = group_with_lapses(edit rng)
  with_tool(() => {
    var group = copy written
    for block in run_command("approvals -", input: json.encode(group)).stdout.split_text("\n\n") {
      lines = report_model.cells(block)
      site = lines[0][0]
      var left = left_by_gaps(group, site)
      for row in lines.filter(cells => cells.size == 6 and cells[0] != "reader") {
        id = group.readers.find_where(person => person.name == row[0]) else panic("a reader")
        group.readers[id].approvals.push(Approval {
          site,
          from: date_of(row[2]),
          through: date_of(row[3]),
        })

        said = (seconds_of(row[4]), seconds_of(row[5]))
        expect said < left
        left = left_by_gaps(group, site)
        expect said == left
      }

      var everyone = copy group
      always = Approval { site, from: date_of("0000-01-01"), through: date_of("9999-12-31") }
      for edit person in everyone.readers { person.approvals.push(always) }
      expect left_by_gaps(everyone, site) == left
    }
  })
}

import random
import ./clock_model
import ./coverage
import ./draw
import ./plan_model { Group, Kind }
import ./sample_plans { edited, example, example_with }

pub fn instant(text: Str) -> Instant { (time.parse(text) else panic("a valid time")).seconds() }

// Why the example is refused once `was` is replaced by `now`.
pub fn refusal(was: Str, now: Str) -> Text {
  _ = parse(edited(example, was, now)) catch e { return e.message }
  "accepted"
}

test "each site has its own midnights and its own scans" {
  plan = parse(example)
  expect plan.sites[0].period
    == Span { from: instant("2027-03-12T05:00:00Z"), until: instant("2027-03-16T04:00:00Z") }
  expect plan.sites[1].period.from == instant("2027-03-12T06:00:00Z")
  expect plan.sites[0].scans.map(scan => scan.urgency) == ["stat", "routine", "urgent"]
  expect plan.sites[1].scans.map(scan => scan.timing) == [Timing { reading: 600, target: 14400 }]
}

test "an approval ends on the site's clock, and a shift on the reader's" {
  ben = parse(example).readers[1]
  expect ben.approvals[0].valid.until == instant("2027-03-15T00:00:00-04:00")
  expect ben.duties[0].shifts[0].until == instant("2027-03-12T19:00:00+11:00")
}

test "each approval is dated by its own site's clock" {
  expect parse(example).readers[1].approvals[1].valid == Span {
    from: instant("2026-01-01T00:00:00-06:00"),
    until: instant("2028-01-01T00:00:00-06:00"),
  }
}

test "a shift keeps its limit to some sites" {
  ana = parse(edited(example, `"18:00"`, `"18:00", "sites": ["Lakeside"]`)).readers[0]
  expect ana.duties[0].sites == ["Lakeside"]
}

// This also gives `stet test --thorough` a sample to damage that has every field.
test "a plan may use all the optional fields together" {
  limits =
    `"except": ["2027-03-13"], "ends_days_later": 1, "sites": ["Harbor"], "urgencies": ["stat"]`
  source = example_with([
    (`"18:00"`, `"07:00", ` + limits),
    (`"Ana Ruiz"`, `"Ana Ruiz", "leave": [{"from": "2027-04-05", "through": "2027-04-18"}]`),
    (`"period"`, `"look_ahead_days": 0, "period"`),
  ])
  expect parse(source).readers[0].duties[0].shifts.map(shift => shift.until)
    == [
      "12T07:00:00-05:00", "13T07:00:00-05:00", "15T07:00:00-04:00", "16T07:00:00-04:00",
      "17T00:00:00-04:00",
    ].map(end => instant("2027-03-{end}"))
}

test "a site keeps the shifts that end before the first site's period begins" {
  ana = parse(edited(example, "America/Chicago", "Asia/Tokyo")).readers[0]
  expect ana.duties[0].shifts[0].until == instant("2027-03-12T08:00:00+09:00")
}

test "a backup keeps its call-out and its limits" {
  duty = parse(example).readers[2].duties[0]
  expect duty.role == :backup(1800) and duty.sites is none and duty.urgencies == ["stat"]
}

test "shifts are followed past the longest target" {
  expect parse(example).horizon == instant("2027-03-31T04:00:00Z")
  expect parse(edited(example, `"period"`, `"look_ahead_days": 0, "period"`)).horizon
    == instant("2027-03-17T04:00:00Z")
}

test "a period that runs off the calendar is refused" {
  expect refusal("2027-03-15", "9999-12-31").ends_with("the years 0 to 9999")
  expect refusal("2027-03-12", "0000-01-01").ends_with("the years 0 to 9999")
  expect refusal("1440", "4294967295").ends_with("the years 0 to 9999")
  expect refusal(`"period"`, `"look_ahead_days": 4294967295, "period"`)
    .ends_with("the years 0 to 9999")
}

test "a period may come within a day of the calendar's ends" {
  expect refusal("2027-03-12", "0000-01-02") == "accepted"

  // The longest target and the look-ahead add 15 days.
  expect refusal("2027-03-15", "9999-12-14") == "accepted"
  expect refusal("2027-03-15", "9999-12-15").ends_with("the years 0 to 9999")
}

test "a period that a site's calendar skips is refused" {
  one_day = example_with([("2027-03-12", "2011-12-30"), ("2027-03-15", "2011-12-30")])
  expect parse(edited(one_day, "America/Chicago", "Pacific/Apia")) fails Invalid {
    message: "Lakeside: its calendar skips the whole period",
  }
}

test "a reader has an approval at a site, even if the site's calendar skips its only date" {
  source = example_with([
    ("America/New_York", "Pacific/Apia"),
    (`"2025-03-15", "through": "2027-03-14"`, `"2011-12-30", "through": "2011-12-30"`),
  ])
  readers = parse(source).readers
  expect readers[1].approvals.map(approval => approval.site) == ["Lakeside"]
  expect readers.map(reader => reader.has_approval("Harbor")) == [true, true, true]
  expect readers.map(reader => reader.has_approval("Lakeside")) == [true, true, false]
}

test "a name that refers to nothing is refused" {
  expect refusal(`"site": "Lakeside"`, `"site": "Lake"`) == `Ana Ruiz: no site is named "Lake"`
  expect refusal(`["Chest X-ray"]`, `["MRI"]`) == `Lakeside: no scan is named "MRI"`
  expect refusal(`["stat"]`, `["now"]`) == `Cleo Shah: no urgency is named "now"`
  expect refusal(`"18:00"`, `"18:00", "sites": ["Hill"]`) == `Ana Ruiz: no site is named "Hill"`
  expect refusal("Europe/London", "London")
    == `Cleo Shah: no time zone is named "London". Use a place, such as America/New_York`
  expect refusal("America/Chicago", "Chicago")
    == `Lakeside: no time zone is named "Chicago". Use a place, such as America/New_York`
}

// Every name in the zone data, and the letters that each zone goes by in winter and in summer.
fn names_and_letters() -> Set<Text> {
  var names = Set.of(tzdata.names())
  for name in tzdata.names() {
    for at in ["2027-01-15T00:00:00Z", "2027-07-15T00:00:00Z"] {
      _ = names.add(clock_model.clock(name).format("%Z", Moment.from_seconds(instant(at))))
    }
  }

  names
}

test "a site or a reader may have just UTC, or a known zone with a slash" {
  (owner, was) = each(("Lakeside", "America/Chicago"), ("Cleo Shah", "Europe/London"))
  for name in names_and_letters() {
    answer = refusal(was, name)
    if name == "UTC" or name.contains("/") {
      expect answer == "accepted"
    } else {
      expect answer.starts_with("{owner}: ") and answer.contains("\"{name}\"")
      expect answer.ends_with("Use a place, such as America/New_York")
    }
  }
}

test "a name has to match exactly" {
  expect refusal(`"site": "Harbor"`, `"site": "harbor"`) == `Ana Ruiz: no site is named "harbor"`
  expect refusal(`["stat"]`, `["stat "]`) == `Cleo Shah: no urgency is named "stat "`
}

test "a limit can't be undone by giving its field again" {
  expect refusal(`"18:00"`, `"18:00", "sites": ["Lakeside"], "sites": null`)
    == `"readers[0].shifts[0].sites": appears twice`
}

test "a name that's given twice is refused" {
  expect refusal("Ben Okafor", "ana ruiz ") == `two readers are named "ana ruiz "`
  expect refusal("Lakeside", "Harbor") == `two sites are named "Harbor"`
  expect refusal("Chest X-ray", "CT head") == `two scans are named "CT head"`
  expect refusal("routine", "stat") == `two urgencies of CT head are named "stat"`
}

test "a specialty can't be blank, but may be a character that's invisible in a name" {
  expect refusal("neuro", each("", " ", "\u{200e}")) == `"scans[0].specialty": can't be blank`
  expect refusal("neuro", each("\u{2800}", "\u{7f}")) == "accepted"
}

test "a misspelled or missing field is refused" {
  expect refusal(`"days"`, `"day"`).ends_with("day isn't allowed here. Did you mean days?")
  expect refusal(`, "through": "2027-03-14"`, "") == `"readers[1].approvals[0].through": is needed`
  expect refusal(`"call_out_minutes": 30,`, "")
    == `"readers[2].backup[0].call_out_minutes": is needed`
}

test "a bad value is refused, with its place" {
  expect refusal(`"reading_minutes": 20`, `"reading_minutes": 0`)
    == `"scans[0].urgencies[0].reading_minutes": must be at least 1`
  expect refusal("2027-03-12", "2027-03-16") == "\"period\": `through` is before `from`"
  expect refusal("2025-03-15", "2028-03-15")
    == "\"readers[1].approvals[0]\": `through` is before `from`"
  expect refusal(`"18:00"`, `"07:00", "ends_days_later": 0`)
    == "\"readers[0].shifts[0]\": `end` has to be after `start`"
  expect refusal("18:00", "18:00:00.500")
    == `"readers[0].shifts[0].end": can't have a fraction of a second`
  expect refusal(`["stat"]`, "[]") == `"readers[2].backup[0].urgencies": can't be empty`
}

test "a shift whose dates are backwards is refused" {
  expect refusal(`"2027-12-31", "start"`, `"2026-12-31", "start"`)
    == "\"readers[0].shifts[0]\": `through` is before `from`"
}

test "an `except` date may be at either end of a range, but not a day beyond it" {
  (date, is_in_range) = each(
    ("2027-01-01", true),
    ("2027-12-31", true),
    ("2026-12-31", false),
    ("2028-01-01", false),
    ("0000-01-01", false),
    ("9999-12-31", false),
  )
  answer = refusal(`"18:00"`, "\"18:00\", \"except\": [\"{date}\"]")
  expect answer.starts_with(
    if is_in_range { "accepted" } else { "Ana Ruiz: the `except` date {date} is outside" }
  )
}

// Why the example is refused once Cleo, who is only a backup, has leave with these fields.
fn leave_refusal(fields: Str) -> Text {
  refusal(`"Cleo Shah"`, "\"Cleo Shah\", \"leave\": [\{{fields}}]")
}

test "leave with a missing or an unknown field is refused" {
  expect leave_refusal(`"from": "2027-04-05"`) == `"readers[2].leave[0].through": is needed`
  expect leave_refusal(`"through": "2027-04-05"`) == `"readers[2].leave[0].from": is needed`
  expect leave_refusal(`"from": "2027-04-05", "through": "2027-04-18", "site": "Harbor"`)
    == `"readers[2].leave[0]": line 34: the name at column 86 isn't allowed here`
}

test "leave needs one date in a pattern's range, whatever the pattern's days" {
  (from, through, is_in_range) = each(
    ("2026-12-20", "2027-01-01", true),
    ("2027-12-31", "2028-01-09", true),
    ("0000-01-01", "9999-12-31", true),
    ("2027-01-13", "2027-01-13", true),
    ("0000-01-01", "2026-12-31", false),
    ("2028-01-01", "9999-12-31", false),
  )
  expect leave_refusal("\"from\": \"{from}\", \"through\": \"{through}\"").starts_with(
    if is_in_range { "accepted" } else { "Cleo Shah: the `leave` from {from} is outside" }
  )
}

test "a plan with no sites or scans, or a scan with no urgencies, is refused" {
  var rng = random.new(1)
  group = draw.group(edit rng)
  (emptied, reason) = each(
    (Group { ..group, sites: [] }, "needs at least one site and one scan"),
    (Group { ..group, scans: [] }, "needs at least one site and one scan"),
    (
      Group { ..group, scans: [Kind { ..group.scans[0], urgencies: [] }] },
      "needs at least one urgency",
    ),
  )
  expect parse(json.encode(emptied)) fails Invalid { message } and message.ends_with(reason)
}

test "a drawn plan is refused just when an `except` date or leave is a slip, whatever its period" (
  seed: Int,
) {
  var rng = random.new(seed)
  for _ in 0..20 {
    var group = draw.without_overlaps(draw.unchecked_group(edit rng))
    if rng.chance(0.5) {
      date = draw.date_near(edit rng, group.period.from, -1000, 1000)
      group.period = Dates { from: date, through: date }
    }

    slips = group.readers.flat_map(reader => {
      reader.slips().map(date => "{reader.name}: the `except` date {date} ")
        + reader.bad_leave().map(dates => "{reader.name}: the `leave` from {dates.from} ")
    })

    if slips.is_empty() {
      expect parse(json.encode(group)) succeeds
    } else {
      expect parse(json.encode(group)) fails Invalid { message }
        and slips.any(slip => message.starts_with(slip))
    }
  }
}

test "no accepted plan has a shift that lasts all through one of its own days off" (seed: Int) {
  var rng = random.new(seed)
  for _ in 0..20 {
    group = draw.without_overlaps(draw.unchecked_group(edit rng))
    plan = parse(json.encode(group)) catch _ { continue }
    for id, person in group.readers {
      place = clock_model.clock(person.zone)
      for at, duty in person.shifts + person.backup {
        for date in clock_model.with_leave(duty.pattern.value, person.leave).except {
          from = clock_model.start_of(date, place)
          until = clock_model.end_of(date, place)
          expect not plan.readers[id].duties[at].shifts.any(
            shift => shift.from <= from and until <= shift.until
          )
        }
      }
    }
  }
}

test "a drawn plan is refused just when two shifts of one pattern overlap, whatever its period" (
  seed: Int,
) {
  var rng = random.new(seed)
  for _ in 0..20 {
    var group = draw.without_slips(draw.unchecked_group(edit rng))
    if rng.chance(0.5) {
      date = draw.date_near(edit rng, group.period.from, -1000, 1000)
      group.period = Dates { from: date, through: date }
    }

    overlaps = group.readers.flat_map(reader => {
      reader.overlaps().map(((earlier, later)) => {
        "{reader.name}: one pattern's shifts that start on {earlier} and {later} overlap."
      })
    })

    if overlaps.is_empty() {
      expect parse(json.encode(group)) succeeds
    } else {
      expect parse(json.encode(group)) fails Invalid { message }
        and overlaps.any(overlap => message.starts_with(overlap))
    }
  }
}

test "no accepted plan has a reader on two shifts of one pattern at once" (seed: Int) {
  var rng = random.new(seed)
  for _ in 0..20 {
    plan = parse(json.encode(draw.without_slips(draw.unchecked_group(edit rng)))) catch _ {
      continue
    }

    for duty in plan.readers.flat_map(reader => reader.duties) {
      expect spans.total_seconds(duty.shifts) == spans.total_seconds(spans.union(duty.shifts))
    }
  }
}

test "leave takes away just the shifts that start on it, and nobody else's" (seed: Int) {
  var rng = random.new(seed)
  group = draw.group(edit rng)
  without = parse(json.encode(group)).readers
  for id in 0..group.readers.size {
    var changed = copy group
    added = draw.leave_near(edit rng, group.period.from)
    changed.readers[id].leave += added
    if not changed.readers[id].bad_leave().is_empty() { continue }

    place = clock_model.clock(group.readers[id].zone)
    var expected = copy without
    for dates in added {
      from = clock_model.start_of(dates.from, place)
      until = clock_model.end_of(dates.through, place)
      for edit duty in expected[id].duties {
        duty.shifts.retain(shift => shift.from < from or until <= shift.from)
      }
    }

    expect parse(json.encode(changed)).readers == expected
  }
}

test "a drawn plan's cover and first readers agree with the model" (seed: Int) {
  var rng = random.new(seed)
  group = draw.group(edit rng)
  plan = parse(json.encode(group))
  section = draw.one_of(edit rng, group.sections())
  site = plan.sites.first_where(site => site.name == section.site.name) else panic("a lost site")
  scan = site.scans.first_where(
    scan => scan.kind == section.kind.name and scan.urgency == section.urgency.name
  ) else panic("a lost scan")

  found = coverage.analyze(plan.readers, scan, site.period)
  for answer in group.answers(section) {
    verdict = found.at(answer.arrival) else panic("a lost arrival")
    expect verdict.first.map(
      window => (plan.readers[window.reader].name, window.finish(scan.timing, answer.arrival))
    ) == answer.first.map(reading => (reading.person, reading.finish))
    expect match verdict.cover {
      :uncovered => answer.in_time.is_empty()
      :fragile(sole) => answer.in_time == [plan.readers[sole].name]
      :covered => answer.in_time.size >= 2
    }
  }
}

fn all_stretches(group: Group) -> List<List<coverage.Stretch>> {
  plan = parse(json.encode(group))
  plan.sites.flat_map(
    site => site.scans.map(scan => coverage.analyze(plan.readers, scan, site.period).stretches)
  )
}

test "the look-ahead never changes a span's cover" (seed: Int, days: u16) {
  var rng = random.new(seed)
  group = draw.group(edit rng)
  expect all_stretches(Group { ..group, look_ahead_days: Int(days) })
    == all_stretches(Group { ..group, look_ahead_days: 0 })
}

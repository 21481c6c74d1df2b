// A slow model of a whole plan, written from README.md. A test sends it to the program as JSON, and
// asks it about one arrival at a time. All its times have to be on a quarter of an hour.
import format { Flat }
import json { Json }
import time { Date }
import ./calendar { Dates }
import ./clock_model { clock, quarter }
import ./rota { Pattern }

pub data Group {
  period: Dates,
  look_ahead_days: Int?,
  sites: List<Site>,
  scans: List<Kind>,
  readers: List<Person>,
}

pub Group is Json

pub data Site { name: Text, zone: Text, scans: List<Text>? }
pub data Kind { name: Text, specialty: Text, urgencies: List<Urgency> }
pub data Urgency { name: Text, reading_minutes: Int, target_minutes: Int }

pub data Person {
  name: Text,
  zone: Text,
  specialties: List<Text>,
  approvals: List<Approval>,
  shifts: List<Duty>,
  backup: List<Duty>,
  leave: List<Dates>,
}

pub data Approval { site: Text, from: Date, through: Date }

pub data Duty {
  pattern: Flat<Pattern>,
  sites: List<Text>?,
  urgencies: List<Text>?,
  call_out_minutes: Int?,
}

fn Person.patterns(self) -> List<Pattern> { (@shifts + @backup).map(duty => duty.pattern.value) }

fn Person.has_in_range(self, date: Date) -> Bool {
  @patterns().any(pattern => pattern.from.through(pattern.through).has(date))
}

fn Person.is_mid_shift(self, date: Date, pattern: Pattern) -> Bool {
  clock_model.is_mid_shift(date, clock_model.with_leave(pattern, @leave))
}

// The `except` dates for which a plan is refused.
pub fn Person.slips(self) -> List<Date> {
  @patterns().flat_map(
    pattern => pattern.except.filter(
      date => not @has_in_range(date) or @is_mid_shift(date, pattern)
    )
  )
}

// The entries of leave for which a plan is refused.
pub fn Person.bad_leave(self) -> List<Dates> {
  @leave.filter(entry => {
    dates = entry.from.through(entry.through)
    not dates.any(date => @has_in_range(date))
      or dates.any(date => @patterns().any(pattern => @is_mid_shift(date, pattern)))
  })
}

// The starting dates of the overlapping shifts for which a plan is refused.
pub fn Person.overlaps(self) -> List<(Date, Date)> {
  @patterns().flat_map(pattern => clock_model.overlaps(clock_model.with_leave(pattern, @leave)))
}

// What one section of a report is about.
pub data Section { site: Site, kind: Kind, urgency: Urgency }

pub fn Group.sections(self) -> List<Section> {
  var sections = List<Section>()
  for site in @sites {
    for kind in @scans.filter(kind => is_within(site.scans, kind.name)) {
      for urgency in kind.urgencies { sections.push(Section { site, kind, urgency }) }
    }
  }

  sections
}

fn is_within(limit: List<Text>?, name: Str) -> Bool { limit?.has(name) else true }

// The instant at which the search for a late reader ends.
pub fn Group.horizon(self) -> Int {
  targets = @sections().map(section => {
    clock_model.end_of(@period.through, clock(section.site.zone))
      + section.urgency.target_minutes * 60
  })

  (targets.max() else panic("a plan has a scan")) + (@look_ahead_days else 14) * clock_model.day
}

// A reading that the plan allows, for a scan that has arrived by `asked`.
pub data Reading { person: Text, is_backup: Bool, asked: Int, finish: Int }

// Every allowed reading that begins at this second of a quarter, however far it is from the period.
fn Person.readings(self, section: Section, second: Int) -> List<Reading> {
  if not @specialties.has(section.kind.specialty) { return [] }
  place = clock(section.site.zone)
  approved = @approvals
    .filter(approval => approval.site == section.site.name)
    .map(
      dates => (clock_model.start_of(dates.from, place), clock_model.end_of(dates.through, place))
    )

  length = section.urgency.reading_minutes * 60
  var readings = List<Reading>()
  for duty in @shifts + @backup {
    if not is_within(duty.sites, section.site.name) { continue }
    if not is_within(duty.urgencies, section.urgency.name) { continue }
    is_backup = duty.call_out_minutes is not none
    pattern = clock_model.with_leave(duty.pattern.value, @leave)
    for shift in clock_model.all_shifts(pattern, clock(@zone)) {
      for asked in shift.from + second..shift.until by quarter {
        start = asked + (duty.call_out_minutes else 0) * 60
        during = List.filled_by(length / quarter, i => start + i * quarter) + [start + length - 1]
        if start + length <= shift.until
            and during.all(at => approved.any(((from, until)) => from <= at < until)) {
          readings.push(Reading { person: @name, is_backup, asked, finish: start + length })
        }
      }
    }
  }

  readings
}

// `in_time` names everyone who could meet the target.
pub data Answer { arrival: Int, first: Reading?, in_time: List<Text> }

// The answers on each quarter of an hour in the period, and a second to either side of it. Nothing
// but the turnaround can change between those.
pub fn Group.answers(self, section: Section) -> List<Answer> {
  place = clock(section.site.zone)
  from = clock_model.start_of(@period.from, place)
  until = clock_model.end_of(@period.through, place)
  horizon = @horizon()

  var answers = List<Answer>()
  for second in [0, 1, quarter - 1] {
    // A scan is taken up at once, or else on a later quarter. The sort is stable, so a full tie
    // goes to the person who is listed first.
    var open = @readers
      .flat_map(person => person.readings(section, second) + person.readings(section, 0))
      .sorted_by(reading => (reading.finish, reading.is_backup))
    for arrival in from + second..until by quarter {
      open.retain(reading => reading.asked >= arrival)
      var in_time = List<Text>()
      for reading in open {
        if reading.finish > arrival + section.urgency.target_minutes * 60 { break }
        in_time.push_unique(reading.person)
      }

      first: Reading? = if open.first() is some(soonest) and soonest.finish <= horizon {
        soonest
      } else {
        none
      }

      answers.push(Answer { arrival, first, in_time })
    }
  }

  answers.sorted_by(answer => answer.arrival)
}

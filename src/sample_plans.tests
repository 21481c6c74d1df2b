// Plans that tests write by hand. Most fields have defaults, so a test gives just those that it's
// about. Dates and times are text, so that a test can give bad ones too.
import json { Json }

pub data Plan {
  period: Dates,
  look_ahead_days: Int? = none,
  sites: List<Site> = [Site {}],
  scans: List<Scan> = [Scan {}],
  readers: List<Reader>,
}

Plan is Json

pub fn Plan.source(self) -> Text { json.encode(self) }

pub data Dates { from: Text, through: Text }

pub fn dates(from: Str, through: Str) -> Dates { Dates { from, through } }
pub fn day(date: Str) -> Dates { dates(date, date) }

pub data Site { name: Text = "Harbor", zone: Text = "America/New_York", scans: List<Text>? = none }

pub data Scan {
  name: Text = "CT head",
  specialty: Text = "neuro",
  urgencies: List<Urgency> = [stat],
}

pub data Urgency { name: Text, reading_minutes: Int, target_minutes: Int }

pub const stat = Urgency { name: "stat", reading_minutes: 20, target_minutes: 60 }

pub data Reader {
  name: Text,
  zone: Text = "America/New_York",
  specialties: List<Text> = ["neuro"],
  approvals: List<Approval> = [Approval {}],
  shifts: List<Pattern> = [],
  backup: List<Pattern> = [],
  leave: List<Dates> = [],
}

pub data Approval { site: Text = "Harbor", from: Text = "2027-01-01", through: Text = "2027-12-31" }

pub data Pattern {
  from: Text = "2027-01-01",
  through: Text = "2027-12-31",
  start: Text,
  end: Text,
  days: List<Text>? = none,
  except: List<Text> = [],
  ends_days_later: Int? = none,
  sites: List<Text>? = none,
  urgencies: List<Text>? = none,
  call_out_minutes: Int? = none,
}

// These hours, on every date of 2027.
pub fn daily(start: Str, end: Str) -> Pattern { Pattern { start, end } }

pub fn once(date: Str, start: Str, end: Str) -> Pattern {
  Pattern { from: date, through: date, start, end }
}

pub fn Pattern.with_call_out(self, minutes: Int) -> Pattern {
  Pattern { ..self, call_out_minutes: minutes }
}

pub fn Pattern.excepting(self, except: List<Text>) -> Pattern { Pattern { ..self, except } }

pub const days = daily("08:00", "20:00")
pub const nights = daily("20:00", "08:00")
pub const weekdays: List<Text> = ["mon", "tue", "wed", "thu", "fri"]

// A plan for one day of stat scans at one site.
pub fn day_plan(date: Str, readers: List<Reader>, site_zone: Str = "America/New_York") -> Plan {
  Plan { period: day(date), sites: [Site { zone: site_zone }], readers }
}

pub fn period_plan(from: Str, through: Str, readers: List<Reader>) -> Plan {
  Plan { period: dates(from, through), readers }
}

pub const example: Str = embed "../examples/group.json"

// Replaces every `was`. A miss stops the test, which would otherwise go on with the wrong plan.
pub fn edited(source: Str, was: Str, now: Str) -> Text {
  require source.contains(was)

  source.replace(was, now)
}

// The example after several edits, in order.
pub fn example_with(edits: [(Str, Str)]) -> Text {
  var source: Text = example
  for (was, now) in edits { source = edited(source, was, now) }
  source
}

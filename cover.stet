// Finds the hours when scans would have no qualified radiologist to read them in time.
//
// This is what other projects import. The code and its claims are in src/.

pub module

import ./src/advice
import ./src/calendar
import ./src/coverage
import ./src/plan
import ./src/roster
import ./src/sites
import ./src/spans
import ./src/timeline
import ./src/verdicts

pub type Instant = spans.Instant
pub type Seconds = spans.Seconds
pub type Span = spans.Span

// What a planner supplies.
pub type Plan = plan.Plan
pub type Site = sites.Site
pub type Scan = roster.Scan
pub type Timing = verdicts.Timing
pub type Reader = roster.Reader
pub type Approval = roster.Approval
pub type Duty = roster.Duty
pub type Role = verdicts.Role

// What the library answers.
pub type Coverage = coverage.Coverage
pub type Stretch = coverage.Stretch
pub type Totals = coverage.Totals
pub type Piece = timeline.Piece
pub type Verdict = verdicts.Verdict
pub type Window = verdicts.Window
pub type Cover = verdicts.Cover
pub type Advice = advice.Advice
pub type Row = advice.Row
pub type Kind = advice.Kind
pub type Dates = calendar.Dates
pub type Gap = advice.Gap
pub type Invalid = plan.Invalid

// Reads a plan from JSON, in the form that README.md gives.
pub fn parse(source: Str) -> Plan fails Invalid {
  claim same as plan.parse

  plan.parse(source)
}

// Judges every arrival in the period. A Plan's readers have just the shifts that its own periods
// need, so with those, pass a site's period or a part of it.
pub fn analyze(readers: [Reader], scan: Scan, period: Span) -> Coverage {
  claim same as coverage.analyze

  coverage.analyze(readers, scan, period)
}

// Lists the approvals to add at a site, for the sake of `scans`, which are some or all of its own.
// With `extend_only`, a reader who has no approval there is left out of the choosing.
pub fn approvals(
  readers: [Reader],
  site: Site,
  scans: [Scan],
  extend_only: Bool = false,
) -> Advice {
  require every scan in scans { scan.site == site.name }
  claim same as advice.advise

  advice.advise(readers, site, scans, extend_only)
}

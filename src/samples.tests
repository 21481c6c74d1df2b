// Spans, scans and readers that the small tests share. They're built with no plan file, at a site
// named North.
import ./clock_model
import ./roster { Approval, Duty, Reader, Scan }
import ./sites { Site }
import ./spans { Instant, Seconds, Span }
import ./verdicts { Timing }

pub const hour = 3600

pub fn span(from: Instant, until: Instant) -> Span { Span { from, until } }

// Times are in hours from the start of 1 January 1970.
pub fn hours(from: Int, until: Int) -> Span { span(from * hour, until * hour) }

pub fn north(period: Span) -> Site {
  Site { name: "North", clock: clock_model.clock("UTC"), period, scans: [] }
}

pub fn head_scan(reading: Seconds, target: Seconds) -> Scan {
  timing = Timing { reading, target }
  Scan { site: "North", kind: "CT head", urgency: "stat", specialty: "neuro", timing }
}

// A reading takes one second and can't wait, so a reader's arrivals are just their hours.
pub const instant_scan = head_scan(reading: 1, target: 1)

// Someone who can read a `head_scan` during `approved`.
pub fn on_duty(duties: List<Duty>, approved: [Span] = []) -> Reader {
  approvals = approved.map(valid => Approval { site: "North", valid })
  Reader { name: "someone", specialties: ["neuro"], approvals, duties }
}

pub fn on_shift(shift: Span, approved: [Span] = []) -> Reader {
  on_duty([Duty { shifts: [shift] }], approved)
}

// A site, with the clock that its period, approvals and reports go by.
import zone { Zone }
import ./roster { Scan }
import ./spans { Instant, Span }

// The period runs from midnight to midnight on each site's own clock.
pub data Site { name: Text, clock: Zone, period: Span, scans: List<Scan> }

// Writes a time on the site's clock. The offset tells the two halves of a repeated hour apart.
pub fn Site.timestamp(self, instant: Instant) -> Text {
  moment = Moment.from_seconds(instant)
  shown = @clock.format("%FT%T%:z", moment)

  // %:z stops at the minutes, but some offsets had seconds too, until 1972.
  odd_seconds = @clock.offset_at(moment).seconds.abs() % 60
  if odd_seconds == 0 { shown } else { "{shown}:{odd_seconds.zero_pad(2)}" }
}

// What happens to a scan that arrives at one instant: who finishes it first, and how many people
// could meet its target.
import ./spans { Instant, Seconds, Span }

// How long a scan takes to read, and how soon after its arrival that has to be done.
pub data Timing { reading: Seconds, target: Seconds } where reading > 0

pub type Role = shift | backup(call_out: Seconds)

// The time from being asked to read a scan to being ready to.
pub fn Role.delay(self) -> Seconds {
  match self {
    :shift => 0
    :backup(call_out) => call_out
  }
}

// Unbroken hours in which one reader may read. A reading has to fit inside a single window.
pub data Window { reader: Size, role: Role, hours: Span }

pub fn Window.start(self, arrival: Instant) -> Int { max(arrival + @role.delay(), @hours.from) }

pub fn Window.finish(self, timing: Timing, arrival: Instant) -> Int {
  @start(arrival) + timing.reading
}

pub fn Window.can_finish(self, timing: Timing, arrival: Instant) -> Bool {
  @finish(timing, arrival) <= @hours.until
}

pub fn Window.is_in_time(self, timing: Timing, arrival: Instant) -> Bool {
  @can_finish(timing, arrival) and @finish(timing, arrival) <= arrival + timing.target
}

// The arrivals in the period for which `is_in_time` holds.
pub fn Window.timely_arrivals(self, timing: Timing, period: Span) -> Span? {
  claim every arrival: Instant {
    (result is some(arrivals) and arrivals.has(arrival))
      == (period.has(arrival) and @is_in_time(timing, arrival))
  }

  quickest = @role.delay() + timing.reading
  if quickest > timing.target or @hours.seconds() < timing.reading { return none }
  from = max(period.from, @hours.from + timing.reading - timing.target)
  until = min(period.until, @hours.until - quickest + 1)
  if from < until { Span { from, until } } else { none }
}

// Nobody calls a backup out for a scan that someone on shift would finish just as soon.
pub fn Window.beats(self, other: Window, arrival: Instant) -> Bool {
  if @start(arrival) != other.start(arrival) { return @start(arrival) < other.start(arrival) }
  @role is :shift and other.role is :backup(_)
}

// How many people could meet the target: none, just this reader, or at least two.
pub type Cover = uncovered | fragile(reader: Size) | covered

pub fn Cover.word(self) -> Text {
  match self {
    :uncovered => "uncovered"
    :fragile(_) => "fragile"
    :covered => "covered"
  }
}

pub fn Cover.plus(self, other: Cover) -> Cover {
  if self is :uncovered { return other }
  if other is :uncovered or other == self { self } else { :covered }
}

// `first` is the window in which the scan would be finished soonest, even if that's too late.
pub data Verdict { first: Window?, cover: Cover }

pub const nobody = Verdict { first: none, cover: :uncovered }

pub spec fn is_first(first: Window?, windows: [Window], timing: Timing, arrival: Instant) -> Bool {
  match first {
    none => every window in windows { not window.can_finish(timing, arrival) }
    some(chosen) => windows.has(chosen)
      and chosen.can_finish(timing, arrival)
      and every window in windows {
        if window.can_finish(timing, arrival) { chosen.start(arrival) <= window.start(arrival) }
      }
  }
}

pub spec fn has_timely_window(
  reader: Size,
  windows: [Window],
  timing: Timing,
  arrival: Instant,
) -> Bool {
  any window in windows {
    window.reader == reader and window.is_in_time(timing, arrival)
  }
}

pub spec fn is_cover(cover: Cover, windows: [Window], timing: Timing, arrival: Instant) -> Bool {
  match cover {
    :uncovered => every reader: Size { not has_timely_window(reader, windows, timing, arrival) }
    :fragile(sole) => every reader: Size {
      has_timely_window(reader, windows, timing, arrival) == (reader == sole)
    }
    :covered => any one: Size {
      any another: Size {
        one != another
          and has_timely_window(one, windows, timing, arrival)
          and has_timely_window(another, windows, timing, arrival)
      }
    }
  }
}

pub spec fn Verdict.is_right(self, windows: [Window], timing: Timing, arrival: Instant) -> Bool {
  opaque
  is_first(@first, windows, timing, arrival) and is_cover(@cover, windows, timing, arrival)
}

// The verdict if this were the only window.
pub fn Window.verdict(self, timing: Timing, arrival: Instant) -> Verdict {
  if not @can_finish(timing, arrival) { return nobody }
  cover: Cover = if @is_in_time(timing, arrival) { :fragile(@reader) } else { :uncovered }
  Verdict { first: self, cover }
}

// The verdict for two groups of windows together. A full tie goes to this one.
pub fn Verdict.plus(self, other: Verdict, arrival: Instant) -> Verdict {
  cover = @cover.plus(other.cover)
  ours = @first else return Verdict { first: other.first, cover }
  theirs = other.first else return Verdict { first: ours, cover }
  Verdict { first: if theirs.beats(ours, arrival) { theirs } else { ours }, cover }
}

pub proof fn plus_is_right(
  left: Verdict,
  right: Verdict,
  windows: [Window],
  middle: Size,
  timing: Timing,
  arrival: Instant,
) {
  require middle <= windows.size
  require left.is_right(windows[..middle], timing, arrival)
  require right.is_right(windows[middle..], timing, arrival)
  claim left.plus(right, arrival).is_right(windows, timing, arrival)
}

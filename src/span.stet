// A stretch of media time, which includes both of its ends.
pub data Span { start: Duration, end: Duration } where start <= end

pub fn Span.new(start: Duration, end: Duration) -> Span {
  require start <= end

  Span { start, end }
}

pub fn Span.length(self) -> Duration { @end - @start }

pub fn Span.has(self, time: Duration) -> Bool { @start <= time <= @end }

// Returns the time in the span that's closest to the given one.
pub fn Span.nearest(self, time: Duration) -> Duration {
  claim result == if time < @start { @start } else if time > @end { @end } else { time }

  time.clamp(@start, @end)
}

// A stretch of media time, which includes both of its ends.
pub data Span { start: Duration, end: Duration } where start <= end

pub fn Span.new(start: Duration, end: Duration) -> Span {
  require start <= end

  Span { start, end }
}

pub fn Span.length(self) -> Duration { @end - @start }

pub fn Span.has(self, time: Duration) -> Bool { @start <= time <= @end }

// Returns the time in the span that's closest to the given one.
pub fn Span.nearest(self, time: Duration) -> Duration {
  claim result == if time < @start { @start } else if time > @end { @end } else { time }

  time.clamp(@start, @end)
}

// Returns a share of the span's length, up to all of it in either direction.
pub fn Span.share(self, fraction: F64) -> Duration {
  micros = @length().micros()
  (F64(micros) * fraction).round().to_int_clamped(-micros, micros) * 1us
}

// Returns the time at a fraction of the way through the span, stopping at its ends.
pub fn Span.time_at(self, fraction: F64) -> Duration { @nearest(@start + @share(fraction)) }

// Returns how far through the span a time is, from 0 to 1. In an empty span that's 0.
pub fn Span.fraction_at(self, time: Duration) -> F64 {
  if @start == @end { return 0.0 }
  F64((@nearest(time) - @start).micros()) / F64(@length().micros())
}

// Decides where a seek may go.
import ./span { Span }

// Returns what's left of a live window once its start has moved on to `start`. Its end stays
// put, since only the player knows whether more media has really arrived.
pub fn unexpired(window: Span, start: Duration) -> Span {
  claim window.start <= result.start and result.end == window.end
  claim result.start >= min(start, window.end)

  Span(window.nearest(start), window.end)
}

// Returns the part of the window that a viewer at `origin` can seek to without missing any of an
// unskippable section. The sections may overlap, and come in any order.
pub fn reachable(window: Span, unskippable: [Span], origin: Duration) -> Span {
  claim result.start == window.start and result.end <= window.end
  claim every section in unskippable { not misses(section, max(origin, window.start), result.end) }

  // It only stops short of the window's end where a section is in the way.
  claim result.end == window.end or any section in unskippable {
    origin <= result.end and section.start <= result.end < section.end
  }

  from = max(origin, window.start)
  var end = window.end
  for section in unskippable {
    stop = max(section.start, from)
    if stop < section.end { end = min(end, stop) }
  }

  Span(window.start, end)
}

// A section covers its start, but not its end.
pub fn covers(section: Span, time: Duration) -> Bool { section.start <= time < section.end }

// Whether a jump passes over some of a section.
pub spec fn misses(section: Span, from: Duration, to: Duration) -> Bool {
  from < to and from < section.end and section.start < to and section.start < section.end
}

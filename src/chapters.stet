// Finds chapter stops. Each function takes the chapters' start times, in any order.
import ./span { Span }

// Returns the closest start that's in `leeway` and within `radius` of the aim, or else the aim.
pub fn snap(
  starts: [Duration],
  aim: Duration,
  radius: Duration,
  pickable: Span,
  leeway: Span,
) -> Duration {
  // Otherwise a chapter near the live edge would make the edge impossible to drag to.
  if aim == pickable.start or aim == pickable.end { return aim }
  nearby = starts.filter(start => leeway.has(start) and (start - aim).abs() <= radius)
  nearby.min_by(start => ((start - aim).abs(), start)) else aim
}

pub fn next(starts: [Duration], time: Duration) -> Duration? {
  starts.filter(start => start > time).min()
}

// Returns the start of the current chapter, or of the one before if this one began within `grace`.
pub fn previous(starts: [Duration], time: Duration, grace: Duration) -> Duration? {
  current = try starts.filter(start => start <= time).max()
  if time - current > grace { current } else { starts.filter(start => start < current).max() }
}

// With `carries_on`, where the viewer is bound. Unlike a request, it outlasts a seek that a section
// stopped. Callers only see it, as the destination, while the thumb is held short of it.
import ./span { Span }

pub data Goal {
  time: Duration,
  // Whether it was a jump to a sliding window's end.
  is_live: Bool = false,
  // Where a section stopped the request. It's none until the request's seek comes due.
  stop: Duration? = none,
}

// Returns where the viewer is still to be taken, or none if nothing holds the thumb short of it.
pub fn Goal.destination(self, thumb: Duration, window: Span) -> Duration? {
  if @stop is none and @time <= thumb { return none }
  if @is_live { window.end } else { @time }
}

// Returns what's left of the goal once the player has been sent to `target`. A cancel may go back
// to before the stop, which doesn't earn that stop a second seek.
pub fn Goal.after_seek(self, target: Duration, window: Span) -> Goal? {
  destination = try @destination(target, window)
  if destination <= target { return none }
  Goal { ..self, stop: max(@stop else target, target) }
}

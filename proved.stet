// Laws about several calls in a row, as a caller sees them. This file is only here for its proofs.
import ./scrubbar { Event, Options, Report, ScrubBar }

// Nothing that a viewer does with the bar starts a player that was never seen playing.
pub fn resumes_from_start(
  first: Report,
  options: Options,
  events: [(Event, MonotonicTime)],
) -> Bool {
  claim if not first.is_playing and never_playing(events) { not result }

  var bar = ScrubBar(first, options)
  resumes(edit bar, events)
}

// The same holds after the pause button, whatever came before it.
pub fn resumes_after_pause(
  edit bar: ScrubBar,
  now: MonotonicTime,
  events: [(Event, MonotonicTime)],
) -> Bool {
  claim succeeds
  claim if succeeds and never_playing(events) { not result }

  _ = bar.handle(:pause, now)
  resumes(edit bar, events)
}

fn resumes(edit bar: ScrubBar, events: [(Event, MonotonicTime)]) -> Bool {
  claim if (old bar).is_stopped() and never_playing(events) { not result }

  for (event, now) in events {
    invariant if (old bar).is_stopped() and never_playing(events) { bar.is_stopped() }

    command = bar.handle(event, now) catch _ { continue }
    if command is some(:resume) { return true }
  }

  false
}

spec fn never_playing(events: [(Event, MonotonicTime)]) -> Bool {
  every timed in events { not (timed.0 is :report(report) and report.is_playing) }
}

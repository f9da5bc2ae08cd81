test "no events or options, however odd, cause a panic or a seek outside the window" (
  first: Report,
  options: Options,
  events: List<(Event, MonotonicTime)>,
) {
  var bar = ScrubBar(first, options), sent: Int = first.commands_done
  for (event, now) in events {
    if event is :report(report) and report.commands_done > sent {
      expect bar.handle(event, now) fails Miscounted { .. }
    } else if bar.handle(event, now) is some(command) {
      sent += 1
      if command is :seek(time) { expect bar.window().has(time) }
    }

    expect options.carries_on or bar.destination() is none
    if bar.is_dragging() and bar.destination() is some(destination) {
      expect bar.preview() == destination
    } else if bar.is_dragging() {
      expect bar.preview() is some(time) and bar.reach().has(time)
    }

    _ = bar.wake_at()
  }
}

test "with carries_on, ticking when asked never makes a caller spin" (
  first: Report,
  options: Options,
  events: List<(Event, MonotonicTime)>,
) {
  var bar = ScrubBar(first, Options { ..options, carries_on: true })
  for (event, now) in events {
    _ = bar.handle(event, now) catch _ { continue }
    due = bar.wake_at() else continue

    // One tick may end a scrub, and the next carry the viewer on.
    var ticked = copy bar
    for _ in 0..2 { _ = ticked.handle(:tick, due) }
    expect not (ticked.wake_at() is some(next) and next <= due)
  }
}

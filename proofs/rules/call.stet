// The terms that the rules share. `ScrubBar.handle` claims the rules in this folder, where each
// file lists its own, states each in turn, and then defines its terms.
//
// Where a term looks like the bar's code, it's kept apart so that one slip can't change both.
part of scrubbar

// One call of `handle` that didn't fail.
spec data Call {
  before: ScrubBar,
  event: Event,
  now: MonotonicTime,
  command: Command?,
  after: ScrubBar,
}

spec fn call(
  before: ScrubBar,
  event: Event,
  now: MonotonicTime,
  command: Command?,
  after: ScrubBar,
) -> Call {
  Call { before, event, now, command, after }
}

spec fn Call.is_seek(self) -> Bool { @command is some(:seek(_)) }

// Whether the bar sent a seek of its own, to carry the viewer on.
spec fn Call.is_carried(self) -> Bool { @is_seek() and not @before.is_viewer_led(@event) }

spec fn Call.is_ignored(self) -> Bool {
  @event is :report(report) and @before.player.is_stale(report)
}

// A rule loses nothing by supposing this, `is_up_to_date` or `follows_reports`. All three are
// claimed of a new bar, and each call keeps them.
spec fn Call.was_in_step(self) -> Bool { @before.is_goal_in_step() }

// Whether any seek that this event leads to is for the viewer's drag, key, jump or cancel.
spec fn ScrubBar.is_viewer_led(self, event: Event) -> Bool {
  is_withdrawal =
    (event is :cancel and @is_undisturbed()) or (@is_tap(event) and @drag()?.before.request is none)

  is_request(event) or @due() is not none or (@is_dragging() and not is_withdrawal)
}

spec fn ScrubBar.due(self) -> MonotonicTime? {
  if @scrub?.phase is some(:waiting(_, due)) { due } else { none }
}

spec fn ScrubBar.is_landing(self) -> Bool { @scrub?.phase is some(:landing) }

spec fn ScrubBar.last_seek(self) -> Seek? { @scrub?.last_seek }

spec fn ScrubBar.has_sought(self) -> Bool { @last_seek() is not none }

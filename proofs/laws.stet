// Laws about several calls in a row, as a caller sees them. This file is only here for its proofs.
import ../scrubbar { Event, Options, Report, ScrubBar }
import ./pause_referee { PauseFoul, PauseReferee }
import ./referee { Foul, Picture, Referee }

// Whatever a caller sends, a referee that keeps its own records never sees the bar break a rule.
pub fn first_foul(first: Report, options: Options, events: [(Event, MonotonicTime)]) -> Foul? {
  claim result is none

  var bar = ScrubBar(first, options), referee = Referee(first, options)
  for (event, now) in events {
    // The referee keeps in step with the bar, as proofs/agreement.stet spells out.
    invariant bar.agrees_with(referee)

    if handle_and_judge(edit bar, edit referee, event, now) is some(foul) { return foul }
  }

  none
}

fn handle_and_judge(
  edit bar: ScrubBar,
  edit referee: Referee,
  event: Event,
  now: MonotonicTime,
) -> Foul? {
  proved require bar.agrees_with(referee)

  // With a claim for each foul, a failed proof names the rule. The search is shorter too.
  claim result is not some(:overlapping_seek)
  claim result is not some(:moved_by_stale_report)
  claim result is not some(:outside_window)
  claim result is not some(:passed_section)
  claim result is not some(:stalled)
  claim result is not some(:lost_request) by { cases event }
  claim result is not some(:needless_seek)
  claim result is not some(:strayed_from_playback)
  claim bar.agrees_on_inputs(referee)
  claim bar.agrees_on_scrub(referee)
  claim bar.agrees_on_origin(referee)
  claim bar.agrees_on_request(referee)
  claim bar.agrees_on_goal(referee)
  claim bar.agrees_on_grab(referee)

  proof bar.shares_request(referee, event)

  // Without these hints, and the cases above, the search is slow and small edits can lose it.
  proof {
    unfold Referee.judge
    unfold ScrubBar.preview
  }

  // A refused report counts as a call that did nothing.
  command = bar.handle(event, now) catch _ { none }
  picture = Picture {
    thumb: bar.thumb(),
    is_scrubbing: bar.preview() is not none,
    has_destination: bar.destination() is not none,
  }

  referee.judge(event, now, command, picture)
}

// The same goes for a referee of its pauses and resumes.
pub fn first_pause_foul(
  first: Report,
  options: Options,
  events: [(Event, MonotonicTime)],
) -> PauseFoul? {
  claim result is none

  var bar = ScrubBar(first, options), referee = PauseReferee(first)
  for (event, now) in events {
    // Whatever the referee is sure of about playback, the bar believes too.
    invariant bar.agrees_on_pauses(referee)

    if handle_and_judge_pauses(edit bar, edit referee, event, now) is some(foul) { return foul }
  }

  none
}

fn handle_and_judge_pauses(
  edit bar: ScrubBar,
  edit referee: PauseReferee,
  event: Event,
  now: MonotonicTime,
) -> PauseFoul? {
  proved require bar.agrees_on_pauses(referee)

  claim result is not some(:resumed_a_stopped_player)
  claim result is not some(:resumed_during_scrub)
  claim result is not some(:uncalled_for)
  claim result is not some(:left_paused)
  claim result is not some(:left_playing)
  claim bar.agrees_on_pauses(referee)

  command = bar.handle(event, now) catch _ { none }
  referee.judge(event, command, bar.preview() is not none, bar.is_dragging())
}

// Nothing that a viewer does with the bar starts a player that was never seen playing.
//
// The pause referee's law implies this, but only to a reader who trusts how that referee decides
// that a player is known to be stopped. This one is stated by the events alone, so it would still
// catch a slip that the referee and the bar shared.
pub fn resumes_from_start(
  first: Report,
  options: Options,
  events: [(Event, MonotonicTime)],
) -> Bool {
  claim if not first.is_playing and never_playing(events) { not result }

  var bar = ScrubBar(first, options)
  resumes(edit bar, events)
}

// The same holds after the pause button, whatever came before it. Unlike the referee's law, this
// starts from a bar in any state, and not just from a new one.
pub fn resumes_after_pause(
  edit bar: ScrubBar,
  now: MonotonicTime,
  events: [(Event, MonotonicTime)],
) -> Bool {
  claim succeeds
  claim if succeeds and never_playing(events) { not result }

  _ = bar.handle(:pause, now)
  resumes(edit bar, events)
}

fn resumes(edit bar: ScrubBar, events: [(Event, MonotonicTime)]) -> Bool {
  claim if (old bar).is_stopped() and never_playing(events) { not result }

  for (event, now) in events {
    invariant if (old bar).is_stopped() and never_playing(events) { bar.is_stopped() }

    command = bar.handle(event, now) catch _ { continue }
    if command is some(:resume) { return true }
  }

  false
}

spec fn never_playing(events: [(Event, MonotonicTime)]) -> Bool {
  every timed in events { not (timed.0 is :report(report) and report.is_playing) }
}

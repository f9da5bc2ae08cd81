// With `carries_on`, takes the viewer on to their destination once a section is out of the way.
part of scrubbar

// Jumps to the destination, if there's no scrub and no section left to wait for.
fn ScrubBar.carry_on(edit self) -> Command? {
  // Until its seek is sent, the jump is decided afresh, since playback may yet overtake it.
  if @is_carrying() { @scrub = none }
  goal = try @goal
  if @scrub is not none or @has_window_expired() or @awaited_section() is not none { return none }
  place = @place()
  if @has_played_to(min(place, @window().end)) {
    @goal = none
    return none
  }

  thumb = @reach().nearest(place)
  scrub = Scrub { origin: @player.position, thumb, may_carry_on: true, phase: :carrying }
  @scrub = scrub
  if @player.is_busy() { return none }
  @set_goal(place, goal.is_live)
  @seek_thumb(scrub, wanted: place)
}

// A section that has to play out, expire or be removed before the viewer is carried on.
fn ScrubBar.awaited_section(self) -> Span? {
  // Without the stop, a seek that failed or landed short would be sent again.
  latest = max(max(@player.position, try @goal?.stop), @available().start)
  @unskippable.first_where(section => covers(section, latest))
}

// When time alone may clear the way to the destination.
fn ScrubBar.carry_due(self) -> MonotonicTime? {
  if @goal is none or @has_window_expired() { return none }
  section = @awaited_section() else return @now
  report = @player.report
  if not report.is_sliding or section.end > @window().end { return none }
  expires_at = report.taken_at + (section.end - report.window.start - @options.live_margin)

  // If that has passed, the true time is beyond the clock's range, and no tick would help.
  if expires_at > @now { expires_at } else { none }
}

fn ScrubBar.has_played_to(self, time: Duration) -> Bool {
  time <= @player.position + @options.position_slack
}

fn ScrubBar.stop_at(edit self, target: Duration) {
  if @goal is some(goal) { @goal = goal.after_seek(target, @window()) }
}

// Drops the destination. A request that's still waiting settles for the thumb.
fn ScrubBar.stay(edit self) {
  if @is_dragging() { return }
  if @is_request_held_short() and @scrub?.phase is some(:waiting(request, due)) {
    @move_thumb(@thumb(), :waiting(Request { ..request, place: @thumb() }, due))
  }

  @goal = none
  if edit @scrub is some(scrub) { scrub.may_carry_on = false }
}

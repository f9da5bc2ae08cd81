// Keeps what the viewer has asked for, and applies the window and the sections to it.
//
// The scrub's phase holds the drag or the request. After each event, `apply_limits` works out the
// thumb and the goal from that, so the code for an event needn't keep them within the limits.
part of scrubbar

fn ScrubBar.jump(edit self, time: Duration) {
  if @is_dragging() { return }
  @ask(Request(time), @now, is_live: @player.report.is_sliding and time >= @window().end)
}

// Takes a new request, in place of whatever the viewer had asked for before.
fn ScrubBar.ask(edit self, request: Request, due: MonotonicTime, is_live: Bool = false) {
  @set_goal(request.place, is_live)
  @move_thumb(request.place, :waiting(request, due))
  @note_change_of_mind()
}

// Asking for anything overrides both the last seek and an earlier choice to stay.
fn ScrubBar.note_change_of_mind(edit self) {
  @just_sought = none
  if edit @scrub is some(scrub) { scrub.may_carry_on = true }
}

// Replaces the goal, if the bar keeps one.
fn ScrubBar.set_goal(edit self, time: Duration, is_live: Bool = false) {
  if @options.carries_on { @goal = Goal { time: @available().nearest(time), is_live } }
}

// This starts a scrub if there isn't one.
fn ScrubBar.move_thumb(edit self, thumb: Duration, phase: Phase) {
  proved require phase is :dragging(_) | :waiting(_, _)
  proved require phase.can_follow(@last_seek()?.time)

  @scrub = if @scrub is some(scrub) {
    Scrub { ..scrub, thumb, phase }
  } else {
    Scrub { origin: @player.position, thumb, phase }
  }
}

// A jump to live that's held short goes on asking for the window's end while it waits.
fn ScrubBar.follow_live_edge(edit self) {
  scrub = @scrub else return
  :waiting(request, due) = scrub.phase else return
  if @goal?.is_live == true and @is_request_held_short() {
    @move_thumb(@thumb(), :waiting(Request(max(request.place, @window().end)), due))
  }
}

// The window and the sections can change while a place waits to be sought. A request is judged
// afresh each time, but a drag goes on from wherever they've pushed it.
fn ScrubBar.apply_limits(edit self) {
  claim if @request() is some(request) { @thumb() == @reach().nearest(request.place) }

  if @scrub?.phase is not some(:dragging(_) | :waiting(_, _)) { return }
  place = @request()?.place else @place()
  thumb = @reach().nearest(place)
  if edit @scrub is some(scrub) { scrub.thumb = thumb }

  // A goal that has a stop keeps its time, and one under a grabbed thumb isn't this drag's.
  if @goal is some(goal) and goal.stop is none and not @is_grabbed() {
    @set_goal(place, goal.is_live)
  }
}

// Whether there's a destination whose request has yet to be sought.
fn ScrubBar.is_request_held_short(self) -> Bool {
  @destination() is not none and @goal?.stop is none
}

// The place that the viewer has picked, which the next key or move goes on from. A finger that
// grabs the thumb goes on from that, wherever they were bound.
fn ScrubBar.place(self) -> Duration {
  if @is_grabbed() { @thumb() } else { @destination() else @unsettled_place() else @thumb() }
}

// A request's place, if it's beyond a section that the seek that's out may yet leave behind.
fn ScrubBar.unsettled_place(self) -> Duration? {
  place = min(try @request()?.place, @window().end)
  sent = try @scrub?.last_seek
  if sent.sent_from is not none and min(place, sent.time) > @thumb() { place } else { none }
}

// Where a key or a drag may pick its place.
fn ScrubBar.pickable(self) -> Span {
  if @options.carries_on { @available() } else { @reach() }
}

// The reported window, less whatever may expire before a seek that's sent now can land.
fn ScrubBar.available(self) -> Span {
  report = @player.report
  if not report.is_sliding { return @window() }
  expiring = max(@now - report.taken_at, 0s) + @options.live_margin
  limits.unexpired(@window(), report.window.start + expiring)
}

// Whether the last fresh report is older than its window is long, which leaves nowhere to seek.
fn ScrubBar.has_window_expired(self) -> Bool {
  report = @player.report
  report.is_sliding and report.window.start + (@now - report.taken_at) > report.window.end
}

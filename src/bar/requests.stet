// Keeps what the viewer has asked for, and applies the window and the sections to it.
part of scrubbar

fn ScrubBar.jump(edit self, time: Duration) {
  if @is_dragging() { return }
  @pick(time, is_live: @player.report.is_sliding and time >= @window().end)
  @ask(Request(time), @now)
}

fn ScrubBar.ask(edit self, asked: Request, due: MonotonicTime) {
  @move_thumb(asked.place, :waiting(due))
  @note_request(asked)
}

fn ScrubBar.note_request(edit self, asked: Request) {
  @just_sought = none
  if edit @scrub is some(scrub) { scrub.asked = asked }
}

// Replaces the goal, if the bar keeps one.
fn ScrubBar.pick(edit self, time: Duration, is_live: Bool = false) {
  if @options.carries_on { @goal = Goal { time: @available().nearest(time), is_live } }
}

// Moves the thumb as near to a time as is allowed, and starts a scrub if there isn't one.
fn ScrubBar.move_thumb(edit self, time: Duration, phase: Phase) {
  proved require phase is :dragging(_) | :waiting(_)
  proved require phase.can_follow(@last_seek()?.time)

  thumb = @reach().nearest(time)
  @scrub = if @scrub is some(scrub) {
    Scrub { ..scrub, thumb, phase }
  } else {
    Scrub { origin: @player.position, thumb, asked: Request(@thumb(), may_carry_on: false), phase }
  }
}

// The window and the sections can change while the thumb waits to be sought. A request is judged
// afresh each time, but a drag goes on from wherever they've pushed it.
fn ScrubBar.keep_thumb_in_reach(edit self) {
  var scrub = @scrub else return
  if scrub.phase is not :dragging(_) | :waiting(_) { return }
  goal = if @goal?.stop is none and not @is_grabbed() { @goal } else { none }
  if goal?.is_live == true and @destination() is some(live_edge) {
    scrub.asked = Request(max(scrub.asked.place, live_edge))
    @scrub = scrub
  }

  place = if @is_dragging() { @place() } else { scrub.asked.place }
  if goal is some(picked) { @pick(place, picked.is_live) }
  @move_thumb(place, scrub.phase)
}

// The place that the viewer has picked, which the next key or move goes on from. A finger that
// grabs the thumb goes on from that, wherever they were bound.
fn ScrubBar.place(self) -> Duration {
  if @is_grabbed() { @thumb() } else { @destination() else @unsettled_place() else @thumb() }
}

// A request's place, if it's beyond a section that the seek that's out may yet leave behind.
fn ScrubBar.unsettled_place(self) -> Duration? {
  scrub = try @scrub
  sent = try scrub.last_seek
  if scrub.phase is not :waiting(_) or sent.sent_from is none { return none }
  place = min(scrub.asked.place, @window().end)
  if min(place, sent.time) > scrub.thumb { place } else { none }
}

// Where a key or a drag may pick its place.
fn ScrubBar.pickable(self) -> Span {
  if @options.carries_on { @available() } else { @reach() }
}

// The reported window, less whatever may expire before a seek that's sent now can land.
fn ScrubBar.available(self) -> Span {
  report = @player.report
  if not report.is_sliding { return @window() }
  expiring = max(@now - report.taken_at, 0s) + @options.live_margin
  limits.unexpired(@window(), report.window.start + expiring)
}

// Whether the last fresh report is older than its window is long, which leaves nowhere to seek.
fn ScrubBar.has_window_expired(self) -> Bool {
  report = @player.report
  report.is_sliding and report.window.start + (@now - report.taken_at) > report.window.end
}

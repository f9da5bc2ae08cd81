// Tracks a player through the commands that it was sent and the reports that come back.
//
// Each report counts the commands that the player had finished when it was taken. That says exactly
// which reports are stale, where comparing positions could only guess.
import ./span { Span }

// Something for the caller to pass on to the player.
pub type Command = seek(Duration) | pause | resume

// The player's state at one moment.
pub data Report {
  taken_at: MonotonicTime,
  // How many of the bar's commands had finished by then, including any that failed.
  commands_done: Size,
  position: Duration,
  // This is true for a player that's only waiting for data.
  is_playing: Bool,
  // The times that the player can seek to.
  window: Span,
  // Whether the window's start moves on in real time, as old media expires.
  is_sliding: Bool = false,
}

// A coarse clock can give two reports the same time, and then playback's progress orders them.
fn Report.is_before(self, other: Report) -> Bool {
  if @commands_done != other.commands_done { return @commands_done < other.commands_done }
  if @taken_at != other.taken_at { return @taken_at < other.taken_at }
  @position < other.position
}

// A report counted more commands than the bar had sent. Believing it could overlap two seeks.
pub data Miscounted { sent: Int, done: Int }

pub Miscounted is Shown {
  fn text(self) -> Text {
    "the player reports {@done} commands done, but was sent {@sent}"
  }
}

pub type Player {
  pub readonly commands_sent: Int,
  // The newest report that wasn't stale when it came.
  pub readonly report: Report,
  // Where the player is, or will be once it has finished its commands.
  pub readonly position: Duration,
  // The report's window, moved on by any newer ones that have come while the player was busy.
  pub readonly window: Span,
  // Outside this module, only the proofs read these two.
  pub readonly state: PlayState,
  pub readonly drag_pause: DragPause? = none,
}
  claim @report.commands_done <= @commands_sent
  claim if @report.commands_done == @commands_sent { @window == @report.window }
  claim if @report.commands_done == @commands_sent { @position >= @report.position }

// Whether the player is playing. This is kept apart from its position, because a report from the
// middle of a slow seek is still right about it.
pub data PlayState {
  is_playing: Bool,
  // The number of the last pause or resume. A report has to count that one to be believed.
  since_command: Int,
  newest: Report,
}

// A pause that was sent for a drag, and the state just before it.
pub data DragPause { sent_at: MonotonicTime, before: PlayState }

fn PlayState.hear(edit self, report: Report) {
  if report.commands_done < @since_command { return }
  if not report.is_before(@newest) {
    @is_playing = report.is_playing
    @newest = report
  } else if report.commands_done == @newest.commands_done and report.taken_at == @newest.taken_at {
    // A player may rewind as it stops, so being further back doesn't show that a stop came first.
    if not report.is_playing { @is_playing = false }
  }
}

pub fn Player.new(report: Report) -> Player {
  Player {
    commands_sent: report.commands_done,
    report,
    position: report.position,
    window: report.window,
    state: PlayState {
      is_playing: report.is_playing,
      since_command: report.commands_done,
      newest: report,
    },
  }
}

pub fn Player.is_busy(self) -> Bool { @report.commands_done < @commands_sent }

pub fn Player.is_paused_for_drag(self) -> Bool { @drag_pause is not none }

// Whether a report was taken before the last command finished, or before one that came earlier.
pub fn Player.is_stale(self, report: Report) -> Bool {
  report.commands_done < @commands_sent or report.is_before(@report)
}

// Believes a report's position unless it's stale. One that falls short by no more than `slack` is
// taken for rounding, so that a seek to a chapter doesn't seem to end in the one before.
pub fn Player.hear(edit self, report: Report, slack: Duration) {
  if report.commands_done > @commands_sent {
    fail Miscounted { sent: @commands_sent, done: report.commands_done }
  }

  // Reports lag, so the news that the player had already stopped can come after a drag's pause.
  if edit @drag_pause is some(pause)
      and report.taken_at < pause.sent_at
      and report.commands_done < @state.since_command {
    pause.before.hear(report)
  }

  @state.hear(report)
  if @is_stale(report) {
    @advance_window(report)
    return
  }

  @report = report
  @window = report.window
  if not (@position - slack <= report.position <= @position) { @position = report.position }
}

// A live window moves on during a slow seek. Taking it back could pull a waiting thumb back too.
fn Player.advance_window(edit self, report: Report) {
  if @is_busy() and report.taken_at > @report.taken_at {
    @window = Span(max(@window.start, report.window.start), max(@window.end, report.window.end))
  }
}

pub fn Player.seek(edit self, target: Duration) -> Command {
  proved require not @is_busy()

  @commands_sent += 1
  @position = target
  :seek(target)
}

// Pauses for a drag. It only asks once, so that a player that can't pause isn't flooded.
pub fn Player.pause_for_drag(edit self, now: MonotonicTime) -> Command? {
  if not @state.is_playing or @drag_pause is not none { return none }
  @drag_pause = DragPause { sent_at: now, before: @state }
  @set_playing(false)
}

// Lets a new drag pause a player that has been playing despite an earlier one's pause.
pub fn Player.forget_broken_pause(edit self) {
  if @state.is_playing { @drag_pause = none }
}

pub fn Player.resume_after_drag(edit self) -> Command? {
  pause = try @drag_pause.take()
  if pause.before.is_playing { @set_playing(true) } else { none }
}

// Pauses, and forgets any resume that was owed.
pub fn Player.pause(edit self) -> Command {
  @drag_pause = none
  @set_playing(false)
}

fn Player.set_playing(edit self, is_playing: Bool) -> Command {
  @commands_sent += 1
  @state = PlayState { ..@state, is_playing, since_command: @commands_sent }
  if is_playing { :resume } else { :pause }
}

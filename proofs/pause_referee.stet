// Judges a bar's pauses and resumes, from what a caller sees. Like referee.stet, it keeps its own
// records and shares no logic with the bar.
import ../scrubbar { Command, Event, Report }

pub type PauseFoul =
  // The player was known to have stopped, by the pause button or by a report.
  | resumed_a_stopped_player
  | resumed_during_scrub
  // The bar resumed without having paused, or paused with no drag or pause button. Only another
  // press may repeat a drag's pause, after a report shows the player playing again.
  | uncalled_for
  // A scrub ended with the player still paused for it, though nothing says it had stopped before.
  | left_paused
  // The pause button sent no pause, or a press sent none to a player that was known to be playing.
  | left_playing

pub data PauseReferee {
  commands_sent: Int,
  // The number of the last pause or resume. A report that misses it is out of date.
  last_toggle: Int,
  newest_report: Report,
  // The player started paused, or `:pause` was sent, or the newest report shows a stop, counts the
  // last pause or resume, and came while no drag had the player paused. So a stop whose report only
  // comes after a drag's pause may still be resumed. It lasts until the newest report shows play.
  is_known_stopped: Bool,
  // The bar has resumed the player, or the newest report shows it playing and counts the last pause
  // or resume. It lasts until another pause, or a report of a stop.
  is_known_playing: Bool,
  is_paused_for_drag: Bool = false,
  // No resume is promised once a report from before the drag's pause finished arrives late and
  // shows a stop, even one that's left over from an earlier drag.
  is_resume_owed: Bool = false,
}

pub fn PauseReferee.new(first: Report) -> PauseReferee {
  PauseReferee {
    commands_sent: first.commands_done,
    last_toggle: first.commands_done,
    newest_report: first,
    is_known_stopped: not first.is_playing,
    is_known_playing: first.is_playing,
  }
}

// Takes in one call of the bar: its event, its command, and what it said it was doing afterward.
pub fn PauseReferee.judge(
  edit self,
  event: Event,
  command: Command?,
  is_scrubbing: Bool,
  is_dragging: Bool,
) -> PauseFoul? {
  if event is :report(report) and report.commands_done <= @commands_sent { @note_report(report) }
  needs_pause = event is :pause or (event is :press(_) and @is_known_playing)
  if needs_pause and command is not some(:pause) { return :left_playing }
  if command is some(sent) { @note_command(sent) }
  if event is :pause {
    @is_known_stopped = true
    @end_pause()
  } else if command is some(:pause) {
    is_repeat = @is_paused_for_drag and not needs_pause
    if is_repeat or @is_known_stopped or not is_dragging { return :uncalled_for }
    @is_paused_for_drag = true
    @is_resume_owed = true
  } else if command is some(:resume) {
    if @is_known_stopped { return :resumed_a_stopped_player }
    if is_scrubbing { return :resumed_during_scrub }
    if not @is_paused_for_drag { return :uncalled_for }
    @end_pause()
  } else if not is_scrubbing {
    if @is_resume_owed { return :left_paused }
    @end_pause()
  }

  none
}

fn PauseReferee.note_command(edit self, command: Command) {
  @commands_sent += 1
  if command is :seek(_) { return }
  @last_toggle = @commands_sent
  @is_known_playing = command is :resume
}

fn PauseReferee.note_report(edit self, report: Report) {
  is_newest = @is_newest(report)
  is_tied = report.commands_done == @newest_report.commands_done
    and report.taken_at == @newest_report.taken_at

  if is_newest { @newest_report = report }
  if report.commands_done < @last_toggle {
    // This may be late news that the player had stopped before the drag paused it.
    if not report.is_playing { @is_resume_owed = false }
    return
  }

  if report.is_playing and is_newest {
    @is_known_playing = true
    @is_known_stopped = false
  } else if not report.is_playing and (is_newest or is_tied) {
    @is_known_playing = false
    if not @is_paused_for_drag { @is_known_stopped = true }
  }
}

// Reports are ordered by their count, then by their time, and then by their position.
fn PauseReferee.is_newest(self, report: Report) -> Bool {
  newest = @newest_report
  (report.commands_done, report.taken_at, report.position)
    >= (newest.commands_done, newest.taken_at, newest.position)
}

fn PauseReferee.end_pause(edit self) {
  @is_paused_for_drag = false
  @is_resume_owed = false
}

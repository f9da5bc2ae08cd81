// Judges a bar by the rules in NOTES.md, knowing only what a caller does: the events that it sent,
// the commands that came back, and what it was told to draw. proved.stet proves that it never calls
// a foul.
//
// It keeps its own records and shares no logic with the bar, so that one slip can't change both.
import ../scrubbar { Command, Event, Options, Report, Span }

pub type Foul = overlapping_seek | moved_by_stale_report | outside_window | passed_section

// What the bar says to draw. It's scrubbing while it has a preview.
pub data Picture { thumb: Duration, is_scrubbing: Bool }

pub data Referee {
  options: Options,
  now: MonotonicTime,
  commands_sent: Int,
  // The last report that was fresh when it came.
  report: Report,
  sections: List<Span> = [],
  picture: Picture,
  // The last reported position, or the last before this scrub's first seek.
  played_to: Duration,
  // This scrub's last seek.
  sought: Duration? = none,
}

pub fn Referee.new(first: Report, options: Options) -> Referee {
  Referee {
    options,
    now: first.taken_at,
    commands_sent: first.commands_done,
    report: first,
    picture: Picture { thumb: first.position, is_scrubbing: false },
    played_to: first.position,
  }
}

// Takes in one call of the bar: its event and time, its command, and what it then said to draw.
pub fn Referee.judge(
  edit self,
  event: Event,
  now: MonotonicTime,
  command: Command?,
  picture: Picture,
) -> Foul? {
  if event is :report(report) and not @is_fresh(report) {
    if picture != @picture or command is not none { return :moved_by_stale_report }
    return none
  }

  @note_event(event, now)
  if command is some(:seek(time)) and @judge_seek(time) is some(foul) { return foul }
  @note_answer(command, picture)
  none
}

// Reports are ordered by their count, then by their time, and then by their position.
fn Referee.is_fresh(self, report: Report) -> Bool {
  if report.commands_done != @commands_sent { return false }
  if report.commands_done > @report.commands_done { return true }
  report.taken_at > @report.taken_at
    or (report.taken_at == @report.taken_at and report.position >= @report.position)
}

fn Referee.note_event(edit self, event: Event, now: MonotonicTime) {
  @now = max(@now, now)
  if event is :unskippable(sections) { @sections = sections }
  if event is :report(report) {
    @report = report
    if @sought is none { @played_to = report.position }
  }
}

fn Referee.note_answer(edit self, command: Command?, picture: Picture) {
  @picture = picture
  if command is not none { @commands_sent += 1 }
  if command is some(:seek(time)) { @sought = time }
  if not picture.is_scrubbing {
    @sought = none
    @played_to = @report.position
  }
}

fn Referee.judge_seek(self, time: Duration) -> Foul? {
  if @report.commands_done != @commands_sent { return :overlapping_seek }
  if not @is_available(time) { return :outside_window }
  if @passes_a_section(@played_to + @options.position_slack, time) { return :passed_section }
  none
}

// The earliest time that won't expire before a seek can land.
fn Referee.earliest(self) -> Duration {
  window = @report.window
  if not @report.is_sliding { return window.start }
  age = max(@now - @report.taken_at, 0s)
  min(window.start + (age + @options.live_margin), window.end)
}

fn Referee.is_available(self, time: Duration) -> Bool { @earliest() <= time <= @report.window.end }

// Whether any media that hasn't expired is both between two times and in a section.
fn Referee.passes_a_section(self, from: Duration, to: Duration) -> Bool {
  start = max(from, @earliest())
  @sections.any(section => max(start, section.start) < min(to, section.end))
}

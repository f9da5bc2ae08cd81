// Judges a bar by the rules in NOTES.md, knowing only what a caller does: the events that it sent,
// the commands that came back, and what it was told to draw. laws.stet proves that it never calls a
// foul.
//
// It keeps its own records and shares no logic with the bar, so that one slip can't change both.
import ../scrubbar { Command, Event, Options, Report, Span }

// A report is fresh if it counts every command, and no newer one has come. A place is allowed if a
// seek there would be neither outside the window nor past a section.
pub type Foul =
  // A seek was sent before a report had counted every earlier command.
  | overlapping_seek
  // A report that wasn't fresh changed the picture, or caused a command.
  | moved_by_stale_report
  // A seek left the last fresh report's window. If that's sliding, it loses `live_margin` and what
  // has expired since. With less than the margin left only its end is allowed, and with none of it
  // left no place is.
  | outside_window
  // A seek passed some of a listed section that lay ahead of playback, give or take
  // `position_slack`. A part that has expired, or is within `live_margin` of it, doesn't count.
  | passed_section
  // The thumb left an allowed place that was asked for, or the scrub's last seek went elsewhere.
  // A cancel or a tap asks for the waiting request's place, or else for the thumb's old place if
  // the scrub has sent a seek. This excuses a release that may have been held short, and says
  // nothing of chapter keys, or of any request but a jump while there's a destination.
  | lost_request
  // A seek wasn't for a request, a drag that has moved, or a destination. So a grab sends none, and
  // a tap only sends one that was waiting at its press.
  | needless_seek
  // Nothing had moved the player or was waiting to, as after a plain cancel or tap, and yet the
  // thumb wasn't where the last fresh report put playback, give or take `position_slack`.
  | strayed_from_playback
  // Outside a drag, a scrub waited for a free player, other than for `key_delay` after a key that
  // moved the thumb. The caller still has to send the tick.
  | stalled

// What the bar says to draw. It's scrubbing while it has a preview.
pub data Picture { thumb: Duration, is_scrubbing: Bool, has_destination: Bool = false }

pub data Referee {
  options: Options,
  now: MonotonicTime,
  commands_sent: Int,
  // The last report that was fresh when it came.
  report: Report,
  // Its window, or the furthest that each end has got in newer reports from a busy player.
  window: Span,
  sections: List<Span> = [],
  picture: Picture,
  // The last reported position, or the furthest since the last before this scrub's first seek.
  played_to: Duration,
  // This scrub's last seek.
  sought: Duration? = none,
  // The last report's position when that was sent outside a drag, until the next fresh report.
  sought_from: Duration? = none,
  // A drag's last seek, while a paused player may only be showing that preview.
  previewed: Duration? = none,
  // Whether a key, a jump or a release has asked for a place in this scrub.
  has_asked: Bool = false,
  // Whether one of those, or a cancel, is still to be sought. A drag sets that aside.
  is_seek_owed: Bool = false,
  // The place that was last asked for, unless that depends on the chapters or a destination.
  asked: Duration? = none,
  // Whether a release asked for it, with a finger that may have been further on.
  is_released: Bool = false,
  // Where the thumb was before the drag, while a finger is down.
  dragged_from: Duration? = none,
  // Whether a seek was owed when that finger came down.
  was_seek_owed: Bool = false,
  // Where the finger is along the bar, if it grabbed the thumb and hasn't moved sideways.
  grabbed_at: F64? = none,
  // Whether a destination was showing, when there was last no finger down. It excuses nothing
  // without `carries_on`.
  had_destination: Bool = false,
  // When the last request has to have been acted on, if the player is free.
  deadline: MonotonicTime,
}

pub fn Referee.new(first: Report, options: Options) -> Referee {
  Referee {
    options,
    now: first.taken_at,
    commands_sent: first.commands_done,
    report: first,
    window: first.window,
    picture: Picture { thumb: first.position, is_scrubbing: false },
    played_to: first.position,
    deadline: first.taken_at,
  }
}

// Takes in one call of the bar: its event and time, its command, and what it then said to draw.
pub fn Referee.judge(
  edit self,
  event: Event,
  now: MonotonicTime,
  command: Command?,
  picture: Picture,
) -> Foul? {
  if event is :report(report) and not @is_fresh(report) {
    if picture != @picture or command is not none { return :moved_by_stale_report }
    @note_stale_report(report)
    return none
  }

  var request = @request(event)
  from = @key_start()
  @note_event(event, now, picture)
  is_known = if event is :skip(amount) { @has_stepped(from, amount, picture) } else { true }
  if @dragged_from is none {
    @asked = if is_known { request } else { none }
    if is_known and event is :jump(_) | :skip(_) { @is_released = false }
  }

  may_carry_on = @had_destination and @dragged_from is none and not @is_seek_owed
  if may_carry_on and command is some(:seek(_)) {
    // The bar's own jump is a new scrub, so any earlier one has to be fit to end.
    if request is some(time) and @is_lost(time, Picture { ..picture, is_scrubbing: false }) {
      return :lost_request
    }

    request = none
    @end_scrub()
  } else if command is some(:seek(_)) and not @may_seek() {
    return :needless_seek
  } else if @dragged_from is none and @is_undisturbed() {
    is_jump_waiting = may_carry_on and picture.is_scrubbing and picture.thumb >= @report.position
    if not @is_at_playback(picture.thumb) and not is_jump_waiting { return :strayed_from_playback }
  }

  if command is some(:seek(time)) and @judge_seek(time) is some(foul) { return foul }
  if request is some(time) and @is_lost(time, picture) { return :lost_request }
  @note_answer(command, picture)
  if @is_stalled() { :stalled } else { none }
}

// The place that an event asks for, or that an earlier one is still asking for. It's none if that
// depends on the finger or the chapters, or if the thumb may yet move on to a destination.
pub fn Referee.request(self, event: Event) -> Duration? {
  thumb = @picture.thumb
  is_held_short = @options.carries_on and @picture.has_destination
  if @dragged_from is some(start) {
    return match event {
      :release if @grabbed_at is none => if is_held_short { none } else { thumb }
      :release | :cancel if @is_undisturbed() or @had_destination => none
      :release | :cancel => if @was_seek_owed { @asked } else { start }
      else => none
    }
  }

  match event {
    :jump(time) => time
    _ if is_held_short => none
    :skip(_) if @key_start() is none => none
    :skip(amount) if @key_start() is some(from) and from + amount != from => from + amount
    :press(_) | :next_chapter | :previous_chapter => none
    _ if @is_seek_owed => @asked
    else => if @picture.is_scrubbing and not @is_undisturbed() { thumb } else { none }
  }
}

// A key counts from the thumb, unless that's held short of both a request and a seek that's out.
pub fn Referee.key_start(self) -> Duration? {
  thumb = @picture.thumb
  is_seek_ahead = @sought_from is not none and @sought is some(time) and time > thumb
  if @is_seek_owed and is_seek_ahead { max(thumb, min(try @asked, @window.end)) } else { thumb }
}

// Whether a skip is sure to have counted. One that the limits leave no room for does nothing.
fn Referee.has_stepped(self, from: Duration?, amount: Duration, picture: Picture) -> Bool {
  start = from else return false
  (start + amount > start and picture.thumb > start)
    or (start + amount < start and @earliest() < start)
}

// A seek is for a drag's preview, which a grab doesn't have until it moves, or for a request.
fn Referee.may_seek(self) -> Bool {
  if @dragged_from is not none {
    @grabbed_at is none
  } else {
    @is_seek_owed and not @is_undisturbed()
  }
}

// Whether nothing has moved the player in this scrub, and nothing is waiting to.
fn Referee.is_undisturbed(self) -> Bool { @sought is none and not @has_asked }

fn Referee.is_on_thumb(self, along: F64) -> Bool {
  distance = (along - @window.fraction_at(@picture.thumb)).abs()
  @options.grab_radius > 0.0 and distance <= @options.grab_radius + F64.epsilon()
}

fn Referee.is_at_playback(self, thumb: Duration) -> Bool {
  @report.position <= thumb <= @report.position + @options.position_slack
}

// Keys and jumps are ignored during a drag, and a key that leaves the thumb in place does nothing.
fn Referee.is_asking(self, event: Event, picture: Picture) -> Bool {
  if @dragged_from is not none { return event is :release and @grabbed_at is none }
  is_key = event is :skip(_) | :next_chapter | :previous_chapter
  event is :jump(_) or (is_key and picture.thumb != @picture.thumb)
}

// Reports are ordered by their count, then by their time, and then by their position.
fn Referee.is_fresh(self, report: Report) -> Bool {
  if report.commands_done != @commands_sent { return false }
  if report.commands_done > @report.commands_done { return true }
  report.taken_at > @report.taken_at
    or (report.taken_at == @report.taken_at and report.position >= @report.position)
}

fn Referee.note_stale_report(edit self, report: Report) {
  if not @is_player_busy() or report.commands_done > @commands_sent { return }
  if report.taken_at <= @report.taken_at { return }
  @window = Span(max(report.window.start, @window.start), max(report.window.end, @window.end))
}

fn Referee.note_event(edit self, event: Event, now: MonotonicTime, picture: Picture) {
  @now = max(@now, now)
  if @is_asking(event, picture) {
    @has_asked = true
    @is_seek_owed = true
    if event is :release { @is_released = true }
  }

  match event {
    :report(report) => {
      @report = report
      @window = report.window
      if @sought_from.take() is some(from) and not @has_seek_failed(from) { @previewed = none }
      is_watching = report.is_playing or @previewed is none
      if @sought is none or (is_watching and report.position > @played_to) {
        @played_to = report.position
      }
    }
    :unskippable(sections) => @sections = sections
    :press(touch) => {
      is_first = @dragged_from is none
      @grabbed_at = if is_first and @is_on_thumb(touch.along) { touch.along } else { none }
      if is_first { @was_seek_owed = @is_seek_owed }
      @dragged_from = @dragged_from else @picture.thumb
      @is_seek_owed = false
    }
    :move(touch) => if @grabbed_at != touch.along { @grabbed_at = none }
    :release | :cancel => if @dragged_from.take() is not none {
      @deadline = @now
      is_tap = @grabbed_at.take() is not none and event is :release
      @is_seek_owed = if is_tap { @was_seek_owed } else { not @is_undisturbed() }
    }
    :jump(_) => @deadline = @now
    :skip(_) | :next_chapter | :previous_chapter => if picture.thumb != @picture.thumb {
      @deadline = @now + @options.key_delay
    }
    :chapters(_) | :buffered(_) | :stay | :pause | :tick => {}
  }
}

// Whether the player is still where a preview left it, and that's no landing for the last seek.
fn Referee.has_seek_failed(self, from: Duration) -> Bool {
  @report.position == from
    and @sought is some(sought)
    and @previewed is some(preview)
    and (from - sought).abs() > (from - preview).abs()
}

fn Referee.note_answer(edit self, command: Command?, picture: Picture) {
  @picture = picture
  if command is not none { @commands_sent += 1 }
  if command is some(:seek(time)) {
    @sought = time
    @is_seek_owed = false
    @sought_from = if @dragged_from is none { @report.position } else { none }
    if @dragged_from is not none { @previewed = time }
  }

  if @dragged_from is none {
    @had_destination = @options.carries_on and picture.has_destination
  }

  if not picture.is_scrubbing { @end_scrub() }
}

fn Referee.end_scrub(edit self) {
  @sought = none
  @sought_from = none
  @previewed = none
  @has_asked = false
  @is_released = false
  @is_seek_owed = false
  @played_to = @report.position
}

fn Referee.judge_seek(self, time: Duration) -> Foul? {
  if @is_player_busy() { return :overlapping_seek }
  if not @is_available(time) { return :outside_window }
  if @passes_a_section(@played_to + @options.position_slack, time) { return :passed_section }
  none
}

// An allowed request holds the thumb for as long as the scrub lasts, and is the scrub's last seek.
fn Referee.is_lost(self, time: Duration, picture: Picture) -> Bool {
  if not @is_available(time) or @passes_a_section(@played_to, time) { return false }
  if picture.is_scrubbing { return picture.thumb != time }
  @sought != time and not @may_be_held_short(time)
}

// Whether a release may have been held short by a section, in which playback has got that far.
fn Referee.may_be_held_short(self, time: Duration) -> Bool {
  furthest = @report.position + @options.position_slack
  @is_released
    and time <= furthest
    and @sections.any(section => section.start <= furthest and @report.position < section.end)
}

// A scrub may wait for the finger, the player or another key, and for nothing else.
fn Referee.is_stalled(self) -> Bool {
  @picture.is_scrubbing and @dragged_from is none and not @is_player_busy() and @now >= @deadline
}

fn Referee.is_player_busy(self) -> Bool { @report.commands_done != @commands_sent }

// The earliest time that won't expire before a seek can land.
fn Referee.earliest(self) -> Duration {
  if not @report.is_sliding { return @window.start }
  age = max(@now - @report.taken_at, 0s)
  max(@window.start, min(@report.window.start + (age + @options.live_margin), @window.end))
}

fn Referee.is_available(self, time: Duration) -> Bool {
  is_gone = @report.is_sliding and time < @report.window.start + (@now - @report.taken_at)
  not is_gone and @earliest() <= time <= @window.end
}

// Whether any media that hasn't expired is both between two times and in a section.
fn Referee.passes_a_section(self, from: Duration, to: Duration) -> Bool {
  start = max(from, @earliest())
  @sections.any(section => max(start, section.start) < min(to, section.end))
}

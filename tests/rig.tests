import scrubbar { Command, Event, Options, Report, ScrubBar, Span, Touch }
import ../src/helpers { at, playing }

pub const ad = Span(600s, 630s)
pub const ad_breaks = [Span(300s, 330s), ad]
pub const carrying_on = Options { carries_on: true }

// A bar with a clock that only moves when it's told to, and a player that only reports when asked.
pub data Rig { bar: ScrubBar, player: Report, elapsed: Duration = 0s, sent: List<Command> = [] }

pub fn Rig.new(
  report: Report,
  options: Options = Options {},
  sections: [Span] = [],
  chapters: [Duration] = [],
) -> Rig {
  var rig = Rig { bar: ScrubBar(report, options), player: report }

  // An empty list isn't sent, so that most tests try a bar that has never had one.
  if not sections.is_empty() { rig.send(:unskippable(sections)) }
  if not chapters.is_empty() { rig.send(:chapters(chapters)) }
  rig
}

pub fn live(position: Duration, window: Span) -> Report {
  Report { ..playing(position), window, is_sliding: true }
}

pub fn Rig.send(edit self, event: Event) {
  command = @bar.handle(event, at(@elapsed)) else return
  @sent.push(command)
  @player.commands_done += 1
  match command {
    :seek(target) => @player.position = target
    :pause => @player.is_playing = false
    :resume => @player.is_playing = true
  }
}

pub fn Rig.wait(edit self, time: Duration) {
  @elapsed += time
  @send(:tick)
}

// Reports that every command so far has finished.
pub fn Rig.report(edit self) { @send(:report(Report { ..@player, taken_at: at(@elapsed) })) }

pub fn Rig.press(edit self, along: F64) { @send(:press(Touch { along })) }

pub fn Rig.move(edit self, along: F64, away: F64 = 0.0) { @send(:move(Touch { along, away })) }

// Reports until the bar has nothing more to send.
pub fn Rig.settle(edit self) {
  loop {
    count = @sent.size
    @report()
    if @sent.size == count { return }
  }
}

// Sends an event to a player that finishes each command at once, and reports that.
pub fn Rig.act(edit self, event: Event) {
  count = @sent.size
  @send(event)
  if @sent.size > count { @settle() }
}

// Reports a position some time later, by when a sliding window has moved on.
pub fn Rig.play_to(edit self, position: Duration, after: Duration = 200ms) {
  @elapsed += after
  @player.position = position
  if @player.is_sliding {
    @player.window = Span(@player.window.start + after, @player.window.end + after)
  }

  @report()
}

// Sets the clock, with no tick, and sends an event.
pub fn Rig.send_at(edit self, elapsed: Duration, event: Event) {
  @elapsed = elapsed
  @send(event)
}

// Sets the clock, and sends a report that's taken as it arrives.
pub fn Rig.report_at(edit self, elapsed: Duration, report: Report) {
  @elapsed = elapsed
  @player = report
  @report()
}

pub fn Rig.seeks(self) -> List<Duration> {
  @sent.filter_map(command => if command is :seek(time) { some(time) } else { none })
}

import scrubbar { Command, Event, Options, Report, ScrubBar, Span, Touch }
import ../src/helpers { at, playing }

// A bar with a clock that only moves when it's told to, and a player that only reports when asked.
pub data Rig { bar: ScrubBar, player: Report, elapsed: Duration = 0s, sent: List<Command> = [] }

pub fn Rig.new(report: Report, options: Options = Options {}) -> Rig {
  Rig { bar: ScrubBar(report, options), player: report }
}

pub fn live(position: Duration, window: Span) -> Report {
  Report { ..playing(position), window, is_sliding: true }
}

pub fn Rig.send(edit self, event: Event) {
  command = @bar.handle(event, at(@elapsed)) else return
  @sent.push(command)
  @player.commands_done += 1
  match command {
    :seek(target) => @player.position = target
    :pause => @player.is_playing = false
    :resume => @player.is_playing = true
  }
}

pub fn Rig.wait(edit self, time: Duration) {
  @elapsed += time
  @send(:tick)
}

// Reports that every command so far has finished.
pub fn Rig.report(edit self) { @send(:report(Report { ..@player, taken_at: at(@elapsed) })) }

pub fn Rig.press(edit self, along: F64) { @send(:press(Touch { along })) }

pub fn Rig.move(edit self, along: F64, away: F64 = 0.0) { @send(:move(Touch { along, away })) }

// Reports until the bar has nothing more to send.
pub fn Rig.settle(edit self) {
  loop {
    count = @sent.size
    @report()
    if @sent.size == count { return }
  }
}

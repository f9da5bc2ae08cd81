// What the bar makes of its options, lists and reports.
//
// Reports are ordered by count, then time, then position, and then as they arrive. The referee adds
// that one which isn't fresh causes no command.
part of scrubbar

spec fn Call.obeys_input_rules(self) -> Bool {
  @keeps_options()
    and @replaces_lists_whole()
    and @invents_no_report()
    and @keeps_thumb_on_stale_report()
    and @keeps_scrub_on_stale_report()
    and @believes_fresh_report()
    and @moves_window_on()
    and @takes_window_back_only_on_fresh_report()
}

spec fn Call.keeps_options(self) -> Bool { identical(@after.options, @before.options) }

// Each list is replaced whole by its own event, and by no other.
spec fn Call.replaces_lists_whole(self) -> Bool {
  starts = if @event is :chapters(list) { list } else { @before.chapter_starts }
  ranges = if @event is :buffered(list) { list } else { @before.buffered }
  sections = if @event is :unskippable(list) { list } else { @before.unskippable }
  @after.chapter_starts == starts and @after.buffered == ranges and @after.unskippable == sections
}

spec fn Call.invents_no_report(self) -> Bool {
  @after.player.report == @before.player.report or @event == :report(@after.player.report)
}

// A report that misses a command, or is older than the last, doesn't move the thumb.
spec fn Call.keeps_thumb_on_stale_report(self) -> Bool {
  if @event is :report(report) and @before.has_moved_past(report) {
    @after.thumb() == @before.thumb()
  }
}

spec fn Call.keeps_scrub_on_stale_report(self) -> Bool {
  if @is_ignored() { identical(@after.scrub, @before.scrub) }
}

// A newer report that counts every command is always believed.
spec fn Call.believes_fresh_report(self) -> Bool {
  if @event is :report(report) and report.commands_done == @before.player.commands_sent {
    report.taken_at <= @before.player.report.taken_at or @after.player.report == report
  }
}

// The window keeps up with newer reports, even while the player is busy.
spec fn Call.moves_window_on(self) -> Bool {
  if @event is :report(report) and report.taken_at > @before.player.report.taken_at {
    report.commands_done < @before.player.report.commands_done
      or @after.has_window_reached(report.window)
  }
}

spec fn Call.takes_window_back_only_on_fresh_report(self) -> Bool {
  @after.has_window_reached(@before.window()) or @event == :report(@after.player.report)
}

spec fn ScrubBar.has_window_reached(self, window: Span) -> Bool {
  @window().start >= window.start and @window().end >= window.end
}

// Whether a report misses a command, or counts the same ones as a later report that has been heard.
spec fn ScrubBar.has_moved_past(self, report: Report) -> Bool {
  heard = @player.report
  report.commands_done < @player.commands_sent
    or (report.commands_done == heard.commands_done and report.taken_at < heard.taken_at)
}

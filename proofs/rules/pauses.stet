// When a drag's pause begins and ends. The pause referee judges the rest.
part of scrubbar

spec fn Call.obeys_pause_rules(self) -> Bool {
  @resumes_only_after_drag_pause() and @begins_drag_pause_only_by_pausing()
}

spec fn Call.resumes_only_after_drag_pause(self) -> Bool {
  if @command is some(:resume) { @before.player.is_paused_for_drag() and @after.scrub is none }
}

spec fn Call.begins_drag_pause_only_by_pausing(self) -> Bool {
  if @after.player.is_paused_for_drag() and not @before.player.is_paused_for_drag() {
    @command is some(:pause) and @after.is_dragging()
  }
}

// Whether the bar takes playback to be stopped, and not just paused for a drag.
pub spec fn ScrubBar.is_stopped(self) -> Bool {
  not @player.state.is_playing and @player.drag_pause is none
}

// When the bar pauses and resumes, by its own records. The pause referee judges the same from a
// caller's side, and its proof rests on these.
part of scrubbar

spec fn Call.obeys_pause_rules(self) -> Bool {
  @pauses_when_asked()
    and @resumes_only_after_drag_pause()
    and @begins_drag_pause_only_by_pausing()
    and @tracks_play_state()
    and @tracks_drag_pause()
    and @stays_stopped()
}

// The pause button always pauses, and so does a press if the player is taken to be playing.
spec fn Call.pauses_when_asked(self) -> Bool {
  if @event is :pause or (@event is :press(_) and @before.player.state.is_playing) {
    @command is some(:pause)
  }
}

spec fn Call.resumes_only_after_drag_pause(self) -> Bool {
  if @command is some(:resume) { @before.player.is_paused_for_drag() and @after.scrub is none }
}

spec fn Call.begins_drag_pause_only_by_pausing(self) -> Bool {
  if @after.player.is_paused_for_drag() and not @before.player.is_paused_for_drag() {
    @command is some(:pause) and @after.is_dragging()
  }
}

// Apart from a report, only a pause or a resume changes whether the player is taken to be playing.
spec fn Call.tracks_play_state(self) -> Bool {
  (heard, state) = (@player_as_heard().state, @after.player.state)
  if @command is some(:pause | :resume) {
    state.is_playing == (@command is some(:resume))
      and state.since_command == @after.player.commands_sent
      and state.newest == heard.newest
  } else {
    state == heard
  }
}

// A drag only pauses a playing player, and only a press does so twice. That pause is remembered
// until the pause button or the scrub's end, which resumes unless the player had already stopped.
spec fn Call.tracks_drag_pause(self) -> Bool {
  (heard, pause) = (@player_as_heard(), @after.player.drag_pause)
  was_playing = heard.drag_pause?.before.is_playing
  match @command {
    some(:pause) if @event is :pause => pause is none
    some(:pause) => @after.is_dragging()
      and heard.state.is_playing
      and pause?.before == heard.state
      and (heard.drag_pause is none or @event is :press(_))
    some(:resume) => pause is none and was_playing == true
    else =>
      pause == heard.drag_pause or (pause is none and @after.scrub is none and was_playing == false)
  }
}

// Only a report that shows it playing can start a player that the bar takes to be stopped.
spec fn Call.stays_stopped(self) -> Bool {
  is_started = @event is :report(report) and report.is_playing
  if @before.is_stopped() and not is_started { @after.is_stopped() }
}

// The bar's record of the player after this call's report, if it has one, and before its command.
spec fn Call.player_as_heard(self) -> Player {
  var player = @before.player
  if @event is :report(report) {
    player.hear(report, @before.options.position_slack) catch _ {}
  }

  player
}

// Whether the bar takes playback to be stopped, and not just paused for a drag.
pub spec fn ScrubBar.is_stopped(self) -> Bool {
  not @player.state.is_playing and @player.drag_pause is none
}

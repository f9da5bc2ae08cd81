// Decides what to tell the player, once an event has been taken in.
part of scrubbar

fn ScrubBar.answer(edit self, event: Event) -> Command? {
  // The bar's own jump never shares a call with a key, a waiting seek or the end of a drag's pause,
  // so that the caller sees how each of those turns out. If it's due, `wake_at` asks for a tick.
  is_key = event is :skip(_) | :next_chapter | :previous_chapter
  is_viewers_turn = is_key or @is_seek_waiting() or @player.is_paused_for_drag()
  var command: Command? = if event is :pause { @player.pause() } else { @next_command() }
  if command is none and not is_viewers_turn { command = @carry_on() }
  if @scrub is none and @destination() is some(time) and @has_played_to(time) { @goal = none }
  command
}

fn ScrubBar.next_command(edit self) -> Command? {
  // The thumb is kept until it has been sought, or there's nowhere or no need to seek.
  claim if old @scrub is some(scrub) and scrub.phase is not :withdrawn | :carrying {
    @scrub?.thumb == scrub.thumb
      or (@scrub is none and (scrub.last_seek?.time == scrub.thumb or @has_window_expired()))
      or (@scrub is none
        and scrub.phase is :waiting(request, _)
        and (old self).is_already_in_section(scrub, request.wanted))
  }

  // This is `leaves_player_at_limit` for any request, even one whose place no rule states.
  claim if (old self).request() is some(request)
      and (old self).is_player_at_limit()
      and (old self).thumb() <= (old self).reach().end < request.wanted {
    result is not some(:seek(_))
  }

  if @is_dragging() and @player.pause_for_drag(@now) is some(command) { return command }
  if @player.is_busy() { return none }
  scrub = try @scrub
  match scrub.phase {
    :dragging(drag) => @seek_preview(scrub, drag)
    :waiting(_, due) if @now < due => none
    // Waiting for a better report would never end, if the window is shorter than their lag.
    :waiting(_, _) if @has_window_expired() => @finish()
    :waiting(request, _) => @seek_thumb(scrub, request.wanted)
    :landing | :withdrawn | :carrying => @finish()
  }
}

// Sends a scrub's last seek, or ends it if the player is already there.
fn ScrubBar.seek_thumb(edit self, scrub: Scrub, wanted: Duration) -> Command? {
  proved require not @player.is_busy()

  @stop_at(scrub.thumb)
  is_there = (scrub.last_seek?.time == scrub.thumb and @player.position == scrub.thumb)
    or @is_already_in_section(scrub, wanted)

  if is_there { return @finish() }
  preview = scrub.last_seek?.preview
  sent = Seek { time: scrub.thumb, sent_from: @player.report.position, preview }
  @send_seek(scrub, sent, :landing)
}

// Whether a section holds the viewer short, and the player is as far into it as they may go. A seek
// would only replay some of it, or skip some by landing on the next keyframe.
fn ScrubBar.is_already_in_section(self, scrub: Scrub, wanted: Duration) -> Bool {
  if wanted <= scrub.thumb { return false }
  limit = @reach().end
  reported = @player.report.position

  // `live_margin` can put the limit ahead of playback, but a destination can wait for that part.
  can_wait = @destination() is not none and scrub.last_seek is none
  reported <= limit < wanted
    and (limit <= reported + @options.position_slack or can_wait)
    and @unskippable.any(section => covers(section, limit) and section.start <= @player.position)
}

fn ScrubBar.send_seek(edit self, scrub: Scrub, sent: Seek, phase: Phase) -> Command {
  proved require not @player.is_busy()
  proved require phase is :dragging(_) or (phase is :landing and sent.time == scrub.thumb)
  proved require phase.can_follow(sent.time)

  @scrub = Scrub { ..scrub, last_seek: sent, phase }
  @just_sought = sent.time
  @player.seek(sent.time)
}

// Resuming only after the last seek has landed avoids a burst of sound from the wrong place.
fn ScrubBar.finish(edit self) -> Command? {
  @scrub = none
  if @goal?.stop is none { @goal = none }
  @player.resume_after_drag()
}

// A drag, from its press to its release or cancel.
part of scrubbar

fn ScrubBar.press(edit self, touch: Touch) {
  claim @is_grabbed() == (old self).would_grab(touch)

  @player.forget_broken_pause()
  touched = @window().time_at(touch.along)
  drag = Drag {
    thumb_before: @drag()?.thumb_before else @thumb(),
    was_seek_waiting: @drag()?.was_seek_waiting else @is_seek_waiting(),
    goal_before: if @drag() is some(earlier) { earlier.goal_before } else { @goal },
    paced_from: @now,
    along: touch.along,
    speed: touch.speed(@options.band_height),
    aim: @pickable().nearest(touched),
    wanted: touched,
  }

  gap = touch.along - @window().fraction_at(@thumb())
  if not @is_dragging() and is_grab(gap, @options.grab_radius) {
    @move_thumb(@thumb(), :dragging(Drag { ..drag, aim: @thumb(), gap, is_grabbed: true }))
  } else {
    @follow_finger(drag, @pickable())
  }
}

fn ScrubBar.move(edit self, touch: Touch) {
  drag = @drag() else return
  speed = touch.speed(@options.band_height)
  if drag.is_grabbed and touch.along == drag.along {
    @move_thumb(@thumb(), :dragging(Drag { ..drag, speed }))
    return
  }

  pickable = @pickable()
  leeway = drag.leeway(touch.along, speed, @place(), pickable)
  @follow_finger(drag.moved(touch.along, speed, @place(), @window(), pickable), leeway)
}

fn ScrubBar.follow_finger(edit self, drag: Drag, leeway: Span) {
  proved require not drag.is_grabbed

  radius = @window().share(@options.chapter_radius * drag.speed.rate)
  snapped = chapters.snap(@chapter_starts, drag.aim, radius, @pickable(), leeway)
  target = leeway.nearest(snapped)

  // The aim is on the wrong side if the chapter or limit that held the thumb has gone. Left there,
  // it would keep the thumb still until the finger had made up the gap.
  aim = if target == snapped { drag.aim } else { target }
  wanted = if drag.wanted > drag.aim { drag.wanted } else { target }
  @pick(target)
  @move_thumb(target, :dragging(Drag { ..drag, aim, wanted }))
}

fn ScrubBar.release(edit self) {
  scrub = @scrub else return
  :dragging(drag) = scrub.phase else return
  if not drag.is_grabbed {
    @ask(Request { place: @place(), wanted: drag.wanted }, @now)
  } else if not drag.was_seek_waiting and scrub.last_seek?.time is some(thumb) {
    // The tap came while a seek was landing. It has no preview to undo, so that isn't sent again.
    @scrub = Scrub { ..scrub, thumb, phase: :landing }
  } else {
    // A tap asks for nothing, but mustn't lose what was asked for before it.
    @cancel()
  }
}

fn ScrubBar.cancel(edit self) {
  scrub = @scrub else return
  :dragging(drag) = scrub.phase else return
  @goal = drag.goal_before
  if not drag.was_seek_waiting and scrub.last_seek is none {
    @scrub = Scrub { ..scrub, thumb: @player.position, phase: :withdrawn }
    return
  }

  // The limits come later, since a goal needs the old thumb to tell whether it was held short.
  @scrub = Scrub { ..scrub, thumb: drag.thumb_before, phase: :waiting(@now) }
  if drag.was_seek_waiting {
    @note_request(scrub.asked)
  } else {
    // A request that had been sought is made again, and this time a section may stop it.
    @note_request(Request(drag.thumb_before, scrub.asked.may_carry_on))
    if scrub.asked.may_carry_on and @goal is none { @pick(drag.thumb_before) }
  }
}

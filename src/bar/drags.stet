// A drag, from its press to its release or cancel.
part of scrubbar

type Drag {
  steering: Steering,
  // When the drag began or last sought a preview.
  paced_from: MonotonicTime,
  before: BeforeDrag,
}

// How things stood when the finger first came down, for a cancel or a tap to put back.
type BeforeDrag { thumb: Duration, was_seek_waiting: Bool, goal: Goal? }

fn ScrubBar.press(edit self, touch: Touch) {
  claim @is_grabbed() == (old self).would_grab(touch)

  @player.forget_broken_pause()
  before = @drag()?.before
    else BeforeDrag { thumb: @thumb(), was_seek_waiting: @is_seek_waiting(), goal: @goal }

  touched = @window().time_at(touch.along)
  steering = Steering {
    along: touch.along,
    speed: touch.speed(@options.band_height),
    aim: @pickable().nearest(touched),
    wanted: touched,
  }

  var drag = Drag { steering, paced_from: @now, before }
  gap = touch.along - @window().fraction_at(@thumb())
  if not @is_dragging() and is_grab(gap, @options.grab_radius) {
    drag.steering = Steering { ..steering, aim: @thumb(), gap, is_grabbed: true }
    @move_thumb(@thumb(), :dragging(drag))
  } else {
    @follow_finger(drag, @pickable())
  }
}

fn ScrubBar.move(edit self, touch: Touch) {
  var drag = @drag() else return
  speed = touch.speed(@options.band_height)
  if drag.steering.is_grabbed and touch.along == drag.steering.along {
    drag.steering.speed = speed
    @move_thumb(@thumb(), :dragging(drag))
    return
  }

  pickable = @pickable()
  leeway = drag.steering.leeway(touch.along, speed, @place(), pickable)
  drag.steering = drag.steering.moved(touch.along, speed, @place(), @window(), pickable)
  @follow_finger(drag, leeway)
}

// Puts the thumb where the finger has steered, or on a chapter near there.
fn ScrubBar.follow_finger(edit self, drag: Drag, leeway: Span) {
  proved require not drag.steering.is_grabbed

  radius = @window().share(@options.chapter_radius * drag.steering.speed.rate)
  snapped = chapters.snap(@chapter_starts, drag.steering.aim, radius, @pickable(), leeway)
  place = leeway.nearest(snapped)
  @pick(place)
  @move_thumb(place, :dragging(Drag { ..drag, steering: drag.steering.settled(snapped, place) }))
}

fn ScrubBar.release(edit self) {
  scrub = @scrub else return
  :dragging(drag) = scrub.phase else return
  if not drag.steering.is_grabbed {
    @ask(Request { place: @place(), wanted: drag.steering.wanted }, @now)
  } else if not drag.before.was_seek_waiting and scrub.last_seek?.time is some(thumb) {
    // The tap came while a seek was landing. It has no preview to undo, so that isn't sent again.
    @scrub = Scrub { ..scrub, thumb, phase: :landing }
  } else {
    // A tap asks for nothing, but mustn't lose what was asked for before it.
    @cancel()
  }
}

fn ScrubBar.cancel(edit self) {
  scrub = @scrub else return
  :dragging(drag) = scrub.phase else return
  @goal = drag.before.goal
  if not drag.before.was_seek_waiting and scrub.last_seek is none {
    @scrub = Scrub { ..scrub, thumb: @player.position, phase: :withdrawn }
    return
  }

  // The limits come later, since a goal needs the old thumb to tell whether it was held short.
  @scrub = Scrub { ..scrub, thumb: drag.before.thumb, phase: :waiting(@now) }
  if drag.before.was_seek_waiting {
    @note_request(scrub.asked)
  } else {
    // A request that had been sought is made again, and this time a section may stop it.
    @note_request(Request(drag.before.thumb, scrub.asked.may_carry_on))
    if scrub.asked.may_carry_on and @goal is none { @pick(drag.before.thumb) }
  }
}

// A drag, from its press to its release or cancel.
part of scrubbar

type Drag {
  steering: Steering,
  // When the drag began or last sought a preview.
  paced_from: MonotonicTime,
  before: BeforeDrag,
}

// How things stood when the finger first came down, for a cancel or a tap to put back.
type BeforeDrag { thumb: Duration, request: Request?, goal: Goal? }

fn ScrubBar.press(edit self, touch: Touch) {
  claim @is_grabbed() == (old self).would_grab(touch)

  @player.forget_broken_pause()
  before = @drag()?.before else BeforeDrag { thumb: @thumb(), request: @request(), goal: @goal }

  touched = @window().time_at(touch.along)
  steering = Steering {
    along: touch.along,
    speed: touch.speed(@options.band_height),
    aim: @pickable().nearest(touched),
    wanted: touched,
  }

  var drag = Drag { steering, paced_from: @now, before }
  gap = touch.along - @window().fraction_at(@thumb())
  if not @is_dragging() and is_grab(gap, @options.grab_radius) {
    drag.steering = Steering { ..steering, aim: @thumb(), gap, is_grabbed: true }
    @move_thumb(@thumb(), :dragging(drag))
  } else {
    @follow_finger(drag, @pickable())
  }
}

fn ScrubBar.move(edit self, touch: Touch) {
  var drag = @drag() else return
  speed = touch.speed(@options.band_height)
  if drag.steering.is_grabbed and touch.along == drag.steering.along {
    drag.steering.speed = speed
    @move_thumb(@thumb(), :dragging(drag))
    return
  }

  pickable = @pickable()
  leeway = drag.steering.leeway(touch.along, speed, @place(), pickable)
  drag.steering = drag.steering.moved(touch.along, speed, @place(), @window(), pickable)
  @follow_finger(drag, leeway)
}

// Puts the thumb where the finger has steered, or on a chapter near there.
fn ScrubBar.follow_finger(edit self, drag: Drag, leeway: Span) {
  proved require not drag.steering.is_grabbed

  radius = @window().share(@options.chapter_radius * drag.steering.speed.rate)
  snapped = chapters.snap(@chapter_starts, drag.steering.aim, radius, @pickable(), leeway)
  place = leeway.nearest(snapped)
  @set_goal(place)
  @move_thumb(place, :dragging(Drag { ..drag, steering: drag.steering.settled(snapped, place) }))
}

fn ScrubBar.release(edit self) {
  drag = @drag() else return
  if drag.steering.is_grabbed {
    @tap(drag.before)
  } else {
    @ask(Request { place: @place(), wanted: drag.steering.wanted }, @now)
  }
}

// The release of a grabbed thumb asks for nothing, but mustn't lose what was asked for before it.
fn ScrubBar.tap(edit self, before: BeforeDrag) {
  if before.request is none and @scrub is some(scrub) and scrub.last_seek is some(sent) {
    // A seek was landing, and a grab has no preview to undo, so that seek isn't sent again.
    @scrub = Scrub { ..scrub, thumb: sent.time, phase: :landing }
  } else {
    @put_back(before)
  }
}

fn ScrubBar.cancel(edit self) {
  scrub = @scrub else return
  before = @drag()?.before else return
  @put_back(before)

  // A request that had been sought is made again, and this time a section may stop it.
  was_sought = before.request is none and scrub.last_seek is not none
  if was_sought and scrub.may_carry_on and @goal is none { @set_goal(before.thumb) }
}

// Ends a drag as if it hadn't happened. That takes a seek if one was waiting, or the player has
// moved.
fn ScrubBar.put_back(edit self, before: BeforeDrag) {
  scrub = @scrub else return
  @goal = before.goal
  if before.request is none and scrub.last_seek is none {
    @scrub = Scrub { ..scrub, thumb: @player.position, phase: :withdrawn }
  } else {
    // A live goal needs the old thumb, and not the request's place, to tell that it's held short.
    @move_thumb(before.thumb, :waiting(before.request else Request(before.thumb), @now))
    @just_sought = none
  }
}

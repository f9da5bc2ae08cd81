// How a drag follows the finger, what a grab does, and what a cancel has to put back.
//
// A move off the bar is measured from the allowed place that's nearest to the destination, or to
// the thumb if that's grabbed or there's no destination. A grab is measured from where
// `fraction_at` puts the thumb, give or take a float's rounding. That function, `Touch.speed` and
// exactly where a touch puts the thumb are only tested.
part of scrubbar

spec fn Call.obeys_drag_rules(self) -> Bool {
  @follows_last_touch()
    and @never_goes_against_finger()
    and @grabs_only_near_thumb()
    and @keeps_gap_of_grab()
    and @moves_nothing_for_grab()
    and @remembers_thumb_before_drag()
    and @remembers_request_before_drag()
    and @knows_if_cancel_needs_seek()
}

// A drag's place and speed are those of its last touch.
spec fn Call.follows_last_touch(self) -> Bool {
  if @after.drag() is some(drag) {
    match @event {
      :press(touch) | :move(touch) => drag.steering.along == touch.along
        and drag.steering.speed == touch.speed(@after.options.band_height)
      else => identical(some(drag.steering.along), @before.drag()?.steering.along)
        and drag.steering.speed == @before.speed()
    }
  }
}

// Off the bar, the thumb only goes the way that the finger does, or where the limits push it.
spec fn Call.never_goes_against_finger(self) -> Bool {
  if @was_in_step()
      and @event is :move(touch)
      and @before.drag() is some(drag)
      and @after.speed() != :full {
    from = @after.reach().nearest(@before.place())
    (@after.thumb() <= from or touch.along > drag.steering.along)
      and (@after.thumb() >= from or touch.along < drag.steering.along)
  }
}

// A press that starts a drag within the radius grabs the thumb, until the finger moves sideways,
// lifts or presses again. With a radius of 0, none does.
spec fn Call.grabs_only_near_thumb(self) -> Bool {
  @after.is_grabbed() == match @event {
    :press(touch) => @before.would_grab(touch)
    :move(touch) => @before.is_grabbed() and @before.drag()?.steering.along == touch.along
    :release | :cancel => false
    else => @before.is_grabbed()
  }
}

// Only a press that grabs the thumb gives its drag a gap from the finger.
spec fn Call.keeps_gap_of_grab(self) -> Bool {
  if @after.drag() is some(drag) {
    match @event {
      :press(touch) => identical(
        drag.steering.gap,
        if drag.steering.is_grabbed { @before.gap_to(touch) } else { 0.0 },
      )
      else => identical(some(drag.steering.gap), @before.drag()?.steering.gap)
    }
  }
}

// Grabbing the thumb never moves it, unless it's out of reach. Nor does it move the player, or
// change where the viewer is bound.
spec fn Call.moves_nothing_for_grab(self) -> Bool {
  if @after.is_grabbed() {
    (@after.thumb() == @before.thumb() or @after.thumb() == @after.reach().nearest(@before.thumb()))
      and not @is_seek()
      and @after.goal == @before.goal
  }
}

// A drag lasts from a press until its release or cancel, and remembers where the thumb was.
spec fn Call.remembers_thumb_before_drag(self) -> Bool {
  @after.drag()?.before.thumb == match @event {
    :press(_) => some(@before.drag()?.before.thumb else @before.thumb())
    :release | :cancel => none
    else => @before.drag()?.before.thumb
  }
}

// A drag remembers any request that was waiting, which is all that a tap can leave owed.
spec fn Call.remembers_request_before_drag(self) -> Bool {
  if @after.drag() is some(drag) { drag.before.request == @before.standing_request() }
}

// A cancel needs a seek from when a scrub first seeks or is asked for a place, until it ends.
spec fn Call.knows_if_cancel_needs_seek(self) -> Bool {
  if @was_in_step() and @after.scrub is not none {
    @after.is_undisturbed() == (@before.is_undisturbed() and not @was_asked() and not @is_seek())
  }
}

// Whether nothing has moved the player in this scrub, and nothing but a drag is waiting to.
spec fn ScrubBar.is_undisturbed(self) -> Bool { not @has_sought() and @standing_request() is none }

spec fn ScrubBar.gap_to(self, touch: Touch) -> F64 { touch.along - @window().fraction_at(@thumb()) }

spec fn ScrubBar.would_grab(self, touch: Touch) -> Bool {
  radius = @options.grab_radius
  not @is_dragging() and radius > 0.0 and @gap_to(touch).abs() <= radius + F64.epsilon()
}

spec fn ScrubBar.is_tap(self, event: Event) -> Bool { event is :release and @is_grabbed() }

// Where a jump, a key or a release takes the viewer.
//
// Keys and jumps ask for nothing during a drag, and nor does a skip that the limits leave no room
// for. While there's a destination, a jump to live moves on with the window's end, and a request
// from inside a section may end with no seek even if `live_margin` allows a place further on.
part of scrubbar

spec fn Call.obeys_request_rules(self) -> Bool {
  @takes_request_as_made()
    and @keeps_request()
    and @waits_nearest_request()
    and @seeks_nearest_request()
    and @moves_thumb_for_jump()
    and @moves_waiting_thumb_only_by_limits()
    and @honors_allowed_place()
    and @ends_scrub_only_when_done()
}

// A request is taken as it was made, whatever the limits are.
spec fn Call.takes_request_as_made(self) -> Bool {
  if @was_in_step() and @new_request() is some(request) and @after.due() is not none {
    @after.request() == request
  }
}

// It's kept that way until it's sought or replaced, whatever the limits do and through any drag.
spec fn Call.keeps_request(self) -> Bool {
  if @was_in_step()
      and @before.request_kept_by(@event) is some(request)
      and @after.scrub is not none {
    @after.standing_request() == request or @is_sought()
  }
}

// The thumb waits at the allowed place that's nearest to the request.
spec fn Call.waits_nearest_request(self) -> Bool {
  if not @is_ignored() and @after.request() is some(request) {
    @after.thumb() == @after.reach().nearest(request.place)
  }
}

// Its seek goes there too, as the limits stand by then. Where a call both sends the seek and
// settles a place that `request` doesn't state, the claim on `apply_limits` says the same.
spec fn Call.seeks_nearest_request(self) -> Bool {
  if @is_sought() {
    @after.reach().has(@after.thumb())
      and if @was_in_step() and @request() is some(request) {
        @after.thumb() == @after.reach().nearest(request.place)
      }
  }
}

// A jump moves the thumb at once, unless there is nowhere or no need to seek.
spec fn Call.moves_thumb_for_jump(self) -> Bool {
  if @was_in_step()
      and @before.follows_reports()
      and @event is :jump(time)
      and not @before.is_dragging() {
    is_held_short = time > @limit_after() and @needs_no_seek()
    @after.thumb() == @after.reach().nearest(time)
      or (@after.scrub is none and (@after.has_window_expired() or is_held_short))
  }
}

spec fn Call.moves_waiting_thumb_only_by_limits(self) -> Bool {
  if @was_in_step()
      and @event is :report(_) | :release | :tick
      and not @before.is_tap(@event)
      and @before.scrub is some(scrub)
      and @before.destination() is none
      and @after.scrub is not none {
    place = if scrub.phase is :waiting(request, _) { request.place } else { scrub.thumb }
    @after.thumb() == scrub.thumb or @after.thumb() == @after.reach().nearest(place)
  }
}

// A place that's allowed keeps the thumb, until the scrub ends with the player sent there. Only a
// viewer who settled for a thumb that was held short can be left where playback has got to instead.
spec fn Call.honors_allowed_place(self) -> Bool {
  if @was_in_step()
      and @before.is_up_to_date()
      and @before.follows_reports()
      and not @is_ignored()
      and @before.asked_for(@event) is some(time)
      and @after.is_open(@before.played_to(@event), time) {
    limit = @limit_after()
    is_held_short = @before.wanted_by(@event) is some(wanted) and time <= limit < wanted
    if @after.scrub is none or @is_carried() {
      @before.last_seek()?.time == time or (is_held_short and @after.is_at_limit(limit))
    } else {
      @after.thumb() == time
    }
  }
}

// A scrub ends only once its thumb has been sought, the window has expired, its drag is withdrawn
// or it's already in its section. The bar's own jump may be called off too.
spec fn Call.ends_scrub_only_when_done(self) -> Bool {
  if @was_in_step()
      and @before.is_up_to_date()
      and @before.follows_reports()
      and @before.scrub is some(scrub)
      and @after.scrub is none {
    scrub.last_seek?.time == @final_thumb(scrub)
      or @after.has_window_expired()
      or @needs_no_seek()
      or @before.is_carrying()
      or (@before.is_undisturbed()
        and (@event is not :release | :jump(_) or @before.is_tap(@event)))
  }
}

// Whether this call sent the seek for the viewer's request.
spec fn Call.is_sought(self) -> Bool {
  @is_seek() and not @is_carried() and not @after.is_dragging()
}

// The request that this call makes, or else leaves as it was.
spec fn Call.request(self) -> Request? { @new_request() else @before.request_kept_by(@event) }

// The request that a jump, skip, release or cancel makes. A chapter key's place is only tested.
spec fn Call.new_request(self) -> Request? {
  place = @before.place()
  if @before.drag() is some(drag) {
    return match @event {
      :release if not drag.steering.is_grabbed => Request { place, wanted: drag.steering.wanted }
      :cancel if drag.before.request is none => Request(drag.before.thumb)
      else => none
    }
  }

  match @event {
    :jump(time) => Request(time)
    :skip(amount) if @after.can_step(place, amount) => Request(place + amount)
    else => none
  }
}

// The place that an event asks for or leaves asked for, if no finger, chapter or destination has a
// say.
spec fn ScrubBar.asked_for(self, event: Event) -> Duration? {
  if @drag() is some(drag) {
    return match event {
      :release if not drag.steering.is_grabbed => if @destination() is none {
        @thumb()
      } else {
        none
      }
      :release | :cancel
        if drag.before.goal is some(goal)
          and goal.destination(drag.before.thumb, @window()) is not none => none
      :release | :cancel if drag.before.request is some(request) => request.place
      :release | :cancel if not @is_undisturbed() => drag.before.thumb
      else => none
    }
  }

  match event {
    :jump(time) => time
    _ if @destination() is not none => none
    :skip(amount) if @place() + amount != @place() => @place() + amount
    :press(_) | :next_chapter | :previous_chapter => none
    _ if @request() is some(request) => request.place
    else => if @is_undisturbed() { none } else { @thumb() }
  }
}

// The request that's still to be sought, even if a drag has set it aside.
spec fn ScrubBar.standing_request(self) -> Request? { @request() else @drag()?.before.request }

// That request, unless this event may replace it, or it's a destination that follows the live edge.
spec fn ScrubBar.request_kept_by(self, event: Event) -> Request? {
  is_live = @standing_goal()?.is_live == true and @has_standing_destination()
  is_kept = match event {
    :release if @is_dragging() => @is_grabbed() and not is_live
    :cancel => not is_live
    _ if @is_dragging() => true
    :press(_) => true
    :skip(amount) => @place() + amount == @place() and not is_live
    :jump(_) | :next_chapter | :previous_chapter => false
    :stay => not @has_standing_destination()
    else => not is_live
  }

  if is_kept { @standing_request() } else { none }
}

// How far the viewer tried to go, by this release or by a request that this event leaves waiting.
spec fn ScrubBar.wanted_by(self, event: Event) -> Duration? {
  if event is :release and @drag() is some(drag) and not drag.steering.is_grabbed {
    return drag.steering.wanted
  }

  @request_kept_by(event)?.wanted
}

// Whether the limits leave a skip any room to go its own way.
spec fn ScrubBar.can_step(self, from: Duration, amount: Duration) -> Bool {
  (from + amount > from and @reach().end > from) or (from + amount < from and @reach().start < from)
}

// Where a scrub has to have sought, if this event ends it.
spec fn Call.final_thumb(self, scrub: Scrub) -> Duration {
  reach =
    limits.reachable(@after.available(), @after.unskippable, @before.origin_after(scrub, @event))
  is_held_short = @before.destination() is not none and @before.goal?.stop is none
  picked = if @before.is_dragging() {
    @before.place()
  } else if is_held_short and @event is :stay {
    scrub.thumb
  } else if is_held_short and @before.goal?.is_live == true {
    @after.window().end
  } else {
    @before.request()?.place else scrub.thumb
  }

  match @event {
    :jump(time) => reach.nearest(time)
    // These choose a new place, which `next_command`'s claim covers.
    :skip(_) | :next_chapter | :previous_chapter | :cancel => @after.thumb()
    :release
      if scrub.phase is :dragging(drag) and drag.steering.is_grabbed => if drag.before.request
          is not none {
            @after.thumb()
          } else {
            drag.before.thumb
          }
    else => if scrub.phase is :landing { scrub.thumb } else { reach.nearest(picked) }
  }
}

// Whether a request may end with no seek, as playback is in the section that stops it.
spec fn Call.needs_no_seek(self) -> Bool {
  @after.is_at_limit(@limit_after())
    or (@after.options.carries_on
      and not @before.has_sought()
      and @after.is_covered(@after.player.position))
}

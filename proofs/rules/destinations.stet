// With `carries_on`, which destination the viewer has, and how long it lasts.
//
// A destination is reached once the thumb gets to it or to the window's end, or playback is within
// `position_slack` of that. Only the window can move one, and until its first seek it's judged
// afresh from the place that was asked for. Which one a drag, a chapter key or a late section
// leaves is only tested.
part of scrubbar

spec fn Call.obeys_destination_rules(self) -> Bool {
  @keeps_goal_in_step()
    and @binds_jump()
    and @replaces_destination_on_jump()
    and @binds_skip()
    and @keeps_destination()
    and @keeps_destination_live_or_fixed()
    and @remembers_goal_before_drag()
    and @gains_no_goal_from_canceled_drag()
    and @gains_no_goal_from_tap()
    and @drops_goal_on_stay()
}

// Only `carries_on` allows a destination.
spec fn Call.keeps_goal_in_step(self) -> Bool {
  if @was_in_step() { @after.is_goal_in_step() }
}

// A jump that's held short leaves its place as the destination.
spec fn Call.binds_jump(self) -> Bool {
  if @was_in_step()
      and @after.options.carries_on
      and @event is :jump(time)
      and not @after.is_dragging() {
    place = @after.available().nearest(time)
    @after.is_bound_for(place) or @after.has_window_expired()
  }
}

// A jump leaves no other destination, and it's live just if the jump was to a sliding window's end.
spec fn Call.replaces_destination_on_jump(self) -> Bool {
  if @was_in_step()
      and @event is :jump(time)
      and not @after.is_dragging()
      and @after.destination() is some(place) {
    place == @after.available().nearest(time)
      and @after.goal?.is_live == (@after.player.report.is_sliding and time >= @after.window().end)
  }
}

// A skip counts from the destination, as far as the window lets it go its own way.
spec fn Call.binds_skip(self) -> Bool {
  if @was_in_step()
      and @after.options.carries_on
      and @event is :skip(amount)
      and not @after.is_dragging() {
    from = @before.place()
    place = @after.available().nearest(from + amount)
    is_moved = (amount > 0s and place > from) or (amount < 0s and place < from)
    if is_moved and from >= @before.thumb() and @before.is_up_to_date() {
      @after.is_bound_for(place) or @after.has_window_expired()
    }
  }
}

// The viewer asks once. Nothing else loses a destination, not even a tap or a canceled drag.
spec fn Call.keeps_destination(self) -> Bool {
  if @was_in_step() and @before.goal_kept_by(@event) is some(goal) {
    // Until it's sought, a window that grows can give back some of what was asked for.
    is_waiting = goal.stop is none and not @after.is_dragging() and not @is_ignored()
    asked = if is_waiting { @before.request_kept_by(@event)?.place } else { none }
    @after.is_bound_for(asked else @after.time_of(goal))
      or (goal.stop is none and @after.has_window_expired())
  }
}

spec fn Call.keeps_destination_live_or_fixed(self) -> Bool {
  if @was_in_step() and @before.goal_kept_by(@event) is some(goal) and @after.goal is some(kept) {
    kept.is_live == goal.is_live
  }
}

spec fn Call.remembers_goal_before_drag(self) -> Bool {
  if @after.is_dragging() { @after.standing_goal() == @before.standing_goal() }
}

// A canceled drag leaves no destination of its own, but may take up the place of an earlier seek.
spec fn Call.gains_no_goal_from_canceled_drag(self) -> Bool {
  if @event is :cancel and @before.standing_goal() is none and @after.goal is some(goal) {
    @before.has_sought()
      and @before.scrub?.may_carry_on == true
      and @before.drag() is some(drag)
      and goal.time == @after.available().nearest(drag.before.thumb)
  }
}

spec fn Call.gains_no_goal_from_tap(self) -> Bool {
  if @was_in_step() and @before.is_tap(@event) and @before.goal is none { @after.goal is none }
}

spec fn Call.drops_goal_on_stay(self) -> Bool {
  if @event is :stay and not @after.is_dragging() { @after.goal is none and not @is_carried() }
}

// Whether there's a goal only with `carries_on`, and it lacks a stop only until its seek is due.
spec fn ScrubBar.is_goal_in_step(self) -> Bool {
  if not @options.carries_on {
    return @goal is none and @standing_goal() is none and not @is_carrying()
  }

  is_waiting = @standing_request() is not none
  is_picked = @goal is some(goal) and goal.stop is none and not goal.is_live
  (if @is_grabbed() { @goal == @standing_goal() } else { is_picked or not @is_dragging() })
    and (not @is_carrying() or (@goal is not none and not @player.is_paused_for_drag()))
    and (is_waiting or @standing_goal() is none or @standing_goal()?.stop is not none)
}

// The goal that would be left if any drag were canceled.
spec fn ScrubBar.standing_goal(self) -> Goal? {
  if @drag() is some(drag) { drag.before.goal } else { @goal }
}

spec fn ScrubBar.has_standing_destination(self) -> Bool {
  thumb = @drag()?.before.thumb else @thumb()
  @standing_goal() is some(goal) and goal.destination(thumb, @window()) is not none
}

// The goal behind a destination, unless this event replaces it or chooses to stay.
spec fn ScrubBar.goal_kept_by(self, event: Event) -> Goal? {
  if is_request(event) or event is :move(_) | :stay { return none }
  if (event is :cancel or @is_tap(event)) and @drag() is some(drag) {
    goal = try drag.before.goal
    return if goal.stop is none and goal.time <= drag.before.thumb { none } else { goal }
  }

  // Under a grabbed thumb the goal doesn't change at all, which is claimed by itself.
  if @destination() is none or @is_grabbed() { none } else { @goal }
}

spec fn ScrubBar.time_of(self, goal: Goal) -> Duration {
  if goal.is_live { @window().end } else { goal.time }
}

// Whether a place, or the nearest that's available, is the destination or has been reached.
spec fn ScrubBar.is_bound_for(self, place: Duration) -> Bool {
  if @destination() is some(time) { return time == place or time == @available().nearest(place) }
  slack = if @scrub is none { @options.position_slack } else { 0s }
  min(place, @window().end) <= @thumb() + slack
}

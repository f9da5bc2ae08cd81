// With `carries_on`, when and where the bar jumps by itself.
//
// A stop is the place where a section held the request short. The way is clear when there's no
// scrub, and no section covers the latest of playback, the stop and the start of the reach. If all
// of the window has expired, the bar waits for a report. Its jump may come in the call that ends
// another scrub, or after a cancel or a tap.
part of scrubbar

spec fn Call.obeys_carrying_rules(self) -> Bool {
  @carries_only_from_stop()
    and @carries_once_way_is_clear()
    and @carries_forward()
    and @stops_where_sought()
    and @seeks_no_stop_twice()
    and @remembers_stop()
}

// Only a destination whose request was stopped can cause a seek that isn't the viewer's.
spec fn Call.carries_only_from_stop(self) -> Bool {
  if @was_in_step() and (@is_carried() or @after.is_carrying()) {
    @before.standing_goal()?.stop is not none
  }
}

// Once the way is clear, the bar has jumped or wants a tick now, and a tick is enough.
spec fn Call.carries_once_way_is_clear(self) -> Bool {
  if @was_in_step()
      and @after.scrub is none
      and @after.goal?.stop is some(stop)
      and not @after.has_window_expired()
      and not @after.must_wait(@after.player.position, stop) {
    @after.wake_at() == @after.now
      and (@event is not :tick or @before.scrub is not none or @before.player.is_paused_for_drag())
  }
}

// The bar's own seek goes forward, and as near to the destination as is allowed.
spec fn Call.carries_forward(self) -> Bool {
  if @was_in_step()
      and @is_carried()
      and @command is some(:seek(time))
      and @before.standing_goal() is some(goal) {
    time > @after.origin() and time == @after.reach().nearest(@after.time_of(goal))
  }
}

// A stop gets one seek. The stop is where that was sent, whatever came of it.
spec fn Call.stops_where_sought(self) -> Bool {
  if @was_in_step()
      and @command is some(:seek(time))
      and not @after.is_dragging()
      and @after.goal is some(goal) {
    goal.stop is some(stop)
      and stop >= time
      and (not @is_carried() or (stop == time and @after.is_covered(stop)))
  }
}

// While a section covers the stop, it isn't sought again.
spec fn Call.seeks_no_stop_twice(self) -> Bool {
  if @was_in_step()
      and @is_carried()
      and @command is some(:seek(time))
      and @before.standing_goal()?.stop is some(stop) {
    not @after.must_wait(@after.origin(), stop) and (time > stop or not @after.is_covered(stop))
  }
}

// While a section covers the stop, it isn't forgotten.
spec fn Call.remembers_stop(self) -> Bool {
  if @was_in_step()
      and @before.goal_kept_by(@event)?.stop is some(stop)
      and @after.is_covered(stop)
      and @after.goal is some(goal) {
    goal.stop is some(next) and next >= stop
  }
}

spec fn ScrubBar.must_wait(self, playback: Duration, stop: Duration) -> Bool {
  @is_covered(max(playback, max(stop, @available().start)))
}

part of scrubbar

// How the bar's state matches a referee's records, between calls. Only proved.stet's proof uses it.
// It has five parts, since the search for all of it at once is too long.
internal spec fn ScrubBar.agrees_with(self, referee: Referee) -> Bool {
  @agrees_on_inputs(referee)
    and @agrees_on_scrub(referee)
    and @agrees_on_origin(referee)
    and @agrees_on_goal(referee)
    and @agrees_on_grab(referee)
}

internal spec fn ScrubBar.agrees_on_inputs(self, referee: Referee) -> Bool {
  identical(@options, referee.options)
    and @now == referee.now
    and @player.commands_sent == referee.commands_sent
    and @player.report == referee.report
    and @window() == referee.window
    and @unskippable == referee.sections
}

internal spec fn ScrubBar.agrees_on_scrub(self, referee: Referee) -> Bool {
  @is_up_to_date()
    and @thumb() == referee.picture.thumb
    and (@scrub is not none) == referee.picture.is_scrubbing
    and @scrub?.last_sought == referee.sought
    and @scrub?.sought_from == referee.sought_from
    and @scrub?.previewed == referee.previewed
    and @is_undisturbed() == (referee.sought is none and not referee.has_asked)
    and @drag()?.thumb_before == referee.dragged_from
    and referee.deadline <= @now + @options.key_delay
    and if @due() is some(due) { due <= referee.deadline }
}

internal spec fn ScrubBar.agrees_on_origin(self, referee: Referee) -> Bool {
  @follows_reports()
    and (referee.sought is not none or referee.played_to == referee.report.position)
    and referee.played_to <= @origin() <= referee.played_to + @options.position_slack
}

internal spec fn ScrubBar.agrees_on_goal(self, referee: Referee) -> Bool {
  thumb = @drag()?.thumb_before else @thumb()
  @is_goal_in_step()
    and (@destination() is not none) == referee.picture.has_destination
    and (@standing_goal() is some(goal) and goal.destination(thumb, @window()) is not none)
      == referee.had_destination
    and (@due() is not none) == referee.is_seek_owed
}

internal spec fn ScrubBar.agrees_on_grab(self, referee: Referee) -> Bool {
  drag = @drag() else return referee.grabbed_at is none
  drag.was_seek_waiting == referee.was_seek_owed
    and if drag.is_pinned { referee.grabbed_at == drag.along } else { referee.grabbed_at is none }
}

internal spec fn ScrubBar.agrees_on_pauses(self, referee: PauseReferee) -> Bool {
  @is_up_to_date() and @player.agrees_with(referee)
}

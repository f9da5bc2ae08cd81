// How the bar's state matches each referee's records, between calls. Only the proofs in laws.stet
// use this. It's a part of the bar so that it can read private fields, but the bar runs no referee.
part of scrubbar

import ./pause_referee { PauseReferee }
import ./referee { Referee }

// This has six parts, since the search for all of it at once is too long.
internal spec fn ScrubBar.agrees_with(self, referee: Referee) -> Bool {
  @agrees_on_inputs(referee)
    and @agrees_on_scrub(referee)
    and @agrees_on_origin(referee)
    and @agrees_on_request(referee)
    and @agrees_on_goal(referee)
    and @agrees_on_grab(referee)
}

internal spec fn ScrubBar.agrees_on_inputs(self, referee: Referee) -> Bool {
  identical(@options, referee.options)
    and @now == referee.now
    and @player.commands_sent == referee.commands_sent
    and @player.report == referee.report
    and @window() == referee.window
    and @unskippable == referee.sections
}

internal spec fn ScrubBar.agrees_on_scrub(self, referee: Referee) -> Bool {
  @is_up_to_date()
    and @thumb() == referee.picture.thumb
    and (@scrub is not none) == referee.picture.is_scrubbing
    and @last_seek()?.time == referee.sought
    and @last_seek()?.sent_from == referee.sought_from
    and @last_seek()?.preview == referee.previewed
    and @is_undisturbed() == (referee.sought is none and not referee.has_asked)
    and @drag()?.before.thumb == referee.dragged_from
    and referee.deadline <= @now + @options.key_delay
    and if @due() is some(due) { due <= referee.deadline }
}

internal spec fn ScrubBar.agrees_on_origin(self, referee: Referee) -> Bool {
  @follows_reports()
    and (referee.sought is not none or referee.played_to == referee.report.position)
    and referee.played_to <= @origin() <= referee.played_to + @options.position_slack
}

internal spec fn ScrubBar.agrees_on_request(self, referee: Referee) -> Bool {
  (some(asked), some(place)) = (@standing_request(), referee.asked) else return true
  asked.place == place and (asked.wanted == place or referee.is_released)
}

internal spec fn ScrubBar.agrees_on_goal(self, referee: Referee) -> Bool {
  @is_goal_in_step()
    and (@destination() is not none) == referee.picture.has_destination
    and @has_standing_destination() == referee.had_destination
    and (@due() is not none) == referee.is_seek_owed
}

internal spec fn ScrubBar.agrees_on_grab(self, referee: Referee) -> Bool {
  drag = @drag() else return referee.grabbed_at is none
  (drag.before.request is not none) == referee.was_seek_owed
    and if drag.steering.is_grabbed {
      referee.grabbed_at == drag.steering.along
    } else {
      referee.grabbed_at is none
    }
}

// Whatever the referee takes an event to ask for, the bar's claims do too.
internal proof fn ScrubBar.shares_request(self, referee: Referee, event: Event) {
  require @agrees_with(referee)

  claim if referee.key_start() is some(from) and @destination() is none { @place() == from }
  claim if referee.request(event) is some(time) { @asked_for(event) == time }
  claim if referee.request(event) is some(time) and @wanted_by(event) is some(wanted) {
    wanted == time
      or referee.is_released
      or (event is :release and @is_dragging() and not @is_grabbed())
  }
}

internal spec fn ScrubBar.agrees_on_pauses(self, referee: PauseReferee) -> Bool {
  state = @player.state
  @is_up_to_date()
    and @player.commands_sent == referee.commands_sent
    and state.since_command == referee.last_toggle
    and state.newest.commands_done <= referee.newest_report.commands_done <= @player.commands_sent
    and (state.newest == referee.newest_report
      or referee.newest_report.commands_done < referee.last_toggle)
    and @player.is_paused_for_drag() == referee.is_paused_for_drag
    and state.is_playing == referee.is_known_playing
    and (not referee.is_resume_owed or @player.drag_pause?.before.is_playing == true)
    and (not referee.is_known_stopped or @is_stopped())
}

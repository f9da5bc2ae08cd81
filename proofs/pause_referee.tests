// Made-up bars that go wrong, to show that the referee would call each foul.
import ../scrubbar { Touch }
import ../src/helpers { paused, playing }

fn PauseReferee.press(edit self, command: Command?) -> PauseFoul? {
  @judge(:press(Touch { along: 0.5 }), command, is_scrubbing: true, is_dragging: true)
}

// A call after which there's no scrub.
fn PauseReferee.idle(edit self, event: Event, command: Command?) -> PauseFoul? {
  @judge(event, command, is_scrubbing: false, is_dragging: false)
}

test "a drag of a playing player needs one pause, and a resume when it's all over" {
  var referee = PauseReferee(playing(0s))
  expect referee.press(none) == :left_playing
  expect referee.press(:pause) is none
  match each(0..4) {
    0 => { expect referee.press(:pause) == :uncalled_for }
    1 => { expect referee.press(:resume) == :resumed_during_scrub }
    2 => {
      expect referee.idle(:report(paused(0s, done: 1)), none) == :left_paused
    }
    else => {
      expect referee.idle(:report(paused(0s, done: 1)), :resume) is none
    }
  }
}

test "a press needs another pause if the player has started since the last" {
  var referee = PauseReferee(playing(0s))
  expect referee.press(:pause) is none
  started = Event.report(playing(0s, done: 1))
  expect referee.judge(started, none, is_scrubbing: true, is_dragging: false) is none
  expect referee.press(none) == :left_playing
  expect referee.press(:pause) is none
}

test "a pause or a resume with no drag is a foul" {
  var referee = PauseReferee(playing(0s))
  expect referee.idle(:tick, each(Command.pause, :resume)) == :uncalled_for
}

test "resuming after a report of a stop is a foul, even if an older report says it's playing" {
  var referee = PauseReferee(playing(0s))
  expect referee.idle(:report(paused(2s, taken: 2s)), none) is none
  expect referee.idle(:report(playing(1s, taken: each(1s, 2s))), none) is none
  expect referee.idle(:tick, :resume) == :resumed_a_stopped_player
}

test "the pause button has to pause, and a report that misses it can't undo it" {
  var referee = PauseReferee(playing(0s))
  expect referee.idle(:pause, none) == :left_playing
  expect referee.idle(:pause, :pause) is none
  expect referee.idle(:report(playing(1s, taken: 1s)), none) is none
  expect referee.idle(:tick, :resume) == :resumed_a_stopped_player
}

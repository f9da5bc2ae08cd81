import scrubbar { Event, Report, Touch }
import ../src/helpers { paused, playing }
import ./rig { Rig }

test "a report from just before a stop, in the same tick of the clock, doesn't cause a resume" {
  var rig = Rig(paused(100s))
  rig.send(:report(playing(99.99s)))
  rig.wait(1m)
  rig.press(0.5)
  rig.send(:release)
  rig.settle()
  expect rig.sent == [:seek(500s)]
}

// Delivers three reports from before a drag in every order, with the press at every point.
fn does_drag_resume(history: [Report; 3]) -> Bool {
  var rig = Rig(playing(100s))
  rig.player = history[2]
  rig.wait(3s)
  var events = history.map(report => Event.report(report))
  events.swap(0, each(0..3))
  events.swap(1, each(1..3))
  events.insert(each(0..=3), :press(Touch { along: 0.5 }))
  for event in events { rig.send(event) }
  rig.send(:release)
  rig.settle()
  rig.sent.has(:resume)
}

fn in_each_state(taken: Duration) -> Report {
  Report { ..playing(100s, taken: taken), is_playing: each(true, false) }
}

test "the last report before a drag decides its resume, whenever each one arrives" {
  history = [in_each_state(0.5s), in_each_state(1s), in_each_state(2s)]
  expect does_drag_resume(history) == history[2].is_playing
}

test "a player that played and then stopped isn't resumed, however coarse the clock" {
  (first, second) = each((1s, 1s), (1s, 2s), (2s, 2s))
  middle = Report { ..playing(101.99s, taken: second), is_playing: each(true, false) }
  expect not does_drag_resume([playing(101.98s, taken: first), middle, paused(102s, taken: 2s)])
}

test "a player that stops and rewinds in one tick of the clock isn't resumed" {
  var rig = Rig(playing(1000s))
  rig.player = paused(0s)
  rig.report()
  rig.press(0.5)
  rig.send(:release)
  rig.settle()
  expect rig.sent == [:seek(500s)]
}

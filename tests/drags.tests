import scrubbar { Command, Event, Span, Touch }
import ../src/helpers { paused, playing }
import ./rig { Rig, live }

test "a drag pauses, and resumes once its seek has landed" {
  var rig = Rig(playing(100s))
  rig.press(0.2)
  rig.report()
  rig.move(0.5)
  rig.send(:release)
  expect rig.sent == [:pause, :seek(500s)]
  rig.settle()
  expect rig.sent == [:pause, :seek(500s), :resume]
}

test "a paused player stays paused" {
  var rig = Rig(paused(100s))
  rig.press(1.5)
  rig.send(:release)
  rig.settle()
  expect rig.sent == [:seek(1000s)]
}

test "a second drag still resumes, however far the first had got" {
  var rig = Rig(playing(100s))
  rig.press(0.2)
  rig.send(:release)
  for _ in 0..each(0..4) { rig.report() }
  rig.press(0.7)
  rig.settle()
  expect not rig.player.is_playing
  rig.send(:release)
  rig.settle()
  expect rig.sent.last_items(2) == [:seek(700s), :resume]
}

test "a second drag pauses a player that the viewer started while the first was landing" {
  var rig = Rig(playing(100s))
  rig.press(0.5)
  rig.report()
  rig.send(:release)
  rig.wait(1s)
  rig.player.is_playing = true
  rig.send(:report(playing(100s, done: 1, taken: 1s)))
  rig.press(0.7)
  rig.settle()
  expect not rig.player.is_playing
  rig.send(:release)
  rig.settle()
  expect rig.sent == [:pause, :seek(500s), :pause, :seek(700s), :resume]
}

test "the pause button overrides the resume, just before a drag or during it" {
  var rig = Rig(playing(100s))
  moment = each(0..3)
  if moment == 0 { rig.send(:pause) }
  rig.press(0.5)
  if moment == 1 { rig.send(:pause) }
  rig.send(:release)
  if moment == 2 { rig.send(:pause) }
  rig.settle()
  expect not rig.sent.has(:resume) and rig.player.position == 500s
}

test "late news that playback had already stopped calls off the resume" {
  var rig = Rig(playing(100s))
  rig.wait(1s)
  rig.press(0.5)
  rig.send(:report(paused(100.9s, taken: 0.9s)))
  rig.send(:report(playing(100.8s, taken: 0.8s)))
  rig.send(:release)
  rig.settle()
  expect rig.sent == [:pause, :seek(500s)]
}

test "a report from before the bar was made doesn't make a paused player resume" {
  var rig = Rig(paused(100s))
  rig.send(:report(playing(99s, taken: -1s)))
  rig.press(0.5)
  rig.send(:release)
  rig.settle()
  expect rig.sent == [:seek(500s)]
}

test "a report that may show the drag's own pause doesn't call off the resume" {
  var rig = Rig(playing(100s))
  rig.wait(1s)
  rig.press(0.5)

  // One was taken as the pause was sent. The other counts the pause, though its clock is behind.
  rig.send(:report(each(paused(101s, taken: 1s), paused(101s, done: 1, taken: 0.9s))))
  rig.send(:release)
  rig.settle()
  expect rig.sent == [:pause, :seek(500s), :resume]
}

test "a stop that's first seen after the drag's pause was sent is resumed, unless the caller says" {
  (is_told, commands) = each<(Bool, List<Command>)>(
    (false, [:pause, :seek(500s), :resume]),
    (true, [:pause, :pause, :seek(500s)]),
  )

  var rig = Rig(playing(999.9s))
  rig.press(0.5)
  rig.wait(200ms)
  rig.send(:report(paused(1000s, taken: 200ms)))
  if is_told { rig.send(:pause) }
  rig.send(:release)
  rig.settle()
  expect rig.sent == commands
}

test "late news that playback had started pauses it for the rest of the drag" {
  var rig = Rig(paused(100s))
  rig.player.is_playing = true
  rig.press(0.5)
  rig.report()
  rig.send(:release)
  rig.settle()
  expect rig.sent == [:pause, :seek(500s), :resume]
}

test "a player that stopped during a slow seek isn't resumed" {
  var rig = Rig(playing(100s))
  rig.send(:jump(200s))
  rig.wait(1s)
  rig.player.is_playing = false
  rig.send(:report(paused(100s, done: 0, taken: 1s)))
  rig.press(0.5)
  rig.send(:release)
  rig.settle()
  expect rig.sent == [:seek(200s), :seek(500s)]
}

test "a player that won't pause is asked only once" {
  var rig = Rig(playing(100s))
  rig.press(0.5)
  rig.player.is_playing = true
  rig.report()
  expect rig.sent == [:pause]
}

test "canceling goes back to the thumb's earlier place, even if that hadn't been sought yet" {
  var rig = Rig(playing(100s))
  rig.send(:skip(10s))
  rig.press(0.5)
  rig.press(0.6)
  rig.send(:cancel)
  rig.settle()
  expect rig.sent == [:pause, :seek(110s), :resume]
}

test "keys don't take the thumb from the finger" {
  var rig = Rig(paused(100s))
  rig.press(0.5)
  rig.send(each(Event.skip(10s), Event.jump(0s)))
  expect rig.bar.thumb() == 500s and rig.bar.is_dragging()
}

test "a pointer that wasn't pressed does nothing" {
  var rig = Rig(playing(100s))
  rig.move(0.5)
  rig.send(each(Event.release, Event.cancel))
  expect rig.sent == [] and rig.bar.thumb() == 100s
}

test "a drag stops at an unskippable section" {
  var rig = Rig(paused(100s), sections: [Span(300s, 330s)])
  rig.press(0.9)
  expect rig.bar.thumb() == 300s
  rig.send(:release)
  expect rig.sent == [:seek(300s)]
}

test "a press on a live bar is measured against the whole window" {
  var rig = Rig(live(150s, Span(100s, 160s)))
  rig.press(0.5)
  expect rig.bar.thumb() == 130s
}

test "only a finite touch can be made" (touch: Touch) {
  expect touch.along.is_finite() and touch.away.is_finite()
}

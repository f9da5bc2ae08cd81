import scrubbar { Event, Span, Touch }
import ./rig { Rig, live }

test "nothing is sought once all of the reported window has expired" {
  var rig = Rig(live(150s, Span(100s, 160s)))
  rig.send(:pause)
  rig.report()
  rig.wait(60s + 1us)
  rig.send(each(Event.jump(150s), :skip(5s), :press(Touch { along: 0.5 })))
  rig.wait(1s)
  expect rig.bar.wake_at() is none
  rig.send(:release)
  expect rig.sent == [:pause] and rig.bar.preview() is none

  rig.player.window = Span(161s, 221s)
  rig.report()
  rig.send(:jump(200s))
  expect rig.sent == [:pause, :seek(200s)]
}

test "a drag still resumes if the window expires before each report arrives" {
  var rig = Rig(live(160s, Span(160s, 160s)))
  rig.press(0.5)
  rig.send(:release)
  rig.wait(100ms)
  rig.send(:report(rig.player))
  expect rig.sent == [:pause, :resume]
}

test "the window's end can be sought for as long as it's there, even within the margin" {
  length = each(1s, 60s)
  var rig = Rig(live(159s, Span(160s - length, 160s)))
  rig.wait(length)
  rig.send(:jump(0s))
  expect rig.sent == [:seek(160s)]
}

import scrubbar { Event, Report, Span, Touch }
import ../src/helpers { at }
import ./rig { Rig, live }

test "nothing is sought once all of the reported window has expired" {
  var rig = Rig(live(150s, Span(100s, 160s)))
  rig.send(:pause)
  rig.report()
  rig.wait(60s + 1us)
  rig.send(each(Event.jump(150s), :skip(5s), :press(Touch { along: 0.5 })))
  rig.wait(1s)
  expect rig.bar.wake_at() is none
  rig.send(:release)
  expect rig.sent == [:pause] and rig.bar.preview() is none

  rig.player.window = Span(161s, 221s)
  rig.report()
  rig.send(:jump(200s))
  expect rig.sent == [:pause, :seek(200s)]
}

test "a drag still resumes if the window expires before each report arrives" {
  var rig = Rig(live(160s, Span(160s, 160s)))
  rig.press(0.5)
  rig.send(:release)
  rig.wait(100ms)
  rig.send(:report(rig.player))
  expect rig.sent == [:pause, :resume]
}

test "the window's end can be sought for as long as it's there, even within the margin" {
  length = each(1s, 60s)
  var rig = Rig(live(159s, Span(160s - length, 160s)))
  rig.wait(length)
  rig.send(:jump(0s))
  expect rig.sent == [:seek(160s)]
}

fn in_a_slow_seek() -> Rig {
  var rig = Rig(live(150s, Span(100s, 160s)))
  rig.send(:jump(130s))
  rig.wait(8s)
  rig.player.window = Span(108s, 168s)
  report_while_seeking(edit rig, rig.player.window, taken: 8s)
  rig
}

fn report_while_seeking(edit rig: Rig, window: Span, taken: Duration) {
  rig.send(:report(Report { ..live(150s, window), taken_at: at(taken) }))
}

test "media that arrives during a slow seek can be asked for" {
  var rig = in_a_slow_seek()
  rig.send(each(Event.jump(168s), :skip(1h), :press(Touch { along: 1.0 })))
  rig.send(:release)
  rig.wait(1s)
  rig.settle()
  expect rig.sent.last_where(command => command is :seek(_)) == :seek(168s)
}

test "the window moves on during a slow seek, and the thumb stays" {
  rig = in_a_slow_seek()
  expect rig.bar.window() == Span(108s, 168s) and rig.bar.reach() == Span(110s, 168s)
  expect rig.bar.thumb() == 130s
}

test "an earlier window during a slow seek doesn't pull a waiting request back" {
  var rig = in_a_slow_seek()
  rig.send(:jump(167s))

  // One was overtaken. The other is from a player that has no window while it's seeking.
  (window, taken) = each((Span(104s, 164s), 4s), (Span(0s, 0s), 9s))
  rig.wait(1s)
  report_while_seeking(edit rig, window, taken)
  rig.wait(1s)
  rig.settle()
  expect rig.sent == [:seek(130s), :seek(167s)]
}

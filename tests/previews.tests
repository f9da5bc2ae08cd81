import scrubbar { Span }
import ../src/helpers { at, paused, playing }
import ./rig { Rig, live }

test "a preview favors the closest buffered place, and the release goes to the thumb" {
  (along, thumb, preview) = each(
    (0.15, 150s, 150s),
    (0.2, 200s, 199.9s),
    (0.204, 204s, 199.9s),
    (0.207, 207s, 210s),
    (0.32, 320s, 320s),
  )

  var rig = Rig(paused(0s))
  rig.send(:buffered([Span(210s, 300s), Span(321s, 321s), Span(100s, 200s)]))
  rig.press(along)
  expect rig.bar.thumb() == thumb and rig.bar.preview() == preview
  rig.wait(1s)
  rig.send(:release)
  rig.settle()
  expect rig.sent.first() == :seek(preview) and rig.sent.last() == :seek(thumb)
  expect rig.bar.preview() is none
}

test "a preview strays less in fine scrubbing" {
  var rig = Rig(paused(0s))
  rig.send(:buffered([Span(210s, 300s)]))
  rig.press(0.207)
  rig.move(0.207, 200.0)
  expect rig.bar.preview() == 207s
}

test "a two-second drag of 200 moves makes 10 seeks if it's buffered, and 2 if it isn't" {
  (buffered, seeks) = each((Span(0s, 1000s), 10), (Span(900s, 1000s), 2))
  var rig = Rig(paused(0s))
  rig.send(:buffered([buffered]))
  rig.press(0.0)
  for step in 1..=200 {
    rig.wait(10ms)
    rig.move(F64(step) / 400.0)
    rig.report()
  }

  expect rig.sent.size == seeks
}

test "a resting finger is previewed once, and its release needs no more seeks" {
  var rig = Rig(playing(0s))
  rig.press(0.5)
  rig.report()
  expect rig.bar.wake_at() == at(800ms)
  for _ in 0..3 {
    rig.wait(800ms)
    rig.report()
  }

  expect rig.bar.wake_at() is none
  rig.send(:release)
  expect rig.sent == [:pause, :seek(500s), :resume]
}

test "a finger resting on a sliding window's start doesn't chase it" {
  var rig = Rig(live(150s, Span(100s, 160s)))
  rig.press(0.0)
  for _ in 0..10 {
    rig.report()
    rig.wait(1s)
    rig.player.window = Span(100s + rig.elapsed, 160s + rig.elapsed)
  }

  rig.send(:release)
  rig.settle()
  expect rig.sent == [:pause, :seek(103s), :seek(112s), :resume]
}

test "a buffered place beyond an unskippable section isn't previewed" {
  var rig = Rig(paused(0s), sections: [Span(300s, 305s)])
  rig.send(:buffered([Span(305s, 400s)]))
  rig.press(0.35)
  expect rig.bar.preview() == 300s
}

test "previewing before an unskippable section doesn't trap the viewer there" {
  var rig = Rig(paused(500s), sections: [Span(300s, 330s)])
  rig.press(0.1)
  rig.wait(1s)
  rig.report()
  rig.send(:cancel)
  expect rig.sent == [:seek(100s), :seek(500s)]
}

test "media that's no longer buffered is no longer favored" {
  var rig = Rig(paused(0s))
  rig.send(:buffered([Span(502s, 600s)]))
  rig.press(0.5)
  expect rig.bar.preview() == 502s
  rig.send(:buffered([Span(505s, 600s)]))
  expect rig.bar.preview() == 505s
  rig.send(:buffered([]))
  expect rig.bar.preview() == 500s
}

test "a release seeks again if the preview's seek failed" {
  var rig = Rig(paused(100s))
  rig.press(0.5)
  rig.wait(1s)
  rig.player.position = 100s
  rig.report()
  rig.send(:release)
  expect rig.sent == [:seek(500s), :seek(500s)]
}

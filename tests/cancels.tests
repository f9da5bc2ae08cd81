import scrubbar { Event, Options, Report, Span }
import ../src/helpers { paused, playing }
import ./rig { Rig, ad, live }

test "a cancel only resumes a player that the drag never moved" {
  is_reported_first = each(true, false)
  var rig = Rig(playing(100s))
  rig.press(0.5)
  rig.wait(100ms)
  rig.player.position = 100.9s
  if is_reported_first { rig.report() }
  rig.send(:cancel)
  if not is_reported_first {
    expect rig.sent == [:pause] and rig.bar.thumb() == 100s and rig.bar.preview() == 100s
    rig.report()
  }

  expect rig.sent == [:pause, :resume] and rig.bar.preview() is none
  rig.settle()
  expect rig.sent == [:pause, :resume] and rig.bar.thumb() == 100.9s
}

test "a cancel leaves a player alone, even outside the allowed range" {
  var rig = Rig(Report { ..live(1s, Span(0s, 600s)), is_playing: false })
  rig.press(0.5)
  rig.send(:cancel)
  expect rig.sent == [] and rig.bar.preview() is none and rig.bar.thumb() == 1s
}

test "the limits don't move the thumb while a canceled drag waits for its pause" {
  var rig = Rig(live(1s, Span(0s, 600s)))
  rig.press(0.5)
  rig.send(:cancel)
  rig.wait(5s)
  expect rig.bar.thumb() == 1s and rig.bar.wake_at() is none
  rig.settle()
  expect rig.sent == [:pause, :resume]
}

test "a second canceled drag sends no seek, however far the first had got" {
  var rig = Rig(playing(100s))
  rig.press(0.5)
  if each(true, false) { rig.send(:cancel) }
  rig.press(0.7)
  rig.send(:cancel)
  rig.settle()
  expect rig.sent == [:pause, :resume]
}

test "the pause button still calls off a canceled drag's resume" {
  var rig = Rig(playing(100s))
  rig.press(0.5)
  rig.send(:cancel)
  rig.send(:pause)
  rig.settle()
  expect rig.sent == [:pause, :pause] and rig.bar.preview() is none
}

test "a key just after a cancel moves on from playback" {
  var rig = Rig(playing(100s))
  rig.press(0.5)
  rig.send(:cancel)
  rig.send(:skip(10s))
  rig.wait(1s)
  rig.settle()
  expect rig.sent == [:pause, :seek(110s), :resume]
}

test "a cancel still seeks a key that was waiting" {
  var rig = Rig(playing(100s))
  rig.send(:skip(10s))
  rig.wait(100ms)
  rig.press(0.5)
  rig.send(:cancel)
  rig.settle()
  expect rig.sent == [:pause, :seek(110s), :resume]
}

test "no number of cancels loses a key, jump or release that's waiting for the player" {
  (event, place) = each((Event.skip(10s), 110s), (Event.jump(300s), 300s), (Event.release, 200s))
  var rig = Rig(playing(100s))
  rig.press(0.2)
  if event is not :release { rig.send(:cancel) }
  rig.send(event)
  for _ in 0..each(1, 2) {
    rig.press(0.5)
    rig.send(:cancel)
  }

  rig.settle()
  expect rig.sent == [:pause, :seek(place), :resume]
}

test "a cancel still takes the player back from a preview" {
  var rig = Rig(playing(100s))
  rig.press(0.5)
  rig.report()
  rig.wait(1s)
  rig.send(:cancel)
  rig.settle()
  expect rig.sent == [:pause, :seek(500s), :seek(100s), :resume]
}

test "a cancel seeks a section's start again, though the first seek landed a little way in" {
  carries_on = each(false, true)
  var rig = Rig(playing(500s), Options { carries_on }, sections: [ad])
  rig.send(:jump(800s))
  rig.press(0.2)
  rig.report_at(0.1s, paused(602s, done: 2))
  rig.send(:cancel)
  rig.report_at(0.2s, paused(602s, done: 3))
  expect rig.sent == [:seek(600s), :pause, :seek(600s), :resume] and rig.bar.thumb() == 602s
  expect rig.bar.destination() == if carries_on { 800s } else { none }
}

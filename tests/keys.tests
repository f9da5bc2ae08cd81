import scrubbar { Span }
import ../src/helpers { at, playing }
import ./rig { Rig, live }

test "repeated skips add up to one seek" {
  var rig = Rig(playing(100s))
  for amount in [10s, 10s, -5s, 10s] {
    rig.wait(299ms)
    rig.send(:skip(amount))
    rig.player.position += 299ms
    rig.report()
  }

  expect rig.sent == [] and rig.bar.thumb() == 125s
  expect rig.bar.wake_at() == at(rig.elapsed + 300ms)
  rig.wait(300ms)
  expect rig.sent == [:seek(125s)] and rig.bar.wake_at() is none
}

test "of the requests made during a seek, only the last is sought" {
  var rig = Rig(playing(100s))
  for time in [200s, 300s, 400s] { rig.send(:jump(time)) }
  rig.wait(1h)
  expect rig.sent == [:seek(200s)]
  rig.report()
  expect rig.sent == [:seek(200s), :seek(400s)] and rig.bar.thumb() == 400s
}

test "the thumb ignores stale reports, and follows playback again once the seek has landed" {
  var rig = Rig(playing(100s))
  rig.send(:jump(200s))
  rig.send(:report(playing(101s)))
  expect rig.bar.thumb() == 200s
  rig.player.position = 201s
  rig.report()
  rig.send(:report(playing(102s)))
  expect rig.bar.thumb() == 201s
}

test "skips past the end don't have to be undone" {
  var rig = Rig(playing(990s))
  for amount in [30s, 30s, -10s] { rig.send(:skip(amount)) }
  expect rig.bar.thumb() == 990s
}

test "a skip stops at an unskippable section, and does nothing inside it" {
  var rig = Rig(playing(95s), sections: [Span(100s, 130s)])
  for _ in 0..3 {
    rig.send(:skip(60s))
    rig.wait(1s)
    rig.report()
  }

  expect rig.sent == [:seek(100s)]
}

test "a waiting target moves with a sliding window, and is sought only once" {
  var rig = Rig(live(150s, Span(100s, 160s)))
  rig.send(:skip(-1h))
  expect rig.bar.thumb() == 102s
  rig.wait(5s)
  rig.wait(1s)
  rig.player.window = Span(106s, 166s)
  rig.report()
  rig.wait(1s)
  expect rig.sent == [:seek(107s)]
}

test "a forward skip doesn't go back when playback is ahead of the reported window" {
  var rig = Rig(live(161s, Span(100s, 160s)))
  rig.send(:skip(10s))
  rig.wait(1s)
  expect rig.sent == [] and rig.bar.thumb() == 161s
}

test "a key's target is previewed until its seek has landed" {
  var rig = Rig(playing(100s))
  rig.send(:skip(10s))
  expect rig.bar.preview() == 110s
  rig.wait(1s)
  expect rig.bar.preview() == 110s
  rig.report()
  expect rig.bar.preview() is none
}

test "a key that can't move the thumb sends no seek" {
  (position, amount) = each((0s, -10s), (1000s, 10s), (500s, 0s), (-1s, 0s), (1001s, 0s))
  var rig = Rig(playing(position))
  rig.send(:skip(amount))
  rig.wait(1s)
  expect rig.sent == [] and rig.bar.thumb() == position
}

test "a time that goes back doesn't bring expired media back" {
  var rig = Rig(live(150s, Span(100s, 160s)))
  rig.wait(10s)
  rig.wait(-10s)
  rig.send(:jump(0s))
  expect rig.sent == [:seek(112s)]
}

test "a stale report doesn't move a target that waits at a sliding window's start" {
  var rig = Rig(live(150s, Span(100s, 160s)))
  rig.send(:skip(-1h))
  rig.elapsed += 1s
  rig.send(:report(live(149s, Span(100s, 160s))))
  expect rig.sent == [] and rig.bar.thumb() == 102s
}

test "the bar waits for an unfinished seek, however long it takes" {
  var rig = Rig(playing(100s))
  rig.send(:jump(200s))
  rig.send(:jump(300s))
  rig.wait(24h)
  expect rig.sent == [:seek(200s)] and rig.bar.thumb() == 300s and rig.bar.wake_at() is none
  rig.report()
  expect rig.sent == [:seek(200s), :seek(300s)]
}

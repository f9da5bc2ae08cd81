// Each test changes one option, and tries both sides of the limit that it sets.
import scrubbar { Event, Options, Span, Speed, Touch }
import ../src/helpers { at, paused }
import ./rig { Rig, live }

test "band_height sets where a press or a move slows down" {
  (away, speed) = each((19.0, Speed.full), (20.0, Speed.half), (60.0, Speed.fine))
  var rig = Rig(paused(0s), Options { band_height: 20.0 })
  rig.send(:press(Touch { along: 0.5, away }))
  expect rig.bar.speed() == speed
  rig.move(0.6, away)
  expect rig.bar.speed() == speed
}

test "chapter_radius sets how near a drag snaps" {
  (along, thumb) = each((0.55, 500s), (0.551, 551s))
  var rig = Rig(paused(0s), Options { chapter_radius: 0.05 }, chapters: [500s])
  rig.press(along)
  expect rig.bar.thumb() == thumb
}

test "chapter_grace sets how long going back leaves the chapter" {
  (position, thumb) = each((510s, 200s), (510s + 1us, 500s))
  var rig = Rig(paused(position), Options { chapter_grace: 10s }, chapters: [200s, 500s])
  rig.send(:previous_chapter)
  expect rig.bar.thumb() == thumb
}

test "preview_radius sets how far a preview strays" {
  (along, preview) = each((0.45, 500s), (0.449, 449s))
  var rig = Rig(paused(0s), Options { preview_radius: 0.05 })
  rig.send(:buffered([Span(500s, 600s)]))
  rig.press(along)
  expect rig.bar.preview() == preview
}

// Checks that the bar asks to be woken after a delay, and sends its first seek then and no sooner.
fn expect_seek_after(edit rig: Rig, delay: Duration, target: Duration) {
  expect rig.bar.wake_at() == at(delay)
  rig.wait(delay - 1us)
  expect rig.sent == []
  rig.wait(1us)
  expect rig.sent == [:seek(target)]
}

test "buffered_interval paces the previews of buffered places" {
  interval = each(50ms, 5s)
  var rig = Rig(paused(0s), Options { buffered_interval: interval })
  rig.send(:buffered([Span(400s, 600s)]))
  rig.press(0.5)
  expect_seek_after(edit rig, interval, 500s)
}

test "unbuffered_interval paces the previews of other places" {
  interval = each(50ms, 5s)
  var rig = Rig(paused(0s), Options { unbuffered_interval: interval })
  rig.press(0.5)
  expect_seek_after(edit rig, interval, 500s)
}

test "key_delay sets how long each kind of key waits" {
  delay = each(50ms, 5s)
  var rig = Rig(paused(100s), Options { key_delay: delay }, chapters: [90s, 110s])
  (key, target) =
    each((Event.skip(5s), 105s), (Event.next_chapter, 110s), (Event.previous_chapter, 90s))

  rig.send(key)
  expect_seek_after(edit rig, delay, target)
}

test "with no key_delay, a key seeks at once" {
  var rig = Rig(paused(100s), Options { key_delay: 0s })
  rig.send(:skip(10s))
  expect rig.sent == [:seek(110s)]
}

test "live_margin sets how far a seek keeps from a sliding window's start" {
  margin = each(0s, 10s)
  var rig = Rig(live(150s, Span(100s, 160s)), Options { live_margin: margin })
  rig.send(:jump(0s))
  expect rig.sent == [:seek(100s + margin)]
}

test "position_slack sets how far behind a report can be without moving the thumb" {
  (reported, thumb) = each((197s, 200s), (197s - 1us, 197s - 1us))
  var rig = Rig(paused(100s), Options { position_slack: 3s })
  rig.send(:jump(200s))
  rig.player.position = reported
  rig.report()
  expect rig.bar.thumb() == thumb
}

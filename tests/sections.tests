import scrubbar { Options, Span }
import ../src/helpers { paused, playing }
import ./rig { Rig, either_way, live }

test "every section counts, wherever it is in the list" {
  (position, stop) = each((50s, 100s), (200s, 400s), (500s, 700s), (800s, 900s))
  var rig = Rig(paused(position))
  rig.send(:unskippable([Span(400s, 430s), Span(700s, 730s), Span(100s, 130s)]))
  rig.send(:jump(900s))
  expect rig.sent == [:seek(stop)]
}

test "a section that's taken off the list no longer holds the viewer back" {
  var rig = Rig(paused(50s))
  ads = [Span(100s, 130s), Span(400s, 430s)]
  for watched in 0..=2 {
    rig.send(:unskippable(ads[watched..]))
    rig.send(:jump(900s))
    rig.settle()
  }

  expect rig.sent == [:seek(100s), :seek(400s), :seek(900s)]
}

test "a section of no length stops nothing" {
  var rig = either_way(playing(500s))
  rig.send(:unskippable([Span(600s, 600s)]))
  rig.send(:jump(800s))
  expect rig.sent == [:seek(800s)] and rig.bar.destination() is none
}

fn with_an_ad(position: Duration) -> Rig {
  var rig = Rig(playing(position))
  rig.send(:unskippable([Span(100s, 130s)]))
  rig
}

fn play_to(edit rig: Rig, position: Duration) {
  rig.wait(200ms)
  rig.player.position = position
  rig.report()
}

test "playing into a section while a key waits moves the limit along" {
  var rig = with_an_ad(99.9s)
  rig.send(:skip(-10s))
  play_to(edit rig, 100.1s)
  rig.send(:skip(60s))
  expect rig.bar.thumb() == 100.1s
  rig.wait(1s)
  expect rig.sent == [] and rig.bar.preview() is none
}

test "playing out of a section while a key waits frees the next key" {
  var rig = with_an_ad(129.9s)
  rig.send(:skip(-10s))
  play_to(edit rig, 130.1s)
  rig.send(:skip(60s))
  rig.wait(1s)
  expect rig.sent == [:seek(179.9s)]
}

test "looping to before a section while a key waits stops the key there" {
  var rig = with_an_ad(999.9s)
  rig.send(:skip(-10s))
  play_to(edit rig, 0.1s)
  rig.wait(1s)
  expect rig.sent == [:seek(100s)]
}

test "ticks while a key waits open no way past a section" {
  var rig = with_an_ad(95s)
  for _ in 0..5 {
    rig.send(:skip(-1s))
    for _ in 0..10 { rig.wait(20ms) }
  }

  rig.send(:skip(60s))
  rig.wait(1s)
  expect rig.sent == [:seek(100s)]
}

test "after going back over a section, the way forward is open only until the scrub ends" {
  (has_ended, stop) = each((false, 200s), (true, 100s))
  var rig = with_an_ad(200s)
  rig.send(:jump(50s))
  if has_ended { rig.report() }
  rig.send(:jump(200s))
  rig.settle()
  expect rig.sent == [:seek(50s), :seek(stop)]
}

test "playing out of a section frees the viewer, even after the scrub's first seek" {
  var rig = with_an_ad(129.9s)
  rig.send(:jump(129.9s))
  rig.send(:skip(-1s))
  rig.player.is_playing = each(true, false)
  play_to(edit rig, 130.1s)
  rig.send(:jump(500s))
  expect rig.sent == [:seek(129.9s), :seek(500s)]
}

test "a section that plays out under a resting finger doesn't have to be watched again" {
  var rig = with_an_ad(50s)
  rig.press(0.5)
  rig.report()
  rig.wait(1s)

  // The viewer presses play, which goes straight to the player.
  rig.player.is_playing = true
  rig.wait(31s)
  play_to(edit rig, 131s)
  rig.move(0.6)
  rig.send(:release)
  rig.settle()
  expect rig.sent == [:pause, :seek(100s), :seek(600s), :resume]
}

test "a section that's listed behind playback doesn't turn a forward skip back" {
  var rig = Rig(playing(50s))
  rig.send(:jump(500s))
  rig.send(:skip(10s))
  rig.report()
  rig.send(:unskippable([Span(100s, 130s)]))
  rig.wait(1s)
  expect rig.sent == [:seek(500s), :seek(510s)]
}

test "a drag's preview is no way past a section that's listed after it" {
  var rig = Rig(playing(50s))
  rig.press(0.5)
  rig.report()
  rig.wait(1s)
  rig.report()
  rig.send(:unskippable([Span(100s, 130s)]))
  rig.send(:release)
  expect rig.sent == [:pause, :seek(500s), :seek(100s)]
}

test "a watched section still holds the viewer back while it's listed" {
  var rig = with_an_ad(99s)
  play_to(edit rig, 131s)
  rig.send(:jump(50s))
  rig.settle()
  rig.send(:jump(500s))
  expect rig.sent == [:seek(50s), :seek(100s)]
}

test "a section that's within the live margin doesn't hold the viewer back" {
  var rig = Rig(live(100s, Span(100s, 700s)), Options { live_margin: 20s })
  rig.send(:unskippable([Span(100s, 115s)]))
  rig.send(:jump(500s))
  expect rig.sent == [:seek(500s)]
}

test "a loop after a scrub's first seek doesn't take back how far the viewer may go" {
  var rig = with_an_ad(990s)
  rig.send(:jump(999.9s))
  rig.send(:skip(-10s))
  play_to(edit rig, 0.1s)
  rig.wait(1s)
  expect rig.sent == [:seek(999.9s), :seek(989.9s)]
}

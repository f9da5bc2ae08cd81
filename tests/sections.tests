import scrubbar { Options, Span }
import ../src/helpers { paused, playing }
import ./rig { Rig, live }

const early_ad = Span(100s, 130s)

test "every section counts, wherever it is in the list" {
  (position, stop) = each((50s, 100s), (200s, 400s), (500s, 700s), (800s, 900s))
  var rig = Rig(paused(position), sections: [Span(400s, 430s), Span(700s, 730s), Span(100s, 130s)])
  rig.send(:jump(900s))
  expect rig.sent == [:seek(stop)]
}

test "a section that's taken off the list no longer holds the viewer back" {
  var rig = Rig(paused(50s))
  ads = [Span(100s, 130s), Span(400s, 430s)]
  for watched in 0..=2 {
    rig.send(:unskippable(ads[watched..]))
    rig.send(:jump(900s))
    rig.settle()
  }

  expect rig.sent == [:seek(100s), :seek(400s), :seek(900s)]
}

test "a section of no length stops nothing" {
  var rig =
    Rig(playing(500s), Options { carries_on: each(false, true) }, sections: [Span(600s, 600s)])
  rig.send(:jump(800s))
  expect rig.sent == [:seek(800s)] and rig.bar.destination() is none
}

test "playing into a section while a key waits moves the limit along" {
  var rig = Rig(playing(99.9s), sections: [early_ad])
  rig.send(:skip(-10s))
  rig.wait(200ms)
  rig.play_to(100.1s, after: 0s)
  rig.send(:skip(60s))
  expect rig.bar.thumb() == 100.1s
  rig.wait(1s)
  expect rig.sent == [] and rig.bar.preview() is none
}

test "playing out of a section while a key waits frees the next key" {
  var rig = Rig(playing(129.9s), sections: [early_ad])
  rig.send(:skip(-10s))
  rig.wait(200ms)
  rig.play_to(130.1s, after: 0s)
  rig.send(:skip(60s))
  rig.wait(1s)
  expect rig.sent == [:seek(179.9s)]
}

test "looping to before a section while a key waits stops the key there" {
  var rig = Rig(playing(999.9s), sections: [early_ad])
  rig.send(:skip(-10s))
  rig.wait(200ms)
  rig.play_to(0.1s, after: 0s)
  rig.wait(1s)
  expect rig.sent == [:seek(100s)]
}

test "ticks while a key waits open no way past a section" {
  var rig = Rig(playing(95s), sections: [early_ad])
  for _ in 0..5 {
    rig.send(:skip(-1s))
    for _ in 0..10 { rig.wait(20ms) }
  }

  rig.send(:skip(60s))
  rig.wait(1s)
  expect rig.sent == [:seek(100s)]
}

test "after going back over a section, the way forward is open only until the scrub ends" {
  (has_ended, stop) = each((false, 200s), (true, 100s))
  var rig = Rig(playing(200s), sections: [early_ad])
  rig.send(:jump(50s))
  if has_ended { rig.report() }
  rig.send(:jump(200s))
  rig.settle()
  expect rig.sent == [:seek(50s), :seek(stop)]
}

test "playing out of a section frees the viewer, even after the scrub's first seek" {
  var rig = Rig(playing(129.9s), sections: [early_ad])
  rig.send(:jump(129.9s))
  rig.send(:skip(-1s))
  rig.player.is_playing = each(true, false)
  rig.wait(200ms)
  rig.play_to(130.1s, after: 0s)
  rig.send(:jump(500s))
  expect rig.sent == [:seek(129.9s), :seek(500s)]
}

test "a section that plays out under a resting finger doesn't have to be watched again" {
  var rig = Rig(playing(50s), sections: [early_ad])
  rig.press(0.5)
  rig.report()
  rig.wait(1s)

  // The viewer presses play, which goes straight to the player.
  rig.player.is_playing = true
  rig.wait(31s)
  rig.wait(200ms)
  rig.play_to(131s, after: 0s)
  rig.move(0.6)
  rig.send(:release)
  rig.settle()
  expect rig.sent == [:pause, :seek(100s), :seek(600s), :resume]
}

test "a watched section still holds the viewer back while it's listed" {
  var rig = Rig(playing(99s), sections: [early_ad])
  rig.wait(200ms)
  rig.play_to(131s, after: 0s)
  rig.send(:jump(50s))
  rig.settle()
  rig.send(:jump(500s))
  expect rig.sent == [:seek(50s), :seek(100s)]
}

test "a section that's within the live margin doesn't hold the viewer back" {
  var rig =
    Rig(live(100s, Span(100s, 700s)), Options { live_margin: 20s }, sections: [Span(100s, 115s)])
  rig.send(:jump(500s))
  expect rig.sent == [:seek(500s)]
}

test "a loop after a scrub's first seek doesn't take back how far the viewer may go" {
  var rig = Rig(playing(990s), sections: [early_ad])
  rig.send(:jump(999.9s))
  rig.send(:skip(-10s))
  rig.wait(200ms)
  rig.play_to(0.1s, after: 0s)
  rig.wait(1s)
  expect rig.sent == [:seek(999.9s), :seek(989.9s)]
}

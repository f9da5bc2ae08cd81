import scrubbar { Span, Touch }
import ../src/helpers { playing }
import ./rig { Rig, ad_breaks, carrying_on, live }

test "each jump replaces the destination, which the window limits" {
  (time, destination) =
    each<(Duration, Duration?)>((500s, 500s), (2h, 1000s), (300s, none), (200s, none))
  var rig = Rig(playing(100s), carrying_on, sections: ad_breaks)
  rig.send(:jump(900s))
  expect rig.bar.thumb() == 300s and rig.bar.destination() == 900s and rig.bar.preview() == 900s
  rig.settle()
  expect rig.sent == [:seek(300s)] and rig.bar.destination() == 900s and rig.bar.preview() is none
  rig.send(:jump(time))
  expect rig.bar.destination() == destination
}

test "with carries_on, a jump from inside a section sends no seek, even within the live margin" {
  var rig =
    Rig(each(playing(301s), live(301s, Span(300s, 1000s))), carrying_on, sections: ad_breaks)
  rig.send(:jump(900s))
  expect rig.sent == [] and rig.bar.preview() is none
  expect rig.bar.thumb() == 301s and rig.bar.destination() == 900s
}

test "a jump from a section that has expired still seeks the one that stops it" {
  var rig = Rig(live(310s, Span(400s, 1000s)), carrying_on, sections: ad_breaks)
  rig.act(:jump(900s))
  expect rig.sent == [:seek(600s)]
}

test "only a jump to a sliding window's end, or beyond, follows that end" {
  (time, destination) = each((599s, 599s), (600s, 610s), (1h, 610s))
  var rig = Rig(live(100s, Span(0s, 600s)), carrying_on, sections: ad_breaks)
  rig.act(:jump(time))
  rig.play_to(310s, after: 10s)
  expect rig.bar.destination() == destination
}

test "a destination at the end of a window that only grows keeps its time" {
  var rig = Rig(playing(310s), carrying_on, sections: ad_breaks)
  rig.send(:jump(1h))
  rig.player.window = Span(0s, 1010s)
  rig.play_to(320s)
  expect rig.bar.destination() == 1000s
}

test "a waiting jump to live keeps its time until a section makes it a destination" {
  var rig = Rig(live(100s, Span(0s, 600s)), carrying_on)
  rig.send(:pause)
  rig.send(:jump(600s))
  rig.player.commands_done = 0
  rig.play_to(101s, after: 1s)
  rig.send(:tick)
  expect rig.bar.thumb() == 600s and rig.bar.destination() is none
  rig.send(:unskippable(ad_breaks))
  expect rig.bar.thumb() == 300s and rig.bar.destination() == 601s
}

test "staying drops the destination, but not the seek to the section" {
  var rig = Rig(playing(100s), carrying_on, sections: ad_breaks)
  rig.send(:pause)
  rig.send(:jump(900s))
  rig.send(:stay)
  rig.settle()
  expect rig.sent == [:pause, :seek(300s)] and rig.bar.destination() is none
}

test "chapter keys count from the destination" {
  var rig = Rig(playing(310s), carrying_on, sections: ad_breaks, chapters: [200s, 500s, 700s])
  for _ in 0..3 { rig.send(:next_chapter) }
  expect rig.bar.destination() == 700s
  rig.send(:previous_chapter)
  expect rig.bar.destination() == 500s and rig.bar.preview() is none
  rig.send(:previous_chapter)
  rig.wait(1s)
  expect rig.bar.destination() is none and rig.sent == [:seek(200s)]
}

test "a key that moves only the destination puts off no seek" {
  var rig = Rig(playing(295s), carrying_on, sections: ad_breaks)
  rig.send(:skip(10s))
  rig.wait(200ms)
  rig.send(:skip(10s))
  rig.wait(100ms)
  expect rig.sent == [:seek(300s)] and rig.bar.destination() == 315s
  rig.send(:skip(10s))
  rig.wait(1s)
  rig.settle()
  expect rig.sent == [:seek(300s)] and rig.bar.destination() == 325s
}

test "a key back to the thumb leaves no destination, and sends no seek" {
  var rig = Rig(playing(100s), carrying_on, sections: ad_breaks)
  rig.send(:jump(310s))
  if each(true, false) { rig.report() }
  rig.send(:skip(-10s))
  expect rig.bar.destination() is none
  rig.wait(1s)
  rig.settle()
  expect rig.sent == [:seek(300s)]
}

test "a key back from live fixes the destination, and one forward leaves it live" {
  (amount, destination) = each((-10s, 590s), (10s, 605s))
  var rig = Rig(live(310s, Span(0s, 600s)), carrying_on, sections: ad_breaks)
  rig.send(:jump(600s))
  rig.send(:skip(amount))
  rig.play_to(315s, after: 5s)
  expect rig.bar.destination() == destination
}

test "a drag past a section previews its start, and staying is ignored" {
  var rig = Rig(playing(100s), carrying_on, sections: ad_breaks)
  rig.act(:press(Touch { along: 0.9 }))
  rig.send(:buffered([Span(800s, 1000s)]))
  rig.send(:stay)
  rig.wait(1s)
  expect rig.sent == [:pause, :seek(300s)] and rig.bar.preview() == 900s
  rig.send(:release)
  rig.settle()
  expect rig.sent == [:pause, :seek(300s), :resume] and rig.bar.destination() == 900s
}

test "with carries_on, a drag from inside a section sends no seek, however long it rests" {
  var rig =
    Rig(each(playing(301s), live(301s, Span(300s, 1000s))), carrying_on, sections: ad_breaks)
  rig.act(:press(Touch { along: 1.0 }))
  expect rig.bar.wake_at() is none
  rig.wait(1s)
  rig.act(:release)
  expect rig.sent == [:pause, :resume] and rig.bar.destination() == 1000s
}

test "previews don't chase a section that plays under a resting finger" {
  var rig = Rig(playing(100s), carrying_on, sections: ad_breaks)
  rig.act(:press(Touch { along: 0.5 }))
  rig.wait(1s)
  rig.player.is_playing = true
  for second in 301..330 { rig.play_to(second * 1s, after: 1s) }
  expect rig.sent == [:pause, :seek(300s)] and rig.bar.thumb() == 329s
  rig.play_to(330s, after: 1s)
  expect rig.sent == [:pause, :seek(300s), :seek(500s)] and rig.bar.destination() is none
}

test "a cancel puts the destination back, and a release replaces it" {
  var rig = Rig(playing(310s), carrying_on, sections: ad_breaks)
  rig.act(:jump(900s))
  expect rig.sent == []
  rig.act(:press(Touch { along: 0.1 }))
  rig.wait(1s)
  rig.settle()
  if each(true, false) {
    rig.act(:cancel)
    expect rig.sent == [:pause, :seek(100s), :seek(310s), :resume] and rig.bar.destination() == 900s
  } else {
    rig.act(:release)
    expect rig.sent == [:pause, :seek(100s), :resume] and rig.bar.destination() is none
  }
}

test "a cancel leaves no destination if there was none, however many presses came first" {
  var rig = Rig(playing(100s), carrying_on, sections: ad_breaks)
  for _ in 0..each(1, 2) { rig.press(0.9) }
  rig.send(:cancel)
  expect rig.bar.destination() is none
  rig.settle()
  expect rig.sent == [:pause, :resume]
}

test "a cancel takes up a key that was waiting, wherever the sections are by then" {
  (watched, stop) = each((0, 300s), (1, 600s))
  var rig = Rig(playing(100s), carrying_on, sections: ad_breaks[each(0, 2)..])
  rig.send(:skip(800s))
  rig.press(0.2)
  rig.send(:unskippable(ad_breaks[watched..]))
  rig.send(:cancel)
  rig.settle()
  expect rig.sent == [:pause, :seek(stop), :resume] and rig.bar.destination() == 900s
}

test "a cancel takes up a waiting jump to live, even if the window has moved past its old end" {
  var rig = Rig(live(290s, Span(280s, 340s)), carrying_on, sections: ad_breaks)
  rig.send(:pause)
  rig.send(:jump(340s))
  rig.press(0.5)
  rig.play_to(290s, after: 70s)
  expect rig.sent == [:pause, :seek(352s)]
  rig.send(:cancel)
  rig.settle()
  expect rig.sent == [:pause, :seek(352s), :seek(410s)]
}

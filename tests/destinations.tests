import scrubbar { Span }
import ../src/helpers { playing }
import ./rig { ad_breaks, carrying, live }

test "each jump replaces the destination, which the window limits" {
  (time, destination) =
    each<(Duration, Duration?)>((500s, 500s), (2h, 1000s), (300s, none), (200s, none))
  var rig = carrying(playing(100s))
  rig.send(:jump(900s))
  expect rig.bar.thumb() == 300s and rig.bar.destination() == 900s and rig.bar.preview() == 900s
  rig.settle()
  expect rig.sent == [:seek(300s)] and rig.bar.destination() == 900s and rig.bar.preview() is none
  rig.send(:jump(time))
  expect rig.bar.destination() == destination
}

test "sections that come and go move the thumb until its seek is sent" {
  var rig = carrying(playing(100s), [])
  rig.send(:pause)
  rig.send(:jump(900s))
  expect rig.bar.thumb() == 900s and rig.bar.destination() is none
  rig.send(:unskippable(ad_breaks))
  expect rig.bar.thumb() == 300s and rig.bar.destination() == 900s
  rig.send(:unskippable(ad_breaks[1..]))
  rig.report()
  rig.send(:unskippable([]))
  expect rig.sent == [:pause, :seek(600s)]
  expect rig.bar.thumb() == 600s and rig.bar.destination() == 900s
}

test "a jump from inside the section sends no seek, even from within the live margin" {
  var rig = carrying(each(playing(301s), live(301s, Span(300s, 1000s))))
  rig.send(:jump(900s))
  expect rig.sent == [] and rig.bar.preview() is none
  expect rig.bar.thumb() == 301s and rig.bar.destination() == 900s
}

test "a jump from a section that has expired still seeks the one that stops it" {
  var rig = carrying(live(310s, Span(400s, 1000s)))
  rig.act(:jump(900s))
  expect rig.sent == [:seek(600s)]
}

test "only a jump to a sliding window's end, or beyond, follows that end" {
  (time, destination) = each((599s, 599s), (600s, 610s), (1h, 610s))
  var rig = carrying(live(100s, Span(0s, 600s)))
  rig.act(:jump(time))
  rig.play_to(310s, after: 10s)
  expect rig.bar.destination() == destination
}

test "a destination at the end of a window that only grows keeps its time" {
  var rig = carrying(playing(310s))
  rig.send(:jump(1h))
  rig.player.window = Span(0s, 1010s)
  rig.play_to(320s)
  expect rig.bar.destination() == 1000s
}

test "a waiting jump to live keeps its time until a section makes it a destination" {
  var rig = carrying(live(100s, Span(0s, 600s)), [])
  rig.send(:pause)
  rig.send(:jump(600s))
  rig.player.commands_done = 0
  rig.play_to(101s, after: 1s)
  rig.send(:tick)
  expect rig.bar.thumb() == 600s and rig.bar.destination() is none
  rig.send(:unskippable(ad_breaks))
  expect rig.bar.thumb() == 300s and rig.bar.destination() == 601s
}

test "staying drops the destination, but not the seek to the section" {
  var rig = carrying(playing(100s))
  rig.send(:pause)
  rig.send(:jump(900s))
  rig.send(:stay)
  rig.settle()
  expect rig.sent == [:pause, :seek(300s)] and rig.bar.destination() is none
}

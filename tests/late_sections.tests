// Sections that are listed late: after the viewer has asked to go past them, or the player has been
// sent there.
import scrubbar { Command, Event, Options, Report, Span }
import ../src/helpers { paused, playing }
import ./rig { Rig, ad, ad_breaks, carrying_on }

test "a section that's listed while a skip waits still stops it" {
  var rig = Rig(playing(95s))
  rig.send(:skip(60s))
  rig.send(:unskippable([Span(100s, 130s)]))
  rig.wait(1s)
  expect rig.sent == [:seek(100s)]
}

test "sections that come and go move the thumb until its seek is sent" {
  var rig = Rig(playing(100s), carrying_on)
  rig.send(:pause)
  rig.send(:jump(900s))
  expect rig.bar.thumb() == 900s and rig.bar.destination() is none
  rig.send(:unskippable(ad_breaks))
  expect rig.bar.thumb() == 300s and rig.bar.destination() == 900s
  rig.send(:unskippable(ad_breaks[1..]))
  rig.report()
  rig.send(:unskippable([]))
  expect rig.sent == [:pause, :seek(600s)]
  expect rig.bar.thumb() == 600s and rig.bar.destination() == 900s
}

test "a section that's listed during a drag holds it short" {
  var rig = Rig(paused(610s), Options { carries_on: each(false, true) })
  rig.press(0.8)
  rig.send(:unskippable([ad]))
  if each(false, true) { rig.move(0.8, away: 160.0) }
  rig.wait(1s)
  rig.send(:release)
  expect rig.sent == [] and rig.bar.thumb() == 610s
}

test "a section that's listed before the last stop still has to be watched" {
  var rig = Rig(playing(100s), carrying_on, sections: ad_breaks)
  rig.send(:jump(900s))
  rig.play_to(101s)
  rig.send(:unskippable([Span(90s, 120s), Span(200s, 230s)]))
  expect rig.sent == [:seek(300s)] and rig.bar.wake_at() is none
  rig.play_to(120s)
  rig.play_to(198s)
  expect rig.sent == [:seek(300s), :seek(200s)] and rig.bar.destination() == 900s
}

test "a section that's listed behind playback doesn't turn a forward skip back" {
  var rig = Rig(playing(50s))
  rig.send(:jump(500s))
  rig.send(:skip(10s))
  rig.report()
  rig.send(:unskippable([Span(100s, 130s)]))
  rig.wait(1s)
  expect rig.sent == [:seek(500s), :seek(510s)]
}

test "a section that's listed behind a seek doesn't turn a forward key back" {
  var rig = Rig(playing(100s), carrying_on, sections: ad_breaks)
  rig.send(:jump(900s))
  rig.send(:unskippable([Span(200s, 230s)] + ad_breaks))
  rig.send(:skip(10s))
  expect rig.bar.thumb() == 300s and rig.bar.destination() == 910s
}

// The viewer jumps from 500 s to 800 s, and the ad is listed while that seek is out.
fn Rig.jump_before_the_ad_is_listed(edit self) {
  @send(:jump(800s))
  @send_at(0.1s, :unskippable([ad]))
}

test "a request during a seek past a late section is judged from where that seek lands" {
  (event, place) =
    each((Event.skip(-10s), 790s), (Event.jump(810s), 810s), (Event.previous_chapter, 750s))

  (landed, sought) = each((800s, place), (501s, 600s))
  var rig = Rig(playing(500s), Options { carries_on: each(false, true) }, chapters: [0s, 750s])
  rig.jump_before_the_ad_is_listed()
  rig.send_at(0.9s, event)
  rig.report_at(1s, playing(landed, done: 1))
  rig.send_at(1.2s, :tick)
  expect rig.sent == [:seek(800s), :seek(sought)]
}

test "repeating a jump past a late section leaves the viewer where the first one landed" {
  var rig = Rig(playing(500s), Options { carries_on: each(false, true) })
  rig.jump_before_the_ad_is_listed()
  rig.send_at(0.9s, :jump(800s))
  rig.report_at(1s, playing(800s, done: 1))
  expect rig.sent == [:seek(800s)] and rig.bar.thumb() == 800s
}

test "keys back add up during a seek past a late section" {
  (event, place) = each((Event.skip(-10s), 780s), (Event.previous_chapter, 700s))
  var rig =
    Rig(playing(500s), Options { carries_on: each(false, true) }, chapters: [0s, 700s, 750s])
  rig.jump_before_the_ad_is_listed()
  for time in [0.8s, 0.9s] { rig.send_at(time, event) }
  rig.report_at(1s, playing(800s, done: 1))
  rig.send_at(1.2s, :tick)
  expect rig.sent == [:seek(800s), :seek(place)]
}

test "a forward key during a seek past a late section only counts with carries_on" {
  carries_on = each(false, true)
  var rig = Rig(playing(500s), Options { carries_on })
  rig.send(:jump(800s))
  rig.send(:unskippable([ad]))
  rig.send_at(0.9s, :skip(10s))
  rig.report_at(1s, playing(800s, done: 1))
  rig.send_at(1.2s, :tick)
  expect rig.sent == if carries_on { [:seek(800s), :seek(810s)] } else { [:seek(800s)] }
}

test "a drag that's canceled during a seek past a late section doesn't lose that seek's place" {
  (landed, command) = each((800s, Command.resume), (500s, Command.seek(600s)))
  carries_on = each(false, true)
  var rig = Rig(playing(500s), Options { carries_on })
  rig.jump_before_the_ad_is_listed()
  rig.wait(0.1s)
  rig.press(0.2)
  rig.send_at(0.3s, :cancel)
  rig.report_at(1s, paused(landed, done: 2))
  expect rig.sent == [:seek(800s), :pause, command]
  expect rig.bar.destination() == if carries_on and landed == 500s { 800s } else { none }
}

test "a drag's preview is no way past a section that's listed after it" {
  var rig = Rig(playing(50s))
  rig.press(0.5)
  rig.report()
  rig.wait(1s)
  rig.report()
  rig.send(:unskippable([Span(100s, 130s)]))
  rig.send(:release)
  expect rig.sent == [:pause, :seek(500s), :seek(100s)]
}

test "a paused preview of the middle of a section gets the viewer past none of it" {
  var rig = Rig(paused(500s), Options { carries_on: each(false, true) })
  rig.press(0.62)
  rig.wait(1s)
  rig.report()
  rig.send(:unskippable([ad]))
  rig.send(:release)
  expect rig.sent == [:seek(620s), :seek(600s)]
}

// A paused player has shown a preview of 700 s. A release's seek to 800 s is out, and the finger is
// down there again.
fn pressed_during_a_release() -> Rig {
  var rig = Rig(paused(500s), Options { carries_on: each(false, true) })
  rig.press(0.7)
  rig.send_at(0.8s, :tick)
  rig.report_at(1s, paused(700s, done: 1))
  rig.move(0.8)
  rig.send(:release)
  rig.wait(0.1s)
  rig.press(0.8)
  rig
}

test "a section behind a release that has landed doesn't hold a paused viewer back" {
  var rig = pressed_during_a_release()
  rig.report_at(1.2s, paused(800s, done: 2))
  rig.send_at(1.3s, :unskippable([ad]))
  rig.send_at(1.4s, :cancel)
  expect rig.sent == [:seek(700s), :seek(800s)] and rig.bar.thumb() == 800s
}

test "a late section holds a paused viewer back if a failed seek left them on a preview" {
  var rig = pressed_during_a_release()
  rig.report_at(1.2s, paused(700s, done: 2))
  rig.send_at(1.3s, :unskippable([ad]))
  rig.send_at(1.4s, :cancel)
  expect rig.sent == [:seek(700s), :seek(800s), :seek(600s)]
}

test "a section behind a place that was only previewed holds a paused viewer back" {
  var rig = Rig(paused(500s), Options { carries_on: each(false, true) })
  rig.press(0.8)
  rig.send_at(0.8s, :tick)
  rig.report_at(1s, paused(800s, done: 1))
  rig.send(:unskippable([ad]))
  rig.send(:release)
  expect rig.sent == [:seek(800s), :seek(600s)]
}

// In tenths of the bar, and all before the ad.
type Place = Int where 1 <= it <= 5
type Way = preview | release | jump | skip

// Asks for a place, and keeps any earlier scrub going.
fn Rig.ask(edit self, way: Way, time: Duration) {
  if way is :preview | :release { @press(@bar.window().fraction_at(time)) }
  if way is not :preview { @send(:release) }
  if way is :jump { @send(:jump(time)) }
  if way is :skip { @send(:skip(time - @bar.thumb())) }
  @wait(1s)
}

test "whatever came first, a seek that lands gets the viewer past a section, unless it's a preview" (
  earlier: List<(Way, Place)>,
  way: Way,
  is_playing: Bool,
) {
  var rig = Rig(Report { ..paused(500s), is_playing }, Options { carries_on: each(false, true) })
  for (earlier_way, place) in earlier {
    rig.ask(earlier_way, place * 100s)
    rig.report()
  }

  if way is :preview | :release and each(false, true) {
    rig.ask(:preview, 799s)
    rig.settle()
  }

  // The last of these lands in the ad, but only by what's taken for rounding.
  (time, landed) = each((801s, 801s), (801s, 803s), (801s, 798s), (ad.end, ad.end - 0.2s))
  rig.ask(way, time)
  if rig.seeks().last() != time { rig.report() }
  expect rig.seeks().last() == time

  rig.press(0.0)
  rig.player.position = landed
  rig.report()
  rig.send(:unskippable([ad]))
  expect rig.bar.reach().end == if way is :preview { ad.start } else { 1000s }
}

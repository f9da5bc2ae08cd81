// Sections that are listed behind a place that the player has been sent to.
import scrubbar { Options, Report }
import ../src/helpers { paused }
import ./rig { Rig, ad }

// A paused player has shown a preview of 700 s. A release's seek to 800 s is out, and the finger is
// down there again.
fn pressed_during_a_release() -> Rig {
  var rig = Rig(paused(500s), Options { carries_on: each(false, true) })
  rig.press(0.7)
  rig.send_at(0.8s, :tick)
  rig.report_at(1s, paused(700s, done: 1))
  rig.move(0.8)
  rig.send(:release)
  rig.wait(0.1s)
  rig.press(0.8)
  rig
}

test "a section behind a release that has landed doesn't hold a paused viewer back" {
  var rig = pressed_during_a_release()
  rig.report_at(1.2s, paused(800s, done: 2))
  rig.send_at(1.3s, :unskippable([ad]))
  rig.send_at(1.4s, :cancel)
  expect rig.sent == [:seek(700s), :seek(800s)] and rig.bar.thumb() == 800s
}

test "it does if that seek failed, and left the player on the preview" {
  var rig = pressed_during_a_release()
  rig.report_at(1.2s, paused(700s, done: 2))
  rig.send_at(1.3s, :unskippable([ad]))
  rig.send_at(1.4s, :cancel)
  expect rig.sent == [:seek(700s), :seek(800s), :seek(600s)]
}

test "so does a section behind a place that was only previewed" {
  var rig = Rig(paused(500s), Options { carries_on: each(false, true) })
  rig.press(0.8)
  rig.send_at(0.8s, :tick)
  rig.report_at(1s, paused(800s, done: 1))
  rig.send(:unskippable([ad]))
  rig.send(:release)
  expect rig.sent == [:seek(800s), :seek(600s)]
}

// In tenths of the bar, and all before the ad.
type Place = Int where 1 <= it <= 5
type Way = preview | release | jump | skip

// Asks for a place, and keeps any earlier scrub going.
fn Rig.ask(edit self, way: Way, time: Duration) {
  if way is :preview | :release { @press(@bar.window().fraction_at(time)) }
  if way is not :preview { @send(:release) }
  if way is :jump { @send(:jump(time)) }
  if way is :skip { @send(:skip(time - @bar.thumb())) }
  @wait(1s)
}

test "whatever came first, a seek that lands gets the viewer past a section, unless it's a preview" (
  earlier: List<(Way, Place)>,
  way: Way,
  is_playing: Bool,
) {
  var rig = Rig(Report { ..paused(500s), is_playing }, Options { carries_on: each(false, true) })
  for (earlier_way, place) in earlier {
    rig.ask(earlier_way, place * 100s)
    rig.report()
  }

  if way is :preview | :release and each(false, true) {
    rig.ask(:preview, 799s)
    rig.settle()
  }

  // The last of these lands in the ad, but only by what's taken for rounding.
  (time, landed) = each((801s, 801s), (801s, 803s), (801s, 798s), (ad.end, ad.end - 0.2s))
  rig.ask(way, time)
  if rig.seeks().last() != time { rig.report() }
  expect rig.seeks().last() == time

  rig.press(0.0)
  rig.player.position = landed
  rig.report()
  rig.send(:unskippable([ad]))
  expect rig.bar.reach().end == if way is :preview { ad.start } else { 1000s }
}

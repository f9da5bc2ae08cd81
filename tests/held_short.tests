// Requests and drags that a section holds short, when the player is already in it.
import scrubbar { Options }
import ../src/helpers { paused, playing }
import ./rig { Rig, ad, either_way }

fn in_the_ad() -> Rig {
  var rig = either_way(playing(610s))
  rig.send(:unskippable([ad]))
  rig
}

test "a jump from inside a section sends no seek" {
  var rig = in_the_ad()
  rig.send_at(0.9s, :jump(800s))
  rig.report_at(1s, playing(611s))
  expect rig.sent == [] and rig.bar.thumb() == 611s
}

test "a drag from inside a section only pauses and resumes" {
  var rig = in_the_ad()
  rig.wait(0.9s)
  rig.press(0.8)
  rig.report_at(1s, paused(611s, done: 1))
  rig.wait(2s)
  rig.send(:release)
  expect rig.sent == [:pause, :resume] and rig.bar.thumb() == 611s
}

test "a jump during the seek to a section sends no second seek, though the first lands long" {
  carries_on = each(false, true)
  var rig = Rig(playing(500s), Options { carries_on })
  rig.send(:unskippable([ad]))
  rig.send(:jump(800s))
  rig.send_at(0.1s, :jump(800s))
  rig.report_at(0.25s, playing(602s, done: 1))
  rig.send_at(1s, :tick)
  expect rig.sent == [:seek(600s)] and rig.bar.thumb() == 602s
  expect rig.bar.destination() == if carries_on { 800s } else { none }
}

test "a player that a preview took out of its section is still sent back" {
  var rig = in_the_ad()
  rig.press(0.2)
  rig.report_at(0.1s, paused(610s, done: 1))
  rig.send_at(0.8s, :tick)
  rig.report_at(0.9s, paused(200s, done: 2))
  rig.wait(0.1s)
  rig.move(0.8)
  rig.send(:release)
  rig.report_at(1.1s, paused(610s, done: 3))
  expect rig.sent == [:pause, :seek(200s), :seek(610s), :resume]
}

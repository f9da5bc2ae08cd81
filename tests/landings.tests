// Sections that are listed behind a place that the player has been sent to.
import ../src/helpers { paused }
import ./rig { Rig, ad, either_way }

// A paused player has shown a preview of 700 s. A release's seek to 800 s is out, and the finger is
// down there again.
fn pressed_during_a_release() -> Rig {
  var rig = either_way(paused(500s))
  rig.press(0.7)
  rig.send_at(0.8s, :tick)
  rig.report_at(1s, paused(700s, done: 1))
  rig.move(0.8)
  rig.send(:release)
  rig.wait(0.1s)
  rig.press(0.8)
  rig
}

test "a section behind a release that has landed doesn't hold a paused viewer back" {
  var rig = pressed_during_a_release()
  rig.report_at(1.2s, paused(800s, done: 2))
  rig.send_at(1.3s, :unskippable([ad]))
  rig.send_at(1.4s, :cancel)
  expect rig.sent == [:seek(700s), :seek(800s)] and rig.bar.thumb() == 800s
}

test "it does if that seek failed, and left the player on the preview" {
  var rig = pressed_during_a_release()
  rig.report_at(1.2s, paused(700s, done: 2))
  rig.send_at(1.3s, :unskippable([ad]))
  rig.send_at(1.4s, :cancel)
  expect rig.sent == [:seek(700s), :seek(800s), :seek(600s)]
}

test "so does a section behind a place that was only previewed" {
  var rig = either_way(paused(500s))
  rig.press(0.8)
  rig.send_at(0.8s, :tick)
  rig.report_at(1s, paused(800s, done: 1))
  rig.send(:unskippable([ad]))
  rig.send(:release)
  expect rig.sent == [:seek(800s), :seek(600s)]
}

import ../src/helpers { paused, playing }
import ./rig { Rig }

test "a report from just before a stop, in the same tick of the clock, doesn't cause a resume" {
  var rig = Rig(paused(100s))
  rig.send(:report(playing(99.99s)))
  rig.wait(1m)
  rig.press(0.5)
  rig.send(:release)
  rig.settle()
  expect rig.sent == [:seek(500s)]
}

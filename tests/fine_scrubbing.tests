import scrubbar { Span, Speed }
import ../src/helpers { paused }
import ./rig { Rig }

test "each band slows the thumb further, on either side of the bar" {
  (away, speed, thumb) = each(
    (49.0, Speed.full, 700s),
    (50.0, Speed.half, 600s),
    (100.0, Speed.quarter, 550s),
    (900.0, Speed.fine, 510s),
  )

  var rig = Rig(paused(0s))
  rig.press(0.5)
  rig.move(0.7, each(away, -away))
  expect rig.bar.speed() == speed and rig.bar.thumb() == thumb
}

test "changing bands leaves the thumb alone, until the finger is back on the bar" {
  var rig = Rig(paused(0s))
  rig.press(0.5)
  rig.move(0.7, 200.0)
  rig.move(0.7, 60.0)
  expect rig.bar.thumb() == 510s
  rig.move(0.7, 10.0)
  expect rig.bar.thumb() == 700s
}

test "many tiny moves go as far as one long one" {
  var rig = Rig(paused(0s))
  rig.press(0.0)
  for step in 1..=10_000 { rig.move(F64(step) / 10_000.0, 200.0) }
  expect rig.bar.thumb() == 50s
}

test "pushing against a limit doesn't have to be undone" {
  var rig = Rig(paused(0s))
  rig.send(:unskippable([Span(300s, 330s)]))
  rig.press(0.2)
  rig.move(0.9, 60.0)
  rig.move(0.8, 60.0)
  expect rig.bar.thumb() == 250s
}

test "a limit that moves during a drag doesn't have to be undone either" {
  var rig = Rig(paused(0s))
  rig.press(0.9)
  rig.send(:unskippable([Span(300s, 330s)]))
  rig.move(0.8, 60.0)
  expect rig.bar.thumb() == 250s
}

import scrubbar { Report, Span, Speed }
import ../src/helpers { paused }
import ./rig { Rig, live }

test "each band slows the thumb further, on either side of the bar" {
  (away, speed, thumb) = each(
    (49.0, Speed.full, 700s),
    (50.0, Speed.half, 600s),
    (100.0, Speed.quarter, 550s),
    (900.0, Speed.fine, 510s),
  )

  var rig = Rig(paused(0s))
  rig.press(0.5)
  rig.move(0.7, each(away, -away))
  expect rig.bar.speed() == speed and rig.bar.thumb() == thumb
}

test "changing bands leaves the thumb alone, until the finger is back on the bar" {
  var rig = Rig(paused(0s))
  rig.press(0.5)
  rig.move(0.7, 200.0)
  rig.move(0.7, 60.0)
  expect rig.bar.thumb() == 510s
  rig.move(0.7, 10.0)
  expect rig.bar.thumb() == 700s
}

test "many tiny moves go as far as one long one" {
  var rig = Rig(paused(0s))
  rig.press(0.0)
  for step in 1..=10_000 { rig.move(F64(step) / 10_000.0, 200.0) }
  expect rig.bar.thumb() == 50s
}

test "pushing against a limit doesn't have to be undone" {
  var rig = Rig(paused(0s), sections: [Span(300s, 330s)])
  rig.press(0.2)
  rig.move(0.9, 60.0)
  rig.move(0.8, 60.0)
  expect rig.bar.thumb() == 250s
}

test "fine scrubbing goes on from where a new section has pushed the thumb" {
  var rig = Rig(paused(0s))
  rig.press(0.9)
  rig.send(:unskippable([Span(300s, 330s)]))
  rig.move(0.8, 60.0)
  expect rig.bar.thumb() == 250s
}

// Makes each move, given as (along, away, thumb), and checks where it leaves the thumb.
fn expect_moves(edit rig: Rig, moves: [(F64, F64, Duration)]) {
  for (along, away, thumb) in moves {
    rig.move(along, away)
    expect rig.bar.thumb() == thumb
  }
}

test "sliding straight off the bar keeps the thumb on its chapter" {
  var rig = Rig(paused(100s), chapters: [500s])
  rig.press(0.509)
  expect rig.bar.thumb() == 500s
  expect_moves(edit rig, [(0.509, 60.0, 500s), (0.509, 120.0, 500s), (0.509, 200.0, 500s)])
  expect_moves(edit rig, [(0.549, 200.0, 502s), (0.549, 0.0, 549s)])
}

test "sliding off the bar of a two-hour film keeps the thumb on its chapter" {
  var rig = Rig(Report { ..paused(100s), window: Span(0s, 2h) }, chapters: [3600s])
  rig.press(0.509)
  expect_moves(edit rig, [(0.509, 60.0, 3600s), (0.509, 200.0, 3600s)])
}

test "a move that changes speed goes on from the chapter, at the new speed" {
  var rig = Rig(paused(100s), chapters: [500s])
  rig.press(0.504)
  expect rig.bar.thumb() == 500s
  expect_moves(edit rig, [(0.524, 60.0, 510s)])
}

test "a chapter that the thumb has left only catches it on the way back" {
  var rig = Rig(paused(100s), chapters: [500s])
  rig.press(0.5)
  expect_moves(edit rig, [(0.56, 200.0, 503s), (0.56, 60.0, 503s)])
  expect_moves(edit rig, [(0.561, 60.0, 503.5s), (0.56, 60.0, 500s)])
}

test "a chapter that's caught off the bar keeps the thumb as it slows further" {
  var rig = Rig(paused(100s), chapters: [500s])
  rig.press(0.48)
  expect rig.bar.thumb() == 480s
  expect_moves(edit rig, [(0.512, 60.0, 500s), (0.512, 200.0, 500s), (0.492, 200.0, 499s)])
}

test "taking away the thumb's chapter doesn't send it against the finger" {
  var rig = Rig(paused(100s), chapters: [500s])
  rig.press(0.48)
  expect_moves(edit rig, [(0.512, 60.0, 500s)])
  rig.send(:chapters([]))
  expect_moves(edit rig, [(each(0.512, 0.514), 60.0, 500s)])
}

test "lifting a limit doesn't send the thumb against the finger, or leave it stuck" {
  var rig = Rig(paused(0s))
  rig.press(0.9)
  rig.move(0.9, 60.0)
  rig.send(:unskippable([Span(300s, 330s)]))
  rig.send(:unskippable([]))
  expect_moves(edit rig, [(0.898, 60.0, 300s), (0.896, 60.0, 299s)])
}

test "a sliding window still pushes the thumb, against the finger or with none" {
  var rig = Rig(live(150s, Span(100s, 160s)))
  rig.press(0.05)
  rig.elapsed += 5s
  expect_moves(edit rig, [(each(0.04, 0.05), 60.0, 107s)])
}

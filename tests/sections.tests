import scrubbar { Span }
import ../src/helpers { paused }
import ./rig { Rig }

test "every section counts, wherever it is in the list" {
  (position, stop) = each((50s, 100s), (200s, 400s), (500s, 700s), (800s, 900s))
  var rig = Rig(paused(position))
  rig.send(:unskippable([Span(400s, 430s), Span(700s, 730s), Span(100s, 130s)]))
  rig.send(:jump(900s))
  expect rig.sent == [:seek(stop)]
}

test "a section that's taken off the list no longer holds the viewer back" {
  var rig = Rig(paused(50s))
  ads = [Span(100s, 130s), Span(400s, 430s)]
  for watched in 0..=2 {
    rig.send(:unskippable(ads[watched..]))
    rig.send(:jump(900s))
    rig.settle()
  }

  expect rig.sent == [:seek(100s), :seek(400s), :seek(900s)]
}

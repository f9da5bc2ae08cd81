// Drawn drags among close chapters, checked against a plain model of where the thumb goes.
import scrubbar { Span, Speed }
import ../src/helpers { paused }
import ./rig { Rig }

// In thousandths of the bar, which are seconds. There are few, so that they often meet.
type Place = Int where 485 <= it <= 515

const limit = 512s

table away(speed: Speed) -> F64 {
  :full    => 0.0
  :half    => 60.0
  :quarter => 120.0
  :fine    => 200.0
}

table slowdown(speed: Speed) -> Int {
  :full    => 1
  :half    => 2
  :quarter => 4
  :fine    => 20
}

data Model { chapters: List<Duration>, place: Int, speed: Speed, aim: Duration, thumb: Duration }

fn Model.move(edit self, place: Place, speed: Speed) {
  sideways = (place - @place) * 1s / slowdown(speed)
  from = if speed == @speed { @aim } else { @thumb }
  @aim = min(if speed is :full { place * 1s } else { from + sideways }, limit)
  @place = place
  @speed = speed
  if speed is not :full and sideways == 0s { return }

  var best: Duration? = none
  for chapter in @chapters.sorted() {
    is_behind = if sideways > 0s { chapter < @thumb } else { chapter > @thumb }
    if (is_behind and speed is not :full) or chapter > limit or @aim == limit { continue }
    distance = (chapter - @aim).abs()
    if best is some(earlier) and (earlier - @aim).abs() <= distance { continue }
    if distance <= 10s / slowdown(speed) { best = chapter }
  }

  @thumb = best else @aim
}

test "a drag steers and snaps as the model does" (
  chapters: [Place; 3],
  moves: List<(Place, Speed)>,
) {
  starts = chapters.map(place => place * 1s)
  var rig = Rig(paused(100s))
  rig.send(:chapters(starts))
  rig.send(:unskippable([Span(limit, 600s)]))
  rig.press(0.47)

  var model = Model { chapters: starts, place: 470, speed: :full, aim: 470s, thumb: 470s }
  for (place, speed) in moves {
    rig.move(F64(place) / 1000.0, away(speed))
    model.move(place, speed)
    expect rig.bar.thumb() == model.thumb
  }
}

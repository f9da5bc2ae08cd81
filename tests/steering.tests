// Drawn drags among close chapters, checked against a plain model of where the thumb goes.
import scrubbar { Options, Span, Speed }
import ../src/helpers { film, paused }
import ./rig { Rig }

// In thousandths of the bar, which are seconds. There are few, so that they often meet.
type Place = Int where 485 <= it <= 515

const close_section = Span(512s, 600s)

table away(speed: Speed) -> F64 {
  :full    => 0.0
  :half    => 60.0
  :quarter => 120.0
  :fine    => 200.0
}

table slowdown(speed: Speed) -> Int {
  :full    => 1
  :half    => 2
  :quarter => 4
  :fine    => 20
}

data Model { chapters: List<Duration>, place: Int, speed: Speed, aim: Duration, thumb: Duration }

fn Model.move(edit self, place: Place, speed: Speed, limit: Duration) {
  sideways = (place - @place) * 1s / slowdown(speed)
  from = if speed == @speed { @aim } else { @thumb }
  @aim = min(if speed is :full { place * 1s } else { from + sideways }, limit)
  @place = place
  @speed = speed
  if speed is not :full and sideways == 0s { return }

  var best: Duration? = none
  for chapter in @chapters.sorted() {
    is_behind = if sideways > 0s { chapter < @thumb } else { chapter > @thumb }
    if (is_behind and speed is not :full) or chapter > limit or @aim == limit { continue }
    distance = (chapter - @aim).abs()
    if best is some(earlier) and (earlier - @aim).abs() <= distance { continue }
    if distance <= 10s / slowdown(speed) { best = chapter }
  }

  @thumb = best else @aim
}

test "a drag steers and snaps as the model does" (
  chapters: [Place; 3],
  moves: List<(Place, Speed)>,
) {
  starts = chapters.map(place => place * 1s)
  carries_on = each(false, true)
  var rig = Rig(paused(100s), Options { carries_on }, sections: [close_section], chapters: starts)
  rig.press(0.47)

  var model = Model { chapters: starts, place: 470, speed: :full, aim: 470s, thumb: 470s }
  for (place, speed) in moves {
    rig.move(F64(place) / 1000.0, away(speed))
    model.move(place, speed, limit: if carries_on { film.end } else { close_section.start })
    expect rig.bar.thumb() == min(model.thumb, close_section.start)
    expect rig.bar.destination()
      == if model.thumb > close_section.start { model.thumb } else { none }
  }
}

test "so does one that grabs the thumb, once it has moved sideways" (
  chapters: [Place; 3],
  pressed: Place,
  still: List<Speed>,
  moves: List<(Place, Speed)>,
) {
  starts = chapters.map(place => place * 1s)
  carries_on = each(false, true)
  var rig = Rig(
    paused(500s),
    Options { carries_on, grab_radius: 0.015 },
    sections: [close_section],
    chapters: starts,
  )
  rig.press(F64(pressed) / 1000.0)

  var model = Model { chapters: starts, place: 500, speed: :full, aim: 500s, thumb: 500s }
  var has_moved = false
  for (place, speed) in still.map(speed => (Place(500), speed)) + moves {
    rig.move(F64(place + pressed - 500) / 1000.0, away(speed))
    if place != 500 { has_moved = true }
    if has_moved {
      model.move(place, speed, limit: if carries_on { film.end } else { close_section.start })
    }

    expect rig.bar.thumb() == min(model.thumb, close_section.start)
    expect rig.bar.destination()
      == if model.thumb > close_section.start { model.thumb } else { none }
  }

  rig.send(:release)
  expect rig.sent == if has_moved { [:seek(min(model.thumb, close_section.start))] } else { [] }
}

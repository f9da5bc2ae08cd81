// Drawn drags among close chapters, checked against a plain model of where the thumb goes.
import scrubbar { Options, Span, Speed }
import ../src/helpers { film, paused }
import ./rig { Rig }

// In thousandths of the bar, which are seconds. There are few, so that they often meet.
type Place = Int where 485 <= it <= 515

const close_section = Span(512s, 600s)

table away(speed: Speed) -> F64 {
  :full    => 0.0
  :half    => 60.0
  :quarter => 120.0
  :fine    => 200.0
}

table slowdown(speed: Speed) -> Int {
  :full    => 1
  :half    => 2
  :quarter => 4
  :fine    => 20
}

data Model {
  chapters: List<Duration>,
  // The furthest that the finger can steer.
  limit: Duration,
  place: Int,
  speed: Speed = :full,
  aim: Duration,
  thumb: Duration,
  is_grabbed: Bool = false,
}

// Starts with the finger and the thumb at the same place.
fn Model.new(chapters: [Duration], place: Int, carries_on: Bool) -> Model {
  limit = if carries_on { film.end } else { close_section.start }
  Model { chapters, limit, place, aim: place * 1s, thumb: place * 1s }
}

fn Model.move(edit self, place: Place, speed: Speed) {
  if @is_grabbed and place == @place { return }
  @is_grabbed = false
  sideways = (place - @place) * 1s / slowdown(speed)
  from = if speed == @speed { @aim } else { @thumb }
  @aim = min(if speed is :full { place * 1s } else { from + sideways }, @limit)
  @place = place
  @speed = speed
  if speed is not :full and sideways == 0s { return }

  var best: Duration? = none
  for chapter in @chapters.sorted() {
    is_behind = if sideways > 0s { chapter < @thumb } else { chapter > @thumb }
    if (is_behind and speed is not :full) or chapter > @limit or @aim == @limit { continue }
    distance = (chapter - @aim).abs()
    if best is some(earlier) and (earlier - @aim).abs() <= distance { continue }
    if distance <= 10s / slowdown(speed) { best = chapter }
  }

  @thumb = best else @aim
}

// Makes each move in both the bar and the model, with the finger `gap` beyond each place.
fn expect_same_steering(edit rig: Rig, edit model: Model, moves: [(Place, Speed)], gap: Int = 0) {
  for (place, speed) in moves {
    rig.move(F64(place + gap) / 1000.0, away(speed))
    model.move(place, speed)
    is_held_short = model.thumb > close_section.start
    expect rig.bar.thumb() == min(model.thumb, close_section.start)
    expect rig.bar.destination() == if is_held_short { model.thumb } else { none }
  }
}

test "a drag steers and snaps as the model does" (
  chapters: [Place; 3],
  moves: List<(Place, Speed)>,
) {
  starts = chapters.map(place => place * 1s)
  options = Options { carries_on: each(false, true) }
  var rig = Rig(paused(100s), options, sections: [close_section], chapters: starts)
  var model = Model(starts, 470, options.carries_on)
  rig.press(0.47)
  expect_same_steering(edit rig, edit model, moves)
}

test "a drag that grabs the thumb steers as the model does, once it has moved sideways" (
  chapters: [Place; 3],
  pressed: Place,
  still: List<Speed>,
  moves: List<(Place, Speed)>,
) {
  starts = chapters.map(place => place * 1s)
  options = Options { carries_on: each(false, true), grab_radius: 0.015 }
  var rig = Rig(paused(500s), options, sections: [close_section], chapters: starts)
  var model = Model { ..Model(starts, 500, options.carries_on), is_grabbed: true }
  rig.press(F64(pressed) / 1000.0)
  rests = still.map(speed => (Place(500), speed))
  expect_same_steering(edit rig, edit model, rests + moves, gap: pressed - 500)

  rig.send(:release)
  sought = min(model.thumb, close_section.start)
  expect rig.sent == if model.is_grabbed { [] } else { [:seek(sought)] }
}

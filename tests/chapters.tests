import scrubbar { Event, Options, Report, Span }
import ../src/helpers { paused }
import ./rig { Rig, ad_breaks, carrying_on, live }

// Out of order, with one twice, two that are close and one near the end.
const chapters = [500s, 200s, 995s, 201s, 500s]

test "a drag sticks to the closest chapter, and lets go further on" {
  (along, thumb) = each((0.489, 489s), (0.49, 500s), (0.51, 500s), (0.511, 511s), (0.205, 201s))
  var rig = Rig(paused(0s), chapters: chapters)
  rig.press(along)
  expect rig.bar.thumb() == thumb
}

test "fine scrubbing can creep away from a chapter" {
  var rig = Rig(paused(0s), chapters: chapters)
  rig.press(0.5)
  for step in 1..=20 { rig.move(0.5 + F64(step) / 1000.0, 200.0) }
  expect rig.bar.thumb() == 501s
}

test "a chapter doesn't hide the end of the bar" {
  var rig = Rig(paused(0s), chapters: chapters)
  rig.press(1.0)
  expect rig.bar.thumb() == 1000s
}

test "chapter keys add up, and stop at the last chapter" {
  var rig = Rig(paused(0s), chapters: chapters)
  for thumb in [200s, 201s, 500s, 995s, 995s] {
    rig.send(:next_chapter)
    expect rig.bar.thumb() == thumb
  }

  rig.wait(1s)
  expect rig.sent == [:seek(995s)]
}

test "the previous-chapter key restarts the chapter, and then visits even the shortest" {
  var rig = Rig(paused(504s), chapters: chapters)
  for thumb in [500s, 201s, 200s, 0s, 0s] {
    rig.send(:previous_chapter)
    expect rig.bar.thumb() == thumb
  }
}

test "just after a chapter began, the previous-chapter key goes to the one before" {
  var rig = Rig(paused(503s), chapters: chapters)
  rig.send(:previous_chapter)
  expect rig.bar.thumb() == 201s
}

test "a chapter is no way past an unskippable section" {
  var rig = Rig(paused(0s), sections: [Span(195s, 200s)], chapters: chapters)
  rig.send(:next_chapter)
  expect rig.bar.thumb() == 195s
  rig.press(0.194)
  expect rig.bar.thumb() == 194s
}

test "a new list of chapters replaces the old one" {
  var rig = Rig(paused(0s), chapters: chapters)
  rig.send(:chapters([600s]))
  rig.send(:next_chapter)
  expect rig.bar.thumb() == 600s
  rig.send(:chapters([]))
  rig.press(0.595)
  expect rig.bar.thumb() == 595s
}

test "a chapter hides neither end of the reach from a finger that's beyond it" {
  (along, thumb) = each((-0.001, 0s), (0.304, 300s))
  var rig = Rig(paused(100s), sections: [Span(300s, 330s)], chapters: [5s, 295s])
  rig.press(along)
  expect rig.bar.thumb() == thumb
  rig.move(along)
  expect rig.bar.thumb() == thumb
}

test "halfway between two chapters, a drag sticks to the earlier, whatever their order" {
  var rig = Rig(paused(0s), chapters: each([495s, 505s], [505s, 495s]))
  rig.press(0.5)
  expect rig.bar.thumb() == 495s
}

test "before the first chapter, going back goes to the window's start, even if it's negative" {
  var rig = Rig(Report { ..paused(50s), window: Span(-20s, 100s) })
  rig.send(:previous_chapter)
  expect rig.bar.thumb() == -20s
}

test "a key back doesn't go forward when the window has left playback behind" {
  var rig = Rig(live(90s, Span(100s, 160s)))
  rig.send(each(Event.previous_chapter, :skip(-10s)))
  rig.wait(1s)
  expect rig.sent == [] and rig.bar.thumb() == 90s
}

// The key has sought the first of two chapters, and the paused player has landed here.
fn landed_at(position: Duration, grab_radius: F64 = 0.0) -> Rig {
  var rig = Rig(paused(500s), Options { grab_radius, carries_on: each(false, true) }, chapters: [
    600s,
    700s,
  ])
  rig.send(:next_chapter)
  rig.wait(0.3s)
  rig.report_at(0.5s, paused(position, done: 1))
  rig
}

test "the next chapter isn't the one that was just sought, if that landed within the grace" {
  (landed, next) = each((598s, 700s), (597s, 700s), (596.9s, 600s))
  var rig = landed_at(landed)
  rig.send_at(1s, :next_chapter)
  rig.wait(0.3s)
  expect rig.sent == [:seek(600s), :seek(next)]
}

test "after a withdrawn drag, the next-chapter key still passes over the one just sought" {
  var rig = landed_at(598s)
  rig.press(0.2)
  rig.send(:cancel)
  rig.send(:next_chapter)
  expect rig.bar.thumb() == 700s
}

test "a tap asks for nothing, so the next-chapter key still passes over the one just sought" {
  var rig = landed_at(598s, grab_radius: 0.02)
  rig.press(0.6)
  rig.send(:release)
  rig.send_at(1s, :next_chapter)
  rig.send_at(1.3s, :tick)
  expect rig.sent == [:seek(600s), :seek(700s)]
}

test "the next-chapter key goes to the one just sought once another place has been asked for" {
  var rig = landed_at(598s)
  rig.send(:skip(each(-1s, 1s)))
  rig.send(:next_chapter)
  expect rig.bar.thumb() == 600s
}

test "the next-chapter key doesn't pass over one for a seek that was only near its start" {
  var rig = landed_at(598s)
  rig.send(:jump(601s))
  rig.play_to(598s)
  rig.send(:next_chapter)
  expect rig.bar.thumb() == 600s
}

test "the next-chapter key counts from a destination, wherever the last seek landed" {
  var rig = Rig(paused(500s), carrying_on, sections: ad_breaks, chapters: [600s, 700s, 800s])
  rig.send(:jump(750s))
  rig.play_to(598s)
  rig.send(:next_chapter)
  expect rig.bar.destination() == 800s
}

// In seconds. There are few, so that chapters are often closer together than the grace.
type Start = Int where 10 <= it <= 30
type Shortfall = Int where 0 <= it <= 5

test "the next-chapter key visits each once and in order, however short its seeks land" (
  starts: List<Start>,
  shortfalls: [Shortfall; 4],
) {
  var rig = Rig(
    paused(0s),
    Options { chapter_grace: 5s, carries_on: each(false, true) },
    chapters: starts.map(start => start * 1s),
  )
  for press in 0..=starts.size {
    rig.send(:next_chapter)
    rig.wait(1s)
    if rig.seeks().get(press) is some(time) { rig.play_to(time - shortfalls[press % 4] * 1s) }
  }

  expect rig.seeks() == Set.of(starts).keys().sorted().map(start => start * 1s)
}

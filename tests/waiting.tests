// Requests whose limits change while they wait to be sought.
import scrubbar { Event, Options, Report, Span }
import ../src/helpers { paused, playing }
import ./rig { Rig, ad, carrying_on }

test "one report of an empty window doesn't lose a key's place" {
  var rig = Rig(playing(500s), Options { carries_on: each(false, true) })
  rig.send(:skip(10s))
  rig.report_at(0.1s, Report { ..playing(0s), window: Span(0s, 0s) })
  rig.report_at(0.2s, playing(500.2s))
  rig.send_at(0.3s, :tick)
  expect rig.sent == [:seek(510s)]
}

test "with no seek out and no destination, a key counts from the thumb" {
  var rig = Rig(playing(595s), sections: [ad])
  for amount in [10s, -10s] { rig.send(:skip(amount)) }
  rig.send_at(0.3s, :tick)
  expect rig.sent == [:seek(590s)]
}

test "a key counts from the thumb during a seek that a section had already held short" {
  var rig = Rig(playing(500s), sections: [ad])
  for event in [Event.jump(800s), :jump(800s), :skip(-10s)] { rig.send(event) }
  rig.report_at(1s, playing(600s, done: 1))
  expect rig.sent == [:seek(600s), :seek(590s)]
}

test "a request beyond the window goes to its end as that stands at the seek" {
  var rig = Rig(playing(990s), Options { carries_on: each(false, true) })
  rig.send(:skip(30s))
  rig.report_at(0.3s, Report { ..playing(990.3s), window: Span(0s, 1005s) })
  expect rig.sent == [:seek(1005s)]
}

test "a release asks for the destination or the thumb, and not for the finger's place" {
  (carries_on, place) = each((false, 600s), (true, 800s))
  var rig = Rig(playing(500s), Options { carries_on }, sections: [ad])
  rig.press(0.8)
  rig.send(:release)
  rig.send(:unskippable([Span(550s, 560s)]))
  rig.send(:unskippable([]))
  rig.settle()
  expect rig.sent == [:pause, :seek(place), :resume]
}

test "a viewer who chose to stay goes no further than the thumb, and a cancel doesn't undo that" {
  var rig = Rig(playing(500s), carrying_on)
  for event in [Event.unskippable([ad]), :pause, :jump(800s), :stay, :unskippable([])] {
    rig.send(event)
  }

  rig.report()
  rig.send(:unskippable([Span(550s, 560s)]))
  rig.press(0.2)
  rig.send(:cancel)
  rig.report_at(1s, paused(500s, done: 2))
  expect rig.sent == [:pause, :seek(600s), :seek(550s)] and rig.bar.destination() is none
}

// In tenths of the film.
type Place = Int where 0 <= it <= 10
type Change = list(Place?) | report(Place, Place) | press(Place) | grab | let_go

test "a request goes to the allowed place that's nearest when it's sought, whatever came between" (
  asked: Place,
  changes: [Change; 8],
  has_landed: Bool,
) {
  carries_on = each(false, true)
  var rig = Rig(paused(450s), Options { carries_on, grab_radius: 0.001 })
  place = asked * 100s
  rig.send(:chapters([place]))
  rig.send(:jump(850s))
  played_to = if has_landed { 850s } else { 450s }
  rig.player.position = played_to
  chapter_key = if place > 850s { Event.next_chapter } else { :previous_chapter }
  rig.send(each(Event.jump(place), :skip(place - 850s), chapter_key))

  var section: Span? = none, is_tap = false
  for change in changes[..] + [Change.let_go, :report(0, 10)] {
    if rig.sent.size > 1 { break }
    match change {
      :list(start) => {
        section = start.map(tenths => Span(tenths * 100s, tenths * 100s + 30s))
        rig.send(:unskippable(if section is some(span) { [span] } else { [] }))
      }
      :report(one, other) => {
        rig.player.window = Span(min(one, other) * 100s, max(one, other) * 100s)
        rig.report()
      }
      :press(tenths) => {
        is_tap = false
        rig.press(F64(tenths) / 10.0)
      }
      :grab => {
        is_tap = not rig.bar.is_dragging()
        rig.press(rig.bar.window().fraction_at(rig.bar.thumb()))
      }
      :let_go => rig.send(if is_tap { :release } else { :cancel })
    }
  }

  rig.wait(1s)
  available = place.clamp(rig.player.window.start, rig.player.window.end)
  var allowed = available
  if section is some(span) and span.start >= max(rig.player.window.start, played_to) {
    allowed = min(available, span.start)
  }

  expect rig.sent == [:seek(850s), :seek(allowed)]
  expect rig.bar.destination() == if carries_on and allowed < available { available } else { none }
}

import scrubbar { Event, Options, Report, Span, Touch }
import ../src/helpers { paused, playing }
import ./rig { Rig, ad, ad_breaks, live }

const grabs = Options { grab_radius: 0.02 }

// The viewer is watching the first break, on their way to 500 s.
fn on_the_way() -> Rig {
  var rig = Rig(playing(310s), Options { ..grabs, carries_on: true }, sections: ad_breaks)
  rig.send(:jump(500s))
  rig
}

test "a grab pauses and doesn't snap, and a radius of 0 never grabs" {
  (grab_radius, along, thumb) = each((0.02, 0.51, 500s), (0.0, 0.51, 505s), (0.0, 0.5, 505s))
  var rig = Rig(playing(500s), Options { grab_radius }, chapters: [505s])
  rig.act(:press(Touch { along }))
  expect rig.sent == [:pause] and rig.bar.thumb() == thumb
}

test "a press grabs from as far as the radius, on either side and at any speed" {
  (grab_radius, along, thumb) = each(
    (0.125, 0.625, 500s),
    (0.125, 0.626, 626s),
    (0.02, 0.52, 500s),
    (0.02, 0.48, 500s),
    (0.02, 0.479999, 479.999s),
    (1.0, 0.0, 500s),
  )

  var rig = Rig(playing(500s), Options { grab_radius })
  rig.act(:press(Touch { along, away: each(0.0, 160.0) }))
  expect rig.bar.thumb() == thumb
}

test "a press beyond the bar's end is measured from where it is" {
  (along, thumb) = each((1.01, 995s), (1.02, 1000s))
  var rig = Rig(playing(995s), grabs)
  rig.act(:press(Touch { along }))
  expect rig.bar.thumb() == thumb
}

test "a click outside the grab radius seeks to the finger" {
  var rig = Rig(playing(500s), grabs)
  rig.act(:press(Touch { along: 0.53 }))
  rig.act(:release)
  expect rig.sent == [:pause, :seek(530s), :resume]
}

test "a grabbed thumb keeps its gap from the finger" {
  var rig = Rig(playing(500s), grabs)
  rig.act(:press(Touch { along: 0.51 }))
  rig.move(0.61)
  expect rig.bar.thumb() == 600s
  rig.act(:release)
  expect rig.sent == [:pause, :seek(600s), :resume]
}

test "fine scrubbing starts from the thumb, and the gap is kept on coming back to the bar" {
  var rig = Rig(playing(500s), grabs)
  rig.act(:press(Touch { along: 0.49, away: 160.0 }))
  expect rig.bar.thumb() == 500s
  rig.move(0.59, 160.0)
  expect rig.bar.thumb() == 505s
  rig.move(0.59)
  expect rig.bar.thumb() == 600s
}

test "a finger that moves away and back has asked for that place" {
  var rig = Rig(playing(500s), grabs)
  rig.act(:press(Touch { along: 0.51 }))
  rig.move(0.52)
  rig.move(0.51)
  rig.act(:release)
  expect rig.sent == [:pause, :seek(500s), :resume]
}

test "chapters and sections act on the shifted touch, and a second press ends the shift" {
  var rig = Rig(playing(500s), grabs, sections: [Span(800s, 830s)], chapters: [700s])
  rig.act(:press(Touch { along: 0.51 }))
  rig.move(0.715)
  expect rig.bar.thumb() == 700s
  rig.move(0.91)
  expect rig.bar.thumb() == 800s
  rig.act(:press(Touch { along: 0.79 }))
  expect rig.bar.thumb() == 790s
  rig.move(0.6)
  expect rig.bar.thumb() == 600s
}

test "a second press ends a grab that hasn't moved" {
  var rig = Rig(playing(500s), grabs)
  for _ in 0..2 { rig.act(:press(Touch { along: 0.51 })) }
  rig.act(:release)
  expect rig.sent == [:pause, :seek(510s), :resume]
}

test "previews wait for the first sideways move, and are paced from the press" {
  var rig = Rig(playing(500s), grabs)
  rig.send(:buffered([Span(503s, 700s)]))
  rig.act(:press(Touch { along: 0.51 }))
  rig.play_to(501s, after: 2s)
  expect rig.sent == [:pause] and rig.bar.thumb() == 500s and rig.bar.wake_at() is none
  rig.move(0.61)
  expect rig.sent == [:pause, :seek(600s)]
  rig.send(:cancel)
  rig.settle()
  expect rig.sent == [:pause, :seek(600s), :seek(500s), :resume]
}

test "a thumb that has expired is grabbed where it's drawn, and comes into reach" {
  var rig = Rig(live(10s, Span(100s, 1100s)), grabs)
  rig.act(:press(Touch { along: 0.01 }))
  expect rig.bar.thumb() == 102s
  rig.move(0.11)
  expect rig.bar.thumb() == 200s
}

test "a grabbed thumb stays where a section pushed it, and steers on from there" {
  var rig = Rig(playing(500s), Options { ..grabs, carries_on: each(false, true) })
  rig.send(:skip(100s))
  rig.act(:press(Touch { along: 0.61, away: 160.0 }))
  rig.send(:unskippable([Span(550s, 580s)]))
  rig.send(:unskippable([]))
  expect rig.bar.thumb() == 550s
  rig.move(0.71, 160.0)
  expect rig.bar.thumb() == 555s
}

test "a grab keeps the destination, until a sideways move steers on from the thumb" {
  var rig = on_the_way()
  rig.act(:press(Touch { along: 0.32 }))
  rig.move(0.32, 160.0)
  if each(true, false) { rig.send(:unskippable([])) }
  expect rig.bar.thumb() == 310s and rig.bar.destination() == 500s and rig.bar.preview() == 500s
  rig.move(0.22, 160.0)
  expect rig.bar.thumb() == 305s and rig.bar.destination() is none
  rig.send(:cancel)
  expect rig.sent == [:pause, :resume] and rig.bar.destination() == 500s
}

test "a tap only pauses and resumes, however long it lasts and at whatever speeds" {
  is_playing = each(true, false)
  var rig = Rig(Report { ..playing(500s), is_playing }, grabs)
  rig.act(:press(Touch { along: 0.51 }))
  for away in [160.0, 0.0] {
    rig.move(0.51, away)
    expect rig.bar.thumb() == 500s and rig.bar.speed() == if away > 0.0 { :fine } else { :full }
    rig.wait(2s)
    expect rig.bar.thumb() == 500s
  }

  rig.act(:release)
  expect rig.bar.thumb() == 500s and rig.bar.preview() is none
  expect rig.sent == if is_playing { [:pause, :resume] } else { [] }
}

test "after a tap the thumb follows playback, which had gone on before it paused" {
  var rig = Rig(playing(500s), grabs)
  rig.send(:press(Touch { along: 0.51 }))
  rig.player.position = 500.9s
  if each(true, false) { rig.report() }
  expect rig.bar.thumb() == 500s
  rig.send(:release)
  rig.settle()
  expect rig.sent == [:pause, :resume] and rig.bar.thumb() == 500.9s
}

test "a tap leaves a player alone, even outside the allowed range" {
  var rig = Rig(live(1s, Span(0s, 600s)), grabs)
  rig.act(:press(Touch { along: 0.0 }))
  expect rig.bar.thumb() == 2s
  rig.act(:release)
  expect rig.sent == [:pause, :resume] and rig.bar.thumb() == 1s
}

test "no number of taps loses a key, jump or release that's waiting" {
  var rig = Rig(paused(500s), grabs)
  rig.send(:pause)
  for event in each<List<Event>>(
    [:skip(100s)],
    [:jump(600s)],
    [:press(Touch { along: 0.6 }), :release],
  ) {
    rig.send(event)
  }

  for _ in 0..each(1, 2) {
    rig.press(0.61)
    rig.send(:release)
  }

  rig.settle()
  expect rig.sent == [:pause, :seek(600s)]
}

test "a tap during a seek keeps the jump that was waiting behind it" {
  var rig = Rig(playing(500s), Options { ..grabs, carries_on: each(false, true) })
  for time in [600s, 700s] { rig.send(:jump(time)) }
  rig.press(0.71)
  rig.send(:release)
  rig.report_at(0.1s, paused(600s, done: 2))
  rig.report_at(0.2s, paused(700s, done: 3))
  expect rig.sent == [:seek(600s), :pause, :seek(700s), :resume]
}

test "a tap doesn't repeat a seek that was landing, wherever that lands" {
  landed = each(600s, 601s, 500s)
  var rig = Rig(playing(500s), grabs)
  rig.send(:jump(600s))
  rig.press(0.61)
  rig.player.position = landed
  if each(true, false) { rig.report() }
  expect rig.bar.thumb() == 600s
  rig.send(:release)
  rig.settle()
  expect rig.sent == [:seek(600s), :pause, :resume] and rig.bar.thumb() == landed
}

test "a viewer who taps is still carried on" {
  var rig = on_the_way()
  rig.act(:press(Touch { along: 0.32 }))
  rig.act(:release)
  expect rig.sent == [:pause, :resume] and rig.bar.destination() == 500s
  rig.play_to(330s)
  expect rig.sent == [:pause, :resume, :seek(500s)]
}

test "a way that clears during a grab is taken after the tap" {
  var rig = on_the_way()
  rig.act(:press(Touch { along: 0.32 }))
  rig.send(:unskippable([]))
  rig.wait(2s)
  rig.send(:release)
  expect rig.sent == [:pause, :resume]
  rig.report()
  expect rig.sent == [:pause, :resume, :seek(500s)]
}

test "a waiting key goes all the way after a tap, if its section was removed during the grab" {
  var rig = Rig(playing(500s), Options { ..grabs, carries_on: true }, sections: [ad])
  rig.send(:skip(300s))
  rig.press(0.61)
  rig.send(:unskippable([]))
  expect rig.sent == [:pause] and rig.bar.thumb() == 600s and rig.bar.destination() == 800s
  rig.send(:release)
  rig.report_at(0.1s, paused(500s, done: 1))
  rig.report_at(0.2s, paused(800s, done: 2))
  expect rig.sent == [:pause, :seek(800s), :resume] and rig.bar.destination() is none
}

test "a tap keeps a waiting jump's live destination" {
  var rig =
    Rig(live(100s, Span(0s, 1000s)), Options { ..grabs, carries_on: true }, sections: ad_breaks)
  rig.send(:pause)
  rig.send(:jump(1000s))
  rig.press(0.31)
  rig.send(:release)
  rig.play_to(100s, after: 5s)
  expect rig.sent == [:pause, :seek(300s)] and rig.bar.destination() == 1005s
}

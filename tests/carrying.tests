import scrubbar { Command, Event, Report, Span, Touch }
import ../src/helpers { at, paused, playing }
import ./rig { Rig, ad_breaks, carrying_on, live }

test "one jump gets the viewer past every section" {
  var rig = Rig(playing(100s), carrying_on, sections: ad_breaks)
  rig.act(:jump(900s))
  expect rig.sent == [:seek(300s)] and rig.bar.thumb() == 300s and rig.bar.destination() == 900s
  rig.play_to(329.9s)
  expect rig.sent == [:seek(300s)] and rig.bar.thumb() == 329.9s and rig.bar.wake_at() is none
  rig.play_to(330.2s)
  expect rig.sent == [:seek(300s), :seek(600s)] and rig.bar.destination() == 900s
  rig.settle()
  rig.play_to(630s)
  expect rig.sent == [:seek(300s), :seek(600s), :seek(900s)] and rig.bar.destination() is none
}

test "without carries_on, a jump ends at the first section" {
  var rig = Rig(playing(100s), sections: ad_breaks)
  rig.send(:jump(900s))
  for position in [300s, 329.9s, 330.2s, 630s] {
    expect rig.bar.destination() is none
    rig.play_to(position)
  }

  expect rig.sent == [:seek(300s)]
}

test "a drag steers and snaps its destination, and the viewer is carried on to it" {
  var rig = Rig(playing(100s), carrying_on, sections: ad_breaks, chapters: [500s])
  rig.act(:press(Touch { along: 0.504 }))
  expect rig.bar.thumb() == 300s and rig.bar.destination() == 500s and rig.bar.preview() == 500s
  rig.move(0.484, away: 60.0)
  expect rig.bar.thumb() == 300s and rig.bar.destination() == 490s
  rig.act(:release)
  expect rig.sent == [:pause, :seek(300s), :resume]
  rig.play_to(330s)
  rig.settle()
  expect rig.sent == [:pause, :seek(300s), :resume, :seek(490s)]
}

test "skips inside a section add up, and are sought when it ends" {
  var rig = Rig(playing(310s), carrying_on, sections: ad_breaks)
  for amount in [10s, 10s, 10s, 10s, -10s] { rig.send(:skip(amount)) }
  expect rig.sent == [] and rig.bar.preview() is none
  expect rig.bar.thumb() == 310s and rig.bar.destination() == 340s
  rig.play_to(330s)
  expect rig.sent == [:seek(340s)]
}

test "a destination that playback reaches is dropped with no seek" {
  var rig = Rig(playing(310s), carrying_on, sections: ad_breaks)
  rig.send(:skip(10s))
  rig.play_to(319.4s)
  expect rig.bar.destination() == 320s
  rig.play_to(each(319.5s, 325s, 331s))
  expect rig.sent == [] and rig.bar.destination() is none
}

test "a key sends no seek if playback gets to the section first, and the viewer can stay" {
  var rig = Rig(playing(299.9s), carrying_on, sections: ad_breaks)
  rig.send(:skip(60s))
  rig.play_to(300.1s)
  rig.play_to(300.3s)
  expect rig.sent == [] and rig.bar.thumb() == 300.3s and rig.bar.destination() == 359.9s
  rig.send(:stay)
  expect rig.bar.destination() is none
  rig.play_to(330s)
  expect rig.sent == []
}

test "a seek that lands short isn't repeated, and a paused player is carried on but not started" {
  var rig = Rig(playing(100s), carrying_on, sections: ad_breaks)
  rig.send(:jump(900s))
  for position in [298s, 299s, 310s] { rig.play_to(position) }
  rig.act(:pause)
  expect rig.sent == [:seek(300s), :pause] and rig.bar.destination() == 900s
  rig.act(:unskippable([]))
  expect rig.sent == [:seek(300s), :pause, :seek(900s)]
}

test "a jump to live waits out sections that touch, and then goes to the window's new end" {
  var rig =
    Rig(live(100s, Span(0s, 600s)), carrying_on, sections: [Span(300s, 330s), Span(330s, 345s)])
  rig.act(:jump(600s))
  rig.play_to(330s, after: 30s)
  expect rig.sent == [:seek(300s)] and rig.bar.destination() == 630s
  rig.play_to(345s, after: 15s)
  expect rig.sent == [:seek(300s), :seek(645s)]
}

test "a jump to live follows the window's end past each section" {
  var rig =
    Rig(live(100s, Span(0s, 600s)), carrying_on, sections: [Span(300s, 330s), Span(400s, 430s)])
  rig.act(:jump(600s))
  rig.play_to(330s, after: 30s)
  expect rig.sent == [:seek(300s), :seek(400s)] and rig.bar.destination() == 630s
  rig.report()
  rig.play_to(430s, after: 30s)
  expect rig.sent == [:seek(300s), :seek(400s), :seek(660s)] and rig.bar.destination() is none
}

fn paused_near_expiry() -> Rig {
  Rig(
    Report { ..live(310s, Span(300s, 900s)), is_playing: false },
    carrying_on,
    sections: ad_breaks,
  )
}

test "a section that expires lets a paused viewer go on, to the nearest place that's left" {
  (time, sought) = each((500s, 500s), (320s, 330s))
  var rig = paused_near_expiry()
  rig.send(:jump(time))
  while rig.player.window.start < 328s {
    expect rig.sent == [] and rig.bar.destination() == time
    rig.play_to(310s, after: 1s)
  }

  expect rig.sent == [:seek(sought)]
  for _ in 0..5 { rig.play_to(sought, after: 1s) }
  expect rig.sent == [:seek(sought)]
}

test "the bar asks for a tick when the section that it's waiting for will expire" {
  var rig = paused_near_expiry()
  rig.send(:jump(500s))
  rig.wait(28s - 1us)
  expect rig.sent == [] and rig.bar.wake_at() == at(28s)
  rig.wait(1us)
  expect rig.sent == [:seek(500s)]
}

test "the bar doesn't keep asking for ticks if a section is too far off ever to expire" {
  var rig = Rig(
    live(310s, Span(-Duration.from_ms(Int.max_value()), 1000s)),
    carrying_on,
    sections: ad_breaks,
  )
  rig.send(:jump(500s))
  due = rig.bar.wake_at() else panic("the first tick is asked for")
  expect rig.bar.handle(:tick, due) is none
  expect rig.bar.wake_at() is none
}

test "a destination waits for a report while all of the window has expired" {
  var rig = paused_near_expiry()
  rig.send(:jump(500s))
  rig.wait(700s)
  expect rig.sent == [] and rig.bar.destination() == 500s and rig.bar.wake_at() is none
  rig.player.window = Span(1000s, 1600s)
  rig.report()
  expect rig.sent == [:seek(1002s)]
}

test "each stop gets one seek, even if they all fail" {
  var rig = Rig(each(playing(100s), live(100s, Span(0s, 1000s))), carrying_on, sections: ad_breaks)
  rig.send(:jump(900s))
  for second in 101..700 { rig.play_to(second * 1s, after: 1s) }
  expect rig.sent == [:seek(300s), :seek(600s), :seek(900s)]
}

test "a canceled drag doesn't earn a stop a second seek" {
  var rig = Rig(paused(100s), carrying_on, sections: ad_breaks)
  rig.send(:jump(900s))
  rig.play_to(298s)
  rig.press(0.1)
  rig.wait(1s)
  rig.send(:cancel)
  rig.settle()
  rig.wait(1s)
  expect rig.sent == [:seek(300s), :seek(100s), :seek(298s)] and rig.bar.destination() == 900s
}

test "a window that shrinks limits the jump, but never turns it backward" {
  (end, sent) = each<(Duration, List<Command>)>((400s, [:seek(400s)]), (320s, []))
  var rig = Rig(playing(310s), carrying_on, sections: ad_breaks)
  rig.send(:jump(500s))
  rig.player.window = Span(0s, end)
  rig.play_to(330s)
  expect rig.sent == sent and rig.bar.destination() is none
}

test "the report that ends a scrub can carry the viewer on" {
  var rig = Rig(playing(100s), carrying_on, sections: ad_breaks)
  rig.send(:jump(900s))
  rig.send(:unskippable([]))
  rig.report()
  expect rig.sent == [:seek(300s), :seek(900s)]
}

test "a stale report never carries the viewer on" {
  var rig = Rig(playing(100s), carrying_on, sections: ad_breaks)
  rig.send(:jump(900s))
  rig.play_to(310s, after: 10s)
  rig.send(:report(each(playing(335s, done: 0, taken: 11s), playing(335s, done: 1, taken: 9s))))
  rig.send(:tick)
  expect rig.sent == [:seek(300s)] and rig.bar.thumb() == 310s
}

// The first section is removed while a drag's seek to it is landing, so the resume has to go first.
fn resuming(along: F64) -> Rig {
  var rig = Rig(playing(100s), carrying_on, sections: ad_breaks)
  rig.act(:press(Touch { along }))
  rig.send(:release)
  rig.send(:unskippable(ad_breaks[1..]))
  rig.report()
  expect rig.sent == [:pause, :seek(300s), :resume] and rig.bar.preview() is none
  rig.sent = []
  rig
}

test "with a resume to give first, the bar asks for a tick, and seeks when the player is free" {
  var rig = resuming(0.5)
  expect rig.bar.wake_at() == at(0s)
  rig.send(:tick)
  expect rig.sent == [] and rig.bar.thumb() == 500s and rig.bar.wake_at() is none
  rig.settle()
  expect rig.sent == [:seek(500s)]
}

test "a jump that waits for the player is called off by staying, or if playback overtakes it" {
  var rig = resuming(0.302)
  rig.send(:tick)
  if each(true, false) { rig.send(:stay) } else { rig.play_to(303s) }
  rig.settle()
  expect rig.sent == [] and rig.bar.destination() is none
  expect rig.bar.thumb() == rig.player.position
}

test "a key or a canceled drag doesn't lose a jump that waits for the player" {
  (event, destination) = each((Event.skip(10s), 910s), (Event.press(Touch { along: 0.1 }), 900s))
  var rig = resuming(0.9)
  rig.send(:tick)
  rig.send(event)
  rig.send(:cancel)
  rig.settle()
  expect rig.sent.filter(command => command is :seek(_)) == [:seek(600s)]
  expect rig.bar.destination() == destination and rig.player.is_playing
}

test "late news of a stop calls off the resume, but not the destination" {
  var rig = Rig(playing(100s), carrying_on, sections: ad_breaks)
  rig.wait(1s)
  rig.press(0.5)
  rig.send(:report(paused(100s, taken: 500ms)))
  rig.send(:release)
  rig.report()
  rig.send(:unskippable([]))
  rig.report()
  expect rig.bar.preview() is none and rig.bar.wake_at() == at(1s)
  rig.act(:tick)
  expect rig.sent == [:pause, :seek(300s), :seek(500s)]
}

test "a section that's removed during a drag carries the viewer on once that's canceled" {
  is_playing = each(true, false)
  var rig = Rig(Report { ..playing(310s), is_playing }, carrying_on, sections: ad_breaks)
  rig.send(:jump(500s))
  rig.act(:press(Touch { along: 0.1 }))
  rig.send(:unskippable([]))
  expect rig.bar.thumb() == 100s
  rig.act(:cancel)
  expect rig.sent.last() == :seek(500s) and rig.sent.size == if is_playing { 3 } else { 1 }
}

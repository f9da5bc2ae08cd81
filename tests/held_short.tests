// Requests and drags that a section holds short, when the player is already in it.
import scrubbar { Event, Options, Report, Span, Touch }
import ../src/helpers { paused, playing }
import ./rig { Rig, ad }

test "a jump from inside a section sends no seek" {
  var rig = Rig(playing(610s), Options { carries_on: each(false, true) }, sections: [ad])
  rig.send_at(0.9s, :jump(800s))
  rig.report_at(1s, playing(611s))
  expect rig.sent == [] and rig.bar.thumb() == 611s
}

test "a drag from inside a section only pauses and resumes" {
  var rig = Rig(playing(610s), Options { carries_on: each(false, true) }, sections: [ad])
  rig.wait(0.9s)
  rig.press(0.8)
  rig.report_at(1s, paused(611s, done: 1))
  rig.wait(2s)
  rig.send(:release)
  expect rig.sent == [:pause, :resume] and rig.bar.thumb() == 611s
}

test "a jump during the seek to a section sends no second seek, though the first lands long" {
  carries_on = each(false, true)
  var rig = Rig(playing(500s), Options { carries_on }, sections: [ad])
  rig.send(:jump(800s))
  rig.send_at(0.1s, :jump(800s))
  rig.report_at(0.25s, playing(602s, done: 1))
  rig.send_at(1s, :tick)
  expect rig.sent == [:seek(600s)] and rig.bar.thumb() == 602s
  expect rig.bar.destination() == if carries_on { 800s } else { none }
}

test "a player that a preview took out of its section is still sent back" {
  var rig = Rig(playing(610s), Options { carries_on: each(false, true) }, sections: [ad])
  rig.press(0.2)
  rig.report_at(0.1s, paused(610s, done: 1))
  rig.send_at(0.8s, :tick)
  rig.report_at(0.9s, paused(200s, done: 2))
  rig.wait(0.1s)
  rig.move(0.8)
  rig.send(:release)
  rig.report_at(1.1s, paused(610s, done: 3))
  expect rig.sent == [:pause, :seek(200s), :seek(610s), :resume]
}

test "a click that's over before its pause lands sends no seek, even if that's in the next section" {
  landed = each(611s, 630.5s)
  var rig = Rig(playing(610s), Options { carries_on: each(false, true) }, sections: [ad])
  rig.send(:unskippable([ad, Span(630s, 645s)]))
  rig.press(0.8)
  rig.send(:release)
  if each(false, true) {
    rig.press(0.2)
    rig.send(:cancel)
  }

  rig.report_at(1s, paused(landed, done: 1))
  expect rig.sent == [:pause, :resume] and rig.bar.thumb() == landed
}

test "a request for the very place that's playing isn't held short, and is sought" {
  var rig = Rig(paused(610s), Options { carries_on: each(false, true) }, sections: [ad])
  rig.send(each(Event.jump(610s), :press(Touch { along: 0.61 })))
  rig.send(:release)
  expect rig.sent == [:seek(610s)]
}

test "a finger that steers back from the limit is no longer held short" {
  var rig = Rig(paused(610s), sections: [ad])
  rig.press(0.8)
  rig.move(0.79, away: 60.0)
  rig.send(:release)
  expect rig.sent == [:seek(605s)]
}

// Each of these asks to go past the ad, if it asks for anything.
type Step = jump | skip | next_chapter | press | move_on | slide_off | release | wait | report

test "however the viewer asks to go past a section, only a player that's short of it is sought" (
  steps: [Step; 24],
  is_playing: Bool,
) {
  (start, overshoot) = each((599.5s, 2s), (599.5s, -0.2s), (610s, 2s))
  var rig = Rig(
    Report { ..playing(start), is_playing },
    Options { carries_on: each(false, true) },
    sections: [ad],
    chapters: [800s],
  )

  var along = 0.8, has_arrived = start >= ad.start, is_previewing = false
  for step in steps {
    seek_count = rig.seeks().size
    match step {
      :jump => rig.send(:jump(800s))
      :skip => rig.send(:skip(200s))
      :next_chapter => rig.send(:next_chapter)
      :press => rig.press(along)
      :move_on => {
        along += 0.01
        rig.move(along)
      }
      :slide_off => rig.move(along, away: 160.0)
      :release => rig.send(:release)
      :wait => {
        if rig.player.is_playing { rig.player.position += 0.8s }
        rig.wait(0.8s)
      }
      :report => {
        // A paused preview that lands long is beyond the furthest allowed place, and not at it.
        is_beyond = is_previewing and not rig.player.is_playing and overshoot > 0s
        if rig.player.position >= ad.start - 0.2s and not is_beyond { has_arrived = true }
        rig.report()
      }
    }

    if rig.seeks().get(seek_count) is some(time) {
      expect time == ad.start and not has_arrived
      rig.player.position += overshoot
      is_previewing = rig.bar.is_dragging()
    }
  }

  // Nor is the viewer left scrubbing, or paused.
  rig.send(:release)
  rig.wait(1s)
  rig.settle()
  expect rig.bar.preview() is none and rig.player.is_playing == is_playing
  expect rig.player.position <= rig.bar.thumb() <= rig.player.position + 0.2s
}

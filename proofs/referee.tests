// The proof that there's no foul is only worth something if the referee would call one. Here it
// watches made-up bars that go wrong.
import ../scrubbar { Touch }
import ../src/helpers { at, paused, playing }

fn referee_at(position: Duration) -> Referee { Referee(playing(position), Options {}) }

fn scrubbing(thumb: Duration) -> Picture { Picture { thumb, is_scrubbing: true } }

fn idle(thumb: Duration) -> Picture { Picture { thumb, is_scrubbing: false } }

// The bar answers an event with no command, and that's allowed.
fn Referee.allow(edit self, event: Event, picture: Picture) {
  expect @judge(event, at(0s), none, picture) is none
}

// The bar answers a jump by seeking there.
fn Referee.jump(edit self, time: Duration, elapsed: Duration = 0s) -> Foul? {
  @judge(:jump(time), at(elapsed), :seek(time), scrubbing(time))
}

test "a second seek is a foul until a report counts the first" {
  (done, foul) = each((0, some(Foul.overlapping_seek)), (1, none))
  var referee = referee_at(100s)
  expect referee.jump(200s) is none
  referee.allow(:report(playing(200s, done)), if done == 0 { scrubbing(200s) } else { idle(200s) })
  expect referee.jump(300s) == foul
}

test "following a report that's older, or tied and behind, is a foul" {
  var referee = referee_at(100s)
  stale = each(playing(101s, taken: -1us), playing(99s))
  expect referee.judge(:report(stale), at(0s), none, idle(stale.position)) == :moved_by_stale_report
}

test "a seek beyond the window, or to what may have expired, is a foul" {
  var referee = Referee(Report { ..playing(100s), is_sliding: true }, Options {})
  (time, is_foul) = each((7s - 1us, true), (7s, false), (1000s, false), (1000s + 1us, true))
  expect referee.jump(time, elapsed: 5s) == if is_foul { :outside_window } else { none }
}

test "a seek to the window's end is a foul once that has expired too" {
  var referee = Referee(Report { ..playing(100s), is_sliding: true }, Options {})
  (elapsed, is_foul) = each((1000s, false), (1000s + 1us, true))
  expect referee.jump(1000s, elapsed) == if is_foul { :outside_window } else { none }
}

test "a seek past any listed section that lay ahead is a foul" {
  (position, time, is_foul) = each(
    (50s, 100s, false),
    (50s, 100s + 1us, true),
    (110s, 110.5s, false),
    (110s, 111s, true),
    (130s, 400s, false),
    (130s, 500s, true),
  )

  var referee = referee_at(900s)
  referee.allow(:unskippable([Span(0s, 1000s)]), idle(900s))
  referee.allow(:unskippable([Span(400s, 430s), Span(100s, 130s)]), idle(900s))
  referee.allow(:report(playing(position, taken: 1s)), idle(position))
  expect referee.jump(time) == if is_foul { :passed_section } else { none }
}

test "ignoring an allowed request is a foul, and ignoring one that's out of reach isn't" {
  (event, is_foul) = each(
    (Event.jump(300s), true),
    (Event.skip(-10s), true),
    (Event.jump(301s), false),
    (Event.skip(-101s), false),
  )

  var referee = referee_at(100s)
  referee.allow(:unskippable([Span(300s, 330s)]), idle(100s))
  expect referee.judge(event, at(0s), none, idle(100s))
    == if is_foul { :lost_request } else { none }
}

test "moving a waiting target, or ending its scrub with no seek, is a foul" {
  var referee = referee_at(100s)
  referee.allow(:skip(10s), scrubbing(110s))
  expect referee.judge(:tick, at(0s), none, each(scrubbing(109s), idle(110s))) == :lost_request
}

fn Referee.press(edit self) { @allow(:press(Touch { along: 0.5 }), scrubbing(500s)) }

test "a release has to keep the thumb" {
  var referee = referee_at(100s)
  referee.press()
  expect referee.judge(:release, at(0s), :seek(100s), scrubbing(100s)) == :lost_request
}

test "a cancel has to undo a preview" {
  var referee = referee_at(100s)
  referee.press()
  expect referee.judge(:tick, at(0s), :seek(500s), scrubbing(500s)) is none
  expect referee.judge(:cancel, at(0s), none, each(scrubbing(500s), idle(100s))) == :lost_request
}

test "a cancel has to keep a key that was waiting" {
  var referee = referee_at(100s)
  referee.allow(:skip(10s), scrubbing(110s))
  referee.press()
  expect referee.judge(:cancel, at(0s), none, each(scrubbing(100s), idle(100s))) == :lost_request
}

test "leaving a request where a limit that has gone put it is a foul, even after a drag" {
  var referee = referee_at(100s)
  expect referee.jump(200s) is none
  referee.allow(:skip(700s), scrubbing(900s))
  referee.allow(:unskippable([Span(600s, 630s)]), scrubbing(600s))
  if each(false, true) {
    referee.press()
    referee.allow(:cancel, scrubbing(600s))
  }

  expect referee.judge(:unskippable([]), at(0s), none, scrubbing(600s)) == :lost_request
}

test "skips back have to add up while a seek is out to beyond a new section" {
  var referee = referee_at(100s)
  expect referee.jump(800s) is none
  referee.allow(:unskippable([Span(600s, 630s)]), scrubbing(800s))
  for _ in 0..2 { referee.allow(:skip(-10s), scrubbing(600s)) }
  thumb = each(600s, 790s, 780s)
  expect referee.judge(:report(playing(800s, done: 1)), at(0s), none, scrubbing(thumb))
    == if thumb == 780s { none } else { some(Foul.lost_request) }
}

test "a release may go unsought only if playback has got that far, and is in a section" {
  (position, is_foul) = each((510s, false), (495s, true), (530s, true))
  var referee = referee_at(position)
  referee.allow(:unskippable([Span(500s, 530s)]), idle(position))
  referee.press()
  expect referee.judge(:release, at(0s), none, idle(position))
    == if is_foul { :lost_request } else { none }
}

test "a paused player is past a section once a release has taken it from its preview" {
  (landed, is_foul) = each((500s, true), (800s, false))
  var referee = referee_at(100s)
  referee.press()
  expect referee.judge(:tick, at(0s), :seek(500s), scrubbing(500s)) is none
  referee.allow(:report(paused(500s, done: 1)), scrubbing(500s))
  referee.allow(:move(Touch { along: 0.8 }), scrubbing(800s))
  expect referee.judge(:release, at(0s), :seek(800s), scrubbing(800s)) is none
  referee.allow(:skip(10s), scrubbing(810s))
  referee.allow(:report(paused(landed, done: 2)), scrubbing(810s))
  listing = Event.unskippable([Span(300s, 330s)])
  expect referee.judge(listing, at(1s), :seek(810s), scrubbing(810s))
    == if is_foul { :passed_section } else { none }
}

test "any other cancel has to put the thumb back at playback, with no seek" {
  (command, picture, foul) = each<(Command?, Picture, Foul?)>(
    (:seek(100s), scrubbing(100s), :needless_seek),
    (:seek(500s), scrubbing(500s), :needless_seek),
    (none, idle(500s), :strayed_from_playback),
    (none, scrubbing(100s), :stalled),
    (none, idle(100s), none),
  )

  var referee = referee_at(100s)
  referee.press()
  expect referee.judge(:cancel, at(0s), command, picture) == foul
}

test "a seek that's put off until the canceled drag's pause is reported is a foul too" {
  var referee = referee_at(100s)
  expect referee.judge(:press(Touch { along: 0.5 }), at(0s), :pause, scrubbing(500s)) is none
  referee.allow(:cancel, scrubbing(100s))
  report = Event.report(playing(100.9s, done: 1))
  expect referee.judge(report, at(0s), :seek(100s), scrubbing(100s)) == :needless_seek
}

test "waiting longer than the key delay for a free player is a foul" {
  var referee = referee_at(100s)
  referee.allow(:skip(10s), scrubbing(110s))

  // A key that does nothing buys no more time.
  expect referee.judge(each(Event.tick, :next_chapter), at(299ms), none, scrubbing(110s)) is none
  expect referee.judge(:tick, at(300ms), none, scrubbing(110s)) == :stalled
}

// A jump has been stopped at the first of two sections, and its seek is on the way.
fn stopped_short(carries_on: Bool, has_destination: Bool) -> Referee {
  var referee = Referee(playing(100s), Options { carries_on })
  referee.allow(:unskippable([Span(300s, 330s), Span(600s, 630s)]), idle(100s))
  picture = Picture { ..scrubbing(300s), has_destination }
  expect referee.judge(:jump(900s), at(0s), :seek(300s), picture) is none
  referee
}

test "the bar's own jump is a foul without the option, or without a destination" {
  (carries_on, has_destination) = (each(true, false), each(true, false))
  var referee = stopped_short(carries_on, has_destination)
  referee.allow(:report(playing(300s, done: 1)), Picture { ..idle(300s), has_destination })
  expect referee.judge(:report(playing(330s, done: 1)), at(0s), :seek(600s), scrubbing(600s))
    == if carries_on and has_destination { none } else { some(Foul.needless_seek) }
}

test "the bar's own jump may pass no section either" {
  (position, time) = each((329s, 600s), (330s, 900s))
  var referee = stopped_short(true, true)
  expect referee.judge(:report(playing(position, done: 1)), at(0s), :seek(time), scrubbing(time))
    == :passed_section
}

const grab = Event.press(Touch { along: 0.11 })

fn with_grabs() -> Referee { Referee(playing(100s), Options { grab_radius: 0.02 }) }

test "a grab's preview or release may only seek after a sideways move or a second press" {
  (event, foul) = each<(Event, Foul?)>(
    (:move(Touch { along: 0.11, away: 160.0 }), :needless_seek),
    (:move(Touch { along: 0.12 }), none),
    (grab, none),
  )

  var referee = with_grabs()
  referee.allow(grab, scrubbing(100s))
  referee.allow(event, scrubbing(100s))
  expect referee.judge(each(Event.tick, :release), at(0s), :seek(100s), scrubbing(100s)) == foul
}

test "a tap has to keep a key that was waiting" {
  var referee = with_grabs()
  referee.allow(:skip(10s), scrubbing(110s))
  referee.allow(grab, scrubbing(110s))
  expect referee.judge(:release, at(0s), none, each(scrubbing(100s), idle(100s))) == :lost_request
}

test "a tap may not repeat a seek" {
  var referee = with_grabs()
  expect referee.jump(110s) is none
  referee.allow(grab, scrubbing(110s))
  referee.allow(:report(playing(111s, done: 1)), scrubbing(110s))
  expect referee.judge(:release, at(0s), :seek(110s), scrubbing(110s)) == :needless_seek
}

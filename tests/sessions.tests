// Long random sessions with a slow player, whose reports are late, repeated, lost and reordered.
// The rules are judged by what really happens in the player, and not by what the bar believes.
import random
import scrubbar { Command, Event, Options, Report, ScrubBar, Span, Touch }
import ../src/helpers { at, playing }

const frame = 20ms
const long_ad = Span(700s, 760s)

data Job { command: Command, finishes: Duration }
data Letter { report: Report, arrives: Duration }

data Session {
  rng: random.Rng,
  bar: ScrubBar,
  truth: Report,
  // Whether the viewer wants it to play, which a scrub mustn't change.
  should_play: Bool,
  elapsed: Duration = 0s,
  jobs: List<Job> = [],
  mail: List<Letter> = [],
  furthest_played: Duration = 0s,
  last_sought: Duration? = none,
  seek_count: Int = 0,
  has_long_ad: Bool = true,
  // The furthest end of any window that the bar has been told of.
  live_edge: Duration = 0s,
  // Sections that are short enough to play through. Each is taken off the list once it has been.
  short_ads: List<Span> = [],
  // The furthest that the player has got, by playing or by seeking.
  furthest: Duration = 0s,
}

fn Session.new(
  seed: Int,
  is_playing: Bool,
  is_sliding: Bool,
  options: Options = Options {},
) -> Session {
  truth = Report { ..playing(500s), is_playing, is_sliding }
  var session = Session {
    rng: random.new(seed),
    bar: ScrubBar(truth, options),
    truth,
    should_play: is_playing,
  }

  session.send(:unskippable([long_ad]))
  session.send(:chapters([900s, 250s, 705s, 500s]))
  session.send(:buffered([Span(0s, 5s), Span(300s, 600s), Span(705s, 800s)]))
  session
}

fn Session.send(edit self, event: Event) {
  command = @bar.handle(event, at(@elapsed)) else return
  var longest_ms = 100
  match command {
    :seek(time) => {
      expect not @jobs.any(job => job.command is :seek(_))
      if @has_long_ad { expect time <= max(long_ad.start, @furthest_played) }
      expect @short_ads.all(short => time <= max(short.start, @furthest))
      @last_sought = time
      @seek_count += 1
      longest_ms = 1500
    }
    :resume => { expect @should_play and not @bar.is_dragging() }
    :pause => {}
  }

  @jobs.push(Job { command, finishes: @elapsed + @rng.below(longest_ms) * 1ms })
}

// A pause or a resume can overtake a seek, but they keep their own order.
fn Session.finish_a_job(edit self) {
  first_toggle = @jobs.find_where(job => job.command is not :seek(_)) else 0
  index = if @rng.below(2) == 0 { 0 } else { first_toggle }
  if @jobs.is_empty() or @jobs[index].finishes > @elapsed { return }
  @truth.commands_done += 1
  match @jobs.remove(index).command {
    :seek(time) => {
      // It has to be in the window when it lands, and not just when it was sent.
      expect @truth.window.start <= time <= @truth.window.end
      @truth.position = time
    }
    :pause => @truth.is_playing = false
    :resume => @truth.is_playing = true
  }
}

fn Session.list_short_ads(edit self, ads: [Span]) {
  @short_ads = ads
  @send(:unskippable([long_ad] + ads))
}

fn Session.deliver(edit self, report: Report) {
  thumb = @bar.thumb()
  @send(:report(report))
  @live_edge = max(@live_edge, report.window.end)

  // This player never fails a seek, so not even a fresh report has reason to move the thumb back.
  expect @bar.thumb() >= thumb
}

fn Session.run_frame(edit self) {
  @elapsed += frame
  @truth.taken_at = at(@elapsed)
  if @truth.is_sliding { @truth.window = Span(@elapsed, 1000s + @elapsed) }
  if @truth.is_playing {
    @truth.position += frame
    @furthest_played = max(@furthest_played, @truth.position)
  }

  @finish_a_job()
  @furthest = max(@furthest, @truth.position)
  if @short_ads.any(short => short.end <= @furthest) {
    @list_short_ads(@short_ads.filter(short => short.end > @furthest))
  }

  while @rng.below(5) == 0 {
    @mail.push(Letter { report: @truth, arrives: @elapsed + @rng.below(400) * 1ms })
  }

  while @mail.find_where(letter => letter.arrives <= @elapsed) is some(index) {
    letter = @mail.remove(index)
    @deliver(letter.report)
  }

  // Ticking only when asked shows that `wake_at` can't make a caller spin.
  if @is_tick_due() {
    @send(:tick)
    expect not @is_tick_due()
  }
}

fn Session.is_tick_due(self) -> Bool { @bar.wake_at() is some(time) and time <= at(@elapsed) }

fn Session.run_for(edit self, time: Duration) {
  for _ in 0..time / frame { @run_frame() }
}

fn Session.random_input(edit self) -> Event {
  touch = Touch { along: @rng.float() * 1.4 - 0.2, away: @rng.float() * 200.0 }
  match @rng.below(100) {
    0..=11 => :press(touch)
    12..=44 => :move(touch)
    45..=59 => :release
    60..=64 => :cancel
    65..=79 => :skip((@rng.below(200) - 100) * 1s)
    80..=88 => :jump((@rng.below(1400) - 200) * 1s)
    89..=93 => :next_chapter
    94..=98 => :previous_chapter
    else => :pause
  }
}

// A session is shorter than the long ad, so nobody can have watched that to its end.
fn Session.scrub_at_random(edit self) {
  for _ in 0..100 {
    event = @random_input()
    if event is :pause { @should_play = false }
    @send(event)
    gap = @rng.below(450) * 1ms
    @run_for(gap)
  }
}

fn Session.expect_last_drag_to_land(edit self) {
  @send(:press(Touch { along: 0.295 }))
  requested = @bar.thumb()
  @send(:release)
  @run_for(10s)
  expect @last_sought == requested and @jobs.is_empty()
  expect @truth.is_playing == @should_play
  expect @bar.preview() is none
  expect @truth.position - 2s <= @bar.thumb() <= @truth.position
}

test "sessions keep every rule with a slow player and unreliable reports" {
  var session = Session(each(0..50), each(true, false), each(true, false))
  session.scrub_at_random()
  session.expect_last_drag_to_land()
}

const eager = Options {
  buffered_interval: 0s,
  unbuffered_interval: 0s,
  key_delay: 0s,
  position_slack: 0s,
}

const patient = Options {
  chapter_radius: 0.2,
  preview_radius: 0.3,
  key_delay: 2s,
  live_margin: 20s,
}

test "sessions keep every rule with other options, and short sections that playback passes" {
  var session = Session(each(0..25), true, each(true, false), each(eager, patient))
  session.list_short_ads([Span(600s, 601s), Span(500.2s, 500.5s), Span(540s, 540.4s)])
  session.scrub_at_random()
  session.expect_last_drag_to_land()
}

test "sessions keep every rule with no ad, and going live goes to the latest live edge" {
  var session = Session(each(0..25), each(true, false), true)
  session.has_long_ad = false
  session.send(:unskippable([]))
  session.scrub_at_random()
  session.send(:release)
  requested = session.live_edge
  session.send(:jump(session.bar.window().end))
  session.run_for(10s)
  expect session.last_sought == requested and session.truth.is_playing == session.should_play
}

const brief_ads = [Span(600s, 603s), Span(520s, 522s), Span(521s, 524s), Span(540s, 540.4s)]

test "sessions keep every rule while the bar carries the viewer on" {
  options = Options { ..each(Options {}, eager, patient), carries_on: true }
  var session = Session(each(0..15), true, each(true, false), options)
  session.list_short_ads(brief_ads)
  session.scrub_at_random()
  session.expect_last_drag_to_land()
}

test "sessions keep every rule when many presses grab the thumb" {
  options = Options { ..each(Options {}, eager), grab_radius: 0.3, carries_on: each(false, true) }
  var session = Session(each(0..15), true, each(true, false), options)
  session.list_short_ads(brief_ads)
  session.scrub_at_random()

  // With a drag under way, the last press can't be a tap.
  session.send(:press(Touch { along: 0.0 }))
  session.expect_last_drag_to_land()
}

test "taps on the way to a destination lose no request, and add no seek" {
  options = Options { grab_radius: 0.02, carries_on: true }
  var session = Session(each(0..25), true, each(true, false), options)
  session.list_short_ads(brief_ads)
  session.send(:skip(150s))
  for _ in 0..30 {
    along = session.bar.window().fraction_at(session.bar.thumb()) + 0.01
    for event in [Event.press(Touch { along }), :release] {
      session.send(event)
      gap = session.rng.below(1000) * 1ms
      session.run_for(gap)
    }
  }

  session.run_for(30s)
  expect session.last_sought == 650s and session.seek_count == 4
  expect session.bar.destination() is none and session.truth.is_playing
}

test "one request gets a viewer with a slow player past three breaks, with a seek for each" {
  var session = Session(each(0..25), true, each(true, false), Options { carries_on: true })
  session.list_short_ads(brief_ads)
  request =
    each<List<Event>>([:jump(650s)], [:skip(150s)], [:press(Touch { along: 0.65 }), :release])
  for event in request { session.send(event) }
  session.run_for(30s)
  expect session.last_sought == 650s and session.seek_count == 4
  expect session.bar.destination() is none and session.truth.is_playing
}

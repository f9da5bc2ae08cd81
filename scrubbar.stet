// The logic of a media scrub bar, which turns drags and skip keys into a sparing series of seeks.
//
// Pass each event to `ScrubBar.handle`, and give the player any command that it returns. The bar
// draws nothing and reads no clock.

pub module

must only panic explicitly

part src/bar/scrub, src/bar/requests, src/bar/keys, src/bar/drags
part src/bar/commands, src/bar/previewing, src/bar/carrying
part proofs/rules/call, proofs/rules/inputs, proofs/rules/seeks
part proofs/rules/limits, proofs/rules/requests, proofs/rules/drags
part proofs/rules/pauses, proofs/rules/destinations, proofs/rules/carrying
part proofs/agreement

import ./src/chapters
import ./src/goal { Goal }
import ./src/limits { covers }
import ./src/options as tuning
import ./src/player as playback { Player }
import ./src/previews { Preview }
import ./src/request { Request }
import ./src/seek { Seek }
import ./src/span
import ./src/steering as dragging { Steering, is_grab }

pub type Command = playback.Command
pub type Delay = tuning.Delay
pub type Distance = tuning.Distance
pub type Fraction = tuning.Fraction
pub type Miscounted = playback.Miscounted
pub type Options = tuning.Options
pub type Report = playback.Report
pub type Span = span.Span
pub type Speed = dragging.Speed
pub type Touch = dragging.Touch

pub type Event =
  // Send one after each command finishes, and regularly besides.
  | report(Report)
  // Each of these lists replaces the earlier one, and may be in any order. A chapter is its start.
  | chapters(List<Duration>)
  | buffered(List<Span>)
  | unskippable(List<Span>)
  // Puts the thumb under the finger, unless it starts a drag within `grab_radius` of the thumb.
  | press(Touch)
  | move(Touch)
  // Asks for the thumb's place, unless it's a tap: a grab whose finger never moved sideways.
  | release
  // Ends a drag, and puts the thumb and the destination back where they were. If nothing has moved
  // the player or was waiting to, there's no seek.
  | cancel
  // Moves from the destination, or else the thumb, and backward if it's negative.
  | skip(Duration)
  | jump(Duration)
  | next_chapter
  | previous_chapter
  // Drops the destination, unless there's a drag.
  | stay
  // The viewer's pause button, or any other stop, such as the end of the media. Playback stays
  // paused, even if a scrub would have resumed it.
  | pause
  // Time has passed. Send one on each frame, or at `wake_at`.
  | tick

pub type ScrubBar {
  options: Options,
  now: MonotonicTime,
  player: Player,
  chapter_starts: List<Duration> = [],
  buffered: List<Span> = [],
  unskippable: List<Span> = [],
  // While there's a scrub, the thumb follows the viewer and not the player.
  scrub: Scrub? = none,
  // With `carries_on`, where the viewer is bound, until the player is sent there.
  goal: Goal? = none,
  // Where the last seek went, until the viewer asks for anything. Only `:next_chapter` reads this,
  // and it can't use `Scrub.last_seek`, since the key usually comes after that scrub has ended.
  just_sought: Duration? = none,
}

// Starts from the player's current state. Commands are counted on from the report's count.
pub fn ScrubBar.new(report: Report, options: Options = Options {}) -> ScrubBar {
  claim identical(result.options, options)
  claim result.is_up_to_date() and result.follows_reports() and result.is_goal_in_step()

  ScrubBar { options, now: report.taken_at, player: Player(report) }
}

// Takes in an event, and returns what the player should do about it, if anything.
pub fn ScrubBar.handle(edit self, event: Event, now: MonotonicTime) -> Command? fails Miscounted {
  claim fails == (event is :report(report) and report.commands_done > old @player.commands_sent)
  claim if fails { identical(self, old self) }

  // A file in proofs/rules/ spells out each of these. They're claimed apart, for shorter searches.
  claim fails or call(old self, event, now, result, self).obeys_input_rules()
  claim fails or call(old self, event, now, result, self).obeys_seek_rules()
  claim fails or call(old self, event, now, result, self).obeys_limit_rules()
  claim fails or call(old self, event, now, result, self).obeys_request_rules()
  claim fails or call(old self, event, now, result, self).obeys_drag_rules()
  claim fails or call(old self, event, now, result, self).obeys_pause_rules()
  claim fails or call(old self, event, now, result, self).obeys_destination_rules()
  claim fails or call(old self, event, now, result, self).obeys_carrying_rules()

  // The rules need more than these helpers claim, so the prover has to look inside them.
  proof {
    unfold ScrubBar.answer
    unfold ScrubBar.next_command
    unfold ScrubBar.press
    unfold ScrubBar.apply_limits
  }

  if event is :report(report) {
    is_stale = @player.is_stale(report)
    @player.hear(report, @options.position_slack)
    if is_stale { return none }
  }

  @now = max(@now, now)
  match event {
    :report(report) => @follow_playback(report)
    :chapters(starts) => @chapter_starts = starts
    :buffered(ranges) => @buffered = ranges
    :unskippable(sections) => @unskippable = sections
    :press(touch) => @press(touch)
    :move(touch) => @move(touch)
    :release => @release()
    :cancel => @cancel()
    :skip(amount) => @step_to(@place() + amount)
    :jump(time) => @jump(time)
    :next_chapter => if @next_chapter() is some(start) { @step_to(start) }
    :previous_chapter => @step_to(@previous_chapter())
    :stay => @stay()
    :pause | :tick => {}
  }

  @follow_live_edge()
  @apply_limits()
  @answer(event)
}

// The time at which to draw the thumb.
pub fn ScrubBar.thumb(self) -> Duration { @scrub?.thumb else @player.position }

// The time to show a picture of, or none unless the viewer is scrubbing. It's the destination if
// there is one. Otherwise, in a drag, it may be a buffered place near the thumb.
pub fn ScrubBar.preview(self) -> Duration? {
  scrub = try @scrub
  if @destination() is some(time) { return time }
  if @drag() is some(drag) { @drag_preview(drag).time } else { scrub.thumb }
}

// With `carries_on`, the place that the viewer asked for, if a section has held them short of it.
pub fn ScrubBar.destination(self) -> Duration? { (try @goal).destination(@thumb(), @window()) }

pub fn ScrubBar.is_dragging(self) -> Bool { @drag() is not none }

// The speed of the drag, for a label such as "Half speed". It's none if there's no drag.
pub fn ScrubBar.speed(self) -> Speed? { @drag()?.steering.speed }

// The times at the two ends of the bar.
pub fn ScrubBar.window(self) -> Span { @player.window }

// The part of the window that the viewer may seek to, as of the last event. If all of a sliding
// window has expired, this is just its end, and not even that is sought.
pub fn ScrubBar.reach(self) -> Span { limits.reachable(@available(), @unskippable, @origin()) }

// When the bar next needs a `:tick`, if no other event comes first.
pub fn ScrubBar.wake_at(self) -> MonotonicTime? {
  scrub = @scrub else return @carry_due()
  if @player.is_busy() { return none }
  match scrub.phase {
    :dragging(drag) => @preview_due(drag, @drag_preview(drag))
    :waiting(_, due) => due
    :landing | :withdrawn | :carrying => none
  }
}

// The logic of a media scrub bar, which turns drags and skip keys into a sparing series of seeks.
//
// Pass each event to `ScrubBar.handle`, and give the player any command that it returns. The bar
// draws nothing and reads no clock.

pub module

must only panic explicitly

part src/bar/scrub, src/bar/requests, src/bar/keys, src/bar/drags
part src/bar/commands, src/bar/previewing, src/bar/carrying
part proofs/agreement

import ./src/chapters
import ./src/drag as dragging { Drag, is_grab }
import ./src/goal { Goal }
import ./src/limits { covers }
import ./src/options as tuning
import ./src/pause_referee { PauseReferee }
import ./src/player as playback { Player }
import ./src/previews { Preview }
import ./src/referee { Referee }
import ./src/request { Request }
import ./src/span

pub type Command = playback.Command
pub type Delay = tuning.Delay
pub type Distance = tuning.Distance
pub type Fraction = tuning.Fraction
pub type Miscounted = playback.Miscounted
pub type Options = tuning.Options
pub type Report = playback.Report
pub type Span = span.Span
pub type Speed = dragging.Speed
pub type Touch = dragging.Touch

pub type Event =
  // Send one after each command finishes, and regularly besides.
  | report(Report)
  // Each of these lists replaces the earlier one, and may be in any order. A chapter is its start.
  | chapters(List<Duration>)
  | buffered(List<Span>)
  | unskippable(List<Span>)
  // Puts the thumb under the finger, unless it starts a drag within `grab_radius` of the thumb.
  | press(Touch)
  | move(Touch)
  // Asks for the thumb's place, unless it's a tap: a grab whose finger never moved sideways.
  | release
  // Ends a drag, and puts the thumb and the destination back where they were. If nothing has moved
  // the player or was waiting to, there's no seek.
  | cancel
  // Moves from the destination, or else the thumb, and backward if it's negative.
  | skip(Duration)
  | jump(Duration)
  | next_chapter
  | previous_chapter
  // Drops the destination, unless there's a drag.
  | stay
  // The viewer's pause button, or any other stop, such as the end of the media. Playback stays
  // paused, even if a scrub would have resumed it.
  | pause
  // Time has passed. Send one on each frame, or at `wake_at`.
  | tick

pub type ScrubBar {
  options: Options,
  now: MonotonicTime,
  player: Player,
  chapter_starts: List<Duration> = [],
  buffered: List<Span> = [],
  unskippable: List<Span> = [],
  // While there's a scrub, the thumb follows the viewer and not the player.
  scrub: Scrub? = none,
  // With `carries_on`, the last place asked for, until the player is sent there.
  goal: Goal? = none,
  // The last place that was sought, until the viewer asks for anything. It outlasts its scrub.
  sent_to: Duration? = none,
}

// Starts from the player's current state. Commands are counted on from the report's count.
pub fn ScrubBar.new(report: Report, options: Options = Options {}) -> ScrubBar {
  claim identical(result.options, options)
  claim result.is_up_to_date() and result.follows_reports() and result.is_goal_in_step()

  ScrubBar { options, now: report.taken_at, player: Player(report) }
}

// Takes in an event, and returns what the player should do about it, if anything.
pub fn ScrubBar.handle(edit self, event: Event, now: MonotonicTime) -> Command? fails Miscounted {
  claim fails == (event is :report(report) and report.commands_done > old @player.commands_sent)
  claim if fails { identical(self, old self) }

  // The options never change. Each list is replaced whole by its own event, and by no other.
  claim identical(@options, old @options)
  claim @chapter_starts == if event is :chapters(starts) { starts } else { old @chapter_starts }
  claim @buffered == if event is :buffered(ranges) { ranges } else { old @buffered }
  claim @unskippable == if event is :unskippable(sections) { sections } else { old @unskippable }

  // Every command is counted, and a seek waits for a report that counts all those before it.
  claim if succeeds {
    @player.commands_sent == old @player.commands_sent + if result is none { 0 } else { 1 }
  }

  claim @player.report == old @player.report or event == :report(@player.report)
  claim if succeeds and result is some(:seek(_)) {
    @player.report.commands_done == old @player.commands_sent
  }

  // A report that misses a command, or is older than the last, doesn't move the thumb.
  claim if event is :report(report) and (old @player).has_moved_past(report) {
    @thumb() == (old self).thumb()
  }

  // A newer report that counts every command is always believed.
  claim if event is :report(report) and report.commands_done == old @player.commands_sent {
    report.taken_at <= old @player.report.taken_at or @player.report == report
  }

  // The window keeps up with newer reports, even while the player is busy. Only a fresh one can
  // take either of its ends back.
  claim if succeeds and event is :report(report) and report.taken_at > old @player.report.taken_at {
    report.commands_done < old @player.report.commands_done or @has_window_reached(report.window)
  }

  claim @has_window_reached((old self).window()) or event == :report(@player.report)

  // Only a destination can cause a seek that isn't the viewer's, and only `carries_on` allows one.
  spec was_in_step = (old self).is_goal_in_step()
  spec is_carried = succeeds and result is some(:seek(_)) and not (old self).is_viewer_led(event)

  claim if was_in_step { @is_goal_in_step() }
  claim if was_in_step and (is_carried or @is_carrying()) {
    (old self).standing_goal()?.stop is not none
  }

  claim if @is_dragging() { @standing_goal() == (old self).standing_goal() }

  // A seek is in the window, ahead of what may have expired, and passes no unskippable section.
  claim if succeeds and result is some(:seek(time)) { @now >= now and @allows(time) }
  claim if succeeds
      and result is some(:seek(_))
      and not is_carried
      and @origin() != (old self).origin() {
    event is :report(report) and @origin() <= report.position + @options.position_slack
  }

  // Sections are judged from the reported position, which a scrub's seeks can't take back.
  spec is_ignored = event is :report(report)
    and (report.commands_done > old @player.commands_sent or (old @player).is_stale(report))

  claim if is_ignored { identical(@scrub, old @scrub) }
  claim if (old self).follows_reports() { @follows_reports() }
  claim if old @scrub is some(scrub)
      and scrub.last_sought is not none
      and @scrub is not none
      and not is_carried {
    @origin() == if is_ignored { scrub.origin } else { (old self).origin_after(scrub, event) }
  } else if (old self).follows_reports() {
    @is_reported(@origin())
  }

  // A preview lasts until a report shows that another kind of seek has taken the player from it.
  claim if succeeds and @scrub is some(scrub) {
    is_heard = event is :report(_) and not is_ignored
    has_left = is_heard and (old @scrub)?.is_on_preview(@player.report.position) == false
    previewed = if has_left or is_carried { none } else { (old @scrub)?.previewed }
    match result {
      some(:seek(time)) if @is_dragging() => scrub.previewed == time and scrub.sought_from is none
      some(:seek(_)) =>
        scrub.previewed == previewed and scrub.sought_from == @player.report.position
      else => scrub.previewed == previewed
        and scrub.sought_from == if is_heard { none } else { (old @scrub)?.sought_from }
    }
  }

  // A jump replaces the target, and only the limits can move one that's waiting to be sought.
  claim if was_in_step
      and (old self).follows_reports()
      and event is :jump(time)
      and not (old self).is_dragging() {
    is_held_short = time > @limit_after(old self, event) and @needs_no_seek(old self, event)
    @thumb() == @reach().nearest(time)
      or (@scrub is none and (@has_window_expired() or is_held_short))
  }

  claim if was_in_step
      and event is :report(_) | :release | :tick
      and not (old self).is_tap(event)
      and old @scrub is some(scrub)
      and (old self).destination() is none
      and @scrub is not none {
    place = if scrub.phase is :waiting(_) { scrub.asked.place } else { scrub.target }
    @thumb() == scrub.target or @thumb() == @reach().nearest(place)
  }

  // A request is kept as it was made, whatever the limits do and through any drag.
  spec is_sought = succeeds and result is some(:seek(_)) and not is_carried

  claim if was_in_step
      and (@due() is not none or is_sought)
      and not @is_dragging()
      and @scrub is some(scrub) {
    match event {
      :jump(time) => scrub.asked.is_for(time)
      :skip(amount) if @can_step((old self).place(), amount) =>
        scrub.asked.is_for((old self).place() + amount)
      :release if (old self).drag() is some(drag) and not drag.is_pinned =>
        scrub.asked.place == (old self).place() and scrub.asked.wanted == drag.wanted
      :cancel if (old self).drag() is some(drag) and not drag.was_seek_waiting =>
        scrub.asked.is_for(drag.thumb_before)
      else => true
    }
  }

  claim if was_in_step
      and (old self).request_kept_by(event) is some(asked)
      and @scrub is some(scrub) {
    scrub.asked.place == asked.place and scrub.asked.wanted == asked.wanted
  }

  // The thumb waits at the allowed place that's nearest to it, and its seek goes there.
  claim if not is_ignored
      and (@due() is not none or is_sought)
      and not @is_dragging()
      and @scrub is some(scrub) {
    @thumb() == @reach().nearest(scrub.asked.place)
  }

  // Asking to go past a section never seeks a player that's at the furthest allowed place in it.
  claim if (old self).follows_reports()
      and succeeds
      and result is some(:seek(_))
      and @scrub is some(scrub)
      and @player.report.position == @reach().end
      and @is_covered(@reach().end) {
    (@drag()?.wanted else scrub.asked.wanted) <= @reach().end
  }

  // Outside a drag, each seek is to the thumb. A scrub ends only once its target has been sought,
  // the window has expired, its drag is withdrawn or it's already in its section, and waits for
  // nothing but a busy player or the key delay. The bar's own jump may be called off too.
  claim if succeeds and result is some(:seek(time)) {
    @scrub?.last_sought == time and (@is_dragging() or time == @thumb())
  } else {
    @scrub is none or @scrub?.last_sought == (old @scrub)?.last_sought
  }

  claim if was_in_step
      and (old self).is_up_to_date()
      and (old self).follows_reports()
      and old @scrub is some(scrub)
      and @scrub is none {
    scrub.last_sought == @final_target(old self, scrub, event)
      or @has_window_expired()
      or @needs_no_seek(old self, event)
      or (old self).is_carrying()
      or ((old self).is_undisturbed()
        and (event is not :release | :jump(_) or (old self).is_tap(event)))
  }

  claim if (old self).is_up_to_date() { @is_up_to_date() }

  // Outside a drag, a request gets one seek. Only the viewer or their destination can start a
  // scrub, or ask for another.
  claim if succeeds and result is some(:seek(_)) { @is_dragging() or @is_landing() }
  claim if not is_request(event)
      and (old @scrub is none or (old self).is_landing())
      and not is_carried
      and not @is_carrying() {
    is_unchanged = @scrub is some(scrub)
      and old @scrub is some(before)
      and identical(scrub, Scrub { ..before, asked: scrub.asked })

    (@scrub is none or is_unchanged) and (fails or result is not some(:seek(_)))
  }

  // A drag lasts from a press until its release or cancel, and remembers where the thumb was.
  claim @drag()?.thumb_before == match event {
    :press(_) => some((old self).drag()?.thumb_before else (old self).thumb())
    :release | :cancel => none
    else => (old self).drag()?.thumb_before
  }

  // It also remembers whether a seek was waiting, which is all that a tap can leave owed.
  claim if @drag() is some(drag) {
    drag.was_seek_waiting == ((old self).drag()?.was_seek_waiting else (old self).is_seek_waiting())
  }

  // A cancel needs a seek from when a scrub first seeks or is asked for a place, until it ends.
  claim if was_in_step and succeeds and @scrub is not none {
    @is_undisturbed()
      == ((old self).is_undisturbed()
        and not @was_asked(old self, event)
        and result is not some(:seek(_)))
  }

  // The viewer is owed a seek from when they ask until it's sent, or they press again.
  claim if was_in_step and succeeds and @scrub is not none {
    is_owed = @was_seek_owed(old self, event)
    if result is some(:seek(_)) {
      @is_dragging() or is_carried != is_owed
    } else {
      (@due() is not none) == is_owed
    }
  }

  // A place that's allowed holds the thumb, until the scrub ends with the player sent there. Only a
  // viewer who settled for a held thumb can be left where playback has got to instead.
  claim if was_in_step
      and (old self).is_up_to_date()
      and (old self).follows_reports()
      and not is_ignored
      and (old self).asked_for(event) is some(time)
      and @is_open((old self).played_to(event), time) {
    limit = @limit_after(old self, event)
    is_held_short = (old self).wanted_by(event) is some(wanted) and time <= limit < wanted
    if @scrub is none or is_carried {
      (old @scrub)?.last_sought == time or (is_held_short and @is_at_limit(limit))
    } else {
      @thumb() == time
    }
  }

  // Off the bar, the thumb only goes the way that the finger does, or where the limits push it.
  claim if was_in_step
      and event is :move(touch)
      and (old self).drag() is some(drag)
      and @speed() != :full {
    from = @reach().nearest((old self).place())
    (@thumb() <= from or touch.along > drag.along)
      and (@thumb() >= from or touch.along < drag.along)
  }

  // A drag's place and speed are those of its last touch.
  claim if @drag() is some(drag) {
    match event {
      :press(touch) | :move(touch) =>
        drag.along == touch.along and drag.speed == touch.speed(@options.band_height)
      else =>
        identical(some(drag.along), (old self).drag()?.along) and drag.speed == (old self).speed()
    }
  }

  // A press that starts a drag within the radius pins the thumb, until the finger moves sideways,
  // lifts or presses again. Only that press shifts a drag, and with a radius of 0 none does.
  claim @is_pinned() == match event {
    :press(touch) => (old self).is_grabbed_by(touch)
    :move(touch) => (old self).is_pinned() and (old self).drag()?.along == touch.along
    :release | :cancel => false
    else => (old self).is_pinned()
  }

  claim if @drag() is some(drag) {
    match event {
      :press(touch) =>
        identical(drag.gap, if drag.is_pinned { (old self).gap_to(touch) } else { 0.0 })
      else => identical(some(drag.gap), (old self).drag()?.gap)
    }
  }

  // Taking hold of the thumb never moves it, unless it's out of reach. Nor does it move the player,
  // or change where the viewer is bound.
  claim if @is_pinned() {
    (@thumb() == (old self).thumb() or @thumb() == @reach().nearest((old self).thumb()))
      and (fails or result is not some(:seek(_)))
      and @goal == old @goal
  }

  // Only a key that moves the thumb puts a seek off.
  claim if was_in_step and @due() is some(due) {
    match event {
      :skip(_) | :next_chapter | :previous_chapter if @thumb() != (old self).thumb() =>
        due == @now + @options.key_delay or (old self).due() == due
      :release | :cancel if (old self).is_dragging() => due == @now
      :jump(_) => due == @now
      else => (old self).due() == due
    }
  }

  // A resume needs a hold, and only pausing a playing player for a drag starts one.
  claim if succeeds and result is some(:resume) { (old @player).is_held() and @scrub is none }
  claim if @player.is_held() and not (old @player).is_held() {
    succeeds and result is some(:pause) and @is_dragging()
  }

  // A jump that's held short leaves its place as the destination, and any other leaves none.
  claim if was_in_step and @options.carries_on and event is :jump(time) and not @is_dragging() {
    place = @available().nearest(time)
    @is_bound_for(place) or @has_window_expired()
  }

  claim if was_in_step
      and event is :jump(time)
      and not @is_dragging()
      and @destination() is some(place) {
    place == @available().nearest(time)
      and @goal?.is_live == (@player.report.is_sliding and time >= @window().end)
  }

  // A skip counts from the destination, as far as the window lets it go its own way.
  claim if was_in_step and @options.carries_on and event is :skip(amount) and not @is_dragging() {
    from = (old self).place()
    place = @available().nearest(from + amount)
    is_moved = (amount > 0s and place > from) or (amount < 0s and place < from)
    if is_moved and from >= (old self).thumb() and (old self).is_up_to_date() {
      @is_bound_for(place) or @has_window_expired()
    }
  }

  // Staying leaves no destination, and a canceled drag or a tap leaves none of its own. A cancel
  // may take up the place of a seek from before the drag.
  claim if event is :cancel and (old self).standing_goal() is none and @goal is some(goal) {
    (old self).has_sought()
      and (old @scrub)?.asked.may_carry_on == true
      and (old self).drag() is some(drag)
      and goal.time == @available().nearest(drag.thumb_before)
  }

  claim if was_in_step and (old self).is_tap(event) and old @goal is none { @goal is none }
  claim if event is :stay and not @is_dragging() { @goal is none and not is_carried }

  // The viewer asks once. Nothing else loses a destination, not even a tap or a canceled drag.
  claim if was_in_step and (old self).goal_kept_by(event) is some(goal) {
    // Until it's sought, a window that grows can give back some of what was asked for.
    is_waiting = goal.stop is none and not @is_dragging() and not is_ignored
    asked = if is_waiting { (old self).request_kept_by(event)?.place } else { none }
    @is_bound_for(asked else @time_of(goal)) or (goal.stop is none and @has_window_expired())
  }

  claim if was_in_step and (old self).goal_kept_by(event) is some(goal) and @goal is some(kept) {
    kept.is_live == goal.is_live
  }

  // Once the way is clear, the bar has jumped or wants a tick now, and a tick is enough.
  claim if was_in_step
      and @scrub is none
      and @goal?.stop is some(stop)
      and not @has_window_expired()
      and not @must_wait(@player.position, stop) {
    @wake_at() == @now and (event is not :tick or old @scrub is not none or (old @player).is_held())
  }

  // The bar's own seek goes forward, and as near to the destination as is allowed.
  claim if was_in_step
      and is_carried
      and result is some(:seek(time))
      and (old self).standing_goal() is some(goal) {
    time > @origin() and time == @reach().nearest(@time_of(goal))
  }

  // A stop gets one seek. The stop is where that was sent, whatever came of it, and while a section
  // holds the viewer there, it isn't forgotten or sought again.
  claim if was_in_step
      and succeeds
      and result is some(:seek(time))
      and not @is_dragging()
      and @goal is some(goal) {
    goal.stop is some(stop)
      and stop >= time
      and (not is_carried or (stop == time and @is_covered(stop)))
  }

  claim if was_in_step
      and is_carried
      and result is some(:seek(time))
      and (old self).standing_goal()?.stop is some(stop) {
    not @must_wait(@origin(), stop) and (time > stop or not @is_covered(stop))
  }

  claim if was_in_step
      and (old self).goal_kept_by(event)?.stop is some(stop)
      and @is_covered(stop)
      and @goal is some(goal) {
    goal.stop is some(next) and next >= stop
  }

  if event is :report(report) {
    is_stale = @player.is_stale(report)
    @player.hear(report, @options.position_slack)
    if is_stale { return none }
  }

  @now = max(@now, now)
  match event {
    :report(report) => @follow_playback(report)
    :chapters(starts) => @chapter_starts = starts
    :buffered(ranges) => @buffered = ranges
    :unskippable(sections) => @unskippable = sections
    :press(touch) => @press(touch)
    :move(touch) => @move(touch)
    :release => @release()
    :cancel => @cancel()
    :skip(amount) => @step_to(@place() + amount)
    :jump(time) => @jump(time)
    :next_chapter => if @next_chapter() is some(start) { @step_to(start) }
    :previous_chapter => @step_to(@previous_chapter())
    :stay => @stay()
    :pause | :tick => {}
  }

  @keep_target_in_reach()
  prove if (old self).follows_reports() { @origin() >= (old self).played_to(event) }
  prove if (old self).follows_reports()
      and (old self).asked_for(event) is some(time)
      and @is_open((old self).played_to(event), time) {
    @reach().has(time)
  }

  prove if was_in_step and (old self).asked_for(event) is some(time) and @reach().has(time) {
    @scrub?.target == time and @destination() is none and not @is_undisturbed()
  }

  // The bar's own jump never shares a call with a key, a waiting seek or the end of a drag's pause,
  // so that the caller sees how each of those turns out. If it's due, `wake_at` asks for a tick.
  is_viewers_turn =
    event is :skip(_) | :next_chapter | :previous_chapter or @is_seek_waiting() or @player.is_held()
  var command: Command? = if event is :pause { @player.pause() } else { @next_command() }
  if command is none and not is_viewers_turn { command = @carry_on() }
  if @scrub is none and @destination() is some(time) and @has_played_to(time) { @goal = none }
  command
}

// The time at which to draw the thumb.
pub fn ScrubBar.thumb(self) -> Duration { @scrub?.target else @player.position }

// The time to show a picture of, or none unless the viewer is scrubbing. It's the destination if
// there is one. Otherwise, in a drag, it may be a buffered place near the thumb.
pub fn ScrubBar.preview(self) -> Duration? {
  scrub = try @scrub
  if @destination() is some(time) { return time }
  if @drag() is some(drag) { @drag_preview(drag).time } else { scrub.target }
}

// With `carries_on`, the place that the viewer asked for, if a section has held them short of it.
pub fn ScrubBar.destination(self) -> Duration? { (try @goal).destination(@thumb(), @window()) }

pub fn ScrubBar.is_dragging(self) -> Bool { @drag() is not none }

// The speed of the drag, for a label such as "Half speed". It's none if there's no drag.
pub fn ScrubBar.speed(self) -> Speed? { @drag()?.speed }

// The times at the two ends of the bar.
pub fn ScrubBar.window(self) -> Span { @player.window }

// The part of the window that the viewer may seek to, as of the last event. If all of a sliding
// window has expired, this is just its end, and not even that is sought.
pub fn ScrubBar.reach(self) -> Span { limits.reachable(@available(), @unskippable, @origin()) }

// When the bar next needs a `:tick`, if no other event comes first.
pub fn ScrubBar.wake_at(self) -> MonotonicTime? {
  scrub = @scrub else return @carry_due()
  if @player.is_busy() { return none }
  match scrub.phase {
    :dragging(drag) => @preview_due(drag, @drag_preview(drag))
    :waiting(due) => due
    :landing | :withdrawn | :carrying => none
  }
}

// The limits on a seek, stated without the code that applies them.
spec fn ScrubBar.allows(self, time: Duration) -> Bool {
  report = @player.report
  age = max(@now - report.taken_at, 0s)
  expired = if report.is_sliding { age + @options.live_margin } else { 0s }
  earliest = min(report.window.start + expired, report.window.end)
  earliest <= time <= report.window.end
    and every section in @unskippable { not limits.misses(section, max(@origin(), earliest), time) }
}

// Where an event that isn't ignored leaves the origin of a scrub that has already sought.
spec fn ScrubBar.origin_after(self, scrub: Scrub, event: Event) -> Duration {
  :report(report) = event else return scrub.origin
  if not scrub.is_watched(report) { return scrub.origin }
  is_rounded = @player.position - @options.position_slack <= report.position <= @player.position
  max(scrub.origin, if is_rounded { @player.position } else { report.position })
}

// Where a scrub has to have sought, if this event ends it.
spec fn ScrubBar.final_target(self, before: ScrubBar, scrub: Scrub, event: Event) -> Duration {
  reach = limits.reachable(@available(), @unskippable, before.origin_after(scrub, event))
  is_held = before.destination() is not none and before.goal?.stop is none
  picked = if before.is_dragging() {
    before.place()
  } else if is_held and event is :stay {
    scrub.target
  } else if is_held and before.goal?.is_live == true {
    @window().end
  } else {
    scrub.asked.place
  }

  match event {
    :jump(time) => reach.nearest(time)
    // These choose a new target, which `next_command`'s claim covers.
    :skip(_) | :next_chapter | :previous_chapter | :cancel => @thumb()
    :release if scrub.phase is :dragging(drag) and drag.is_pinned => if drag.was_seek_waiting {
      @thumb()
    } else {
      drag.thumb_before
    }
    else => if scrub.phase is :landing { scrub.target } else { reach.nearest(picked) }
  }
}

spec fn ScrubBar.has_window_reached(self, window: Span) -> Bool {
  @window().start >= window.start and @window().end >= window.end
}

spec fn ScrubBar.due(self) -> MonotonicTime? {
  if @scrub?.phase is some(:waiting(due)) { due } else { none }
}

spec fn ScrubBar.is_landing(self) -> Bool { @scrub?.phase is some(:landing) }

// Whether nothing has moved the player in this scrub, and nothing but a drag is waiting to.
spec fn ScrubBar.is_undisturbed(self) -> Bool {
  not @has_sought() and @due() is none and @drag()?.was_seek_waiting != true
}

spec fn is_request(event: Event) -> Bool {
  event is :press(_) | :skip(_) | :jump(_) | :next_chapter | :previous_chapter
}

spec fn ScrubBar.gap_to(self, touch: Touch) -> F64 { touch.along - @window().fraction_at(@thumb()) }

spec fn ScrubBar.is_grabbed_by(self, touch: Touch) -> Bool {
  radius = @options.grab_radius
  not @is_dragging() and radius > 0.0 and @gap_to(touch).abs() <= radius + F64.epsilon()
}

spec fn ScrubBar.is_tap(self, event: Event) -> Bool { event is :release and @is_pinned() }

// Whether any seek that this event leads to is for the viewer's drag, key, jump or cancel.
spec fn ScrubBar.is_viewer_led(self, event: Event) -> Bool {
  is_withdrawal = (event is :cancel and @is_undisturbed())
    or (@is_tap(event) and @drag()?.was_seek_waiting == false)

  is_request(event) or @due() is not none or (@is_dragging() and not is_withdrawal)
}

// The place that an event asks for or leaves asked for, if no finger, chapter or destination has a
// say.
spec fn ScrubBar.asked_for(self, event: Event) -> Duration? {
  if @drag() is some(drag) {
    return match event {
      :release if not drag.is_pinned => if @destination() is none { @thumb() } else { none }
      :release | :cancel
        if drag.goal_before is some(goal)
          and goal.destination(drag.thumb_before, @window()) is not none => none
      :release | :cancel if drag.was_seek_waiting => @scrub?.asked.place
      :release | :cancel if not @is_undisturbed() => drag.thumb_before
      else => none
    }
  }

  match event {
    :jump(time) => time
    _ if @destination() is not none => none
    :skip(amount) if @place() + amount != @place() => @place() + amount
    :press(_) | :next_chapter | :previous_chapter => none
    _ if @due() is not none => @scrub?.asked.place
    else => if @is_undisturbed() { none } else { @thumb() }
  }
}

// The request that's still to be sought, even if a drag has set it aside.
spec fn ScrubBar.waiting_request(self) -> Request? {
  if @due() is not none or @drag()?.was_seek_waiting == true { @scrub?.asked } else { none }
}

// That request, unless this event may replace it, or it's a destination that follows the live edge.
spec fn ScrubBar.request_kept_by(self, event: Event) -> Request? {
  is_live = @standing_goal()?.is_live == true and @has_standing_destination()
  is_kept = match event {
    :release if @is_dragging() => @is_pinned() and not is_live
    :cancel => not is_live
    _ if @is_dragging() => true
    :press(_) => true
    :skip(amount) => @place() + amount == @place() and not is_live
    :jump(_) | :next_chapter | :previous_chapter => false
    :stay => not @has_standing_destination()
    else => not is_live
  }

  if is_kept { @waiting_request() } else { none }
}

// How far the viewer tried to go, by this release or by a request that this event leaves waiting.
spec fn ScrubBar.wanted_by(self, event: Event) -> Duration? {
  if event is :release and @drag() is some(drag) and not drag.is_pinned { return drag.wanted }
  @request_kept_by(event)?.wanted
}

// Whether the limits leave a skip any room to go its own way.
spec fn ScrubBar.can_step(self, from: Duration, amount: Duration) -> Bool {
  (from + amount > from and @reach().end > from) or (from + amount < from and @reach().start < from)
}

// Where sections are judged from after an event that isn't ignored, less any slack.
spec fn ScrubBar.played_to(self, event: Event) -> Duration {
  if @scrub is some(scrub) and scrub.last_sought is not none { return @origin_after(scrub, event) }
  if event is :report(report) { report.position } else { @player.report.position }
}

spec fn ScrubBar.is_open(self, from: Duration, to: Duration) -> Bool {
  report = @player.report
  (not report.is_sliding or to >= report.window.start + (@now - report.taken_at))
    and @available().has(to)
    and every section in @unskippable {
      not limits.misses(section, max(from, @available().start), to)
    }
}

spec fn ScrubBar.was_asked(self, before: ScrubBar, event: Event) -> Bool {
  match event {
    :release => before.is_dragging() and not before.is_pinned()
    :jump(_) => not @is_dragging()
    :skip(_) | :next_chapter | :previous_chapter =>
      not @is_dragging() and @thumb() != before.thumb()
    else => false
  }
}

spec fn ScrubBar.was_seek_owed(self, before: ScrubBar, event: Event) -> Bool {
  @was_asked(before, event)
    or (before.due() is not none and not @is_dragging())
    or (event is :cancel and before.is_dragging() and not before.is_undisturbed())
    or (before.is_tap(event) and before.drag()?.was_seek_waiting == true)
}

// The goal that would be left if any drag were canceled.
spec fn ScrubBar.standing_goal(self) -> Goal? {
  if @drag() is some(drag) { drag.goal_before } else { @goal }
}

spec fn ScrubBar.has_standing_destination(self) -> Bool {
  thumb = @drag()?.thumb_before else @thumb()
  @standing_goal() is some(goal) and goal.destination(thumb, @window()) is not none
}

// The goal behind a destination, unless this event replaces it or chooses to stay.
spec fn ScrubBar.goal_kept_by(self, event: Event) -> Goal? {
  if is_request(event) or event is :move(_) | :stay { return none }
  if (event is :cancel or @is_tap(event)) and @drag() is some(drag) {
    goal = try drag.goal_before
    return if goal.stop is none and goal.time <= drag.thumb_before { none } else { goal }
  }

  // Under a pinned thumb the goal doesn't change at all, which is claimed by itself.
  if @destination() is none or @is_pinned() { none } else { @goal }
}

spec fn ScrubBar.time_of(self, goal: Goal) -> Duration {
  if goal.is_live { @window().end } else { goal.time }
}

// Whether a place, or the nearest that's available, is the destination or has been reached.
spec fn ScrubBar.is_bound_for(self, place: Duration) -> Bool {
  if @destination() is some(time) { return time == place or time == @available().nearest(place) }
  slack = if @scrub is none { @options.position_slack } else { 0s }
  min(place, @window().end) <= @thumb() + slack
}

spec fn ScrubBar.must_wait(self, playback: Duration, stop: Duration) -> Bool {
  @is_covered(max(playback, max(stop, @available().start)))
}

// Whether there's a goal only with `carries_on`, and it lacks a stop only until its seek is due.
spec fn ScrubBar.is_goal_in_step(self) -> Bool {
  if not @options.carries_on {
    return @goal is none and @standing_goal() is none and not @is_carrying()
  }

  is_waiting = @due() is not none or @drag()?.was_seek_waiting == true
  is_picked = @goal is some(goal) and goal.stop is none and not goal.is_live
  (if @is_pinned() { @goal == @standing_goal() } else { is_picked or not @is_dragging() })
    and (not @is_carrying() or (@goal is not none and not @player.is_held()))
    and (is_waiting or @standing_goal() is none or @standing_goal()?.stop is not none)
}

// The furthest place that an event left allowed, before any scrub ended.
spec fn ScrubBar.limit_after(self, before: ScrubBar, event: Event) -> Duration {
  origin = if before.has_sought() { before.played_to(event) } else { @player.position }
  limits.reachable(@available(), @unskippable, origin).end
}

// Whether a request may end with no seek, as playback is in the section that stops it.
spec fn ScrubBar.needs_no_seek(self, before: ScrubBar, event: Event) -> Bool {
  @is_at_limit(@limit_after(before, event))
    or (@options.carries_on and not before.has_sought() and @is_covered(@player.position))
}

spec fn ScrubBar.is_at_limit(self, limit: Duration) -> Bool {
  @is_covered(limit) and @is_reported(limit)
}

spec fn ScrubBar.is_covered(self, time: Duration) -> Bool {
  any section in @unskippable { section.start <= time < section.end }
}

spec fn ScrubBar.has_sought(self) -> Bool { @scrub?.last_sought is not none }

// Whether the last fresh report gave this position, or fell short of it by no more than the slack.
spec fn ScrubBar.is_reported(self, time: Duration) -> Bool {
  @player.report.position <= time <= @player.report.position + @options.position_slack
}

// Whether the bar takes playback to be where the player said, unless a seek has moved it since.
spec fn ScrubBar.follows_reports(self) -> Bool {
  if @has_sought() { return @player.is_busy() or @is_reported(@player.position) }
  @origin() == @player.position and @is_reported(@player.position)
}

// Whether the bar has done all that it can for now.
spec fn ScrubBar.is_up_to_date(self) -> Bool {
  scrub = @scrub else return not @player.is_held()
  match scrub.phase {
    :dragging(_) => true
    :waiting(due) => @player.is_busy() or @now < due
    :landing => @player.is_busy()
    :withdrawn => @player.is_busy() and scrub.target == @player.position
    :carrying => @player.is_busy() and scrub.target >= @player.position
  }
}

// Whether the bar takes playback to be stopped, and not just held for a drag.
pub spec fn ScrubBar.is_stopped(self) -> Bool { @player.is_stopped() }

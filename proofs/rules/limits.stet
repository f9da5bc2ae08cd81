// How the window and the unskippable sections limit a seek.
//
// Playback is where the last fresh report put it. From a scrub's first seek until it ends, that
// place only moves forward, even if the media loops. After a drag's preview it only moves if the
// player is playing, until another kind of seek lands. How far a finger counts as asking to go is
// only tested.
part of scrubbar

spec fn Call.obeys_limit_rules(self) -> Bool {
  @seeks_only_where_allowed()
    and @leaves_player_at_limit()
    and @goes_on_following_reports()
    and @judges_sections_from_playback()
    and @moves_origin_only_by_report()
    and @remembers_preview()
}

// A seek is in the window, ahead of what may have expired, and passes no unskippable section.
spec fn Call.seeks_only_where_allowed(self) -> Bool {
  if @command is some(:seek(time)) { @after.now >= @now and @after.allows(time) }
}

// Asking to go past a section never seeks a player that's at the furthest allowed place in it. Nor
// does the bar's own jump. A claim on `next_command` covers the requests that aren't stated here.
spec fn Call.leaves_player_at_limit(self) -> Bool {
  if @was_in_step() and @before.follows_reports() and @is_seek() and @after.is_player_at_limit() {
    wanted = @after.drag()?.steering.wanted else @request()?.wanted
    not @is_carried() and if wanted is some(time) { time <= @after.reach().end }
  }
}

spec fn Call.goes_on_following_reports(self) -> Bool {
  if @before.follows_reports() { @after.follows_reports() }
}

// Sections are judged from the reported position, which a scrub's seeks can't take back.
spec fn Call.judges_sections_from_playback(self) -> Bool {
  if @before.scrub is some(scrub)
      and scrub.last_seek is not none
      and @after.scrub is not none
      and not @is_carried() {
    @after.origin()
      == if @is_ignored() { scrub.origin } else { @before.origin_after(scrub, @event) }
  } else if @before.follows_reports() {
    @after.is_reported(@after.origin())
  }
}

// In a call that sends the viewer's seek, only a report can change where they're judged from.
spec fn Call.moves_origin_only_by_report(self) -> Bool {
  if @is_seek() and not @is_carried() and @after.origin() != @before.origin() {
    @event is :report(report) and @after.origin() <= report.position + @after.options.position_slack
  }
}

// A preview lasts until a report shows that another kind of seek has taken the player from it.
spec fn Call.remembers_preview(self) -> Bool {
  (earlier, last) = (@before.last_seek(), @after.last_seek())
  position = @after.player.report.position
  is_heard = @event is :report(_) and not @is_ignored()
  has_left = is_heard and earlier?.is_on_preview(position) == false
  preview = if has_left or @is_carried() { none } else { earlier?.preview }
  if @after.scrub is not none {
    match @command {
      some(:seek(time)) if @after.is_dragging() => last?.preview == time and last?.sent_from is none
      some(:seek(_)) => last?.preview == preview and last?.sent_from == position
      else => last?.preview == preview
        and last?.sent_from == if is_heard { none } else { earlier?.sent_from }
    }
  }
}

// The limits on a seek, stated without the code that applies them.
spec fn ScrubBar.allows(self, time: Duration) -> Bool {
  report = @player.report
  age = max(@now - report.taken_at, 0s)
  expired = if report.is_sliding { age + @options.live_margin } else { 0s }
  earliest = min(report.window.start + expired, report.window.end)
  earliest <= time <= report.window.end
    and every section in @unskippable { not limits.misses(section, max(@origin(), earliest), time) }
}

spec fn ScrubBar.is_open(self, from: Duration, to: Duration) -> Bool {
  report = @player.report
  (not report.is_sliding or to >= report.window.start + (@now - report.taken_at))
    and @available().has(to)
    and every section in @unskippable {
      not limits.misses(section, max(from, @available().start), to)
    }
}

// Whether the bar takes playback to be where the player said, unless a seek has moved it since.
spec fn ScrubBar.follows_reports(self) -> Bool {
  if @has_sought() { return @player.is_busy() or @is_reported(@player.position) }
  @origin() == @player.position and @is_reported(@player.position)
}

// Whether the last fresh report gave this position, or fell short of it by no more than the slack.
spec fn ScrubBar.is_reported(self, time: Duration) -> Bool {
  @player.report.position <= time <= @player.report.position + @options.position_slack
}

// Where an event that isn't ignored leaves the origin of a scrub that has already sought.
spec fn ScrubBar.origin_after(self, scrub: Scrub, event: Event) -> Duration {
  :report(report) = event else return scrub.origin
  if scrub.last_seek?.is_watched(report) == false { return scrub.origin }
  is_rounded = @player.position - @options.position_slack <= report.position <= @player.position
  max(scrub.origin, if is_rounded { @player.position } else { report.position })
}

// Where sections are judged from after an event that isn't ignored, less any slack.
spec fn ScrubBar.played_to(self, event: Event) -> Duration {
  if @scrub is some(scrub) and scrub.last_seek is not none { return @origin_after(scrub, event) }
  if event is :report(report) { report.position } else { @player.report.position }
}

// The furthest place that an event left allowed, before any scrub ended.
spec fn Call.limit_after(self) -> Duration {
  origin = if @before.has_sought() { @before.played_to(@event) } else { @after.player.position }
  limits.reachable(@after.available(), @after.unskippable, origin).end
}

spec fn ScrubBar.is_at_limit(self, limit: Duration) -> Bool {
  @is_covered(limit) and @is_reported(limit)
}

// Whether the last fresh report put the player in a section, just at the furthest allowed place.
spec fn ScrubBar.is_player_at_limit(self) -> Bool {
  @player.report.position == @reach().end and @is_covered(@reach().end)
}

spec fn ScrubBar.is_covered(self, time: Duration) -> Bool {
  any section in @unskippable { section.start <= time < section.end }
}

// Paces the seeks that preview a drag.
part of scrubbar

fn ScrubBar.seek_preview(edit self, scrub: Scrub, drag: Drag) -> Command? {
  proved require not @player.is_busy() and scrub.phase is :dragging(_)

  preview = @drag_preview(drag)
  due = try @preview_due(drag, preview)
  if @now < due { return none }
  phase = Phase.dragging(Drag { ..drag, paced_from: @now })
  @send_seek(scrub, Seek { time: preview.time, preview: preview.time }, phase)
}

fn ScrubBar.drag_preview(self, drag: Drag) -> Preview {
  radius = @window().share(@options.preview_radius * drag.steering.speed.rate)

  // A stale report can move the window past the thumb, which follows at the next event.
  reach = @reach()
  previews.choose(@buffered, reach.nearest(@thumb()), radius, reach)
}

// When a preview can be sought, or none if it's not worth a seek.
fn ScrubBar.preview_due(self, drag: Drag, preview: Preview) -> MonotonicTime? {
  scrub = try @scrub
  if drag.steering.is_grabbed or @has_window_expired() { return none }
  if @is_already_in_section(scrub, drag.steering.wanted) { return none }

  // Without `nearest`, a finger resting on a sliding window's start would seek again and again.
  if scrub.last_seek?.time is some(time) and @available().nearest(time) == preview.time {
    return none
  }

  interval = if preview.is_buffered {
    @options.buffered_interval
  } else {
    @options.unbuffered_interval
  }

  drag.paced_from + interval
}

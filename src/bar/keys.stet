// Skip keys and chapter keys.
part of scrubbar

// Moves the picked place for a key, unless the limits would leave it or send it the other way.
fn ScrubBar.step_to(edit self, time: Duration) {
  if @is_dragging() { return }
  from = @place()
  place = @pickable().nearest(time)
  if not ((time > from and place > from) or (time < from and place < from)) { return }
  target = @reach().nearest(place)
  if target > @thumb() or (target < @thumb() and place < from) {
    @pick(place)
    @ask(Request(time), @now + @options.key_delay)
  } else {
    @note_request(Request(time))
    @move_destination(place)
  }
}

// This starts no scrub, and leaves any seek that's waiting as it is.
fn ScrubBar.move_destination(edit self, place: Duration) {
  if @is_carrying() and @goal is some(goal) {
    // The thumb's place isn't a stop until the player has been sent there.
    @goal = Goal { time: place, stop: goal.stop }
  } else {
    @pick(place)
    if not @is_seek_waiting() { @stop_at(@thumb()) }
  }
}

fn ScrubBar.next_chapter(self) -> Duration? {
  // A seek to a chapter can land on the keyframe before it, and would only land there again.
  if @destination() is none
      and @just_sought is some(start)
      and @place() < start <= @place() + @options.chapter_grace
      and @chapter_starts.has(start) {
    return chapters.next(@chapter_starts, start)
  }

  chapters.next(@chapter_starts, @place())
}

fn ScrubBar.previous_chapter(self) -> Duration {
  chapters.previous(@chapter_starts, @place(), @options.chapter_grace)
    else min(@window().start, @place())
}

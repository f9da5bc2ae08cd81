// Skip keys and chapter keys.
part of scrubbar

// Moves the picked place for a key, unless the limits would leave it or send it the other way.
fn ScrubBar.step_to(edit self, time: Duration) {
  if @is_dragging() { return }
  from = @place()
  place = @pickable().nearest(time)
  if not ((time > from and place > from) or (time < from and place < from)) { return }
  target = @reach().nearest(place)
  if target > @thumb() or (target < @thumb() and place < from) {
    @ask(Request(time), @now + @options.key_delay)
  } else if @scrub?.phase is some(:waiting(_, due)) {
    // The thumb can't follow the key, so the seek that's waiting isn't put off.
    @ask(Request(time), due)
  } else {
    @move_destination(place)
  }
}

// Moves just the destination, which starts no scrub and needs no seek.
fn ScrubBar.move_destination(edit self, place: Duration) {
  @note_change_of_mind()
  if @is_carrying() and @goal is some(goal) {
    // The thumb's place isn't a stop until the player has been sent there.
    @goal = Goal { time: place, stop: goal.stop }
  } else {
    @set_goal(place)
    @stop_at(@thumb())
  }
}

fn ScrubBar.next_chapter(self) -> Duration? {
  // A seek to a chapter can land on the keyframe before it, and would only land there again.
  if @destination() is none
      and @just_sought is some(start)
      and @place() < start <= @place() + @options.chapter_grace
      and @chapter_starts.has(start) {
    return chapters.next(@chapter_starts, start)
  }

  chapters.next(@chapter_starts, @place())
}

fn ScrubBar.previous_chapter(self) -> Duration {
  chapters.previous(@chapter_starts, @place(), @options.chapter_grace)
    else min(@window().start, @place())
}

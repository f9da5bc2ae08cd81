// When a seek is sent, and that a scrub neither stalls nor repeats one.
part of scrubbar

spec fn Call.obeys_seek_rules(self) -> Bool {
  @counts_each_command()
    and @sends_one_seek_at_a_time()
    and @seeks_thumb()
    and @stays_up_to_date()
    and @delays_only_for_key()
    and @owes_seek_until_sent()
    and @lands_after_seek()
    and @starts_nothing_unasked()
}

spec fn Call.counts_each_command(self) -> Bool {
  @after.player.commands_sent == @before.player.commands_sent + if @command is none { 0 } else { 1 }
}

// A seek waits for a report that counts all the commands before it.
spec fn Call.sends_one_seek_at_a_time(self) -> Bool {
  if @is_seek() {
    @after.player.report.commands_done == @before.player.commands_sent
  }
}

// Outside a drag, each seek is to the thumb. A scrub remembers its last.
spec fn Call.seeks_thumb(self) -> Bool {
  if @command is some(:seek(time)) {
    @after.last_seek()?.time == time and (@after.is_dragging() or time == @after.thumb())
  } else {
    @after.scrub is none or @after.last_seek()?.time == @before.last_seek()?.time
  }
}

// A scrub waits for nothing but the finger, a busy player or the key delay.
spec fn Call.stays_up_to_date(self) -> Bool {
  if @before.is_up_to_date() { @after.is_up_to_date() }
}

// Only a key that moves the thumb puts a seek off.
spec fn Call.delays_only_for_key(self) -> Bool {
  if @was_in_step() and @after.due() is some(due) {
    match @event {
      :skip(_) | :next_chapter | :previous_chapter if @after.thumb() != @before.thumb() =>
        due == @after.now + @after.options.key_delay or @before.due() == due
      :release | :cancel if @before.is_dragging() => due == @after.now
      :jump(_) => due == @after.now
      else => @before.due() == due
    }
  }
}

// The viewer is owed a seek from when they ask until it's sent, or they press again.
spec fn Call.owes_seek_until_sent(self) -> Bool {
  if @was_in_step() and @after.scrub is not none {
    is_owed = @was_seek_owed()
    if @is_seek() {
      @after.is_dragging() or @is_carried() != is_owed
    } else {
      (@after.due() is not none) == is_owed
    }
  }
}

// Outside a drag, a request gets one seek, and then its scrub only waits for that to land.
spec fn Call.lands_after_seek(self) -> Bool {
  if @is_seek() { @after.is_dragging() or @after.is_landing() }
}

// Only the viewer or their destination can start a scrub, or ask for another seek.
spec fn Call.starts_nothing_unasked(self) -> Bool {
  if not is_request(@event)
      and (@before.scrub is none or @before.is_landing())
      and not @is_carried()
      and not @after.is_carrying() {
    is_unchanged = @after.scrub is some(scrub)
      and @before.scrub is some(before)
      and identical(scrub, Scrub { ..before, may_carry_on: scrub.may_carry_on })

    (@after.scrub is none or is_unchanged) and not @is_seek()
  }
}

// Whether the bar has done all that it can for now.
spec fn ScrubBar.is_up_to_date(self) -> Bool {
  scrub = @scrub else return not @player.is_paused_for_drag()
  match scrub.phase {
    :dragging(_) => true
    :waiting(_, due) => @player.is_busy() or @now < due
    :landing => @player.is_busy()
    :withdrawn => @player.is_busy() and scrub.thumb == @player.position
    :carrying => @player.is_busy() and scrub.thumb >= @player.position
  }
}

spec fn is_request(event: Event) -> Bool {
  event is :press(_) | :skip(_) | :jump(_) | :next_chapter | :previous_chapter
}

spec fn Call.was_asked(self) -> Bool {
  match @event {
    :release => @before.is_dragging() and not @before.is_grabbed()
    :jump(_) => not @after.is_dragging()
    :skip(_) | :next_chapter | :previous_chapter =>
      not @after.is_dragging() and @after.thumb() != @before.thumb()
    else => false
  }
}

spec fn Call.was_seek_owed(self) -> Bool {
  @was_asked()
    or (@before.due() is not none and not @after.is_dragging())
    or (@event is :cancel and @before.is_dragging() and not @before.is_undisturbed())
    or (@before.is_tap(@event) and @before.drag()?.before.request is not none)
}

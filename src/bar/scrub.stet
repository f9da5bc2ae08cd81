// The state of a scrub, and how it follows playback.
part of scrubbar

// A run of input, which lasts until the player has finished its last seek.
type Scrub {
  // Where playback has got to, which unskippable sections are judged from. After the first seek it
  // only moves forward, so that a viewer who goes back over one can still change their mind.
  origin: Duration,
  thumb: Duration,
  // Whether the viewer has asked for a place, and not chosen to stay since. If so, a section that
  // stops a cancel on its way back can leave a destination.
  may_carry_on: Bool = false,
  last_seek: Seek? = none,
  phase: Phase,
}
  claim if @phase is :landing { @last_seek?.time == @thumb }
  claim if @phase is :withdrawn | :carrying { @last_seek is none }
  claim @phase.can_follow(@last_seek?.time)

type Phase =
  | dragging(Drag)
  // The request's seek is due at this time, or when the player is free after it.
  | waiting(Request, MonotonicTime)
  // That seek has been sent. The thumb is fixed, or it would chase a sliding window forever.
  | landing
  // A canceled drag left nothing to seek. The thumb is playback, until the player is free.
  | withdrawn
  // The bar's own jump to the destination is waiting for the player to be free.
  | carrying

// If a thumb is grabbed with no request waiting, any seek that was sent went to where it then was.
// That's what lets a tap go back to `:landing`.
spec fn Phase.can_follow(self, last_sought: Duration?) -> Bool {
  if self is :dragging(drag) and drag.steering.is_grabbed and last_sought is some(time) {
    drag.before.request is not none or time == drag.before.thumb
  } else {
    true
  }
}

fn ScrubBar.drag(self) -> Drag? {
  if @scrub is some(scrub) and scrub.phase is :dragging(drag) { drag } else { none }
}

fn ScrubBar.is_grabbed(self) -> Bool { @drag()?.steering.is_grabbed == true }

fn ScrubBar.request(self) -> Request? {
  if @scrub is some(scrub) and scrub.phase is :waiting(request, _) { request } else { none }
}

fn ScrubBar.is_seek_waiting(self) -> Bool { @scrub?.phase is some(:waiting(_, _)) }

fn ScrubBar.is_carrying(self) -> Bool { @scrub?.phase is some(:carrying) }

fn ScrubBar.origin(self) -> Duration { @scrub?.origin else @player.position }

fn ScrubBar.follow_playback(edit self, report: Report) {
  edit scrub = @scrub else return
  if scrub.last_seek is some(sent) {
    if sent.is_watched(report) { scrub.origin = max(scrub.origin, @player.position) }
    scrub.last_seek = sent.after_report(report.position)
  } else {
    scrub.origin = @player.position
  }
}

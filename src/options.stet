pub type Delay = Duration where it >= 0s
pub type Distance = F64 where it > 0.0
pub type Fraction = F64 where 0.0 <= it <= 1.0

pub data Options {
  // A drag slows down each time the finger gets this much further from the bar.
  band_height: Distance = 50.0,
  // How much of the bar, on each side of a chapter's start, snaps to it. It shrinks with the speed.
  chapter_radius: Fraction = 0.01,
  // How long into a chapter `:previous_chapter` still goes to the one before, and how far short of
  // one a seek can land for `:next_chapter` to pass over it.
  chapter_grace: Delay = 3s,
  // How much of the bar a preview may stray to find buffered media. It shrinks with the speed.
  preview_radius: Fraction = 0.01,
  // How long after a drag's press or last seek the next can be sent, if its place is buffered.
  buffered_interval: Delay = 200ms,
  // The same, if it isn't.
  unbuffered_interval: Delay = 800ms,
  // How long a key waits for another before the player is asked to seek.
  key_delay: Delay = 300ms,
  // How far a seek keeps from the start of a sliding window, so that it lands before that expires.
  live_margin: Delay = 2s,
  // How far a fresh report can be behind the thumb without moving it back.
  position_slack: Delay = 500ms,
  // Whether a request that meets an unskippable section goes on to its place afterward.
  carries_on: Bool = false,
  // How much of the bar, on each side of the thumb, takes hold of it without moving it. 0 is off.
  grab_radius: Fraction = 0.0,
}

import ./player { Report }
import ./span { Span }

// It's long enough that a thousandth of the bar is one second.
pub const film = Span(0s, 1000s)

// Returns the clock's reading at some time into a test.
pub fn at(elapsed: Duration) -> MonotonicTime { MonotonicTime.distant_past() + 1h + elapsed }

pub fn playing(position: Duration, done: Size = 0, taken: Duration = 0s) -> Report {
  Report { taken_at: at(taken), commands_done: done, position, is_playing: true, window: film }
}

pub fn paused(position: Duration, done: Size = 0, taken: Duration = 0s) -> Report {
  Report { ..playing(position, done, taken), is_playing: false }
}

// Turns a finger's movement into media time, more slowly the further the finger is from the bar.
import ./span { Span }

pub data Touch {
  // 0 is the start of the bar and 1 is its end. The finger may be beyond either.
  along: F64,
  // The distance above or below the bar, in the same unit as `Options.band_height`.
  away: F64 = 0.0,
} where along.is_finite() and away.is_finite()

// The rate is how far the thumb moves for each unit that the finger does.
pub table Speed | rate: F64 {
  full          | 1.0
  half          | 0.5
  quarter       | 0.25
  fine          | 0.05
}

pub data Steering {
  along: F64,
  speed: Speed,
  // The time that the finger has steered to, before any snap to a chapter.
  aim: Duration,
  // Where the finger would have put the thumb, if no limit held it back.
  wanted: Duration,
  // How far along the bar the finger was from the thumb, if its press grabbed that.
  gap: F64 = 0.0,
  // Whether the press took hold of the thumb, and the finger has yet to move sideways.
  is_grabbed: Bool = false,
}

pub fn Touch.speed(self, band_height: F64) -> Speed {
  bands = @away.abs() / band_height
  if bands < 1.0 { return :full }
  if bands < 2.0 { return :half }
  if bands < 3.0 { :quarter } else { :fine }
}

// Whether a press grabs a thumb that's this far from it along the bar.
pub fn is_grab(gap: F64, radius: F64) -> Bool {
  // Rounding can put a press that's right at the radius outside it: 0.52 - 0.5 is more than 0.02.
  radius > 0.0 and gap.abs() <= radius + F64.epsilon()
}

// At full speed the aim is under the finger, less the gap. At any other it moves on from where it
// was, or from the thumb if that was grabbed or the speed has changed, since a new radius might not
// hold the thumb on its chapter.
pub fn Steering.moved(
  self,
  along: F64,
  speed: Speed,
  thumb: Duration,
  window: Span,
  pickable: Span,
) -> Steering {
  aim = if speed is :full {
    window.time_at(along - @gap)
  } else {
    from = if speed == @speed and not @is_grabbed { @aim } else { thumb }
    pickable.nearest(from) + window.share((along - @along) * speed.rate)
  }

  is_resting = speed is not :full and along == @along
  wanted = if is_resting { @wanted } else { aim }
  Steering { ..self, along, speed, aim: pickable.nearest(aim), wanted, is_grabbed: false }
}

// Where a move may put the thumb. Off the bar, that's only in the direction that the finger went.
pub fn Steering.leeway(self, along: F64, speed: Speed, thumb: Duration, pickable: Span) -> Span {
  if speed is :full { return pickable }
  from = pickable.nearest(thumb)
  Span(
    if along < @along { pickable.start } else { from },
    if along > @along { pickable.end } else { from },
  )
}

// Returns the steering once its aim has snapped, and the leeway has left the thumb at `place`.
pub fn Steering.settled(self, snapped: Duration, place: Duration) -> Steering {
  // The aim is on the wrong side if the chapter or limit that kept the thumb has gone. Left there,
  // it would keep the thumb still until the finger had made up the gap.
  aim = if place == snapped { @aim } else { place }

  // A finger only wants more than its aim if it's pushing past a limit. Any other wants just the
  // place that it got, or a snap back to a chapter could count as being held short.
  wanted = if @wanted > @aim { @wanted } else { place }
  Steering { ..self, aim, wanted }
}

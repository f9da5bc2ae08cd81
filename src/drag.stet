// Turns a finger's movement into media time.

pub data Touch {
  // 0 is the start of the bar and 1 is its end. The finger may be beyond either.
  along: F64,
} where along.is_finite()

pub data Drag { thumb_before: Duration }

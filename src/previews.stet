// Chooses the time to preview, favoring what the player can show without a download.
import ./span { Span }

pub data Preview { time: Duration, is_buffered: Bool }

// A range's very end has no frame yet, so a preview stays this far inside it.
const end_inset = 100ms

// Returns the closest buffered, reachable time within `radius` of the thumb, or else the thumb.
pub fn choose(buffered: [Span], thumb: Duration, radius: Duration, reach: Span) -> Preview {
  claim result.time == thumb or reach.has(result.time)

  nearby = buffered
    .filter(range => range.start < range.end)
    .map(range => nearest_frame(range, thumb))
    .filter(time => reach.has(time) and (time - thumb).abs() <= radius)

  closest = nearby.min_by(time => (time - thumb).abs())
  Preview { time: closest else thumb, is_buffered: closest is not none }
}

fn nearest_frame(range: Span, time: Duration) -> Duration {
  range.nearest(if time < range.end { time } else { range.end - end_inset })
}

// Follows a scrub's last seek, to tell a viewer who has got somewhere from one who only previewed
// it.
import ./player { Report }

pub data Seek {
  time: Duration,
  // Where the player was when this was sent, while it's still out and isn't a preview.
  sent_from: Duration? = none,
  // The scrub's last preview, which may be this seek, until another has taken the player from it.
  preview: Duration? = none,
}

// Whether a report shows where the viewer has got to. If a paused preview counted, it would be a
// way past a section that's listed late.
pub fn Seek.is_watched(self, report: Report) -> Bool {
  report.is_playing or not @is_on_preview(report.position)
}

// A seek from a preview has failed if the player hasn't moved, and is nearer the preview than it.
pub fn Seek.is_on_preview(self, position: Duration) -> Bool {
  preview = @preview else return false
  from = @sent_from else return true
  position == from and (position - preview).abs() < (position - @time).abs()
}

// Returns what's left to remember once a fresh report has given the player's position.
pub fn Seek.after_report(self, position: Duration) -> Seek {
  Seek { time: @time, preview: if @is_on_preview(position) { @preview } else { none } }
}

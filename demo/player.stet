// A stand-in for a real player. It plays a live stream that keeps its last ten minutes, and takes a
// while over each seek.
import scrubbar { Command, Report, Span }

const seek_time = 400ms

data Seek { target: Duration, lands_at: MonotonicTime }

pub type Player { pub readonly status: Report, seek: Seek? = none }

pub fn Player.new(now: MonotonicTime) -> Player {
  status = Report {
    taken_at: now,
    commands_done: 0,
    position: 595s,
    is_playing: true,
    window: Span(0s, 600s),
    is_sliding: true,
  }

  Player { status }
}

// A command is counted when it has finished, which for a seek is later.
pub fn Player.run(edit self, command: Command) {
  match command {
    :seek(target) => @seek = Seek { target, lands_at: @status.taken_at + seek_time }
    :pause | :resume => {
      @status.is_playing = command is :resume
      @status.commands_done += 1
    }
  }
}

pub fn Player.advance(edit self, elapsed: Duration) {
  @status.taken_at += elapsed
  @status.window = Span(@status.window.start + elapsed, @status.window.end + elapsed)
  if @status.is_playing { @status.position += elapsed }
  if @seek is some(seek) and seek.lands_at <= @status.taken_at {
    @status.position = seek.target
    @status.commands_done += 1
    @seek = none
  }
}

import ../scrubbar { Touch }
import ../src/helpers { at, paused, playing }

test "the laws would notice a resume" {
  events: List<Event> = [
    :press(Touch { along: 0.5 }),
    :release,
    :report(paused(0s, done: 1)),
    :report(paused(500s, done: 2)),
  ]

  expect resumes_from_start(playing(0s), Options {}, events.map(event => (event, at(0s))))
}

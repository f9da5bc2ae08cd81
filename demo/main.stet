// A viewer scrubs a live stream. Each line shows the bar after an input or a command.
import scrubbar { Event, Options, ScrubBar, Span, Touch }
import ./player { Player }

const frame = 100ms
const bar_width = 40

type App { bar: ScrubBar, player: Player, now: MonotonicTime }

// This is all the wiring that the bar needs: events go in, and commands go to the player.
fn App.send(edit self, event: Event) {
  command = @bar.handle(event, @now)
  if describe(event) is some(input) { @draw(input) }
  if command is some(next) {
    @player.run(next)
    @draw("  -> {next}")
  }
}

fn App.wait(edit self, time: Duration) {
  for _ in 0..time / frame {
    // The report is a frame old by the time that the bar sees it.
    report = @player.status
    @now += frame
    @player.advance(frame)
    @send(:report(report))
    @send(:tick)
  }
}

fn App.column(self, time: Duration) -> Int {
  (@bar.window().fraction_at(time) * F64(bar_width)).round().to_int_clamped(0, bar_width)
}

// The thumb is an O, and the destination is a >.
fn App.draw(self, label: Str) {
  filled = @column(@bar.thumb())
  marker = @bar.destination().map(time => @column(time))
  var track = "=".repeat(filled) + "O"
  for column in filled + 1..=bar_width {
    track += if column == marker { ">" } else { "-" }
  }

  var line = "{label.pad_end(20)} {track} {clock_face(@bar.thumb())}"
  if @bar.preview() is some(time) { line += ", preview {clock_face(time)}" }
  if @bar.destination() is some(time) { line += ", then on to {clock_face(time)}" }
  if @bar.speed() is some(speed) { line += ", {speed} speed" }
  Console.print(line)
}

fn describe(event: Event) -> Text? {
  match event {
    :press(_) => "press"
    :move(_) => "move"
    :release => "release"
    :skip(amount) => "skip {amount}"
    :jump(time) => "jump to {time}"
    :next_chapter => "next chapter"
    :stay => "stay"
    else => none
  }
}

fn clock_face(time: Duration) -> Text { "{time / 1m}:{(time.seconds() % 60).zero_pad(2)}" }

fn main() {
  now = Clock.monotonic()
  player = Player(now)
  var app = App { bar: ScrubBar(player.status, Options { carries_on: true }), player, now }
  app.send(:chapters([0s, 120s, 480s]))
  app.send(:buffered([Span(304s, 600s)]))
  app.send(:unskippable([Span(240s, 270s)]))

  // The drag starts near buffered media, catches on a chapter, and then leaves the bar to slow
  // down.
  app.send(:press(Touch { along: 0.5 }))
  app.wait(300ms)
  app.send(:move(Touch { along: 0.205 }))
  app.send(:move(Touch { along: 0.4, away: 180.0 }))
  app.send(:release)
  app.wait(2s)

  // Three skips make one seek.
  for _ in 0..3 { app.send(:skip(10s)) }
  app.wait(1s)

  // The unskippable section comes before the next chapter, which becomes the destination.
  app.send(:next_chapter)
  app.wait(1s)

  // The viewer chooses to stay, and then thinks again. Inside the section, that takes no seeks.
  app.send(:stay)
  app.send(:next_chapter)
  app.send(:skip(10s))

  // Once the section has played, the bar carries them on.
  app.wait(31s)

  // The start of the stream has expired by now.
  app.send(:jump(0s))
}

# Reviews

Each review describes the code of its day. Bugs 1 and 3 have since been fixed, and the owner settled bug 2 as a limit that README.md gives.

## 2027-01-08, of 671a239

**Tried,** from a separate program that added the package:
- README.md's example, the demo, and about 30 sequences by hand, on the edges of the rules, an empty window, and huge skips and touches.
- 10,000 random sessions with a slow player, late and reordered reports, and changing lists. None overlapped two seeks, left the window, stuck, or ended in the wrong play state. Each gave the same commands with its lists reversed, and with negative or epoch-sized media times.
- 40,000 sessions that ask for 800 s with `carries_on`, and then only tap, cancel drags or change the sections. All got there, except 336 of the 10,000 that had both cancels and new sections. The ones that I traced were bug 1.
- A million each of chapters, buffered ranges and sections: about 6 ms for a frame of a drag, and 0.3 ms with 100,000.

Unless a case says otherwise, the window is fixed from 0 to 1000 s, and the player starts at 500 s, playing. A report is (commands done, position, state), and is taken as it arrives.

### Bug 1: a canceled drag loses a place that was already sought, if a section is listed meanwhile
With `carries_on`:

| Clock | Event | Command | Thumb |
|-|-|-|-|
| 0 s | jump to 800 s | seek to 800 s | 800 s |
| 0.1 s | list a section from 600 to 630 s | | 800 s |
| 0.2 s | press at 0.2 | pause | 200 s |
| 0.3 s | cancel | | 600 s, with no destination |
| 1 s | report (2, 800 s, paused) | **seek to 600 s** | 600 s |
| 2 s | report (3, 600 s, paused) | resume | 600 s |
| 33 s | report (4, 631 s, playing) | **none** | 631 s |

**Right:** the viewer ends at 800 s, either at once or after the section. They asked for nothing else (NOTES.md, rule 10), and a cancel never loses an earlier request (rule 9). Without the press and the cancel, they stay at 800 s.

**Seen:** the player had reached 800 s, and was sent back 200 s for good. The commands are the same with `carries_on` off. Rule 6 doesn't call for that seek, since `reach()` is the whole window when it's sent.

It also happens if the section is listed after the seek has landed. Start paused, with `carries_on`. Press at 0.7, and tick at 0.8 s for a preview. At 1 s, report (1, 700 s, paused), move to 0.8 and release. Then, 0.1 s apart: press at 0.8, report (2, 800 s, paused), list the section, and cancel. The bar seeks to 600 s with no destination, and stays there once the section is removed.

### Bug 2: a stopped player is resumed, if the report of its stop has the same time as the press
The player stops, and a report (0, 501 s, paused) is taken at 1 s. With the clock still at 1 s, press at 0.2. That report arrives at 1.1 s. Report (1, 501 s, paused) at 1.2 s, release at 1.3 s, and report (2, 200 s, paused) at 2 s.

**Right:** a pause and a seek. SPEC.md resumes only a player that was playing before. README.md and NOTES.md excuse only a report taken *after* the pause was sent, and this one has no later time and doesn't count that pause. A caller that reads its clock once a frame can get such a tie.

**Seen:** a pause, a seek and a **resume**. If the report is taken at 0.999 s, there's no resume.

### For the owner to decide
README.md or NOTES.md names each of these gaps. I saw each, and it could hurt a user.
- **A stop that's reported just after a press is resumed.** This is bug 2's case, with the report taken at 1.001 s. Only `:pause` prevents it.
- **A playing player can be left paused.** It stops at 1 s and plays again before a press at 1.2 s. Reports taken at 1 s (paused) and 1.25 s (playing) then arrive, neither counting the pause. There's no resume.
- **`live_margin` lets an ad be skipped.** With a margin of 20 s, a viewer at the start of a sliding window, in an ad from 0 to 15 s, can jump to 900 s.
- **So does a loop.** From 990 s, with a section from 10 to 40 s, jump to 1000 s and skip back 10 s. The player loops and reports 0 s, and the bar seeks to 990 s.
- **Going live can do nothing, with no sign.** If the last report of a 30 s sliding window is 31 s old, the jump is dropped, though a fresh report comes 0.1 s later.
- **One uncounted seek stops the bar.** An hour after a release whose seek was never counted, the player is still paused, and a jump only moves the thumb.
- **A failed seek to the destination loses it,** so the viewer has watched the ad and has to ask again.
- **Late reports can carry a viewer backward.** With a destination of 631 s, a report of 630 s that's 2 s old gives a seek to 631 s, which the player has passed.
- **Jitter undoes a grab.** With a radius of 0.02 and a chapter at 509 s, press at 0.51 and move left to 0.509999. The thumb goes right, from 500 s to 509 s.
- **A tap sends a waiting key's seek.** This is NOTES.md's open question.

No page names these two, but an owner could have wanted them:
- With `carries_on` off, a forward jump from inside a section seeks to the last reported position, which replays whatever has played since.
- With `carries_on`, a section from 970 to 1000 s and a destination of 1000 s, the player reports 999.2 s and then loops to 0.2 s. Removing the watched section then seeks to 1000 s.

## 2027-01-08, a second review, of 2f970dd

The code is as it was, so bugs 1 and 2 stand. This review looked at keys, chapters, previews, fine scrubbing, limits that come and go, and players that don't do quite what they're told. Its cases start as above, with the default options unless they say otherwise.

**Tried,** from a separate program that added the package:
- About 30 sequences by hand. 10,000 tiny moves at the finest speed added up exactly, and came back to their start.
- Four kinds of random session, 5,000 of each, with a slow player and late reports. Their windows were fixed, growing, sliding, or sliding by whole segments. None found anything:
  - With no sections, `carries_on` changed no command and nothing that's drawn. Commands failed, seeks landed short or long, and the play button went straight to the player.
  - With that player and changing sections, it made no difference to send each report, list, move, release, cancel, `:stay` or tick twice, unless a tick was due.
  - Runs of skips and chapter keys, with canceled drags among them, ended where a plain model said.
  - One request past up to three sections, by keys, a fine drag or going live, took at most one seek more than there were sections. It never stuck if the seeks landed.
- `stet release` passes on a clean copy.

### Bug 3: a 10 s skip back goes back 200 s, if a section is listed during a seek
It starts as bug 1 does, but needs no drag or cancel.

| Clock | Event | Command | Thumb |
|-|-|-|-|
| 0 s | jump to 800 s | seek to 800 s | 800 s |
| 0.1 s | list a section from 600 to 630 s | | 800 s |
| 0.9 s | skip back 10 s | | 600 s |
| 1 s | report (1, 800 s, playing) | | 600 s |
| 1.2 s | tick | **seek to 600 s** | 600 s |

**Right:** a seek to 790 s. SPEC.md has the last allowed place that's asked for as the last one sought, and NOTES.md says that a request out of reach is "checked again until its seek is sent". From 1 s on, playback is past the section and `reach()` is the whole window. The seek does go to 790 s if the key comes at 1.1 s, or with `carries_on`. README.md forgets the rest of a request that a section stops, but this key goes from 800 s to 790 s, with no section between them.

**Seen:** a viewer who's already watching at 800 s is sent back into the section, and has to watch it and ask again. In place of the skip, each of these seeks to 600 s too:
- the same jump to 800 s again, as from a second click on a slow link
- a jump forward to 810 s
- `:previous_chapter`, with chapters at 0 and 750 s

### For the owner to decide
Each of these follows from a rule in README.md or NOTES.md. I saw each, and it could hurt a user.
- **One report of an empty window loses the viewer's place.** Skip 10 s forward. A report at 0.1 s has a window from 0 to 0 s, as a player that's reloading might give, and one at 0.2 s has the whole window again. At 0.3 s the bar seeks to 0 s, with or without `carries_on`.
- **A section that has gone still stops a request.** With a section from 600 to 630 s, press at 0.8, remove the section and release. The seek is to 600 s. So is that of a 300 s skip, if the section is listed and removed while the key waits.
- **A finger on the line between two speeds can't leave a chapter.** With a chapter at 500 s, press at 0.5 and slide to 0.8 in 100 even moves. At 149 from the bar the thumb ends at 575 s, and at 151 it ends at 515 s. If the moves alternate between those, it ends at 500 s.
- **`:next_chapter` sticks on a paused player that lands on the keyframe before.** With chapters at 600 and 700 s, and seeks to 600 s landing at 598 s, each key seeks 600 s again once the last has landed. Nothing tells a caller that `position_slack` should cover the gap between keyframes.
- **A player that lands on the next keyframe lets an ad be clicked through.** Each forward jump inside a section seeks to where playback is, as noted above. With a keyframe every 2 s, 15 jumps got through a 30 s section in under 4 s.
- **A section that's listed after a jump back can be skipped.** From 900 s, jump to 100 s, list a section from 300 to 330 s, and jump to 800 s before the first seek lands. On report (1, 100 s, playing), the bar seeks to 800 s.
- **Going live during a slow seek falls short by the wait.** On a sliding window from 0 to 30 s, go live just after a seek that takes 20 s. The bar seeks to 30 s when the end is at 50 s, even with `carries_on`. Likewise, a finger that rests beyond the bar's end for 30 s is released 30 s behind live.

No page settles these, and an owner could have wanted them:
- **A resting finger chases a growing buffer.** Start paused, with 500 to 691 s buffered, and press at 0.7. If the buffer grows by 0.25 s every 0.25 s, the bar sends 37 preview seeks in 11 s. They keep to `buffered_interval`, but are hardly sparing.
- **A canceled drag can put the bar's own jump beyond `:stay`.** With `carries_on`, at 610 s in a section from 600 to 630 s, jump to 800 s, send `:pause` and remove the section. Press at 0.2, and 0.8 s later report (1, 611 s, paused), which seeks a preview. Cancel, send `:stay`, and report (2, 200 s, paused). The destination is gone, but the bar seeks to 800 s. Without the drag, the viewer stays at 611 s.
- **A section of no length stops nothing.** A test shows that this is meant, but a caller who lists an ad's cue point as `Span(600s, 600s)` isn't told, and a jump to 800 s passes it.

# Notes

## Rules that must always hold
1. The player is never given a seek while it's still working on another.
2. The last allowed place that I asked for is the last place that the player is sent to. It only has to be allowed when its seek is sent, whatever the limits were meanwhile.
3. An out-of-date report never pulls the thumb back.
4. Playback resumes after scrubbing only if it was playing before.
5. No seek goes outside the available window.
6. No seek takes me past any part of an unskippable section that lay ahead of me, unless that part has expired or is within `live_margin` of it.
7. Asking to go past a section never seeks a player that's already at the furthest allowed place in it.
8. Off the bar, my finger never moves the thumb the opposite way, and changing speed alone never moves it.
9. A canceled drag sends no seek if nothing had moved the player or was waiting to.
10. A cancel never loses a place that I asked for before the drag, and never leaves the player on a preview. Rules 5 and 6 still limit where it goes back to.
11. Grabbing the thumb never moves it, unless it has fallen out of reach.
12. With a `grab_radius` of 0, no press grabs the thumb, not even one that's exactly on it.

With `carries_on`, these hold too:

13. I ask once. Unless I ask for something else or choose to stay, I reach my destination, or the nearest available place, once the sections are out of the way.
14. Carrying on never takes me past any of a section that I'd have had to watch, never takes me backward, and never starts a paused player.
15. Carrying on sends one seek for each stop, even if that seek fails or lands short, or the window slides.

## Other rules

### Sections
- Sections are judged from where playback has got to, even while a key waits. From a scrub's first seek until it ends, that place only moves forward. So a viewer who goes back over a section, or whose media loops, can return in the same scrub, but not once it has ended.
- Once a seek has landed, a section behind it doesn't hold the viewer back, unless it was a drag's preview and the player is paused. A paused player is taken to be still on the preview if it hasn't moved since a later seek was sent, and is nearer the preview than that seek's place.
- The live window wins over a section (rule 6). So with a margin of 20 s, a viewer at the window's start can skip a whole 15 s ad.
- For rule 7, a player that's short of the furthest allowed place by no more than `position_slack` is at it. A paused preview that landed beyond it isn't, so the release still seeks.
- A drag asks to go past a section if the finger last steered beyond the furthest allowed place, even if playback has since moved that place on from the thumb. A cancel that goes back to a section's start doesn't, so it seeks that start again, even if the earlier seek landed a little way in.

### Keys and waiting requests
- Until a request is sought, the thumb shows the nearest allowed place, and moves with the limits.
- A key does nothing if the limits would leave the thumb in place, or send it the other way.
- If a section is listed behind a seek that's still out, other than a preview, keys back count from the place that was asked for, and so add up. A forward key does nothing there, except with `carries_on`.
- Before the first chapter, the previous one is the window's start. After the last, there's no next.
- When the next-chapter key passes over the chapter that was just sought, it also passes any that start between the thumb and that one. It still does so after a tap, a cancel with no seek or a key that does nothing, since those ask for nothing.

### Drags
- A limit that pushes a drag's thumb, grabbed or not, isn't undone when it goes.
- A press grabs if it's near where the thumb is drawn, along the bar and at any speed. A finger beyond the bar's end is measured from where it really is. The gap is measured before any limit pushes the thumb, and the first preview is paced from the press.
- A move that changes to a speed other than full steers on from the thumb, even if that's snapped to a chapter, and its sideways part counts at the new speed. Coming back to full speed puts the thumb under the finger, less any grab's gap.
- Off the bar, the thumb snaps only to a chapter that it's on, or that lies in the direction of the move. If the chapter or limit that held it goes away, a move that would send it the wrong way leaves it in place, and steering goes on from there.
- A drag doesn't snap to a chapter at either end of its reach. Halfway between two, it snaps to the earlier.
- A resting finger keeps its media time while a live window moves.
- A release sends no seek if the last preview already took the player to that place.
- After a tap or a cancel, a request that was waiting at the press is sought as soon as the player is free.
- A tap, or a cancel under rule 9, sends no seek of its own even if playback is out of reach. Its scrub, with the preview, lasts until the player has finished its commands. After a tap during a seek, the thumb waits at that seek's place until then.

### Reports and the window
- A report of a stop is believed if it has the same count and time as the newest, even if it's further back, since a player may rewind as it stops.
- A fresh report can move the thumb back, as when a seek fails or the media loops.
- A sliding window's start moves on between reports, and its end doesn't. If less than `live_margin` of it is left, seeks go to its end. If none is left, the request is dropped: its scrub ends with no seek, and still resumes.

### With `carries_on`
These take the place of any above that they differ from.
- A jump, key or drag picks its place as if there were no sections, and steering and snapping work on that place. The window limits it until its first seek is sent. After that a destination keeps its media time, even outside the window.
- Only a jump can mean live. A key that moves a live destination makes it a fixed one.
- A key does nothing if the window would leave the destination in place, or send it the other way. If a section would leave the thumb in place, or send it back from a forward key, only the destination moves.
- A request with a destination sends no seek if playback is already in the section that stops it, and the scrub has sent none, even if `live_margin` would allow a place further on. That goes for a drag's previews too.
- A cancel takes up a request that was waiting at the press, or whose seek was out, so a section that has been listed since can give it a destination.
- A grabbed thumb doesn't move on to the destination until the finger lifts, even if the way is clear. The first sideways move replaces the destination, and steers from the thumb.
- The viewer waits while a section covers the latest of playback, where the request was stopped, and the start of the reach. So if the seek to a section fails, they play on to it.
- The bar's own jump is a scrub. If the player is busy, the thumb moves at once, but the destination stays and the jump is decided afresh until its seek is sent. So `:stay` still calls it off.
- That jump never starts in the same call as another command, a key, a waiting seek or the end of a drag's pause. The bar asks for a tick instead. It also asks for one when the section that it's waiting for will expire.
- `:stay` doesn't call off the seek that the viewer's own request has waiting, which goes to the thumb. That request gets no destination afterward, even if a section is listed.
- While all of a sliding window has expired, a destination waits for a fresh report, unless its request hadn't yet been sought.
- If the window's end has come back to playback by the time the way is clear, the destination is dropped with no seek.

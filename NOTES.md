# Notes

## Open questions
- Should a cancel leave the player alone if a seek to a section's start has landed a little way into it? Rule 15 is about asking to go past, and a cancel asks to go back. So for now it seeks that start again.
- Should a forward key count while a seek is out to beyond a newly listed section? Only keys back are said to add up there, so without `carries_on` it does nothing.

## Rules that must always hold
1. The player is never given a seek while it's still working on another.
2. The last allowed place that I asked for is the last place that the player is sent to.
3. An out-of-date report never pulls the thumb back.
4. Playback resumes after scrubbing only if it was playing before.
5. No seek goes outside the available window.
6. No seek takes me past any part of an unskippable section that lay ahead of me, unless that part has expired or is within `live_margin` of it.
7. Off the bar, my finger never moves the thumb the opposite way, and changing speed alone never moves it.
8. A canceled drag sends no seek if nothing had moved the player or was waiting to.
9. A cancel never loses a place that I asked for before the drag, and never leaves the player on a preview. Rules 5 and 6 still limit where it goes back to.

With `carries_on`, these hold too:

10. I ask once. Unless I ask for something else or choose to stay, I reach my destination, or the nearest available place, once the sections are out of the way.
11. Carrying on never takes me past any of a section that I'd have had to watch, never takes me backward, and never starts a paused player.
12. Carrying on sends one seek for each stop, even if that seek fails or lands short, or the window slides.

And these hold of `grab_radius`:

13. Taking hold of the thumb never moves it, unless it has fallen out of reach.
14. With a radius of 0, no press grabs the thumb, not even one that's exactly on it.

And with any options:

15. Asking to go past a section never seeks a player that's already at the furthest allowed place in it.
16. If the last place that I asked for is allowed when its seek is sent, the seek goes there, whatever the limits were meanwhile.

## Other rules
- A forward seek stops at the start of the first unskippable section. Inside one, the viewer can only go back.
- A request or drag that a section holds short sends no seek, not even a preview, while the player is at the furthest allowed place in that section, or short of it by no more than `position_slack`. The thumb then follows playback again, and a drag resumes as ever. A paused preview that landed beyond that place isn't at it, so the release still seeks.
- A drag is held short if the finger last steered beyond the furthest allowed place, even if playback has since moved that place on from the thumb.
- A watched section stays unskippable until the caller removes it.
- The live window wins over a section that has expired, or is within `live_margin` of it. So with a margin of 20 s, a viewer at the window's start can skip a whole 15 s ad.
- Sections are judged from where playback has got to, even while a key waits. From a scrub's first seek until it ends, that place only moves forward, and a drag's paused preview doesn't move it. So a loop during a scrub doesn't take back how far the viewer may go.
- Once any seek but a preview has landed, a section behind that place doesn't hold the viewer back, even while paused. A paused player that hasn't moved since that seek was sent, and is nearer the last preview than the seek's place, is taken to be still on the preview.
- A viewer who goes back over an unskippable section can return in the same scrub, but not once it has ended.
- A waiting request goes to the allowed place nearest the one that was asked for, as the limits stand when its seek is sent. Until then the thumb shows that place, and moves with the limits.
- A release asks for the destination, or else the thumb's place. So a limit that pushed a drag's thumb isn't undone when it goes.
- A key counts from the thumb. But if a section is listed behind a seek that's still out, other than a preview, keys back count from the place that was asked for, and so add up.
- A key does nothing if the limits would leave the thumb in place, or send it the other way.
- Keys and jumps don't pause playback, and are ignored during a drag.
- A press that starts a drag grabs the thumb if it's within `grab_radius` of where the thumb is drawn, along the bar and at any speed. A finger beyond the bar's end is measured from where it really is.
- A grabbed thumb stays put until the finger first moves sideways, by however little. It doesn't snap, and no preview is sought. If a limit pushes it, it stays where it was pushed to.
- A release before that move is a tap, which asks for nothing and sends no seek of its own, even if playback is out of reach. A request that was waiting at the press is sought as soon as the player is free. A seek that had been sent isn't sent again, and the thumb waits at its place until the player is free.
- From that move on it's an ordinary drag from the thumb, with each touch shifted by the gap at the press. The gap is measured before any limit pushes the thumb, and the first preview is paced from the press.
- Any other press puts the thumb under the finger, and a second press ends a grab and its shift. Coming back to the bar after fine scrubbing puts the thumb under the finger too, less any shift.
- Off the bar means at any speed but full. A move that changes to such a speed steers on from the thumb, even if that's snapped to a chapter, and its sideways part counts at the new speed.
- Off the bar, the thumb snaps only to a chapter that it's on, or that lies in the direction of the move. The window and unskippable sections may still push it either way.
- If the chapter or limit that held the thumb goes away, a move off the bar that would send the thumb the wrong way leaves it in place, and steering goes on from there.
- A resting finger keeps its media time while a live window moves.
- A drag doesn't snap to a chapter at either end of its reach. Halfway between two, it snaps to the earlier.
- Before the first chapter, the previous one is the window's start. After the last, there's no next.
- When the next-chapter key passes over the chapter that was just sought, it also passes any that start between the thumb and that one, or it would go back and forth between them. A withdrawn drag, a tap and a key that does nothing ask for nothing, so it still passes over after those.
- A report of a stop is believed if it has the same count and time as the newest, even if it's further back, since a player may rewind as it stops.
- A stop that's first seen in a report taken after the drag's pause was sent doesn't call off the resume, even if the report doesn't count that pause. A report that has the same time as the pause, and arrives after it, counts as taken after it.
- A release sends no seek if the last preview already took the player to that place.
- If the scrub has sent no seek, and no key, jump or release was waiting to be sought at the press, a cancel withdraws the drag. There's no seek, even if playback is out of reach, and the thumb follows playback. The scrub, with its preview, lasts until the player has finished its commands, and then resumes as any other does.
- A sliding window's start moves on between reports, and its end doesn't. If less than `live_margin` of it is left, seeks go to its end. If none is left, the request is dropped: its scrub ends with no seek, and still resumes.
- The bar never gives up on an unfinished seek. The caller ends the wait by counting the seek as done.
- A fresh report can move the thumb back, as when a seek fails or the media loops.

## Other rules with `carries_on`
These take the place of any above that they differ from.
- A jump, key or drag picks its place as if there were no sections. Steering and snapping work on that place. Until its seek is sent, the window limits it, and the thumb shows the nearest allowed place.
- If a section holds the thumb short, that place is the destination. After the seek it keeps its media time, even outside the window.
- Only a jump can mean live, and only its destination follows the window's end. A key that moves a live destination makes it a fixed one.
- A key counts from the destination, and does nothing if the window would leave that in place or send it the other way. If a section would leave the thumb in place, or send it back from a forward key, only the destination moves.
- A request with a destination sends no seek if playback is already in the section that stops it, and the scrub has sent none, even if `live_margin` would allow a place further on. That goes for a drag's previews too.
- A cancel goes back to where the thumb was, with the destination from before the drag. A request that was waiting at the press, or whose seek was out, is taken up again, so a section that has been listed since can give it a destination.
- A grab and a tap keep the destination, which is still the preview. The thumb doesn't move on to it until the finger lifts, even if the way is clear. The first sideways move replaces it, and steers from the thumb.
- The viewer waits while a section covers the latest of playback, where the request was stopped, and the start of the reach. So if the seek to a section fails, they play on to it. If the seek to the destination fails, it isn't sent again.
- The bar's own jump is a scrub. If the player is busy, the thumb moves at once, but the destination stays and the jump is decided afresh until its seek is sent. So `:stay` still calls it off.
- That jump never starts in the same call as another command, a key, a waiting seek or the end of a drag's pause. The bar asks for a tick instead. It also asks for one when the section that it's waiting for will expire.
- `:stay` doesn't call off the seek that the viewer's own request has waiting, which goes to the thumb. That request gets no destination afterward, even if a section is listed.
- While all of a sliding window has expired, a destination waits for a fresh report. A request that hadn't yet been sought is dropped, as ever.
- If the window's end has come back to playback by the time the way is clear, the destination is dropped with no seek.

# Notes

## Open questions
- **Is a section still unskippable once it has been watched?** Here it is, until the caller takes it off the list.
- **What if the live window moves into or past an unskippable section?** Here the window wins: the part that has expired no longer holds the viewer back.
- **What if the player never finishes a seek?** Here the bar waits, since giving up could leave two seeks outstanding. The caller ends the wait by counting the seek as done.

## Rules that must always hold
1. The player is never given a seek while it's still working on another.
2. The last allowed place that I asked for is the last place that the player is sent to.
3. An out-of-date report never pulls the thumb back.
4. Playback resumes after scrubbing only if it was playing before.
5. No seek goes outside the available window.
6. No seek takes me past any part of an unskippable section that lay ahead of me.

# Notes

## Open questions
- **When does the memory cap "suffice"?** We take it to be at least the bytes of the sizes that the run would end with if it had no cap. That depends on the starting sizes, since channels never shrink.
- **What follows the report of a circle of readers?** We stop the circle's stages, and let the caller choose whether the others go on.
- **Should a stage stop once nobody reads what it writes?** We let it run, because when it found out would depend on timing. So a stage that writes forever ends only when the run is canceled.
- **What if a stage runs forever, and never again reads one of its inputs?** That channel's writer stays blocked, at a point that depends on the channel's size. The spec asks both for identical output and for no growth outside a circle, and here we keep to the second. A network whose stages all end isn't affected.
- **Should a reader get the last part of a block from a writer that was stopped?** Here `read_many` fails and those items are lost, since a short block means that the stream ended. Keeping them would take a new call that reads into the caller's list.

## Rules that must always hold
1. I get the same output whatever the timing or the starting sizes, as long as the memory cap suffices. No item is skipped, repeated or reordered.
2. A channel grows only when it's full and part of a circular wait, and then only the one with the fewest bytes, of that circle's full channels that can grow. One can grow if one more of its items fits under the cap.
3. My stages are never left waiting for one another. A circle of readers is reported, even while other stages keep running, and lack of room is never called a deadlock.
4. The channels' bytes never add up to more than my memory cap, and I'm never told that a circle is out of memory while one of its full channels could take another item.
5. A stream that was cut short never looks like one that ended.
6. If I start from the sizes that a run saved, the same input makes nothing grow.
7. A stage only ever reads or writes its own ends of its own network's channels.

## Other rules
- If several stages fail, the run fails as the one that was declared first did, of those that failed before any cancel.
- If trouble has stopped a stage, and it then fails with anything but that stop, `on_trouble` isn't told again. The run fails in that way only if it would otherwise succeed, so an effect never hides its cause.
- A stage that has been stopped stays stopped, even if it catches that: its reads and writes fail, and it has no result.
- If a stage's own time limit, or the failure of a task that it started, interrupts its read or write, the whole run is canceled once that stage's work is over. The stage could otherwise learn something about timing. If it has a failure of its own, the run gives that.
- A saved size whose channel no longer exists is ignored, and a channel with no saved size keeps its declared one.
- A copy of a network shares the channels that were connected before it was made, and no later ones.

# Notes

## Rules that must always hold
1. I get the same output whatever the timing or the starting sizes, as long as the memory cap suffices and no stage runs forever or waits forever while it leaves an input unread. Each reader then gets just what it would from an unlimited channel of its own, with no item skipped, repeated or reordered.
2. A channel grows only when it's full and part of a circular wait, and then only the one with the fewest bytes, of that circle's full channels that can grow. One can grow if one more of its items fits under the cap. A reader that's merely slow, or has left, never makes it grow. If it grows for a reader's look at it, it never grows past what that look asked for.
3. My stages are never left waiting for one another. A circle of readers is reported, even while other stages keep running, and lack of room is never called a deadlock.
4. The channels' bytes never add up to more than my memory cap, and I'm never told that a circle is out of memory while one of its full channels could take another item.
5. A stream that was cut short never looks like one that ended.
6. If I start from the sizes that a run saved, the same input makes nothing grow.
7. A stage only ever reads, looks at or writes its own ends of its own network's channels.
8. However many readers it has, a channel holds each item once, both in real memory and against the cap.
9. As long as the cap suffices and my stages all end, the final sizes, and who needed the room, don't depend on timing. The room that was added for a channel's readers adds up to its growth.
10. A look shows exactly the items that my next reads of that channel give, in the same order, and however often I look, no reader loses an item or reads one twice.
11. A stage's reads, looks and writes don't slow down in step with its number of channels.

## Other rules
- A circle's full channels are those that its stages are waiting to write. Room in one that's only being looked at wouldn't help.
- If trouble has stopped a stage, and it then fails with anything but that stop, `on_trouble` isn't told again. The run fails in that way only if it would otherwise succeed, so an effect never hides its cause.
- A stage that has been stopped stays stopped, even if it catches that: its reads, looks and writes fail, and it has no result.
- If the failure of a task that a stage started interrupts its read, look or write, the whole run is canceled, as it is by the stage's own time limit. The stage could otherwise learn something about timing. Either cancel comes once that stage's work is over, and if it has a failure of its own, the run gives that.
- A channel with several faults is refused for the first of these: its name is taken, it has no readers, its writer is unknown, a reader is repeated or unknown (going down the list), or it exceeds the cap.
- A saved size whose channel no longer exists is ignored, and a channel with no saved size keeps its declared one.
- A copy of a network shares the channels that were connected before it was made, and no later ones.

# Reviews

## 2027-01-08, at 3ad5cee
No bug found.

### What I tried
All of it ran on real threads, on four cores. Apart from the random networks, it ran from a separate project that added the package as README.md says.
- README.md's two programs, which print what it says.
- Items that are optionals, empty records, NaN, texts, lists and arrays of 512 KB. Empty streams and writes, and reads and looks of the largest count.
- The largest cap, sizes whose bytes would overflow, and empty or odd channel names saved as JSON and loaded again.
- 20,000 runs on the same buffers, with a deadline or a cancel at a random time. Each gave the same output and sizes, or said that it was canceled. In 4,000 more, a source that returned at its deadline never looked ended.
- 18,000 new random networks against the project's two models, with up to 24 stages, 12 readers to a channel and about 1,500 steps. I ran them on one core too.
- Peak memory. Under a cap of 80 MB, one channel took 82 MB, 100 took 95 MB (124 MB over 30 runs), and 1,000 took 109 MB. Nothing leaked over a million lists or 100,000 runs.
- Times for long lines, thousands of channels and many readers, from small sizes and from large ones.

### For the owner to decide
Each of these follows from a rule that you gave, so I don't count it as a bug. But each could hurt a user, and I saw them all. The first three go beyond what README.md says.

1. **Gathering through a long line by single writes takes minutes.** Sixteen stages pass samples on one at a time, through channels of the default size. The first sends a count after the samples, and the last reads that count before them. 2 million samples take 117 s, but 1.2 s if the channels start large enough. 200,000 take 10 s, against 0.15 s, and 4 s with 8 stages. README.md's only figure is 2 s to grow one channel to 10 million. The rule is that a channel grows by no more than its blocked write has left, which here is one item. Are exact sizes worth that time?
2. **A look can run out of memory from small sizes, under a cap that holds every window.** Sensor writes 200,000 F64s in blocks of 4,096 to a, which passes them on to b. Both look at 1,100 and read 275. With a cap of 20,000 and the default sizes, the first channel grows to 2,048, the second stops at 452, and a and b are out of memory. Started at 1,100 each, the run finishes in 17,600 bytes. README.md says that a channel may grow past a look's size, but not that starting at that size avoids this. Should growth stop at what the look needs?
3. **A stage that waits forever makes the output depend on the sizes, like one that runs forever.** Sensor writes 1,000 samples to a and b. Stage b first reads an alarm from a watcher, which has no inputs, runs forever and never raises it. Stage a gets 64 samples from a size of 64, and all 1,000 from a size of 1,000, with no report. README.md's exception is for a stage that "runs forever while it ignores an input", and a user may not see b or the watcher as one.
4. **An endless source keeps the run going after its only reader has ended or failed.** It dropped 19 million items a second until my deadline. If `on_trouble` returns, `run` gives the reader's failure only then.
5. **Saved sizes can make the next input run out of memory.** Under a cap of 150 items, one run grew x to 100. The next started from its sizes, needed 100 in y and none in x, and was out of memory.
6. **Two circles that compete for the cap can both lose.** Each needed 100 items, under a cap of 150. In 2,000 runs, the first finished 848 times, the second 309 times, and neither 843 times.
7. **A starved look loses the last samples.** Sensor writes 1,000 and fails. A look at 1,024 is starved, and so is a read after it, so the stage can't get any of the 1,000.

## 2027-01-08, at 3a1ae18
One bug, which costs only time. I found no wrong output, lost item or hang.

### Bug: a stage with thousands of channels takes minutes for work that needs seconds
**Input.** Two stages have 4,096 channels of Ints between them, as for a spectrogram with a channel for each frequency. They have the default size and 8 bytes an item, and the cap is 1 GiB. With `frames` at 4,000:
- The first stage runs `for _ in 0..frames { for bin in bins { stage.write(bin, 1) } }`.
- The second runs `for bin in bins { total += stage.read_many(bin, frames).sum() }`.

**The right answer** is 16,384,000, within seconds. With 16 channels, as many writes and about as much growth take 5 s, which fits README.md's 2 s to grow to 10 million. README.md sets no limit on a stage's channels, and none of the owner's rules calls for this cost.

**What it did.** The total was right, but took 181 s, and 185 s on a second try. Each of these moves the same 16,384,000 items:

| Channels | Frames | Time |
|-:|-:|-:|
| 16 | 1,024,000 | 5 s |
| 256 | 64,000 | 19 s |
| 1,024 | 16,000 | 51 s |
| 4,096 | 4,000 | 185 s |

This isn't the last review's first limit, since it also shows when nothing grows. From sizes that are large enough, 4,096 channels take 14 s, against 1.4 s for 16. It's much the same if the second stage reads frame by frame, from the default sizes.

### What I tried
All of it ran on real threads, on four cores. Apart from the demo, it ran from a separate project that added the package.
- 20,000 random networks whose stages choose each step by the data that they've read, against a model of my own that shares no code with the project's. They had looks, several readers, two types of item and tight caps. About 5,100 had a deadlock, and 5,200 ran out of memory. Each was run again from its saved sizes, even after trouble, and nothing grew.
- Stages with helper tasks, timers, parallel loops or isolated calls, and ones that read standard input or print. A deadlock was reported within 10 ms, while 18 other stages computed without waiting.
- Ctrl-C during a run, and a deadline during `on_trouble`. With 255 stages, a cancel before the threads start and a failure as they start, each followed by more runs.
- Items that are Maps, Frozen texts, trees 10,000 deep and channels. Ints beside Sizes, changing what a look returned, roles that hold values, and networks that were planned in `cores.map`.
- Windows of a million samples, windows that move on by one, and up to 64 readers of windows from single writes.
- The demo, with a file of sizes that's empty, cut short, out of range or reached through a link. A file that it refused was left as it was.
- `stet prove deps` and `stet release` in the importing project, which both pass.

### For the owner to decide
I saw each of these, and don't count them as bugs. README.md doesn't mention the first three.

1. **A source that records under its own time limit sometimes cancels the whole run.** Sensor runs `tasks.within(20ms, () => while tasks.sleep(1ms) is :woke { stage.write(samples, 1) })`, and the channel always has room. Of 1,000 runs, 908 succeeded and 92 were canceled. NOTES.md has this rule for a write that's interrupted, but these never had to wait. A source that compared the clock itself succeeded all 1,000 times. Should README.md warn of it?
2. **Which failure a run gives can depend on the starting sizes,** if `on_trouble` fails as in README.md's programs. Sensor writes 1,000 samples and fails 10 ms later. Its reader reads none, and fails after 30 ms. The run gave the reader's failure from a size of 64, and the sensor's from 1,000, in 20 tries of each. NOTES.md counts only failures from before the cancel. If `on_trouble` returned, it was always the sensor's.
3. **Each stage uses two of the process's open files.** Under `ulimit -n 256`, 121 stages ran, but 127 ended the program with "stopped: Memory: the event loop's file descriptor couldn't be created". 255 stages ran under 520, but not under 512. README.md gives only the limit of 255 stages.
4. **Buffers that serve a second run can take twice the cap.** Under a cap of 80 MB, one run filled a channel of Ints, and the next used only a channel of F64s. The peak was 162 MB, against 82 MB if both used the Ints.

# Reviews

## 2027-01-08, at 3ad5cee
No bug found.

### What I tried
All of it ran on real threads, on four cores. Apart from the random networks, it ran from a separate project that added the package as README.md says.
- README.md's two programs, which print what it says.
- Items that are optionals, empty records, NaN, texts, lists and arrays of 512 KB. Empty streams and writes, and reads and looks of the largest count.
- The largest cap, sizes whose bytes would overflow, and empty or odd channel names saved as JSON and loaded again.
- 20,000 runs on the same buffers, with a deadline or a cancel at a random time. Each gave the same output and sizes, or said that it was canceled. In 4,000 more, a source that returned at its deadline never looked ended.
- 18,000 new random networks against the project's two models, with up to 24 stages, 12 readers to a channel and about 1,500 steps. I ran them on one core too.
- Peak memory. Under a cap of 80 MB, one channel took 82 MB, 100 took 95 MB (124 MB over 30 runs), and 1,000 took 109 MB. Nothing leaked over a million lists or 100,000 runs.
- Times for long lines, thousands of channels and many readers, from small sizes and from large ones.

### For the owner to decide
Each of these follows from a rule that you gave, so I don't count it as a bug. But each could hurt a user, and I saw them all. The first three go beyond what README.md says.

1. **Gathering through a long line by single writes takes minutes.** Sixteen stages pass samples on one at a time, through channels of the default size. The first sends a count after the samples, and the last reads that count before them. 2 million samples take 117 s, but 1.2 s if the channels start large enough. 200,000 take 10 s, against 0.15 s, and 4 s with 8 stages. README.md's only figure is 2 s to grow one channel to 10 million. The rule is that a channel grows by no more than its blocked write has left, which here is one item. Are exact sizes worth that time?
2. **A look can run out of memory from small sizes, under a cap that holds every window.** Sensor writes 200,000 F64s in blocks of 4,096 to a, which passes them on to b. Both look at 1,100 and read 275. With a cap of 20,000 and the default sizes, the first channel grows to 2,048, the second stops at 452, and a and b are out of memory. Started at 1,100 each, the run finishes in 17,600 bytes. README.md says that a channel may grow past a look's size, but not that starting at that size avoids this. Should growth stop at what the look needs?
3. **A stage that waits forever makes the output depend on the sizes, like one that runs forever.** Sensor writes 1,000 samples to a and b. Stage b first reads an alarm from a watcher, which has no inputs, runs forever and never raises it. Stage a gets 64 samples from a size of 64, and all 1,000 from a size of 1,000, with no report. README.md's exception is for a stage that "runs forever while it ignores an input", and a user may not see b or the watcher as one.
4. **An endless source keeps the run going after its only reader has ended or failed.** It dropped 19 million items a second until my deadline. If `on_trouble` returns, `run` gives the reader's failure only then.
5. **Saved sizes can make the next input run out of memory.** Under a cap of 150 items, one run grew x to 100. The next started from its sizes, needed 100 in y and none in x, and was out of memory.
6. **Two circles that compete for the cap can both lose.** Each needed 100 items, under a cap of 150. In 2,000 runs, the first finished 848 times, the second 309 times, and neither 843 times.
7. **A starved look loses the last samples.** Sensor writes 1,000 and fails. A look at 1,024 is starved, and so is a read after it, so the stage can't get any of the 1,000.

# kahn
Channels that grow when stuck: a Stet package for Kahn process networks.

Each stage runs on its own thread, and blocks when it reads an empty channel or writes a full one. Whenever one blocks, a monitor follows the chain of who waits for whom. If that's a circle with full channels in it, the smallest of them that can grow does. If it's a circle of readers, no amount of room would help, so it's reported at once, even while other stages keep running. You can start every channel small, and needn't know in advance how much a stage will gather.

## Using it
Add it with `stet add DIR tidal/kahn`, where DIR is this folder. Then write `trusted` at the end of its line in your package.stet, since only a trusted package may start threads. It reads and writes no files, and uses no network or other programs.

```stet
import json
import tidal/kahn { Buffers, Network }

type Role = sensor | average

fn main() {
  var network = Network.new(Role.all, memory_cap: 1 << 20)
  samples = network.connect<F64>("samples", :sensor, :average, item_bytes: 8, size: 4)
  counts = network.connect<Size>("counts", :sensor, :average, item_bytes: 8, size: 1)

  // Provide Buffers once for each type of item.
  outcome = with Buffers = network.buffers<F64>(), Buffers = network.buffers<Size>() {
    network.run(
      trouble => fail trouble,
      (role, edit stage) => match role {
        // A revolution's length is known only at its end, so `samples` has to hold all of it.
        :sensor => {
          stage.write_all(samples, List.filled(100, 2.5))
          stage.write(counts, 100)
          0.0
        }
        :average => {
          count = stage.read(counts) else panic("the sensor sends a count")
          stage.read_many(samples, count).sum() / F64(count)
        }
      },
    )
  }

  Console.print("{outcome.result(:average)}")  // 2.5
  Console.print(json.encode(outcome.sizes))  // {"samples":100,"counts":1}
}
```

demo/main.stet analyzes a turbine's vibration, and keeps its sizes in a file. Build it with `stet build demo/main.stet -o tmp/demo`, and run `tmp/demo tmp/sizes.json`.

| Call | What it does |
|-|-|
| `Network.new(roles, memory_cap)` | Plans a stage for each role, up to 255. The cap is in bytes. |
| `network.connect<T>(name, writer, reader, item_bytes, size)` | Adds a channel, which starts with room for `size` items, or 64. |
| `network.connect_many<T>(name, writer, readers, item_bytes, size)` | The same, with a list of readers. |
| `network.run(on_trouble, work)` | Runs the stages until all have ended. Call it from `main`'s own task. |
| `stage.read(channel)` | Returns the next item, or none at the end of the stream. |
| `stage.read_many(channel, count)` | Returns `count` items, or fewer at the end of the stream. |
| `stage.look(channel, count)` | Returns what `read_many` would, but leaves the items unread. |
| `stage.write(channel, item)`, `stage.write_all(channel, items)` | Add items. If every reader has left, they're dropped. |
| `outcome.result(role)` | Returns what a stage returned, or fails with why it was stopped. |
| `outcome.sizes`, `kahn.current_sizes()` | The sizes to save. The second also works during a run, or after one that failed. |
| `outcome.room_added`, `kahn.current_room_added()` | Who needed the room, whenever you can get the sizes. |
| `network.start_with(sizes)` | Has the next run start with saved sizes. |

The output doesn't depend on timing or on the starting sizes, as long as the cap suffices, the stages talk only through their channels, and none runs forever or waits forever while it leaves an input unread. So it isn't promised if a stage waits for an alarm that never comes, with its samples unread (see Limits).

## Several readers
A channel can have a list of readers. Each gets every item, in order and at its own pace, and the channel holds it only once. Here three analyses share a revolution of 1.6 MB, under a cap of 2 MB.

```stet
import tidal/kahn { Buffers, Network }

type Role = sensor | mean | power | peak

fn main() {
  var network = Network.new(Role.all, memory_cap: 2_000_000)
  samples = network.connect_many<F64>("samples", :sensor, [:mean, :power, :peak], 8, size: 1000)
  counts = network.connect_many<Size>("counts", :sensor, [:mean, :power], 8, size: 1)

  outcome = with Buffers = network.buffers<F64>(), Buffers = network.buffers<Size>() {
    network.run(
      trouble => fail trouble,
      (role, edit stage) => match role {
        :sensor => {
          stage.write_all(samples, List.filled_by(200_000, n => F64(n % 5)))
          stage.write(counts, 200_000)
          0.0
        }
        :mean | :power => {
          count = stage.read(counts) else panic("the sensor sends a count")
          revolution = stage.read_many(samples, count)
          revolution.sum(x => if role is :power { x * x } else { x }) / F64(count)
        }
        :peak => {
          var highest = 0.0
          while stage.read(samples) is some(x) { highest = max(highest, x) }
          highest
        }
      },
    )
  }

  Console.print("{outcome.result(:mean)} {outcome.result(:power)} {outcome.result(:peak)}")  // 2 6 4
  for need in outcome.room_added["samples"] {
    Console.print("{need.reader} {need.items}")  // mean 199000, then power 0, then peak 0
  }
}
```

- The list has one or more different stages, and the writer may be among them. An empty list fails with `NoReaders`, and a repeated or unknown stage with a `LayoutError`.
- The channel is full when a reader has as many unread items as its size. One that has ended, failed or been stopped holds nothing back.
- A blocked writer waits for one reader at a time: the first in the list, of those that keep the channel full. A reader that has read everything waits for the writer, so a report may name one channel twice.
- `room_added` lists each channel's readers in order, with the items of room that were added in this run while the writer was waiting for that one. They add up to the channel's growth, and aren't saved. Above, `power` uses the room too, but `mean` comes first in the list.

## Looking ahead
A look takes nothing, so the stage's next look or read begins at the same item. This stage takes windows of 1,024 samples, and moves on by 256 each time:

```stet
loop {
  window = stage.look(samples, 1024)
  if window.size < 1024 { break }  // The stream has ended.
  stage.write(powers, window.sum(x => x * x) / 1024.0)
  _ = stage.read_many(samples, 256)
}
```

- A look waits and fails as a read does, and in a report its stage "is reading". A look at 0 items doesn't wait.
- Each of a channel's readers looks from its own place in the stream.
- The items keep their room in the channel, so it has to hold the whole look at once. If it's too small, the reader and the blocked writer form a circle, and it grows by the usual steps, but not past the look's count. If the cap doesn't allow enough, they're out of memory, even where `read_many` would have succeeded.

## Limits
- The cap suffices if it holds the sizes that the run would end with, from the same starting sizes, if it had no cap. Channels never shrink, so large starting or saved sizes can use up a cap that small ones would have fitted in.
- A run may still finish under a cap that doesn't suffice. But if two circles compete for the last of it, which one gets it depends on timing.
- A stage isn't stopped just because nobody reads what it writes. So a source that writes forever keeps running after its readers have left, until the run is canceled.
- No channel grows outside a circle. So if a stage runs forever or waits forever, and meanwhile leaves an input unread, how far that input's writer and its other readers get depends on the channel's size. Nothing is reported. Say that one reader of 1,000 samples first waits for an alarm, from a watcher that runs forever and never raises it. The other reader gets 64 of them from a size of 64, and all of them from a size of 1,000.
- A run needs two open files for each stage and two more, on top of your program's own. With just the three standard streams, that's 259 for 127 stages and 515 for 255. Leave about 15 to spare, since Stet's runtime briefly opens others. With too few, the whole program ends with exit code 102 and "stopped: Memory: the event loop's file descriptor couldn't be created", which you can't catch. The limit that counts is the hard one, which `ulimit -Hn` shows. These figures were measured on Linux.
- A stage's own time limit, such as `tasks.within`, cancels the whole run if it passes before or during a read, look or write under it, even one that needn't wait.

So to record for a set time, set no limit, and have the source compare the clock itself. When it returns, its readers get every sample and then the end of the stream.

```stet
start = Clock.monotonic()
while Clock.monotonic() - start < 20ms and tasks.sleep(1ms) is :woke {
  stage.write(samples, next_sample())
}
```

## Trouble
`on_trouble` hears of a `:deadlock`, a circle that is `:out_of_memory`, or a `:stage_failed`. A report prints like `deadlock: ping is reading back, pong is reading there`.

If `on_trouble` fails, the whole run is canceled. If it returns, only the stages in trouble are stopped. Their readers go on until they ask for more than had been written, and then fail with `:starved`, so a stream that was cut short never looks complete. A `read_many` or a look that fails gives none of its items.

Either way, if a stage's own code failed, so does `run`. Passing on the `Stopped` from a read, a look or a write doesn't count as that. A panic in a stage ends the program.

## Memory and speed
A channel's bytes are its size times its `item_bytes`, which is taken on trust. They count once however many readers it has, and the cap limits their sum. A buffer may take an eighth more than that, and may be copied as it grows. Sizes are given and saved in items.

A channel can grow if one more of its items fits under the cap. Of a circle's full channels that can, the smallest does. That's the one with the fewest bytes, and of two with equal bytes, the one that was declared first. It grows by what its blocked write has left, but no more than doubles it or than the cap allows, and it never shrinks. If the reader that its writer waits for is waiting in a look at that same channel, it also grows to no more than that look's count. If none of the full channels can grow, the circle is out of memory, and the report names the smallest of them.

Buffers keep their memory until their `with` ends. If they serve another run, they free it when that run first uses a channel of their type, and the cap doesn't count it meanwhile. Provide them anew for each run if that matters.

Move samples in blocks if speed matters. bench/main.stet measured these on four cores, in millions of F64s a second:

| | 3 stages in a line | 16 stages in a line | 3 readers of one channel |
|-|-:|-:|-:|
| One at a time, channels of 1 | 0.4 | 0.03 | 0.15 |
| One at a time, channels of 64 | 1 | 0.8 | 1.4 |
| Blocks of 128, channels of 256 | 80 | 6 | 25 |
| Blocks of 4,096, channels of 8,192 | 390 | 90 | 250 |

Growing a channel from 1 item to 10 million takes 2 s by single writes, and 0.05 s in blocks of 1,000.

A read, look or write costs about the same however many channels its stage has. That's on average, since a call that blocks also tells the monitor about each channel that the stage has used since it last blocked. Gathering 16 million single writes takes 4 to 5 s, over 16 channels or 4,096.

A look copies its items. Windows of 1,024 that move on by 256 get through about 140 million samples a second, written in blocks of 500 to a channel of 2,048.

## What's proved
Each proof is about one call of one part. That the parts work together across threads is only tested, and so is the promise of identical output. Code that takes any type of item or role is proved for one or two types of number, and not for your own types.

**The ledger** (src/ledger.stet) decides who sleeps, what grows and who is stopped. It goes by the counts and waits that the stages have reported, which can be behind. A reader needs one item for a read, and all that it asked for in a look.
- A channel grows only if it's full and part of a circular wait. Of that circle's full channels that can grow, it has the fewest bytes, and a tie goes to the one that was declared first. It at most doubles. If it grows for a reader that's waiting in a look at it, it doesn't pass that look's count.
- All the room that's added counts for the reader that the writer was waiting for, which is never one that's running or has left.
- Each wait goes on record, and no group of stages is ever left on record as waiting for one another, whatever the others are doing. The search for a circle ends.
- When a stage blocks, no stage is stopped unless it's in the circle that this closes. A circle is called a deadlock only if it's made entirely of readers with fewer unread items than they need.
- The channels' bytes never exceed the cap that the ledger was given. It calls a circle out of memory only if it has full channels, and none of them has room under the cap for one more item. The channel that it blames is the smallest of those.
- A reader is told that a stream has ended only if the writer finished and fewer items are left than that reader needs. A writer is told to give up on a reader only if that one has ended or been stopped.
- A reader is told to sleep exactly when it has too few items, and a writer exactly when the reader that it waits for keeps the channel full. Neither sleeps if it has been stopped, or if the other has left.

**The monitor** (src/monitor.stet) shares the ledger between threads. Its proofs go as far as a list of stages to wake and a queue of reports.
- A stage that it sends to sleep is on record as waiting, unless the stages reported more items than the channel could hold. Another stage's call ends that wait only by reporting the items or the room, or by listing the sleeper to be woken.
- It lists these to be woken: the writer of a channel that grew, each stage of a circle that it stopped, and each stage that's waiting for one that has left.
- It queues one report, of the right kind, when it stops a circle or hears that a stage failed, and none otherwise.
- It says that a channel's reader has left exactly when that one has ended or been stopped.
- A stage counts as ended only if it said so, and had never been stopped.

**A channel's buffer** (src/buffers.stet, src/backlog.stet, src/ring.stet) is where the items wait.
- It gives each reader its items in order, each once, and none from an earlier run. No reader loses an item when another reads or leaves.
- For a look, it shows just the items that it would give that reader next, and takes none from any reader. It shows them exactly when they're all there, or it's told that the stream has ended.
- It accepts as many items as fit in the size that it's told, and no more. If some don't fit, it names the first reader that keeps it full.
- Only the items that its slowest reader has yet to read count toward that size. Its real memory isn't proved, and reading doesn't free it: a text or a list that has been read may stay in the buffer until another item replaces it.
- When it accepts items, it asks to wake the readers whose read or look came up short. When the reader that kept it full takes some, it asks to wake the writer.

**A stage's reads, looks and writes** (src/stage.stet) are proved as far as what they ask of the buffer and the monitor. That they fail only when they should, and with the right reason, is only tested.
- They reach a buffer only if the stage hasn't already stopped, and has passed the run-time checks below for a wrong end or another network's channel. A reader never takes another's items, or looks from another's place.
- When a stage asks the monitor about a wait, or leaves, it passes on each of its counts that has changed since it last did so, and no other (src/tallies.stet). How long a call takes is only tested.
- A read comes up short only if the monitor has just said that the stream ended for that reader. That it returns the items that the buffer gave it is only tested.
- A look asks the buffer for its `count`, and returns what it's shown. If it has to wait, it tells the monitor that same count. It settles for fewer only if the monitor has just said that the stream ended short of that. It never puts or takes an item, or counts one as taken.
- `write_all` hands the buffer each of its items once, in order, unless it fails. It tells the buffer the channel's size as the stage last heard it, waits for the reader that the buffer names, and gives up on a reader only if the monitor says that it has left. `write` calls it once, with its item.

**A network** (src/network.stet, src/sizes.stet) is the plan of stages and channels.
- It accepts any 255 or fewer different roles, and records the ends and sizes that it's given.
- It refuses a channel exactly when the name is taken, a stage is unknown, the list of readers is empty or repeats one, or the cap would be exceeded. It refuses saved sizes exactly when the cap would be exceeded.
- A refusal changes nothing. Which error it gives is only tested.

## What's only tested
Random networks whose stages all end, with one or several readers to a channel and with or without looks, run both in simulated orders and on real threads, to test:
- That the output is the same for any timing and starting sizes, if the cap suffices and the stages all end. It's compared with a model that has an unlimited channel for each reader.
- That the ledger's circles are real ones, and that the final sizes and who needed the room don't depend on timing if the cap suffices. They're compared with a model whose counts are never behind. So are the sizes under a smaller cap, unless two circles compete for it.
- That nothing grows in a rerun from those sizes, and that sleeping stages really wake.

Other tests cover:
- That `run` passes on the network's cap, channels and stages, and that a stage passes on the right counts.
- That two networks' channels are never taken for the same one.
- That reports reach `on_trouble`, once and in order, and name the right stages and channels.
- That `sizes` and `room_added` give the ledger's numbers under the right names, and that `outcome.result` gives a stage's own result or why it was stopped.
- What follows a failure or a cancel, including that such a stage never says that it ended, and which failure a run gives.
- That a write after its stage's own time limit cancels the run, and that a source that compares the clock ends its stream.
- That a channel grows by just what its blocked write has left, if doubling, the cap and the count of any look that it grows for allow that.
- What large starting sizes, and stages that run or wait forever, do to a run.
- The memory that the buffers really take, also with several readers or one that has left.
- That neither a stage's own channels nor other stages' slow its calls, even those that block or make a channel grow.

## What's checked at run time
Every read, look and write panics if:
- The stage isn't the channel's writer, for a write, or among its readers, for a read or a look.
- The channel came from another network, even one that was declared in the same way.
- The channel has no buffer, because the buffers were made before it was connected.
- The channel already has another buffer in this run, as when `Buffers` is provided inside a stage's work.

The compiler refuses a program that starts a run from inside a stage.

The package isn't proved free of other panics. Some indexes and sums keep their guards.

## Working on the package
`stet prove --thorough` checks the proofs, and `stet test --thorough --scripts` runs all the tests. Those are in three places:
- A .tests file beside a module tests that module's insides.
- tests/ uses the package as a program would, with simulated threads and time. It has a file for each subject, and helpers.tests has what they share. Its .stet files make, run and model the random networks.
- test/ has scripts, which are whole programs that run on real threads. They check what a simulation can't, such as real time and memory. Stet looks for them in a folder of that name, and runs them only with `--scripts`.

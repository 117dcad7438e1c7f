# kahn
This Stet package runs a stream of data through stages that work at the same time, when you can't tell in advance how much room they need between them. It was written for analyzing a tidal turbine's vibration, where one stage may gather a whole blade revolution, however long that turns out to be.

Your stages form a *Kahn process network*. Each runs on its own thread, and they talk only through *channels*, which are first-in, first-out queues. A stage that reads an empty channel waits, and it can't ask whether one is empty. So what it computes doesn't depend on how fast the others run.

Real channels have limited room, so a stage also waits when it writes to a full one. That can leave a *circle* of stages, each waiting for the next. The package's *monitor* finds such circles. If one has full channels, the smallest of them grows, within a memory cap that you set. If all its stages are reading, no amount of room would help, so it's reported as a deadlock. You can start every channel small, and save the final sizes for the next run.

## What's proved, and what's only tested
No promise is proved of a whole run. Each proof is about one call of one part, and that the parts work together across threads is only tested. The monitor's proofs go by its records, which hold what the stages have told it and can be behind.

| Promise | Proved | Only tested |
|-|-|-|
| The output is identical whatever the timing or the starting sizes, on the conditions below. | This promise isn't proved. One part is: a channel's buffer gives each reader its items in order, each once. | Random networks give the same output as a model with unlimited channels. |
| A channel grows only when it's full and part of a circle, and then only the smallest that can. | This holds of every decision, by the monitor's records. | A circle in those records is a real one. |
| A circle made entirely of readers is reported, even while other stages keep running. | The monitor never leaves a circle in its records, whatever the other stages are doing. If one has only readers, it stops them and queues one report of a deadlock. | The report reaches your code, and names the right stages and channels. |
| The channels stay within the memory cap. | Their sizes in bytes never add up to more than the cap that the monitor was given. | A run gives the monitor your cap, and the buffers' real memory stays under twice that. |
| From a run's saved sizes, the same input makes nothing grow. | This promise isn't proved. One part is: a network takes on the saved sizes, unless they exceed the cap. | Nothing grows when a random network runs again from its final sizes. |

The output is identical as long as the cap suffices, the stages talk only through their channels, and none runs forever or waits forever while it leaves an input unread. [Limits](#limits) explains those conditions, and [The checks in detail](#the-checks-in-detail) has the smaller promises.

## Using it
Make a program and add the package to it. These commands suppose that this folder is called kahn, and that you start beside it.

```sh
stet new turbine tool empty
cd turbine
stet add ../kahn tidal/kahn
```

The last command says that the package isn't ready, since only a trusted package may start threads. So write `trusted` at the end of its line in package.stet. It reads and writes no files, and uses no network or other programs.

Put this in src/main.stet. A sensor sends a revolution's samples and then their count. The other stage needs the count first, so the channel of samples has to grow.

```stet
import json
import tidal/kahn { Buffers, Network }

type Role = sensor | average

fn main() {
  var network = Network.new(Role.all, memory_cap: 1 << 20)
  samples = network.connect<F64>("samples", :sensor, :average, item_bytes: 8, size: 4)
  counts = network.connect<Size>("counts", :sensor, :average, item_bytes: 8, size: 1)

  // Provide Buffers once for each type of item.
  outcome = with Buffers = network.buffers<F64>(), Buffers = network.buffers<Size>() {
    network.run(
      trouble => fail trouble,
      (role, edit stage) => match role {
        // A revolution's length is known only at its end, so `samples` has to hold all of it.
        :sensor => {
          stage.write_all(samples, List.filled(100, 2.5))
          stage.write(counts, 100)
          0.0
        }
        :average => {
          count = stage.read(counts) else panic("the sensor sends a count")
          stage.read_many(samples, count).sum() / F64(count)
        }
      },
    )
  }

  Console.print("{outcome.result(:average)}")
  Console.print(json.encode(outcome.sizes))
}
```

`stet run` prints the average, and then the final sizes. `samples` has grown from 4 items to 100, and `counts` hasn't grown.

```text
2.5
{"samples":100,"counts":1}
```

demo/main.stet analyzes a turbine's vibration, and keeps its sizes in a file. In this folder, build it with `stet build demo/main.stet -o tmp/demo`, and run `tmp/demo tmp/sizes.json`.

| Call | What it does |
|-|-|
| `Network.new(roles, memory_cap)` | Plans a stage for each role, up to 255. The cap is in bytes. |
| `network.connect<T>(name, writer, reader, item_bytes, size)` | Adds a channel, which starts with room for `size` items, or 64. |
| `network.connect_many<T>(name, writer, readers, item_bytes, size)` | Does the same, with a list of readers. |
| `network.run(on_trouble, work)` | Runs the stages until all have ended. Call it from `main`'s own task. |
| `stage.read(channel)` | Returns the next item, or none at the end of the stream. |
| `stage.read_many(channel, count)` | Returns `count` items, or fewer at the end of the stream. |
| `stage.look(channel, count)` | Returns what `read_many` would, but leaves the items unread. |
| `stage.write(channel, item)`, `stage.write_all(channel, items)` | Add items. If every reader has left, they're dropped. |
| `outcome.result(role)` | Returns what a stage returned, or fails with why it was stopped. It panics if the network has no such stage. |
| `outcome.sizes`, `kahn.current_sizes()` | Give the sizes to save. The second also works during a run, or after one that failed. |
| `outcome.room_added`, `kahn.current_room_added()` | Say who needed the room, whenever you can get the sizes. |
| `network.start_with(sizes)` | Has later runs start with saved sizes. Growth doesn't carry over without it. |

## Several readers
A channel can have a list of readers. Each gets every item, in order and at its own pace, and the channel holds it only once. Here three analyses share a revolution of 1.6 MB, under a cap of 2 MB.

```stet
import tidal/kahn { Buffers, Network }

type Role = sensor | mean | power | peak

fn main() {
  var network = Network.new(Role.all, memory_cap: 2_000_000)
  samples = network.connect_many<F64>("samples", :sensor, [:mean, :power, :peak], 8, size: 1000)
  counts = network.connect_many<Size>("counts", :sensor, [:mean, :power], 8, size: 1)

  outcome = with Buffers = network.buffers<F64>(), Buffers = network.buffers<Size>() {
    network.run(
      trouble => fail trouble,
      (role, edit stage) => match role {
        :sensor => {
          stage.write_all(samples, List.filled_by(200_000, n => F64(n % 5)))
          stage.write(counts, 200_000)
          0.0
        }
        :mean | :power => {
          count = stage.read(counts) else panic("the sensor sends a count")
          revolution = stage.read_many(samples, count)
          revolution.sum(x => if role is :power { x * x } else { x }) / F64(count)
        }
        :peak => {
          var highest = 0.0
          while stage.read(samples) is some(x) { highest = max(highest, x) }
          highest
        }
      },
    )
  }

  Console.print("{outcome.result(:mean)} {outcome.result(:power)} {outcome.result(:peak)}")  // 2 6 4
  for need in outcome.room_added["samples"] {
    Console.print("{need.reader} {need.items}")  // mean 199000, then power 0, then peak 0
  }
}
```

- The list has one or more different stages, and the writer may be among them. An empty list fails with `NoReaders`, and a repeated or unknown stage with a `LayoutError`.
- The channel is full when a reader has as many unread items as its size. One that has ended, failed or been stopped holds nothing back.
- A blocked writer waits for one reader at a time: the first in the list, of those that keep the channel full. A reader that has read everything, or looks at more than has been written, waits for the writer wherever the other readers are. So a report may name one channel twice.
- `room_added` lists each channel's readers in order, with the items of room that were added in this run while the writer was waiting for that one. They add up to the channel's growth, and aren't saved. Above, `power` uses the room too, but `mean` comes first in the list.

## Looking ahead
A look takes nothing, so the stage's next look or read begins at the same item. Inside a stage's work, this loop takes windows of 1,024 samples, and moves on by 256 each time:

```stet
loop {
  window = stage.look(samples, 1024)
  if window.size < 1024 { break }  // The stream has ended.
  stage.write(powers, window.sum(x => x * x) / 1024.0)
  _ = stage.read_many(samples, 256)
}
```

- A look waits and fails as a read does, and in a report its stage "is reading". A look at 0 items doesn't wait.
- Each of a channel's readers looks from its own place in the stream.
- The items keep their room in the channel, so it has to hold the whole look at once. If it's too small, the reader and the blocked writer form a circle, and it grows by the usual steps, but not past the look's count. If the cap doesn't allow enough, they're out of memory, even where `read_many` would have succeeded.

## Limits
- The cap suffices if it holds the sizes that the run would end with, from the same starting sizes, if it had no cap. Channels never shrink, so large starting or saved sizes can use up a cap that small ones would have fitted in.
- A run may still finish under a cap that doesn't suffice. But if two circles compete for the last of it, which one gets it depends on timing.
- Growing a long line of stages by single writes is slow, since each circle then adds room for just one item. Gathering 200,000 samples through 16 stages takes 10 s or more, but under half a second from sizes that are large enough. Starting from saved sizes avoids it.
- If several stages fail, the run fails as the one that was declared first did, of those that failed before any cancel. So if `on_trouble` fails, which of two failures a run gives can depend on timing and on the starting sizes. Say that a sensor writes 10 items and fails 100 ms later, while its reader reads none and fails after 300 ms. The run gives the reader's failure from a size of 4, and the sensor's from a size of 10. If `on_trouble` returns, it gives the sensor's from both, as long as the sensor was declared first.
- A stage isn't stopped just because nobody reads what it writes. So a source that writes forever keeps running after its readers have left, until the run is canceled.
- No channel grows outside a circle. So if a stage runs forever or waits forever, and meanwhile leaves an input unread, how far that input's writer and its other readers get depends on the channel's size. Nothing is reported. Say that one reader of 1,000 samples first waits for an alarm, from a watcher that runs forever and never raises it. The other reader gets 64 of them from a size of 64, and all of them from a size of 1,000.
- A run needs two open files for each stage and two more, on top of your program's own. With just the three standard streams, that's 259 for 127 stages and 515 for 255. Leave about 15 to spare, since Stet's runtime briefly opens others. With too few, the whole program ends with exit code 102 and "stopped: Memory: the event loop's file descriptor couldn't be created", which you can't catch. The limit that counts is the hard one, which `ulimit -Hn` shows. These figures were measured on Linux.
- A stage's own time limit, such as `tasks.within`, cancels the whole run if it passes before or during a read, look or write under it, even one that needn't wait.

To record for a set time, set no limit, and have the source compare the clock itself. When it returns, its readers get every sample and then the end of the stream.

```stet
start = Clock.monotonic()
while Clock.monotonic() - start < 20ms and tasks.sleep(1ms) is :woke {
  stage.write(samples, next_sample())
}
```

## Trouble
`on_trouble` hears of a `:deadlock`, a circle that is `:out_of_memory`, or a `:stage_failed`. A report prints like `deadlock: ping is reading back, pong is reading there`.

If `on_trouble` fails, the whole run is canceled. If it returns, only the stages in trouble are stopped. Their readers go on until they ask for more than had been written, and then fail with `:starved`, so a stream that was cut short never looks complete. A `read_many` or a look that fails gives none of its items.

Either way, if a stage's own code failed, so does `run`. Passing on the `Stopped` from a read, a look or a write doesn't count as that. A panic in a stage ends the program.

## Memory and speed
A channel's bytes are its size times its `item_bytes`, which is taken on trust. They count once however many readers it has, and the cap limits their sum. A buffer may take an eighth more than that, and may be copied as it grows. Sizes are given and saved in items.

A channel can grow if one more of its items fits under the cap. Of a circle's full channels that can, the smallest does. That's the one with the fewest bytes, and of two with equal bytes, the one that was declared first. It grows by what its blocked write has left, but no more than doubles it or than the cap allows, and it never shrinks. If the reader that its writer waits for is waiting in a look at that same channel, it also grows to no more than that look's count. If none of the full channels can grow, the circle is out of memory, and the report names the smallest of them.

Buffers keep their memory until their `with` ends. If they serve another run, they free it when that run first uses a channel of their type, and the cap doesn't count it meanwhile. Provide them anew for each run if that matters.

Move samples in blocks if speed matters. bench/main.stet measured these on four cores, in millions of F64s a second:

| | 3 stages in a line | 16 stages in a line | 3 readers of one channel |
|-|-:|-:|-:|
| One at a time, channels of 1 | 0.4 | 0.03 | 0.15 |
| One at a time, channels of 64 | 1 | 0.8 | 1.4 |
| Blocks of 128, channels of 256 | 80 | 6 | 25 |
| Blocks of 4,096, channels of 8,192 | 390 | 90 | 250 |

Growing a channel from 1 item to 10 million takes 2 s by single writes, and 0.05 s in blocks of 1,000.

A read, look or write costs about the same however many channels its stage has. That's on average, since a call that blocks also tells the monitor about each channel that the stage has used since it last blocked. Gathering 16 million single writes takes 4 to 5 s, over 16 channels or 4,096.

A look copies its items. Windows of 1,024 that move on by 256 get through about 140 million samples a second, written in blocks of 500 to a channel of 2,048.

## The checks in detail
As above, each proof is about one call of one part, and the monitor's go by its records. Code that takes any type of item or role is proved for one or two types of number, and not for your own types.

The random networks have one or several readers to a channel, with or without looks, and their stages all end. They run both in simulated orders and on real threads.

**Each reader gets every item, once and in order.**
- It's proved that a write hands the buffer each of its items once, in order, unless it fails. The buffer gives them to each reader in that order, and gives none from an earlier run. No reader loses an item when another reads or leaves, and a writer gives up on a reader only if that one has ended or been stopped.
- It's only tested that a read returns the items that the buffer gave it.

**A look shows what the next reads will give, and takes nothing.**
- It's proved that a look asks the buffer for its count, from its own place, and returns what it's shown. The buffer shows that reader's next items exactly when they're all there, or it's told that the stream has ended. A look never adds or takes an item, or counts one as taken.
- It's only tested that looks and reads agree over a whole run.

**Channels stay small.**
- It's proved that the channel that grows has the fewest bytes of its circle's full channels that can grow, and that a tie goes to the one that was declared first. It at most doubles. If it grows for a reader that's waiting in a look at it, it doesn't pass that look's count. All the new room counts for the reader that the writer was waiting for, which is never one that's running or has left.
- It's only tested that a channel grows by just what its blocked write has left, where those limits and the cap allow that. So is the promise that the final sizes, and who needed the room, don't depend on timing if the cap suffices and the stages all end. The random networks compare them with a model whose counts are never behind. They do that under a smaller cap too, unless two circles compete for it.

**Stages are never left waiting for one another.**
- It's proved that the search for a circle ends, and that a stage's blocking stops no stage outside the circle that it closes. The monitor calls a circle a deadlock only if every stage in it is a reader with fewer unread items than it needs.
- It's proved that a stage is told to sleep exactly when it has too few items, or the reader that it waits for keeps its channel full, unless it has been stopped or the other stage has left. It's then on record as waiting, unless the stages reported more items than the channel could hold. Another stage ends that wait only by reporting the items or the room, or by having the sleeper listed to be woken.
- It's proved that the monitor lists these to be woken: the writer of a channel that grew, each stage of a circle that it stopped, and each stage that's waiting for one that has left. A buffer asks to wake its waiting readers when it accepts items, and its writer when the reader that kept it full takes some.
- It's proved that a stage that waits or leaves passes on just those of its counts that have changed. It's only tested that those counts are right, and that sleeping stages really wake.

**The memory cap is kept, and is used to its last item.**
- It's proved that a circle is out of memory only if it has full channels, and none of them has room under the cap for one more item. The monitor blames the smallest of those. A buffer accepts as many items as fit in the size that it's told, and no more. Only those that its slowest reader has yet to read count toward that size.
- The buffers' real memory is only tested, also with several readers or one that has left. Reading doesn't free it: a text or a list that has been read may stay in the buffer until another item replaces it.

**A stream that was cut short never looks like one that ended.**
- It's proved that a read or a look comes up short only if the monitor has just said that the stream ended. The monitor says that only if the writer ended, and fewer items are left than that reader needs. A stage counts as ended only if it said so, and had never been stopped.
- It's only tested that a stage that failed or was canceled never says that it ended.

**Trouble and failures reach your code.**
- It's proved that the monitor queues one report, of the right kind, when it stops a circle or hears that a stage failed, and none otherwise.
- The rest is only tested: that reports reach `on_trouble` once and in order, that reads, looks and writes fail only when they should and with the right reason, and which failure a run gives. So is what time limits, large starting sizes, and stages that run or wait forever do to a run.

**A stage uses only its own ends of its own network's channels.**
- It's proved that a read, look or write reaches a buffer only if the stage hasn't already stopped, and has passed the run-time checks below for a wrong end or another network's channel. A reader never takes another's items.
- It's only tested that two networks' channels are never taken for the same one.

**A network is just what you declared.**
- It's proved that it accepts any 255 or fewer different roles, and records the ends and sizes that it's given. It refuses a channel exactly when the name is taken, a stage is unknown, the list of readers is empty or repeats one, or the cap would be exceeded. It refuses saved sizes exactly when the cap would be exceeded. A refusal changes nothing.
- It's only tested which error a refusal gives, that a run uses the declared stages and channels, and that the sizes, the room that was added and the results come back under the right names.

**A call isn't slowed by the number of channels.**
- This is only tested, both for a stage's own channels and for other stages', and even for calls that block or make a channel grow.

## What's checked at run time
Every read, look and write panics if:
- The stage isn't the channel's writer, for a write, or among its readers, for a read or a look.
- The channel came from another network, even one that was declared in the same way.
- The channel has no buffer, because the buffers were made before it was connected.
- The channel already has another buffer in this run, as when `Buffers` is provided inside a stage's work.

The compiler refuses a program that starts a run from inside a stage.

The package isn't proved free of other panics. Some indexes and sums keep their guards.

## Working on the package
`stet prove --thorough` checks the proofs, and `stet test --thorough --scripts` runs all the tests. Those are in three places:
- A .tests file beside a module tests that module's insides.
- tests/ uses the package as a program would, with simulated threads and time. It has a file for each subject, and helpers.tests has what they share. Its .stet files make, run and model the random networks.
- test/ has scripts, which are whole programs that run on real threads. They check what a simulation can't, such as real time and memory. Stet looks for them in a folder of that name, and runs them only with `--scripts`.

// Stages that run or wait forever, so that only a cancel ends the run.
import kahn { Buffers, Canceled, Network, Positive }
import tasks

type Role = source | sink

locked port Progress = Counter { add_one, so_far }
type Counter { count: Int = 0 }
fn Counter.add_one(edit self) { @count += 1 }
fn Counter.so_far(self) -> Int { @count }

// Returns how many writes a source finishes, at one a second, in a run that's canceled at 20.5 s.
// Its reader never reads, and either leaves at once or keeps running.
fn count_writes(size: Positive, does_reader_leave: Bool) -> Int {
  var network = Network.new(Role.all, memory_cap: 800)
  numbers = network.connect<Int>("numbers", :source, :sink, item_bytes: 8, size)
  with Progress = Counter {}, Buffers = network.buffers<Int>() {
    expect tasks.limit_waits(
      20.5s,
      () => network.run(
        trouble => fail trouble,
        (role, edit stage) => match role {
          :source => while tasks.sleep(1s) is :woke {
            stage.write(numbers, 0)
            Progress.add_one()
          }
          :sink => while not does_reader_leave and tasks.sleep(1s) is :woke {}
        },
      ),
    ) fails Canceled {}

    expect kahn.current_sizes()["numbers"] == size
    Progress.so_far()
  }
}

test "a source goes on after its reader has left, until the run is canceled" {
  expect count_writes(each(2, 10), does_reader_leave: true) == 20
}

test "the writer of an input that's ignored forever gets as far as the channel's size" {
  size: Positive = each(2, 10)
  expect count_writes(size, does_reader_leave: false) == size
}

type WatchedRole = sensor | a | b | watcher

test "a reader that waits forever for an alarm holds the other to the channel's size" {
  size: Positive = each(64, 1000)
  var network = Network.new(WatchedRole.all, memory_cap: 1 << 30)
  samples = network.connect_many<Int>("samples", :sensor, [:a, :b], item_bytes: 8, size)
  alarm = network.connect<Int>("alarm", :watcher, :b, item_bytes: 8)
  with Progress = Counter {}, Buffers = network.buffers<Int>() {
    expect tasks.limit_waits(
      1s,
      () => network.run(
        trouble => fail trouble,
        (role, edit stage) => match role {
          :sensor => stage.write_all(samples, List.filled(1000, 0))
          :a => while stage.read(samples) is not none { Progress.add_one() }
          :b => _ = stage.read(alarm)
          :watcher => while tasks.sleep(1h) is :woke {}
        },
      ),
    ) fails Canceled {}

    expect Progress.so_far() == size
    expect kahn.current_sizes().values() == [size, 64]
  }
}

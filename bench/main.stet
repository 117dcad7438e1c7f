// Times a pipeline, a channel with several readers, overlapping windows, and a channel that has to
// hold a long revolution.
import kahn { Buffers, Channel, Network, Positive }

fn time_pipeline(stages: Size, size: Positive, block: Positive, blocks: Positive) {
  var network = Network.new(List.filled_by(stages, n => n), memory_cap: 1 << 30)
  var hops = List<Channel<F64>>()
  for n in 1..stages { hops.push(network.connect<F64>("{n}", n - 1, n, 8, size)) }

  start = Clock.monotonic()
  _ = with Buffers = network.buffers<F64>() {
    network.run(
      trouble => fail trouble,
      (n, edit stage) => {
        var samples = List.filled(block, 1.0)
        for _ in 0..blocks {
          if n > 0 { samples = stage.read_many(hops[n - 1], block) }
          if n < hops.size { stage.write_all(hops[n], samples) }
        }
      },
    )
  }

  print_rate("{stages} stages, channels of {size}, blocks of {block}", block * blocks, start)
}

fn time_readers(readers: Size, size: Positive, block: Positive, blocks: Positive) {
  stages = List.filled_by(1 + readers, n => n)
  var network = Network.new(stages, memory_cap: 1 << 30)
  samples = network.connect_many<F64>("samples", 0, stages[1..], 8, size)
  ones = List.filled(block, 1.0)

  start = Clock.monotonic()
  _ = with Buffers = network.buffers<F64>() {
    network.run(
      trouble => fail trouble,
      (n, edit stage) => for _ in 0..blocks {
        if n == 0 { stage.write_all(samples, ones) } else { _ = stage.read_many(samples, block) }
      },
    )
  }

  print_rate("{readers} readers, a channel of {size}, blocks of {block}", block * blocks, start)
}

fn time_windows(
  window: Positive,
  hop: Positive,
  size: Positive,
  block: Positive,
  blocks: Positive,
) {
  var network = Network.new([0, 1], memory_cap: 1 << 30)
  samples = network.connect<F64>("samples", 0, 1, 8, size)
  ones = List.filled(block, 1.0)

  start = Clock.monotonic()
  _ = with Buffers = network.buffers<F64>() {
    network.run(
      trouble => fail trouble,
      (n, edit stage) => if n == 0 {
        for _ in 0..blocks { stage.write_all(samples, ones) }
      } else {
        while stage.look(samples, window).size == window { _ = stage.read_many(samples, hop) }
      },
    )
  }

  print_rate("windows of {window}, a channel of {size}, blocks of {block}", block * blocks, start)
}

fn time_growth(block: Positive, blocks: Positive) {
  var network = Network.new([0, 1], memory_cap: 1 << 30)
  samples = network.connect<F64>("samples", 0, 1, 8, size: 1)
  count = network.connect<Size>("count", 0, 1, 8, size: 1)

  start = Clock.monotonic()
  outcome = with Buffers = network.buffers<F64>(), Buffers = network.buffers<Size>() {
    network.run(
      trouble => fail trouble,
      (n, edit stage) => if n == 0 {
        ones = List.filled(block, 1.0)
        for _ in 0..blocks { stage.write_all(samples, ones) }
        stage.write(count, blocks)
      } else if stage.read(count) is some(sent) {
        for _ in 0..sent { _ = stage.read_many(samples, block) }
      },
    )
  }

  print_rate("growing to {outcome.sizes}, blocks of {block}", block * blocks, start)
}

fn print_rate(title: Str, items: Int, start: MonotonicTime) {
  seconds = (Clock.monotonic() - start).float_seconds()
  Console.print("{title}: {(F64(items) / seconds / 1e6).to_fixed(2)} million items a second")
}

fn main() {
  for stages in [3, 16] {
    time_pipeline(stages, size: 1, block: 1, blocks: 20_000)
    time_pipeline(stages, size: 64, block: 1, blocks: 1_000_000)
    time_pipeline(stages, size: 256, block: 128, blocks: 50_000)
    time_pipeline(stages, size: 8192, block: 4096, blocks: 25_000)
  }

  time_readers(3, size: 1, block: 1, blocks: 20_000)
  time_readers(3, size: 64, block: 1, blocks: 1_000_000)
  time_readers(3, size: 256, block: 128, blocks: 50_000)
  time_readers(3, size: 8192, block: 4096, blocks: 25_000)
  time_readers(254, size: 8192, block: 4096, blocks: 500)

  time_windows(1024, hop: 256, size: 2048, block: 500, blocks: 100_000)
  time_windows(1024, hop: 256, size: 2048, block: 1, blocks: 1_000_000)
  time_windows(10_000_000, hop: 10_000_000, size: 1, block: 1, blocks: 10_000_000)
  time_windows(10_000_000, hop: 10_000_000, size: 1, block: 1000, blocks: 10_000)

  time_growth(block: 1, blocks: 10_000_000)
  time_growth(block: 1000, blocks: 10_000)
}

// Checks what the cap's sums can't: the memory that the buffers really take.
import kahn { Buffers, Network }
import random
import runtime
import tasks

const memory_cap = 16 << 20

data TooMuchMemory { what: Text, megabytes: Int }

// Twice the cap leaves room for the buffers' spare eighth, and for the program itself.
fn check_memory(what: Str) {
  // The runtime's figure is a sample, up to 10 ms old.
  _ = tasks.sleep(50ms)
  bytes = runtime.read(:memory) else panic("the runtime counts its memory")
  if bytes > 2 * memory_cap { fail TooMuchMemory { what, megabytes: bytes >> 20 } }
}

// The lines take a sixteenth of the cap in all.
fn check_long_first_line() {
  var network = Network.new([0], memory_cap)
  log = network.connect<Text>("log", 0, 0, item_bytes: memory_cap / 1024, size: 1024)
  var lines = List.filled(1024, Text("short"))
  lines[0] = "x".repeat(1 << 20)

  _ = with Buffers = network.buffers<Text>() {
    network.run(
      trouble => fail trouble,
      (_, edit stage) => {
        stage.write_all(log, lines)
        check_memory("a long first line")
      },
    )
  }
}

// Each run grows a different channel to nearly the whole cap.
fn check_reused_buffers() {
  var network = Network.new([0], memory_cap)
  blades = List.filled_by(6, blade => network.connect<F64>("blade {blade}", 0, 0, 8, size: 1))
  block = List.filled(1000, 0.0)

  with Buffers = network.buffers<F64>() {
    for blade in blades {
      _ = network.run(
        trouble => fail trouble,
        (_, edit stage) => {
          for _ in 0..2000 { stage.write_all(blade, block) }
          check_memory("buffers that serve several runs")
        },
      )
    }
  }
}

// Each run shares nearly the whole cap among a few channels, which four stages fill at once. Their
// items may be read or left.
fn check_random_runs() {
  var network = Network.new([0, 1, 2, 3], memory_cap), rng = random.new(1)
  loops = List.filled_by(16, n => network.connect<F64>("{n}", n % 4, n % 4, 8, size: 1))
  block = List.filled(1000, 0.0)

  with Buffers = network.buffers<F64>() {
    for run in 0..30 {
      shares = List.filled_by(1 + rng.below(4), _ => (rng.below(loops.size), rng.below(2) == 0))
      block_count = 2000 / shares.size
      _ = network.run(
        trouble => fail trouble,
        (number, edit stage) => for (channel, should_read) in shares {
          if channel % 4 != number { continue }
          for _ in 0..block_count { stage.write_all(loops[channel], block) }
          if not should_read { continue }
          for _ in 0..block_count { _ = stage.read_many(loops[channel], block.size) }
        },
      )

      check_memory("random run {run}")
    }
  }
}

// The revolution takes nearly the whole cap, and none of its four readers starts until it's all in.
fn check_one_copy() {
  readers = [1, 2, 3, 4]
  var network = Network.new([0, 1, 2, 3, 4], memory_cap)
  samples = network.connect_many<F64>("samples", 0, readers, 8, size: 1)
  counts = network.connect_many<Size>("counts", 0, readers, 8, size: 1)
  block = List.filled(1000, 0.0)

  _ = with Buffers = network.buffers<F64>(), Buffers = network.buffers<Size>() {
    network.run(
      trouble => fail trouble,
      (number, edit stage) => if number == 0 {
        for _ in 0..2000 { stage.write_all(samples, block) }
        check_memory("four readers of one revolution")
        stage.write(counts, 2000)
      } else if stage.read(counts) is some(count) {
        for _ in 0..count { _ = stage.read_many(samples, block.size) }
      },
    )
  }
}

// The channel is so large that its writer never has to wait for the reader that has left.
fn check_departed_reader() {
  var network = Network.new([0, 1], 8 * memory_cap)
  samples = network.connect_many<F64>("samples", 0, [1, 0], 8, size: 10_000_000)
  farewell = network.connect<F64>("farewell", 1, 0, 8)
  block = List.filled(1000, 0.0)

  _ = with Buffers = network.buffers<F64>() {
    network.run(
      trouble => fail trouble,
      (number, edit stage) => if number == 0 and stage.read(farewell) is none {
        for _ in 0..9000 {
          stage.write_all(samples, block)
          _ = stage.read_many(samples, block.size)
        }

        check_memory("a reader that has left")
      },
    )
  }
}

fn main() {
  check_long_first_line()
  check_reused_buffers()
  check_random_runs()
  check_one_copy()
  check_departed_reader()
}

// Checks what the cap's sums can't: the memory that the buffers really take.
import kahn { Buffers, Network }
import runtime
import tasks

const memory_cap = 16 << 20

data TooMuchMemory { what: Text, megabytes: Int }

// Twice the cap leaves room for the buffers' spare eighth, and for the program itself.
fn check_memory(what: Str) {
  // The runtime's figure is a sample, up to 10 ms old.
  _ = tasks.sleep(50ms)
  bytes = runtime.read(:memory) else panic("the runtime counts its memory")
  if bytes > 2 * memory_cap { fail TooMuchMemory { what, megabytes: bytes >> 20 } }
}

// The lines take a sixteenth of the cap in all.
fn check_long_first_line() {
  var network = Network.new([0], memory_cap)
  log = network.connect<Text>("log", 0, 0, item_bytes: memory_cap / 1024, size: 1024)
  var lines = List.filled(1024, Text("short"))
  lines[0] = "x".repeat(1 << 20)

  _ = with Buffers = network.buffers<Text>() {
    network.run(
      trouble => fail trouble,
      (_, edit stage) => {
        stage.write_all(log, lines)
        check_memory("a long first line")
      },
    )
  }
}

fn main() { check_long_first_line() }

// Checks that the same items take about as long over 4,096 channels between two stages as over 16.
import kahn { Buffers, Channel, Network, Positive }
import ./timing { check_slowdown }

const item_count = 2_048_000

// The reader gathers all of each channel in turn, which has to grow or else starts large enough. Or
// it takes one frame at a time.
type Job = gather_and_grow | gather | stream

data Mismatch { job: Job, what: Text }

fn time_job(job: Job, bin_count: Positive) -> Duration {
  frames = item_count / bin_count
  size = if job is :gather { frames } else { 64 }
  var network = Network.new([0, 1], memory_cap: 1 << 30)
  var bins = List<Channel<Int>>()
  for n in 0..bin_count { bins.push(network.connect<Int>("{n}", 0, 1, 8, size)) }

  start = Clock.monotonic()
  outcome = with Buffers = network.buffers<Int>() {
    network.run(
      trouble => fail trouble,
      (n, edit stage) => {
        var total = 0
        if n == 0 {
          for _ in 0..frames {
            for bin in bins { stage.write(bin, 1) }
          }
        } else if job is :stream {
          for _ in 0..frames {
            for bin in bins {
              total += stage.read(bin) else panic("every frame is written")
            }
          }
        } else {
          for bin in bins { total += stage.read_many(bin, frames).sum() }
        }

        total
      },
    )
  }

  time = Clock.monotonic() - start
  if outcome.result(1) != item_count { fail Mismatch { job, what: "the sum" } }
  for bin, final_size in outcome.sizes.values() {
    expected = if job is :gather_and_grow and bin > 0 { frames - 1 } else { size }
    if final_size != expected { fail Mismatch { job, what: "the size of channel {bin}" } }
  }

  time
}

fn main() {
  for job in Job.all {
    check_slowdown("{job}", few: 16, many: 4096, max_ratio: 3, count => time_job(job, count))
  }
}

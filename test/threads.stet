// Checks on real threads what the simulated tests can't: that no wake is lost, and that busy stages
// don't hold up a report.
import kahn { Buffers, Channel, Network, Positive, Trouble }
import random
import ../tests/growth_model { modeled_growth }
import ../tests/output_model { modeled_histories }
import ../tests/plans { random_plan }
import ../tests/trials { run_trial }

data Mismatch { what: Text }

fn check_random_networks(max_readers: Size, has_looks: Bool) {
  for seed in 0..5000 {
    name =
      "seed {seed}, with up to {max_readers} readers{if has_looks { " and looks" } else { "" }}"
    var rng = random.new(seed)
    var plan = random_plan(edit rng, 8, 200, max_readers)
    sizes = plan.pipes.map(_ => Positive(1 + rng.below(8)))
    if has_looks { plan.add_looks(edit rng) }
    trial = run_trial(plan, sizes)
    if trial.histories != modeled_histories(plan) {
      fail Mismatch { what: "the output for {name}" }
    }

    if trial.growth() != modeled_growth(plan, sizes) {
      fail Mismatch { what: "the sizes for {name}" }
    }

    if run_trial(plan, trial.sizes) != trial.as_rerun() {
      fail Mismatch { what: "a run from the saved sizes of {name}" }
    }

    if run_trial(plan, sizes, plan.bytes(trial.sizes)) != trial {
      fail Mismatch { what: "a rerun of {name}" }
    }

    cap = plan.bytes(sizes) + rng.below(32)
    capped = run_trial(plan, sizes, cap)
    if modeled_growth(plan, sizes, cap) is some(expected) and capped.growth() != expected {
      fail Mismatch { what: "the sizes under a small cap for {name}" }
    }
  }
}

// Stage 0 sends more around the largest possible ring than its channels hold, before it reads any.
fn check_largest_ring() {
  stages = kahn.max_stages
  var network = Network.new(List.filled_by(stages, n => n), memory_cap: 1 << 20)
  var hops = List<Channel<Int>>()
  for n in 0..stages {
    hops.push(network.connect<Int>("{n}", n, (n + 1) % stages, 8, size: 1))
  }

  sent = List.filled_by(2 * stages + 20, n => n)
  outcome = with Buffers = network.buffers<Int>() {
    network.run(
      trouble => fail trouble,
      (n, edit stage) => if n == 0 {
        stage.write_all(hops[0], sent)
        stage.read_many(hops[stages - 1], sent.size)
      } else {
        while stage.read(hops[n - 1]) is some(item) { stage.write(hops[n], item) }
        List<Int>()
      },
    )
  }

  if outcome.result(0) != sent { fail Mismatch { what: "the ring's output" } }

  // Each of the other stages holds one item, and the channels have to hold the rest.
  if outcome.sizes.values().sum() != sent.size - (stages - 1) {
    fail Mismatch { what: "the ring's sizes" }
  }
}

// Every stage of the largest possible network reads one channel. Its writer is last in the list,
// and writes it all first, so it has to wait for each of the others before it may grow for itself.
fn check_most_readers() {
  stages = List.filled_by(kahn.max_stages, n => n)
  writer = stages.size - 1
  var network = Network.new(stages, memory_cap: 1_600_000)
  samples = network.connect_many<Int>("samples", writer, stages, 8, size: 1)
  sent = List.filled_by(200_000, n => n)
  outcome = with Buffers = network.buffers<Int>() {
    network.run(
      trouble => fail trouble,
      (n, edit stage) => {
        if n == writer { stage.write_all(samples, sent) }
        for block in sent.chunks(100 + n) {
          if stage.read_many(samples, block.size) != block {
            fail Mismatch { what: "the samples of reader {n}" }
          }
        }
      },
    )
  }

  needs = outcome.room_added["samples"].filter(need => need.items > 0)
  if needs != [kahn.Need { reader: "{writer}", items: sent.size - 1 }] {
    fail Mismatch { what: "the room added for the most readers" }
  }
}

// Each of the most readers takes windows of its own length, which overlap by three quarters. The
// last one's is longer than the stream, which just fits in the cap.
fn check_windows() {
  stages = List.filled_by(kahn.max_stages, n => n)
  var network = Network.new(stages, memory_cap: 1_600_000)
  samples = network.connect_many<Int>("samples", 0, stages[1..], 8, size: 1)
  sent = List.filled_by(200_000, n => n)
  outcome = with Buffers = network.buffers<Int>() {
    network.run(
      trouble => fail trouble,
      (n, edit stage) => if n == 0 {
        for block in sent.chunks(500) { stage.write_all(samples, block) }
      } else {
        hop = 200 * n
        for start in 0..sent.size by hop {
          if stage.look(samples, 4 * hop) != sent[start..].first_items(4 * hop)
              or stage.read_many(samples, hop) != sent[start..].first_items(hop) {
            fail Mismatch { what: "the windows of reader {n}" }
          }
        }
      },
    )
  }

  if outcome.sizes["samples"] != sent.size { fail Mismatch { what: "the size for the windows" } }
}

// The run ends only if the report gets through while the other two stages are busy.
fn check_report_beside_endless_stream() {
  var network = Network.new([0, 1, 2], memory_cap: 1 << 20)
  stream = network.connect<Int>("stream", 0, 1, 8)
  echo = network.connect<Int>("echo", 2, 2, 8)
  with Buffers = network.buffers<Int>() {
    _ = network.run(
      trouble => fail trouble,
      (n, edit stage) => match n {
        0 => loop { stage.write(stream, 0) }
        1 => while stage.read(stream) is not none {}
        else => _ = stage.read(echo)
      },
    ) catch Trouble.deadlock(_) {
      return
    }
  }

  fail Mismatch { what: "the deadlock's report" }
}

fn main() {
  for max_readers in [1, 5] {
    for has_looks in [false, true] { check_random_networks(max_readers, has_looks) }
  }

  check_largest_ring()
  check_most_readers()
  check_windows()
  check_report_beside_endless_stream()
}

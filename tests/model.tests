// Random networks, in many orders of their threads.
import kahn { Positive, Trouble }
import random
import ./growth_model { modeled_growth }
import ./output_model { modeled_histories }
import ./plans { Pipe, Plan, random_plan, random_ring }
import ./trials { run_trial }

fn plan_and_sizes(seed: u32, max_readers: Size, has_looks: Bool) -> (Plan, List<Positive>) {
  var rng = random.new(seed)
  var plan = random_plan(edit rng, 4, 24, max_readers)
  sizes = plan.pipes.map(_ => Positive(1 + rng.below(4)))
  if has_looks { plan.add_looks(edit rng) }
  (plan, sizes)
}

// A report has to name a real circle, in order, and any channel that it blames has to have the
// fewest bytes of those being written. A circle's stages stop, so its sizes are the final ones.
fn expect_true_report(trouble: Trouble, plan: Plan, final_sizes: [Positive]) {
  :deadlock(circle) | :out_of_memory(circle, _) = trouble else return
  var written = List<(Int, Int)>()
  for at, blocked in circle {
    channel = blocked.channel.to_int() else panic("a channel is named by its number")
    Pipe { writer, readers, item_bytes } = plan.pipes[channel]
    next = circle[(at + 1) % circle.size]
    (from, to) = if blocked.action is :reading { (next, blocked) } else { (blocked, next) }
    expect from.stage == "{writer}" and readers.any(reader => to.stage == "{reader}")
    if blocked.action is :writing { written.push((final_sizes[channel] * item_bytes, channel)) }
  }

  match written.min() {
    some((_, smallest)) => expect trouble == :out_of_memory(circle, "{smallest}")
    none => expect trouble is :deadlock(_)
  }
}

fn pipe_named(name: Str, plan: Plan) -> Pipe {
  plan.pipes[name.to_int() else panic("a channel is named by its number")]
}

test "every stage sees what it would with unlimited channels" (seed: u32) {
  (plan, sizes) = plan_and_sizes(seed, max_readers: each(1, 3), has_looks: each(false, true))
  trial = simulate(() => run_trial(plan, sizes))
  expect trial.histories == modeled_histories(plan)
  for trouble in trial.troubles { expect_true_report(trouble, plan, trial.sizes) }

  for stage, history in trial.histories {
    reports = trial.troubles.count(
      trouble => trouble is :deadlock(circle) and circle.any(each => each.stage == "{stage}")
    )
    expect reports == Int(history.ending == "deadlocked")
  }
}

test "the channels grow just as they would if the monitor knew everything at once" (seed: u32) {
  (plan, sizes) = plan_and_sizes(seed, max_readers: each(1, 3), has_looks: each(false, true))
  expect simulate(() => run_trial(plan, sizes)).growth() == modeled_growth(plan, sizes)
}

test "the sizes and reports don't depend on timing, and a cap of those sizes suffices" (seed: u32) {
  (plan, sizes) = plan_and_sizes(seed, max_readers: each(1, 3), has_looks: each(false, true))
  uncapped = run_trial(plan, sizes)
  expect simulate(() => run_trial(plan, sizes, plan.bytes(uncapped.sizes))) == uncapped
}

test "nothing grows in a run that starts with the last one's sizes" (seed: u32) {
  (plan, sizes) = plan_and_sizes(seed, max_readers: each(1, 3), has_looks: each(false, true))
  first = run_trial(plan, sizes)
  expect simulate(() => run_trial(plan, first.sizes)) == first.as_rerun()
}

// The cap is kept to, running out of it is reported truly, and no stage reads anything wrong.
fn expect_true_to_cap(plan: Plan, sizes: [Positive], cap: Size) {
  trial = simulate(() => run_trial(plan, sizes, cap))
  expected = modeled_histories(plan)
  expect plan.bytes(trial.sizes) <= cap
  expect trial.histories == expected or trial.troubles.any(each => each is :out_of_memory(_, _))
  if modeled_growth(plan, sizes, cap) is some(modeled) { expect trial.growth() == modeled }

  for trouble in trial.troubles {
    expect_true_report(trouble, plan, trial.sizes)
    :out_of_memory(circle, _) = trouble else continue
    for blocked in circle.filter(each => each.action is :writing) {
      expect plan.bytes(trial.sizes) + pipe_named(blocked.channel, plan).item_bytes > cap
    }
  }

  for stage, history in trial.histories {
    expect expected[stage].reads.starts_with(history.reads)
    if history.ending is "ended" | "deadlocked" { expect history == expected[stage] }
  }
}

test "a cap that's too small is kept to and reported, and no stage reads anything wrong" (
  seed: u32,
) {
  (plan, sizes) = plan_and_sizes(seed, max_readers: each(1, 3), has_looks: each(false, true))
  expect_true_to_cap(plan, sizes, plan.bytes(sizes) + Int(seed % 4))
}

test "a circle of writers is out of memory only if none of its channels can grow" (seed: u32) {
  var rng = random.new(seed)
  plan = random_ring(edit rng)
  sizes = plan.pipes.map(_ => Positive(1 + rng.below(4)))
  expect_true_to_cap(plan, sizes, plan.bytes(sizes) + rng.below(64))
}

test "the random networks have growth and every kind of ending" {
  max_readers = each(1, 3)
  has_looks = each(false, true)
  var endings = Set<Text>(), grown = 0, grown_for_later = 0
  for seed in 0..40 {
    (plan, sizes) = plan_and_sizes(u32(seed), max_readers, has_looks)
    trial = run_trial(plan, sizes)
    endings.extend(trial.histories.map(history => history.ending))
    grown += Int(trial.sizes != sizes)
    grown_for_later += Int(trial.room_added.any(needs => needs[1..].any(items => items > 0)))
  }

  expect endings.keys().sorted() == ["deadlocked", "ended", "failed", "starved"]
  expect grown >= 20
  expect max_readers == 1 or grown_for_later >= 10
}

test "a stage that fails just before it would close a circle starves the other" {
  plan = Plan {
    pipes: [Pipe { writer: 0, readers: [1] }, Pipe { writer: 1, readers: [0] }],
    programs: [[:crash, :receive(1, 1)], [:receive(0, 1)]],
  }

  histories = simulate(() => run_trial(plan, [1, 1])).histories
  expect histories.map(history => history.ending) == ["failed", "starved"]
  expect histories == modeled_histories(plan)
}

test "a report follows the circle from its first stage, and blames its smallest full channel" {
  plan = Plan {
    pipes: [
      Pipe { writer: 0, readers: [2] },
      Pipe { writer: 2, readers: [1] },
      Pipe { writer: 0, readers: [1] },
    ],
    programs: [[:send(0, 9)], [:receive(2, 1)], [:send(1, 9)]],
  }

  troubles = simulate(() => run_trial(plan, [3, 2, 1], memory_cap: 6)).troubles
  expect troubles.map(trouble => "{trouble}")
    == ["the memory cap keeps 1 from growing: 0 is writing 0, 2 is writing 1, 1 is reading 2"]
}

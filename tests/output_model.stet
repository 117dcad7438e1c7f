// A plain model of what each stage should read. It uses none of the package's code: it has one
// thread, and a channel without limits for each reader.
import ./plans { History, Plan }

pub fn modeled_histories(plan: Plan) -> List<History> {
  var histories = List.filled(plan.programs.size, History {}), next = List.filled(histories.size, 0)
  var queues = List.filled(plan.pipes.size, List.filled(histories.size, List<u32>()))
  var has_moved = true
  while replace(edit has_moved, false) {
    for stage, program in plan.programs {
      if histories[stage].ending != "" { continue }

      match program.get(next[stage]) {
        none => histories[stage].ending = "ended"
        some(:crash) => histories[stage].ending = "failed"
        some(:send(channel, count)) => for reader in plan.pipes[channel].readers {
          queues[channel][reader].extend(histories[stage].items_to_send(next[stage], count))
        }
        some(:receive(channel, count) | :look(channel, count)) => {
          items = copy queues[channel][stage].first_items(count)
          if items.size < count and histories[plan.pipes[channel].writer].ending != "ended" {
            continue
          }

          if program[next[stage]] is :receive(_, _) {
            queues[channel][stage].remove_range(0, items.size)
          }

          histories[stage].reads.push(items)
        }
      }

      if histories[stage].ending == "" { next[stage] += 1 }
      has_moved = true
    }
  }

  for stage in 0..histories.size {
    if histories[stage].ending != "" { continue }
    histories[stage].ending = if waits_for_itself(plan, next, stage) {
      "deadlocked"
    } else {
      "starved"
    }
  }

  histories
}

fn waits_for_itself(plan: Plan, next: [Int], start: Size) -> Bool {
  var stage = start
  for _ in plan.programs {
    some(:receive(channel, _) | :look(channel, _)) =
      plan.programs[stage].get(next[stage]) else return false
    stage = plan.pipes[channel].writer
    if stage == start { return true }
  }

  false
}

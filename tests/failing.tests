// Which failure a run gives.
import kahn { Buffers, Canceled, Channel, Network, Stage, Stopped, Trouble }
import tasks
import ./helpers { Broken, ReportList, Reports, Rig, Role, buffers_for_any_rig }

with Reports = ReportList {}, Buffers = buffers_for_any_rig()

test "a run fails as its first stage did, even if a later one failed sooner" {
  rig = Rig([:a], size: 1)
  expect rig.network.run(
    trouble => Reports.add(trouble),
    (role, _) => {
      if role is :b { _ = tasks.sleep(1s) }
      if role is :b | :c { fail Broken { role } }
    },
  ) fails Broken { role: :b }

  expect Reports.troubles() == [Trouble.stage_failed("c"), :stage_failed("b")]
}

test "a run fails as its first stage did, even if a later one failed after it" {
  rig = Rig([:a], size: 1)
  expect rig.network.run(
    _ => {},
    (role, _) => {
      if role is :c { _ = tasks.sleep(1s) }
      if role is :b | :c { fail Broken { role } }
    },
  ) fails Broken { role: :b }
}

test "failing on trouble ends a stage that would write forever, and the cause is passed on" {
  rig = Rig([:a], size: 1)
  expect simulate(
    () => rig.network.run(
      trouble => fail trouble,
      (role, edit stage) => match role {
        :sensor => loop {
          stage.write(rig.samples, 0)
          _ = tasks.sleep(1ms)
        }
        :c => fail Broken { role }
        else => {}
      },
    )
  ) fails Broken { role: :c }
}

test "a failure that follows the cancel doesn't hide the one that caused it" {
  rig = Rig([:a], size: 1)
  expect rig.network.run(
    trouble => fail trouble,
    (role, _) => {
      if role is :a { _ = tasks.sleep(1h) }
      if role is :a | :c { fail Broken { role } }
    },
  ) fails Broken { role: :c }
}

test "which of two failures a run gives depends on the sizes only if the caller gives up" {
  (should_give_up, size, expected) = each(
    (true, 4, Role.a),
    (true, 10, Role.sensor),
    (false, 4, Role.sensor),
    (false, 10, Role.sensor),
  )
  rig = Rig([:a], size, memory_cap: 800)
  expect rig.network.run(
    trouble => if should_give_up { fail trouble },
    (role, edit stage) => match role {
      :sensor => {
        stage.write_all(rig.samples, List.filled(10, 0))
        _ = tasks.sleep(100ms)
        fail Broken { role }
      }
      :a => {
        _ = tasks.sleep(300ms)
        fail Broken { role }
      }
      else => {}
    },
  ) fails Broken { role: blamed } and blamed == expected
}

test "a stage that fails while it cleans up after a deadlock fails the run" {
  var rig = Rig([:a], size: 1)
  there = rig.connect("there", :a, :b)
  back = rig.connect("back", :b, :a)
  expect rig.network.run(
    _ => {},
    (role, edit stage) => match role {
      :a => _ = stage.read(back)
      :b => {
        expect stage.read(there) fails :deadlocked
        fail Broken { role }
      }
      else => {}
    },
  ) fails Broken { role: :b }
}

test "a run fails as a stage's helper task did, though that interrupted the stage's read" {
  rig = Rig([:a], size: 1)
  expect rig.network.run(
    _ => {},
    (role, edit stage) => match role {
      :a => _ = tasks.all(
        () => stage.read(rig.samples),
        () => if tasks.sleep(1s) is :woke { fail Broken { role } },
      )
      :sensor => _ = tasks.sleep(1h)
      else => {}
    },
  ) fails Broken { role: :a }
}

test "a stop that isn't the stage's own, as from an earlier run's result, is a failure" {
  rig = Rig([:a], size: 1)
  expect rig.network.run(
    trouble => Reports.add(trouble),
    (role, _) => if role is :b { fail Stopped.starved },
  ) fails Stopped.starved

  expect Reports.troubles() == [Trouble.stage_failed("b")]
}

// The rest of this file tries any mix of what befalls the stages and how their work then ends.

type Fate = runs | deadlocks | overfills | starves | times_out
type Reaction = returns | passes_stop_on | fails_itself
data Part { fate: Fate, reaction: Reaction }

data BrokenPart { stage: Int }

// Three stages play a part each, and are sent nothing by these two.
const quitter = 3
const sleeper = 4

data Inputs { own: Channel<Int>, from_quitter: Channel<Int>, from_sleeper: Channel<Int> }

fn meet(fate: Fate, edit stage: Stage, inputs: Inputs, patience: Duration) {
  match fate {
    :runs => {}
    :deadlocks => _ = stage.read(inputs.own)
    :overfills => stage.write_all(inputs.own, [1, 2])
    :starves => _ = stage.read(inputs.from_quitter)
    :times_out => _ = tasks.limit_waits(patience, () => stage.read(inputs.from_sleeper))
  }
}

fn play(parts: [Part; 3], should_give_up: Bool) {
  var network = Network.new([0, 1, 2, quitter, sleeper], memory_cap: 12)
  inputs = List.filled_by(4, number => Inputs {
    own: network.connect<Int>("own {number}", number, number, 1, size: 1),
    from_quitter: network.connect<Int>("quitter to {number}", quitter, number, 1, size: 1),
    from_sleeper: network.connect<Int>("sleeper to {number}", sleeper, number, 1, size: 1),
  })

  _ = with Buffers = network.buffers<Int>() {
    network.run(
      trouble => if should_give_up { fail trouble },
      (number, edit stage) => if number == quitter {
        if parts.any(each => each.fate is :starves) { _ = stage.read(inputs[number].own) }
      } else if number == sleeper {
        _ = tasks.sleep(1h)
      } else {
        Part { fate, reaction } = parts[number]
        meet(fate, edit stage, inputs[number], 1m * (number + 1)) catch Stopped(why) {
          if reaction is :passes_stop_on { fail why }
        }

        if reaction is :fails_itself { fail BrokenPart { stage: number } }
      },
    )
  }
}

type Verdict = succeeded | broken(Int) | gave_up | canceled

fn verdict_of(parts: [Part; 3], should_give_up: Bool) -> Verdict {
  simulate(() => play(parts, should_give_up)) catch failure {
    return match failure {
      BrokenPart(broken) => :broken(broken.stage)
      Trouble(_) => :gave_up
      Canceled(_) => :canceled
      else => fail failure
    }
  }

  :succeeded
}

test "a run fails if any stage's own code did, and gives a cause before its effects" (
  parts: [Part; 3],
) {
  // The first stage to time out cancels the more patient ones after it.
  timed_out = parts.find_where(each => each.fate is :times_out)
  failed = [0, 1, 2].filter(stage => parts[stage].reaction is :fails_itself)
  causes = failed.filter(stage => parts[stage].fate is :runs or timed_out == stage)
  expected: Verdict = match (causes.first(), timed_out, failed.first()) {
    (some(stage), _, _) => :broken(stage)
    (_, some(_), _) => :canceled
    (_, _, some(stage)) => :broken(stage)
    else => :succeeded
  }

  expect verdict_of(parts, should_give_up: false) == expected
}

test "what stopped stages do next doesn't hide the trouble that a run was given up for" (
  reactions: [Reaction; 3],
) {
  parts = [
    Part { fate: :starves, reaction: reactions[0] },
    Part { fate: :deadlocks, reaction: reactions[1] },
    Part { fate: :overfills, reaction: reactions[2] },
  ]

  expect verdict_of(parts, should_give_up: true) == :gave_up
}

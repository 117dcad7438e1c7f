import kahn { Blocked, Buffers, Stopped, Trouble }
import tasks
import ./helpers { Broken, ReportList, Reports, Rig, buffers_for_any_rig }

with Reports = ReportList {}, Buffers = buffers_for_any_rig()

test "a circle of readers is reported while another stage is still running" {
  var rig = Rig([:a], size: 1)
  there = rig.connect("there", :a, :b)
  back = rig.connect("back", :b, :a)
  lines = rig.connect("lines", :b, :c)
  outcome = rig.run((role, edit stage) => match role {
    :a => _ = stage.read(back)
    :b => _ = stage.read(there)
    // This can't end until the report has come. It then writes far more than its channel holds.
    :sensor => {
      while Reports.troubles().is_empty() { expect tasks.sleep(1ms) == :woke }
      stage.write_all(rig.samples, List.filled(500, 0))
    }
    :c => _ = stage.read(lines)
    else => {}
  })

  circle: List<Blocked> = [
    Blocked { stage: "a", action: :reading, channel: "back" },
    Blocked { stage: "b", action: :reading, channel: "there" },
  ]

  expect Reports.troubles() == [Trouble.deadlock(circle)]
  expect outcome.result(:a) fails :deadlocked
  expect outcome.result(:c) fails :starved
  expect outcome.result(:sensor) succeeds
  expect outcome.sizes.all((_, size) => size == 1)
}

test "a stage that catches its stop can't write more, or pass for finished" {
  var rig = Rig([:a], size: 1)
  there = rig.connect("there", :a, :b)
  back = rig.connect("back", :b, :a)
  lines = rig.connect("lines", :b, :c)
  outcome = rig.run((role, edit stage) => match role {
    :a => _ = stage.read(back)
    :b => {
      stage.write(lines, 1)
      expect stage.read(there) fails :deadlocked
      expect stage.write(lines, 2) fails :deadlocked
    }
    :c => {
      expect stage.read(lines) == 1
      expect stage.read(lines) fails :starved
    }
    else => {}
  })

  expect outcome.result(:b) fails :deadlocked
}

test "a run fails as its first stage did, even if a later one failed sooner" {
  rig = Rig([:a], size: 1)
  expect rig.network.run(
    trouble => Reports.add(trouble),
    (role, _) => {
      if role is :b { _ = tasks.sleep(1s) }
      if role is :b | :c { fail Broken { role } }
    },
  ) fails Broken { role: :b }

  expect Reports.troubles() == [Trouble.stage_failed("c"), :stage_failed("b")]
}

test "failing on trouble ends a stage that would write forever, and the cause is passed on" {
  rig = Rig([:a], size: 1)
  expect simulate(
    () => rig.network.run(
      trouble => fail trouble,
      (role, edit stage) => match role {
        :sensor => loop {
          stage.write(rig.samples, 0)
          _ = tasks.sleep(1ms)
        }
        :c => fail Broken { role }
        else => {}
      },
    )
  ) fails Broken { role: :c }
}

test "a run fails as its first stage did, even if a later one failed after it" {
  rig = Rig([:a], size: 1)
  expect rig.network.run(
    _ => {},
    (role, _) => {
      if role is :c { _ = tasks.sleep(1s) }
      if role is :b | :c { fail Broken { role } }
    },
  ) fails Broken { role: :b }
}

test "a failure that follows the cancel doesn't hide the one that caused it" {
  rig = Rig([:a], size: 1)
  expect rig.network.run(
    trouble => fail trouble,
    (role, _) => {
      if role is :a { _ = tasks.sleep(1h) }
      if role is :a | :c { fail Broken { role } }
    },
  ) fails Broken { role: :c }
}

// The stages fail a second apart, while the first report is still being handled.
fn fail_in_turn(rig: Rig, should_give_up: Bool) {
  _ = rig.network.run(
    trouble => {
      Reports.add(trouble)
      _ = tasks.sleep(1m)
      if should_give_up { fail trouble }
    },
    (role, _) => {
      _ = tasks.sleep(1s * Int(role))
      if role is not :c { fail Broken { role } }
    },
  )
}

test "a slow handler gets every report, in order, though the stages have all ended" {
  rig = Rig([:a], size: 1)
  expect fail_in_turn(rig, should_give_up: false) fails Broken { role: :sensor }
  expect Reports.troubles()
    == [Trouble.stage_failed("sensor"), :stage_failed("a"), :stage_failed("b")]
}

test "a run doesn't get the reports that an earlier one left" {
  rig = Rig([:a], size: 1)
  expect fail_in_turn(rig, should_give_up: true) fails Broken { role: :sensor }
  _ = rig.network.run(trouble => Reports.add(trouble), (_, _) => {})
  expect Reports.troubles() == [Trouble.stage_failed("sensor")]
}

test "a stage that fails while it cleans up after a deadlock fails the run" {
  var rig = Rig([:a], size: 1)
  there = rig.connect("there", :a, :b)
  back = rig.connect("back", :b, :a)
  expect rig.network.run(
    _ => {},
    (role, edit stage) => match role {
      :a => _ = stage.read(back)
      :b => {
        expect stage.read(there) fails :deadlocked
        fail Broken { role }
      }
      else => {}
    },
  ) fails Broken { role: :b }
}

test "a run fails as a stage's helper task did, though that interrupted the stage's read" {
  rig = Rig([:a], size: 1)
  expect rig.network.run(
    _ => {},
    (role, edit stage) => match role {
      :a => _ = tasks.all(
        () => stage.read(rig.samples),
        () => if tasks.sleep(1s) is :woke { fail Broken { role } },
      )
      :sensor => _ = tasks.sleep(1h)
      else => {}
    },
  ) fails Broken { role: :a }
}

test "a stop that isn't the stage's own, as from an earlier run's result, is a failure" {
  rig = Rig([:a], size: 1)
  expect rig.network.run(
    trouble => Reports.add(trouble),
    (role, _) => if role is :b { fail Stopped.starved },
  ) fails Stopped.starved

  expect Reports.troubles() == [Trouble.stage_failed("b")]
}

test "a starved reader gets each whole block, but not a part of one" {
  rig = Rig([:a], size: 1)
  expect rig.run((role, edit stage) => match role {
    :sensor => {
      stage.write_all(rig.samples, [1, 2, 3])
      fail Broken { role }
    }
    :a => {
      expect stage.read_many(rig.samples, 2) == [1, 2]
      expect stage.read_many(rig.samples, 2) fails :starved
    }
    else => {}
  }) fails Broken { role: :sensor }
}

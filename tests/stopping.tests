// What becomes of the stages after trouble, and the reports that the caller gets.
import kahn { Blocked, Buffers, Outcome, Trouble }
import tasks
import ./helpers { Broken, ReportList, Reports, Rig, Role, buffers_for_any_rig }

with Reports = ReportList {}, Buffers = buffers_for_any_rig()

test "a circle of readers is reported while another stage is still running" {
  var rig = Rig([:a], size: 1)
  there = rig.connect("there", :a, :b)
  back = rig.connect("back", :b, :a)
  lines = rig.connect("lines", :b, :c)
  outcome = rig.run((role, edit stage) => match role {
    :a => _ = stage.read(back)
    :b => _ = stage.read(there)
    // This can't end until the report has come. It then writes far more than its channel holds.
    :sensor => {
      while Reports.troubles().is_empty() { expect tasks.sleep(1ms) == :woke }
      stage.write_all(rig.samples, List.filled(500, 0))
    }
    :c => _ = stage.read(lines)
    else => {}
  })

  circle: List<Blocked> = [
    Blocked { stage: "a", action: :reading, channel: "back" },
    Blocked { stage: "b", action: :reading, channel: "there" },
  ]

  expect Reports.troubles() == [Trouble.deadlock(circle)]
  expect outcome.result(:a) fails :deadlocked
  expect outcome.result(:c) fails :starved
  expect outcome.result(:sensor) succeeds
  expect outcome.sizes.all((_, size) => size == 1)
}

test "a stage that catches its stop can't write more, or pass for finished" {
  var rig = Rig([:a], size: 1)
  there = rig.connect("there", :a, :b)
  back = rig.connect("back", :b, :a)
  lines = rig.connect("lines", :b, :c)
  outcome = rig.run((role, edit stage) => match role {
    :a => _ = stage.read(back)
    :b => {
      stage.write(lines, 1)
      expect stage.read(there) fails :deadlocked
      expect stage.write(lines, 2) fails :deadlocked
    }
    :c => {
      expect stage.read(lines) == 1
      expect stage.read(lines) fails :starved
    }
    else => {}
  })

  expect outcome.result(:b) fails :deadlocked
}

// The stages fail a second apart, while the first report is still being handled.
fn fail_in_turn(rig: Rig, should_give_up: Bool) {
  _ = rig.network.run(
    trouble => {
      Reports.add(trouble)
      _ = tasks.sleep(1m)
      if should_give_up { fail trouble }
    },
    (role, _) => {
      _ = tasks.sleep(1s * Int(role))
      if role is not :c { fail Broken { role } }
    },
  )
}

test "a slow handler gets every report, in order, though the stages have all ended" {
  rig = Rig([:a], size: 1)
  expect fail_in_turn(rig, should_give_up: false) fails Broken { role: :sensor }
  expect Reports.troubles()
    == [Trouble.stage_failed("sensor"), :stage_failed("a"), :stage_failed("b")]
}

test "a run doesn't get the reports that an earlier one left" {
  rig = Rig([:a], size: 1)
  expect fail_in_turn(rig, should_give_up: true) fails Broken { role: :sensor }
  _ = rig.network.run(trouble => Reports.add(trouble), (_, _) => {})
  expect Reports.troubles() == [Trouble.stage_failed("sensor")]
}

test "a starved reader gets each whole block, but not a part of one" {
  rig = Rig([:a], size: 1)
  expect rig.run((role, edit stage) => match role {
    :sensor => {
      stage.write_all(rig.samples, [1, 2, 3])
      fail Broken { role }
    }
    :a => {
      expect stage.read_many(rig.samples, 2) == [1, 2]
      expect stage.read_many(rig.samples, 2) fails :starved
    }
    else => {}
  }) fails Broken { role: :sensor }
}

fn why_no_result(outcome: Outcome<Role, ()>, role: Role) -> Text? {
  outcome.result(role) catch why { return "{why}" }
  none
}

test "a stage that has no result says why" {
  (memory_cap, size, reason) = each(
    (800, 5, "the stage was in a circle of readers"),
    (39, 4, "the stage was in a circle that needed more than the memory cap"),
  )
  rig = Rig([:sensor, :a], size: 4, memory_cap)
  outcome = rig.run((role, edit stage) => match role {
    :sensor => {
      stage.write_all(rig.samples, List.filled(5, 0))
      _ = stage.look(rig.samples, 6)
    }
    :a => while stage.read(rig.samples) is not none {}
    else => {}
  })

  expect outcome.sizes["samples"] == size
  expect why_no_result(outcome, :sensor) == reason
  expect why_no_result(outcome, :a) == "the stage needed an item from a stage that had stopped"
}

// What a network and its buffers carry from one run to the next.
import kahn { Buffers, Canceled }
import tasks
import ./helpers { ReportList, Reports, Rig, Role, buffers_for_any_rig, growth, numbers }

with Reports = ReportList {}, Buffers = buffers_for_any_rig()

test "neither growth nor unread items carry over by themselves" {
  rig = Rig([:a], size: 4, memory_cap: 800)
  for (block, grown) in [(numbers(1, 10), "samples 10: a 6"), (numbers(21, 26), "samples 6: a 2")] {
    _ = rig.run((role, edit stage) => match role {
      :sensor => stage.write_all(rig.samples, block)
      :a => expect stage.look(rig.samples, block.size) == block
      else => {}
    })

    expect Reports.all() == [] and growth() == [grown]
  }
}

test "buffers serve a run after a canceled one, whoever was waiting at the cancel" {
  readers = [Role.a, :b].first_items(each(1, 2))
  does_writer_wait = each(false, true)
  rig = Rig(readers, size: 4, memory_cap: 800)
  expect tasks.limit_waits(
    1s,
    () => rig.run((role, edit stage) => if does_writer_wait and role is :sensor {
      stage.write_all(rig.samples, List.filled(5, 0))
    } else if not does_writer_wait and readers.has(role) {
      _ = stage.read(rig.samples)
    } else {
      _ = tasks.sleep(1h)
    }),
  ) fails Canceled {}

  _ = rig.run((role, edit stage) => if role is :sensor {
    stage.write_all(rig.samples, numbers(1, 10))
  } else if readers.has(role) {
    expect stage.read_many(rig.samples, 11) == numbers(1, 10)
  })

  expect Reports.all() == [] and kahn.current_sizes()["samples"] == 4
}

expect "{Canceled {}}" == "the run was canceled"

test "buffers serve every reader of a run, whoever left or waited in the one before" {
  with Buffers = Rig([:a], size: 1).network.buffers<Int>() {
    for count in [3, 1, 2, 3] {
      rig = Rig([Role.c, :b, :a].last_items(count), size: 1)
      _ = rig.network.run(
        trouble => fail trouble,
        (role, edit stage) => match role {
          :sensor => stage.write_all(rig.samples, numbers(1, 5))
          :a => rig.read_to_end(edit stage, 5)
          else => {}
        },
      )
    }
  }
}

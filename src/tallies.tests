type Number = Size where it < 4
type Step = add(Number, count: Number) | report

test "each stage has a tally for each of its ends, in the order of the channels" {
  echo = Link { name: "", writer: 0, readers: [0], item_bytes: 8, size: 1 }
  by_stage = tallies_by_stage([echo, Link { ..echo, readers: [2, 0] }], 3)
  expect by_stage.size == 3
    and by_stage[0] == [
      Tally { channel: 0, action: :writing },
      Tally { channel: 0, action: :reading, seat: 0 },
      Tally { channel: 1, action: :writing },
      Tally { channel: 1, action: :reading, seat: 1 },
    ]
  expect by_stage[1] == [] and by_stage[2] == [Tally { channel: 1, action: :reading, seat: 0 }]
}

test "each of a stage's ends is found, and no other" (ends: List<(Number, Action)>) {
  var all = List<Tally>()
  for channel in 0..4 {
    for action in [Action.writing, :reading] {
      if ends.has((channel, action)) { all.push(Tally { channel, action }) }
    }
  }

  wanted = Tally { channel: each(0..5), action: each(Action.all) }
  expect Tallies.new(all).find(wanted.channel, wanted.action) == all.find(wanted)
}

test "a report has each tally that has changed since the last, once" (steps: List<Step>) {
  var current = List.filled_by(4, channel => Tally { channel, action: :writing })
  var heard = current, tallies = Tallies.new(current)
  for step in steps {
    match step {
      :add(at, count) => {
        tallies.add(at, count)
        current[at].total += count
      }
      :report => {
        news = tallies.report().sorted_by(tally => tally.channel)
        expect news == current.filter(tally => not heard.has(tally))
        heard = current
      }
    }
  }
}

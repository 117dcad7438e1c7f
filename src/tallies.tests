type Number = Size where it < 4
type Step = add(Number, count: Number) | report

test "each of a stage's ends is found, and no other" (ends: List<(Number, Action)>) {
  var all = List<Tally>()
  for channel in 0..4 {
    for action in [Action.writing, :reading] {
      if ends.has((channel, action)) { all.push(Tally { channel, action }) }
    }
  }

  wanted = Tally { channel: each(0..5), action: each(Action.all) }
  expect Tallies.new(all).find(wanted.channel, wanted.action) == all.find(wanted)
}

test "a report has each tally that has changed since the last, once" (steps: List<Step>) {
  var current = List.filled_by(4, channel => Tally { channel, action: :writing })
  var heard = current, tallies = Tallies.new(current)
  for step in steps {
    match step {
      :add(at, count) => {
        tallies.add(at, count)
        current[at].total += count
      }
      :report => {
        news = tallies.report().sorted_by(tally => tally.channel)
        expect news == current.filter(tally => not heard.has(tally))
        heard = current
      }
    }
  }
}

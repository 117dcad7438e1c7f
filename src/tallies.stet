// A stage's counts of the items that it has moved, and which of them the monitor has yet to hear.
import ./links { Action, Link }

// How many items a stage has written to one of its outputs in all, or taken from one of its inputs.
// Only a reader has a `seat`.
pub data Tally { channel: Size, action: Action, seat: Size = 0, total: Int = 0 }

// Gives each stage a tally for each of its ends of these channels, in the order of the channels.
// It's one pass for all the stages, so that none has to go through the others' channels.
pub fn tallies_by_stage(links: [Link], stage_count: Size) -> List<List<Tally>> {
  claim every stage, own in result {
    every tally in own { tally.is_fresh_for(stage, links) }
  }

  var by_stage = List.filled(stage_count, List<Tally>())
  for channel, link in links {
    by_stage[link.writer].push(Tally { channel, action: :writing })
    for seat, reader in link.readers {
      by_stage[reader].push(Tally { channel, action: :reading, seat })
    }
  }

  by_stage
}

// A stage may have thousands of channels, so no method goes through them all.
pub type Tallies {
  pub readonly all: List<Tally>,
  // Each tally's total when it was last reported.
  pub readonly reported: List<Int>,
  // The positions of the tallies that have changed since then.
  changed: List<Size>,
  // By a channel's number, the position where its tallies begin.
  starts: List<Size>,
} where reported.size == all.size
  claim every at in @changed { at < @all.size and @all[at].total > @reported[at] }
  claim every at, tally in @all { tally.total == @reported[at] or @changed.has(at) }
  claim every method except [report] { @reported == old @reported }

// The tallies have to be in the order of their channels. Then a channel's are side by side, and
// one entry in `starts` finds them without a search or a hash.
pub fn Tallies.new(take all: List<Tally>) -> Tallies {
  require every at in 1..all.size { all[at - 1].channel <= all[at].channel }
  proved require every each in all { each.total == 0 }
  claim result.all == old all and every total in result.reported { total == 0 }

  // A channel's first tally extends the table as far as that channel, and a second adds nothing.
  // The channels that it skips aren't this stage's. They get the same start, where `find` sees no
  // match.
  var starts = List<Size>()
  for at, tally in all { starts.grow_to(tally.channel + 1, at) }
  Tallies { reported: List.filled(all.size, 0), all, changed: [], starts }
}

// Returns the position of the tally for one end of a channel.
pub fn Tallies.find(self, channel: Size, action: Action) -> Size? {
  // A stage that reads its own output has two tallies for it.
  start = try @starts.get(channel)
  ends = @all[start..].first_items(2)
  start + try ends.find_where(tally => tally.channel == channel and tally.action == action)
}

pub fn Tallies.add(edit self, at: Size, count: Size) {
  claim @all.size == old @all.size and every other, was in old @all {
    @all[other].total == was.total + if other == at { count } else { 0 }
  }

  if count > 0 and @all[at].total == @reported[at] { @changed.push(at) }
  @all[at].total += count
}

// Returns the tallies that have changed since the last report, which the caller has to pass on.
pub fn Tallies.report(edit self) -> List<Tally> {
  claim (old self).is_news(result) and @all == old @all
  claim every at, tally in @all { @reported[at] == tally.total }

  news = @changed.map(at => @all[at])
  for at in @changed { @reported[at] = @all[at].total }
  @changed.clear()
  news
}

// This is a tally of 0, for one of that stage's own ends.
pub spec fn Tally.is_fresh_for(self, stage: Int, links: [Link]) -> Bool {
  @total == 0 and links.get(@channel) is some(link) and match @action {
    :reading => link.readers.get(@seat) == stage
    :writing => link.writer == stage
  }
}

// These are exactly the tallies that have changed since they were last reported.
pub spec fn Tallies.is_news(self, news: [Tally]) -> Bool {
  (every at, tally in @all { tally.total == @reported[at] or news.has(tally) })
    and every each in news {
      any at, tally in @all { tally == each and tally.total != @reported[at] }
    }
}

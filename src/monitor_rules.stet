// The terms that the monitor's claims are written in. None of this is compiled.
part of kahn

// The ledger has caught up with each of the tallies, and its counts have changed in no other way.
spec fn has_counts(after: Ledger, before: Ledger, tallies: [Tally]) -> Bool {
  after.links.size == before.links.size
    and (every tally in tallies {
      match tally.action {
        :reading => taken_by(after, tally.channel, tally.seat) >= tally.total
        :writing => written_to(after, tally.channel) >= tally.total
      }
    })
    and (every channel, count in after.written {
      count == written_to(before, channel) or any tally in tallies {
        tally.channel == channel and tally.action == :writing and tally.total == count
      }
    })
    and every channel, counts in after.taken {
      every seat, count in counts {
        count == taken_by(before, channel, seat) or any tally in tallies {
          tally.channel == channel
            and tally.action == :reading
            and tally.seat == seat
            and tally.total == count
        }
      }
    }
}

spec fn written_to(counts: Ledger, channel: Int) -> Int { counts.written.get(channel) else 0 }

spec fn taken_by(counts: Ledger, channel: Int, seat: Int) -> Int {
  seats = counts.taken.get(channel) else return 0
  seats.get(seat) else 0
}

// The stage at the far end has now written the items, or made the room, that this wait was for.
spec fn is_relieved(after: Ledger, before: Ledger, wait: Wait) -> Bool {
  match wait {
    :for_items(channel, seat, needed) =>
      written_to(after, channel) - taken_by(before, channel, seat) >= needed
    :for_room(channel, seat, _) => before.links.get(channel) is some(link)
      and written_to(before, channel) - taken_by(after, channel, seat) < link.size
  }
}

spec fn releases_only_relieved(after: Ledger, before: Ledger) -> Bool {
  after.stages.size == before.stages.size and every stage, status in before.stages {
    after.stages[stage] == status
      or (after.stages[stage] == :running
        and status is :blocked(wait)
        and is_relieved(after, before, wait))
  }
}

// Each stage but the caller keeps its status, unless its wait is over or it's being woken from one.
// None of them comes to count as ended.
spec fn keeps_others(after: Ledger, before: Ledger, caller: Size, woken: [Size]) -> Bool {
  after.stages.size == before.stages.size and every stage, status in before.stages {
    if stage != caller and after.stages[stage] != status {
      status is :blocked(wait) and match after.stages[stage] {
        :running => is_relieved(after, before, wait) or woken.has(stage)
        :stopped(_) => woken.has(stage)
        :blocked(_) | :ended => false
      }
    }
  }
}

// `woken` has the writer of any channel that grew, and each stage that has just been stopped.
spec fn wakes_all_affected(after: Ledger, before: Ledger, woken: [Size]) -> Bool {
  (every channel, link in after.links {
    before.links.get(channel) == link or woken.has(link.writer)
  })
    and every stage in 0..after.stages.size {
      if new_stop(after, before, stage) is not none { woken.has(stage) }
    }
}

// If any stages have just been stopped, one new report says why. Unless the caller is among them,
// nothing is reported.
spec fn MonitorState.reports_stops(self, before: MonitorState, caller: Size) -> Bool {
  (new_stop(@ledger, before.ledger, caller) is not none or identical(@troubles, before.troubles))
    and every stage in 0..@ledger.stages.size {
      match new_stop(@ledger, before.ledger, stage) {
        none => true
        some(:deadlocked) => @added_report(before) is some(:deadlock(_))
        some(:out_of_memory) => @added_report(before) is some(:out_of_memory(_, _))
        else => false
      }
    }
}

// Why a stage has been stopped, if it hadn't been before.
spec fn new_stop(after: Ledger, before: Ledger, stage: Int) -> Stopped? {
  if before.stages.get(stage) is some(:stopped(_)) { return none }
  if after.stages.get(stage) is some(:stopped(why)) { why } else { none }
}

// The newest report, if the queue has just that one more than it had before.
spec fn MonitorState.added_report(self, before: MonitorState) -> Trouble? {
  count = before.troubles.size
  if @troubles.size == count + 1 and every i in 0..count { @troubles[i] == before.troubles[i] } {
    @troubles[count]
  } else {
    none
  }
}

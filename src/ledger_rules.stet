// The terms that the ledger's claims are written in. None of this is compiled.
part of ledger

// By the ledger's counts, this stage has fewer unread items in a channel than it needs, or writes
// one that the reader it waits for keeps full.
spec fn Ledger.must_wait(self, stage: Int, wait: Wait) -> Bool {
  wait.is_on(@links) and match wait {
    :for_items(channel, seat, needed) => @links[channel].readers[seat] == stage
      and @taken[channel].get(seat) is some(count)
      and @written[channel] - count < needed
    :for_room(channel, seat, _) => @links[channel].writer == stage
      and @taken[channel].get(seat) is some(count)
      and @written[channel] - count >= @links[channel].size
  }
}

// Together with `newest`, which is about to begin, these waits form a circle: each is for the stage
// that's held up by the next, and the last is for the one that's held up by the first.
spec fn Ledger.closes_circle(self, newest: Wait, circle: [Wait]) -> Bool {
  circle.size > 0
    and circle[0] == newest
    and (every wait in circle {
      wait.is_on(@links)
        and @must_wait(wait.waiter(@links), wait)
        and (wait == newest or @stages.get(wait.waiter(@links)) == :blocked(wait))
    })
    and (every i in 1..circle.size { circle[i - 1].peer(@links) == circle[i].waiter(@links) })
    and circle[circle.size - 1].peer(@links) == newest.waiter(@links)
}

// What a stage's status has to be, once the wait `newest` has begun and been resolved.
spec fn Ledger.status_after(self, newest: Wait, resolution: Resolution, stage: Int) -> Status {
  match resolution {
    :grew(channel) if @links[channel].writer == stage => :running
    :deadlock(circle) if holds_up(circle, stage, @links) => :stopped(:deadlocked)
    :out_of_memory(circle, _) if holds_up(circle, stage, @links) => :stopped(:out_of_memory)
    else => if newest.waiter(@links) == stage { :blocked(newest) } else { @stages[stage] }
  }
}

// `after` is what `room_added` has to be, once the wait `newest` has made a channel grow to `size`.
spec fn Ledger.counts_room(
  self,
  newest: Wait,
  channel: Size,
  size: Int,
  after: [List<Int>],
) -> Bool {
  link = @links[channel]
  @status_after(newest, :no_circle, link.writer) is :blocked(:for_room(output, seat, _))
    and output == channel
    and @room_added[channel].get(seat) is some(so_far)
    and has_one_seat_changed(@room_added, after, channel, seat, so_far + size - link.size)
}

spec fn holds_up(waits: [Wait], stage: Int, links: [Link]) -> Bool {
  any wait in waits { wait.is_on(links) and wait.waiter(links) == stage }
}

// One of these waits is for room in this channel, and none is for room in one with fewer bytes, or
// in one with as many that was declared before it. Channels whose items are over `max_item_bytes`
// don't count.
spec fn is_smallest_full(channel: Size, waits: [Wait], links: [Link], max_item_bytes: Int) -> Bool {
  channel < links.size
    and links[channel].item_bytes <= max_item_bytes
    and (any wait in waits { wait is :for_room(full, _, _) and full == channel })
    and every wait in waits {
      if wait is :for_room(full, _, _) {
        full < links.size
          and if links[full].item_bytes <= max_item_bytes {
            bytes_of(links[channel]) <= bytes_of(links[full])
              and (bytes_of(links[channel]) < bytes_of(links[full]) or channel <= full)
          }
      }
    }
}

// None of these waits is for room in a channel whose next item would fit in `spare_bytes`.
spec fn none_can_grow(waits: [Wait], links: [Link], spare_bytes: Int) -> Bool {
  every wait in waits {
    if wait is :for_room(full, _, _) { full < links.size and links[full].item_bytes > spare_bytes }
  }
}

spec fn bytes_of(link: Link) -> Int { link.size * link.item_bytes }

// Each of these stages is blocked on a channel, and waits for one of them at its other end.
spec fn Ledger.is_stuck(self, group: [Size]) -> Bool {
  group.size > 0 and every stage in group {
    stage < @stages.size
      and @stages[stage] is :blocked(wait)
      and wait.is_on(@links)
      and match wait {
        :for_items(channel, _, _) => group.has(@links[channel].writer)
        :for_room(channel, seat, _) => group.has(@links[channel].readers[seat])
      }
  }
}

// `after` has `total` for this channel, and what `before` did for the others.
spec fn has_one_change(before: [Int], after: [Int], channel: Int, total: Int) -> Bool {
  after.size == before.size and every other, count in after {
    count == if other == channel { total } else { before[other] }
  }
}

// `after` has `total` for this seat of this channel, and what `before` did for all the others.
spec fn has_one_seat_changed(
  before: [List<Int>],
  after: [List<Int>],
  channel: Int,
  seat: Int,
  total: Int,
) -> Bool {
  after.size == before.size and every other, counts in after {
    if other == channel {
      has_one_change(before[other], counts, seat, total)
    } else {
      counts == before[other]
    }
  }
}

// Each stage has the status that it had before, unless it's running because its wait is over.
spec fn Ledger.releases_only_ended_waits(self, before: [Status]) -> Bool {
  @stages.size == before.size and every stage, status in before {
    @stages[stage] == status
      or (@stages[stage] == :running and status is :blocked(wait) and not @must_wait(stage, wait))
  }
}

// Only this stage's status has changed. It counts as ended only if nothing has ever stopped it.
spec fn Ledger.records_leaving(self, before: [Status], stage: Int, stopped: Stopped?) -> Bool {
  @stages.size == before.size and every other, status in before {
    @stages[other] == match stopped {
      _ if other != stage or status is :stopped(_) => status
      some(why) => :stopped(why)
      none => :ended
    }
  }
}

// The terms that the ledger's claims are written in. None of this is compiled.
part of ledger

// By the ledger's counts, this stage has fewer unread items in a channel than it needs, or writes
// one that the reader it waits for keeps full.
spec fn Ledger.must_wait(self, stage: Int, wait: Wait) -> Bool {
  wait.is_on(@links) and match wait {
    :for_items(channel, seat, needed) => @links[channel].readers[seat] == stage
      and @taken[channel].get(seat) is some(count)
      and @written[channel] - count < needed
    :for_room(channel, seat, _) => @links[channel].writer == stage
      and @taken[channel].get(seat) is some(count)
      and @written[channel] - count >= @links[channel].size
  }
}

// Together with `newest`, which is about to begin, these waits form a circle: each is for the stage
// that's held up by the next, and the last is for the one that's held up by the first.
spec fn Ledger.closes_circle(self, newest: Wait, circle: [Wait]) -> Bool {
  circle.size > 0
    and circle[0] == newest
    and (every wait in circle {
      wait.is_on(@links)
        and @must_wait(wait.waiter(@links), wait)
        and (wait == newest or @stages.get(wait.waiter(@links)) == :blocked(wait))
    })
    and (every i in 1..circle.size { circle[i - 1].peer(@links) == circle[i].waiter(@links) })
    and circle[circle.size - 1].peer(@links) == newest.waiter(@links)
}

// This is a right way to resolve the wait `newest`. Of a circle's full channels whose next item
// fits under the cap, only the smallest ever grows. It's out of memory only if there are none.
spec fn Ledger.calls_for(self, newest: Wait, resolution: Resolution) -> Bool {
  spare_bytes = @memory_cap - total_bytes(@links)
  match resolution {
    // The ledger's own claim, that no group is stuck, rules out a circle that was missed.
    :no_circle => true
    :grew(channel) => channel < @links.size and any circle: List<Wait> {
      @closes_circle(newest, circle)
        and is_smallest_full(channel, circle, @links, max_item_bytes: spare_bytes)
    }
    :deadlock(circle) => @closes_circle(newest, circle)
      and every wait in circle { wait is :for_items(_, _, _) }
    :out_of_memory(circle, channel) => @closes_circle(newest, circle)
      and is_smallest_full(channel, circle, @links, max_item_bytes: Int.max_value())
      and none_can_grow(circle, @links, spare_bytes)
  }
}

// A stage's status once the wait `newest` has begun, but before any circle is broken.
spec fn Ledger.status_during(self, newest: Wait, stage: Int) -> Status {
  if newest.waiter(@links) == stage { :blocked(newest) } else { @stages[stage] }
}

// What a stage's status has to be, once the wait `newest` has begun and been resolved.
spec fn Ledger.status_after(self, newest: Wait, resolution: Resolution, stage: Int) -> Status {
  match resolution {
    :grew(channel) if @links[channel].writer == stage => :running
    :deadlock(circle) if holds_up(circle, stage, @links) => :stopped(:deadlocked)
    :out_of_memory(circle, _) if holds_up(circle, stage, @links) => :stopped(:out_of_memory)
    else => @status_during(newest, stage)
  }
}

// The channel has grown, to at most twice its size, and nothing else about it has changed.
spec fn is_up_to_double(after: Link, before: Link) -> Bool {
  after == Link { ..before, size: after.size } and before.size < after.size <= 2 * before.size
}

// A channel that has grown for a reader's look at it hasn't grown past what that look asked for.
spec fn Ledger.stays_within_looks(self, before: Ledger, newest: Wait) -> Bool {
  every channel, link in before.links {
    every seat, reader in link.readers {
      if @room_added[channel][seat] != before.room_added[channel][seat]
          and before.status_during(newest, reader) is :blocked(:for_items(input, from, count))
          and input == channel
          and from == seat {
        @links[channel].size <= count
      }
    }
  }
}

// `after` is what `room_added` has to be, once the wait `newest` has made a channel grow to `size`.
spec fn Ledger.counts_room(
  self,
  newest: Wait,
  channel: Size,
  size: Int,
  after: [List<Int>],
) -> Bool {
  link = @links[channel]
  @status_during(newest, link.writer) is :blocked(:for_room(output, seat, _))
    and output == channel
    and @room_added[channel].get(seat) is some(so_far)
    and has_one_seat_changed(@room_added, after, channel, seat, so_far + size - link.size)
}

// No room has been added for a reader that's merely slow or has left.
spec fn Ledger.adds_room_only_for_blocked(self, before: Ledger, newest: Wait) -> Bool {
  every channel, link in before.links {
    every seat, reader in link.readers {
      @room_added[channel][seat] == before.room_added[channel][seat]
        or reader == newest.waiter(before.links)
        or before.stages.get(reader) is some(:blocked(_))
    }
  }
}

// The room that has been added for each channel's readers adds up to its growth.
spec fn Ledger.adds_room_equal_to_growth(self, before: Ledger) -> Bool {
  every channel, link in before.links {
    @room_added[channel].sum() - before.room_added[channel].sum()
      == @links[channel].size - link.size
  }
}

spec fn holds_up(waits: [Wait], stage: Int, links: [Link]) -> Bool {
  any wait in waits { wait.is_on(links) and wait.waiter(links) == stage }
}

// One of these waits is for room in this channel, and none is for room in one with fewer bytes, or
// in one with as many that was declared before it. Channels whose items are over `max_item_bytes`
// don't count.
spec fn is_smallest_full(channel: Size, waits: [Wait], links: [Link], max_item_bytes: Int) -> Bool {
  channel < links.size
    and links[channel].item_bytes <= max_item_bytes
    and (any wait in waits { wait is :for_room(full, _, _) and full == channel })
    and every wait in waits {
      if wait is :for_room(full, _, _) {
        full < links.size
          and if links[full].item_bytes <= max_item_bytes {
            bytes_of(links[channel]) <= bytes_of(links[full])
              and (bytes_of(links[channel]) < bytes_of(links[full]) or channel <= full)
          }
      }
    }
}

// None of these waits is for room in a channel whose next item would fit in `spare_bytes`.
spec fn none_can_grow(waits: [Wait], links: [Link], spare_bytes: Int) -> Bool {
  every wait in waits {
    if wait is :for_room(full, _, _) { full < links.size and links[full].item_bytes > spare_bytes }
  }
}

spec fn bytes_of(link: Link) -> Int { link.size * link.item_bytes }

// Each of these stages is blocked on a channel, and waits for one of them at its other end.
spec fn Ledger.is_stuck(self, group: [Size]) -> Bool {
  group.size > 0 and every stage in group {
    stage < @stages.size
      and @stages[stage] is :blocked(wait)
      and wait.is_on(@links)
      and match wait {
        :for_items(channel, _, _) => group.has(@links[channel].writer)
        :for_room(channel, seat, _) => group.has(@links[channel].readers[seat])
      }
  }
}

// These stages would be stuck, if the wait `newest` went on record and nothing else changed.
spec fn Ledger.would_be_stuck(self, newest: Wait, group: [Size]) -> Bool {
  group.size > 0 and every stage in group {
    stage < @stages.size
      and @status_during(newest, stage) is :blocked(wait)
      and wait.is_on(@links)
      and group.has(wait.peer(@links))
  }
}

// Once the wait `newest` has begun, this write is blocked, its channel can grow, and releasing its
// writer would leave no stages stuck.
spec fn Ledger.can_break_circle(self, newest: Wait, write: BlockedWrite) -> Bool {
  wait = Wait.for_room(write.channel, write.seat, write.pending)
  newest.is_on(@links)
    and @must_wait(newest.waiter(@links), newest)
    and @links.get(write.channel) is some(link)
    and link.writer < @stages.size
    and @status_during(newest, link.writer) == :blocked(wait)
    and @stages.get(newest.waiter(@links)) is not some(:stopped(_))
    and link.item_bytes <= @free_bytes
    and every group: List<Size> {
      if @would_be_stuck(newest, group) { group.has(link.writer) }
    }
}

// `after` has `total` for this channel, and what `before` did for the others.
spec fn has_one_change(before: [Int], after: [Int], channel: Int, total: Int) -> Bool {
  after.size == before.size and every other, count in after {
    count == if other == channel { total } else { before[other] }
  }
}

// `after` has `total` for this seat of this channel, and what `before` did for all the others.
spec fn has_one_seat_changed(
  before: [List<Int>],
  after: [List<Int>],
  channel: Int,
  seat: Int,
  total: Int,
) -> Bool {
  after.size == before.size and every other, counts in after {
    if other == channel {
      has_one_change(before[other], counts, seat, total)
    } else {
      counts == before[other]
    }
  }
}

// Each stage has the status that it had before, unless it's running because its wait is over.
spec fn Ledger.releases_only_ended_waits(self, before: [Status]) -> Bool {
  @stages.size == before.size and every stage, status in before {
    @stages[stage] == status
      or (@stages[stage] == :running and status is :blocked(wait) and not @must_wait(stage, wait))
  }
}

// Only this stage's status has changed. It counts as ended only if nothing has ever stopped it.
spec fn Ledger.records_leaving(self, before: [Status], stage: Int, stopped: Stopped?) -> Bool {
  @stages.size == before.size and every other, status in before {
    @stages[other] == match stopped {
      _ if other != stage or status is :stopped(_) => status
      some(why) => :stopped(why)
      none => :ended
    }
  }
}

// Starting a network's threads, and collecting what its stages return.
part of kahn

// What the stages of one run share. Each sleeps on its own key in `wakes`, and the thread that
// reports trouble sleeps on `news`.
type Run {
  id: RunId,
  links: [Link],
  channel_ids: [ChannelId],
  tallies_by_stage: List<List<Tally>>,
  wakes: List<Notify>,
  news: Notify,
}
  claim every stage, own in @tallies_by_stage {
    every tally in own { tally.is_fresh_for(stage, @links) }
  }

fn Run.new(stage_count: Size, links: [Link], channel_ids: [ChannelId]) -> Run {
  Run {
    id: RunId { key: Notify.new() },
    tallies_by_stage: tallies_by_stage(links, stage_count),
    links,
    channel_ids,
    wakes: List.filled_by(stage_count, _ => Notify.new()),
    news: Notify.new(),
  }
}

fn Run.wake(self, stages: [Size]) {
  for stage in stages { @wakes[stage].wake_all() }
}

fn Run.wake_writer(self, channel: Size) { @wakes[@links[channel].writer].wake_all() }

// Wakes those of a channel's readers that are waiting for its items.
fn Run.wake_readers<T: Copy + Owned>(self, channel: Channel<T>) {
  readers = @links[channel.number].readers

  // With a sole reader, it's faster not to take the buffer's lock again to ask who's waiting.
  if channel.seats == 1 { return @wake(readers) }

  for seat in Buffers<T>.take_waiting(channel.number) { @wakes[readers[seat]].wake_all() }
}

// A cancel or a deadline interrupted the run, or one of its stages' reads, looks or writes.
pub data Canceled {}

pub Canceled is Shown {
  fn text(self) -> Text { "the run was canceled" }
}

// Runs `work` for each stage, on a thread of its own, and returns when they have all ended. Call it
// from `main`'s own task, with `Buffers` provided for each type of item.
//
// `on_trouble` is called on another thread as soon as a circle can't be broken or a stage fails. If
// it returns, the stages that can go on do. If it fails, they're canceled and this call fails.
//
// If any stage's own code fails, this fails as the first of those in the list of roles did. But a
// stage that trouble had already stopped counts only if the run would otherwise succeed.
pub fn Network.run<Role: Equal + Shown + Copy + Owned, R: Copy + Owned, E: Copy>(
  self,
  on_trouble: concurrent fn(Trouble) fails E,
  work: concurrent fn(Role, edit Stage) -> R fails E | Stopped,
) -> Outcome<Role, R> fails E | Stopped | Canceled uses tasks, Monitor {
  run = Run.new(@roles.size, @links, @channel_ids)
  Monitor.begin(Ledger.new(@roles.size, @links, @memory_cap), @roles.map(role => "{role}"))
  endings = run_threads(run, on_trouble, (number, edit stage) => {
    some(work(@roles[number], edit stage)) catch Stopped(why) {
      // Work that only passes on its stage's stop hasn't failed.
      if stage.stopped != why { fail why }
      none
    }
  })

  Outcome { sizes: Monitor.sizes(), room_added: Monitor.room_added(), roles: @roles, endings }
}

// `work` may return none only if its stage has been stopped.
fn run_threads<R: Copy + Owned, E: Copy>(
  run: Run,
  on_trouble: concurrent fn(Trouble) fails E,
  work: concurrent fn(Size, edit Stage) -> R? fails E,
) -> List<Ending<R>> fails E | Canceled {
  stage_count = run.wakes.size
  with Endings = EndingList<R, E> { endings: List.filled_by(stage_count, _ => none) } {
    cores.each(stage_count + 1, number => if number < stage_count {
      run_stage(run, number, (edit stage) => work(number, edit stage))
    } else {
      report_troubles(run, on_trouble)
    }) catch interruption {
      // A stage's own failure says more than the trouble that it caused.
      if Endings<R, E>.first_failure(:cause) is some(failure) { fail failure }
      fail interruption
    }

    if Endings<R, E>.first_failure(:cause) is some(failure) { fail failure }
    if Endings<R, E>.first_failure(:effect) is some(failure) { fail failure }
    Endings<R, E>.take_all()
  }
}

fn run_stage<R: Copy + Owned, E: Copy>(run: Run, number: Size, work: fn(edit Stage) -> R? fails E)
    fails Canceled {
  var stage = Stage.new(number, run)
  result = work(edit stage) catch failure {
    if not tasks.is_canceled() {
      // The run hasn't been canceled, so only the stage's own code can have interrupted it.
      blame: Blame = if stage.stopped is none | some(:canceled) { :cause } else { :effect }
      Endings<R, E>.record_failure(number, blame, failure)
      if stage.stopped is none { stage.leave(:failed) }
    }

    none
  }

  // Work that was stopped or canceled is unfinished, even if it caught that and returned.
  if stage.stopped is none {
    stage.leave(if tasks.is_canceled() { :canceled } else { none })
  }

  ending: Ending<R> = match stage.stopped {
    some(:canceled) => fail Canceled {}
    some(why) => :stopped(why)
    none => :returned(result else panic("work that fails stops its stage"))
  }

  Endings<R, E>.record(number, ending)
}

fn report_troubles<E>(run: Run, on_trouble: fn(Trouble) fails E) fails E | Canceled {
  loop {
    if not run.news.wait_until(() => Monitor.has_news()) { fail Canceled {} }
    on_trouble(Monitor.next_trouble() else return)
  }
}
